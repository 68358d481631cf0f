// The life of a render: it's posted, and its areas are claimed.
import error
import json { Json }
import ./area { Area }
import ./rect { Rect }
import ./render { Order }
import ./schedule { Plan }
import ./state { Claim, Hold, Render, State }
import ./tally { Batch }

// This keeps a worker that claims and never answers from holding the whole picture.
const max_open_claims = 256

pub fn post(edit state: State, id: Str, order: Order) {
  state.renders.insert(id, Render { order })
  for tile in order.whole().cut_by_tiles() {
    state.plans.insert((id, tile.tile()), Plan { areas: [Area.untouched(tile)] })
  }
}

pub type Progress = rendering | finished | out_of_budget
pub Progress is Json

pub fn progress(state: State, id: Str, render: Render) -> Progress {
  if state.plans.count_by(it => it.unfinished, id) == 0 { return :finished }
  if render.reserved > 0 or next_job(state, id, render) is not none {
    :rendering
  } else {
    :out_of_budget
  }
}

data Job { area: Area, batch: Batch }

fn next_job(state: State, id: Str, render: Render) -> Job? {
  plan = try state.plans.all_by(it => it.queue).under(id).limit(1).values().first()
  area = plan.next_area() else panic("a plan is only queued if it has work")
  Job { area, batch: try schedule.batch_for(area, render.order, render.unspent()) }
}

// Gives the worker the area that most needs work, under a new seed. Returns the seed.
pub fn hand_out(edit state: State, id: Str, worker: Str, now: Moment) -> Int {
  var render = error.found(state.renders.get(id))
  if state.claims.count_by(it => it.open_for, worker) >= max_open_claims {
    fail error.conflict("Answer some of your claims first.", code: "too_many_claims")
  }

  Job { area, batch } = next_job(state, id, render) else fail no_work(progress(state, id, render))
  hold = Hold {
    until: now + Duration.from_seconds(render.order.claim_seconds),
    reserved: schedule.reserve_for(area, render.order, batch),
  }

  seed = state.last_seed + 1
  state.last_seed = seed
  state.claims.insert(seed, Claim { render: id, worker, rect: area.rect, batch, hold })
  edit_plan(edit state, id, area.rect, plan => plan.claimed.push(area.rect))
  render.reserved += hold.reserved
  state.renders.put(id, render)
  seed
}

fn no_work(progress: Progress) -> error.Error {
  match progress {
    :rendering => error.conflict("Ask again when other results are in.", code: "wait")
    :finished => error.conflict("Every area is finished.", code: "finished")
    :out_of_budget => error.conflict("The budget is spent.", code: "out_of_budget")
  }
}

fn edit_plan(edit state: State, id: Str, rect: Rect, change: fn(edit Plan)) {
  if not state.plans.update((id, rect.tile()), change) { panic("every tile has a plan") }
}
