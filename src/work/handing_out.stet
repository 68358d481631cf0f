// Gives a worker a new claim, or says why there's none. choosing.stet decides what it's for.
import error
import ../state { Claim, Contributor, Hold, State }
import ../terms/books
import ../terms/choice { needs_no_wait, needs_work }
import ../terms/redrawn { keeps_areas_up_to_date }
import ../terms/spending { is_for_minimum, is_within_budget }
import ../terms/valid { is_valid }
import ./choosing
import ./claims { adds_claim }
import ./progress { Progress, progress }

// Gives the worker the area that most needs work, under a new seed. Returns the seed.
pub fn hand_out(edit state: State, id: Str, worker: Str, now: Moment) -> Int {
  claim if succeeds { old state.last_seed < result <= state.last_seed }
  claim if succeeds { adds_claim(old state, state, id, result) }

  // No claim goes by an earlier order's areas.
  claim if old state.is_updating(id) { fails }

  // Only work toward the minimum is handed out past the budget.
  claim if succeeds and is_valid(old state) {
    state.claims.row(result) is some(taken)
      and taken.render == id
      and taken.worker == worker
      and taken.hold is not none
      and (is_within_budget(state, id) or is_for_minimum(state, id, taken.rect, taken.batch))
  }

  // Nor is anything else handed out with samples that the minimum still needs.
  claim if succeeds and is_valid(old state) {
    state.claims.row(result) is some(taken)
      and (spending.can_pay(old state, id, taken.rect, taken.batch)
        or is_for_minimum(state, id, taken.rect, taken.batch))
  }

  // Catching up spends nothing on pixels that already average half of their tile's count.
  claim if succeeds and is_valid(old state) {
    state.claims.row(result) is some(taken) and needs_work(old state, id, taken.rect)
  }

  // The budget isn't spent on mild noise just because someone else has the worst of it.
  claim if succeeds and is_valid(old state) {
    state.claims.row(result) is some(taken) and needs_no_wait(old state, id, taken.rect)
  }

  claim if is_valid(old state) { is_valid(state) }
  claim if is_valid(old state) { keeps_areas_up_to_date(old state, state) }

  render = error.found(state.renders.get(id))
  claims.refuse_if_removed(state, id, worker)
  claims.refuse_if_full(state, worker)
  job = choosing.next_job(state, id, render) else fail no_work(progress(state, id, render))
  prove if is_valid(state) { needs_work(state, id, job.rect) }
  hold = Hold { until: render.order.expiry_from(now), reserved: job.reserved }
  if not state.contributors.has((id, worker)) {
    state.contributors.insert((id, worker), Contributor {})
  }

  given = Claim { render: id, worker, rect: job.rect, batch: job.batch, hold }
  proof {
    if is_valid(old state) {
      spending.asked_is_reserved(old state, id)
      prove is_valid(state)
      prove render.counted == books.samples_in_totals(state, id)
    }
  }

  claims.open_claim(edit state, given)
}

fn no_work(progress: Progress) -> error.Error {
  match progress {
    :rendering => error.conflict("Ask again when other results are in.", code: "wait")
    :finished => error.conflict("Every area is finished.", code: "finished")
    :out_of_budget => error.conflict("The budget is spent.", code: "out_of_budget")
  }
}
