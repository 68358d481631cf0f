// What the jobs on claims share: who may use a claim, and the edits that keep it in step with its
// tile's plan and its render's reserve.
import error
import ../state { Claim, Hold, State }
import ../terms/books { counts_add_up }
import ../terms/holds
import ../terms/redrawn { keeps_areas_up_to_date }
import ../terms/removed { is_removed }
import ../terms/spending { reserves_add_up }
import ../terms/valid { is_valid }
import ./rows { edit_plan, edit_render }

// This keeps a worker that claims and never answers from holding all of a large picture.
const max_open_claims = 256

// Returns the claim with this seed, or fails if the worker may not answer or renew it.
pub fn own_claim(state: State, worker: Str, seed: Int) -> Claim {
  if not (1 <= seed <= state.last_seed) { fail error.not_found() }
  found =
    state.claims.get(seed) else fail error.conflict("That seed has been used.", code: "seed_used")

  if found.worker != worker {
    fail error.new(403, "Another worker claimed that seed.", code: "not_your_claim")
  }

  refuse_if_removed(state, found.render, worker)
  found
}

pub fn refuse_if_removed(state: State, id: Str, worker: Str) {
  if state.contributors.get((id, worker)) is some(row) and row.standing is not :active {
    fail error.new(403, "The owner has removed you from this render.", code: "removed")
  }
}

pub fn refuse_if_full(state: State, worker: Str) {
  if count_open(state, worker) >= max_open_claims {
    fail error.conflict("Answer some of your claims first.", code: "too_many_claims")
  }
}

pub fn count_open(state: State, worker: Str) -> Int {
  state.claims.count_by(it => it.open_for, worker)
}

// Stores a claim under a new seed, and sets aside its rectangle and its part of the budget.
pub fn open_claim(edit state: State, taken: Claim) -> Int {
  claim state.claims.row(result) == taken and adds_claim(old state, state, taken.render, result)
  claim spending.asked_by_claims(state, taken.render)
    == spending.asked_by_claims(old state, taken.render) + spending.asked_by(taken)
  claim state.renders.row(taken.render)?.order == old state.renders.row(taken.render)?.order
  claim if is_valid(old state) and may_open(old state, taken) { is_valid(state) }
  claim keeps_areas_up_to_date(old state, state)

  seed = state.last_seed + 1
  if state.claims.has(seed) { panic("no claim has a seed beyond the last") }
  state.last_seed = seed
  prove if is_valid(old state) { is_valid(state) }
  set_aside(edit state, seed, taken)
  seed
}

// The claim is new, no other has changed, and its render alone has set aside what it holds.
pub spec fn adds_claim(before: State, after: State, id: Str, seed: Int) -> Bool {
  before.claims.row(seed) is none
    and after.claims.differs_only_at(before.claims, seed)
    and after.renders.differs_only_at(before.renders, id)
    and after.claims.row(seed) is some(added)
    and added.render == id
    and before.renders.row(id) is some(was)
    and after.renders.row(id)?.reserved == was.reserved + spending.held_by(added)
}

spec fn may_open(state: State, taken: Claim) -> Bool {
  taken.hold is not none
    and not is_removed(state, taken.render, taken.worker)
    and holds.is_free(state, taken.render, taken.rect)
    and spending.asked_by(taken) <= spending.held_by(taken)
}

// Gives a late claim a hold, and sets aside its rectangle and its part of the budget again.
pub fn reopen(edit state: State, seed: Int, hold: Hold) {
  proved require state.claims.row(seed)?.hold is none
  claim state.claims.differs_only_at(old state.claims, seed)
  claim old state.claims.row(seed) is some(was)
    and state.claims.row(seed) == Claim { ..was, hold }
    and state.renders.differs_only_at(old state.renders, was.render)
    and old state.renders.row(was.render) is some(posted)
    and state.renders.row(was.render)?.order == posted.order
    and state.renders.row(was.render)?.reserved == posted.reserved + hold.reserved
  claim if state.claims.row(seed) is some(now) {
    spending.asked_by_claims(state, now.render)
      == spending.asked_by_claims(old state, now.render) + spending.asked_by(now)
  }

  claim if is_valid(old state)
      and state.claims.row(seed) is some(now)
      and may_open(old state, now) {
    is_valid(state)
  }

  claim keeps_areas_up_to_date(old state, state)

  late = state.claims.get(seed) else panic("the claim was just found")
  set_aside(edit state, seed, Claim { ..late, hold })
}

pub fn postpone(edit state: State, seed: Int, until: Moment) {
  claim old state.claims.row(seed) is some(was)
    and was.hold is some(earlier)
    and state.claims.row(seed) == Claim { ..was, hold: Hold { ..earlier, until } }
  claim state.claims.differs_only_at(old state.claims, seed)
  claim if is_valid(old state) { is_valid(state) }

  held = state.claims.get(seed) else panic("the claim was just found")
  hold = held.hold else panic("the claim is open")
  state.claims.put(seed, Claim { ..held, hold: Hold { ..hold, until } })
  proof holds.still_fit(old state, state, seed)
}

// Takes a claim away for good.
pub fn withdraw(edit state: State, seed: Int) {
  claim old state.claims.row(seed) is not none and state.claims.row(seed) is none
  claim state.claims.differs_only_at(old state.claims, seed)
  claim if is_valid(old state) { is_valid(state) }
  claim keeps_areas_up_to_date(old state, state)

  release(edit state, state.claims.get(seed) else panic("the claim was just found"))
  state.claims.remove(seed)
  proof holds.still_fit(old state, state, seed)
}

// Stores an open claim, and keeps its rectangle and its part of the budget from the other workers.
fn set_aside(edit state: State, seed: Int, taken: Claim) {
  proved require state.claims.row(seed)?.hold is none
  claim if is_valid(old state) and may_open(old state, taken) and 1 <= seed <= state.last_seed {
    is_valid(state)
  }

  state.claims.put(seed, taken)
  edit_plan(edit state, taken.render, taken.rect.tile(), plan => plan.claimed.push(taken.rect))
  reserved = taken.hold?.reserved else 0
  edit_render(edit state, taken.render, render => { render.reserved += reserved })
  proof {
    if is_valid(old state) and may_open(old state, taken) and 1 <= seed <= state.last_seed {
      holds.free_rect_meets_no_claim(old state, taken.render, taken.rect)
      prove holds.claims_are_listed(state)
      prove holds.listed_are_open(state)
      prove holds.open_claims_are_apart(state)
      prove reserves_add_up(state)
      prove counts_add_up(state)
    }
  }
}

// Frees the claim's rectangle and its part of the budget, if it still holds them.
pub fn release(edit state: State, held: Claim) {
  hold = held.hold else return
  edit_plan(
    edit state,
    held.render,
    held.rect.tile(),
    plan => plan.claimed.retain(rect => rect != held.rect),
  )
  edit_render(edit state, held.render, render => { render.reserved -= hold.reserved })
}
