// Gives a claim more time, and opens a late one again if there's still room for it.
import error
import ../state { Claim, Hold, State }
import ../terms/books
import ../terms/holds
import ../terms/redrawn { keeps_areas_up_to_date }
import ../terms/spending { is_for_minimum, is_within_budget }
import ../terms/valid { is_valid }
import ./budget
import ./claims
import ./merging { Answer, fits_claim }

// Gives a claim the render's present `claim_seconds` from now, unless it already has longer.
pub fn renew(edit state: State, worker: Str, seed: Int, now: Moment) {
  claim if succeeds { is_own_claim(old state, worker, seed) }
  claim if fails { identical(state, old state) }

  // An open claim can always be renewed, and a late one whenever there's room for it.
  claim if is_valid(old state) and old state.claims.row(seed) is some(was) {
    succeeds
      == (is_own_claim(old state, worker, seed)
        and (was.hold is not none or has_room(old state, was)))
  }

  // Only its hold changes. The expiry comes no nearer, and an open claim keeps its reserve.
  claim if succeeds {
    old state.claims.row(seed) is some(was)
      and old state.renders.row(was.render) is some(posted)
      and state.claims.row(seed)?.hold is some(given)
      and state.claims.row(seed) == Claim { ..was, hold: given }
      and if was.hold is some(earlier) {
        given.until == max(earlier.until, now + Duration.from_seconds(posted.order.claim_seconds))
          and given.reserved == earlier.reserved
      } else {
        given.until == now + Duration.from_seconds(posted.order.claim_seconds)
          and given.reserved == was.batch * (was.rect.width * was.rect.height)
      }
  }

  // Nothing is lost: the totals, the shares, the workers' counts and other claims are as they were.
  claim identical(state, State {
    ..old state,
    claims: state.claims,
    plans: state.plans,
    renders: state.renders,
  })

  claim state.claims.differs_only_at(old state.claims, seed)
  claim every name: Text, answer: Answer {
    fits_claim(state, name, answer) == fits_claim(old state, name, answer)
  }

  // Only work toward the minimum is opened again past the budget.
  claim if succeeds
      and is_valid(old state)
      and old state.claims.row(seed) is some(was)
      and was.hold is none {
    is_within_budget(state, was.render) or is_for_minimum(state, was.render, was.rect, was.batch)
  }

  claim if is_valid(old state) { is_valid(state) }
  claim if is_valid(old state) { keeps_areas_up_to_date(old state, state) }

  held = claims.own_claim(state, worker, seed)
  render = state.renders.get(held.render) else panic("a claim has a render")
  until = render.order.expiry_from(now)
  if held.hold is some(hold) {
    claims.postpone(edit state, seed, max(hold.until, until))
  } else {
    check_room(state, held)
    proof {
      if is_valid(state) {
        spending.asked_is_reserved(state, held.render)
        prove render.counted == books.samples_in_totals(state, held.render)
      }
    }

    claims.reopen(edit state, seed, Hold { until, reserved: held.batch * held.rect.pixel_count() })
  }
}

// A late claim gave up its rectangle and its part of the budget, and either may have gone since.
fn check_room(state: State, late: Claim) {
  claim if is_valid(state) and late.rect.is_in_one_tile() { succeeds == has_room(state, late) }
  claim if succeeds and late.rect.is_in_one_tile() { holds.is_free(state, late.render, late.rect) }

  claims.refuse_if_full(state, late.worker)
  plan = state.plans.get((late.render, late.rect.tile())) else panic("every tile has a plan")
  if plan.claimed.any(rect => rect.overlaps(late.rect)) {
    fail error.conflict(
      "An open claim overlaps this one. Its result still counts.",
      code: "area_taken",
    )
  }

  proof {
    if is_valid(state) and late.rect.is_in_one_tile() {
      holds.free_rect_meets_no_claim(state, late.render, late.rect)
    }
  }

  if not budget.allows_late(state, late) {
    fail error.conflict(
      "The budget can't pay for this claim. Its result still counts.",
      code: "over_budget",
    )
  }
}

spec fn is_own_claim(state: State, worker: Str, seed: Int) -> Bool {
  state.claims.row(seed) is some(held)
    and held.worker == worker
    and (state.contributors.row((held.render, held.worker))?.standing else :active) is :active
}

// The worker may have another open claim, none overlaps this one, and the budget allows it.
spec fn has_room(state: State, late: Claim) -> Bool {
  is_apart = every seed: Int {
    if state.claims.row(seed) is some(other)
        and other.render == late.render
        and other.hold is not none {
      not other.rect.overlaps(late.rect)
    }
  }

  is_paid_for = state.renders.row(late.render) is some(render)
    and render.counted + render.reserved + late.batch * (late.rect.width * late.rect.height)
      <= render.order.budget

  claims.count_open(state, late.worker) < 256
    and is_apart
    and (is_paid_for or is_for_minimum(state, late.render, late.rect, late.batch))
}
