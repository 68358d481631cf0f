// Terms for claiming that the budget holds. They go by the stored samples and claims themselves,
// whereas the code goes by a render's running totals.
import ../counts
import ../rect { Coordinate, Rect }
import ../render { Order }
import ../sheet { Sheet }
import ../state { Claim, State }
import ../tally { Batch }
import ./books { samples_in_totals }
import ./valid { count_at }

// A render's `reserved` is what its open claims hold, and each holds at least what it asks for.
pub spec fn reserves_add_up(state: State) -> Bool {
  opaque
  each_holds_enough = every seed: Int {
    if state.claims.row(seed) is some(row) { asked_by(row) <= held_by(row) }
  }

  each_holds_enough and every id: Text {
    (state.renders.row(id)?.reserved else 0) == held_by_claims(state, id)
  }
}

pub spec fn asked_by(row: Claim) -> Int {
  if row.hold is none { 0 } else { row.batch * (row.rect.width * row.rect.height) }
}

pub spec fn held_by(row: Claim) -> Int { row.hold?.reserved else 0 }

pub spec fn held_by_claims(state: State, id: Str) -> Int {
  state.claims.entries().sum(((_, row)) => if row.render == id { held_by(row) } else { 0 })
}

pub spec fn asked_by_claims(state: State, id: Str) -> Int {
  state.claims.entries().sum(((_, row)) => if row.render == id { asked_by(row) } else { 0 })
}

// The render would be within its budget even if every open claim were answered in full.
pub spec fn is_within_budget(state: State, id: Str) -> Bool {
  state.renders.row(id) is some(render)
    and samples_in_totals(state, id) + asked_by_claims(state, id) <= render.order.budget
}

// A new claim would fit beside what's counted, what's reserved, and what the picture's pixels would
// still lack of the minimum after it.
pub spec fn can_pay(state: State, id: Str, rect: Rect, batch: Batch) -> Bool {
  opaque
  state.renders.row(id) is some(render)
    and if supplied_by(
      state.totals.row((id, rect.tile())),
      rect,
      render.order,
      batch,
    ) returns supplied {
      render.counted
          + render.reserved
          + batch * (rect.width * rect.height)
          + state.lacking(id)
          - supplied
        <= render.order.budget
    }
}

fn supplied_by(totals: Sheet?, rect: Rect, order: Order, batch: Batch) -> Size {
  counts.lacking_in(totals else Sheet.empty(), rect, order.min_samples, most: batch)
}

// The batch takes none of the rectangle's pixels beyond the minimum.
pub spec fn is_for_minimum(state: State, id: Str, rect: Rect, batch: Batch) -> Bool {
  state.renders.row(id) is some(render) and every x: Coordinate, y: Coordinate {
    if rect.has(x, y) {
      count_at(state, id, x, y) + batch <= render.order.min_samples
    }
  }
}

pub proof fn asked_is_reserved(state: State, id: Str) {
  require reserves_add_up(state)
  claim asked_by_claims(state, id) <= (state.renders.row(id)?.reserved else 0)
}
