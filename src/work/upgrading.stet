// Brings data that an earlier release stored up to date, before the server listens.
import server/rules
import ../counts
import ../rect
import ../state { State, database }
import ../terms/redrawn { keeps_areas_up_to_date }
import ../terms/valid { is_valid }
import ./rows { edit_plan }

// An earlier release didn't store what a tile lacks of the minimum, which the budget now keeps
// back.
pub fn count_old_tiles() {
  var uncounted = List<(Text, Int)>()
  state = database.state()
  for row in state.plans.all() {
    if row.value().is_uncounted() { uncounted.push(row.key()) }
  }

  for keys in uncounted.chunks(256) {
    database.change(rules.no_caller(), (draft, _) => {
      for (id, tile) in keys { count_lacking(edit draft, id, tile) }
    })
  }
}

// Counts what the pixels lack in a tile that an earlier release stored. Its areas stay as they are.
fn count_lacking(edit state: State, id: Str, tile: Int) {
  claim if is_valid(old state) { is_valid(state) }
  claim keeps_areas_up_to_date(old state, state)

  order = state.renders.get(id)?.order else panic("a tile has a render")
  whole = rect.tile_rect(tile, order.whole())
  lacking = counts.lacking_in(state.totals_of(id, tile), whole, order.min_samples)
  prove redrawn.is_lacking_from(
    lacking,
    state.totals.row((id, tile)),
    tile,
    order.whole(),
    order.quality(),
  )
  edit_plan(edit state, id, tile, plan => { plan.lacking = lacking })
}
