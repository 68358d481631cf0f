// Brings data that an earlier release stored up to date, before the server listens.
import server/rules
import ../state { State, database }
import ../terms/redrawn { keeps_areas_up_to_date }
import ../terms/valid { is_valid }
import ./rows { edit_plan, order_of }
import ./tiles

// An earlier release didn't store what a tile lacks of the minimum, which the budget now keeps
// back.
pub fn count_old_tiles() {
  var uncounted = List<(Text, Int)>()
  state = database.state()
  for row in state.plans.all() {
    if row.value().is_uncounted() { uncounted.push(row.key()) }
  }

  for keys in uncounted.chunks(256) {
    database.change(rules.no_caller(), (draft, _) => {
      for (id, tile) in keys { count_lacking(edit draft, id, tile) }
    })
  }
}

// Counts what the pixels lack in a tile that an earlier release stored. Its areas stay as they are.
fn count_lacking(edit state: State, id: Str, tile: Int) {
  claim if is_valid(old state) { is_valid(state) }
  claim keeps_areas_up_to_date(old state, state)

  lacking = tiles.lacking_in_tile(state.totals_of(id, tile), tile, order_of(state, id))
  edit_plan(edit state, id, tile, plan => { plan.lacking = lacking })
}
