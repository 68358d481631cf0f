// Terms for claiming that a tile's stored areas are those of its stored totals. That's not part of
// `is_valid`, since a tile that an earlier release stored keeps its areas until its totals change.
import ./area { Area }
import ./rect
import ./render { Order }
import ./sheet { Sheet }
import ./state { State }

fn areas_of(totals: Sheet?, tile: Int, order: Order) -> List<Area> {
  area.divide(totals else Sheet.empty(), rect.tile_rect(tile, order.whole()), order.quality())
}

pub spec fn are_drawn_from(areas: List<Area>, totals: Sheet?, tile: Int, order: Order) -> Bool {
  opaque
  if areas_of(totals, tile, order) returns drawn { identical(drawn, areas) }
}

pub spec fn is_up_to_date(state: State, id: Str, tile: Int) -> Bool {
  plan = state.plans.row((id, tile)) else return true
  state.renders.row(id) is some(render)
    and are_drawn_from(plan.areas, state.totals.row((id, tile)), tile, render.order)
}

// A tile is up to date after a change if its totals changed, or if it was before, as it is until
// it's posted.
pub spec fn keeps_areas_up_to_date(before: State, after: State) -> Bool {
  every id: Text, tile: Int {
    if is_up_to_date(before, id, tile)
        or not identical(after.totals.row((id, tile)), before.totals.row((id, tile))) {
      is_up_to_date(after, id, tile)
    }
  }
}
