// Terms for claiming that a tile's stored areas are those of its stored totals and its order.
// That's not part of `is_valid`, since a tile that an earlier release stored keeps its areas until
// its totals or the order's quality change.
import ../area { Area }
import ../counts
import ../rect { Rect }
import ../render { Quality }
import ../sheet { Sheet }
import ../state { State }

fn areas_of(totals: Sheet?, tile: Int, picture: Rect, quality: Quality) -> List<Area> {
  area.divide(totals else Sheet.empty(), rect.tile_rect(tile, picture), quality)
}

pub spec fn are_drawn_from(
  areas: List<Area>,
  totals: Sheet?,
  tile: Int,
  picture: Rect,
  quality: Quality,
) -> Bool {
  opaque
  if areas_of(totals, tile, picture, quality) returns drawn { identical(drawn, areas) }
}

fn lacking_of(totals: Sheet?, tile: Int, picture: Rect, quality: Quality) -> Size {
  counts.lacking_in(totals else Sheet.empty(), rect.tile_rect(tile, picture), quality.min_samples)
}

pub spec fn is_lacking_from(
  lacking: Int,
  totals: Sheet?,
  tile: Int,
  picture: Rect,
  quality: Quality,
) -> Bool {
  opaque
  if lacking_of(totals, tile, picture, quality) returns counted { counted == lacking }
}

// The tile's areas, and what it lacks of the minimum, are just those that its totals give under the
// order that the render has now.
pub spec fn is_drawn(state: State, id: Str, tile: Int) -> Bool {
  plan = state.plans.row((id, tile)) else return true
  totals = state.totals.row((id, tile))
  state.renders.row(id)?.order is some(order)
    and are_drawn_from(plan.areas, totals, tile, order.whole(), order.quality())
    and is_lacking_from(plan.lacking, totals, tile, order.whole(), order.quality())
}

// A tile that awaits its redrawing counts too, since nobody is shown its areas until that's done.
pub spec fn is_up_to_date(state: State, id: Str, tile: Int) -> Bool {
  is_drawn(state, id, tile)
    or (state.renders.row(id) is some(render) and render.awaits_redraw(tile))
}

// A tile is up to date after a change if its totals or its order's quality changed, or if it was
// before, as it is until it's posted.
pub spec fn keeps_areas_up_to_date(before: State, after: State) -> Bool {
  every id: Text, tile: Int {
    if is_up_to_date(before, id, tile)
        or not identical(after.totals.row((id, tile)), before.totals.row((id, tile)))
        or not identical(quality_of(after, id), quality_of(before, id)) {
      is_up_to_date(after, id, tile)
    }
  }
}

spec fn quality_of(state: State, id: Str) -> Quality? { state.renders.row(id)?.order.quality() }
