// What's true of the stored data between changes. `State.rules` has the prover show that every
// route and job keeps it so. None of this runs.
import ../area { Area }
import ../rect { Coordinate, Rect, tile_at }
import ../render { Order, Quality }
import ../sheet { Sheet }
import ../state { State }
import ./books { counts_add_up, totals_add_up }
import ./holds { holds_fit }
import ./removed { removed_are_gone }
import ./spending { reserves_add_up }

pub spec fn is_valid(state: State) -> Bool {
  plans_fit(state)
    and totals_add_up(state)
    and counts_add_up(state)
    and reserves_add_up(state)
    and removed_are_gone(state)
}

pub spec fn plans_fit(state: State) -> Bool {
  state.last_seed >= 0 and has_every_plan(state) and areas_fit(state) and holds_fit(state)
}

pub proof fn new_state_is_valid() { claim is_valid(State {}) }

pub spec fn has_every_plan(state: State) -> Bool {
  every id: Text, x: Coordinate, y: Coordinate {
    if state.renders.row(id) is some(render)
        and x < render.order.width
        and y < render.order.height {
      state.plans.row((id, tile_at(x, y))) is not none
    }
  }
}

pub spec fn areas_fit(state: State) -> Bool {
  every id: Text, tile: Int {
    if state.plans.row((id, tile)) is some(plan) {
      totals = state.totals.row((id, tile))
      tile >= 0
        and state.renders.row(id) is some(render)
        and fit_tile(plan.areas, totals, tile, render.order.whole())
        and (render.awaits_redraw(tile) or fit_minimum(plan.areas, totals, render.order.quality()))
    } else {
      state.totals.row((id, tile)) is none
    }
  }
}

// The areas have just the tile's part of the picture.
pub spec fn fit_tile(areas: [Area], totals: Sheet?, tile: Int, picture: Rect) -> Bool {
  opaque
  is_covered = every x: Coordinate, y: Coordinate {
    (x < picture.width and y < picture.height and tile_at(x, y) == tile)
      == any each in areas { each.rect.has(x, y) }
  }

  is_covered and every each in areas { each.rect.is_in_one_tile() and has_its_fewest(each, totals) }
}

// The areas are short just where the totals are.
pub spec fn fit_minimum(areas: [Area], totals: Sheet?, quality: Quality) -> Bool {
  opaque
  every each in areas {
    (each.status is :short) == not has_minimum(totals, each.rect, quality)
  }
}

pub spec fn has_minimum(totals: Sheet?, rect: Rect, quality: Quality) -> Bool {
  totals is some(sheet) and area.has_minimum(sheet, rect, quality)
}

pub spec fn has_its_fewest(each: Area, totals: Sheet?) -> Bool {
  if totals is some(sheet) { area.has_its_fewest(each, sheet) } else { each.fewest == 0 }
}

pub proof fn covering_fits(areas: [Area], totals: Sheet?, whole: Rect, tile: Int, order: Order) {
  require whole.is_tile_of(order.whole(), tile) and area.covers(areas, whole)
  require every each in areas { each.rect.is_within(whole) and has_its_fewest(each, totals) }
  require every each in areas {
    (each.status is :short) == not has_minimum(totals, each.rect, order.quality())
  }

  claim fit_tile(areas, totals, tile, order.whole()) and fit_minimum(areas, totals, order.quality())

  // So covering `whole` is covering the tile's part of the picture.
  rect.tile_has_its_pixels(whole, order.whole(), tile)
}

pub proof fn area_is_in_its_tile(areas: [Area], totals: Sheet?, tile: Int, order: Order) {
  require fit_tile(areas, totals, tile, order.whole())
  claim every each in areas {
    each.rect.tile() == tile and each.rect.is_in_one_tile() and has_its_fewest(each, totals)
  }
}

pub spec fn is_all_finished(state: State, id: Str) -> Bool {
  every tile: Int {
    if state.plans.row((id, tile)) is some(plan) {
      every each in plan.areas { each.status is :finished }
    }
  }
}

// The number of samples that are stored for a pixel of the picture.
pub spec fn count_at(state: State, id: Str, x: Coordinate, y: Coordinate) -> Int {
  if state.totals.row((id, rect.tile_at(x, y))) is some(sheet) { sheet.at(x, y).count } else { 0 }
}

pub spec fn lacks_minimum(state: State, id: Str, x: Coordinate, y: Coordinate) -> Bool {
  state.renders.row(id)?.order is some(order)
    and x < order.width
    and y < order.height
    and count_at(state, id, x, y) < order.min_samples
}

pub proof fn finished_areas_leave_no_pixel_short(
  state: State,
  id: Str,
  x: Coordinate,
  y: Coordinate,
) {
  require is_valid(state) and is_all_finished(state, id) and not state.is_updating(id)
  claim not lacks_minimum(state, id, x, y)

  tile = rect.tile_at(x, y)
  if state.renders.row(id)?.order is some(order) and x < order.width and y < order.height {
    if state.plans.row((id, tile)) is some(plan) {
      prove fit_tile(plan.areas, state.totals.row((id, tile)), tile, order.whole())
      prove fit_minimum(plan.areas, state.totals.row((id, tile)), order.quality())
    }
  }
}
