// Keeps a tile's areas, and the counts of samples, in step with its totals.
import ../area
import ../counts
import ../rect
import ../render { Order }
import ../sheet { Sheet }
import ../state { State }
import ../terms/books
import ../terms/redrawn { keeps_areas_up_to_date }
import ../terms/removed { is_removed }
import ../terms/spending { reserves_add_up }
import ../terms/valid { plans_fit }
import ./rows { edit_contributor, edit_plan, edit_render, order_of }

// Saves a tile's totals, and draws its areas afresh.
pub fn set_totals(edit state: State, id: Str, tile: Int, take totals: Sheet) {
  claim keeps_areas_up_to_date(old state, state)
  claim if plans_fit(old state) { plans_fit(state) }
  claim identical(state.totals.row((id, tile)), some(old totals))
  claim if reserves_add_up(old state) { reserves_add_up(state) }
  claim state.totals.differs_only_at(old state.totals, (id, tile))

  draw_areas(edit state, id, tile, totals)
  state.totals.put((id, tile), totals)
}

pub fn draw_areas(edit state: State, id: Str, tile: Int, totals: Sheet) {
  order = order_of(state, id)
  whole = rect.tile_rect(tile, order.whole())
  areas = area.divide(totals, whole, order.quality())
  proof valid.covering_fits(areas, totals, whole, tile, order)
  prove redrawn.are_drawn_from(areas, totals, tile, order.whole(), order.quality())
  lacking = lacking_in_tile(totals, tile, order)
  edit_plan(edit state, id, tile, plan => {
    plan.areas = areas
    plan.lacking = lacking
  })
}

// What the tile's pixels lack of the minimum.
pub fn lacking_in_tile(totals: Sheet, tile: Int, order: Order) -> Size {
  claim redrawn.is_lacking_from(result, totals, tile, order.whole(), order.quality())

  counts.lacking_in(totals, rect.tile_rect(tile, order.whole()), order.min_samples)
}

pub fn count_samples(edit state: State, id: Str, worker: Str, samples: Int) {
  claim books.counts_move(old state, state, id, worker, samples)
  claim every render: Text, name: Text {
    is_removed(state, render, name) == is_removed(old state, render, name)
  }

  claim if reserves_add_up(old state) { reserves_add_up(state) }
  claim keeps_areas_up_to_date(old state, state)
  claim if plans_fit(old state) { plans_fit(state) }

  edit_render(edit state, id, render => { render.counted += samples })
  edit_contributor(edit state, id, worker, row => { row.samples += samples })
}
