// Redraws a render's areas after a new minimum or target noise, a few tiles at a time.
import ../state { Redraw, Render, State, next_turn }
import ../terms/redrawn { keeps_areas_up_to_date }
import ../terms/valid { areas_fit, is_valid }
import ./rows { edit_render }
import ./tiles

// Other changes wait for each step of a redrawing, so it handles only this many tiles.
const redraw_step = 16

pub fn continue_redraw(edit state: State, id: Str, now: Moment) {
  claim only_redraws(old state, state, id)

  // Each step ends the redrawing, or else moves it on.
  claim if state.is_updating(id) { next_to_redraw(state, id) > next_to_redraw(old state, id) }
  claim if is_valid(old state) { is_valid(state) }
  claim if is_valid(old state) { keeps_areas_up_to_date(old state, state) }

  due = next_turn(state.renders.get(id)?.redraw?.due else return, now)
  for done in 0..redraw_step {
    invariant if state.is_updating(id) {
      next_to_redraw(state, id) >= next_to_redraw(old state, id) + done
    }

    redraw_next_tile(edit state, id, due)
  }
}

// Does nothing once the redrawing has ended.
pub fn redraw_next_tile(edit state: State, id: Str, due: Moment) {
  claim only_redraws(old state, state, id)
  claim if state.is_updating(id) {
    old state.is_updating(id) and next_to_redraw(state, id) > next_to_redraw(old state, id)
  }

  claim if is_valid(old state) { is_valid(state) }
  claim if is_valid(old state) { keeps_areas_up_to_date(old state, state) }

  tile = state.renders.get(id)?.redraw?.next_tile else return
  tiles.draw_areas(edit state, id, tile, state.totals_of(id, tile))
  next = tile_after(state, id, tile)
  edit_render(edit state, id, render => {
    render.redraw = next.map(next_tile => Redraw { next_tile, due })
  })

  prove if areas_fit(old state) { areas_fit(state) }
}

fn tile_after(state: State, id: Str, tile: Int) -> Int? {
  claim if result is some(next) { next > tile }

  // No tile is skipped.
  claim every other: Int {
    if other > tile and state.plans.row((id, other)) is not none {
      result is some(next) and next <= other
    }
  }

  (_, next) = try state.plans.all().under(id).after((id, tile)).limit(1).keys().first()
  next
}

spec fn next_to_redraw(state: State, id: Str) -> Int {
  state.renders.row(id)?.redraw?.next_tile else 0
}

// Nothing has changed but the plans, and how far this render's redrawing has got.
spec fn only_redraws(before: State, after: State, id: Str) -> Bool {
  identical(after, State { ..before, renders: after.renders, plans: after.plans })
    and after.renders.differs_only_at(before.renders, id)
    and identical(
      after.renders.row(id).map(render => Render { ..render, redraw: none }),
      before.renders.row(id).map(render => Render { ..render, redraw: none }),
    )
}
