// Posts a render, and changes its order.
import ../area { Area }
import ../render { Changes, Order }
import ../schedule { Plan }
import ../state { Redraw, Render, State }
import ../terms/books { counts_add_up, totals_add_up }
import ../terms/holds { holds_fit }
import ../terms/redrawn { keeps_areas_up_to_date }
import ../terms/removed { removed_are_gone }
import ../terms/spending { reserves_add_up }
import ../terms/valid { areas_fit, is_valid }
import ./merging { Answer, fits_claim }
import ./rows { edit_render }

pub fn post(edit state: State, id: Str, order: Order) {
  claim if is_valid(old state) { is_valid(state) }
  claim if is_valid(old state) { keeps_areas_up_to_date(old state, state) }

  state.renders.insert(id, Render { order })
  tiles = order.whole().cut_by_tiles()
  for done, tile in tiles {
    invariant every i in 0..done { state.plans.row((id, tiles[i].tile())) is not none }
    invariant every key: (Text, Int) {
      if old state.plans.row(key) is some(plan) { identical(state.plans.row(key), some(plan)) }
    }

    invariant if is_valid(old state) {
      areas_fit(state)
        and holds_fit(state)
        and totals_add_up(state)
        and counts_add_up(state)
        and reserves_add_up(state)
        and removed_are_gone(state)
    }

    invariant if is_valid(old state) { keeps_areas_up_to_date(old state, state) }

    proof valid.covering_fits([Area.untouched(tile)], none, tile, tile.tile(), order)
    prove redrawn.are_drawn_from(
      [Area.untouched(tile)],
      none,
      tile.tile(),
      order.whole(),
      order.quality(),
    )
    prove redrawn.is_lacking_from(
      tile.pixel_count() * order.min_samples,
      none,
      tile.tile(),
      order.whole(),
      order.quality(),
    )
    state.plans.insert((id, tile.tile()), Plan {
      areas: [Area.untouched(tile)],
      lacking: tile.pixel_count() * order.min_samples,
    })
  }
}

// Claims that are out keep all that they were given, so only later ones go by the new order.
pub fn change_order(edit state: State, id: Str, changes: Changes, now: Moment) {
  // Nothing is lost: the totals, the shares, the workers' counts and the claims are as they were.
  claim identical(state, State { ..old state, renders: state.renders })
  claim state.renders.differs_only_at(old state.renders, id)
  claim every worker: Text, answer: Answer {
    fits_claim(state, worker, answer) == fits_claim(old state, worker, answer)
  }

  claim old state.renders.row(id) is some(was)
    and state.renders.row(id) is some(changed)
    and changed.order == was.order.changed_by(changes)
    and (changed.counted, changed.reserved) == (was.counted, was.reserved)
    and changed.is_updating()
      == (was.is_updating()
        or changed.order.min_samples != was.order.min_samples
        or changed.order.target_noise != was.order.target_noise)

  claim if is_valid(old state) { is_valid(state) }
  claim if is_valid(old state) { keeps_areas_up_to_date(old state, state) }

  edit_render(edit state, id, render => {
    wanted = render.order.changed_by(changes)
    if wanted.quality() == render.order.quality() {
      // The areas stay, so keep the very target that they were drawn for, though -0 equals 0.
      render.order = Order { ..wanted, target_noise: render.order.target_noise }
    } else {
      // A redrawing that's under way starts again, since the tiles that it has done are out of
      // date.
      render.order = wanted
      render.redraw = Redraw { due: now }
    }
  })
}
