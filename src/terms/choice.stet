// Terms for claiming that a new claim goes where it's needed.
import ../counts { samples_in_rows, samples_in_run }
import ../rect { Coordinate, Rect }
import ../sheet { Sheet }
import ../state { State }
import ./holds

// The rectangle is in an area that isn't finished. If that area is behind, the rectangle's average
// count is less than half of its tile's.
pub spec fn needs_work(state: State, id: Str, part: Rect) -> Bool {
  state.renders.row(id) is some(render)
    and state.plans.row((id, part.tile())) is some(plan)
    and any each in plan.areas {
      part.is_within(each.rect)
        and each.status is not :finished
        and if each.status is :behind {
          state.totals.row((id, part.tile())) is some(totals) and any whole: Rect {
            whole.is_tile_of(render.order.whole(), part.tile())
              and is_under_half(totals, whole, part)
          }
        }
    }
}

// The rectangle is in an area that's short or behind, or else no open claim overlaps a noisy area
// with more than four times its noise.
pub spec fn needs_no_wait(state: State, id: Str, part: Rect) -> Bool {
  state.plans.row((id, part.tile())) is some(plan) and any each in plan.areas {
    part.is_within(each.rect)
      and (each.status is :short | :behind
        or (each.noise is some(noise) and not holds.has_noise_over(state, id, 4.0 * noise)))
  }
}

// The pixels' average count is less than half of their tile's.
pub spec fn is_under_half(totals: Sheet, tile: Rect, rect: Rect) -> Bool {
  opaque
  2 * samples_in_rows(totals, rect, rect.height) * (tile.width * tile.height)
    < totals.samples() * (rect.width * rect.height)
}

// Each pixel has less than a quarter of its tile's average count.
pub spec fn all_lag(totals: Sheet, tile: Rect, rect: Rect) -> Bool {
  every x: Coordinate, y: Coordinate {
    if rect.has(x, y) {
      4 * totals.at(x, y).count * (tile.width * tile.height) < totals.samples()
    }
  }
}

pub spec fn has_samples(totals: Sheet, rect: Rect) -> Bool {
  every x: Coordinate, y: Coordinate {
    if rect.has(x, y) { totals.at(x, y).count > 0 }
  }
}

pub proof fn lagging_is_under_half(totals: Sheet, tile: Rect, rect: Rect, most: Int) {
  require most >= 0 and 4 * most * (tile.width * tile.height) < totals.samples()
  require every x: Coordinate, y: Coordinate {
    if rect.has(x, y) { totals.at(x, y).count <= most }
  }

  claim is_under_half(totals, tile, rect)

  prove every down in 0..rect.height {
    samples_in_run(totals, rect.x, rect.y + down, rect.width) <= most * rect.width
  } by {
    run_has_at_most(totals, rect.x, rect.y + down, rect.width, most)
  }

  prove samples_in_rows(totals, rect, rect.height) <= most * rect.width * rect.height
}

proof fn run_has_at_most(totals: Sheet, left: Int, y: Int, width: Int, most: Int) {
  require most >= 0 and width >= 0
  require every i: Coordinate, j: Coordinate {
    if left <= i < left + width and j == y { totals.at(i, j).count <= most }
  }

  claim samples_in_run(totals, left, y, width) <= most * width

  if width > 0 { run_has_at_most(totals, left, y, width - 1, most) }
}
