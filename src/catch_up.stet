// Which pixels of a behind area are traced, so that it catches up with its tile.
import ./area
import ./counts { samples_in_rows, samples_in_run }
import ./rect { Coordinate, Rect }
import ./sheet { Sheet }

// That's all of the area while it's far behind, since its lagging pixels may be scattered, and take
// a claim each. After that it's only lagging pixels: tracing the others too would raise the tile's
// average faster than a pixel that drops its samples could follow.
pub fn part_to_trace(totals: Sheet, tile: Rect, behind: Rect) -> Rect {
  claim result.is_within(behind)
  claim if is_under_half(totals, tile, behind) {
    result == behind
  } else {
    all_lag(totals, tile, result)
  }

  claim if has_samples(totals, behind) { is_under_half(totals, tile, result) }

  in_area = counts.samples_in(totals, behind)
  if 2 * in_area * tile.pixel_count() < totals.sample_count() * behind.pixel_count() {
    return behind
  }

  most = area.quota_of(totals, tile) - 1
  part = counts.poor_part(totals, behind, most)
  proof {
    if has_samples(totals, behind) {
      prove totals.at(part.x, part.y).count <= most
      lagging_is_under_half(totals, tile, part, most)
    }
  }

  part
}

// Each pixel has less than a quarter of its tile's average count.
spec fn all_lag(totals: Sheet, tile: Rect, rect: Rect) -> Bool {
  every x: Coordinate, y: Coordinate {
    if rect.has(x, y) {
      4 * totals.at(x, y).count * (tile.width * tile.height) < totals.samples()
    }
  }
}

pub spec fn has_samples(totals: Sheet, rect: Rect) -> Bool {
  every x: Coordinate, y: Coordinate {
    if rect.has(x, y) { totals.at(x, y).count > 0 }
  }
}

// The pixels' average count is less than half of their tile's.
pub spec fn is_under_half(totals: Sheet, tile: Rect, rect: Rect) -> Bool {
  opaque
  2 * samples_in_rows(totals, rect, rect.height) * (tile.width * tile.height)
    < totals.samples() * (rect.width * rect.height)
}

proof fn lagging_is_under_half(totals: Sheet, tile: Rect, rect: Rect, most: Int) {
  require most >= 0 and 4 * most * (tile.width * tile.height) < totals.samples()
  require every x: Coordinate, y: Coordinate {
    if rect.has(x, y) { totals.at(x, y).count <= most }
  }

  claim is_under_half(totals, tile, rect)

  prove every down in 0..rect.height {
    samples_in_run(totals, rect.x, rect.y + down, rect.width) <= most * rect.width
  } by {
    run_has_at_most(totals, rect.x, rect.y + down, rect.width, most)
  }

  prove samples_in_rows(totals, rect, rect.height) <= most * rect.width * rect.height
}

proof fn run_has_at_most(totals: Sheet, left: Int, y: Int, width: Int, most: Int) {
  require most >= 0 and width >= 0
  require every i: Coordinate, j: Coordinate {
    if left <= i < left + width and j == y { totals.at(i, j).count <= most }
  }

  claim samples_in_run(totals, left, y, width) <= most * width

  if width > 0 { run_has_at_most(totals, left, y, width - 1, most) }
}
