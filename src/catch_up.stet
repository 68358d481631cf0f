// Which pixels of a behind area are traced, so that it catches up with its tile.
import ./rect { Coordinate, Rect, max_side }
import ./sheet { Sheet }

// The pixels' average count is less than half of their tile's.
pub spec fn is_under_half(totals: Sheet, tile: Rect, rect: Rect) -> Bool {
  2 * samples_in_rows(totals, rect, rect.height) * (tile.width * tile.height)
    < totals.samples() * (rect.width * rect.height)
}

// The samples in the rectangle's first rows.
spec fn samples_in_rows(totals: Sheet, rect: Rect, rows: Int) -> Int {
  range_list(0, rows).sum(down => samples_in_run(totals, rect.x, rect.y + down, rect.width))
}

spec fn samples_in_run(totals: Sheet, left: Int, y: Int, width: Int) -> Int {
  range_list(left, left + width).sum(x => {
    if 0 <= x < max_side and 0 <= y < max_side { totals.at(x, y).count } else { 0 }
  })
}
