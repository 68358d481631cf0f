// Questions about how many samples the pixels of a rectangle have.
import ./rect { Coordinate, Rect, max_side }
import ./render { MinSamples, max_samples_per_pixel }
import ./sheet { Sheet }

pub fn samples_in(totals: Sheet, rect: Rect) -> Int {
  claim result == samples_in_rows(totals, rect, rect.height)

  var samples = 0
  for y in rect.y..rect.y + rect.height {
    invariant samples == samples_in_rows(totals, rect, y - rect.y)

    for x in rect.x..rect.x + rect.width {
      invariant samples
        == samples_in_rows(totals, rect, y - rect.y) + samples_in_run(totals, rect.x, y, x - rect.x)

      samples += totals.at(x, y).count
    }
  }

  samples
}

pub fn fewest_samples(totals: Sheet, rect: Rect) -> Int {
  claim every x: Coordinate, y: Coordinate {
    if rect.has(x, y) { result <= totals.at(x, y).count }
  }

  claim any x: Coordinate, y: Coordinate { rect.has(x, y) and result == totals.at(x, y).count }

  var fewest = totals.at(rect.x, rect.y).count
  for y in rect.y..rect.y + rect.height {
    for x in rect.x..rect.x + rect.width {
      invariant every i: Coordinate, j: Coordinate {
        if rect.has(i, j) and (j, i) < (y, x) { fewest <= totals.at(i, j).count }
      }

      fewest = min(fewest, totals.at(x, y).count)
    }
  }

  fewest
}

// The samples that the rectangle's pixels lack of the minimum, counting no more than `most` for
// each.
pub fn lacking_in(
  totals: Sheet,
  rect: Rect,
  min_samples: MinSamples,
  most: Size = max_samples_per_pixel,
) -> Size {
  claim if totals.is_blank() { result == min(min_samples, most) * rect.pixel_count() }
  claim if most > 0 {
    (result == 0) == every x: Coordinate, y: Coordinate {
      if rect.has(x, y) { totals.at(x, y).count >= min_samples }
    }
  }

  var lacking: Size = 0
  for y in rect.y..rect.y + rect.height {
    for x in rect.x..rect.x + rect.width {
      invariant if totals.is_blank() {
        lacking == min(min_samples, most) * (rect.width * (y - rect.y) + x - rect.x)
      }

      invariant if most > 0 {
        (lacking == 0) == every i: Coordinate, j: Coordinate {
          if rect.has(i, j) and (j, i) < (y, x) { totals.at(i, j).count >= min_samples }
        }
      }

      lacking += (min_samples - totals.at(x, y).count).clamp(0, most)
    }
  }

  lacking
}

pub fn has_at_most(totals: Sheet, rect: Rect, most: Int) -> Bool {
  claim result == every x: Coordinate, y: Coordinate {
    if rect.has(x, y) { totals.at(x, y).count <= most }
  }

  for y in rect.y..rect.y + rect.height {
    for x in rect.x..rect.x + rect.width {
      if totals.at(x, y).count > most { return false }
    }
  }

  true
}

// A part of the rectangle in which no pixel has more than `most` samples. It starts at the first
// such pixel, of which there has to be one, and runs as far right and then as far down as it can.
pub fn poor_part(totals: Sheet, rect: Rect, most: Int) -> Rect {
  claim result.is_within(rect)
  claim every x: Coordinate, y: Coordinate {
    if result.has(x, y) { totals.at(x, y).count <= most }
  }

  var part = first_poor_pixel(totals, rect, most) else panic("some pixel has that few samples")
  while part.x + part.width < rect.x + rect.width {
    wider = Rect { ..part, width: part.width + 1 }
    if not has_at_most(totals, wider, most) { break }
    part = wider
  }

  while part.y + part.height < rect.y + rect.height {
    taller = Rect { ..part, height: part.height + 1 }
    if not has_at_most(totals, taller, most) { break }
    part = taller
  }

  part
}

fn first_poor_pixel(totals: Sheet, rect: Rect, most: Int) -> Rect? {
  for y in rect.y..rect.y + rect.height {
    for x in rect.x..rect.x + rect.width {
      if totals.at(x, y).count <= most { return Rect { x, y, width: 1, height: 1 } }
    }
  }

  none
}

// The samples in the rectangle's first rows.
pub spec fn samples_in_rows(totals: Sheet, rect: Rect, rows: Int) -> Int {
  range_list(0, rows).sum(down => samples_in_run(totals, rect.x, rect.y + down, rect.width))
}

pub spec fn samples_in_run(totals: Sheet, left: Int, y: Int, width: Int) -> Int {
  range_list(left, left + width).sum(x => {
    if 0 <= x < max_side and 0 <= y < max_side { totals.at(x, y).count } else { 0 }
  })
}
