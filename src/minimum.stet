// What pixels lack of the minimum, and which of a short area's are traced to give it to them.
import ./area { Area }
import ./catch_up
import ./rect { Coordinate, Rect }
import ./render { MinSamples, max_samples_per_pixel }
import ./sheet { Sheet }

// The samples that the rectangle's pixels lack of the minimum, counting no more than `most` for
// each.
pub fn lacking_in(
  totals: Sheet,
  rect: Rect,
  min_samples: MinSamples,
  most: Size = max_samples_per_pixel,
) -> Size {
  claim if totals.is_blank() { result == min(min_samples, most) * rect.pixel_count() }
  claim if most > 0 {
    (result == 0) == every x: Coordinate, y: Coordinate {
      if rect.has(x, y) { totals.at(x, y).count >= min_samples }
    }
  }

  var lacking: Size = 0
  for y in rect.y..rect.y + rect.height {
    for x in rect.x..rect.x + rect.width {
      invariant if totals.is_blank() {
        lacking == min(min_samples, most) * (rect.width * (y - rect.y) + x - rect.x)
      }

      invariant if most > 0 {
        (lacking == 0) == every i: Coordinate, j: Coordinate {
          if rect.has(i, j) and (j, i) < (y, x) { totals.at(i, j).count >= min_samples }
        }
      }

      lacking += (min_samples - totals.at(x, y).count).clamp(0, most)
    }
  }

  lacking
}

// That's all of the area at first, since its short pixels may be scattered, and take a claim each.
// Once it averages twice the minimum, the others have had enough on their account.
pub fn part_to_trace(totals: Sheet, short: Area, min_samples: MinSamples) -> Area {
  claim result.rect.is_within(short.rect) and result.status == short.status

  claim result.rect == short.rect or every x: Coordinate, y: Coordinate {
    if result.rect.has(x, y) { totals.at(x, y).count < min_samples }
  }

  if catch_up.samples_in(totals, short.rect) < 2 * min_samples * short.rect.pixel_count() {
    return short
  }

  rect = area.poor_part(totals, short.rect, min_samples - 1)
  Area { ..short, rect, fewest: area.fewest_samples(totals, rect) }
}
