// Which of a short area's pixels are traced to give them their minimum.
import ./area { Area }
import ./counts
import ./rect { Coordinate }
import ./render { MinSamples }
import ./sheet { Sheet }

// That's all of the area at first, since its short pixels may be scattered, and take a claim each.
// Once it averages twice the minimum, the others have had enough on their account.
pub fn part_to_trace(totals: Sheet, short: Area, min_samples: MinSamples) -> Area {
  claim result.rect.is_within(short.rect) and result.status == short.status

  claim result.rect == short.rect or every x: Coordinate, y: Coordinate {
    if result.rect.has(x, y) { totals.at(x, y).count < min_samples }
  }

  if counts.samples_in(totals, short.rect) < 2 * min_samples * short.rect.pixel_count() {
    return short
  }

  rect = counts.poor_part(totals, short.rect, min_samples - 1)
  Area { ..short, rect, fewest: counts.fewest_samples(totals, rect) }
}
