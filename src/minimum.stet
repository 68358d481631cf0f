// What pixels lack of the minimum, and which of a short area's are traced to give it to them.
import ./area { Area }
import ./catch_up
import ./rect { Rect }
import ./render { MinSamples }
import ./sheet { Sheet }
import ./tally { Batch }

// The samples that it would take to give each of the rectangle's pixels its minimum.
pub fn lacking_in(totals: Sheet, rect: Rect, min_samples: MinSamples) -> Size {
  var lacking: Size = 0
  for y in rect.y..rect.y + rect.height {
    for x in rect.x..rect.x + rect.width { lacking += max(min_samples - totals.at(x, y).count, 0) }
  }

  lacking
}

// How many of the samples in a claim would take their pixel beyond the minimum.
pub fn excess(totals: Sheet, rect: Rect, min_samples: MinSamples, batch: Batch) -> Size {
  var samples: Size = 0
  for y in rect.y..rect.y + rect.height {
    for x in rect.x..rect.x + rect.width {
      samples += (totals.at(x, y).count + batch - min_samples).clamp(0, batch)
    }
  }

  samples
}

// That's all of the area at first, since its short pixels may be scattered, and take a claim each.
// Once it averages twice the minimum, the others have had enough on their account.
pub fn part_to_trace(totals: Sheet, short: Area, min_samples: MinSamples) -> Area {
  if catch_up.samples_in(totals, short.rect) < 2 * min_samples * short.rect.pixel_count() {
    return short
  }

  rect = area.poor_part(totals, short.rect, min_samples - 1)
  Area { ..short, rect, fewest: area.fewest_samples(totals, rect) }
}
