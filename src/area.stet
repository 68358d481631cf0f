// Divides a tile into areas of even noise, and says which of them are finished.
//
// The areas depend on nothing but the tile's totals and the quality that's wanted. So they too are
// the same whatever order the results came in, and removing a worker leaves no mark on them.
import ./counts
import ./noise
import ./rect { Coordinate, Rect }
import ./render { Quality, max_samples_per_pixel }
import ./sheet { Sheet }

// An area is divided if one of its quarters is more than this many times as noisy as another.
const uneven_ratio = 2.0

// An area is `short` while any of its pixels has fewer than the minimum samples. After that it's
// `behind` while any has less than a quarter of the tile's average count, whatever its noise:
// samples that all missed a small lamp agree just as well as those of a patch that's really dark.
pub type Status = short | behind | noisy | finished

pub data Area {
  rect: Rect,
  status: Status,
  fewest: Int,  // the count of the pixel that has the fewest samples
  noise: F64?,  // the root mean square of its pixels' noise, unless it's short
}

pub fn Area.untouched(rect: Rect) -> Area { Area { rect, status: :short, fewest: 0, noise: none } }

pub spec fn has_minimum(totals: Sheet, rect: Rect, quality: Quality) -> Bool {
  every x: Coordinate, y: Coordinate {
    if rect.has(x, y) { totals.at(x, y).count >= quality.min_samples }
  }
}

// One of the area's pixels has just `fewest` samples.
pub spec fn has_its_fewest(area: Area, totals: Sheet) -> Bool {
  any x: Coordinate, y: Coordinate { area.rect.has(x, y) and totals.at(x, y).count == area.fewest }
}

// Each pixel has at least a quarter of its tile's average count, or else they all have a million.
spec fn keeps_up(totals: Sheet, tile: Rect, rect: Rect) -> Bool {
  in_tile = totals.tallies.sum(tally => tally.count)
  has_quarter = every x: Coordinate, y: Coordinate {
    if rect.has(x, y) { 4 * totals.at(x, y).count * tile.pixel_count() >= in_tile }
  }

  has_quarter or every x: Coordinate, y: Coordinate {
    if rect.has(x, y) { totals.at(x, y).count >= 1_000_000 }
  }
}

pub spec fn covers(areas: [Area], rect: Rect) -> Bool {
  every x: Coordinate, y: Coordinate {
    if rect.has(x, y) {
      any area in areas { area.rect.has(x, y) }
    }
  }
}

pub fn divide(totals: Sheet, tile: Rect, quality: Quality) -> List<Area> {
  claim every area in result {
    if area.status is :finished { has_minimum(totals, area.rect, quality) }
  }

  claim every area in result {
    if area.status is :finished { keeps_up(totals, tile, area.rect) }
  }

  claim every area in result {
    (area.status is :behind)
      == (has_minimum(totals, area.rect, quality) and not keeps_up(totals, tile, area.rect))
  }

  claim every area in result {
    (area.status is :short) == not has_minimum(totals, area.rect, quality)
  }

  claim every area in result { area.rect.is_within(tile) }
  claim every area in result { has_its_fewest(area, totals) }

  // No pixel is left out, so none can be forgotten when all of the areas are finished.
  claim covers(result, tile)
  claim if totals.is_blank() { identical(result, [Area.untouched(tile)]) }

  quota = quota_of(totals, tile)

  // Without this step the search for a proof about `behind` runs too long.
  prove every x: Coordinate, y: Coordinate {
    (totals.at(x, y).count >= quota)
      == (4 * totals.at(x, y).count * tile.pixel_count()
        >= totals.tallies.sum(tally => tally.count))
  }

  divide_part(totals, tile, quality, quota)
}

// A pixel lags if it has fewer samples than this, which is a quarter of its tile's average count.
// Counts are whole numbers, so rounding up makes exactly a quarter enough, and nothing less.
pub fn quota_of(totals: Sheet, tile: Rect) -> Int {
  totals.sample_count().ceil_div(4 * tile.pixel_count())
}

// The area is short or behind just when its pixels' counts say so.
spec fn fits_counts(area: Area, totals: Sheet, quality: Quality, quota: Int) -> Bool {
  has_quota = every x: Coordinate, y: Coordinate {
    if area.rect.has(x, y) { totals.at(x, y).count >= min(quota, max_samples_per_pixel) }
  }

  if has_minimum(totals, area.rect, quality) {
    area.status is not :short and (area.status is :behind) == not has_quota
  } else {
    area.status is :short
  }
}

// `quota` is the count that each pixel needs to keep up with the whole tile.
fn divide_part(totals: Sheet, rect: Rect, quality: Quality, quota: Int) -> List<Area> {
  claim every area in result { fits_counts(area, totals, quality, quota) }
  claim every area in result { area.rect.is_within(rect) }
  claim every area in result { has_its_fewest(area, totals) }
  claim covers(result, rect)
  claim if totals.is_blank() { identical(result, [Area.untouched(rect)]) }

  whole = measure(totals, rect, quality, quota)
  quarters = rect.quarters()
  if whole.status is :short or quarters.size == 1 { return [whole] }

  var parts = List<Area>()
  for done, quarter in quarters {
    invariant every i in 0..done { covers(parts, quarters[i]) }

    // allow(may-not-terminate): each call halves a side, so a tile is divided three times at most.
    parts.append(divide_part(totals, quarter, quality, quota))
  }

  is_finished = whole.status is :finished and parts.all(part => part.status is :finished)
  has_uneven_quarter = parts.size > quarters.size
  if not is_finished and (has_uneven_quarter or is_uneven(parts)) { parts } else { [whole] }
}

fn is_uneven(areas: [Area]) -> Bool {
  noises = areas.filter_map(area => area.noise)
  noises.any(high => noises.any(low => high > low * uneven_ratio))
}

fn measure(totals: Sheet, rect: Rect, quality: Quality, quota: Int) -> Area {
  claim result.rect == rect
  claim (result.status is not :short) == has_minimum(totals, rect, quality)
  claim fits_counts(result, totals, quality, quota)
  claim has_its_fewest(result, totals)

  fewest = counts.fewest_samples(totals, rect)
  if fewest < quality.min_samples { return Area { rect, status: :short, fewest, noise: none } }

  amount = noise_in(totals, rect, quality)
  status: Status = if fewest >= max_samples_per_pixel {
    :finished
  } else if fewest < quota {
    :behind
  } else if amount <= quality.target_noise {
    :finished
  } else {
    :noisy
  }

  Area { rect, status, fewest, noise: amount }
}

fn noise_in(totals: Sheet, rect: Rect, quality: Quality) -> F64 {
  var total = 0.0
  for y in rect.y..rect.y + rect.height {
    for x in rect.x..rect.x + rect.width {
      amount = noise.of_pixel(totals.at(x, y), quality.white) else panic("the area isn't short")
      total += amount * amount
    }
  }

  (total / F64(rect.pixel_count())).sqrt()
}
