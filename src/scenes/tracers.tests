// The samples with which the scenes' workers answer their claims.
import ../samples { tally_around_9000, tally_by_turns, tally_of }
import ../tally { Tally }
import ./fixtures { first_pixel }

// One pixel of a claim. A tracer is a function that returns its tally.
pub data Pixel { x: Int, y: Int, samples: Int, picture_width: Int }

pub fn Pixel.by_turns(self, first: Int, second: Int) -> Tally {
  tally_by_turns(@samples, first, second)
}

pub fn Pixel.all(self, sample: Int) -> Tally { @by_turns(sample, sample) }
pub fn Pixel.around_9000(self, spread: Int) -> Tally { tally_around_9000(@samples, spread) }
pub fn smooth(pixel: Pixel) -> Tally { pixel.all(9000) }
pub fn grainy(pixel: Pixel) -> Tally { pixel.by_turns(0, 9000) }
pub fn noisy(pixel: Pixel) -> Tally { pixel.around_9000(9000) }

// The picture's left half is smooth, and its right half is rough.
pub fn half_rough(pixel: Pixel) -> Tally {
  if pixel.x < pixel.picture_width / 2 { smooth(pixel) } else { pixel.by_turns(0, 60_000) }
}

// The halves of 8 by 4 are noisy enough to be two areas, and alike enough to be held at once.
pub fn unevenly_rough(pixel: Pixel) -> Tally {
  pixel.by_turns(0, if pixel.x < 4 { 60_000 } else { 6000 })
}

// The picture's first pixel keeps just one sample of each claim, and `rest` traces the others.
pub fn with_bad_pixel(pixel: Pixel, rest: fn(Pixel) -> Tally) -> Tally {
  if first_pixel.has(pixel.x, pixel.y) { tally_of([9000]) } else { rest(pixel) }
}
