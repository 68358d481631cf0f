// How bright a pixel looks, and how noisy. Both are in a screen's levels, from 0 to 255.
import ./render { White }
import ./tally { Tally }

// Light is shown with a gamma of 2, and anything brighter than `white` is just white.
pub fn level(light: F64, white: White) -> F64 {
  255.0 * (light / F64(white)).clamp(0.0, 1.0).sqrt()
}

pub fn mean(tally: Tally) -> [F64; 3]? {
  if tally.count == 0 { return none }
  count = F64(tally.count)
  [F64(tally.sum[0]) / count, F64(tally.sum[1]) / count, F64(tally.sum[2]) / count]
}

// How far one standard error moves the pixel's level, as a root mean square over its channels.
// Measuring it on the screen keeps a bright lamp from drawing all the work, and gives shadows their
// due. It takes two samples to tell.
pub fn of_pixel(tally: Tally, white: White) -> F64? {
  if tally.count < 2 { return none }
  count = F64(tally.count)
  var total = 0.0
  for channel in 0..3 {
    // This is exact, since in floats two large and nearly equal numbers would cancel.
    sum = i128(tally.sum[channel])
    spread = i128(tally.count) * i128(tally.squares[channel]) - sum * sum
    standard_error = (F64(spread) / (count - 1.0)).sqrt() / count
    light = F64(sum) / count
    swing = (level(light + standard_error, white) - level(light - standard_error, white)) / 2.0
    total += swing * swing
  }

  (total / 3.0).sqrt()
}
