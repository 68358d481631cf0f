// One pixel's samples, boiled down to whole numbers that can be added and subtracted exactly.
import json { Json }
import ./render { max_sample }

pub type Rgb = [Int; 3]

pub data Tally is Json { count: Int, sum: Rgb, squares: Rgb }

pub const no_samples = Tally { count: 0, sum: [0, 0, 0], squares: [0, 0, 0] }

// A tally's seven numbers, so that a claim can speak of them all at once.
pub type Column = Int where 0 <= it < 7

pub spec fn Tally.number(self, column: Column) -> Int {
  if column < 3 { @sum[column] } else if column < 6 { @squares[column - 3] } else { @count }
}

pub fn Tally.plus(self, other: Tally) -> Tally {
  claim every column: Column {
    result.number(column) == @number(column) + other.number(column)
  }

  Tally {
    count: @count + other.count,
    sum: add(@sum, other.sum),
    squares: add(@squares, other.squares),
  }
}

pub fn Tally.minus(self, other: Tally) -> Tally {
  claim every column: Column {
    result.number(column) == @number(column) - other.number(column)
  }

  Tally {
    count: @count - other.count,
    sum: subtract(@sum, other.sum),
    squares: subtract(@squares, other.squares),
  }
}

fn add(a: Rgb, b: Rgb) -> Rgb { [a[0] + b[0], a[1] + b[1], a[2] + b[2]] }
fn subtract(a: Rgb, b: Rgb) -> Rgb { [a[0] - b[0], a[1] - b[1], a[2] - b[2]] }

// The most samples that one claim asks of each pixel.
pub const max_batch = 1024

pub type Batch = Int where 1 <= it <= max_batch

// Whether the tally is within the bounds that 1 to `batch` samples have to obey. A tracer may drop
// some of a pixel's samples, but not all, so that every result brings its area nearer the minimum.
pub fn Tally.is_plausible(self, batch: Batch) -> Bool {
  claim never panics
  claim if result { 1 <= @count <= batch }
  claim result
    == (1 <= @count <= batch
      and every channel in 0..3 { is_in_bounds(@count, @sum[channel], @squares[channel]) })

  if not (1 <= @count <= batch) { return false }
  for channel in 0..3 {
    (sum, squares) = (@sum[channel], @squares[channel])
    if not (0 <= sum <= @count * max_sample) { return false }
    if not (0 <= squares <= sum * min(sum, max_sample)) { return false }
    if @count * squares < sum * sum { return false }  // That would be a negative variance.
  }

  true
}

spec fn is_in_bounds(count: Int, sum: Int, squares: Int) -> Bool {
  0 <= sum <= count * 65_535
    and 0 <= squares <= sum * 65_535
    and squares <= sum * sum <= count * squares
}

spec fn sum_of_squares(values: [u16]) -> Int { values.sum(value => value * value) }

spec fn Tally.has_channel(self, channel: Int, values: [u16]) -> Bool {
  0 <= channel < 3
    and @count == values.size
    and @sum[channel] == values.sum()
    and @squares[channel] == sum_of_squares(values)
}

// The bounds never refuse a pixel that was really traced, whatever its samples were.
pub proof fn real_samples_are_plausible(
  tally: Tally,
  batch: Batch,
  red: [u16],
  green: [u16],
  blue: [u16],
) {
  require tally.has_channel(0, red) and tally.has_channel(1, green) and tally.has_channel(2, blue)
  require 1 <= tally.count <= batch
  claim tally.is_plausible(batch)

  samples_are_in_bounds(red)
  samples_are_in_bounds(green)
  samples_are_in_bounds(blue)
}

proof fn samples_are_in_bounds(values: [u16]) {
  claim is_in_bounds(values.size, values.sum(), sum_of_squares(values))

  if values.last() is some(last) {
    rest = values[..values.size - 1]
    samples_are_in_bounds(rest)
    spread_is_not_negative(rest, last)
  }
}

// The sum of each `(value - center)²`, multiplied out.
proof fn spread_is_not_negative(values: [u16], center: u16) {
  claim sum_of_squares(values) - 2 * center * values.sum() + values.size * center * center >= 0

  if values.last() is some(last) {
    rest = values[..values.size - 1]
    spread_is_not_negative(rest, center)
    prove (last - center) * (last - center) >= 0  // This is what the last value adds.
  }
}
