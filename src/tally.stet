// One pixel's samples, boiled down to whole numbers that can be added and subtracted exactly.
import json { Json }
import ./render { max_sample }

pub type Rgb = [Int; 3]

pub data Tally is Json { count: Int, sum: Rgb, squares: Rgb }

pub const no_samples = Tally { count: 0, sum: [0, 0, 0], squares: [0, 0, 0] }

// A tally's seven numbers, so that a claim can speak of them all at once.
pub type Column = Int where 0 <= it < 7

pub spec fn Tally.number(self, column: Column) -> Int {
  if column < 3 { @sum[column] } else if column < 6 { @squares[column - 3] } else { @count }
}

pub fn Tally.plus(self, other: Tally) -> Tally {
  claim every column: Column {
    result.number(column) == @number(column) + other.number(column)
  }

  Tally {
    count: @count + other.count,
    sum: add(@sum, other.sum),
    squares: add(@squares, other.squares),
  }
}

pub fn Tally.minus(self, other: Tally) -> Tally {
  claim every column: Column {
    result.number(column) == @number(column) - other.number(column)
  }

  Tally {
    count: @count - other.count,
    sum: subtract(@sum, other.sum),
    squares: subtract(@squares, other.squares),
  }
}

fn add(a: Rgb, b: Rgb) -> Rgb { [a[0] + b[0], a[1] + b[1], a[2] + b[2]] }
fn subtract(a: Rgb, b: Rgb) -> Rgb { [a[0] - b[0], a[1] - b[1], a[2] - b[2]] }

// The most samples that one claim asks of each pixel.
pub const max_batch = 1024

pub type Batch = Int where 1 <= it <= max_batch

// Whether the tally is within the bounds that 1 to `batch` samples have to obey. A tracer may drop
// some of a pixel's samples, but not all, so that every result brings its area nearer the minimum.
pub fn Tally.is_plausible(self, batch: Batch) -> Bool {
  claim never panics
  claim if result { 1 <= @count <= batch }

  if not (1 <= @count <= batch) { return false }
  for channel in 0..3 {
    (sum, squares) = (@sum[channel], @squares[channel])
    if not (0 <= sum <= @count * max_sample) { return false }
    if not (0 <= squares <= sum * min(sum, max_sample)) { return false }
    if @count * squares < sum * sum { return false }  // That would be a negative variance.
  }

  true
}
