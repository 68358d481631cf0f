// Tallies for tests, worked out from samples as a worker would.
import ./tally { Tally }

// Each value is one gray sample.
pub fn tally_of(values: [Int]) -> Tally {
  (sum, squares) = (values.sum(), values.sum(value => value * value))
  Tally { count: values.size, sum: [sum, sum, sum], squares: [squares, squares, squares] }
}

// The samples are 9,000 + spread and 9,000 - spread by turns, beginning with the higher.
pub fn tally_around_9000(count: Int, spread: Int) -> Tally {
  (high, low) = (9000 + spread, 9000 - spread)
  (highs, lows) = (count - count / 2, count / 2)
  Tally {
    count,
    sum: [highs * high + lows * low; 3],
    squares: [highs * high * high + lows * low * low; 3],
  }
}

expect tally_around_9000(3, 90) == tally_of([9090, 8910, 9090])
