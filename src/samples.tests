// Tallies for tests, worked out from samples as a worker would.
import ./tally { Tally }

// Each value is one gray sample.
pub fn tally_of(values: [Int]) -> Tally {
  (sum, squares) = (values.sum(), values.sum(value => value * value))
  Tally { count: values.size, sum: [sum, sum, sum], squares: [squares, squares, squares] }
}

// The samples are these two grays by turns.
pub fn tally_by_turns(count: Int, first: Int, second: Int) -> Tally {
  (firsts, seconds) = (count - count / 2, count / 2)
  Tally {
    count,
    sum: [firsts * first + seconds * second; 3],
    squares: [firsts * first * first + seconds * second * second; 3],
  }
}

expect tally_by_turns(3, 9090, 8910) == tally_of([9090, 8910, 9090])

// The samples are 9,000 + spread and 9,000 - spread by turns.
pub fn tally_around_9000(count: Int, spread: Int) -> Tally {
  tally_by_turns(count, 9000 + spread, 9000 - spread)
}
