// Tallies for tests, worked out from samples as a worker would.
import ./tally { Tally }

// Each value is one gray sample.
pub fn tally_of(values: [Int]) -> Tally {
  (sum, squares) = (values.sum(), values.sum(value => value * value))
  Tally { count: values.size, sum: [sum, sum, sum], squares: [squares, squares, squares] }
}
