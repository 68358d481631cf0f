import ./samples { tally_of }

test "real samples are always plausible" (first: u16, others: List<u16>) {
  values = [Int(first)] + others.first_items(max_batch - 1).map(value => Int(value))
  expect tally_of(values).is_plausible(values.size)
}

expect tally_of(List.filled(max_batch, max_sample)).is_plausible(max_batch)

test "a tally needs one sample, and no more than were asked for" {
  expect not no_samples.is_plausible(4)
  expect tally_of([5, 6, 7]).is_plausible(4)
  expect not tally_of([5, 6, 7]).is_plausible(2)
}

test "totals that no samples could give are refused, in any channel" {
  (sum, squares) = each(
    (-2, 2),
    (10, -50),
    (10, 49),  // Two samples that add up to 10 have squares from 5² + 5² to 10² + 0².
    (10, 101),
    (65_536, 65_536 * 65_536),
    (131_072, 2 * 65_536 * 65_536),
    (Int.max_value(), Int.max_value()),
  )

  channel = each(0..3)
  var tally = tally_of([5, 5])
  tally.sum[channel] = sum
  tally.squares[channel] = squares
  expect not tally.is_plausible(2)
}
