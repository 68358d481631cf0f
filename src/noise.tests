import ./samples { tally_of }
import ./tally { no_samples }

expect level(0.0, 100) == 0.0 and level(25.0, 100) == 127.5 and level(900.0, 100) == 255.0
expect mean(no_samples) is none and mean(tally_of([1, 2])) == [1.5, 1.5, 1.5]
expect of_pixel(no_samples, 100) is none and of_pixel(tally_of([7]), 100) is none

test "noise is half the distance between the levels a standard error above and below the mean" {
  // The mean is 20 and its standard error 16. The levels of 4 and 36 are 51 and 153.
  expect of_pixel(tally_of([4, 36]), 100) is some(noise) and (noise - 51.0).abs() < 1e-9
}

test "samples that agree have no noise, however many and bright they are" {
  expect of_pixel(tally_of(List.filled(each(2, 1_000_000), each(0, 65_534))), 65_535) == 0.0
}

test "noise that stays brighter than white can't be seen" {
  expect of_pixel(tally_of([5000, 9000, 7000]), 100) == 0.0
}

test "noise is always a number of levels" (a: u16, b: u16, others: List<u16>, white: White) {
  values = ([a, b] + others).map(value => Int(value))
  expect of_pixel(tally_of(values), white) is some(noise) and 0.0 <= noise <= 127.5 + 1e-9
}
