import ./samples { tally_of }

const corner = Rect { x: 61, y: 94, width: 3, height: 2 }

fn numbered(first: Int) -> Sheet {
  Sheet.of_result(corner, List.filled_by(6, i => tally_of([first + i])))
}

test "a result's pixels go by rows, and touch nothing outside its rectangle" {
  sheet = numbered(10)
  expect sheet.at(61, 94) == tally_of([10]) and sheet.at(63, 94) == tally_of([12])
  expect sheet.at(61, 95) == tally_of([13]) and sheet.at(63, 95) == tally_of([15])
  expect sheet.sample_count() == 6
}

test "merged sheets hold the totals of all their samples, and come apart again" {
  merged = Sheet.total([numbered(10), numbered(200), numbered(3000)])
  expect merged.at(62, 95) == tally_of([14, 204, 3004])
  expect merged.minus(numbered(200)) == numbered(3000).plus(numbered(10))
}
