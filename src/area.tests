import ./samples { tally_of }
import ./tally { Tally }

const tile = Rect { x: 32, y: 64, width: 32, height: 32 }
const quality = Quality { min_samples: 4, target_noise: 0.0, white: 65_535 }

const flat: List<Int> = [9000, 9000, 9000, 9000]
const mild: List<Int> = [8900, 9100, 8900, 9100]
const wild: List<Int> = [1000, 17_000, 1000, 17_000]

fn painted(rect: Rect, samples_at: fn(Int, Int) -> List<Int>) -> Sheet {
  Sheet.of_result(rect, List.filled_by(rect.pixel_count(), i => {
    tally_of(samples_at(rect.x + i % rect.width, rect.y + i / rect.width))
  }))
}

fn statuses(totals: Sheet, wanted: Quality) -> List<Status> {
  divide(totals, tile, wanted).map(area => area.status)
}

expect divide(Sheet.empty(), tile, quality) == [Area.untouched(tile)]

test "a tile of even noise stays whole" {
  expect statuses(painted(tile, (_, _) => wild), quality) == [:noisy]
  expect statuses(painted(tile, (_, _) => flat), quality) == [:finished]
}

test "one pixel without its minimum keeps a perfectly smooth tile short" {
  (x, y) = (each(32, 63), each(64, 95))
  totals = painted(tile, (i, j) => if (i, j) == (x, y) { [9000, 9000, 9000] } else { flat })
  expect divide(totals, tile, quality)
    == [Area { rect: tile, status: :short, fewest: 3, noise: none }]
}

test "a noisy quarter is split from the rest" {
  totals = painted(tile, (x, y) => if x >= 48 and y < 80 { wild } else { flat })
  expect statuses(totals, quality) == [:finished, :noisy, :finished, :finished]
}

test "a noisy speck is narrowed down to the smallest area" {
  totals = painted(tile, (x, y) => if (x, y) == (61, 70) { wild } else { flat })
  noisy = divide(totals, tile, quality).filter(area => area.status is :noisy)
  expect noisy.map(area => area.rect) == [Rect { x: 60, y: 68, width: 4, height: 4 }]
}

test "noise that's uneven inside quarters that match each other is found too" {
  totals = painted(tile, (x, _) => if x % 16 < 8 { wild } else { mild })
  expect divide(totals, tile, quality).map(area => area.rect.width) == List.filled(16, 8)
}

test "an area is finished at the target noise, and a finished tile isn't split" {
  totals = painted(tile, (x, _) => if x < 48 { mild } else { flat })
  expect statuses(totals, Quality { ..quality, target_noise: 0.2 }).has(:noisy)
  expect statuses(totals, Quality { ..quality, target_noise: 0.4 }) == [:finished]
}

test "an area is finished at a million samples, however noisy" {
  dot = Rect { x: 0, y: 0, width: 1, height: 1 }
  totals = painted(dot, (_, _) => List.filled_by(1_000_000, i => i % 2 * 65_535))
  expect divide(totals, dot, quality) is [Area { status: :finished, noise: some(amount), .. }]
    and amount > 0.0
}

// Smooth samples, of which the top left pixel has `poorest` and the others have `rest`.
fn lopsided(rect: Rect, poorest: Int, rest: Int) -> Sheet {
  Sheet.of_result(rect, List.filled_by(rect.pixel_count(), at => {
    count = if at == 0 { poorest } else { rest }
    Tally { count, sum: [count; 3], squares: [count; 3] }
  }))
}

// The status of a tile that has only two pixels in the picture.
fn status_of_pair(poorest: Int, other: Int) -> Status {
  pair = Rect { ..tile, width: 2, height: 1 }
  divide(lopsided(pair, poorest, other), pair, quality)[0].status
}

test status_of_pair {
  4, 28                => :finished  // That's exactly a quarter of the average.
  4, 29                => :behind
  3, 1000              => :short
  999_999, 9_000_000   => :behind
  1_000_000, 9_000_000 => :finished
}

test "one poor pixel keeps a smooth tile behind, and doesn't divide it" {
  expect divide(lopsided(tile, 4, 17), tile, quality)
    == [Area { rect: tile, status: :behind, fewest: 4, noise: 0.0 }]
}

test "an area is compared with its whole tile, however noisy it is" {
  totals = painted(tile, (x, y) => {
    if x < 48 and y < 80 {
      if x < 40 { wild } else { flat }
    } else {
      List.filled(40, 9000)
    }
  })

  expect statuses(totals, quality)
    == List.filled(4, Status.behind) + List.filled(3, Status.finished)
}

test "areas never overlap, in a tile of any shape" {
  rect = Rect { ..tile, width: each(1, 7, 8, 19, 32), height: each(1, 9, 32) }
  totals = painted(rect, (x, y) => if (x * 7 + y * 13) % 31 == 0 { wild } else { flat })
  areas = divide(totals, rect, quality)
  expect areas.sum(area => area.rect.pixel_count()) == rect.pixel_count()
  expect areas.all(a => areas.count(b => a.rect.overlaps(b.rect)) == 1)
}

test "the poor part runs right and then down from the first poor pixel" {
  patch = Rect { x: each(32, 61), y: each(64, 90), width: 3, height: each(1, 5) }
  totals = painted(tile, (x, y) => if patch.has(x, y) or (x, y) == (40, 95) { [7] } else { flat })
  expect counts.poor_part(totals, tile, each(1, 3)) == patch
  expect counts.poor_part(totals, tile, 4) == tile
}
