import ../samples { tally_around_9000 }

const order = Order { scene: "s", width: 12, height: 4, budget: 48 * 100, min_samples: 16 }
const square = Rect { x: 0, y: 0, width: 4, height: 4 }

test "a short area gets what it lacks, up to the largest batch" {
  expect batch_for_minimum(5, order) == 11
  expect batch_for_minimum(0, Order { ..order, min_samples: 5000 }) == 1024
}

test "a claim on short pixels asks for no more than 1,024" {
  pair = Rect { x: 0, y: 0, width: 2, height: 1 }
  totals = Sheet.of_result(pair, [7999, 1].map(count => tally_around_9000(count, 0)))
  wanted = Order { scene: "s", width: 2, height: 1, budget: 100_000, min_samples: 2000 }
  short = Area { ..Area.untouched(pair), fewest: 1 }
  job = job_for_minimum(totals, short, Render { order: wanted, counted: 8000 }, lacking: 1999)
  expect job.rect == Rect { ..pair, x: 1, width: 1 } and job.batch == 1024
}

// The batch and the reserve of a claim on a whole square.
fn doubled(status: area.Status, fewest: Int, spare: Int) -> (Int, Int)? {
  noise = if status is :noisy { 1.0 } else { 0.0 }
  job = try job_to_double(Area { rect: square, status, fewest, noise }, square, order, spare)
  (job.batch, job.reserved)
}

test "a noisy area is doubled, as far as the budget and the largest batch allow" {
  expect doubled(:noisy, fewest: 32, spare: 9999)?.0 == 32
  expect doubled(:noisy, fewest: 32, spare: 16 * 3 + 15)?.0 == 3
  expect doubled(:noisy, fewest: 4096, spare: 999_999)?.0 == 1024
  expect doubled(:noisy, fewest: 16, spare: each(-100, 15)) is none
}

test "a claim sets aside the area's even share, or its own cost if that's more" {
  expect doubled(:noisy, fewest: 16, spare: 9999) == (16, 16 * 84)
  expect doubled(:noisy, fewest: 128, spare: 9999) == (128, 16 * 128)
}

test "a behind area's batch and reserve are a noisy one's" {
  (fewest, spare) = (each(16, 128, 4096), each(-100, 15, 16, 63, 256, 999_999))
  expect doubled(:behind, fewest, spare) == doubled(:noisy, fewest, spare)
}
