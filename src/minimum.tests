import ./render { Order }
import ./samples { tally_around_9000 }
import ./schedule

test "a claim on short pixels asks for no more than 1,024" {
  pair = rect.Rect { x: 0, y: 0, width: 2, height: 1 }
  totals = Sheet.of_result(pair, [7999, 1].map(count => tally_around_9000(count, 0)))
  part = part_to_trace(totals, Area { ..Area.untouched(pair), fewest: 1 }, 2000)
  order = Order { scene: "s", width: 2, height: 1, budget: 100_000, min_samples: 2000 }
  expect part.rect == rect.Rect { ..pair, x: 1, width: 1 }
  expect schedule.batch_for_short(part, order) == 1024
}
