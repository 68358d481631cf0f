// These tests set up the plans by hand, to reach cases that samples seldom give.
import ../area { Area }
import ../rect { Rect }
import ../render { Order }
import ../samples { tally_of }
import ../schedule { Plan }
import ../sheet { Sheet }
import ./orders { post }

const order = Order { scene: "s", width: 35, height: 8, budget: 1_000_000, min_samples: 4 }

test "short, behind and noisy areas keep their order across tiles" {
  var state = State {}
  wide = Order { ..order, width: 5 * 32 }
  post(edit state, "r", wide)
  kinds: List<(area.Status, Int, F64)> = [
    (:noisy, 4, 127.5),
    (:behind, 9, 50.0),
    (:finished, 4, 0.0),
    (:behind, 8, 0.0),
  ]
  for tile, (status, fewest, noise) in kinds {
    whole = rect.tile_rect(tile, wide.whole())
    state.plans.put(("r", tile), Plan { areas: [Area { rect: whole, status, fewest, noise }] })
    if status is :behind {
      counts = [fewest] + List.filled(whole.pixel_count() - 1, 100)
      pixels = counts.map(count => tally_of(List.filled(count, 1000)))
      state.totals.put(("r", tile), Sheet.of_result(whole, pixels))
    }
  }

  for _ in 0..4 { _ = hand_out(edit state, "r", "ann", Moment.epoch()) }
  expect state.claims.all().values().map(each => each.rect.tile()) == [4, 3, 1, 0]
}

// Whether Bo gets the second tile while Ann holds a corner of the first. Each is one area, whose
// status and noise may have changed since she claimed it.
fn goes_out_beside(held: area.Status, held_noise: F64, next: area.Status, next_noise: F64) -> Bool {
  var state = State {}
  post(edit state, "r", order)
  corner = Rect { x: 0, y: 0, width: 1, height: 1 }
  for tile, (status, noise) in [(held, held_noise), (next, next_noise)] {
    whole = rect.tile_rect(tile, order.whole())
    fewest = if status is :short { 3 } else { 4 }
    counts = [fewest] + List.filled(whole.pixel_count() - 1, 100)
    pixels = counts.map(count => tally_of(List.filled(count, 1000)))
    state.totals.put(("r", tile), Sheet.of_result(whole, pixels))
    state.plans.put(("r", tile), Plan {
      areas: [Area { rect: whole, status, fewest, noise }],
      claimed: if tile == 0 { [corner] } else { [] },
      lacking: 4 - fewest,
    })
  }

  _ = hand_out(edit state, "r", "bo", Moment.epoch()) catch error.Error { status: 409, .. } {
    return false
  }

  true
}

test goes_out_beside {
  :noisy, 12.0, :noisy, 3.0            => true  // That's exactly four times.
  :noisy, 12.000000000001, :noisy, 3.0 => false
  :noisy, 5e-11, :noisy, 1e-11         => false
  :noisy, 99.0, :behind, 1.0           => true
  :noisy, 99.0, :short, 1.0            => true
  :behind, 99.0, :noisy, 1.0           => true
  :finished, 99.0, :noisy, 1.0         => true
}
