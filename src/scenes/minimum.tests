// Giving every pixel its minimum, and what the budget keeps back for that.
import json
import server/scenarios { TestClient, wait }
import ../main { with_server }
import ../rect { Rect }
import ../render { Order }
import ../samples { tally_of }
import ../tally { Tally }
import ./client {
  answer_to, areas_of, asked_for, change, counts_in, invite, post_render, refusal, reserved_in,
  standing_of, submit, take_claim, work_once, work_to_the_end,
}
import ./fixtures { first_pixel, in_row, left_tile, plain_order, right_tile, two_tiles }
import ./tracers { Pixel, noisy, smooth, with_bad_pixel }

with scenarios

test "a smooth picture is finished when its last pixel has the minimum, and no sooner" {
  with_server(() => {
    ann = invite("ann")
    render = post_render(plain_order(2, 1, 8))
    var partial = answer_to(take_claim(ann, render), smooth)
    partial.pixels[1] = tally_of([9000, 9000, 9000])
    expect submit(ann, partial).status() == 200
    expect standing_of(render) == "rendering 7"

    // The budget can't pay for both pixels, so only the short one is traced again.
    expect submit(ann, answer_to(take_claim(ann, render), smooth)).int_at("samples") == 1
    expect standing_of(render) == "finished 8"
    expect refusal(take_claim(ann, render)) == "409 finished"
  })
}

test "a short area is handed out whole if the budget can pay, and else just where it's short" {
  with_server(() => {
    ann = invite("ann")
    (roomy, tight) = (post_render(plain_order(4, 1, 22)), post_render(plain_order(4, 1, 21)))
    for render in [roomy, tight] {
      var partial = answer_to(take_claim(ann, render), smooth)
      for at in [1, 2] { partial.pixels[at] = tally_of([9000]) }
      expect submit(ann, partial).status() == 200
    }

    expect asked_for(take_claim(ann, roomy)).0 == in_row(0, 4)
    expect work_once(ann, tight, smooth) == (in_row(1, 2), 3)
    expect standing_of(tight) == "finished 16"
  })
}

// The claims that give the bad pixel the rest of its minimum, one sample at a time.
fn first_pixel_alone(lacking: Int) -> List<(Rect, Int)> {
  List.filled_by(lacking, i => (first_pixel, lacking - i))
}

fn noisy_right_tile(pixel: Pixel) -> Tally {
  if pixel.x < 32 { smooth(pixel) } else { noisy(pixel) }
}

test "a short tile goes out whole only until it averages twice the minimum" {
  set_time_limit(120s)
  with_server(() => {
    render = post_render(Order { ..two_tiles, min_samples: 64 })
    asked = work_to_the_end(invite("ann"), render, pixel => with_bad_pixel(pixel, noisy_right_tile))
    expect counts_in(render, right_tile) == List.filled(1024, 1811)
    expect counts_in(render, left_tile) == [64] + List.filled(1023, 189)
    expect standing_of(render) == "out_of_budget 2047875"
    expect asked[..64]
      == [(left_tile, 64), (left_tile, 63), (left_tile, 62)] + first_pixel_alone(61)
    expect asked[64..].all(((rect, _)) => rect == right_tile)
  })
}

// Posts a smooth row of pixels with these counts, and then gives it this minimum and budget.
fn post_row(ann: TestClient, counts: [Int], min_samples: Int, budget: Int) -> Text {
  wanted = Order { scene: "s", width: counts.size, height: 1, budget, min_samples }
  render = post_render(Order { ..wanted, budget: 1_000_000, min_samples: 1024 })
  _ = work_once(ann, render, pixel => smooth(Pixel { ..pixel, samples: counts[pixel.x] }))
  change(render, json.encode(wanted))
  render
}

test "at exactly twice the minimum, a claim has short pixels alone, and goes by its own poorest" {
  with_server(() => {
    ann = invite("ann")
    under = post_row(ann, [40, 9, 7, 42, 1], min_samples: 10, budget: 500)
    expect asked_for(take_claim(ann, under)) == (in_row(0, 5), 9)

    twice = post_row(ann, [40, 9, 7, 43, 1], min_samples: 10, budget: 500)
    taken = take_claim(ann, twice)
    expect asked_for(taken) == (in_row(1, 2), 3) and reserved_in([twice]) == [2 * (100 - 7)]
    expect refusal(take_claim(ann, twice)) == "409 wait"
    expect submit(ann, answer_to(taken, smooth)).status() == 200
    expect work_once(ann, twice, smooth) == (in_row(4, 1), 9)
  })
}

test "short pixels that the budget can't pay for together are claimed where they need it all" {
  with_server(() => {
    ann = invite("ann")
    counts = [40, 9, 7, 43, 1]

    // 100 are counted and 13 are lacking, and the pair's claim would waste 2.
    paid = post_row(ann, counts, min_samples: 10, budget: 115)
    expect work_once(ann, paid, smooth) == (in_row(1, 2), 3)

    tight = post_row(ann, counts, min_samples: 10, budget: 114)
    for (x, samples) in [(4, 9), (2, 3), (1, 1)] {
      expect work_once(ann, tight, smooth) == (in_row(x, 1), samples)
    }

    expect standing_of(tight) == "finished 113"
  })
}

test "a short claim that the budget can't pay for reserves by its area's poorest pixel" {
  with_server(() => {
    ann = invite("ann")
    counts = [400, 1024, 10]
    for (budget, width, reserved) in [(4500, 1, 1490), (5047, 1, 1672), (5048, 3, 5016)] {
      render = post_render(Order { scene: "s", width: 3, height: 1, budget, min_samples: 1500 })
      first = work_once(ann, render, pixel => smooth(Pixel { ..pixel, samples: counts[pixel.x] }))
      expect first == (in_row(0, 3), 1024)
      expect asked_for(take_claim(ann, render)) == (in_row(0, width), 1024)
      expect reserved_in([render]) == [reserved]
    }
  })
}

test "a pixel that drops its samples doesn't take its whole tile past the budget" {
  with_server(() => {
    ann = invite("ann")
    render = post_render(plain_order(8, 8, 64 * 4))
    _ = work_to_the_end(ann, render, pixel => with_bad_pixel(pixel, smooth))
    expect standing_of(render) == "finished {64 * 4}"
  })
}

test "a budget of just the minimum is enough, though a pixel in the first tile drops its samples" {
  set_time_limit(120s)
  with_server(() => {
    render =
      post_render(Order { scene: "s", width: 160, height: 100, budget: 1_024_000, min_samples: 64 })
    asked = work_to_the_end(invite("ann"), render, pixel => with_bad_pixel(pixel, smooth))
    expect standing_of(render) == "finished 1024000"
    expect asked.size == 83 and asked[..64] == [(left_tile, 64)] + first_pixel_alone(63)
  })
}

test "a short tile isn't traced whole with samples that another needs for its minimum" {
  with_server(() => {
    ann = invite("ann")
    render = post_render(plain_order(33, 1, 33 * 4 + 28))
    var partial = answer_to(take_claim(ann, render), smooth)
    partial.pixels[0] = tally_of([9000, 9000, 9000])
    expect submit(ann, partial).status() == 200
    for _ in 0..2 { _ = work_once(ann, render, smooth) }
    expect standing_of(render) == "finished {33 * 4}"
  })
}

test "the budget keeps back what the pixels of another worker's open claim still lack" {
  with_server(() => {
    (ann, bo) = (invite("ann"), invite("bo"))
    render = post_render(Order { ..two_tiles, budget: 40_960 })
    left = take_claim(ann, render)
    expect asked_for(left) == (left_tile, 16) and reserved_in([render]) == [20_480]
    _ = work_once(bo, render, noisy)
    expect refusal(take_claim(bo, render)) == "409 wait"

    expect submit(ann, answer_to(left, smooth)).status() == 200
    expect asked_for(take_claim(bo, render)) == (right_tile, 8)
  })
}

fn noisy_right_halves(pixel: Pixel) -> Tally {
  if pixel.x % 32 < 16 { smooth(pixel) } else { noisy(pixel) }
}

test "a raised minimum stays within a budget that can just pay for it" {
  set_time_limit(120s)
  with_server(() => {
    ann = invite("ann")
    wanted = Order { scene: "s", width: 128, height: 128, budget: 655_360 }
    render = post_render(wanted)
    _ = work_to_the_end(ann, render, noisy_right_halves)
    expect areas_of(render).starts_with("finished 16, noisy 64, finished 16, noisy 64")

    change(render, `{"min_samples": 64, "budget": 1048576}`)
    asked = work_to_the_end(ann, render, noisy_right_halves)
    expect standing_of(render) == "out_of_budget 1048576"
    expect asked == wanted.whole().cut_by_tiles().map(tile => (Rect { ..tile, width: 16 }, 48))
    expect counts_in(render, wanted.whole()) == List.filled(128 * 128, 64)
  })
}

test "the minimum is still handed out when late results have used up the budget" {
  with_server(() => {
    ann = invite("ann")
    render = post_render(plain_order(33, 1, 33 * 4))
    late = take_claim(ann, render)
    wait(11m)
    _ = work_once(ann, render, smooth)
    expect submit(ann, answer_to(late, smooth)).status() == 200
    expect work_once(ann, render, smooth) == (Rect { x: 32, y: 0, width: 1, height: 1 }, 4)
    expect standing_of(render) == "finished {32 * 8 + 4}"
  })
}
