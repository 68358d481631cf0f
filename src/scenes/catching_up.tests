// Areas that fall behind their tile, and which of their pixels are traced to catch up.
import json
import server/scenarios { TestClient }
import ../main { with_server }
import ../rect { Rect }
import ../render { Order }
import ../samples { tally_of }
import ../tally { Tally }
import ./client {
  answer_to, areas_of, asked_for, change, counts_in, invite, owner, png_of, post_render, refusal,
  remove, reserved_in, standing_of, submit, take_claim, work_once, work_to_the_end,
}
import ./fixtures {
  both_halves, first_pixel, left_half, left_tile, right_half, right_tile, two_tiles,
}
import ./tracers { Pixel, half_rough, smooth, with_bad_pixel }

with scenarios

// Every 16th sample finds the lamp, except that the top left corner misses it the first time. The
// pixel has already `taken` some.
fn lamp_lit(pixel: Pixel, taken: Int) -> Tally {
  samples = List.filled_by(pixel.samples, i => {
    number = taken + i + 1
    is_missed = pixel.x < 4 and pixel.y < 4 and number == 16
    if number % 16 == 0 and not is_missed { 65_535 } else { 0 }
  })

  tally_of(samples)
}

test "a corner whose first samples miss the lamp doesn't stay black" {
  with_server(() => {
    ann = invite("ann")
    posted = owner().post("/renders", `{"scene":"lamp","width":8,"height":8,"budget":64000}`)
    render = "/renders/{posted.text_at("id")}"
    while ann.get(render).text_at("status") == "rendering" {
      counts = counts_in(render, Rect { x: 0, y: 0, width: 8, height: 8 })
      _ = work_once(ann, render, pixel => lamp_lit(pixel, taken: counts[8 * pixel.y + pixel.x]))
    }

    expect counts_in(render, left_half) == List.filled(16, 984)
    expect standing_of(render) == "out_of_budget 64000"

    // The top right has 65 bright samples in 1,048, and the bottom 61 in 984.
    picture = png_of(8, 8, (x, y) => if x >= 4 and y < 4 { [64; 3] } else { [63; 3] })
    expect ann.get("{render}/picture.png").bytes() == picture
  })
}

const lamp_strip = Order { scene: "lamp", width: 8, height: 4, budget: 10_000, min_samples: 2 }

// The left half of an 8 by 4 picture is dark, and so is the first tile of a wider one.
fn half_lit(pixel: Pixel) -> Tally {
  pixel.by_turns(if pixel.x >= 4 { 60_000 } else { 0 }, 0)
}

// Ann brings the halves to 2 and 8 samples. Bo is asked for 8 more on the right, and sends `count`.
fn favor_the_right(render: Str, count: Int) {
  (ann, bo) = (invite("ann"), invite("bo"))
  for asked in [(both_halves, 2), (right_half, 2), (right_half, 4)] {
    expect work_once(ann, render, half_lit) == asked
  }

  expect work_once(bo, render, pixel => half_lit(Pixel { ..pixel, samples: count }))
    == (right_half, 8)
}

test "exactly a quarter of the tile's average is enough" {
  with_server(() => {
    render = post_render(lamp_strip)
    favor_the_right(render, 6)
    expect areas_of(render) == "finished 2, noisy 14"
  })
}

test "an area with any less is behind, though it has no noise" {
  with_server(() => {
    render = post_render(lamp_strip)
    favor_the_right(render, 7)
    expect areas_of(render) == "behind 2, noisy 15"
    expect owner().get("{render}/areas").json_at("areas.0.noise") == "0"
  })
}

fn catch_up_the_left(render: Str) {
  expect work_once(invite("cy"), render, half_lit) == (left_half, 2)
}

test "a behind area goes before a noisy one, and removals leave no mark on either" {
  with_server(() => {
    render = post_render(lamp_strip)
    favor_the_right(render, 8)
    catch_up_the_left(render)
    expect areas_of(render) == "finished 4, noisy 16"

    remove("cy", render)
    expect areas_of(render) == "behind 2, noisy 16"
    remove("bo", render)
    expect areas_of(render) == "finished 2, noisy 8"
  })
}

test "catching up stops at the budget" {
  with_server(() => {
    render = post_render(Order { ..lamp_strip, budget: 288 })
    favor_the_right(render, 8)
    expect areas_of(render) == "behind 2, noisy 16"
    expect standing_of(render) == "out_of_budget 288"

    expect refusal(take_claim(invite("cy"), render)) == "409 out_of_budget"
  })
}

test "a render isn't finished until its last area has caught up" {
  with_server(() => {
    render = post_render(Order { ..lamp_strip, target_noise: 25.0 })
    favor_the_right(render, 8)
    expect areas_of(render) == "behind 2, finished 16"
    expect standing_of(render) == "rendering 288"

    map = png_of(8, 4, (x, y) => match (x < 4, y == 0 or x % 4 == 0) {
      (true, false) => [150, 70, 210]
      (true, true) => [100, 47, 140]
      (false, false) => [30, 110, 70]
      (false, true) => [20, 74, 47]
    })

    expect owner().get("{render}/noise.png").bytes() == map

    catch_up_the_left(render)
    expect areas_of(render) == "finished 4"
    expect owner().get("{render}/areas").json_at("areas.0.rect") == json.encode(both_halves)
    expect standing_of(render) == "finished 320"
  })
}

fn edge_lit(pixel: Pixel) -> Tally { half_lit(Pixel { ..pixel, x: pixel.x - 28 }) }

test "a tile isn't behind because of another tile" {
  with_server(() => {
    ann = invite("ann")
    render = post_render(Order { ..lamp_strip, width: 36 })
    _ = work_to_the_end(ann, render, edge_lit)
    expect areas_of(render) == "finished 2, noisy 609"
  })
}

// Posts a render whose first tile is smooth, with 16 samples in the bad pixels and 136 in the rest.
// They get those under a higher minimum, which is then lowered to the order's.
fn post_lopsided(ann: TestClient, wanted: Order, is_bad: fn(Int, Int) -> Bool) -> Text {
  render = post_render(Order { ..wanted, budget: 1_000_000, min_samples: 136 })
  answer = answer_to(take_claim(ann, render), pixel => {
    smooth(if is_bad(pixel.x, pixel.y) { Pixel { ..pixel, samples: 16 } } else { pixel })
  })

  expect submit(ann, answer).int_at("seed") == answer.seed
  change(render, json.encode(wanted))
  render
}

test "a pixel that drops its samples catches up alone, and the noisy tile gets the budget" {
  set_time_limit(120s)
  with_server(() => {
    ann = invite("ann")
    render = post_lopsided(ann, two_tiles, (x, y) => first_pixel.has(x, y))
    expect work_once(ann, render, pixel => with_bad_pixel(pixel, half_rough)) == (right_tile, 16)
    expect counts_in(render, left_tile) == [16] + List.filled(1023, 136)
    expect areas_of(render) == "behind 16, noisy 16"

    asked = work_to_the_end(ann, render, pixel => with_bad_pixel(pixel, half_rough))
    expect areas_of(render) == "finished 34, noisy 1864"
    expect asked[..18] == List.filled_by(18, i => (first_pixel, 16 + i))
    expect asked[18..].all(((rect, _)) => rect == right_tile)
    expect counts_in(render, right_tile) == List.filled(1024, 1864)
    expect standing_of(render) == "out_of_budget 2047898"
  })
}

// On 8 by 4, the left half falls behind. Its first pixel keeps 1 sample of the fifth claim and
// `kept` of the sixth, of which the others keep 37.
fn fall_behind_unevenly(ann: TestClient, kept: Int) -> Text {
  render =
    post_render(Order { scene: "s", width: 8, height: 4, budget: 1_000_000, min_samples: 48 })
  for _ in 0..4 { _ = work_once(ann, render, half_rough) }
  expect areas_of(render) == "behind 48, noisy 384"
  expect work_once(ann, render, pixel => with_bad_pixel(pixel, half_rough)) == (left_half, 48)

  sixth = work_once(ann, render, pixel => {
    smooth(Pixel { ..pixel, samples: if first_pixel.has(pixel.x, pixel.y) { kept } else { 37 } })
  })

  expect sixth == (left_half, 49)
  render
}

test "at exactly half of the tile's average, only lagging pixels are claimed and reserved for" {
  with_server(() => {
    ann = invite("ann")
    render = fall_behind_unevenly(ann, kept: 4)
    expect counts_in(render, left_half).sum() == 16 * 128
    expect counts_in(render, both_halves).sum() == 32 * 256
    expect asked_for(take_claim(ann, render)) == (first_pixel, 53)
    expect reserved_in([render]) == [31_197]
  })
}

test "a behind area with any less than half of the tile's average is claimed whole" {
  with_server(() => {
    ann = invite("ann")
    render = fall_behind_unevenly(ann, kept: 3)
    expect asked_for(take_claim(ann, render)) == (left_half, 52)
  })
}

const bad_block = Rect { x: 1, y: 1, width: 2, height: 2 }
const bad_speck = Rect { x: 1, y: 3, width: 1, height: 1 }

// A smooth picture of 4 by 4, in which the bad pixels have only their minimum.
fn leave_five_lagging(ann: TestClient, budget: Int) -> Text {
  wanted = Order { scene: "s", width: 4, height: 4, budget }
  post_lopsided(ann, wanted, (x, y) => bad_block.has(x, y) or bad_speck.has(x, y))
}

test "a claim on lagging pixels runs right, and then down as far as whole rows lag" {
  with_server(() => {
    ann = invite("ann")
    render = leave_five_lagging(ann, budget: 10_000)
    expect work_once(ann, render, smooth) == (bad_block, 16)
    expect work_once(ann, render, smooth) == (bad_speck, 16)
    expect standing_of(render) == "finished 1656"
  })
}

test "the budget only has to pay for the lagging pixels" {
  with_server(() => {
    ann = invite("ann")
    render = leave_five_lagging(ann, budget: 1585)
    expect standing_of(render) == "rendering 1576"

    expect work_once(ann, render, smooth) == (bad_block, 2)
    expect standing_of(render) == "out_of_budget 1584"
    expect areas_of(render) == "behind 16"
  })
}
