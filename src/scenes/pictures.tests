// The pixels, the map of the noise and the PNG files.
import json
import server/scenarios
import ../main { with_server }
import ../render { Order }
import ../samples { tally_around_9000, tally_of }
import ./client {
  areas_of, invite, noises_of, owner, png_of, post_render, refusal, standing_of, take_claim,
  work_once,
}
import ./fixtures { plain_order }
import ./tracers { grainy, noisy, smooth }

with scenarios

test "a window shows its pixels' totals, means and noise, across tiles" {
  with_server(() => {
    ann = invite("ann")
    render = post_render(plain_order(33, 33, 100_000))
    for _ in 0..3 {
      _ = work_once(ann, render, pixel => pixel.all(100 * pixel.y + pixel.x))
    }

    shown = ann.get("{render}/pixels?x=31&y=31")
    expect shown.json_at("rect") == `{"x":31,"y":31,"width":2,"height":2}`
    expect [0, 1, 2].map(i => shown.int_at("pixels.{i}.mean.0")) == [3131, 3132, 3231]
    expect shown.int_at("pixels.0.count") == 4 and shown.int_at("pixels.0.sum.1") == 4 * 3131
    expect shown.int_at("pixels.0.squares.2") == 4 * 3131 * 3131
      and shown.int_at("pixels.0.noise") == 0
    expect shown.json_at("pixels.3")
      == `{"count":0,"sum":[0,0,0],"squares":[0,0,0],"mean":null,"noise":null}`
  })
}

test "a window has to be inside the picture, and not too large" {
  with_server(() => {
    render = post_render(plain_order(300, 300, 1_000_000))
    for query in ["x=300", "y=299&height=2", "x=1&width=300&height=1"] {
      expect refusal(owner().get("{render}/pixels?{query}")) == "400 bad_window"
    }

    expect refusal(owner().get("{render}/pixels")) == "400 window_too_large"
  })
}

test "the map of the noise lists each area" {
  with_server(() => {
    ann = invite("ann")
    render = post_render(plain_order(33, 4, 100_000))
    _ = work_once(ann, render, pixel => if pixel.x < 16 { smooth(pixel) } else { grainy(pixel) })

    map = ann.get("{render}/areas")
    expect map.int_at("areas.size") == 3
    expect [0, 1, 2].map(i => map.text_at("areas.{i}.status")) == ["finished", "noisy", "short"]
    expect map.json_at("areas.1.rect") == `{"x":16,"y":0,"width":16,"height":4}`
    expect map.json_at("areas.1.noise").starts_with("20.2")
      and map.json_at("areas.2.noise") == "null"
  })
}

test "a large map comes in pages" {
  with_server(() => {
    render = post_render(plain_order(4096, 65, 2_000_000))
    first = owner().get("{render}/areas")
    second = owner().get("{render}/areas?from={first.text_at("next")}")
    expect first.int_at("areas.size") == 256 and second.int_at("areas.size") == 128
    expect second.int_at("areas.0.rect.y") == 64 and not second.contains("next")
  })
}

test "the picture and the map of its noise are drawn as PNG files" {
  with_server(() => {
    ann = invite("ann")
    render = post_render(plain_order(34, 2, 1000))
    _ = work_once(
      ann,
      render,
      pixel => pixel.all(if (pixel.x, pixel.y) == (3, 1) { 16_384 } else { 0 }),
    )

    // A quarter of white is half as bright.
    picture = png_of(34, 2, (x, y) => if (x, y) == (3, 1) { [128; 3] } else { [0; 3] })
    map = png_of(34, 2, (x, y) => match (x < 32, y == 0 or x % 32 == 0) {
      (true, false) => [30, 110, 70]
      (true, true) => [20, 74, 47]
      (false, false) => [90, 100, 130]
      (false, true) => [60, 67, 87]
    })

    expect ann.get("{render}/picture.png").header("content-type") == "image/png"
    expect ann.get("{render}/picture.png").bytes() == picture
    expect ann.get("{render}/noise.png").bytes() == map
  })
}

test "a lower white sets the picture's brightness, and light above it has no noise" {
  with_server(() => {
    ann = invite("ann")
    render = post_render(Order { scene: "s", width: 2, height: 1, budget: 32, white: 4096 })
    taken = take_claim(ann, render)
    expect taken.int_at("white") == 4096

    // This result is spelled out, since a `render` that's none is otherwise left out.
    pixels = json.encode([tally_of(List.filled(16, 1024)), tally_around_9000(16, 900)])
    head = "\"seed\": {taken.int_at("seed")}, \"rect\": {taken.json_at("rect")}"
    expect ann.post("/results", "\{{head}, \"render\": null, \"pixels\": {pixels}}").status() == 200

    shown = ann.get("{render}/pixels")
    expect shown.json_at("pixels.0.mean") == "[1024,1024,1024]"
    expect shown.json_at("pixels.1.mean") == "[9000,9000,9000]"
    expect [0, 1].all(i => shown.json_at("pixels.{i}.noise") == "0")
    expect standing_of(render) == "finished 32"

    picture = png_of(2, 1, (x, _) => if x == 0 { [128; 3] } else { [255; 3] })
    expect ann.get("{render}/picture.png").bytes() == picture
  })
}

test "a noisy area is drawn in the color of its noise" {
  with_server(() => {
    ann = invite("ann")
    render = post_render(Order { scene: "s", width: 4, height: 4, budget: 256 })
    _ = work_once(ann, render, noisy)
    expect areas_of(render) == "noisy 16"
    expect noises_of(render) == "12.30"

    map = png_of(4, 4, (x, y) => if x == 0 or y == 0 { [170, 162, 27] } else { [255, 243, 40] })
    expect ann.get("{render}/noise.png").bytes() == map
  })
}
