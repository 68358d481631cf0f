// What the scenes ask of the server, and how they read its replies.
import json
import server/scenarios { Reply, TestClient, as_user, becomes_true }
import ../main { owner_token }
import ../png { Canvas, Color }
import ../rect { Rect }
import ../render { Order }
import ../tally { Tally }
import ../work/merging { Answer }
import ./fixtures { both_halves, right_half }
import ./tracers { Pixel, half_rough }

pub fn owner() -> TestClient {
  as_user("owner").with_header("authorization", "Bearer {owner_token}")
}

pub fn invite(name: Str) -> TestClient {
  token = owner().post("/workers", json.object().put("name", name).finish()).text_at("token")
  as_user(name).with_header("authorization", "Bearer {token}")
}

// Posts a render, and returns its path.
pub fn post_render(order: Order) -> Text {
  "/renders/{owner().post("/renders", json.encode(order)).text_at("id")}"
}

// Changes the order, which has to be accepted, and waits until the areas are redrawn.
pub fn change(render: Str, changes: Str) {
  expect owner().patch(render, changes).status() == 200
  expect becomes_true(1m, () => not is_updating(owner().get(render)))
}

pub fn remove(name: Str, render: Str) {
  expect owner().delete("{render}/workers/{name}").status() == 202
  expect becomes_true(1m, () => not owner().get(render).contains("removing"))
}

pub fn take_claim(worker: TestClient, render: Str) -> Reply { worker.post("{render}/claims", "") }

// The claim's rectangle, and its samples for each pixel.
pub fn asked_for(taken: Reply) -> (Rect, Int) {
  rect = json.try_decode<Rect>(taken.json_at("rect")) else panic("a claim has a rectangle")
  (rect, taken.int_at("samples"))
}

pub fn answer_to(taken: Reply, tracer: fn(Pixel) -> Tally) -> Answer {
  ((rect, samples), picture_width) = (asked_for(taken), taken.int_at("picture_width"))
  pixels = List.filled_by(rect.pixel_count(), at => {
    tracer(Pixel {
      x: rect.x + at % rect.width,
      y: rect.y + at / rect.width,
      samples,
      picture_width,
    })
  })

  Answer { seed: taken.int_at("seed"), rect, pixels }
}

pub fn submit(worker: TestClient, answer: Answer) -> Reply {
  worker.post("/results", json.encode(answer))
}

// Takes the next claim and answers it. Returns what it asked for.
pub fn work_once(worker: TestClient, render: Str, tracer: fn(Pixel) -> Tally) -> (Rect, Int) {
  taken = take_claim(worker, render)
  expect submit(worker, answer_to(taken, tracer)).status() == 200
  asked_for(taken)
}

// Answers claims until the render ends. Returns what they asked for.
pub fn work_to_the_end(
  worker: TestClient,
  render: Str,
  tracer: fn(Pixel) -> Tally,
) -> List<(Rect, Int)> {
  var asked = List<(Rect, Int)>()
  while worker.get(render).text_at("status") == "rendering" {
    asked.push(work_once(worker, render, tracer))
  }

  asked
}

pub fn ask_to_renew(worker: TestClient, taken: Reply) -> Reply {
  worker.post("/claims/{taken.int_at("seed")}/renew", "")
}

pub fn expiry_of(taken: Reply) -> Moment { json.decode<Moment>(taken.json_at("expires")) }

// Renews the claim, which has to come back the same but that it expires this long from now.
pub fn expect_renewed(worker: TestClient, taken: Reply, lasts: Duration) {
  asked_at = Clock.now()
  renewed = ask_to_renew(worker, taken)
  expect renewed.status() == 200
  expect asked_at + lasts <= expiry_of(renewed) <= Clock.now() + lasts
  expect renewed.body == taken.body.replace(taken.text_at("expires"), renewed.text_at("expires"))
}

// The reply's status and code, as in "409 wait".
pub fn refusal(reply: Reply) -> Text { "{reply.status()} {reply.text_at("error")}" }

pub fn is_updating(shown: Reply) -> Bool { json.decode<Bool>(shown.json_at("updating")) }

// The render's status and its samples counted, as in "finished 768".
pub fn standing_of(render: Str) -> Text {
  shown = owner().get(render)
  "{shown.text_at("status")} {shown.int_at("samples_counted")}"
}

pub fn reserved_in(renders: [Text]) -> List<Int> {
  renders.map(render => owner().get(render).int_at("samples_reserved"))
}

pub fn counts_in(render: Str, rect: Rect) -> List<Int> {
  window = "x={rect.x}&y={rect.y}&width={rect.width}&height={rect.height}"
  pixels = json.decode<List<Tally>>(owner().get("{render}/pixels?{window}").json_at("pixels"))
  pixels.map(pixel => pixel.count)
}

// Each area's status and fewest samples, as in "finished 2, noisy 14".
pub fn areas_of(render: Str) -> Text {
  map = owner().get("{render}/areas")
  List
    .filled_by(map.int_at("areas.size"), i => {
      "{map.text_at("areas.{i}.status")} {map.int_at("areas.{i}.fewest_samples")}"
    })
    .join(", ")
}

// Each area's noise, as in "0.00, 22.46". None of them may be short.
pub fn noises_of(render: Str) -> Text {
  map = owner().get("{render}/areas")
  noises = List.filled_by(map.int_at("areas.size"), i => map.json_at("areas.{i}.noise"))
  noises.map(noise => json.decode<F64>(noise).to_fixed(2)).join(", ")
}

// The PNG file that has these colors.
pub fn png_of(width: Int, height: Int, color_at: fn(Int, Int) -> Color) -> List<u8> {
  var canvas = Canvas.new(width, height)
  for y in 0..height {
    for x in 0..width { canvas.paint(x, y, color_at(x, y)) }
  }

  canvas.encode()
}

// Answers the first claim on a `small_strip`, and returns the second, which is left open.
pub fn hold_the_right(worker: TestClient, render: Str) -> Reply {
  expect work_once(worker, render, half_rough) == (both_halves, 16)
  held = take_claim(worker, render)
  expect asked_for(held) == (right_half, 16) and reserved_in([render]) == [1344]
  held
}
