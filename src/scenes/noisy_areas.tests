// Sending the rest of the budget to the worst noise.
import server/scenarios { Reply, TestClient }
import ../main { with_server }
import ../rect { Rect }
import ../render { Order }
import ../tally { Tally }
import ./client {
  answer_to, areas_of, asked_for, counts_in, invite, noises_of, owner, post_render, refusal,
  standing_of, submit, take_claim, work_once,
}
import ./fixtures { left_tile, plain_order, right_tile, small_strip, two_tiles }
import ./tracers { Pixel, grainy, noisy }

with scenarios

test "further work goes to the noisy corner, until the budget is spent" {
  with_server(() => {
    ann = invite("ann")
    render = post_render(plain_order(16, 16, 256 * 4 + 16 * 20))
    corner = Rect { x: 12, y: 0, width: 4, height: 4 }
    _ = work_once(ann, render, pixel => {
      if corner.has(pixel.x, pixel.y) { grainy(pixel) } else { pixel.all(7) }
    })

    for samples in [4, 8, 8] { expect work_once(ann, render, grainy) == (corner, samples) }

    expect refusal(take_claim(ann, render)) == "409 out_of_budget"
    expect standing_of(render) == "out_of_budget {256 * 4 + 16 * 20}"
  })
}

// A worker that's tracing, and the time at which it will answer.
data Busy { worker: Int, taken: Reply, until: Int }

// Each worker holds one claim, for a time in proportion to its samples times its pixels. Those who
// were refused ask again after each result.
fn work_together(workers: [TestClient], render: Str, tracer: fn(Pixel) -> Tally) {
  var busy = List<Busy>(), now = 0
  loop {
    for at, worker in workers {
      if busy.any(each => each.worker == at) { continue }
      taken = take_claim(worker, render)
      if taken.status() == 409 { continue }
      (rect, samples) = asked_for(taken)
      busy.push(Busy { worker: at, taken, until: now + samples * rect.pixel_count() })
    }

    done = busy.remove(busy.find_min_by(each => each.until) else return)
    now = done.until
    expect submit(workers[done.worker], answer_to(done.taken, tracer)).status() == 200
  }
}

test "however many friends help, the budget goes to the one noisy tile" {
  set_time_limit(120s)
  with_server(() => {
    workers = List.filled_by(each(1, 4, 16), i => invite("friend-{i}"))
    wanted = Order { scene: "s", width: 160, height: 100, budget: 3_200_000 }
    render = post_render(wanted)
    work_together(workers, render, pixel => {
      pixel.around_9000(if left_tile.has(pixel.x, pixel.y) { 9000 } else { 90 })
    })

    expect counts_in(render, left_tile) == List.filled(1024, 2891)
    expect areas_of(render) == (["noisy 2891"] + List.filled(19, "noisy 16")).join(", ")
    expect standing_of(render) == "out_of_budget 3200000"
  })
}

// Gives both tiles their minimum, and has Ann claim the left, which is noisy.
fn hold_the_noisier(ann: TestClient, right_spread: Int, right_noise: Str) -> Text {
  render = post_render(two_tiles)
  _ = work_once(ann, render, noisy)
  _ = work_once(ann, render, pixel => pixel.around_9000(right_spread))
  expect noises_of(render) == "12.30, {right_noise}"
  expect asked_for(take_claim(ann, render)) == (left_tile, 16)
  render
}

test "a noisy area waits while one with over four times its noise is held" {
  with_server(() => {
    (ann, bo) = (invite("ann"), invite("bo"))
    render = hold_the_noisier(ann, 2000, "2.71")
    expect refusal(take_claim(bo, render)) == "409 wait"
    expect standing_of(render) == "rendering 32768"

    // Another render doesn't wait for it.
    other = post_render(small_strip)
    for _ in 0..2 {
      _ = work_once(bo, other, pixel => pixel.by_turns(9000, 9001))
    }

    expect owner().delete("/workers/ann").status() == 204
    expect asked_for(take_claim(bo, render)) == (left_tile, 16)
  })
}

test "a noisy area doesn't wait for one with less than four times its noise" {
  with_server(() => {
    render = hold_the_noisier(invite("ann"), 3000, "4.07")
    expect asked_for(take_claim(invite("bo"), render)) == (right_tile, 16)
  })
}
