// Changing a render's order, and the redrawing that follows.
import json
import tasks
import server/scenarios { anonymous, becomes_true, wait }
import ../main { with_server }
import ../render { Order }
import ./client {
  answer_to, areas_of, asked_for, change, counts_in, expect_renewed, hold_the_right, invite,
  is_updating, noises_of, owner, post_render, refusal, reserved_in, standing_of, submit, take_claim,
  work_once, work_to_the_end,
}
import ./fixtures {
  both_halves, left_half, left_tile, many_tiles, plain_order, right_half, right_tile, small_strip,
  two_tiles,
}
import ./tracers { half_rough, smooth }

with scenarios

test "a render that's out of budget goes on with more, and a raised minimum goes past that" {
  with_server(() => {
    ann = invite("ann")
    render = post_render(Order { ..two_tiles, budget: 65_536 })
    _ = work_to_the_end(ann, render, half_rough)
    expect standing_of(render) == "out_of_budget 65536"
    expect areas_of(render) == "finished 16, noisy 48"

    raised = owner().patch(render, `{"budget": 131072}`)
    expect raised.status() == 200 and raised.text_at("status") == "rendering"
    expect raised.json_at("order") == json.encode(Order { ..two_tiles, budget: 131_072 })
    expect raised.int_at("samples_counted") == 65_536 and not is_updating(raised)
    for samples in [48, 16] {
      expect work_once(ann, render, half_rough) == (right_tile, samples)
    }

    expect standing_of(render) == "out_of_budget 131072"

    expect refusal(owner().patch(render, `{"min_samples": 65}`)) == "400 budget_too_small"
    change(render, `{"min_samples": 64}`)
    expect areas_of(render) == "short 16, noisy 112" and standing_of(render) == "rendering 131072"
    expect work_once(ann, render, half_rough) == (left_tile, 48)
    expect areas_of(render) == "finished 64, noisy 112"
    expect standing_of(render) == "out_of_budget 180224"
  })
}

test "an open claim keeps its reserve and its expiry, and counts past a lowered budget" {
  with_server(() => {
    ann = invite("ann")
    render = post_render(small_strip)
    held = hold_the_right(ann, render)
    change(render, `{"budget": 512, "claim_seconds": 10}`)
    wait(11s)
    expect reserved_in([render]) == [1344] and refusal(take_claim(ann, render)) == "409 wait"
    expect submit(ann, answer_to(held, half_rough)).status() == 200
    expect standing_of(render) == "out_of_budget 768"

    // A budget may be below what's counted. A new claim has the new reserve and the new expiry.
    change(render, `{"budget": 600}`)
    change(render, `{"budget": 6400}`)
    expect take_claim(ann, render).status() == 201 and reserved_in([render]) == [16 * (200 - 32)]
    wait(11s)
    expect reserved_in([render]) == [0]
  })
}

test "a higher target noise joins and finishes the areas, and a lower one reopens them" {
  with_server(() => {
    ann = invite("ann")
    render = post_render(Order { ..small_strip, budget: 10_000 })
    _ = work_once(ann, render, half_rough)
    halves = ann.get("{render}/areas")
    expect areas_of(render) == "finished 16, noisy 16"
    expect noises_of(render) == "0.00, 22.46"

    change(render, `{"target_noise": 23}`)
    expect areas_of(render) == "finished 16"
    expect ann.get("{render}/areas").json_at("areas.0.rect") == json.encode(both_halves)
    expect noises_of(render) == "15.88"
    expect refusal(take_claim(ann, render)) == "409 finished"

    change(render, `{"target_noise": 22}`)
    expect ann.get("{render}/areas").body == halves.body
    expect work_once(ann, render, half_rough) == (right_half, 16)
    expect standing_of(render) == "finished 768"
  })
}

test "an open claim keeps others from a redrawn area that it overlaps" {
  with_server(() => {
    ann = invite("ann")
    render = post_render(small_strip)
    held = hold_the_right(ann, render)
    change(render, `{"min_samples": 64, "budget": 6400}`)
    expect areas_of(render) == "short 16" and reserved_in([render]) == [1344]
    expect refusal(take_claim(ann, render)) == "409 wait"
    expect submit(ann, answer_to(held, half_rough)).status() == 200

    next = take_claim(ann, render)
    expect asked_for(next) == (both_halves, 48) and reserved_in([render]) == [5888]
    expect submit(ann, answer_to(next, half_rough)).status() == 200
    expect areas_of(render) == "finished 64, noisy 80"
    expect counts_in(render, left_half) == List.filled(16, 64)
    expect counts_in(render, right_half) == List.filled(16, 80)
  })
}

test "a lowered minimum finishes a render, and its open claim still counts" {
  with_server(() => {
    ann = invite("ann")
    render = post_render(Order { ..small_strip, width: 4, budget: 32_000, min_samples: 2000 })
    expect work_once(ann, render, smooth).1 == 1024
    held = take_claim(ann, render)
    expect held.int_at("samples") == 976

    change(render, `{"min_samples": 1025}`)
    expect areas_of(render) == "short 1024"
    change(render, `{"min_samples": 1024}`)
    expect standing_of(render) == "finished 16384"
    expect submit(ann, answer_to(held, smooth)).status() == 200
    expect standing_of(render) == "finished 32000"
  })
}

test "a change to the values that an order already has does nothing" {
  with_server(() => {
    render = post_render(Order { ..small_strip, target_noise: each(0.0, 0.1) })
    before = owner().get(render)
    for same in ["\{}", before.json_at("order")] {
      reply = owner().patch(render, same)
      expect reply.status() == 200 and reply.body == before.body and not is_updating(reply)
    }
  })
}

test "a change that's refused leaves the render as it was" {
  with_server(() => {
    ann = invite("ann")
    render = post_render(small_strip)
    before = owner().get(render).body
    for fixed in [
      `"white": 4096`,
      `"scene": "t"`,
      `"width": 4`,
      `"height": 8`,
      `"width": 0`,
      `"scene": ""`,
      `"white": null`,
      `"height": "4"`,
    ] {
      expect refusal(owner().patch(render, "\{\"budget\": {each(6400, 1)}, {fixed}}"))
        == "400 cannot_change"
    }

    for bad in [`{"budget": 6400, "min_samples": 1}`, `{"budget": null}`, `{"min_sample": 4}`] {
      expect owner().patch(render, bad).status() == 400
    }

    expect refusal(owner().patch(render, `{"budget": 511}`)) == "400 budget_too_small"
    expect ann.patch(render, `{"budget": 6400}`).status() == 403
    expect anonymous().patch(render, `{"budget": 6400}`).status() == 401
    expect owner().patch("/renders/unknown", `{"budget": 6400}`).status() == 404
    expect owner().get(render).body == before
  })
}

test "a bad value gets the same error in a change as in a new order" {
  with_server(() => {
    render = post_render(small_strip)
    for fields in [
      `"budget": 0`,
      `"budget": 511`,
      `"budget": 16777216000001`,
      `"budget": null`,
      `"budget": 3200, "claim_seconds": 9`,
      `"budget": 3200, "claim_seconds": 86401`,
      `"budget": 3200, "min_sample": 4`,
      `"budget": 3200, "min_samples": 1`,
      `"budget": 3200, "min_samples": 101`,
      `"budget": 3200, "min_samples": 1000001`,
      `"budget": 3200, "target_noise": -1`,
      `"budget": 3200, "target_noise": 255.5`,
    ] {
      whole = `{"scene": "s", "width": 8, "height": 4, ` + fields + "}"
      (changed, posted) = (owner().patch(render, whole), owner().post("/renders", whole))
      expect changed.status() == 400 and changed.body == posted.body
    }
  })
}

test "while a render is updating, its areas aren't shown or handed out, and all else goes on" {
  set_time_limit(120s)
  with_server(() => {
    (ann, bo, cy) = (invite("ann"), invite("bo"), invite("cy"))
    (render, other) = (post_render(many_tiles), post_render(small_strip))
    _ = work_once(bo, render, smooth)
    (held, _) = (take_claim(ann, render), take_claim(cy, render))

    changed = owner().patch(render, `{"min_samples": 32}`)
    expect is_updating(changed) and changed.text_at("status") == "rendering"
    expect ann.get("/renders").json_at("renders.1.updating") == "true"
    for part in ["areas", "noise.png"] {
      expect refusal(ann.get("{render}/{part}")) == "409 updating"
    }

    expect refusal(take_claim(ann, render)) == "409 wait"
    expect is_updating(owner().delete("{render}/workers/bo"))
    expect refusal(take_claim(bo, render)) == "403 removed"
    expect_renewed(ann, held, 10m)
    expect submit(ann, answer_to(held, smooth)).status() == 200
    expect owner().delete("/workers/cy").status() == 204 and reserved_in([render]) == [0]
    expect counts_in(render, right_tile) == List.filled(1024, 16)
    expect ann.get("{render}/picture.png").status() == 200
    expect work_once(ann, other, smooth) == (both_halves, 16) and areas_of(other) == "finished 16"

    // A change that needs no redrawing doesn't end the one that's under way.
    expect is_updating(owner().patch(render, `{"claim_seconds": 20}`))
    expect becomes_true(1m, () => not is_updating(ann.get(render)))
    expect areas_of(render).starts_with("short 0, short 16, short 0")
    expect ann.get("{render}/noise.png").status() == 200
  })
}

test "changes and a result that race all count, and the areas go by the final order" {
  with_server(() => {
    ann = invite("ann")
    render = post_render(small_strip)
    answer = answer_to(hold_the_right(ann, render), half_rough)
    (first, second, sent) = simulate(
      only: [],
      () => tasks.all(
        () => owner().patch(render, `{"min_samples": 32}`),
        () => owner().patch(render, `{"min_samples": 8, "target_noise": 20}`),
        () => submit(ann, answer),
      ),
    )

    expect [first, second, sent].all(reply => reply.status() == 200)
    expect becomes_true(1m, () => not is_updating(ann.get(render)))
    shown = ann.get(render)
    expect shown.int_at("order.target_noise") == 20 and shown.int_at("samples_counted") == 768
    expect (shown.int_at("order.min_samples"), areas_of(render)[..]) is (32, "short 16")
      | (8, "finished 16")
  })
}

test "two changes that race can't leave the budget under the minimum" {
  with_server(() => {
    render = post_render(small_strip)
    patches = [`{"min_samples": 100}`, `{"budget": 512}`]
    replies = simulate(only: [], () => tasks.map_index(2, i => owner().patch(render, patches[i])))
    expect replies.map(reply => reply.status()).sorted() == [200, 400]
  })
}

// This runs many times, each with a different crash, power loss or disk fault.
test "whatever fails, a change that was acknowledged is kept, and its redrawing runs to the end" {
  set_time_limit(120s)
  with_server(() => {
    ann = invite("ann")

    // It takes two steps to redraw 17 tiles.
    render = post_render(plain_order(32 * 17, 1, 32 * 17 * 8))
    for _ in 0..17 { _ = work_once(ann, render, smooth) }
    reply = simulate(() => {
      sent = owner().patch(render, `{"min_samples": 8}`)
      wait(1s)
      sent
    })

    is_raised = ann.get(render).int_at("order.min_samples") == 8
    if reply.end is :status(200) { expect is_raised }
    expect standing_of(render) == if is_raised { "rendering 2176" } else { "finished 2176" }
    expect becomes_true(2m, () => not is_updating(ann.get(render)))
    expect areas_of(render)
      == List.filled(17, if is_raised { "short 4" } else { "finished 4" }).join(", ")
  })
}
