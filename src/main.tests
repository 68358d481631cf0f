// These tests run the real server on a simulated network, disk and clock.
import json
import tasks
import server/scenarios { Reply, TestClient, anonymous, becomes_true, kill, start, wait }
import ./render { Order }
import ./samples { tally_of }
import ./scenes/client {
  answer_to, areas_of, ask_to_renew, asked_for, change, counts_in, expect_renewed, expiry_of,
  invite, is_updating, noises_of, owner, post_render, refusal, reserved_in, standing_of, submit,
  take_claim, work_once, work_to_the_end,
}
import ./scenes/fixtures {
  both_halves, in_row, left_half, left_tile, many_tiles, plain_order, right_half, right_tile,
  small_strip, two_tiles,
}
import ./scenes/tracers { half_rough, noisy, smooth, unevenly_rough }
import ./work/merging { Answer }

with scenarios

pub const owner_token: Str = "the-owner's-token-for-tests"

pub fn with_server(scene: fn()) {
  scenarios.run(main, settings: ["OWNER_TOKEN={owner_token}"], scene)
}

test "a render that's out of budget goes on with more, and a raised minimum goes past that" {
  with_server(() => {
    ann = invite("ann")
    render = post_render(Order { ..two_tiles, budget: 65_536 })
    _ = work_to_the_end(ann, render, half_rough)
    expect standing_of(render) == "out_of_budget 65536"
    expect areas_of(render) == "finished 16, noisy 48"

    raised = owner().patch(render, `{"budget": 131072}`)
    expect raised.status() == 200 and raised.text_at("status") == "rendering"
    expect raised.json_at("order") == json.encode(Order { ..two_tiles, budget: 131_072 })
    expect raised.int_at("samples_counted") == 65_536 and not is_updating(raised)
    for samples in [48, 16] {
      expect work_once(ann, render, half_rough) == (right_tile, samples)
    }

    expect standing_of(render) == "out_of_budget 131072"

    expect refusal(owner().patch(render, `{"min_samples": 65}`)) == "400 budget_too_small"
    change(render, `{"min_samples": 64}`)
    expect areas_of(render) == "short 16, noisy 112" and standing_of(render) == "rendering 131072"
    expect work_once(ann, render, half_rough) == (left_tile, 48)
    expect areas_of(render) == "finished 64, noisy 112"
    expect standing_of(render) == "out_of_budget 180224"
  })
}

// Answers the first claim on a `small_strip`, and returns the second, which is left open.
fn hold_the_right(worker: TestClient, render: Str) -> Reply {
  expect work_once(worker, render, half_rough) == (both_halves, 16)
  held = take_claim(worker, render)
  expect asked_for(held) == (right_half, 16) and reserved_in([render]) == [1344]
  held
}

test "an open claim keeps its reserve and its expiry, and counts past a lowered budget" {
  with_server(() => {
    ann = invite("ann")
    render = post_render(small_strip)
    held = hold_the_right(ann, render)
    change(render, `{"budget": 512, "claim_seconds": 10}`)
    wait(11s)
    expect reserved_in([render]) == [1344] and refusal(take_claim(ann, render)) == "409 wait"
    expect submit(ann, answer_to(held, half_rough)).status() == 200
    expect standing_of(render) == "out_of_budget 768"

    // A budget may be below what's counted. A new claim has the new reserve and the new expiry.
    change(render, `{"budget": 600}`)
    change(render, `{"budget": 6400}`)
    expect take_claim(ann, render).status() == 201 and reserved_in([render]) == [16 * (200 - 32)]
    wait(11s)
    expect reserved_in([render]) == [0]
  })
}

test "a higher target noise joins and finishes the areas, and a lower one reopens them" {
  with_server(() => {
    ann = invite("ann")
    render = post_render(Order { ..small_strip, budget: 10_000 })
    _ = work_once(ann, render, half_rough)
    halves = ann.get("{render}/areas")
    expect areas_of(render) == "finished 16, noisy 16"
    expect noises_of(render) == "0.00, 22.46"

    change(render, `{"target_noise": 23}`)
    expect areas_of(render) == "finished 16"
    expect ann.get("{render}/areas").json_at("areas.0.rect") == json.encode(both_halves)
    expect noises_of(render) == "15.88"
    expect refusal(take_claim(ann, render)) == "409 finished"

    change(render, `{"target_noise": 22}`)
    expect ann.get("{render}/areas").body == halves.body
    expect work_once(ann, render, half_rough) == (right_half, 16)
    expect standing_of(render) == "finished 768"
  })
}

test "an open claim keeps others from a redrawn area that it overlaps" {
  with_server(() => {
    ann = invite("ann")
    render = post_render(small_strip)
    held = hold_the_right(ann, render)
    change(render, `{"min_samples": 64, "budget": 6400}`)
    expect areas_of(render) == "short 16" and reserved_in([render]) == [1344]
    expect refusal(take_claim(ann, render)) == "409 wait"
    expect submit(ann, answer_to(held, half_rough)).status() == 200

    next = take_claim(ann, render)
    expect asked_for(next) == (both_halves, 48) and reserved_in([render]) == [5888]
    expect submit(ann, answer_to(next, half_rough)).status() == 200
    expect areas_of(render) == "finished 64, noisy 80"
    expect counts_in(render, left_half) == List.filled(16, 64)
    expect counts_in(render, right_half) == List.filled(16, 80)
  })
}

test "a lowered minimum finishes a render, and its open claim still counts" {
  with_server(() => {
    ann = invite("ann")
    render = post_render(Order { ..small_strip, width: 4, budget: 32_000, min_samples: 2000 })
    expect work_once(ann, render, smooth).1 == 1024
    held = take_claim(ann, render)
    expect held.int_at("samples") == 976

    change(render, `{"min_samples": 1025}`)
    expect areas_of(render) == "short 1024"
    change(render, `{"min_samples": 1024}`)
    expect standing_of(render) == "finished 16384"
    expect submit(ann, answer_to(held, smooth)).status() == 200
    expect standing_of(render) == "finished 32000"
  })
}

test "a change to the values that an order already has does nothing" {
  with_server(() => {
    render = post_render(Order { ..small_strip, target_noise: each(0.0, 0.1) })
    before = owner().get(render)
    for same in ["\{}", before.json_at("order")] {
      reply = owner().patch(render, same)
      expect reply.status() == 200 and reply.body == before.body and not is_updating(reply)
    }
  })
}

test "a change that's refused leaves the render as it was" {
  with_server(() => {
    ann = invite("ann")
    render = post_render(small_strip)
    before = owner().get(render).body
    for fixed in [
      `"white": 4096`,
      `"scene": "t"`,
      `"width": 4`,
      `"height": 8`,
      `"width": 0`,
      `"scene": ""`,
      `"white": null`,
      `"height": "4"`,
    ] {
      expect refusal(owner().patch(render, "\{\"budget\": {each(6400, 1)}, {fixed}}"))
        == "400 cannot_change"
    }

    for bad in [`{"budget": 6400, "min_samples": 1}`, `{"budget": null}`, `{"min_sample": 4}`] {
      expect owner().patch(render, bad).status() == 400
    }

    expect refusal(owner().patch(render, `{"budget": 511}`)) == "400 budget_too_small"
    expect ann.patch(render, `{"budget": 6400}`).status() == 403
    expect anonymous().patch(render, `{"budget": 6400}`).status() == 401
    expect owner().patch("/renders/unknown", `{"budget": 6400}`).status() == 404
    expect owner().get(render).body == before
  })
}

test "a bad value gets the same error in a change as in a new order" {
  with_server(() => {
    render = post_render(small_strip)
    for fields in [
      `"budget": 0`,
      `"budget": 511`,
      `"budget": 16777216000001`,
      `"budget": null`,
      `"budget": 3200, "claim_seconds": 9`,
      `"budget": 3200, "claim_seconds": 86401`,
      `"budget": 3200, "min_sample": 4`,
      `"budget": 3200, "min_samples": 1`,
      `"budget": 3200, "min_samples": 101`,
      `"budget": 3200, "min_samples": 1000001`,
      `"budget": 3200, "target_noise": -1`,
      `"budget": 3200, "target_noise": 255.5`,
    ] {
      whole = `{"scene": "s", "width": 8, "height": 4, ` + fields + "}"
      (changed, posted) = (owner().patch(render, whole), owner().post("/renders", whole))
      expect changed.status() == 400 and changed.body == posted.body
    }
  })
}

test "while a render is updating, its areas aren't shown or handed out, and all else goes on" {
  set_time_limit(120s)
  with_server(() => {
    (ann, bo, cy) = (invite("ann"), invite("bo"), invite("cy"))
    (render, other) = (post_render(many_tiles), post_render(small_strip))
    _ = work_once(bo, render, smooth)
    (held, _) = (take_claim(ann, render), take_claim(cy, render))

    changed = owner().patch(render, `{"min_samples": 32}`)
    expect is_updating(changed) and changed.text_at("status") == "rendering"
    expect ann.get("/renders").json_at("renders.1.updating") == "true"
    for part in ["areas", "noise.png"] {
      expect refusal(ann.get("{render}/{part}")) == "409 updating"
    }

    expect refusal(take_claim(ann, render)) == "409 wait"
    expect is_updating(owner().delete("{render}/workers/bo"))
    expect refusal(take_claim(bo, render)) == "403 removed"
    expect_renewed(ann, held, 10m)
    expect submit(ann, answer_to(held, smooth)).status() == 200
    expect owner().delete("/workers/cy").status() == 204 and reserved_in([render]) == [0]
    expect counts_in(render, right_tile) == List.filled(1024, 16)
    expect ann.get("{render}/picture.png").status() == 200
    expect work_once(ann, other, smooth) == (both_halves, 16) and areas_of(other) == "finished 16"

    // A change that needs no redrawing doesn't end the one that's under way.
    expect is_updating(owner().patch(render, `{"claim_seconds": 20}`))
    expect becomes_true(1m, () => not is_updating(ann.get(render)))
    expect areas_of(render).starts_with("short 0, short 16, short 0")
    expect ann.get("{render}/noise.png").status() == 200
  })
}

test "changes and a result that race all count, and the areas go by the final order" {
  with_server(() => {
    ann = invite("ann")
    render = post_render(small_strip)
    answer = answer_to(hold_the_right(ann, render), half_rough)
    (first, second, sent) = simulate(
      only: [],
      () => tasks.all(
        () => owner().patch(render, `{"min_samples": 32}`),
        () => owner().patch(render, `{"min_samples": 8, "target_noise": 20}`),
        () => submit(ann, answer),
      ),
    )

    expect [first, second, sent].all(reply => reply.status() == 200)
    expect becomes_true(1m, () => not is_updating(ann.get(render)))
    shown = ann.get(render)
    expect shown.int_at("order.target_noise") == 20 and shown.int_at("samples_counted") == 768
    expect (shown.int_at("order.min_samples"), areas_of(render)[..]) is (32, "short 16")
      | (8, "finished 16")
  })
}

test "two changes that race can't leave the budget under the minimum" {
  with_server(() => {
    render = post_render(small_strip)
    patches = [`{"min_samples": 100}`, `{"budget": 512}`]
    replies = simulate(only: [], () => tasks.map_index(2, i => owner().patch(render, patches[i])))
    expect replies.map(reply => reply.status()).sorted() == [200, 400]
  })
}

const brief_strip = Order { ..small_strip, claim_seconds: 10 }

test "a renewed claim keeps its area and its reserve past its first expiry" {
  with_server(() => {
    (ann, bo) = (invite("ann"), invite("bo"))
    render = post_render(brief_strip)
    taken = take_claim(ann, render)
    expect asked_for(taken) == (both_halves, 16)
    for _ in 0..each(1, 5) {
      wait(6s)
      expect_renewed(ann, taken, 10s)
    }

    wait(6s)
    expect reserved_in([render]) == [3200] and refusal(take_claim(bo, render)) == "409 wait"
    expect submit(ann, answer_to(taken, smooth)).status() == 200
    expect standing_of(render) == "finished 512" and reserved_in([render]) == [0]
  })
}

test "a renewal outlasts a kill, and the claim goes late at its new time" {
  with_server(() => {
    (ann, bo) = (invite("ann"), invite("bo"))
    render = post_render(brief_strip)
    taken = take_claim(ann, render)
    wait(6s)
    expect_renewed(ann, taken, 10s)
    kill()
    start([])

    wait(expiry_of(taken) + 2s - Clock.now())
    expect refusal(take_claim(bo, render)) == "409 wait"
    wait(5s)
    expect reserved_in([render]) == [0]
    again = take_claim(bo, render)
    expect asked_for(again) == (both_halves, 16) and again.int_at("seed") != taken.int_at("seed")
    expect submit(ann, answer_to(taken, smooth)).status() == 200
    expect submit(bo, answer_to(again, smooth)).status() == 200
    expect standing_of(render) == "finished 1024"
  })
}

test "a renewal goes by the present claim_seconds, but never brings the expiry nearer" {
  with_server(() => {
    ann = invite("ann")
    render = post_render(small_strip)
    taken = take_claim(ann, render)
    change(render, `{"claim_seconds": 10}`)
    renewed = ask_to_renew(ann, taken)
    expect renewed.status() == 200 and renewed.body == taken.body
    wait(11s)
    expect reserved_in([render]) == [3200]

    change(render, `{"claim_seconds": 3600}`)
    expect_renewed(ann, taken, 1h)
    wait(59m)
    expect reserved_in([render]) == [3200]
  })
}

test "a renewal's token and seed are refused as a result's are, and the expiry stays" {
  with_server(() => {
    (ann, bo) = (invite("ann"), invite("bo"))
    render = post_render(brief_strip)
    taken = take_claim(ann, render)
    answer = answer_to(taken, smooth)
    wait(6s)
    expect refusal(ask_to_renew(bo, taken)) == "403 not_your_claim"
    expect refusal(ask_to_renew(owner(), taken)) == "403 not_a_worker"
    expect ask_to_renew(anonymous(), taken).status() == 401
    for seed in [-1, 0, 2, Int.max_value()] {
      expect ann.post("/claims/{seed}/renew", "").status() == 404
      for caller in [ann, bo, owner(), anonymous()] {
        expect refusal(caller.post("/claims/{seed}/renew", ""))
          == refusal(submit(caller, Answer { ..answer, seed }))
      }
    }

    expect ann.post("/claims/first/renew", "").status() == 404
    wait(5s)
    expect reserved_in([render]) == [0]
    expect submit(ann, answer).status() == 200
    for worker in [ann, bo] {
      expect refusal(ask_to_renew(worker, taken)) == "409 seed_used"
    }
  })
}

test "an open claim can be renewed past a lowered budget, and in a finished render" {
  with_server(() => {
    ann = invite("ann")
    render = post_render(brief_strip)
    held = hold_the_right(ann, render)
    change(render, `{"budget": 512}`)
    expect_renewed(ann, held, 10s)
    change(render, `{"target_noise": 255}`)
    expect_renewed(ann, held, 10s)
    expect standing_of(render) == "finished 512" and reserved_in([render]) == [1344]
  })
}

test "a late claim that's renewed is open again, and reserves just its own samples" {
  with_server(() => {
    (ann, bo) = (invite("ann"), invite("bo"))
    render = post_render(brief_strip)
    taken = take_claim(ann, render)
    wait(11s)
    expect reserved_in([render]) == [0]
    for _ in 0..2 {
      expect_renewed(ann, taken, 10s)
      expect reserved_in([render]) == [512] and refusal(take_claim(bo, render)) == "409 wait"
    }

    if each(false, true) {
      wait(11s)
      expect reserved_in([render]) == [0]
    }

    expect submit(ann, answer_to(taken, smooth)).status() == 200
    expect standing_of(render) == "finished 512" and reserved_in([render]) == [0]
  })
}

test "a revoked worker can renew only with a new token, and revoking that frees the claim again" {
  with_server(() => {
    (ann, bo) = (invite("ann"), invite("bo"))
    render = post_render(brief_strip)
    taken = take_claim(ann, render)
    expect owner().delete("/workers/ann").status() == 204 and reserved_in([render]) == [0]
    expect ask_to_renew(ann, taken).status() == 401

    expect_renewed(invite("ann"), taken, 10s)
    expect reserved_in([render]) == [512]
    expect owner().delete("/workers/ann").status() == 204 and reserved_in([render]) == [0]
    expect asked_for(take_claim(bo, render)) == (both_halves, 16)
  })
}

test "a worker with 256 open claims can renew those, but not a late one" {
  with_server(() => {
    ann = invite("ann")
    render = post_render(brief_strip)
    late = take_claim(ann, render)
    wait(11s)
    large = post_render(Order { scene: "s", width: 512, height: 512, budget: 4_194_304 })
    open = List.filled_by(256, _ => take_claim(ann, large))
    expect_renewed(ann, open[255], 10m)
    expect refusal(ask_to_renew(ann, late)) == "409 too_many_claims"
      and reserved_in([render]) == [0]

    expect submit(ann, answer_to(open[0], smooth)).status() == 200
    expect_renewed(ann, late, 10s)
    expect reserved_in([render]) == [512]
  })
}

test "a late claim isn't renewed while its area is claimed again, even by its own worker" {
  with_server(() => {
    (ann, bo) = (invite("ann"), invite("bo"))
    render = post_render(brief_strip)
    late = take_claim(ann, render)
    wait(11s)
    taker = if each(false, true) { ann } else { bo }
    again = take_claim(taker, render)
    expect refusal(ask_to_renew(ann, late)) == "409 area_taken" and reserved_in([render]) == [3200]

    // Whichever is renewed first has the area.
    wait(11s)
    expect_renewed(ann, late, 10s)
    expect refusal(ask_to_renew(taker, again)) == "409 area_taken"
      and reserved_in([render]) == [512]
    expect submit(taker, answer_to(again, smooth)).status() == 200
    expect submit(ann, answer_to(late, smooth)).status() == 200
    expect standing_of(render) == "finished 1024" and reserved_in([render]) == [0]
  })
}

test "an open claim on part of a late one stops its renewal, and one beside it doesn't" {
  with_server(() => {
    (ann, bo) = (invite("ann"), invite("bo"))
    render = post_render(brief_strip)
    whole = take_claim(ann, render)
    wait(11s)
    _ = work_once(bo, render, unevenly_rough)
    (left, right) = (take_claim(ann, render), take_claim(bo, render))
    expect asked_for(left).0 == left_half and asked_for(right).0 == right_half
    wait(6s)
    expect_renewed(bo, right, 10s)
    wait(6s)

    expect refusal(ask_to_renew(ann, whole)) == "409 area_taken"
    expect_renewed(ann, left, 10s)
    expect reserved_in([render]) == [1344 + 256]
  })
}

test "a late claim beyond the minimum is renewed only if it fits beside all that's counted and reserved" {
  with_server(() => {
    (ann, bo) = (invite("ann"), invite("bo"))
    render = post_render(Order { ..brief_strip, budget: 1024 })
    _ = work_once(bo, render, unevenly_rough)
    late = take_claim(ann, render)
    change(render, `{"claim_seconds": 600, "budget": 3200}`)
    expect asked_for(late) == (left_half, 16) and take_claim(bo, render).status() == 201
    wait(11s)

    change(render, "\{\"budget\": {512 + 1344 + 255}}")
    expect refusal(ask_to_renew(ann, late)) == "409 over_budget" and reserved_in([render]) == [1344]
    if each(false, true) {
      change(render, "\{\"budget\": {512 + 1344 + 256}}")
      expect_renewed(ann, late, 10m)
      expect reserved_in([render]) == [1344 + 256]
    }

    expect submit(ann, answer_to(late, smooth)).int_at("samples") == 256
  })
}

test "a late claim may be renewed with samples that the minimum still needs" {
  with_server(() => {
    (ann, bo) = (invite("ann"), invite("bo"))
    render = post_render(Order { scene: "s", width: 33, height: 1, budget: 33_000 })
    _ = work_once(ann, render, noisy)
    _ = work_once(ann, render, smooth)
    late = take_claim(ann, render)
    expect standing_of(render) == "rendering 528" and asked_for(late) == (in_row(0, 32), 16)
    expect owner().delete("/workers/ann").status() == 204
    ann_again = invite("ann")

    change(render, `{"min_samples": 20, "budget": 1039}`)
    expect refusal(ask_to_renew(ann_again, late)) == "409 over_budget"
    change(render, `{"budget": 1040}`)
    expect_renewed(ann_again, late, 10m)
    expect reserved_in([render]) == [512]
    expect asked_for(take_claim(bo, render)) == (in_row(32, 1), 4)
  })
}

test "past the budget, a late claim is renewed only if each pixel needs all of it for the minimum" {
  with_server(() => {
    (ann, bo) = (invite("ann"), invite("bo"))
    render = post_render(Order { ..brief_strip, width: 33, height: 1, budget: 33 * 1000 })
    (late, _) = (take_claim(ann, render), take_claim(ann, render))
    wait(11s)

    // Bo keeps two samples of the late claim's last pixel, and then holds 1,000 for the edge.
    change(render, `{"claim_seconds": 600}`)
    partial = answer_to(take_claim(bo, render), smooth)
    expect asked_for(take_claim(bo, render)).0.x == 32
    pixels = List.filled(31, tally_of([9000])) + [tally_of([9000, 9000])]
    expect submit(bo, Answer { ..partial, pixels }).status() == 200

    change(render, `{"min_samples": 17, "budget": 600}`)
    expect refusal(ask_to_renew(ann, late)) == "409 over_budget"
    change(render, `{"min_samples": 18}`)
    expect_renewed(ann, late, 10m)
    expect reserved_in([render]) == [1000 + 512]
  })
}

test "a late claim can be renewed in a render that's finished or updating" {
  with_server(() => {
    (ann, bo) = (invite("ann"), invite("bo"))
    (small, large) =
      (post_render(brief_strip), post_render(Order { ..many_tiles, claim_seconds: 10 }))
    late = [take_claim(ann, small), take_claim(ann, large)]
    wait(11s)
    _ = work_once(bo, small, smooth)
    expect is_updating(owner().patch(large, `{"min_samples": 32}`))
    for taken in late { expect_renewed(ann, taken, 10s) }

    expect is_updating(ann.get(large)) and standing_of(small) == "finished 512"
    expect becomes_true(5s, () => not is_updating(ann.get(large)))
    expect reserved_in([small, large]) == [512, 16 * 1024]
    expect asked_for(take_claim(bo, large)) == (right_tile, 32)
  })
}

test "of two renewals and a new claim that race for one area, just one gets it" {
  with_server(() => {
    (ann, bo, cy) = (invite("ann"), invite("bo"), invite("cy"))
    render = post_render(brief_strip)
    anns = take_claim(ann, render)
    wait(11s)
    bos = take_claim(bo, render)
    wait(11s)
    (first, second, third) = simulate(
      only: [],
      () => tasks.all(
        () => ask_to_renew(ann, anns),
        () => ask_to_renew(bo, bos),
        () => take_claim(cy, render),
      ),
    )

    outcome = (first.status(), second.status(), third.status(), reserved_in([render])[0])
    expect outcome is (200, 409, 409, 512) | (409, 200, 409, 512) | (409, 409, 201, 3200)
  })
}

test "a renewal that races with its claim's expiry leaves the claim open" {
  with_server(() => {
    (ann, bo) = (invite("ann"), invite("bo"))
    render = post_render(brief_strip)
    taken = take_claim(ann, render)
    wait(expiry_of(taken) - each(2ms, 1ms, 0ms) - Clock.now())
    simulate(only: [], () => expect_renewed(ann, taken, 10s))
    wait(5s)

    // It has the smaller reserve if it went late first.
    expect reserved_in([render])[0] is 512 | 3200
    expect refusal(take_claim(bo, render)) == "409 wait"
  })
}

test "a renewal that races with its result, a revoking or a removal leaves nothing held" {
  with_server(() => {
    ann = invite("ann")
    render = post_render(brief_strip)
    taken = take_claim(ann, render)
    wait(each(1s, 11s))
    rival = each(0..3)
    (renewed, ended) = simulate(
      only: [],
      () => tasks.all(
        () => ask_to_renew(ann, taken),
        () => match rival {
          0 => submit(ann, answer_to(taken, smooth))
          1 => owner().delete("/workers/ann")
          else => owner().delete("{render}/workers/ann")
        },
      ),
    )

    expect (rival, ended.status(), renewed.status()) is (0, 200, 200 | 409)
      | (1, 204, 200 | 401)
      | (2, 202, 200 | 403 | 409)
    wait(1s)
    expect reserved_in([render]) == [0]
  })
}

test "whatever fails, a change that was acknowledged is kept, and its redrawing runs to the end" {
  set_time_limit(120s)
  with_server(() => {
    ann = invite("ann")

    // It takes two steps to redraw 17 tiles.
    render = post_render(plain_order(32 * 17, 1, 32 * 17 * 8))
    for _ in 0..17 { _ = work_once(ann, render, smooth) }
    reply = simulate(() => {
      sent = owner().patch(render, `{"min_samples": 8}`)
      wait(1s)
      sent
    })

    is_raised = ann.get(render).int_at("order.min_samples") == 8
    if reply.end is :status(200) { expect is_raised }
    expect standing_of(render) == if is_raised { "rendering 2176" } else { "finished 2176" }
    expect becomes_true(2m, () => not is_updating(ann.get(render)))
    expect areas_of(render)
      == List.filled(17, if is_raised { "short 4" } else { "finished 4" }).join(", ")
  })
}

test "whatever fails, a renewal that was acknowledged is kept" {
  set_time_limit(120s)
  with_server(() => {
    (ann, bo) = (invite("ann"), invite("bo"))
    render = post_render(brief_strip)
    taken = take_claim(ann, render)
    change(render, `{"claim_seconds": 3600}`)
    is_late = each(false, true)
    if is_late { wait(11s) }
    reply = simulate(() => ask_to_renew(ann, taken))

    wait(2m)
    reserved = reserved_in([render])[0]
    is_held = take_claim(bo, render).status() == 409
    if reply.end is :status(200) { expect is_held }
    expect reserved == if not is_held { 0 } else if is_late { 512 } else { 3200 }
    expect submit(ann, answer_to(taken, smooth)).status() == 200
  })
}
