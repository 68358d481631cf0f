// Renewing claims, first open ones and then late ones.
import tasks
import server/scenarios { anonymous, becomes_true, kill, start, wait }
import ../main { with_server }
import ../render { Order }
import ../samples { tally_of }
import ../work/merging { Answer }
import ./client {
  answer_to, ask_to_renew, asked_for, change, expect_renewed, expiry_of, hold_the_right, invite,
  is_updating, owner, post_render, refusal, reserved_in, standing_of, submit, take_claim, work_once,
}
import ./fixtures {
  both_halves, in_row, left_half, many_tiles, right_half, right_tile, small_strip,
}
import ./tracers { noisy, smooth, unevenly_rough }

with scenarios

const brief_strip = Order { ..small_strip, claim_seconds: 10 }

test "a renewed claim keeps its area and its reserve past its first expiry" {
  with_server(() => {
    (ann, bo) = (invite("ann"), invite("bo"))
    render = post_render(brief_strip)
    taken = take_claim(ann, render)
    expect asked_for(taken) == (both_halves, 16)
    for _ in 0..each(1, 5) {
      wait(6s)
      expect_renewed(ann, taken, 10s)
    }

    wait(6s)
    expect reserved_in([render]) == [3200] and refusal(take_claim(bo, render)) == "409 wait"
    expect submit(ann, answer_to(taken, smooth)).status() == 200
    expect standing_of(render) == "finished 512" and reserved_in([render]) == [0]
  })
}

test "a renewal outlasts a kill, and the claim goes late at its new time" {
  with_server(() => {
    (ann, bo) = (invite("ann"), invite("bo"))
    render = post_render(brief_strip)
    taken = take_claim(ann, render)
    wait(6s)
    expect_renewed(ann, taken, 10s)
    kill()
    start([])

    wait(expiry_of(taken) + 2s - Clock.now())
    expect refusal(take_claim(bo, render)) == "409 wait"
    wait(5s)
    expect reserved_in([render]) == [0]
    again = take_claim(bo, render)
    expect asked_for(again) == (both_halves, 16) and again.int_at("seed") != taken.int_at("seed")
    expect submit(ann, answer_to(taken, smooth)).status() == 200
    expect submit(bo, answer_to(again, smooth)).status() == 200
    expect standing_of(render) == "finished 1024"
  })
}

test "a renewal goes by the present claim_seconds, but never brings the expiry nearer" {
  with_server(() => {
    ann = invite("ann")
    render = post_render(small_strip)
    taken = take_claim(ann, render)
    change(render, `{"claim_seconds": 10}`)
    renewed = ask_to_renew(ann, taken)
    expect renewed.status() == 200 and renewed.body == taken.body
    wait(11s)
    expect reserved_in([render]) == [3200]

    change(render, `{"claim_seconds": 3600}`)
    expect_renewed(ann, taken, 1h)
    wait(59m)
    expect reserved_in([render]) == [3200]
  })
}

test "a renewal's token and seed are refused as a result's are, and the expiry stays" {
  with_server(() => {
    (ann, bo) = (invite("ann"), invite("bo"))
    render = post_render(brief_strip)
    taken = take_claim(ann, render)
    answer = answer_to(taken, smooth)
    wait(6s)
    expect refusal(ask_to_renew(bo, taken)) == "403 not_your_claim"
    expect refusal(ask_to_renew(owner(), taken)) == "403 not_a_worker"
    expect ask_to_renew(anonymous(), taken).status() == 401
    for seed in [-1, 0, 2, Int.max_value()] {
      expect ann.post("/claims/{seed}/renew", "").status() == 404
      for caller in [ann, bo, owner(), anonymous()] {
        expect refusal(caller.post("/claims/{seed}/renew", ""))
          == refusal(submit(caller, Answer { ..answer, seed }))
      }
    }

    expect ann.post("/claims/first/renew", "").status() == 404
    wait(5s)
    expect reserved_in([render]) == [0]
    expect submit(ann, answer).status() == 200
    for worker in [ann, bo] {
      expect refusal(ask_to_renew(worker, taken)) == "409 seed_used"
    }
  })
}

test "an open claim can be renewed past a lowered budget, and in a finished render" {
  with_server(() => {
    ann = invite("ann")
    render = post_render(brief_strip)
    held = hold_the_right(ann, render)
    change(render, `{"budget": 512}`)
    expect_renewed(ann, held, 10s)
    change(render, `{"target_noise": 255}`)
    expect_renewed(ann, held, 10s)
    expect standing_of(render) == "finished 512" and reserved_in([render]) == [1344]
  })
}

test "a late claim that's renewed is open again, and reserves just its own samples" {
  with_server(() => {
    (ann, bo) = (invite("ann"), invite("bo"))
    render = post_render(brief_strip)
    taken = take_claim(ann, render)
    wait(11s)
    expect reserved_in([render]) == [0]
    for _ in 0..2 {
      expect_renewed(ann, taken, 10s)
      expect reserved_in([render]) == [512] and refusal(take_claim(bo, render)) == "409 wait"
    }

    if each(false, true) {
      wait(11s)
      expect reserved_in([render]) == [0]
    }

    expect submit(ann, answer_to(taken, smooth)).status() == 200
    expect standing_of(render) == "finished 512" and reserved_in([render]) == [0]
  })
}

test "a revoked worker can renew only with a new token, and revoking that frees the claim again" {
  with_server(() => {
    (ann, bo) = (invite("ann"), invite("bo"))
    render = post_render(brief_strip)
    taken = take_claim(ann, render)
    expect owner().delete("/workers/ann").status() == 204 and reserved_in([render]) == [0]
    expect ask_to_renew(ann, taken).status() == 401

    expect_renewed(invite("ann"), taken, 10s)
    expect reserved_in([render]) == [512]
    expect owner().delete("/workers/ann").status() == 204 and reserved_in([render]) == [0]
    expect asked_for(take_claim(bo, render)) == (both_halves, 16)
  })
}

test "a worker with 256 open claims can renew those, but not a late one" {
  with_server(() => {
    ann = invite("ann")
    render = post_render(brief_strip)
    late = take_claim(ann, render)
    wait(11s)
    large = post_render(Order { scene: "s", width: 512, height: 512, budget: 4_194_304 })
    open = List.filled_by(256, _ => take_claim(ann, large))
    expect_renewed(ann, open[255], 10m)
    expect refusal(ask_to_renew(ann, late)) == "409 too_many_claims"
      and reserved_in([render]) == [0]

    expect submit(ann, answer_to(open[0], smooth)).status() == 200
    expect_renewed(ann, late, 10s)
    expect reserved_in([render]) == [512]
  })
}

test "a late claim isn't renewed while its area is claimed again, even by its own worker" {
  with_server(() => {
    (ann, bo) = (invite("ann"), invite("bo"))
    render = post_render(brief_strip)
    late = take_claim(ann, render)
    wait(11s)
    taker = if each(false, true) { ann } else { bo }
    again = take_claim(taker, render)
    expect refusal(ask_to_renew(ann, late)) == "409 area_taken" and reserved_in([render]) == [3200]

    // Whichever is renewed first has the area.
    wait(11s)
    expect_renewed(ann, late, 10s)
    expect refusal(ask_to_renew(taker, again)) == "409 area_taken"
      and reserved_in([render]) == [512]
    expect submit(taker, answer_to(again, smooth)).status() == 200
    expect submit(ann, answer_to(late, smooth)).status() == 200
    expect standing_of(render) == "finished 1024" and reserved_in([render]) == [0]
  })
}

test "an open claim on part of a late one stops its renewal, and one beside it doesn't" {
  with_server(() => {
    (ann, bo) = (invite("ann"), invite("bo"))
    render = post_render(brief_strip)
    whole = take_claim(ann, render)
    wait(11s)
    _ = work_once(bo, render, unevenly_rough)
    (left, right) = (take_claim(ann, render), take_claim(bo, render))
    expect asked_for(left).0 == left_half and asked_for(right).0 == right_half
    wait(6s)
    expect_renewed(bo, right, 10s)
    wait(6s)

    expect refusal(ask_to_renew(ann, whole)) == "409 area_taken"
    expect_renewed(ann, left, 10s)
    expect reserved_in([render]) == [1344 + 256]
  })
}

test "a late claim beyond the minimum is renewed only if it fits beside all that's counted and reserved" {
  with_server(() => {
    (ann, bo) = (invite("ann"), invite("bo"))
    render = post_render(Order { ..brief_strip, budget: 1024 })
    _ = work_once(bo, render, unevenly_rough)
    late = take_claim(ann, render)
    change(render, `{"claim_seconds": 600, "budget": 3200}`)
    expect asked_for(late) == (left_half, 16) and take_claim(bo, render).status() == 201
    wait(11s)

    change(render, "\{\"budget\": {512 + 1344 + 255}}")
    expect refusal(ask_to_renew(ann, late)) == "409 over_budget" and reserved_in([render]) == [1344]
    if each(false, true) {
      change(render, "\{\"budget\": {512 + 1344 + 256}}")
      expect_renewed(ann, late, 10m)
      expect reserved_in([render]) == [1344 + 256]
    }

    expect submit(ann, answer_to(late, smooth)).int_at("samples") == 256
  })
}

test "a late claim may be renewed with samples that the minimum still needs" {
  with_server(() => {
    (ann, bo) = (invite("ann"), invite("bo"))
    render = post_render(Order { scene: "s", width: 33, height: 1, budget: 33_000 })
    _ = work_once(ann, render, noisy)
    _ = work_once(ann, render, smooth)
    late = take_claim(ann, render)
    expect standing_of(render) == "rendering 528" and asked_for(late) == (in_row(0, 32), 16)
    expect owner().delete("/workers/ann").status() == 204
    ann_again = invite("ann")

    change(render, `{"min_samples": 20, "budget": 1039}`)
    expect refusal(ask_to_renew(ann_again, late)) == "409 over_budget"
    change(render, `{"budget": 1040}`)
    expect_renewed(ann_again, late, 10m)
    expect reserved_in([render]) == [512]
    expect asked_for(take_claim(bo, render)) == (in_row(32, 1), 4)
  })
}

test "past the budget, a late claim is renewed only if each pixel needs all of it for the minimum" {
  with_server(() => {
    (ann, bo) = (invite("ann"), invite("bo"))
    render = post_render(Order { ..brief_strip, width: 33, height: 1, budget: 33 * 1000 })
    (late, _) = (take_claim(ann, render), take_claim(ann, render))
    wait(11s)

    // Bo keeps two samples of the late claim's last pixel, and then holds 1,000 for the edge.
    change(render, `{"claim_seconds": 600}`)
    partial = answer_to(take_claim(bo, render), smooth)
    expect asked_for(take_claim(bo, render)).0.x == 32
    pixels = List.filled(31, tally_of([9000])) + [tally_of([9000, 9000])]
    expect submit(bo, Answer { ..partial, pixels }).status() == 200

    change(render, `{"min_samples": 17, "budget": 600}`)
    expect refusal(ask_to_renew(ann, late)) == "409 over_budget"
    change(render, `{"min_samples": 18}`)
    expect_renewed(ann, late, 10m)
    expect reserved_in([render]) == [1000 + 512]
  })
}

test "a late claim can be renewed in a render that's finished or updating" {
  with_server(() => {
    (ann, bo) = (invite("ann"), invite("bo"))
    (small, large) =
      (post_render(brief_strip), post_render(Order { ..many_tiles, claim_seconds: 10 }))
    late = [take_claim(ann, small), take_claim(ann, large)]
    wait(11s)
    _ = work_once(bo, small, smooth)
    expect is_updating(owner().patch(large, `{"min_samples": 32}`))
    for taken in late { expect_renewed(ann, taken, 10s) }

    expect is_updating(ann.get(large)) and standing_of(small) == "finished 512"
    expect becomes_true(5s, () => not is_updating(ann.get(large)))
    expect reserved_in([small, large]) == [512, 16 * 1024]
    expect asked_for(take_claim(bo, large)) == (right_tile, 32)
  })
}

test "of two renewals and a new claim that race for one area, just one gets it" {
  with_server(() => {
    (ann, bo, cy) = (invite("ann"), invite("bo"), invite("cy"))
    render = post_render(brief_strip)
    anns = take_claim(ann, render)
    wait(11s)
    bos = take_claim(bo, render)
    wait(11s)
    (first, second, third) = simulate(
      only: [],
      () => tasks.all(
        () => ask_to_renew(ann, anns),
        () => ask_to_renew(bo, bos),
        () => take_claim(cy, render),
      ),
    )

    outcome = (first.status(), second.status(), third.status(), reserved_in([render])[0])
    expect outcome is (200, 409, 409, 512) | (409, 200, 409, 512) | (409, 409, 201, 3200)
  })
}

test "a renewal that races with its claim's expiry leaves the claim open" {
  with_server(() => {
    (ann, bo) = (invite("ann"), invite("bo"))
    render = post_render(brief_strip)
    taken = take_claim(ann, render)
    wait(expiry_of(taken) - each(2ms, 1ms, 0ms) - Clock.now())
    simulate(only: [], () => expect_renewed(ann, taken, 10s))
    wait(5s)

    // It has the smaller reserve if it went late first.
    expect reserved_in([render])[0] is 512 | 3200
    expect refusal(take_claim(bo, render)) == "409 wait"
  })
}

test "a renewal that races with its result, a revoking or a removal leaves nothing held" {
  with_server(() => {
    ann = invite("ann")
    render = post_render(brief_strip)
    taken = take_claim(ann, render)
    wait(each(1s, 11s))
    rival = each(0..3)
    (renewed, ended) = simulate(
      only: [],
      () => tasks.all(
        () => ask_to_renew(ann, taken),
        () => match rival {
          0 => submit(ann, answer_to(taken, smooth))
          1 => owner().delete("/workers/ann")
          else => owner().delete("{render}/workers/ann")
        },
      ),
    )

    expect (rival, ended.status(), renewed.status()) is (0, 200, 200 | 409)
      | (1, 204, 200 | 401)
      | (2, 202, 200 | 403 | 409)
    wait(1s)
    expect reserved_in([render]) == [0]
  })
}

// This runs many times, each with a different crash, power loss or disk fault.
test "whatever fails, a renewal that was acknowledged is kept" {
  set_time_limit(120s)
  with_server(() => {
    (ann, bo) = (invite("ann"), invite("bo"))
    render = post_render(brief_strip)
    taken = take_claim(ann, render)
    change(render, `{"claim_seconds": 3600}`)
    is_late = each(false, true)
    if is_late { wait(11s) }
    reply = simulate(() => ask_to_renew(ann, taken))

    wait(2m)
    reserved = reserved_in([render])[0]
    is_held = take_claim(bo, render).status() == 409
    if reply.end is :status(200) { expect is_held }
    expect reserved == if not is_held { 0 } else if is_late { 512 } else { 3200 }
    expect submit(ann, answer_to(taken, smooth)).status() == 200
  })
}
