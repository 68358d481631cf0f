// Taking a worker's token away.
import tasks
import server/scenarios { power_loss, start }
import ../main { with_server }
import ../render { Order }
import ./client {
  answer_to, asked_for, counts_in, invite, owner, post_render, refusal, reserved_in, submit,
  take_claim, work_once,
}
import ./fixtures { left_half, left_tile, plain_order, right_half, right_tile, two_tiles }
import ./tracers { smooth, unevenly_rough }

with scenarios

test "a revoked worker's claims are late at once, in every render, and can still be answered" {
  with_server(() => {
    (ann, bo) = (invite("ann"), invite("bo"))
    all_day = Order { ..two_tiles, claim_seconds: 86_400 }
    (a, b) = (post_render(all_day), post_render(all_day))
    anns = [take_claim(ann, a), take_claim(ann, a), take_claim(ann, b)]
    expect asked_for(take_claim(bo, b)) == (right_tile, 16)

    expect owner().delete("/workers/ann").status() == 204
    expect reserved_in([a, b]) == [0, 1_024_000]
    power_loss()
    start([])
    expect reserved_in([a, b]) == [0, 1_024_000]

    bos = [take_claim(bo, a), take_claim(bo, a), take_claim(bo, b)]
    expect bos.map(taken => asked_for(taken).0) == [left_tile, right_tile, left_tile]
    expect bos.map(taken => taken.int_at("seed")) == [5, 6, 7]
    expect refusal(take_claim(bo, a)) == "409 wait"
    expect refusal(take_claim(bo, b)) == "409 wait"

    late = answer_to(anns[0], smooth)
    expect submit(ann, late).status() == 401
    ann_again = invite("ann")
    expect reserved_in([a, b]) == [2_048_000, 2_048_000]
    expect submit(ann_again, late).status() == 200
    expect submit(bo, answer_to(bos[0], smooth)).status() == 200
    expect counts_in(a, left_tile) == List.filled(1024, 32)
    expect refusal(submit(ann_again, late)) == "409 seed_used"
  })
}

test "revoking a worker keeps its results, and another's claim on the same tile" {
  with_server(() => {
    (ann, bo) = (invite("ann"), invite("bo"))
    render = post_render(plain_order(8, 4, 10_000))
    _ = work_once(ann, render, unevenly_rough)
    (anns, bos) = (take_claim(ann, render), take_claim(bo, render))
    expect asked_for(anns).0 == left_half and asked_for(bos).0 == right_half
    (pixels, areas) = (bo.get("{render}/pixels").body, bo.get("{render}/areas").body)

    expect owner().delete("/workers/ann").status() == 204
    expect bo.get("{render}/pixels").body == pixels and bo.get("{render}/areas").body == areas
    expect bo.get(render).json_at("workers.0") == `{"name":"ann","samples":128,"status":"active"}`
    expect asked_for(take_claim(bo, render)) == asked_for(anns)
    expect refusal(take_claim(bo, render)) == "409 wait"
  })
}

test "a claim or a result that races with its worker's revoking leaves nothing held" {
  with_server(() => {
    ann = invite("ann")
    render = post_render(plain_order(33, 1, 33 * 4))
    answer = answer_to(take_claim(ann, render), smooth)
    (_, sent, revoked) = simulate(
      only: [],
      () => tasks.all(
        () => take_claim(ann, render),
        () => submit(ann, answer),
        () => owner().delete("/workers/ann"),
      ),
    )

    expect revoked.status() == 204 and reserved_in([render]) == [0]
    counted = owner().get(render).int_at("samples_counted")
    expect (sent.status(), counted) is (200, 128) | (401, 0)
  })
}

// This runs many times, each with a different crash, power loss or disk fault.
test "whatever fails, a worker loses its token and all of its holds together" {
  set_time_limit(120s)
  with_server(() => {
    ann = invite("ann")
    renders = [post_render(plain_order(1, 1, 4)), post_render(plain_order(1, 1, 4))]
    for render in renders { _ = take_claim(ann, render) }
    reply = simulate(() => owner().delete("/workers/ann"))

    is_revoked = owner().get("/workers").int_at("workers.size") == 0
    if reply.end is :status(204) { expect is_revoked }
    expect reserved_in(renders) == List.filled(2, if is_revoked { 0 } else { 4 })
  })
}
