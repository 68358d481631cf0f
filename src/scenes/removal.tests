// Removing a worker's results from a render.
import tasks
import server/scenarios { becomes_true, wait }
import ../main { with_server }
import ./client {
  answer_to, ask_to_renew, invite, owner, post_render, refusal, remove, reserved_in, standing_of,
  submit, take_claim, work_once,
}
import ./fixtures { plain_order }
import ./tracers { grainy, smooth }

with scenarios

test "removing a worker puts back exactly the pixels and the areas that were there before it" {
  with_server(() => {
    (ann, bo) = (invite("ann"), invite("bo"))
    render = post_render(plain_order(8, 4, 10_000))
    _ = work_once(ann, render, grainy)
    (pixels, areas) = (ann.get("{render}/pixels").body, ann.get("{render}/areas").body)

    for _ in 0..2 {
      _ = work_once(bo, render, pixel => if pixel.x < 4 {
        pixel.by_turns(0, 65_535)
      } else {
        pixel.all(4500)
      })
    }

    held = take_claim(bo, render)
    expect ann.get("{render}/areas").int_at("areas.size") == 2
    expect ann.delete("{render}/workers/bo").status() == 403
    expect owner().delete("{render}/workers/cy").status() == 404

    for _ in 0..2 { remove("bo", render) }
    expect ann.get("{render}/pixels").body == pixels and ann.get("{render}/areas").body == areas
    expect standing_of(render) == "rendering 128" and reserved_in([render]) == [0]
    expect ann.get(render).json_at("workers.1") == `{"name":"bo","samples":0,"status":"removed"}`
    expect refusal(submit(bo, answer_to(held, grainy))) == "409 seed_used"
    expect refusal(ask_to_renew(bo, held)) == "409 seed_used"
    expect refusal(take_claim(bo, render)) == "403 removed"
  })
}

test "a removal reopens what the worker had finished, in that render alone" {
  with_server(() => {
    (ann, bo) = (invite("ann"), invite("bo"))
    (render, other) =
      (post_render(plain_order(32 * 17, 1, 32 * 17 * 4)), post_render(plain_order(1, 1, 4)))
    for _ in 0..17 { _ = work_once(bo, render, smooth) }
    _ = work_once(bo, other, smooth)
    expect standing_of(render) == "finished {32 * 17 * 4}"

    // The results outlast the token, and can still be removed.
    expect owner().delete("/workers/bo").status() == 204
    expect owner().delete("{render}/workers/bo").text_at("status") == "rendering"
    remove("bo", render)
    expect standing_of(render) == "rendering 0"
    expect not ann.get("{render}/areas").contains("finished")
    expect take_claim(ann, render).int_at("samples") == 4
    expect standing_of(other) == "finished 4"
  })
}

test "a result that races with its worker's removal is refused or subtracted" {
  with_server(() => {
    bo = invite("bo")
    render = post_render(plain_order(1, 1, 4))
    answer = answer_to(take_claim(bo, render), smooth)
    simulate(only: [], () => {
      _ = tasks.all(() => submit(bo, answer), () => remove("bo", render))
    })

    expect bo.get("{render}/pixels").int_at("pixels.0.count") == 0
  })
}

// This runs many times, each with a different crash, power loss or disk fault.
test "whatever fails, a removal that was acknowledged runs to its end, and subtracts once" {
  set_time_limit(120s)
  with_server(() => {
    (ann, bo) = (invite("ann"), invite("bo"))
    render = post_render(plain_order(2, 1, 100))
    _ = work_once(ann, render, grainy)
    before = ann.get("{render}/pixels").body
    _ = work_once(bo, render, smooth)

    reply = simulate(() => {
      sent = owner().delete("{render}/workers/bo")
      wait(1s)
      sent
    })

    if reply.end is not :status(202) { remove("bo", render) }
    expect becomes_true(2m, () => ann.get(render).text_at("workers.1.status") == "removed")
    expect ann.get("{render}/pixels").body == before
  })
}
