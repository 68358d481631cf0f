// Taking claims, and what becomes of those that aren't answered.
import tasks
import server/scenarios { kill, power_loss, start, wait }
import ../main { with_server }
import ./client {
  answer_to, asked_for, invite, owner, post_render, refusal, reserved_in, standing_of, submit,
  take_claim, work_once,
}
import ./fixtures { plain_order }
import ./tracers { grainy, smooth }

with scenarios

test "each tile is first claimed whole, for its minimum, and by one worker" {
  with_server(() => {
    (ann, bo) = (invite("ann"), invite("bo"))
    render = post_render(plain_order(40, 8, 3200))
    (first, second) = (take_claim(ann, render), take_claim(bo, render))
    expect first.json_at("rect") == `{"x":0,"y":0,"width":32,"height":8}`
    expect second.json_at("rect") == `{"x":32,"y":0,"width":8,"height":8}`
    expect first.int_at("samples") == 4 and first.text_at("scene") == "teapot.scene"
    expect refusal(take_claim(ann, render)) == "409 wait"
    expect standing_of(render) == "rendering 0"
    expect take_claim(ann, "/renders/unknown").status() == 404
    expect take_claim(owner(), render).status() == 403
  })
}

test "workers who claim at the same time get different rectangles and seeds" {
  with_server(() => {
    workers = [invite("ann"), invite("bo"), invite("cy")]
    render = post_render(plain_order(64, 1, 256))
    replies = simulate(only: [], () => tasks.map_index(3, i => take_claim(workers[i], render)))
    won = replies.filter(reply => reply.status() == 201)
    expect won.map(reply => reply.int_at("seed")).sorted() == [1, 2]
    expect won.map(reply => reply.int_at("rect.x")).sorted() == [0, 32]
  })
}

test "one worker can't hold more than 256 claims" {
  with_server(() => {
    ann = invite("ann")
    render = post_render(plain_order(4096, 65, 2_000_000))
    for _ in 0..256 { expect take_claim(ann, render).status() == 201 }
    expect refusal(take_claim(ann, render)) == "409 too_many_claims"
    expect take_claim(invite("bo"), render).status() == 201
  })
}

test "an abandoned area goes to another worker, and the late result still counts" {
  with_server(() => {
    (ann, bo) = (invite("ann"), invite("bo"))
    render = post_render(plain_order(2, 2, 16))
    slow = take_claim(ann, render)
    wait(9m)
    kill()
    start([])
    expect refusal(take_claim(bo, render)) == "409 wait"

    wait(2m)
    expect reserved_in([render]) == [0]
    again = take_claim(bo, render)
    expect asked_for(again).0 == asked_for(slow).0 and again.int_at("seed") != slow.int_at("seed")

    // Ann's result doesn't free the rectangle that Bo now holds.
    expect submit(ann, answer_to(slow, grainy)).status() == 200
    expect reserved_in([render]) == [16]
    expect submit(bo, answer_to(again, grainy)).status() == 200
    expect bo.get("{render}/pixels").int_at("pixels.0.count") == 8
    expect standing_of(render) == "out_of_budget 32"
  })
}

test "the others leave an abandoned area its even share of the budget" {
  with_server(() => {
    (ann, bo) = (invite("ann"), invite("bo"))
    render = post_render(plain_order(64, 1, 64 * 16))
    _ = take_claim(ann, render)
    for _ in 0..3 { _ = work_once(bo, render, grainy) }
    expect refusal(take_claim(bo, render)) == "409 wait"

    // Bo stops 4 short of the share on the right, since the left's minimum is kept back too.
    expect bo.get("{render}/pixels").int_at("pixels.63.count") == 12

    wait(11m)
    for _ in 0..4 { _ = work_once(bo, render, grainy) }
    pixels = bo.get("{render}/pixels")
    expect pixels.int_at("pixels.0.count") == 16 and pixels.int_at("pixels.63.count") == 16
  })
}

test "a seed that was handed out before a power loss isn't handed out again" {
  with_server(() => {
    ann = invite("ann")
    render = post_render(plain_order(33, 1, 1000))
    first = take_claim(ann, render)
    power_loss()
    start([])
    expect take_claim(ann, render).int_at("seed") > first.int_at("seed")
    expect submit(ann, answer_to(first, smooth)).status() == 200
  })
}
