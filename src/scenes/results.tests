// Which results count, and that each counts once.
import tasks
import server/scenarios { anonymous }
import ../main { with_server }
import ../rect { Rect }
import ../samples { tally_of }
import ../work/merging { Answer }
import ./client { answer_to, invite, owner, post_render, refusal, standing_of, submit, take_claim }
import ./fixtures { plain_order }
import ./tracers { grainy, smooth }

with scenarios

test "a seed is counted once, even if its result is sent three times at once" {
  with_server(() => {
    ann = invite("ann")
    render = post_render(plain_order(3, 2, 600))
    answer = answer_to(take_claim(ann, render), grainy)
    replies = simulate(only: [], () => tasks.map_index(3, _ => submit(ann, answer)))
    expect replies.map(reply => reply.status()).sorted() == [200, 409, 409]
    expect refusal(submit(ann, answer)) == "409 seed_used"
    expect standing_of(render) == "rendering 24"
    expect ann.get(render).int_at("workers.0.samples") == 24
  })
}

test "a result that doesn't fit its claim is refused, and can be sent again" {
  with_server(() => {
    (ann, bo) = (invite("ann"), invite("bo"))
    render = post_render(plain_order(2, 1, 600))
    good = answer_to(take_claim(ann, render), grainy)
    expect refusal(submit(bo, good)) == "403 not_your_claim"
    expect submit(ann, Answer { ..good, seed: 2 }).status() == 404
    expect refusal(submit(ann, Answer { ..good, pixels: [good.pixels[0]] })) == "400 wrong_rect"
    expect refusal(submit(ann, Answer { ..good, rect: Rect { ..good.rect, x: 1 } }))
      == "400 wrong_rect"

    too_many = submit(ann, Answer { ..good, pixels: [good.pixels[0], tally_of([1, 2, 3, 4, 5])] })
    expect refusal(too_many) == "400 impossible_pixel" and too_many.contains("pixels[1]")
    expect standing_of(render) == "rendering 0"
    expect submit(ann, good).int_at("samples") == 8
  })
}

test "a result that names another render is refused after its token and seed, and before its rectangle" {
  with_server(() => {
    (ann, bo) = (invite("ann"), invite("bo"))
    (red, blue) = (post_render(plain_order(2, 1, 8)), post_render(plain_order(2, 1, 8)))
    taken = take_claim(ann, blue)
    expect "/renders/{taken.text_at("render")}" == blue
    good = Answer { ..answer_to(taken, smooth), render: taken.text_at("render") }
    before = owner().get("/renders").body

    stray = Answer { ..good, render: each(red.trim_prefix("/renders/"), "unknown", "") }
    expect submit(anonymous(), stray).status() == 401
    expect submit(ann, Answer { ..stray, seed: 2 }).status() == 404
    expect refusal(submit(bo, stray)) == "403 not_your_claim"
    expect refusal(submit(ann, stray)) == "409 wrong_render"
    expect refusal(submit(ann, Answer { ..stray, pixels: [] })) == "409 wrong_render"
    expect owner().get("/renders").body == before

    expect submit(ann, good).status() == 200 and standing_of(blue) == "finished 8"
    expect refusal(submit(ann, stray)) == "409 seed_used"
  })
}

// This runs many times, each with a different crash, power loss or disk fault.
test "whatever fails, an acknowledged result is kept, and a retry isn't counted twice" {
  set_time_limit(120s)
  with_server(() => {
    ann = invite("ann")
    render = post_render(plain_order(33, 1, 33 * 4))
    answers = [0, 1].map(_ => answer_to(take_claim(ann, render), smooth))
    replies = simulate(() => tasks.map_index(2, i => submit(ann, answers[i])))

    for i, reply in replies {
      count = ann.get("{render}/pixels").int_at("pixels.{32 * i}.count")
      if reply.end is :status(200) { expect count == 4 }
      expect submit(ann, answers[i]).status() == if count == 0 { 200 } else { 409 }
      expect ann.get("{render}/pixels").int_at("pixels.{32 * i}.sum.0") == 4 * 9000
    }

    expect standing_of(render) == "finished {33 * 4}"
  })
}
