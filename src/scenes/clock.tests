// Background jobs go on when the clock jumps.
import server/scenarios { becomes_true, kill, move_clock, set_disk_fault, start, wait }
import ../main { with_server }
import ./client { invite, is_updating, owner, post_render, reserved_in, take_claim, work_once }
import ./fixtures { many_tiles, plain_order, small_strip }
import ./tracers { smooth }

with scenarios

test "a redrawing and a removal go on when the clock is set back, and a claim expires by the clock" {
  set_time_limit(120s)
  with_server(() => {
    (ann, bo) = (invite("ann"), invite("bo"))
    (redrawn, spoiled) =
      (post_render(many_tiles), post_render(plain_order(32 * 80, 1, 32 * 80 * 4)))
    for _ in 0..80 { _ = work_once(bo, spoiled, smooth) }
    held = post_render(small_strip)
    _ = take_claim(ann, held)

    expect is_updating(owner().patch(redrawn, `{"min_samples": 32}`))
    expect owner().delete("{spoiled}/workers/bo").text_at("workers.0.status") == "removing"
    move_clock(-1h)
    wait(1m)
    expect not is_updating(ann.get(redrawn))
    expect ann.get(spoiled).json_at("workers.0") == `{"name":"bo","samples":0,"status":"removed"}`

    wait(68m)
    expect reserved_in([held]) == [3200]
    wait(2m)
    expect reserved_in([held]) == [0]
  })
}

const twenty_years = 20 * 365 * 24h

test "whenever and however far the clock jumps, a redrawing and a removal end as soon" {
  set_time_limit(120s)
  with_server(() => {
    bo = invite("bo")

    // Each job takes three steps, and the slow disk leaves time for a jump between any two.
    render = post_render(plain_order(32 * 33, 1, 32 * 33 * 4))
    for _ in 0..33 { _ = take_claim(bo, render) }
    set_disk_fault(:slow(100ms))
    move_clock(each(0s, twenty_years))
    expect owner().patch(render, `{"min_samples": 2}`).status() == 200
    expect owner().delete("{render}/workers/bo").status() == 202

    wait(each(0ms, 100ms, 200ms))
    move_clock(each(-1m, -twenty_years))
    if each(false, true) {
      kill()
      start([])
    }

    expect becomes_true(10s, () => {
      shown = owner().get(render)
      not is_updating(shown) and shown.text_at("workers.0.status") == "removed"
    })
  })
}
