#!/usr/bin/env python3
"""Fills the largest picture, reads it, restarts, redraws it and removes its worker, and times each.

Run it in an empty folder, with the built program's path in PROGRAM and a free port in PORT.
"""
import os
import sys
import time
from concurrent.futures import ThreadPoolExecutor

sys.dont_write_bytecode = True
sys.path.insert(0, os.path.join(os.path.dirname(os.path.abspath(__file__)), "..", "test"))
from harness import (
    OWNER, Server, call, has_removed, invite, is_redrawn, post_render, read_png, tally,
    wait_until, work_once,
)

SIDE = 4096


def checkered(x, y, samples):
    """Noise in a checkerboard of the smallest areas, so that every tile is fully divided."""
    return tally(samples, 1000, 60000) if (x // 4 + y // 4) % 2 else tally(samples, 30500)


def timed(name, step):
    began = time.monotonic()
    outcome = step()
    print(f"{name}: {time.monotonic() - began:.1f} s", flush=True)
    return outcome


def work(_):
    work_once(ann, render, checkered)


def redraw():
    """Keeps writing meanwhile, since it's writes that wait for a step of the redrawing."""
    waits = []

    def change(order):
        began = time.monotonic()
        call(OWNER, "PATCH", render, order)
        waits.append(time.monotonic() - began)

    change({"target_noise": 1, "min_samples": 8})
    wait_until(render, is_redrawn, 120, lambda: change({"claim_seconds": 10 + len(waits)}))
    print(f"longest wait while redrawing: {max(waits):.2f} s")
    assert max(waits) < 1


def remove():
    call(OWNER, "DELETE", render + "/workers/ann")
    wait_until(render, has_removed("ann"), 120)


with Server() as server, ThreadPoolExecutor(8) as pool:
    ann = invite("ann")
    render = timed("post", lambda: post_render(width=SIDE, height=SIDE, budget=SIDE**2 * 16))
    timed("fill", lambda: list(pool.map(work, range((SIDE // 32) ** 2))))
    assert call(ann, "GET", render)["status"] == "out_of_budget"

    picture = timed("picture", lambda: call(ann, "GET", render + "/picture.png"))
    assert set(read_png(picture)) == {bytes([174]) * 3 * SIDE}
    read_png(timed("noise map", lambda: call(ann, "GET", render + "/noise.png")))
    timed("pixels", lambda: call(ann, "GET", render + "/pixels?x=1&y=1&width=256&height=256"))
    assert timed("areas", lambda: call(ann, "GET", render + "/areas"))["next"]

    server.kill()
    timed("restart", server.start)
    timed("redraw", redraw)
    timed("removal", remove)
    assert call(OWNER, "GET", render)["samples_counted"] == 0
    assert set(read_png(call(OWNER, "GET", render + "/picture.png"))) == {bytes(3 * SIDE)}
