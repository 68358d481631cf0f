#!/usr/bin/env python3
"""Finishes the largest picture, raises its minimum, kills the server, and changes the order back.

Run it in an empty folder, with the built program's path in PROGRAM and a free port in PORT.
"""
import os
import sys
import time
from concurrent.futures import ThreadPoolExecutor

sys.dont_write_bytecode = True
sys.path.insert(0, os.path.join(os.path.dirname(os.path.abspath(__file__)), "..", "test"))
from harness import (
    OWNER, Server, all_areas, call, invite, is_redrawn, post_render, smooth, wait_until,
    work_once,
)

SIDE, TILES = 4096, 16384


def work(render):
    """Claims and answers a tile, and returns how long that took."""
    began = time.monotonic()
    work_once(ann, render, smooth)
    return time.monotonic() - began


def statuses(render):
    return [area["status"] for area in all_areas(render)]


with Server() as server, ThreadPoolExecutor(8) as pool:
    ann = invite("ann")
    render, other = (post_render(width=SIDE, height=SIDE, budget=SIDE**2 * 64) for _ in range(2))
    list(pool.map(work, [render] * TILES))
    finished = call(OWNER, "GET", render)
    assert finished["status"] == "finished" and finished["samples_counted"] == 268_435_456

    call(OWNER, "PATCH", render, {"min_samples": 32})
    server.kill()
    server.start()
    began, waits = time.monotonic(), []
    shown = wait_until(render, is_redrawn, 120, lambda: waits.append(work(other)))
    print(f"redraw: {time.monotonic() - began:.1f} s")
    print(f"{len(waits)} results meanwhile, of which the slowest took {max(waits):.2f} s")
    assert max(waits) < 1
    raised = {**finished["order"], "min_samples": 32}
    assert shown == {**finished, "order": raised, "status": "rendering"}
    assert statuses(render) == ["short"] * TILES

    for minimum in (64, 16):
        call(OWNER, "PATCH", render, {"min_samples": minimum})
    assert wait_until(render, is_redrawn, 120) == finished
    assert statuses(render) == ["finished"] * TILES
