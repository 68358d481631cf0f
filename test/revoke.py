#!/usr/bin/env python3
"""Revokes a worker with as many open claims as it may have, in one change and from a cold start."""
import sys

sys.dont_write_bytecode = True
from harness import OWNER, Server, call, invite, post_render

TILES = 256


def pixel(x, y):
    """One noisy corner. The rest is finished, so a change to the tile has to read its totals."""
    low, high = (1000, 60000) if x < 4 and y < 4 else (30500, 30500)
    return {"count": 16, "sum": [8 * (low + high)] * 3, "squares": [8 * (low**2 + high**2)] * 3}


def claim_all(token):
    return [call(token, "POST", render + "/claims") for _ in range(TILES)]


def corners(claims):
    return sorted((claim["rect"]["x"], claim["rect"]["y"]) for claim in claims)


with Server() as server:
    ann, bo = invite("ann"), invite("bo")
    render = post_render(width=512, height=512, budget=512**2 * 1000, claim_seconds=86400)
    pixels = [pixel(x, y) for y in range(32) for x in range(32)]
    for claim in claim_all(ann):
        call(ann, "POST", "/results", {"seed": claim["seed"], "rect": claim["rect"], "pixels": pixels})

    held = claim_all(ann)
    assert corners(held) == [(x, y) for x in range(0, 512, 32) for y in range(0, 512, 32)]
    before = call(OWNER, "GET", render)

    server.kill()
    server.start()
    call(OWNER, "DELETE", "/workers/ann")
    server.kill()
    server.start()
    assert call(OWNER, "GET", render) == {**before, "samples_reserved": 0}
    assert corners(claim_all(bo)) == corners(held)
