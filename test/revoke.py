#!/usr/bin/env python3
"""Revokes a worker with as many open claims as it may have, in one change and from a cold start."""
import sys

sys.dont_write_bytecode = True
from harness import OWNER, Server, call, invite, post_render, result_for, tally

TILES = 256


def noisy_corner(x, y, samples):
    """One noisy corner. The rest is finished, so a change to the tile has to read its totals."""
    return tally(samples, 1000, 60000) if x < 4 and y < 4 else tally(samples, 30500)


def claim_all(token):
    return [call(token, "POST", render + "/claims") for _ in range(TILES)]


def corners(claims):
    return sorted((claim["rect"]["x"], claim["rect"]["y"]) for claim in claims)


with Server() as server:
    ann, bo = invite("ann"), invite("bo")
    render = post_render(width=512, height=512, budget=512**2 * 1000, claim_seconds=86400)
    for claim in claim_all(ann):
        call(ann, "POST", "/results", result_for(claim, noisy_corner))

    held = claim_all(ann)
    assert corners(held) == [(x, y) for x in range(0, 512, 32) for y in range(0, 512, 32)]
    before = call(OWNER, "GET", render)

    server.kill()
    server.start()
    call(OWNER, "DELETE", "/workers/ann")
    server.kill()
    server.start()
    assert call(OWNER, "GET", render) == {**before, "samples_reserved": 0}
    assert corners(claim_all(bo)) == corners(held)
