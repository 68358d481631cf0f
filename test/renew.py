#!/usr/bin/env python3
"""Renews as many of the largest claims as a worker may have, both open and late, across kills."""
import sys
from concurrent.futures import ThreadPoolExecutor

sys.dont_write_bytecode = True
from harness import OWNER, Server, call, invite, post_render

CLAIMS, SAMPLES = 256, 1024 * 1024


def renew_all(token, claims):
    renewed = list(pool.map(lambda c: call(token, "POST", f"/claims/{c['seed']}/renew"), claims))
    for was, now in zip(claims, renewed):
        assert now == {**was, "expires": now["expires"]} and now["expires"] > was["expires"]
    server.kill()
    server.start()
    return renewed


with Server() as server, ThreadPoolExecutor(8) as pool:
    ann, bo = invite("ann"), invite("bo")
    render = post_render(width=4096, height=4096, budget=4096**2 * 10**6, min_samples=10**6)
    claims = [call(ann, "POST", render + "/claims") for _ in range(CLAIMS)]
    before = call(OWNER, "PATCH", render, {"claim_seconds": 3600})
    claims = renew_all(ann, claims)
    assert call(OWNER, "GET", render) == before

    call(OWNER, "DELETE", "/workers/ann")
    before = call(OWNER, "PATCH", render, {"claim_seconds": 86400})
    renew_all(invite("ann"), claims)
    assert call(OWNER, "GET", render) == {**before, "samples_reserved": CLAIMS * SAMPLES}
    assert call(bo, "POST", render + "/claims")["rect"] not in [claim["rect"] for claim in claims]
