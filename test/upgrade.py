#!/usr/bin/env python3
"""Goes on with renders from the last release that had no `behind`, which is commit 41be298."""
import sys

sys.dont_write_bytecode = True
import old_data
from harness import (
    OWNER, Server, call, has_removed, invite, is_redrawn, post_render, result_for, tally,
    wait_until, work_once,
)


def half_lit(x, _y, samples):
    """The left half of the picture is dark. On the right, every other sample finds a lamp."""
    return tally(samples, 60000 if x >= 4 else 0, 0)


def shown(render):
    return {part: call(OWNER, "GET", f"{render}/{part}")[part] for part in ("pixels", "areas")}


def areas(render):
    return [(area["status"], area["fewest_samples"]) for area in shown(render)["areas"]]


def write():
    with Server() as server:
        ann, bo = invite("ann"), invite("bo")
        strip = dict(width=8, height=4, budget=2000, min_samples=2, claim_seconds=10)
        renders = {name: post_render(**strip) for name in ("idle", "claimed", "spoiled")}
        renders["ended"] = post_render(**strip, target_noise=25)

        # This leaves 2 samples on the left and 16 on the right, of which Bo sent 8.
        for render in renders.values():
            for token in (ann, ann, ann, bo):
                work_once(token, render, half_lit)

        # Stop once cleanly and once by a kill, so that there's a journal to recover too.
        server.stop()
        server.start()
        claim = call(ann, "POST", renders["claimed"] + "/claims")
        replies = {name: shown(render) for name, render in renders.items()}

    return {"renders": renders, "claim": claim, "shown": replies}


def go_on(old):
    names = "idle", "claimed", "spoiled", "ended"
    idle, claimed, spoiled, ended = (old["renders"][name] for name in names)
    with Server() as server:
        # Nothing is lost, and a tile keeps its areas although today its left half would be behind.
        assert call(OWNER, "GET", "/workers")["workers"] == ["ann", "bo"]
        for name, render in old["renders"].items():
            assert shown(render) == old["shown"][name]
        assert areas(idle) == [("finished", 2), ("noisy", 16)]
        assert call(OWNER, "GET", ended)["status"] == "finished"

        # An old claim expires. That has to come first, since revoking would make it late too.
        wait_until(claimed, lambda render: render["samples_reserved"] == 0)
        call(OWNER, "DELETE", "/workers/ann")
        ann = invite("ann")

        # Such a tile can be claimed from, and the result redraws it.
        assert work_once(ann, idle, half_lit)["seed"] == old["claim"]["seed"] + 1
        assert areas(idle) == [("behind", 2), ("noisy", 32)]

        # The old claim's late result counts.
        assert call(ann, "POST", "/results", result_for(old["claim"], half_lit))["samples"] == 16 * 16
        assert shown(claimed) == shown(idle)

        # Old shares can be removed, even from a render that had ended.
        for render in (spoiled, ended):
            call(OWNER, "DELETE", render + "/workers/bo")
            wait_until(render, has_removed("bo"))
            assert [pixel["count"] for pixel in shown(render)["pixels"]] == ([2] * 4 + [8] * 4) * 4
        assert areas(spoiled) == [("finished", 2), ("noisy", 8)]

        for render in (idle, claimed, spoiled):
            while call(OWNER, "GET", render)["status"] == "rendering":
                work_once(ann, render, half_lit)
            assert areas(render) == [("finished", 16), ("noisy", 109)]
            assert call(OWNER, "GET", render)["samples_counted"] == 2000

        before = shown(idle)
        server.kill()
        server.start()
        assert shown(idle) == before


def change_an_old_order(old):
    ended = old["renders"]["ended"]
    with Server():
        # Only a new minimum or target redraws, and then by today's rules.
        assert not call(OWNER, "PATCH", ended, {"budget": 4000})["updating"]
        assert shown(ended) == old["shown"]["ended"]
        call(OWNER, "PATCH", ended, {"target_noise": 24})
        assert wait_until(ended, is_redrawn)["status"] == "rendering"
        assert areas(ended) == [("behind", 2), ("finished", 16)]
        assert shown(ended)["pixels"] == old["shown"]["ended"]["pixels"]


old_data.run("before-behind", write, go_on, change_an_old_order)
