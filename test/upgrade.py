#!/usr/bin/env python3
"""Starts the built server on data from the release before `behind`, and goes on with its renders."""
import shutil
import sys

sys.dont_write_bytecode = True
from harness import (
    OWNER, Server, call, has_removed, invite, is_redrawn, result_for, unpack, wait_until,
    work_once,
)
from old_render import SAVED, half_lit, shown


def areas(render):
    return [(area["status"], area["fewest_samples"]) for area in shown(render)["areas"]]


old = unpack(SAVED)
idle, claimed, spoiled, ended = (old["renders"][n] for n in ("idle", "claimed", "spoiled", "ended"))

with Server() as server:
    # Nothing is lost, and a tile keeps its areas although today its left half would be behind.
    assert call(OWNER, "GET", "/workers")["workers"] == ["ann", "bo"]
    for name, render in old["renders"].items():
        assert shown(render) == old["shown"][name]
    assert areas(idle) == [("finished", 2), ("noisy", 16)]
    assert call(OWNER, "GET", ended)["status"] == "finished"

    # An old claim expires. That has to come first, since revoking would make it late too.
    wait_until(claimed, lambda render: render["samples_reserved"] == 0)
    call(OWNER, "DELETE", "/workers/ann")
    ann = invite("ann")

    # Such a tile can be claimed from, and the result redraws it.
    assert work_once(ann, idle, half_lit)["seed"] == old["claim"]["seed"] + 1
    assert areas(idle) == [("behind", 2), ("noisy", 32)]

    # The old claim's late result counts.
    assert call(ann, "POST", "/results", result_for(old["claim"], half_lit))["samples"] == 16 * 16
    assert shown(claimed) == shown(idle)

    # Old shares can be removed, even from a render that had ended.
    for render in (spoiled, ended):
        call(OWNER, "DELETE", render + "/workers/bo")
        wait_until(render, has_removed("bo"))
        assert [pixel["count"] for pixel in shown(render)["pixels"]] == ([2] * 4 + [8] * 4) * 4
    assert areas(spoiled) == [("finished", 2), ("noisy", 8)]

    for render in (idle, claimed, spoiled):
        while call(OWNER, "GET", render)["status"] == "rendering":
            work_once(ann, render, half_lit)
        assert areas(render) == [("finished", 16), ("noisy", 109)]
        assert call(OWNER, "GET", render)["samples_counted"] == 2000

    before = shown(idle)
    server.kill()
    server.start()
    assert shown(idle) == before

# The same data again, as it was written.
shutil.rmtree("data")
unpack(SAVED)
with Server():
    # An old order can be changed. Only a new minimum or target redraws, and then by today's rules.
    assert not call(OWNER, "PATCH", ended, {"budget": 4000})["updating"]
    assert shown(ended) == old["shown"]["ended"]
    call(OWNER, "PATCH", ended, {"target_noise": 24})
    assert wait_until(ended, is_redrawn)["status"] == "rendering"
    assert areas(ended) == [("behind", 2), ("finished", 16)]
    assert shown(ended)["pixels"] == old["shown"]["ended"]["pixels"]
