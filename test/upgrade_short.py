#!/usr/bin/env python3
"""Goes on with renders that were still short in the last release that kept nothing back for that.

That is commit 7e3bddf.
"""
import sys

sys.dont_write_bytecode = True
import old_data
from harness import (
    OWNER, Server, all_areas, call, invite, is_redrawn, post_render, tally, wait_until,
    work_once,
)


def with_bad_pixel(x, _y, samples):
    """All is smooth, but the first pixel of each tile keeps just one sample."""
    return tally(1 if x == 0 else samples, 1)


def asked_for(claim):
    return claim["rect"]["x"], claim["rect"]["width"], claim["samples"]


def write():
    with Server() as server:
        ann = invite("ann")

        # Each has a tile that lacks 3 samples and an untouched one. Tracing the first whole again
        # would waste 93.
        tight = post_render(width=64, height=1, min_samples=4, budget=256 + 92)
        roomy = post_render(width=64, height=1, min_samples=4, budget=256 + 93)
        for render in (tight, roomy):
            work_once(ann, render, with_bad_pixel)

        # This one's tiles both have samples, and its minimum is then raised.
        raised = post_render(width=64, height=1, min_samples=2, budget=128)
        while call(OWNER, "GET", raised)["status"] == "rendering":
            work_once(ann, raised, with_bad_pixel)
        call(OWNER, "PATCH", raised, {"min_samples": 4, "budget": 256 + 30})
        wait_until(raised, is_redrawn)

        renders = {"tight": tight, "roomy": roomy, "raised": raised}
        areas = {render: all_areas(render) for render in renders.values()}
        server.stop()
    return {"renders": renders, "areas": areas}


def go_on(old):
    tight, roomy, raised = (old["renders"][name] for name in ("tight", "roomy", "raised"))
    with Server() as server:
        for render, areas in old["areas"].items():
            assert all_areas(render) == areas

        bo = invite("bo")
        assert asked_for(work_once(bo, tight, with_bad_pixel)) == (0, 1, 3)
        server.kill()
        server.start()
        assert asked_for(work_once(bo, roomy, with_bad_pixel)) == (0, 32, 3)

        for render in (tight, roomy, raised):
            while (shown := call(OWNER, "GET", render))["status"] == "rendering":
                work_once(bo, render, with_bad_pixel)
            assert shown["status"] == "finished"
            assert shown["samples_counted"] <= shown["order"]["budget"]


old_data.run("before-lacking", write, go_on)
