#!/usr/bin/env python3
"""Goes on with renders that were still short in the last release that kept nothing back for that.

Their data is in before-lacking/. To write it again, build commit 7e3bddf and run this file with
--write in an empty folder, with that program's path in PROGRAM and a free port in PORT.
"""
import pathlib
import sys

sys.dont_write_bytecode = True
from harness import OWNER, Server, all_areas, call, invite, pack, post_render, unpack, wait_for_redraw

SAVED = pathlib.Path(__file__).resolve().parent / "before-lacking"


def work_once(token, render):
    """All is smooth, but the first pixel of each tile keeps just one sample."""
    claim = call(token, "POST", render + "/claims")
    rect = claim["rect"]
    counts = [claim["samples"]] * rect["width"]
    if rect["x"] % 32 == 0:
        counts[0] = 1
    pixels = [{"count": n, "sum": [n] * 3, "squares": [n] * 3} for n in counts]
    call(token, "POST", "/results", {"seed": claim["seed"], "rect": rect, "pixels": pixels})
    return rect["x"], rect["width"], claim["samples"]


def write():
    with Server() as server:
        ann = invite("ann")

        # Each has a tile that lacks 3 samples and an untouched one. Tracing the first whole again
        # would waste 93.
        tight = post_render(width=64, height=1, min_samples=4, budget=256 + 92)
        roomy = post_render(width=64, height=1, min_samples=4, budget=256 + 93)
        for render in (tight, roomy):
            work_once(ann, render)

        # This one's tiles both have samples, and its minimum is then raised.
        raised = post_render(width=64, height=1, min_samples=2, budget=128)
        while call(OWNER, "GET", raised)["status"] == "rendering":
            work_once(ann, raised)
        call(OWNER, "PATCH", raised, {"min_samples": 4, "budget": 256 + 30})
        wait_for_redraw(raised)

        renders = {"tight": tight, "roomy": roomy, "raised": raised}
        areas = {render: all_areas(render) for render in renders.values()}
        server.process.terminate()
        server.process.wait()
    pack(SAVED, {"renders": renders, "areas": areas})


def go_on():
    old = unpack(SAVED)
    tight, roomy, raised = (old["renders"][name] for name in ("tight", "roomy", "raised"))
    with Server() as server:
        for render, areas in old["areas"].items():
            assert all_areas(render) == areas

        bo = invite("bo")
        assert work_once(bo, tight) == (0, 1, 3)
        server.kill()
        server.start()
        assert work_once(bo, roomy) == (0, 32, 3)

        for render in (tight, roomy, raised):
            while (shown := call(OWNER, "GET", render))["status"] == "rendering":
                work_once(bo, render)
            assert shown["status"] == "finished"
            assert shown["samples_counted"] <= shown["order"]["budget"]


write() if sys.argv[1:] == ["--write"] else go_on()
