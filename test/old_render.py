"""The renders in before-behind/, which is the data of the last release that had no `behind`.

To write it again, build commit 41be298 and run this file in an empty folder, with that program's
path in PROGRAM and a free port in PORT.
"""
import pathlib
import sys

sys.dont_write_bytecode = True
from harness import OWNER, Server, call, invite, pack, post_render, tally, work_once

SAVED = pathlib.Path(__file__).resolve().parent / "before-behind"


def half_lit(x, _y, samples):
    """The left half of the picture is dark. On the right, every other sample finds a lamp."""
    return tally(samples, 60000 if x >= 4 else 0, 0)


def shown(render):
    return {part: call(OWNER, "GET", f"{render}/{part}")[part] for part in ("pixels", "areas")}


def write():
    with Server() as server:
        ann, bo = invite("ann"), invite("bo")
        strip = dict(width=8, height=4, budget=2000, min_samples=2, claim_seconds=10)
        renders = {name: post_render(**strip) for name in ("idle", "claimed", "spoiled")}
        renders["ended"] = post_render(**strip, target_noise=25)

        # This leaves 2 samples on the left and 16 on the right, of which Bo sent 8.
        for render in renders.values():
            for token in (ann, ann, ann, bo):
                work_once(token, render, half_lit)

        # Stop once cleanly and once by a kill, so that there's a journal to recover too.
        server.stop()
        server.start()
        claim = call(ann, "POST", renders["claimed"] + "/claims")
        replies = {name: shown(render) for name, render in renders.items()}

    pack(SAVED, {"renders": renders, "claim": claim, "shown": replies})


if __name__ == "__main__":
    write()
