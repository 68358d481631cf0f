#!/usr/bin/env python3
"""Puts back a copy of the data while a result is on its way, so that its seed is handed out again."""
import shutil
import sys

sys.dont_write_bytecode = True
from harness import OWNER, Server, call, invite, post_render, result_for, send, smooth, standing


def standings():
    return [standing(call(OWNER, "GET", render)) for render in (red, blue)]


def put_back(server):
    server.stop()
    shutil.rmtree("data")
    shutil.copytree("copy", "data")
    server.start()


with Server() as server:
    ann = invite("ann")
    red, blue = (post_render(scene=scene, width=8, height=4, budget=512) for scene in ("red", "blue"))
    server.stop()
    shutil.copytree("data", "copy")
    server.start()
    for_red = call(ann, "POST", red + "/claims")

    for names_render in (True, False):
        put_back(server)
        for_blue = call(ann, "POST", blue + "/claims")
        assert for_blue["seed"] == for_red["seed"]

        stray = result_for(for_red, smooth, names_render=True)
        status, refusal = send(ann, "POST", "/results", stray)
        assert standings() == [("rendering", 0)] * 2
        assert (status, refusal["error"]) == (409, "wrong_render")
        assert ["/renders/" + claim["render"] for claim in (for_red, for_blue)] == [red, blue]

        call(ann, "POST", "/results", result_for(for_blue, smooth, names_render))
        assert standings() == [("rendering", 0), ("finished", 512)]
