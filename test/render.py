#!/usr/bin/env python3
"""Runs the built server with the demo's workers, and then with the largest requests."""
import json
import os
import subprocess
import sys
import time

sys.dont_write_bytecode = True
from harness import (
    OWNER, Server, all_areas, call, has_ended, has_removed, invite, is_redrawn, post_render,
    read_png, result_for, standing, tally, wait_until,
)

WORKER = os.path.join(os.path.dirname(os.path.abspath(__file__)), "..", "demo", "worker.py")


def start_worker(render, token, *options):
    command = [sys.executable, WORKER, *options, os.environ["URL"].rstrip("/") + render]
    return subprocess.Popen(command, env={**os.environ, "TOKEN": token})


def run_workers(render, tokens):
    workers = [start_worker(render, token) for token in tokens]
    try:
        assert all(worker.wait(timeout=100) == 0 for worker in workers)
    finally:
        for worker in workers:
            worker.kill()


def counts(render):
    return [pixel["count"] for pixel in call(OWNER, "GET", render + "/pixels")["pixels"]]


def a_real_render(server, ann, bo):
    budget = 64 * 40 * 24
    render = post_render(width=64, height=40, budget=budget, min_samples=8)
    run_workers(render, [ann, bo])
    before = counts(render)
    assert budget - 1024 < sum(before) <= budget

    # The top row is plain sky, which only gets more than its minimum if it falls behind its tile,
    # and is then doubled. The bottom row is lit by random bounces.
    for left in (0, 32):
        average = sum(before[64 * y + left + x] for y in range(32) for x in range(32)) / 1024
        sky = max(before[left : left + 32])
        assert sky == 8 or 8 < average / 4 and 8 < sky < average / 2
    assert min(before[-64:]) >= 16

    server.kill()
    server.start()
    assert counts(render) == before

    busiest = max(call(OWNER, "GET", render)["workers"], key=lambda worker: worker["samples"])
    call(OWNER, "DELETE", f"{render}/workers/{busiest['name']}")
    wait_until(render, has_removed(busiest["name"]))
    assert sum(counts(render)) == sum(before) - busiest["samples"]

    run_workers(render, [invite("cy")])
    assert min(counts(render)) >= 8


def a_worker_that_stays(ann):
    render = post_render(width=4, height=4, budget=16 * 16)
    worker = start_worker(render, ann, "--stay")
    try:
        assert standing(wait_until(render, has_ended, 60)) == ("out_of_budget", 16 * 16)
        time.sleep(1)  # so that the worker has been told
        call(OWNER, "PATCH", render, {"budget": 16 * 64, "min_samples": 32, "target_noise": 255})
        assert standing(wait_until(render, has_ended, 60)) == ("finished", 16 * 32)
        time.sleep(1)
        call(OWNER, "PATCH", render, {"target_noise": 0})
        assert standing(wait_until(render, has_ended, 60)) == ("out_of_budget", 16 * 64)
        assert worker.poll() is None
    finally:
        worker.kill()


def brightest(_x, _y, samples):
    return tally(samples, 65535)


def the_largest_requests(server, ann):
    render = post_render(width=4096, height=4096, budget=4096**2 * 10**6, min_samples=10**6)
    for _ in range(2):
        result = json.loads(result_for(call(ann, "POST", render + "/claims"), brightest))
        assert call(ann, "POST", "/results", json.dumps(result, indent=4))["samples"] == 1024**2

    pixels = call(ann, "GET", render + "/pixels?width=256&height=256")["pixels"]
    assert len(pixels) == 65536 and pixels[0]["squares"] == [2048 * 65535**2] * 3
    rows = read_png(call(ann, "GET", render + "/picture.png"))
    assert rows[31] == b"\xff" * 96 + bytes(3 * 4096 - 96) and rows[32] == bytes(3 * 4096)
    assert len(read_png(call(ann, "GET", render + "/noise.png"))) == 4096

    assert call(OWNER, "PATCH", render, {"min_samples": 2048})["updating"]
    server.kill()
    server.start()
    assert wait_until(render, is_redrawn, 120)["order"]["min_samples"] == 2048
    assert [area["status"] for area in all_areas(render)] == ["finished"] + ["short"] * 16383


with Server() as server:
    ann, bo = invite("ann"), invite("bo")
    a_real_render(server, ann, bo)
    a_worker_that_stays(ann)
    the_largest_requests(server, ann)
    server.stop()
