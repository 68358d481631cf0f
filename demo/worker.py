#!/usr/bin/env python3
"""A small worker to start from. It traces one built-in scene, whatever the render's is called.

    TOKEN=... python3 demo/worker.py [--stay] http://127.0.0.1:8080/renders/ID
"""
import argparse
import http.client
import json
import math
import os
import random
import sys
import time
import urllib.error
import urllib.parse
import urllib.request

# Each ball is a center, a radius, a color and whether it's a mirror. The first is the ground.
BALLS = [
    ((0, -1000, 0), 1000, (0.7, 0.7, 0.65), False),
    ((-1.5, 0.7, 5.2), 0.7, (0.85, 0.2, 0.15), False),
    ((0.1, 1.0, 6.2), 1.0, (0.9, 0.9, 0.9), True),
    ((1.4, 0.5, 4.6), 0.5, (0.15, 0.35, 0.85), False),
]


def dot(a, b):
    return a[0] * b[0] + a[1] * b[1] + a[2] * b[2]


def along(start, direction, distance):
    return [s + d * distance for s, d in zip(start, direction)]


def unit(v):
    return along((0, 0, 0), v, 1 / math.sqrt(dot(v, v)))


def nearest(start, direction):
    found, closest = None, math.inf
    for ball in BALLS:
        offset = along(start, ball[0], -1)
        half = dot(offset, direction)
        square = half * half - dot(offset, offset) + ball[1] ** 2
        if square > 0 and 1e-4 < (distance := -half - math.sqrt(square)) < closest:
            found, closest = ball, distance
    return found, closest


def trace(rng, across, up):
    """Follows one ray through the screen, and returns its light, where 1 is white."""
    start, direction, tint = (0, 1.3, 0), unit((across, up - 0.09, 1)), (1, 1, 1)
    for _ in range(6):
        ball, distance = nearest(start, direction)
        if ball is None:
            sky = along((1, 0.95, 0.9), (-0.55, -0.3, 0.1), max(direction[1], 0) ** 0.5)
            return [t * s for t, s in zip(tint, sky)]
        center, _, color, is_mirror = ball
        start = along(start, direction, distance)
        normal = unit(along(start, center, -1))
        tint = [t * c for t, c in zip(tint, color)]
        if is_mirror:
            direction = along(direction, normal, -2 * dot(direction, normal))
        else:
            direction = unit(along(normal, unit([rng.gauss(0, 1) for _ in range(3)]), 1))
    return (0, 0, 0)


def tally(claim, x, y):
    rng = random.Random(f"{claim['seed']} {x} {y}")
    width, height = claim["picture_width"], claim["picture_height"]
    sums, squares = [0, 0, 0], [0, 0, 0]
    for _ in range(claim["samples"]):
        across = (x + rng.random() - width / 2) / width
        up = (height / 2 - y - rng.random()) / width
        for channel, light in enumerate(trace(rng, across, up)):
            sample = min(round(light * claim["white"]), 65535)
            sums[channel] += sample
            squares[channel] += sample * sample
    return {"count": claim["samples"], "sum": sums, "squares": squares}


def post_once(request):
    try:
        reply = urllib.request.urlopen(request, timeout=60)
    except urllib.error.HTTPError as refusal:
        if refusal.code >= 500 or refusal.code == 429:
            raise
        reply = refusal

    with reply:
        has_known_end = reply.length is not None or reply.chunked
        contents = reply.read()
    try:
        return json.loads(contents)
    except ValueError:
        if has_known_end:
            raise
        raise http.client.IncompleteRead(contents)  # Nothing else shows that it was cut off.


def post(url, body):
    """Returns the reply's JSON. It keeps trying while the server is down, busy or cut off."""
    headers = {
        "Authorization": "Bearer " + os.environ["TOKEN"],
        "Content-Type": "application/json",
    }
    while True:
        try:
            return post_once(urllib.request.Request(url, body.encode(), headers))
        except (OSError, http.client.IncompleteRead, http.client.BadStatusLine) as failure:
            print(failure, file=sys.stderr)
        time.sleep(5)


def main(render, stay):
    while True:
        claim = post(render + "/claims", "")
        if claim.get("error") == "wait":
            time.sleep(1)
            continue
        if claim.get("error") in ("finished", "out_of_budget"):
            if not stay:
                return print(claim["message"])
            time.sleep(5)
            continue
        if "error" in claim:
            sys.exit(claim["message"])

        rect = claim["rect"]
        pixels = [
            tally(claim, rect["x"] + across, rect["y"] + down)
            for down in range(rect["height"])
            for across in range(rect["width"])
        ]
        result = json.dumps(
            {"seed": claim["seed"], "render": claim["render"], "rect": rect, "pixels": pixels}
        )
        receipt = post(urllib.parse.urljoin(render, "/results"), result)

        # A repeat gets seed_used if the first try was counted and only its reply was lost.
        if receipt.get("error") not in (None, "seed_used"):
            sys.exit(receipt["message"])


if __name__ == "__main__":
    parser = argparse.ArgumentParser()
    parser.add_argument("render", help="the render's URL")
    parser.add_argument(
        "--stay",
        action="store_true",
        help="when it's finished or out of budget, ask again every five seconds instead of quitting",
    )
    options = parser.parse_args()
    main(options.render, options.stay)
