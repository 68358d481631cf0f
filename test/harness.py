"""Starts the built server in the current folder, and calls it."""
import functools
import http.client
import json
import os
import struct
import subprocess
import time
import zlib

OWNER = "the-owner-token-for-scripts"


class Server:
    def __enter__(self):
        self.start()
        return self

    def __exit__(self, *_):
        self.kill()

    def start(self):
        self.process = subprocess.Popen(
            [os.environ["PROGRAM"]],
            env={**os.environ, "OWNER_TOKEN": OWNER},
            stdout=subprocess.PIPE,
            stderr=open("server.log", "a"),
        )
        assert self.process.stdout.readline(), open("server.log").read()

    def stop(self):
        self.process.terminate()
        assert self.process.wait(timeout=30) == 0

    def kill(self):
        self.process.kill()
        self.process.wait()


def send(token, method, path, body=None):
    """Returns the reply's status, and its JSON, or its bytes if it isn't JSON."""
    connection = http.client.HTTPConnection("127.0.0.1", int(os.environ["PORT"]), timeout=150)
    text = body if body is None or isinstance(body, str) else json.dumps(body)
    headers = {"Authorization": "Bearer " + token, "Content-Type": "application/json"}
    connection.request(method, path, text, headers)
    reply = connection.getresponse()
    contents = reply.read()
    connection.close()
    is_json = "json" in reply.getheader("content-type", "")
    return reply.status, json.loads(contents) if is_json else contents


def call(token, method, path, body=None):
    """Returns the contents of a reply that has to be a success."""
    status, contents = send(token, method, path, body)
    assert status < 300, (method, path, status, contents)
    return contents


def invite(name):
    return call(OWNER, "POST", "/workers", {"name": name})["token"]


def post_render(**order):
    return "/renders/" + call(OWNER, "POST", "/renders", {"scene": "balls", **order})["id"]


def tally(count, first, second=None):
    """The totals of a pixel whose samples are one gray, or two by turns."""
    samples = [first if second is None or i % 2 == 0 else second for i in range(count)]
    return {"count": count, "sum": [sum(samples)] * 3, "squares": [sum(n * n for n in samples)] * 3}


def smooth(_x, _y, samples):
    """A tracer is given a pixel's place in its tile and the claim's samples, and returns a tally."""
    return tally(samples, 9000)


@functools.cache  # Otherwise this, and not the server, would set the pace of a large picture.
def encode_pixels(tracer, left, top, width, height, samples):
    places = [(left + x, top + y) for y in range(height) for x in range(width)]
    return json.dumps([tracer(x, y, samples) for x, y in places])


def result_for(claim, tracer, names_render=False):
    """Returns the JSON of a result."""
    rect = claim["rect"]
    place = rect["x"] % 32, rect["y"] % 32, rect["width"], rect["height"]
    head = {name: claim[name] for name in ["seed", "rect"] + ["render"] * names_render}
    return f'{json.dumps(head)[:-1]}, "pixels": {encode_pixels(tracer, *place, claim["samples"])}}}'


def work_once(token, render, tracer):
    """Takes the next claim and answers it. Returns the claim."""
    claim = call(token, "POST", render + "/claims")
    call(token, "POST", "/results", result_for(claim, tracer))
    return claim


def wait_until(render, is_ready, seconds=30, meanwhile=lambda: time.sleep(0.05)):
    """Returns the render as it's shown when it first `is_ready`."""
    deadline = time.monotonic() + seconds
    while not is_ready(shown := call(OWNER, "GET", render)):
        assert shown["status"] == "rendering" or not shown["updating"]
        assert time.monotonic() < deadline, shown
        meanwhile()
    return shown


def is_redrawn(shown):
    return not shown["updating"]


def has_ended(shown):
    return shown["status"] != "rendering"


def has_removed(name):
    return lambda shown: {"name": name, "samples": 0, "status": "removed"} in shown["workers"]


def standing(shown):
    return shown["status"], shown["samples_counted"]


def all_areas(render):
    areas, page = [], {"next": ""}
    while "next" in page:
        page = call(OWNER, "GET", f"{render}/areas?from={page['next']}")
        areas += page["areas"]
    return areas


def read_png(file):
    """Checks a PNG file's checksums, and returns its rows of red, green and blue bytes."""
    assert file[:8] == b"\x89PNG\r\n\x1a\n"
    chunks, at = {}, 8
    while at < len(file):
        end = at + 8 + int.from_bytes(file[at : at + 4], "big")
        assert zlib.crc32(file[at + 4 : end]) == int.from_bytes(file[end : end + 4], "big")
        chunks[file[at + 4 : at + 8]] = file[at + 8 : end]
        at = end + 4
    width, height = struct.unpack(">II", chunks[b"IHDR"][:8])
    rows, stride = zlib.decompress(chunks[b"IDAT"]), 1 + 3 * width
    assert len(rows) == stride * height
    return [rows[y * stride + 1 : (y + 1) * stride] for y in range(height)]
