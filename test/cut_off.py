#!/usr/bin/env python3
"""Cuts off the replies that the demo worker gets."""
import contextlib
import http.server
import io
import json
import os
import subprocess
import sys
import threading
from concurrent.futures import ThreadPoolExecutor
from unittest import mock

sys.dont_write_bytecode = True
from harness import OWNER, Server, call, invite, post_render, send

DEMO = os.path.join(os.path.dirname(os.path.abspath(__file__)), "..", "demo")
sys.path.insert(0, DEMO)
import worker


def serve(respond):
    """Starts a server that answers each POST with the bytes of `respond`, and then hangs up."""

    class Handler(http.server.BaseHTTPRequestHandler):
        def do_POST(self):
            body = self.rfile.read(int(self.headers["Content-Length"])).decode()
            self.wfile.write(respond(self.path, body))

    server = http.server.HTTPServer(("127.0.0.1", 0), Handler)
    threading.Thread(target=server.serve_forever, daemon=True).start()
    return f"http://127.0.0.1:{server.server_port}"


def with_length(status, body):
    return b"HTTP/1.1 %d Any\r\nContent-Length: %d\r\n\r\n%s" % (status, len(body), body)


def in_chunks(status, body):
    head = b"HTTP/1.1 %d Any\r\nTransfer-Encoding: chunked\r\n\r\n" % status
    return head + b"%x\r\n%s\r\n0\r\n\r\n" % (len(body), body)


def until_closed(status, body):
    return b"HTTP/1.1 %d Any\r\nConnection: close\r\n\r\n%s" % (status, body)


def a_cut_anywhere_is_tried_again():
    """A proxy may frame a reply in any of these ways. The worker has to end up with all of it."""
    contents, replies = {"message": "caf\u00e9"}, []
    body = json.dumps(contents, ensure_ascii=False).encode()
    url = serve(lambda _path, _body: replies.pop(0))
    os.environ["TOKEN"] = "any"
    with mock.patch("time.sleep"), contextlib.redirect_stderr(io.StringIO()):
        for frame in (with_length, in_chunks, until_closed):
            for status in (200, 409):
                whole = frame(status, body)
                for size in range(len(whole)):
                    replies[:] = [whole[:size], whole]
                    assert worker.post(url, "") == contents, whole[:size]


def the_first_reply_is_cut_off(route):
    token = invite(route)
    render = post_render(width=40, height=4, min_samples=4, budget=640, claim_seconds=10)
    cut, named = [], set()

    def relay(path, body):
        if path == "/results":
            named.add("/renders/" + json.loads(body)["render"])
        status, contents = send(token, "POST", path, body)
        reply = with_length(status, json.dumps(contents).encode())
        if path.endswith(route) and not cut:
            cut.append(path)
            return reply[:-5]
        return reply

    command = [sys.executable, os.path.join(DEMO, "worker.py"), serve(relay) + render]
    subprocess.run(command, env={**os.environ, "TOKEN": token}, timeout=60, check=True)
    assert cut and named == {render}
    assert call(OWNER, "GET", render)["samples_counted"] == 640


a_cut_anywhere_is_tried_again()
with Server(), ThreadPoolExecutor() as pool:
    list(pool.map(the_first_reply_is_cut_off, ["results", "claims"]))
