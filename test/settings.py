#!/usr/bin/env python3
"""Starts the built server with no owner's token, one that's too short, and a good one."""
import os
import subprocess
import sys
import urllib.request

sys.dont_write_bytecode = True
from harness import Server

others = {name: value for name, value in os.environ.items() if name != "OWNER_TOKEN"}
for token in ({}, {"OWNER_TOKEN": "x" * 15}):
    command = [os.environ["PROGRAM"]]
    ended = subprocess.run(command, env=others | token, capture_output=True, timeout=30)
    assert ended.returncode == 2 and b"OWNER_TOKEN" in ended.stderr, ended
    assert not os.path.exists("data")

with Server():
    assert urllib.request.urlopen(os.environ["URL"].rstrip("/") + "/healthz").status == 200
    assert os.path.isdir("data")
