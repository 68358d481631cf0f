"""Keeps the data that an earlier release wrote, in a folder beside the script that tries it.

To write a script's data again, build the commit that it names. Then run the script with --write in
an empty folder, with that program's path in PROGRAM and a free port in PORT.
"""
import gzip
import json
import pathlib
import shutil
import sys


def run(folder, write, *checks):
    """Gives each check a fresh copy of the data, and the record that `write` returned with it."""
    saved = pathlib.Path(__file__).resolve().parent / folder
    if sys.argv[1:] == ["--write"]:
        return pack(saved, write())
    for check in checks:
        check(unpack(saved))
        shutil.rmtree("data")


def pack(saved, record):
    pathlib.Path("replies.json").write_text(json.dumps(record))
    for file in [pathlib.Path("replies.json"), *pathlib.Path("data").rglob("*")]:
        if file.is_file() and not file.name.endswith("room"):  # Those only reserve disk space.
            packed = saved / f"{file}.gz"
            packed.parent.mkdir(parents=True, exist_ok=True)
            packed.write_bytes(gzip.compress(file.read_bytes(), mtime=0))


def unpack(saved):
    for packed in saved.rglob("*.gz"):
        file = packed.relative_to(saved).with_suffix("")
        file.parent.mkdir(parents=True, exist_ok=True)
        file.write_bytes(gzip.decompress(packed.read_bytes()))
    return json.load(open("replies.json"))
