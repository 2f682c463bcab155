#!/usr/bin/env python3
"""Presses v in the built program, $PROGRAM, on a real disk and outside its working folder."""
import os
from pathlib import Path

import terminal_driver


def run(name, keys):
    terminal_driver.run(name, keys, folder="bench")


def sheets():
    return {path.name: path.read_bytes() for path in Path("jobs").iterdir()}


os.mkdir("bench")
os.mkdir("jobs")

# A version goes beside its sheet, and is what s saves.
run("../jobs/stool.svg", "s460vq")
run(os.path.abspath("jobs/tall.svg"), "460svq")
saved = sheets()
assert sorted(saved) == ["stool-v2.svg", "stool.svg", "tall-v2.svg", "tall.svg"], sorted(saved)
assert saved["stool.svg"] != saved["stool-v2.svg"] == saved["tall.svg"] == saved["tall-v2.svg"]
assert os.listdir("bench") == []

# A link with the next version's name mustn't lead the save back to the old sheet.
os.symlink("stool-v2.svg", "jobs/stool-v3.svg")
run("../jobs/stool-v2.svg", "470vqd")
assert sheets() == saved | {"stool-v3.svg": saved["stool-v2.svg"]}

# The longest name that the disk takes has no next version, and a failed save leaves nothing behind.
longest = "a" * (os.pathconf("jobs", "PC_NAME_MAX") - 4) + ".svg"
before = sheets()
run("../jobs/" + longest, "460vsq")
assert sheets() == before | {longest: saved["tall.svg"]}

# Nor may the open name be a link to the next version, whether or not that's there yet.
os.mkdir("links")
Path("links/a-v2.svg").write_bytes(saved["stool.svg"])
os.symlink(os.path.abspath("links/a-v2.svg"), "links/a.svg")
os.symlink("b-v2.svg", "links/b.svg")
run("../links/a.svg", "v460vqd")
run("../links/b.svg", "v460vqd")
assert Path("links/a.svg").read_bytes() == saved["stool.svg"]
assert sorted(os.listdir("links")) == ["a-v2.svg", "a.svg", "b.svg"]

# s goes through a link to another folder, and v stays beside the link.
os.symlink("../jobs/tall.svg", "links/c.svg")
run("../links/c.svg", "450s460vq")
assert Path("jobs/tall.svg").read_bytes() == saved["stool.svg"]
assert Path("links/c-v2.svg").read_bytes() == saved["tall.svg"]
