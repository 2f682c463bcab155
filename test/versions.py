#!/usr/bin/env python3
"""Presses v in the built program, $PROGRAM, on a real disk and outside its working folder."""
import fcntl
import os
import pty
import struct
import subprocess
import termios
import threading
from pathlib import Path


def run(name, keys):
    """The keys have to end by quitting."""
    keyboard, terminal = pty.openpty()
    fcntl.ioctl(terminal, termios.TIOCSWINSZ, struct.pack("4H", 24, 80, 0, 0))
    program = subprocess.Popen(
        [os.environ["PROGRAM"], name], stdin=terminal, stdout=terminal, cwd="bench"
    )
    os.close(terminal)
    watchdog = threading.Timer(50, program.kill)
    watchdog.daemon = True
    watchdog.start()

    output = b""
    while b"Sight line" not in output:
        output += os.read(keyboard, 65536)

    os.write(keyboard, keys.encode())
    try:
        while chunk := os.read(keyboard, 65536):
            output += chunk
    except OSError:
        pass  # This is how Linux says that the program has closed the terminal.

    assert program.wait() == 0, output[-500:]


def sheets():
    return {path.name: path.read_bytes() for path in Path("jobs").iterdir()}


os.mkdir("bench")
os.mkdir("jobs")

# A version goes beside its sheet, and is what s saves.
run("../jobs/stool.svg", "s460vq")
run(os.path.abspath("jobs/tall.svg"), "460svq")
saved = sheets()
assert sorted(saved) == ["stool-v2.svg", "stool.svg", "tall-v2.svg", "tall.svg"], sorted(saved)
assert saved["stool.svg"] != saved["stool-v2.svg"] == saved["tall.svg"] == saved["tall-v2.svg"]
assert os.listdir("bench") == []

# A link with the next version's name mustn't lead the save back to the old sheet.
os.symlink("stool-v2.svg", "jobs/stool-v3.svg")
run("../jobs/stool-v2.svg", "470vqd")
assert sheets() == saved | {"stool-v3.svg": saved["stool-v2.svg"]}

# The longest name that the disk takes has no next version, and a failed save leaves nothing behind.
longest = "a" * (os.pathconf("jobs", "PC_NAME_MAX") - 4) + ".svg"
before = sheets()
run("../jobs/" + longest, "460vsq")
assert sheets() == before | {longest: saved["tall.svg"]}

# Nor may the open name be a link to the next version, whether or not that's there yet.
os.mkdir("links")
Path("links/a-v2.svg").write_bytes(saved["stool.svg"])
os.symlink(os.path.abspath("links/a-v2.svg"), "links/a.svg")
os.symlink("b-v2.svg", "links/b.svg")
run("../links/a.svg", "v460vqd")
run("../links/b.svg", "v460vqd")
assert Path("links/a.svg").read_bytes() == saved["stool.svg"]
assert sorted(os.listdir("links")) == ["a-v2.svg", "a.svg", "b.svg"]

# s goes through a link to another folder, and v stays beside the link.
os.symlink("../jobs/tall.svg", "links/c.svg")
run("../links/c.svg", "450s460vq")
assert Path("jobs/tall.svg").read_bytes() == saved["stool.svg"]
assert Path("links/c-v2.svg").read_bytes() == saved["tall.svg"]
