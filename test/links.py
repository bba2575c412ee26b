#!/usr/bin/env python3
"""Has the built program save and rescue a design that's behind a real link."""
import json
import os
import shutil
import time
from pathlib import Path

from sessions import Session

example = Path(__file__).resolve().parent.parent / "examples/three-speed.json"


def shafts_in(path):
    return len(json.loads(path.read_text())["shafts"])


def wait_for_shafts(path, count):
    deadline = time.monotonic() + 60
    while shafts_in(path) != count:
        assert time.monotonic() < deadline, path
        time.sleep(0.05)


# A save follows a symbolic link, and a rescue file goes beside the link.
os.mkdir("designs")
os.mkdir("links")
design, link = Path("designs/box.json").absolute(), Path("links/link.json")
shutil.copyfile(example, design)
link.symlink_to(design)
session = Session(link)
session.press(b"s")
wait_for_shafts(design, 4)
assert link.is_symlink()

theirs = json.dumps(json.loads(design.read_text()), indent=8)
design.write_text(theirs)
session.press(b"sq")
assert session.wait_for_end() == 1
assert design.read_text() == theirs and link.is_symlink()
assert shafts_in(Path("links/link.json.rescue")) == 5 and os.listdir("designs") == ["box.json"]

# A save splits a hard link.
first, second = Path("first.json"), Path("second.json")
shutil.copyfile(example, first)
os.link(first, second)
session = Session(first)
session.press(b"sq")
assert session.wait_for_end() == 0
assert (shafts_in(first), shafts_in(second)) == (4, 3)
