#!/usr/bin/env python3
"""Ends the built program in each way, on a real terminal, with work that it can't save. The design
is outside the working folder, since only the built program is held to package.stet's limits."""
import json
import os
import signal
import subprocess
from pathlib import Path

from sessions import Session, program

design = {
    "housing": {"width": 240, "height": 160},
    "input_rpm": 1000,
    "shafts": [],
    "settings": [{"name": "1st"}],
}
theirs = json.dumps(design, indent=4)


def start_unsaved(path):
    """Returns a session that has three new shafts, and whose file has been re-indented."""
    path.write_text(json.dumps(design))
    session = Session(path)
    path.write_text(theirs)
    session.press(b"sss")
    session.wait_for("Not saved")
    return session


def end(session, way):
    """Returns the exit code, or minus the signal that ended the program."""
    if way == "close":
        return session.close()
    if isinstance(way, bytes):
        session.press(way)
    else:
        os.kill(session.child, way)
    return session.wait_for_end()


signals = [signal.SIGHUP, signal.SIGINT, signal.SIGQUIT, signal.SIGTERM]
signals += [signal.SIGUSR1, signal.SIGALRM, signal.SIGXCPU]
ways = [("close", -signal.SIGHUP), (b"q", 1), (b"\x03", 1)] + [(it, -it) for it in signals]

os.mkdir("designs")
os.mkdir("elsewhere")
path = Path("designs/box.json").absolute()
os.chdir("elsewhere")

# A name is taken even by a link that leads nowhere.
os.symlink(Path("missing").absolute(), f"{path}.rescue")
for number, (way, expected) in enumerate(ways, 2):
    code = end(start_unsaved(path), way)
    assert code == expected, (way, code)
    rescued = Path(f"{path}.rescue{number}")
    assert len(json.loads(rescued.read_text())["shafts"]) == 3, way
    subprocess.run([program, rescued, "--table"], check=True, stdout=subprocess.DEVNULL)
    assert path.read_text() == theirs and len(os.listdir(path.parent)) == number + 1, way

assert not os.path.exists("missing")
