#!/usr/bin/env python3
"""Ends the built program in each way, on a real terminal, with work that it can't save. The design
is outside the working folder, since only the built program is held to package.stet's limits."""
import json
import os
import pty
import select
import signal
import subprocess
import termios
from pathlib import Path

program = os.environ["PROGRAM"]
design = {
    "housing": {"width": 240, "height": 160},
    "input_rpm": 1000,
    "shafts": [],
    "settings": [{"name": "1st"}],
}
theirs = json.dumps(design, indent=4)


def wait_for(terminal, text):
    seen = b""
    while text.encode() not in seen:
        assert select.select([terminal], [], [], 60)[0], (text, seen.decode(errors="replace"))
        seen += os.read(terminal, 65536)


def start_unsaved(path):
    """Returns a session that has three new shafts, and whose file has been re-indented."""
    path.write_text(json.dumps(design))
    child, terminal = pty.fork()
    if child == 0:
        termios.tcsetwinsize(0, (24, 80))
        for number in signal.SIGHUP, signal.SIGINT, signal.SIGQUIT:
            signal.signal(number, signal.SIG_DFL)  # The script may have been started ignoring it.
        os.execl(program, "geartrain", str(path))

    wait_for(terminal, "q quit")
    path.write_text(theirs)
    os.write(terminal, b"sss")
    wait_for(terminal, "Not saved")
    return child, terminal


def end(child, terminal, way):
    """Returns the exit code, or minus the signal that ended the program."""
    if isinstance(way, bytes):
        os.write(terminal, way)
    elif way != "close":
        os.kill(child, way)
    try:
        while way != "close" and os.read(terminal, 65536):
            pass
    except OSError:
        pass  # Linux reports the end of a terminal's output as an error.
    os.close(terminal)
    return os.waitstatus_to_exitcode(os.waitpid(child, 0)[1])


signals = [signal.SIGHUP, signal.SIGINT, signal.SIGQUIT, signal.SIGTERM]
signals += [signal.SIGUSR1, signal.SIGALRM, signal.SIGXCPU]
ways = [("close", -signal.SIGHUP), (b"q", 1), (b"\x03", 1)] + [(it, -it) for it in signals]

os.mkdir("designs")
os.mkdir("elsewhere")
path = Path("designs/box.json").absolute()
os.chdir("elsewhere")

# A name is taken even by a link that leads nowhere.
os.symlink(Path("missing").absolute(), f"{path}.rescue")
for number, (way, expected) in enumerate(ways, 2):
    code = end(*start_unsaved(path), way)
    assert code == expected, (way, code)
    rescued = Path(f"{path}.rescue{number}")
    assert len(json.loads(rescued.read_text())["shafts"]) == 3, way
    subprocess.run([program, rescued, "--table"], check=True, stdout=subprocess.DEVNULL)
    assert path.read_text() == theirs and len(os.listdir(path.parent)) == number + 1, way

assert not os.path.exists("missing")
