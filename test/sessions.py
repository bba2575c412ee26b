"""Runs the built program on a real terminal, for the scripts beside this file."""
import os
import pty
import select
import signal
import termios

program = os.environ["PROGRAM"]


class Session:
    def __init__(self, path):
        """Opens the design on an 80 × 24 terminal, and waits for the first screen."""
        self.child, self.terminal = pty.fork()
        if self.child == 0:
            termios.tcsetwinsize(0, (24, 80))
            for number in signal.SIGHUP, signal.SIGINT, signal.SIGQUIT:
                signal.signal(number, signal.SIG_DFL)  # The script may have been ignoring it.
            os.execl(program, "geartrain", str(path))

        self.wait_for("q quit")

    def press(self, keys):
        os.write(self.terminal, keys)

    def wait_for(self, text):
        seen = b""
        while text.encode() not in seen:
            is_ready = select.select([self.terminal], [], [], 60)[0]
            assert is_ready, (text, seen.decode(errors="replace"))
            seen += os.read(self.terminal, 65536)

    def close(self):
        """Closes the terminal, and returns the exit code, or minus the signal that ended the
        program. `seconds` is then the processor's time that it took."""
        os.close(self.terminal)
        _, status, usage = os.wait4(self.child, 0)
        self.seconds = usage.ru_utime + usage.ru_stime
        return os.waitstatus_to_exitcode(status)

    def wait_for_end(self):
        """Reads until the program ends by itself, and returns what `close` does."""
        try:
            while os.read(self.terminal, 65536):
                pass
        except OSError:
            pass  # Linux reports the end of a terminal's output as an error.
        return self.close()
