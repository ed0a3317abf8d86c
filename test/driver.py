"""Runs the built program, PROGRAM, on a terminal of its own, with its output going to a file."""
import fcntl
import os
import re
import select
import struct
import subprocess
import tempfile
import termios
import time

TIME_LIMIT = 60
ALTERNATE_SCREEN, BRACKETED_PASTE = 1049, 2004


class Picker:
    def __init__(self, *arguments, output=None, **variables):
        self.terminal, device = os.openpty()
        fcntl.ioctl(device, termios.TIOCSWINSZ, struct.pack("HHHH", 24, 100, 0, 0))
        self.modes_at_start = termios.tcgetattr(device)
        self.output = tempfile.TemporaryFile()
        self.drawn = b""
        self.process = subprocess.Popen(
            [os.environ["PROGRAM"], *arguments],
            stdin=device,
            stdout=output or self.output,
            stderr=device,
            env={"TERM": "xterm", "XDG_STATE_HOME": os.path.abspath("state"), **variables},
            start_new_session=True,
            preexec_fn=lambda: fcntl.ioctl(0, termios.TIOCSCTTY, 0),
        )
        os.close(device)

    def read(self, deadline):
        """Reads what's drawn next, and returns False if the program has closed the terminal."""
        if not select.select([self.terminal], [], [], max(deadline - time.monotonic(), 0))[0]:
            self.process.kill()
            raise TimeoutError(self.drawn[-2000:])
        try:
            more = os.read(self.terminal, 1 << 16)
        except OSError:
            return False
        self.drawn += more
        return more != b""

    def wait_for(self, text):
        deadline = time.monotonic() + TIME_LIMIT
        while text.encode() not in re.sub(rb"\x1b\[[0-9;?]*[A-Za-z]", b"", self.drawn):
            assert self.read(deadline), f"it ended without showing {text}: {self.drawn[-2000:]}"

    def type(self, keys):
        os.write(self.terminal, keys.encode())

    def paste(self, text):
        """As a terminal does, this marks the text as a paste only if the program has asked for that."""
        while select.select([self.terminal], [], [], 0)[0] and self.read(time.monotonic()):
            pass
        self.type(f"\x1b[200~{text}\x1b[201~" if self.is_on(BRACKETED_PASTE) else text)

    def is_on(self, mode):
        return self.drawn.rfind(b"\x1b[?%dh" % mode) > self.drawn.rfind(b"\x1b[?%dl" % mode)

    def finish(self, keys):
        """Types the keys, and returns the exit code and what was printed.

        However the program ends, it has to leave the terminal as it was.
        """
        self.type(keys)
        deadline = time.monotonic() + TIME_LIMIT
        while self.read(deadline):
            pass
        code = self.process.wait(TIME_LIMIT)
        assert termios.tcgetattr(self.terminal) == self.modes_at_start, "the modes have changed"
        assert not self.is_on(ALTERNATE_SCREEN) and not self.is_on(BRACKETED_PASTE), self.drawn[-200:]
        os.close(self.terminal)
        self.output.seek(0)
        return code, self.output.read()


def start(*arguments, **variables):
    picker = Picker(*arguments, **variables)
    picker.wait_for("cancel")
    return picker


def write(path, contents=b""):
    os.makedirs(os.path.dirname(path), exist_ok=True)
    with open(path, "wb") as file:
        file.write(contents)
