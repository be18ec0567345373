"""Runs the built program on a terminal of its own, for the scripts beside this file."""
import contextlib
import fcntl
import os
import pty
import select
import struct
import subprocess
import termios
import time

# Keys are written as moves, as in the other tests. Spaces only group them.
KEYS = str.maketrans({"R": "\x1b[C", "L": "\x1b[D", "P": "\r", "B": "\x7f", " ": ""})


class Run:
    """One run of the program, whose result goes to a pipe."""

    def __init__(self, map_path):
        self.keyboard, terminal = pty.openpty()
        fcntl.ioctl(terminal, termios.TIOCSWINSZ, struct.pack("4H", 24, 80, 0, 0))
        self.program = subprocess.Popen(
            [os.environ["PROGRAM"], map_path],
            stdin=terminal,
            stdout=subprocess.PIPE,
            start_new_session=True,
            preexec_fn=lambda: fcntl.ioctl(0, termios.TIOCSCTTY, 0),
        )

    def play(self, moves, expected="", seconds=50):
        """Makes the moves, and waits until the program draws the expected text."""
        start, drawn = time.monotonic(), b""
        os.write(self.keyboard, moves.translate(KEYS).encode())
        while expected.encode() not in drawn:
            left = start + seconds - time.monotonic()
            is_ready = left > 0 and select.select([self.keyboard], [], [], left)[0]
            assert is_ready, f"it didn't draw {expected} within {seconds} s"
            drawn += os.read(self.keyboard, 65536)
        print(f"{time.monotonic() - start:.3f} s: {expected}")

    def finish(self, expected):
        """Presses at the result, and checks that the program succeeds and prints the expected text.

        Returns all that it printed.
        """
        self.play("P")
        printed = self.program.communicate(timeout=50)[0].decode()
        assert self.program.returncode == 0 and expected in printed, printed
        return printed


@contextlib.contextmanager
def started(map_path, seconds=50):
    """Gives a Run that has drawn its first screen within that time, and stops it afterward."""
    run = Run(map_path)
    try:
        run.play("", "Town first", seconds)
        yield run
    finally:
        run.program.kill()
