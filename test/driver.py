"""Runs the built program on a terminal of its own, for the scripts beside this file."""
import contextlib
import fcntl
import os
import pty
import select
import struct
import subprocess
import termios
import time

LEFT, RIGHT, PRESS, BACK = "\x1b[D", "\x1b[C", "\r", "\x7f"


@contextlib.contextmanager
def started(map_path):
    """Gives the process, whose result goes to a pipe, and a function that types into it."""
    keyboard, terminal = pty.openpty()
    fcntl.ioctl(terminal, termios.TIOCSWINSZ, struct.pack("4H", 24, 80, 0, 0))
    program = subprocess.Popen(
        [os.environ["PROGRAM"], map_path],
        stdin=terminal,
        stdout=subprocess.PIPE,
        start_new_session=True,
        preexec_fn=lambda: fcntl.ioctl(0, termios.TIOCSCTTY, 0),
    )

    def send(keys, expected="", seconds=50):
        """Types the keys, and waits until the program draws the expected text."""
        start, drawn = time.monotonic(), b""
        os.write(keyboard, keys.encode())
        while expected.encode() not in drawn:
            left = start + seconds - time.monotonic()
            is_ready = left > 0 and select.select([keyboard], [], [], left)[0]
            assert is_ready, f"it didn't draw {expected} within {seconds} s"
            drawn += os.read(keyboard, 65536)
        print(f"{time.monotonic() - start:.3f} s: {expected}")

    try:
        yield program, send
    finally:
        program.kill()
