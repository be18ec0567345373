#!/usr/bin/env python3
"""Enters an address from a map of a million ranges, with the result going to a pipe."""
import fcntl
import os
import pty
import select
import struct
import subprocess
import termios
import time

SYLLABLES = "ash bar cal dun el fen gar hol ing ken lan mor nor ox pen red sut tor wick yar".split()


def word(number):
    return "".join(SYLLABLES[number // 20**place % 20] for place in range(4)).title()


# There are 10,000 towns and 300,000 street names. One street has 50,000 ranges, and a huge one.
with open("map.csv", "w") as file:
    file.write("town,street,segment,side,first,last\n")
    for row in range(950_000):
        street = f"{word(row % 100_000)} {('Road', 'Lane', 'Street')[row % 3]}"
        file.write(f"{word(row // 95)},{street},S{row},left,1,99\n")
    for row in range(50_000):
        file.write(f"Zed,Zed Way,L{row},left,{row * 20 + 1},{row * 20 + 19}\n")
    file.write("Zed,Zed Way,R,right,999999998,2\n")

keyboard, terminal = pty.openpty()
fcntl.ioctl(terminal, termios.TIOCSWINSZ, struct.pack("4H", 24, 80, 0, 0))
program = subprocess.Popen(
    [os.environ["PROGRAM"], "map.csv"],
    stdin=terminal,
    stdout=subprocess.PIPE,
    start_new_session=True,
    preexec_fn=lambda: fcntl.ioctl(0, termios.TIOCSCTTY, 0),
)


def send(keys, expected):
    """Types the keys, and waits until the program draws the expected text."""
    start, drawn = time.monotonic(), b""
    os.write(keyboard, keys.encode())
    while expected.encode() not in drawn:
        assert select.select([keyboard], [], [], 50)[0], f"it didn't draw {expected}"
        drawn += os.read(keyboard, 65536)
    print(f"{time.monotonic() - start:.3f} s: {expected}")


LEFT, RIGHT, PRESS, BACK = "\x1b[D", "\x1b[C", "\r", "\x7f"
try:
    send("", "Town first")
    send(RIGHT + PRESS, "300,001 streets")
    send(LEFT + PRESS, "(1 of 300,001)")
    send(LEFT, "Zed Way")
    send(BACK + LEFT + PRESS, "(1 of 1)")
    send(PRESS + PRESS, "500,499,999 houses")
    send(PRESS, "10 to 18, even")
    send(LEFT + PRESS, "segment L0")
    os.write(keyboard, PRESS.encode())
    result = program.communicate(timeout=50)[0].decode()
finally:
    program.kill()

assert program.returncode == 0
assert result == """town: Zed
street: Zed Way
number: 1
segment: L0
side: left
position: 5.0%
movements: 12 dial movements (5 turns, 7 presses), 1 back
""", result
