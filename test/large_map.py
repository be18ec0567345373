#!/usr/bin/env python3
"""Enters an address from a map of a million ranges, with the result going to a pipe."""
from driver import BACK, LEFT, PRESS, RIGHT, started

SYLLABLES = "ash bar cal dun el fen gar hol ing ken lan mor nor ox pen red sut tor wick yar".split()


def word(number):
    return "".join(SYLLABLES[number // 20**place % 20] for place in range(4)).title()


# There are 10,000 towns and 300,000 street names. One street has 50,000 ranges, and a huge one.
with open("map.csv", "w") as file:
    file.write("town,street,segment,side,first,last\n")
    for row in range(950_000):
        street = f"{word(row % 100_000)} {('Road', 'Lane', 'Street')[row % 3]}"
        file.write(f"{word(row // 95)},{street},S{row},left,1,99\n")
    for row in range(50_000):
        file.write(f"Zed,Zed Way,L{row},left,{row * 20 + 1},{row * 20 + 19}\n")
    file.write("Zed,Zed Way,R,right,999999998,2\n")

with started("map.csv") as (program, send):
    send("", "Town first")
    send(RIGHT + PRESS, "300,001 streets")
    send(LEFT + PRESS, "(1 of 300,001)")
    send(LEFT, "Zed Way")
    send(BACK + LEFT + PRESS, "500,499,999 houses")
    send(PRESS, "10 to 18, even")
    send(LEFT + PRESS, "segment L0")
    send(PRESS)
    result = program.communicate(timeout=50)[0].decode()

assert program.returncode == 0
assert result == """town: Zed
street: Zed Way
number: 1
segment: L0
side: left
position: 5.0%
movements: 10 dial movements (5 turns, 5 presses), 1 back
""", result
