#!/usr/bin/env python3
"""Enters an address from a map of a million ranges, with the result going to a pipe."""
from driver import started

SYLLABLES = "ash bar cal dun el fen gar hol ing ken lan mor nor ox pen red sut tor wick yar".split()
RESULT = """town: Zed
street: Zed Way
number: 1
segment: L0
side: left
position: 5.0%
movements: 10 dial movements (5 turns, 5 presses), 1 back
"""


def word(number):
    return "".join(SYLLABLES[number // 20**place % 20] for place in range(4)).title()


# There are 10,000 towns and 300,000 street names. One street has 50,000 ranges, and a huge one.
with open("map.csv", "w") as file:
    file.write("town,street,segment,side,first,last\n")
    for row in range(950_000):
        street = f"{word(row % 100_000)} {('Road', 'Lane', 'Street')[row % 3]}"
        file.write(f"{word(row // 95)},{street},S{row},left,1,99\n")
    for row in range(50_000):
        file.write(f"Zed,Zed Way,L{row},left,{row * 20 + 1},{row * 20 + 19}\n")
    file.write("Zed,Zed Way,R,right,999999998,2\n")

with started("map.csv") as run:
    run.play("RP", "300,001 streets")
    run.play("LP", "(1 of 300,001)")
    run.play("L", "Zed Way")
    run.play("B LP", "500,499,999 houses")
    run.play("P", "10 to 18, even")
    run.play("LP", "segment L0")
    assert run.finish(RESULT) == RESULT
