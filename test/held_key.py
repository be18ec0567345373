#!/usr/bin/env python3
"""Holds a key down on each kind of screen, with a great many letters, names or houses left."""
from driver import started

MANY = 20_000

# Each town is a letter of its own, as in Chinese. The first has many ranges that hold one number.
with open("map.csv", "w", encoding="utf-8") as file:
    file.write("town,street,segment,side,first,last\n")
    for row in range(MANY):
        file.write(f"{chr(0x4E00 + row)},Road,S{row},left,1,9\n")
        file.write(f"{chr(0x4E00)},Road,T{row},left,1,999999999\n")

with started("map.csv") as run:

    def hold_and_press(expected):
        """The turns cancel out, and have to be over well before a slow machine's limit."""
        run.play("R" * 50 + "L" * 50 + "P", expected, seconds=15)

    run.play("P L", "20,000 towns")
    hold_and_press("(1 of 20,000)")  # on the dial of letters
    hold_and_press("Choose the house")  # on the list of names
    run.play("P L", "houses")
    hold_and_press("(1 of 20,001)")  # on the dial of digits
    hold_and_press("Destination")  # on the list of houses
