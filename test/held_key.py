#!/usr/bin/env python3
"""Holds a key down on a dial of 20,000 letters, as a map of China would nearly have."""
from driver import BACK, PRESS, RIGHT, started

with open("map.csv", "w", encoding="utf-8") as file:
    file.write("town,street,segment,side,first,last\n")
    for row in range(20_000):
        file.write(f"{chr(0x4E00 + row)},Road,S{row},left,1,9\n")

with started("map.csv") as (_, send):
    send("", "Town first")
    send(PRESS, "20,000 towns")
    send(RIGHT * 100 + BACK, "Town first", seconds=15)
