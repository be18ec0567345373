#!/usr/bin/env python3
"""Goes to the middle of a street that's one chain of 200,001 segments, whose rows are shuffled."""
import random

from driver import started

segments = list(range(200_001))
random.Random(1).shuffle(segments)
with open("map.csv", "w") as file:
    file.write("town,street,segment,side,first,last,start,end\n")
    for at in segments:
        start, end = (at, at + 1) if at % 3 else (at + 1, at)
        file.write(f"York,High Street,S{at},,,,P{start},P{end}\n")

with started("map.csv", seconds=10) as run:
    run.play("P", "Destination", seconds=15)
    run.finish("number: none\nsegment: S100000\n")
