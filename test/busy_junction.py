#!/usr/bin/env python3
"""Goes to a junction where 100,000 streets meet, and to one of 50,000 that two streets share."""
from driver import started

HEADER = "town,street,segment,side,first,last,start,end\n"

with open("map.csv", "w") as file:
    file.write(HEADER)
    for road in range(1, 100_001):
        file.write(f"York,Road {road},S{road},left,1,1,X,P{road}\n")

with started("map.csv", seconds=10) as run:
    run.play("P", "100,000 streets")
    run.play("LP", "(1 of 100,000)")
    run.play("P", "No number")  # Road 1
    run.play("LP", "Junction", seconds=1)
    run.play("RP", "99,999 streets", seconds=1)
    run.play("LP", "(1 of 99,999)")
    run.play("R" * 50 + "L" * 51 + "P", "Destination", seconds=15)
    run.finish("street: Road 1\njunction: Road 99999\nsegment: S1\n")

# Every segment of both streets also starts at X.
with open("map.csv", "w") as file:
    file.write(HEADER)
    for point in range(1, 50_000):
        file.write(f"York,High Street,H{point},,,,X,P{point}\n")
        file.write(f"York,Low Street,L{point},,,,X,P{point}\n")

with started("map.csv", seconds=10) as run:
    run.play("PP", "Middle of the street")
    run.play("RP", "(1 of 50,000)", seconds=5)
    run.play("R" * 50 + "L" * 51 + "P", "Destination", seconds=15)
    run.finish("segment: H9999\nside: none\nposition: 100.0%\n")
