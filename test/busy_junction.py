#!/usr/bin/env python3
"""Goes to a junction where 100,000 streets meet, and to one of 50,000 that two streets share."""
from driver import LEFT, PRESS, RIGHT, started

HEADER = "town,street,segment,side,first,last,start,end\n"


def check_result(program, send, expected):
    send(PRESS)
    result = program.communicate(timeout=50)[0].decode()
    assert program.returncode == 0 and expected in result, result


with open("map.csv", "w") as file:
    file.write(HEADER)
    for road in range(1, 100_001):
        file.write(f"York,Road {road},S{road},left,1,1,X,P{road}\n")

with started("map.csv") as (program, send):
    send("", "Town first", seconds=10)
    send(PRESS, "100,000 streets")
    send(LEFT + PRESS, "(1 of 100,000)")
    send(PRESS, "No number")  # Road 1
    send(LEFT + PRESS, "Junction", seconds=1)
    send(RIGHT + PRESS, "99,999 streets", seconds=1)
    send(LEFT + PRESS, "(1 of 99,999)")
    send(RIGHT * 50 + LEFT * 51 + PRESS, "Destination", seconds=15)
    check_result(program, send, "street: Road 1\njunction: Road 99999\nsegment: S1\n")

# Every segment of both streets also starts at X.
with open("map.csv", "w") as file:
    file.write(HEADER)
    for point in range(1, 50_000):
        file.write(f"York,High Street,H{point},,,,X,P{point}\n")
        file.write(f"York,Low Street,L{point},,,,X,P{point}\n")

with started("map.csv") as (program, send):
    send("", "Town first", seconds=10)
    send(PRESS * 2, "Middle of the street")
    send(RIGHT + PRESS, "(1 of 50,000)", seconds=5)
    send(RIGHT * 50 + LEFT * 51 + PRESS, "Destination", seconds=15)
    check_result(program, send, "segment: H9999\nside: none\nposition: 100.0%\n")
