#!/usr/bin/env python3
"""Loads a street of 200,000 ranges on one side, and then refuses it for one that overlaps."""
import os
import subprocess

from driver import started

with open("map.csv", "w") as file:
    file.write("town,street,segment,side,first,last\n")
    for number in range(1, 400_000, 2):
        file.write(f"York,High Street,S1,left,{number},{number}\n")

with started("map.csv", seconds=10):
    pass  # It only has to load in time.

with open("map.csv", "a") as file:
    file.write("York,High Street,S1,left,399999,400001\n")

refused = subprocess.run(
    [os.environ["PROGRAM"], "map.csv"],
    stdin=subprocess.DEVNULL,
    capture_output=True,
    text=True,
    timeout=10,
    start_new_session=True,
)
assert refused.returncode == 2 and "line 200002: line 200001 " in refused.stderr, refused
