"""Writes a made-up town with a ring road: python3 make_ring.py FOLDER SIDE [SEED] [PACE]

It's a grid of SIDE by SIDE junctions, each a parking spot, with two-way streets. The road around the
edge takes PACE of a street's time.
"""
import os
import random
import sys

folder, side = sys.argv[1], int(sys.argv[2])
rng = random.Random(int(sys.argv[3]) if len(sys.argv) > 3 else 1)
pace = float(sys.argv[4]) if len(sys.argv) > 4 else 0.33

roads = ["from,to,minutes"]
for street in range(side):
    for at in range(side - 1):
        for a, step in (street * side + at, 1), (at * side + street, side):
            minutes = rng.uniform(0.2, 0.4) * (pace if street in (0, side - 1) else 1)
            roads += [f"j{a},j{a + step},{minutes:.3f}", f"j{a + step},j{a},{minutes:.3f}"]

os.makedirs(folder, exist_ok=True)
names = ["junction"] + [f"j{at}" for at in range(side * side)]
for name, rows in ("junctions", names), ("roads", roads), ("parking", names):
    with open(f"{folder}/{name}.csv", "w") as file:
        file.writelines(row + "\n" for row in rows)
