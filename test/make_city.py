"""Writes a made-up city: python3 make_city.py FOLDER SIDE SPOTS [SEED]

It's a grid of SIDE by SIDE junctions with uneven times, one-way side streets and a fast two-way
avenue every tenth street and around the edge.
"""
import os
import random
import sys

folder, side, spots = sys.argv[1], int(sys.argv[2]), int(sys.argv[3])
rng = random.Random(int(sys.argv[4]) if len(sys.argv) > 4 else 1)


def write(name, header, rows):
    with open(os.path.join(folder, name), "w") as file:
        file.write(header + "\n")
        file.writelines(row + "\n" for row in rows)


def roads():
    for street in range(side):
        is_avenue = street % 10 == 0 or street == side - 1
        for at in range(side - 1):
            for a, b in (f"{street}-{at}", f"{street}-{at + 1}"), (f"{at}-{street}", f"{at + 1}-{street}"):
                ways = [(a, b), (b, a)] if is_avenue else [(a, b) if street % 2 else (b, a)]
                for start, end in ways:
                    yield f"{start},{end},{rng.uniform(0.1, 0.4 if is_avenue else 1.0):.3f}"


os.makedirs(folder, exist_ok=True)
names = [f"{x}-{y}" for x in range(side) for y in range(side)]
write("junctions.csv", "junction", names)
write("roads.csv", "from,to,minutes", roads())
write("parking.csv", "junction", rng.sample(names, spots))
