"""Writes a made-up town with a ring road: python3 make_ring.py FOLDER SIDE [SEED] [PACE] [--lay-bys]

It's a grid of SIDE by SIDE junctions, each a parking spot, with two-way streets. The road around the
edge takes PACE of a street's time. With --lay-bys, each spot has room for one truck.
"""
import random
import sys

from towns import Town


def make_ring(side, seed=1, pace=0.33):
    rng, roads = random.Random(seed), []
    for street in range(side):
        for at in range(side - 1):
            for a, step in (street * side + at, 1), (at * side + street, side):
                minutes = rng.uniform(0.2, 0.4) * (pace if street in (0, side - 1) else 1)
                roads += [f"j{a},j{a + step},{minutes:.3f}", f"j{a + step},j{a},{minutes:.3f}"]

    names = [f"j{at}" for at in range(side * side)]
    return Town(names, roads, parking=names)


if __name__ == "__main__":
    folder, *shape = (word for word in sys.argv[1:] if word != "--lay-bys")
    town = make_ring(*map(int, shape[:2]), *map(float, shape[2:]))
    (town.with_lay_bys() if "--lay-bys" in sys.argv else town).write(folder)
