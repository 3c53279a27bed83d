"""Writes a made-up city: python3 make_city.py FOLDER SIDE SPOTS [SEED]

It's a grid of SIDE by SIDE junctions with uneven times, one-way side streets and a fast two-way
avenue every tenth street and around the edge.
"""
import random
import sys

from towns import Town


def make_city(side, spots, seed=1):
    rng, roads = random.Random(seed), []
    for street in range(side):
        is_avenue = street % 10 == 0 or street == side - 1
        for at in range(side - 1):
            for a, b in (f"{street}-{at}", f"{street}-{at + 1}"), (f"{at}-{street}", f"{at + 1}-{street}"):
                ways = [(a, b), (b, a)] if is_avenue else [(a, b) if street % 2 else (b, a)]
                for start, end in ways:
                    roads.append(f"{start},{end},{rng.uniform(0.1, 0.4 if is_avenue else 1.0):.3f}")

    names = [f"{x}-{y}" for x in range(side) for y in range(side)]
    return Town(names, roads, parking=rng.sample(names, spots))


if __name__ == "__main__":
    make_city(*map(int, sys.argv[2:])).write(sys.argv[1])
