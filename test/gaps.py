#!/usr/bin/env python3
"""Runs the built program on a large town that has no placement, and checks the whole report."""
import os
import subprocess

from towns import Town

# One long one-way ring, and many junctions that have no roads.
RING, ISLANDS = 200_000, 50_000
ring = [f"ring {at}" for at in range(RING)]
islands = [f"island {at}" for at in range(ISLANDS)]
roads = [f"{ring[at - 1]},{ring[at]},1" for at in range(RING)]


def expect(parking, lines, header="junction"):
    Town(ring + islands, roads, parking, header, fleet=9).write("town")
    run = subprocess.run([os.environ["PROGRAM"], "town"], capture_output=True, text=True, timeout=60)
    heading = ["NO PLACEMENT of 9 trucks lets two trucks reach every junction.", ""]
    assert run.returncode == 1, (run.returncode, run.stderr)
    assert run.stdout.splitlines() == heading + lines, run.stdout[:500]


expect(
    islands,
    ["More trucks won't help. No parking spot has a route to:"] + [f"  {name}" for name in ring],
)
expect(
    islands + ring[-1:],
    [
        "It takes at least 100,002 trucks. No road leads into these areas, so each needs two of its own:",
        "  ring 0, and 199,999 other junctions that can reach it",
    ]
    + [f"  {name}" for name in islands],
)
expect(
    [f"{name},0" for name in islands] + [f"{ring[-1]},1"],
    ["More trucks won't help. No parking spot has a route to:"]
    + [f"  {name}" for name in islands]
    + ["", "More trucks won't help. Only one truck can wait with a route to:"]
    + [f"  {name}" for name in ring],
    header="junction,capacity",
)
