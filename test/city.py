#!/usr/bin/env python3
"""Runs the built program on large cities, and checks each report's figures from the files."""
import csv
import heapq
import os
import random
import re
import signal
import subprocess
import sys
import time

PROGRAM = os.environ["PROGRAM"]
MAKE_CITY = os.path.join(os.path.dirname(os.path.abspath(__file__)), "make_city.py")
MAKE_RING = os.path.join(os.path.dirname(os.path.abspath(__file__)), "make_ring.py")


def rows(city, name):
    with open(f"{city}/{name}.csv") as file:
        return list(csv.reader(file))[1:]


def thousandths(minutes):
    return round(float(minutes) * 1000)


def times_from(start, roads):
    times, queue = {}, [(0, start)]
    while queue:
        so_far, here = heapq.heappop(queue)
        if here not in times:
            times[here] = so_far
            for end, length in roads[here]:
                heapq.heappush(queue, (so_far + length, end))
    return times


def check_figures(city, fleet, report):
    roads = {name: [] for [name] in rows(city, "junctions")}
    for start, end, minutes in rows(city, "roads"):
        roads[start].append((end, thousandths(minutes)))
    spots = re.findall(r"^  truck \d+ at (\S+)", report, re.M)
    parking = rows(city, "parking")
    assert len(spots) == fleet and set(spots) <= {name for name, *_ in parking}, report
    for name, capacity, fixed in (row for row in parking if len(row) == 3):
        assert int(fixed or 0) <= spots.count(name) <= int(capacity or fleet), report

    times_by_spot = {spot: times_from(spot, roads) for spot in set(spots)}
    trucks = [times_by_spot[spot] for spot in spots]
    worst = thousandths(re.search(r"Worst time: +(\S+)", report)[1])
    assert worst == max(sorted(times[name] for times in trucks)[1] for name in roads), report
    junction = re.search(r"To junction: +(.*)", report)[1]
    del trucks[int(re.search(r"Missing truck: truck (\d+)", report)[1]) - 1]
    assert worst == min(times[junction] for times in trucks), report


def start(city, fleet, time_limit, closed=()):
    command = [PROGRAM, city, "--trucks", str(fleet), "--time-limit", time_limit]
    command += [f"--close={name}" for name in closed]
    return subprocess.Popen(command, stdout=subprocess.PIPE, text=True)


def expect(run, city, fleet, exit_code, verdict):
    try:
        report, _ = run.communicate(timeout=60)
    finally:
        run.kill()
    assert run.returncode == exit_code and report.startswith(verdict), (run.returncode, report)
    check_figures(city, fleet, report)
    return report


def set_limits(city, limits_at):
    """Gives the spots their "capacity,fixed" cells, by their position in parking.csv."""
    lines = [f"{name},{limits_at(at)}\n" for at, (name, *_) in enumerate(rows(city, "parking"))]
    with open(f"{city}/parking.csv", "w") as file:
        file.writelines(["junction,capacity,fixed\n", *lines])


# A handful of trucks among 100,000 junctions.
subprocess.run([sys.executable, MAKE_CITY, "large", "317", "2000"], check=True)
expect(start("large", 5, "1m"), "large", 5, 0, "Best placement")

# Runs that compete for the processor, each with its own limit, all give the same best placement.
subprocess.run([sys.executable, MAKE_CITY, "small", "30", "900"], check=True)
runs = [start("small", 8, time_limit) for time_limit in ("1m", "1m", "5m", "1h")]
reports = {expect(run, "small", 8, 0, "Best placement") for run in runs}
assert len(reports) == 1, reports

# With 40 trucks and 10,000 spots, the search is far too long to finish.
subprocess.run([sys.executable, MAKE_CITY, "hard", "100", "10000"], check=True)
expect(start("hard", 40, "1s"), "hard", 40, 3, "SEARCH CUT SHORT")

interrupted = start("hard", 40, "10m")
time.sleep(3)
interrupted.send_signal(signal.SIGINT)
expect(interrupted, "hard", 40, 3, "SEARCH CUT SHORT")

# Half of the spots are closed, and are named against the order of parking.csv.
closed = [name for [name] in rows("hard", "parking")[::2]]
for fleet, limit, *ending in (8, "30s", 0, "Best placement"), (40, "1s", 3, "SEARCH CUT SHORT"):
    report = expect(start("hard", fleet, limit, closed[::-1]), "hard", fleet, *ending)
    plan, listed = report.split("\n\nClosed for this run:\n")
    assert listed.split() == closed, listed
    assert set(re.findall(r"truck \d+ at (\S+)", plan)).isdisjoint(closed), plan

# Every spot is a lay-by, and then some are closed or larger, and two trucks are fixed.
set_limits("hard", lambda at: "1,")
expect(start("hard", 8, "30s"), "hard", 8, 0, "Best placement for 8 trucks.")
set_limits("hard", lambda at: "1,1" if at < 2 else ["1,", "1,", "0,", "2,", ","][at % 5])
expect(start("hard", 8, "30s"), "hard", 8, 0, "Best placement for 8 trucks (2 fixed).")
expect(start("hard", 40, "1s"), "hard", 40, 3, "SEARCH CUT SHORT")

# The most trucks that a spot can have fixed, with no time to search.
set_limits("hard", lambda at: "1000,1000" if at < 2 else ",")
expect(start("hard", 2000, "0s"), "hard", 2000, 0, "Your own placement of 2,000 trucks.")

# A fast ring road makes many placements nearly tie. The reviewer's brute force gave these times.
for side, best in ("50", "9.161"), ("100", "18.291"):
    for city in "ring", "lay-bys":
        subprocess.run([sys.executable, MAKE_RING, city, side], check=True)
    set_limits("lay-bys", lambda at: "1,")
    for city in "ring", "lay-bys":
        report = expect(start(city, 3, "30s"), city, 3, 0, "Best placement")
        assert f"Worst time:    {best} min" in report, report

# Any handful of trucks gets a best placement, whatever the ring road's pace and the spots' limits.
rng = random.Random(1)
for seed in range(12):
    shape = [str(rng.randint(35, 50)), str(seed), str(rng.uniform(0.2, 0.6))]
    subprocess.run([sys.executable, MAKE_RING, "ring", *shape], check=True)
    cells, fixed_at = rng.choice([[","], ["1,"], ["0,", "1,", "2,"]]), rng.choice([None, None, 99])
    set_limits("ring", lambda at: "1,1" if at == fixed_at else rng.choice(cells))
    fleet = 5 - seed % 3
    expect(start("ring", fleet, "50s"), "ring", fleet, 0, "Best placement")

# Just timing 4,000 trucks takes long, and a second Ctrl-C doesn't wait for that.
impatient = start("large", 4000, "10m")
try:
    for pause in 3, 0.5:
        time.sleep(pause)
        impatient.send_signal(signal.SIGINT)
    assert impatient.wait(timeout=10) == -signal.SIGINT
finally:
    impatient.kill()
