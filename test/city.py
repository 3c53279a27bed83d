#!/usr/bin/env python3
"""Runs the built program on large cities, and checks each report's figures from the files.

Each check writes the towns that it needs, so any can run alone: PROGRAM=tmp/standby test/city.py NAME
"""
import csv
import heapq
import os
import random
import re
import signal
import subprocess
import sys
import tempfile
import time
from contextlib import contextmanager

from make_city import make_city
from make_ring import make_ring

PROGRAM = os.environ["PROGRAM"]
BEST = 0, "Best placement"
CUT_SHORT = 3, "SEARCH CUT SHORT"


def large_town():
    return make_city(side=317, spots=2000)


def hard_town():
    """With 40 trucks and these 10,000 spots, the search is far too long to finish."""
    return make_city(side=100, spots=10000)


@contextmanager
def written(town):
    """Gives a folder of its own that has the town's files."""
    with tempfile.TemporaryDirectory() as city:
        town.write(city)
        yield city


def rows(city, name):
    with open(f"{city}/{name}.csv") as file:
        return list(csv.reader(file))[1:]


def thousandths(minutes):
    return round(float(minutes) * 1000)


def times_from(start, roads):
    times, queue = {}, [(0, start)]
    while queue:
        so_far, here = heapq.heappop(queue)
        if here not in times:
            times[here] = so_far
            for end, length in roads[here]:
                heapq.heappush(queue, (so_far + length, end))
    return times


def expect_true_figures(city, fleet, report):
    roads = {name: [] for [name] in rows(city, "junctions")}
    for start, end, minutes in rows(city, "roads"):
        roads[start].append((end, thousandths(minutes)))
    spots = re.findall(r"^  truck \d+ at (\S+)", report, re.M)
    parking = rows(city, "parking")
    assert len(spots) == fleet and set(spots) <= {name for name, *_ in parking}, report
    for name, capacity, fixed in (row for row in parking if len(row) == 3):
        assert int(fixed or 0) <= spots.count(name) <= int(capacity or fleet), report

    times_by_spot = {spot: times_from(spot, roads) for spot in set(spots)}
    trucks = [times_by_spot[spot] for spot in spots]
    worst = thousandths(re.search(r"Worst time: +(\S+)", report)[1])
    assert worst == max(sorted(times[name] for times in trucks)[1] for name in roads), report
    junction = re.search(r"To junction: +(.*)", report)[1]
    del trucks[int(re.search(r"Missing truck: truck (\d+)", report)[1]) - 1]
    assert worst == min(times[junction] for times in trucks), report


def start(city, fleet, time_limit, closed=()):
    command = [PROGRAM, city, "--trucks", str(fleet), "--time-limit", time_limit]
    command += [f"--close={name}" for name in closed]
    return subprocess.Popen(command, stdout=subprocess.PIPE, text=True)


def expect(run, city, fleet, exit_code, verdict):
    try:
        report, _ = run.communicate(timeout=60)
    finally:
        run.kill()
    assert run.returncode == exit_code and report.startswith(verdict), (run.returncode, report)
    expect_true_figures(city, fleet, report)
    return report


def expect_run(city, fleet, time_limit, exit_code, verdict, closed=()):
    return expect(start(city, fleet, time_limit, closed), city, fleet, exit_code, verdict)


def check_a_handful_among_100000_junctions():
    with written(large_town()) as city:
        expect_run(city, 5, "1m", *BEST)


def check_runs_that_compete_for_the_processor_agree():
    with written(make_city(side=30, spots=900)) as city:
        runs = [start(city, 8, time_limit) for time_limit in ("1m", "1m", "5m", "1h")]
        reports = {expect(run, city, 8, *BEST) for run in runs}
        assert len(reports) == 1, reports


def check_the_time_limit_gives_a_plan():
    with written(hard_town()) as city:
        expect_run(city, 40, "1s", *CUT_SHORT)


def check_ctrl_c_gives_a_plan():
    with written(hard_town()) as city:
        run = start(city, 40, "10m")
        time.sleep(3)
        run.send_signal(signal.SIGINT)
        expect(run, city, 40, *CUT_SHORT)


def check_a_second_ctrl_c_ends_it_at_once():
    """Just timing 4,000 trucks takes long, and a second Ctrl-C doesn't wait for that."""
    with written(large_town()) as city:
        run = start(city, 4000, "10m")
        try:
            for pause in 3, 0.5:
                time.sleep(pause)
                run.send_signal(signal.SIGINT)
            assert run.wait(timeout=10) == -signal.SIGINT
        finally:
            run.kill()


def check_half_of_the_spots_closed():
    """They're named against the order of parking.csv."""
    town = hard_town()
    closed = town.parking[::2]
    with written(town) as city:
        for fleet, time_limit, ending in (8, "30s", BEST), (40, "1s", CUT_SHORT):
            report = expect_run(city, fleet, time_limit, *ending, closed=closed[::-1])
            plan, listed = report.split("\n\nClosed for this run:\n")
            assert listed.split() == closed, listed
            assert set(re.findall(r"truck \d+ at (\S+)", plan)).isdisjoint(closed), plan


def check_every_spot_a_lay_by():
    with written(hard_town().with_lay_bys()) as city:
        expect_run(city, 8, "30s", 0, "Best placement for 8 trucks.")


def check_mixed_capacities_with_two_fixed_trucks():
    cells = ["1,", "1,", "0,", "2,", ","]
    with written(hard_town().with_limits(lambda at: "1,1" if at < 2 else cells[at % 5])) as city:
        expect_run(city, 8, "30s", 0, "Best placement for 8 trucks (2 fixed).")
        expect_run(city, 40, "1s", *CUT_SHORT)


def check_the_most_fixed_trucks_with_no_time_to_search():
    with written(hard_town().with_limits(lambda at: "1000,1000" if at < 2 else ",")) as city:
        expect_run(city, 2000, "0s", 0, "Your own placement of 2,000 trucks.")


def check_three_trucks_on_a_ring_road():
    """A fast ring road makes many placements nearly tie. A reviewer's brute force gave these times."""
    for side, best in (50, "9.161"), (100, "18.291"):
        ring = make_ring(side)
        for town in ring, ring.with_lay_bys():
            with written(town) as city:
                report = expect_run(city, 3, "30s", *BEST)
                assert f"Worst time:    {best} min" in report, report


def check_any_handful_on_drawn_ring_roads():
    """Each gets a best placement, whatever the ring road's pace and the spots' limits."""
    rng = random.Random(1)
    for seed in range(12):
        ring = make_ring(side=rng.randint(35, 50), seed=seed, pace=rng.uniform(0.2, 0.6))
        cells, fixed_at = rng.choice([[","], ["1,"], ["0,", "1,", "2,"]]), rng.choice([None, None, 99])
        with written(ring.with_limits(lambda at: "1,1" if at == fixed_at else rng.choice(cells))) as city:
            expect_run(city, 5 - seed % 3, "50s", *BEST)


CHECKS = {name: check for name, check in globals().items() if name.startswith("check_")}
for name in sys.argv[1:] or CHECKS:
    print(name, flush=True)
    CHECKS[name]()
