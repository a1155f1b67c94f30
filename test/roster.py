#!/usr/bin/env python3
# Runs the built program on a year of rosters, which are recorded days in advance and often changed at short notice, and
# checks a sample of its rows by replaying the whole logs. An argument multiplies the numbers of examples and depots.
import csv
import json
import math
import os
import pathlib
import random
import statistics
import subprocess
import sys
import time

sys.path.insert(0, str(pathlib.Path(__file__).resolve().parent.parent / "demo"))
from services import serving

SCALE = int(sys.argv[1]) if len(sys.argv) > 1 else 1
HOUR, DAY = 3600, 86400
DEPOTS = [f"depot {number}" for number in range(20 * SCALE)]
SUMMARIES = {"latest": lambda values: values[-1], "average": statistics.fmean, "minimum": min, "maximum": max}

# Each is a summary, a max_age and an ahead, in hours. The last two are at and beyond their max_age.
COLUMNS = [(summary, 168, 6) for summary in SUMMARIES]
COLUMNS += [("latest", 168, 0), ("latest", 8760, 48), ("latest", 6, 6), ("latest", 5, 6)]
rng = random.Random(1)


def stamp(seconds):
    return time.strftime("%Y-%m-%dT%H:%M:%SZ", time.gmtime(1_767_225_600 + seconds))


def make_roster():
    log = []
    for shift, starts in enumerate(range(6 * HOUR, 365 * DAY, 8 * HOUR)):
        log.append((starts // DAY * DAY - 3 * DAY, starts, shift, rng.randrange(1, 30)))
        if rng.random() < 0.5:
            moved = starts + rng.choice([0, 0, 2 * HOUR])
            log.append((starts - rng.randrange(12) * HOUR, moved, shift, rng.choice([None, rng.randrange(1, 30)])))
    return sorted(log, key=lambda record: record[0])


def expected_cell(log, at, summary, max_age, ahead):
    target = at + ahead * HOUR
    beliefs = {shift: (happened, recorded, value) for recorded, happened, shift, value in log if recorded <= at}
    values = [
        value
        for happened, recorded, value in sorted(beliefs.values(), key=lambda belief: belief[:2])
        if value is not None and happened <= target and target - min(happened, recorded) <= max_age * HOUR
    ]
    return SUMMARIES[summary](values) if values else None


rosters = {depot: make_roster() for depot in DEPOTS}
examples = [(rng.randrange(365 * 24) * HOUR, rng.choice(DEPOTS)) for _ in range(100_000 * SCALE)]
lines = [[stamp(at), depot] for at, depot in examples]
with open("examples.csv", "w", newline="") as file:
    csv.writer(file).writerows([["at", "depot"]] + lines)

staff = {"service": "depots", "series": "staff", "key": "depot"}
pathlib.Path("columns.json").write_text(json.dumps([
    {**staff, "name": f"c{index}", "summary": summary, "max_age": f"{max_age}h", "ahead": f"{ahead}h"}
    for index, (summary, max_age, ahead) in enumerate(COLUMNS)
]))

served = {
    ("staff", depot): [
        {"id": str(shift), "happened_at": stamp(happened), "recorded_at": stamp(recorded), "value": value}
        for recorded, happened, shift, value in log
    ]
    for depot, log in rosters.items()
}
with serving(served) as url:
    started = time.monotonic()
    subprocess.run(
        [os.environ["PROGRAM"], "examples.csv", "columns.json", "--out", "table.csv"],
        env={**os.environ, "DEPOTS_URL": url, "DELIVERIES_URL": url},
        check=True,
    )
    print(f"{len(examples)} examples took {time.monotonic() - started:.1f} s")

with open("table.csv", newline="") as file:
    rows = list(csv.reader(file))[1:]
assert [row[:2] for row in rows] == lines
for (at, depot), row in zip(examples[:500], rows):
    for column, cell in zip(COLUMNS, row[2:], strict=True):
        expected = expected_cell(rosters[depot], at, *column)
        assert cell == "" if expected is None else math.isclose(float(cell), expected), (at, depot, column, cell)
