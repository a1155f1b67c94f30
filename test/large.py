#!/usr/bin/env python3
# Runs the built program on a year of history with late and corrected facts, and checks a sample of its rows by
# replaying the whole logs. An argument multiplies the numbers of examples and facts.
import csv
import math
import os
import pathlib
import random
import subprocess
import sys
import time

DEMO = pathlib.Path(__file__).resolve().parent.parent / "demo"
sys.path.insert(0, str(DEMO))
from services import serving

SCALE = int(sys.argv[1]) if len(sys.argv) > 1 else 1
HOUR, DAY = 3600, 86400
DEPOTS = [f"dépôt {number} & co" for number in range(20)]
rng = random.Random(1)


def stamp(seconds):
    return time.strftime("%Y-%m-%dT%H:%M:%SZ", time.gmtime(1_767_225_600 + seconds))


def make_log(fact_count):
    log = []
    for fact in range(fact_count):
        happened = rng.randrange(365 * DAY)
        log.append((happened + rng.randrange(6 * HOUR), happened, fact, rng.uniform(-20, 200)))
        if rng.random() < 0.2:
            moved = happened - rng.randrange(2 * DAY)
            log.append((happened + rng.randrange(10 * DAY), moved, fact, rng.choice([None, 1 / 3])))
    return sorted(log, key=lambda record: record[0])


def as_served(series, logs):
    return {
        (series, depot): [
            {"id": str(fact), "happened_at": stamp(happened), "recorded_at": stamp(recorded), "value": value}
            for recorded, happened, fact, value in log
        ]
        for depot, log in logs.items()
    }


def known_values(log, at, max_age):
    beliefs = {fact: (happened, recorded, value) for recorded, happened, fact, value in log if recorded <= at}
    usable = [belief for belief in beliefs.values() if belief[2] is not None and at - belief[0] <= max_age]
    return [value for _, _, value in sorted(usable)]


backlogs = {depot: make_log(1_000 * SCALE) for depot in DEPOTS}
delays = {depot: make_log(10_000 * SCALE) for depot in DEPOTS}
examples = [(rng.randrange(365 * DAY), rng.choice(DEPOTS)) for _ in range(100_000 * SCALE)]
lines = [[stamp(at), depot] for at, depot in examples]
with open("examples.csv", "w", newline="", encoding="utf-8") as file:
    csv.writer(file).writerows([["at", "depot"]] + lines)

with serving(as_served("backlog", backlogs)) as depots, serving(as_served("delay_minutes", delays)) as deliveries:
    started = time.monotonic()
    subprocess.run(
        [os.environ["PROGRAM"], "examples.csv", DEMO / "columns.json", "--out", "table.csv"],
        env={**os.environ, "DEPOTS_URL": depots, "DELIVERIES_URL": deliveries},
        check=True,
    )
    print(f"{len(examples)} examples took {time.monotonic() - started:.1f} s")

with open("table.csv", newline="", encoding="utf-8") as file:
    rows = list(csv.reader(file))[1:]
assert [row[:2] for row in rows] == lines
for (at, depot), (_, _, backlog, delay) in zip(examples[:500], rows):
    values = known_values(backlogs[depot], at, 12 * HOUR)
    assert float(backlog) == values[-1] if values else backlog == "", (at, depot, backlog)
    values = known_values(delays[depot], at, 7 * DAY)
    assert math.isclose(float(delay), sum(values) / len(values)) if values else delay == "", (at, depot, delay)
