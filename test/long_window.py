#!/usr/bin/env python3
# Checks that `latest` takes no longer when its max_age covers the whole log than when it's an hour, on logs
# of several shapes.
import json
import os
import pathlib
import resource
import subprocess
import sys
import time

sys.path.insert(0, str(pathlib.Path(__file__).resolve().parent.parent / "demo"))
from services import serving

MINUTES = 80_000

# Each gives the id, the minute that it happened and the value of what's recorded at a minute.
SHAPES = {
    "steady": lambda at: (at, at, at),
    "out of order": lambda at: (at, at - at * 7919 % 50, at),
    "a little ahead of time": lambda at: (at, at + at % 5, at),
    "a few dated years ahead": lambda at: (at, at + 10**7 if at % 20_000 == 1 else at, at),
    "each fact corrected": lambda at: (at // 2, at // 2 * 2, at),
    "one fact corrected again and again": lambda at: (0, 0, at),
    "some withdrawn": lambda at: (at - 1, at - 1, None) if at % 3 == 2 else (at, at, at),
    "all tied": lambda at: (at, 0, at),
    "old facts loaded newest first": lambda at: (at, -at, at),
    "old facts loaded oldest first": lambda at: (at, at - MINUTES if at else 0, at),
}


def stamp(minute):
    return time.strftime("%Y-%m-%dT%H:%M:%SZ", time.gmtime(1_767_225_600 + 60 * minute))


def record(recorded, fact, happened, value):
    return {"id": str(fact), "happened_at": stamp(happened), "recorded_at": stamp(recorded), "value": value}


def run(url, max_age):
    """Returns the program's CPU time, which a busy machine hardly changes."""
    column = {"name": "c", "service": "depots", "series": "s", "key": "depot", "summary": "latest", "max_age": max_age}
    pathlib.Path("columns.json").write_text(json.dumps([column]))
    before = resource.getrusage(resource.RUSAGE_CHILDREN).ru_utime
    subprocess.run(
        [os.environ["PROGRAM"], "examples.csv", "columns.json", "--out", "table.csv"],
        env={**os.environ, "DEPOTS_URL": url, "DELIVERIES_URL": url},
        stdout=subprocess.DEVNULL,
        check=True,
    )
    return resource.getrusage(resource.RUSAGE_CHILDREN).ru_utime - before


pathlib.Path("examples.csv").write_text("at,depot\n" + "".join(f"{stamp(at)},north\n" for at in range(MINUTES)))
for name, shape in SHAPES.items():
    with serving({("s", "north"): [record(at, *shape(at)) for at in range(MINUTES)]}) as url:
        short, long = run(url, "1h"), run(url, "1y")
    assert ",\n" not in pathlib.Path("table.csv").read_text(), f"{name}: a cell is empty"
    assert long < 3 * short + 0.5, f"{name}: {short:.1f} s for an hour, and {long:.1f} s for a year"
