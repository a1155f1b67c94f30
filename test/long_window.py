#!/usr/bin/env python3
# Checks that `latest` takes no longer when its max_age covers the whole log than when it's an hour.
import json
import os
import pathlib
import resource
import subprocess
import sys
import time

sys.path.insert(0, str(pathlib.Path(__file__).resolve().parent.parent / "demo"))
from services import serving

MINUTES = 80_000


def stamp(minute):
    return time.strftime("%Y-%m-%dT%H:%M:%SZ", time.gmtime(1_767_225_600 + 60 * minute))


def record(fact, happened, recorded, value):
    return {"id": str(fact), "happened_at": stamp(happened), "recorded_at": stamp(recorded), "value": value}


def run(url, max_age):
    """Returns the program's CPU time, which a busy machine hardly changes, and its table."""
    column = {"name": "c", "service": "depots", "series": "s", "key": "depot", "summary": "latest", "max_age": max_age}
    pathlib.Path("columns.json").write_text(json.dumps([column]))
    before = resource.getrusage(resource.RUSAGE_CHILDREN).ru_utime
    subprocess.run(
        [os.environ["PROGRAM"], "examples.csv", "columns.json", "--out", "table.csv"],
        env={**os.environ, "DEPOTS_URL": url, "DELIVERIES_URL": url},
        stdout=subprocess.DEVNULL,
        check=True,
    )
    return resource.getrusage(resource.RUSAGE_CHILDREN).ru_utime - before, pathlib.Path("table.csv").read_text()


pathlib.Path("examples.csv").write_text("at,depot\n" + "".join(f"{stamp(at)},north\n" for at in range(MINUTES)))
with serving({("s", "north"): [record(at, at, at, at) for at in range(MINUTES)]}) as url:
    (short, short_table), (long, long_table) = run(url, "1h"), run(url, "1y")
assert long_table == short_table
assert long < 3 * short + 0.5, f"{short:.1f} s for an hour, and {long:.1f} s for a year"
