#!/usr/bin/env python3
# Counts the calls that a short max_age takes on a year of history, and checks every row and count.
import json
import math
import os
import pathlib
import random
import subprocess
import sys
import time

sys.path.insert(0, str(pathlib.Path(__file__).resolve().parent.parent / "demo"))
from services import Handler, serving

MINUTE, HOUR, DAY, YEAR = 60, 3600, 86400, 365 * 86400
TABLE = pathlib.Path("table.csv")
rng = random.Random(1)


def stamp(seconds):
    return time.strftime("%Y-%m-%dT%H:%M:%SZ", time.gmtime(1_767_225_600 + seconds))


def steady_log(interval):
    """Each record's value is the second of 2026 at which it happened and was recorded."""
    return [
        {"id": str(at), "happened_at": stamp(at), "recorded_at": stamp(at), "value": at}
        for at in range(0, YEAR, interval)
    ]


LOGS = {interval: steady_log(interval) for interval in [HOUR, 2 * MINUTE]}


def run(interval, examples, max_age, page_size=1000, good_calls=math.inf):
    """Returns the finished process, and how many calls it made."""
    calls = []

    class Counting(Handler):
        def do_GET(self):
            calls.append(self.path)
            if len(calls) > good_calls:
                return self.send_error(500)
            self.path = self.path.replace("limit=1000", f"limit={page_size}")
            super().do_GET()

    column = {"name": "c", "service": "depots", "series": "s", "key": "depot", "summary": "latest", "max_age": max_age}
    pathlib.Path("columns.json").write_text(json.dumps([column]))
    pathlib.Path("examples.csv").write_text("at,depot\n" + "".join(f"{stamp(at)},{key}\n" for at, key in examples))
    with serving({("s", key): LOGS[interval] for _, key in examples}, Counting) as url:
        process = subprocess.run(
            [os.environ["PROGRAM"], "examples.csv", "columns.json", "--out", TABLE],
            env={**os.environ, "DEPOTS_URL": url, "DELIVERIES_URL": url},
            capture_output=True,
            text=True,
        )
    return process, len(calls)


def check(name, interval, examples, max_age, max_calls, page_size=1000):
    process, calls = run(interval, examples, max_age, page_size)
    print(f"{name}: {calls} calls")
    assert process.returncode == 0, f"{name}: {process.stderr}"
    assert calls <= max_calls, f"{name}: {calls} calls, where {max_calls} are allowed"
    assert process.stdout == f"column,filled,stale,missing\nc,{len(examples)},0,0\n", f"{name}: {process.stdout}"
    rows = "".join(f"{stamp(at)},{key},{at - at % interval}\n" for at, key in examples)
    assert TABLE.read_text() == "at,depot,c\n" + rows, f"{name}: the table is wrong"


scattered = [(rng.randrange(YEAR), f"depot {rng.randrange(20)}") for _ in range(20_000)]
check("twenty hourly logs", HOUR, scattered, "90m", max_calls=220)

noons = [(day * DAY + 12 * HOUR, "north") for day in range(365)]
check("every noon", HOUR, noons, "90m", max_calls=11)
check("every noon, in pages of 100", HOUR, noons, "90m", max_calls=90, page_size=100)

scattered = [(rng.randrange(YEAR), "north") for _ in range(3_000)]
check("a busy log", 2 * MINUTE, scattered, "5m", max_calls=265)

far_apart = [(day * DAY + hour * HOUR, "north") for day in [1, 364] for hour in range(24)]
check("January 2 and December 31", 2 * MINUTE, far_apart, "5m", max_calls=5)

TABLE.write_text("an earlier table")
process, _ = run(HOUR, noons, "90m", good_calls=2)
assert (process.returncode, process.stdout, TABLE.read_text()) == (3, "", "an earlier table"), process
