#!/usr/bin/env python3
# Runs backtests on a year of history, and checks their calls, their time and every row. An argument multiplies
# the number of depots.
import collections
import json
import os
import pathlib
import random
import resource
import subprocess
import sys
import time

sys.path.insert(0, str(pathlib.Path(__file__).resolve().parent.parent / "demo"))
from services import Handler, serving

DEPOTS = [f"depot {number}" for number in range(int(sys.argv[1]) if len(sys.argv) > 1 else 1)]
STEP, DAY = 120, 86400
SPLIT, AS_OF = 273 * DAY, 365 * DAY
STATES = ["known", "pending", "withdrawn", "early", "missing"]
LOG = {"service": "deliveries", "series": "s", "key": "depot"}
rng = random.Random(1)


def stamp(seconds):
    return time.strftime("%Y-%m-%dT%H:%M:%SZ", time.gmtime(1_767_225_600 + seconds))


def check(name, log, look_back, examples, expected):
    """The log has a record every two minutes, whose value is its second of 2026. Each example is an id and a
    second, and `expected` gives its state and value from those and its cutoff."""
    calls = []

    class Counting(Handler):
        def do_GET(self):
            calls.append(self.path)
            super().do_GET()

    plan = {"name": "y", **LOG, "id": "parcel", "look_back": look_back, "split": "2026-10-01", "as_of": "2027-01-01"}
    pathlib.Path("plan.json").write_text(json.dumps(plan))
    pathlib.Path("columns.json").write_text(json.dumps([{"name": "c", **LOG, "summary": "latest", "max_age": "90m"}]))
    lines = [(f"{fact},{stamp(at)},{depot}", fact, at) for depot in DEPOTS for fact, at in examples]
    pathlib.Path("examples.csv").write_text("parcel,at,depot\n" + "".join(f"{line}\n" for line, _, _ in lines))

    with serving({("s", depot): log for depot in DEPOTS}, Counting) as url:
        started, before = time.monotonic(), resource.getrusage(resource.RUSAGE_CHILDREN)
        printed = subprocess.run(
            [os.environ["PROGRAM"], "examples.csv", "columns.json", "--out", "table.csv"]
            + ["--backtest", "plan.json", "--outcomes", "outcomes.csv"],
            env={**os.environ, "DEPOTS_URL": url, "DELIVERIES_URL": url},
            stdout=subprocess.PIPE,
            text=True,
            check=True,
        ).stdout
        elapsed, after = time.monotonic() - started, resource.getrusage(resource.RUSAGE_CHILDREN)

    # The limit is on the program's own time, since this service doesn't answer at once on a busy machine.
    busy = after.ru_utime + after.ru_stime - before.ru_utime - before.ru_stime
    print(f"{name}: {len(calls)} calls, {elapsed:.1f} s, of which the program took {busy:.1f} s")
    assert len(calls) <= 265 * len(DEPOTS) and busy < 10 * len(DEPOTS), name

    table, outcomes, counts = ["parcel,at,depot,c"], ["parcel,at,depot,y_set,y_state,y"], collections.Counter()
    for line, fact, at in lines:
        part, cutoff = ("train", SPLIT) if at < SPLIT else ("test", AS_OF)
        state, value = expected(fact, at, cutoff)
        table.append(f"{line},{log[at // STEP]['value'] if at >= 0 else ''}")
        outcomes.append(f"{line},{part},{state},{value}")
        counts[part, state] += 1
    assert pathlib.Path("table.csv").read_text().splitlines() == table, f"{name}: the table is wrong"
    assert pathlib.Path("outcomes.csv").read_text().splitlines() == outcomes, f"{name}: the outcomes are wrong"
    assert printed.splitlines()[-2:] == [
        ",".join([part] + [str(counts[part, state]) for state in STATES]) for part in ["train", "test"]
    ], f"{name}: {printed}"


steps = range(0, AS_OF, STEP)
log = [{"id": str(at), "happened_at": stamp(at), "recorded_at": stamp(at), "value": at} for at in steps]
check(
    "a fact for each example",
    log,
    "7d",
    [(fact, fact - rng.randrange(3 * DAY)) for fact in rng.sample(steps, 100_000)],
    lambda fact, at, cutoff: ("early", "") if fact == at else ("known", fact) if fact <= cutoff else ("pending", ""),
)

check(
    "one fact, corrected again and again",
    [{**record, "id": "a"} for record in log],
    "3000y",
    [("a", rng.randrange(-DAY, AS_OF)) for _ in range(100_000)],
    lambda _, at, cutoff: ("early", "") if at >= 0 else ("known", cutoff),
)
