#!/usr/bin/env python3
# Checks that a long max_age costs `latest` little on logs whose facts are usually withdrawn, as open incidents are.
import itertools
import json
import os
import pathlib
import random
import resource
import subprocess
import sys
import time

sys.path.insert(0, str(pathlib.Path(__file__).resolve().parent.parent / "demo"))
from services import serving


def stamp(minute):
    return time.strftime("%Y-%m-%dT%H:%M:%SZ", time.gmtime(1_798_761_600 + 60 * minute))


def run(log, moments, max_age):
    """Each record is when it's recorded, its id, when it happened and its value. Returns the cells, what was printed,
    and the program's CPU time, which a busy machine hardly changes."""
    column = {"name": "c", "service": "depots", "series": "s", "key": "depot", "summary": "latest", "max_age": max_age}
    pathlib.Path("columns.json").write_text(json.dumps([column]))
    pathlib.Path("examples.csv").write_text("at,depot\n" + "".join(f"{stamp(at)},north\n" for at in moments))
    served = [
        {"id": str(fact), "happened_at": stamp(happened), "recorded_at": stamp(recorded), "value": value}
        for recorded, fact, happened, value in log
    ]
    before = resource.getrusage(resource.RUSAGE_CHILDREN).ru_utime
    with serving({("s", "north"): served}) as url:
        printed = subprocess.run(
            [os.environ["PROGRAM"], "examples.csv", "columns.json", "--out", "table.csv"],
            env={**os.environ, "DEPOTS_URL": url, "DELIVERIES_URL": url},
            stdout=subprocess.PIPE,
            text=True,
            check=True,
            timeout=60,
        ).stdout
    cells = [line.split(",")[2] for line in pathlib.Path("table.csv").read_text().splitlines()[1:]]
    return cells, printed, resource.getrusage(resource.RUSAGE_CHILDREN).ru_utime - before


log = [record for i in range(130_000) for record in [(4 * i, i, 4 * i, i % 13), (4 * i + 1, i, 4 * i, None)]]
moments = range(0, 500_000, 5)
cells, printed, busy = run(log, moments, "365d")
assert cells == ["" if at % 4 else str(at // 4 % 13) for at in moments]
assert printed == "column,filled,stale,missing\nc,25000,0,75000\n"
assert busy < 10, f"{busy:.1f} s"

# A fact is recorded each minute. These give when it happened, and when it's withdrawn.
MINUTES = 30_000
rng = random.Random(1)
HAPPENINGS = {"on time": lambda at: at, "at any earlier time": lambda at: rng.randint(0, at)}
ENDINGS = {
    "at once": lambda at: at,
    "after any time": lambda at: at + int(MINUTES ** rng.random()),
    "halfway, newest first": lambda at: max(at, MINUTES // 2 + (MINUTES // 2 - at) // 100),
}

# These give what a fact's records say, besides or in place of being withdrawn.
STORIES = {
    "all withdrawn": lambda at, happened, ends: [(at, at, happened, at), (ends, at, happened, None)],
    "a few stand": lambda at, happened, ends: [(at, at, happened, at)] + [(ends, at, ends, None)] * (at % 1000 > 0),
    "older ones stand": lambda at, happened, ends: (
        [(at, at, happened, at), (ends, at, happened, None)] if at % 3 else [(at, at, -at, at)]
    ),
    "backdated": lambda at, happened, ends: [(at, at, happened, at), (ends, at, -at, -at)],
}


def expected_cell(log, at):
    standing = {fact: (happened, i, value) for i, (recorded, fact, happened, value) in enumerate(log) if recorded <= at}
    return str(max((each for each in standing.values() if each[2] is not None), default=[""])[-1])


moments = range(MINUTES)
_, _, plain = run([(at // 2, at, at // 2, at) for at in range(2 * MINUTES)], moments, "1y")
for names in itertools.product(HAPPENINGS, ENDINGS, STORIES):
    happening, ending, story = HAPPENINGS[names[0]], ENDINGS[names[1]], STORIES[names[2]]
    log = sorted((record for at in moments for record in story(at, happening(at), ending(at))), key=lambda each: each[0])
    cells, _, busy = run(log, moments, "1y")
    assert busy < 3 * plain + 0.5, f"{names}: {busy:.1f} s, and {plain:.1f} s with nothing withdrawn"
    for at in rng.sample(moments, 10):
        assert cells[at] == expected_cell(log, at), (names, at)
