#!/usr/bin/env python3
# Checks that a long max_age costs `latest` little on logs whose facts are usually withdrawn, as open incidents are.
import itertools
import random

from harness import MINUTE, SERIES, column, read_rows, record, run, serving, stamp, write_columns, write_examples


def latest_at(moments, log, max_age):
    """Each entry of the log is when it's recorded, its id, when it happened and its value. Times are in minutes.
    Returns the cells, and the run."""
    write_columns([column(max_age)])
    write_examples([stamp(at * MINUTE), "north"] for at in moments)
    served = [record(fact, happened * MINUTE, recorded * MINUTE, value) for recorded, fact, happened, value in log]
    with serving({(SERIES, "north"): served}) as url:
        ran = run(url, timeout=60)
    return [cell for _, _, cell in read_rows()], ran


log = [entry for i in range(130_000) for entry in [(4 * i, i, 4 * i, i % 13), (4 * i + 1, i, 4 * i, None)]]
moments = range(0, 500_000, 5)
cells, ran = latest_at(moments, log, "365d")
assert cells == ["" if at % 4 else str(at // 4 % 13) for at in moments]
assert ran.printed == "column,filled,stale,missing\nc,25000,0,75000\n"
assert ran.user_seconds < 10, f"{ran.user_seconds:.1f} s"

# A fact is recorded each minute. These give when it happened, and when it's withdrawn.
MINUTES = 30_000
rng = random.Random(1)
HAPPENINGS = {"on time": lambda at: at, "at any earlier time": lambda at: rng.randint(0, at)}
ENDINGS = {
    "at once": lambda at: at,
    "after any time": lambda at: at + int(MINUTES ** rng.random()),
    "halfway, newest first": lambda at: max(at, MINUTES // 2 + (MINUTES // 2 - at) // 100),
}

# These give what a fact's records say, besides or in place of being withdrawn.
STORIES = {
    "all withdrawn": lambda at, happened, ends: [(at, at, happened, at), (ends, at, happened, None)],
    "a few stand": lambda at, happened, ends: [(at, at, happened, at)] + [(ends, at, ends, None)] * (at % 1000 > 0),
    "older ones stand": lambda at, happened, ends: (
        [(at, at, happened, at), (ends, at, happened, None)] if at % 3 else [(at, at, -at, at)]
    ),
    "backdated": lambda at, happened, ends: [(at, at, happened, at), (ends, at, -at, -at)],
}


def expected_cell(log, at):
    standing = {fact: (happened, i, value) for i, (recorded, fact, happened, value) in enumerate(log) if recorded <= at}
    return str(max((each for each in standing.values() if each[2] is not None), default=[""])[-1])


moments = range(MINUTES)
plain = latest_at(moments, [(at // 2, at, at // 2, at) for at in range(2 * MINUTES)], "1y")[1].user_seconds
for names in itertools.product(HAPPENINGS, ENDINGS, STORIES):
    happening, ending, story = HAPPENINGS[names[0]], ENDINGS[names[1]], STORIES[names[2]]
    log = sorted((entry for at in moments for entry in story(at, happening(at), ending(at))), key=lambda each: each[0])
    cells, ran = latest_at(moments, log, "1y")
    busy = ran.user_seconds
    assert busy < 3 * plain + 0.5, f"{names}: {busy:.1f} s, and {plain:.1f} s with nothing withdrawn"
    for at in rng.sample(moments, 10):
        assert cells[at] == expected_cell(log, at), (names, at)
