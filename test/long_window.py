#!/usr/bin/env python3
# Checks that `latest` takes no longer when its max_age covers the whole log than when it's an hour, on logs
# of several shapes.
from harness import MINUTE, SERIES, column, read_rows, record, run, serving, stamp, write_columns, write_examples

MINUTES = 80_000

# Each gives the id, the minute that it happened and the value of what's recorded at a minute.
SHAPES = {
    "steady": lambda at: (at, at, at),
    "out of order": lambda at: (at, at - at * 7919 % 50, at),
    "a little ahead of time": lambda at: (at, at + at % 5, at),
    "a few dated years ahead": lambda at: (at, at + 10**7 if at % 20_000 == 1 else at, at),
    "each fact corrected": lambda at: (at // 2, at // 2 * 2, at),
    "one fact corrected again and again": lambda at: (0, 0, at),
    "some withdrawn": lambda at: (at - 1, at - 1, None) if at % 3 == 2 else (at, at, at),
    "all tied": lambda at: (at, 0, at),
    "old facts loaded newest first": lambda at: (at, -at, at),
    "old facts loaded oldest first": lambda at: (at, at - MINUTES if at else 0, at),
}


def make_log(shape):
    shaped = [(at, *shape(at)) for at in range(MINUTES)]
    return [record(fact, happened * MINUTE, at * MINUTE, value) for at, fact, happened, value in shaped]


def time_with(max_age, url):
    write_columns([column(max_age)])
    return run(url).user_seconds


write_examples([stamp(at * MINUTE), "north"] for at in range(MINUTES))
for name, shape in SHAPES.items():
    with serving({(SERIES, "north"): make_log(shape)}) as url:
        short, long = time_with("1h", url), time_with("1y", url)
    assert all(cell for _, _, cell in read_rows()), f"{name}: a cell is empty"
    assert long < 3 * short + 0.5, f"{name}: {short:.1f} s for an hour, and {long:.1f} s for a year"
