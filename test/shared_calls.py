#!/usr/bin/env python3
# Counts the calls that a short max_age takes on a year of history, and checks every row and count.
import math
import pathlib
import random

from harness import DAY, HOUR, MINUTE, SERIES, YEAR, answer_as_usual, column, counting, record, run, stamp
from harness import write_columns, write_examples

TABLE = pathlib.Path("table.csv")
rng = random.Random(1)

# Each record's value is the second of 2026 at which it happened and was recorded.
LOGS = {interval: [record(at, at, at, at) for at in range(0, YEAR, interval)] for interval in [HOUR, 2 * MINUTE]}


def count_calls(interval, examples, max_age, page_size=1000, good_calls=math.inf):
    """Returns the run, and how many calls it made."""

    def answer(call, number):
        if number > good_calls:
            return call.send_error(500)
        call.path = call.path.replace("limit=1000", f"limit={page_size}")
        answer_as_usual(call)

    write_columns([column(max_age)])
    write_examples([stamp(at), key] for at, key in examples)
    with counting({(SERIES, key): LOGS[interval] for _, key in examples}, answer) as (url, calls):
        ran = run(url, check=False)
    return ran, len(calls)


def check(name, interval, examples, max_age, max_calls, page_size=1000):
    ran, calls = count_calls(interval, examples, max_age, page_size)
    print(f"{name}: {calls} calls")
    assert ran.code == 0, f"{name}: {ran.errors}"
    assert calls <= max_calls, f"{name}: {calls} calls, where {max_calls} are allowed"
    assert ran.printed == f"column,filled,stale,missing\nc,{len(examples)},0,0\n", f"{name}: {ran.printed}"
    rows = "".join(f"{stamp(at)},{key},{at - at % interval}\n" for at, key in examples)
    assert TABLE.read_text() == "at,depot,c\n" + rows, f"{name}: the table is wrong"


scattered = [(rng.randrange(YEAR), f"depot {rng.randrange(20)}") for _ in range(20_000)]
check("twenty hourly logs", HOUR, scattered, "90m", max_calls=220)

noons = [(day * DAY + 12 * HOUR, "north") for day in range(365)]
check("every noon", HOUR, noons, "90m", max_calls=11)
check("every noon, in pages of 100", HOUR, noons, "90m", max_calls=90, page_size=100)

scattered = [(rng.randrange(YEAR), "north") for _ in range(3_000)]
check("a busy log", 2 * MINUTE, scattered, "5m", max_calls=265)

far_apart = [(day * DAY + hour * HOUR, "north") for day in [1, 364] for hour in range(24)]
check("January 2 and December 31", 2 * MINUTE, far_apart, "5m", max_calls=5)

TABLE.write_text("an earlier table")
ran, _ = count_calls(HOUR, noons, "90m", good_calls=2)
assert (ran.code, ran.printed, TABLE.read_text()) == (3, "", "an earlier table"), ran
