#!/usr/bin/env python3
# Runs backtests on a year of history, and checks their calls, their time and every row. An argument multiplies
# the number of depots.
import collections
import pathlib
import random

from harness import BACKTEST_ARGUMENTS, DAY, MINUTE, SERIES, YEAR, column, counting, record, run, scale, stamp
from harness import write_columns, write_examples, write_plan

DEPOTS = [f"depot {number}" for number in range(scale())]
STEP = 2 * MINUTE
SPLIT, AS_OF = 273 * DAY, YEAR  # the starts of October 2026 and of 2027
STATES = ["known", "pending", "withdrawn", "early", "missing"]
rng = random.Random(1)


def check(name, log, look_back, examples, expected):
    """The log has a record every two minutes, whose value is its second of 2026. Each example is an id and a
    second, and `expected` gives its state and value from those and its cutoff."""
    write_plan(look_back, split="2026-10-01", as_of="2027-01-01", service="deliveries")
    write_columns([column("90m", service="deliveries")])
    given = [(fact, at, depot) for depot in DEPOTS for fact, at in examples]
    write_examples(([str(fact), stamp(at), depot] for fact, at, depot in given), headings="parcel,at,depot")
    with counting({(SERIES, depot): log for depot in DEPOTS}) as (url, calls):
        ran = run(url, BACKTEST_ARGUMENTS)

    # The limit is on the program's own time, since this service doesn't answer at once on a busy machine.
    busy = ran.user_seconds + ran.system_seconds
    print(f"{name}: {len(calls)} calls, {ran.seconds:.1f} s, of which the program took {busy:.1f} s")
    assert len(calls) <= 265 * len(DEPOTS) and busy < 10 * len(DEPOTS), name

    table, outcomes, counts = ["parcel,at,depot,c"], ["parcel,at,depot,y_set,y_state,y"], collections.Counter()
    for fact, at, depot in given:
        line = f"{fact},{stamp(at)},{depot}"
        part, cutoff = ("train", SPLIT) if at < SPLIT else ("test", AS_OF)
        state, value = expected(fact, at, cutoff)
        table.append(f"{line},{log[at // STEP]['value'] if at >= 0 else ''}")
        outcomes.append(f"{line},{part},{state},{value}")
        counts[part, state] += 1
    assert pathlib.Path("table.csv").read_text().splitlines() == table, f"{name}: the table is wrong"
    assert pathlib.Path("outcomes.csv").read_text().splitlines() == outcomes, f"{name}: the outcomes are wrong"
    assert ran.printed.splitlines()[-2:] == [
        ",".join([part] + [str(counts[part, state]) for state in STATES]) for part in ["train", "test"]
    ], f"{name}: {ran.printed}"


steps = range(0, AS_OF, STEP)
log = [record(at, at, at, at) for at in steps]
check(
    "a fact for each example",
    log,
    "7d",
    [(fact, fact - rng.randrange(3 * DAY)) for fact in rng.sample(steps, 100_000)],
    lambda fact, at, cutoff: ("early", "") if fact == at else ("known", fact) if fact <= cutoff else ("pending", ""),
)

check(
    "one fact, corrected again and again",
    [record("a", at, at, at) for at in steps],
    "3000y",
    [("a", rng.randrange(-DAY, AS_OF)) for _ in range(100_000)],
    lambda _, at, cutoff: ("early", "") if at >= 0 else ("known", cutoff),
)
