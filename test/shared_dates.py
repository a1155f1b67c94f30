#!/usr/bin/env python3
# Checks that examples which share a few dates cost little more than one example for each date.
import random

from harness import MINUTE, column, read_rows, record, run, serving, write_columns, write_examples

DATES = [f"2026-12-{day:02}" for day in range(1, 31)]


def yearly(name, summary, series="steady", key="depot"):
    return column("365d", name=name, summary=summary, series=series, key=key)


def table_of(examples, columns, url):
    """Returns the table's rows, and the run."""
    write_columns(columns)
    write_examples(examples, headings="at,depot,note")
    ran = run(url, timeout=60)
    return read_rows(), ran


steady = [record(i, 2 * i * MINUTE, 2 * i * MINUTE, i % 13) for i in range(260_000)]
logs = {("steady", "north"): steady, ("steady", "south"): steady[:20_000]}

# A `latest` is slow on this one, since most of its facts are yet to happen.
logs["early", "north"] = [record(i, 9 * i * MINUTE, 2 * i * MINUTE, i % 13) for i in range(100_000)]

with serving(logs) as url:
    rows, ran = table_of([[DATES[i % 30], "north", ""] for i in range(100_000)], [yearly("c", "average")], url)
    assert {row[3] for row in rows[0::30]} == {"5.999912675013826"} and {row[3] for row in rows[29::30]} == {"6"}
    assert ran.printed == "column,filled,stale,missing\nc,100000,0,0\n"
    assert ran.user_seconds < 10, f"{ran.user_seconds:.1f} s"

    # The rows differ in their notes, and in the key of one column, so only the cells can be shared.
    columns = [yearly(summary, summary) for summary in ["latest", "average", "minimum", "maximum"]]
    columns += [yearly("early", "latest", series="early"), yearly("noted", "latest", key="note")]
    pairs = [(date, depot) for date in DATES for depot in ["north", "south"]]
    rows, ran = table_of([[date, depot, ""] for date, depot in pairs], columns, url)
    cells, alone = {pair: row[3:] for pair, row in zip(pairs, rows, strict=True)}, ran.user_seconds

    given = pairs * 1500
    orders = {"in turn": given, "sorted": sorted(given), "shuffled": random.Random(1).sample(given, len(given))}
    for name, order in orders.items():
        examples = [[date + "T00:00:00Z" * (i % 2), depot, f"n{i % 499}"] for i, (date, depot) in enumerate(order)]
        rows, ran = table_of(examples, columns, url)
        assert rows == [example + cells[pair] for example, pair in zip(examples, order)], name
        busy = ran.user_seconds
        assert busy < 2 * alone + 2, f"{name}: {busy:.1f} s, and {alone:.1f} s for one example a date"
