#!/usr/bin/env python3
# Checks that examples which share a few dates cost little more than one example for each date.
import json
import os
import pathlib
import random
import resource
import subprocess
import sys
import time

sys.path.insert(0, str(pathlib.Path(__file__).resolve().parent.parent / "demo"))
from services import serving

DATES = [f"2027-12-{day:02}" for day in range(1, 31)]


def stamp(minute):
    return time.strftime("%Y-%m-%dT%H:%M:%SZ", time.gmtime(1_798_761_600 + 60 * minute))


def column(name, summary, series="steady", key="depot"):
    return {"name": name, "service": "depots", "series": series, "key": key, "summary": summary, "max_age": "365d"}


def run(url, columns, lines):
    """Returns the table's rows, what was printed, and the program's CPU time, which a busy machine hardly changes."""
    pathlib.Path("columns.json").write_text(json.dumps(columns))
    pathlib.Path("examples.csv").write_text("at,depot,note\n" + "".join(f"{line}\n" for line in lines))
    before = resource.getrusage(resource.RUSAGE_CHILDREN).ru_utime
    printed = subprocess.run(
        [os.environ["PROGRAM"], "examples.csv", "columns.json", "--out", "table.csv"],
        env={**os.environ, "DEPOTS_URL": url, "DELIVERIES_URL": url},
        stdout=subprocess.PIPE,
        text=True,
        check=True,
        timeout=60,
    ).stdout
    rows = [line.split(",") for line in pathlib.Path("table.csv").read_text().splitlines()[1:]]
    return rows, printed, resource.getrusage(resource.RUSAGE_CHILDREN).ru_utime - before


steady = [
    {"id": str(i), "happened_at": stamp(2 * i), "recorded_at": stamp(2 * i), "value": i % 13} for i in range(260_000)
]
logs = {("steady", "north"): steady, ("steady", "south"): steady[:20_000]}

# A `latest` is slow on this one, since most of its facts are yet to happen.
logs["early", "north"] = [{**record, "happened_at": stamp(9 * i)} for i, record in enumerate(steady[:100_000])]

with serving(logs) as url:
    rows, printed, busy = run(url, [column("c", "average")], [f"{DATES[i % 30]},north," for i in range(100_000)])
    assert {row[3] for row in rows[0::30]} == {"5.999912675013826"} and {row[3] for row in rows[29::30]} == {"6"}
    assert printed == "column,filled,stale,missing\nc,100000,0,0\n"
    assert busy < 10, f"{busy:.1f} s"

    # The rows differ in their notes, and in the key of one column, so only the cells can be shared.
    columns = [column(summary, summary) for summary in ["latest", "average", "minimum", "maximum"]]
    columns += [column("early", "latest", series="early"), column("noted", "latest", key="note")]
    pairs = [(date, depot) for date in DATES for depot in ["north", "south"]]
    rows, _, alone = run(url, columns, [f"{date},{depot}," for date, depot in pairs])
    cells = {pair: row[3:] for pair, row in zip(pairs, rows, strict=True)}

    given = pairs * 1500
    orders = {"in turn": given, "sorted": sorted(given), "shuffled": random.Random(1).sample(given, len(given))}
    for name, order in orders.items():
        lines = [f"{date}{'T00:00:00Z' * (i % 2)},{depot},n{i % 499}" for i, (date, depot) in enumerate(order)]
        rows, _, busy = run(url, columns, lines)
        assert rows == [line.split(",") + cells[pair] for line, pair in zip(lines, order)], name
        assert busy < 2 * alone + 2, f"{name}: {busy:.1f} s, and {alone:.1f} s for one example a date"
