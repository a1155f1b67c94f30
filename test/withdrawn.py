#!/usr/bin/env python3
# Checks that a long max_age costs `latest` little on logs whose facts are usually withdrawn, as open incidents are.
import json
import os
import pathlib
import resource
import subprocess
import sys
import time

sys.path.insert(0, str(pathlib.Path(__file__).resolve().parent.parent / "demo"))
from services import serving


def stamp(minute):
    return time.strftime("%Y-%m-%dT%H:%M:%SZ", time.gmtime(1_798_761_600 + 60 * minute))


def run(log, moments, max_age):
    """Each record is when it's recorded, its id, when it happened and its value. Returns the cells, what was printed,
    and the program's CPU time, which a busy machine hardly changes."""
    column = {"name": "c", "service": "depots", "series": "s", "key": "depot", "summary": "latest", "max_age": max_age}
    pathlib.Path("columns.json").write_text(json.dumps([column]))
    pathlib.Path("examples.csv").write_text("at,depot\n" + "".join(f"{stamp(at)},north\n" for at in moments))
    served = [
        {"id": str(fact), "happened_at": stamp(happened), "recorded_at": stamp(recorded), "value": value}
        for recorded, fact, happened, value in log
    ]
    before = resource.getrusage(resource.RUSAGE_CHILDREN).ru_utime
    with serving({("s", "north"): served}) as url:
        printed = subprocess.run(
            [os.environ["PROGRAM"], "examples.csv", "columns.json", "--out", "table.csv"],
            env={**os.environ, "DEPOTS_URL": url, "DELIVERIES_URL": url},
            stdout=subprocess.PIPE,
            text=True,
            check=True,
            timeout=60,
        ).stdout
    cells = [line.split(",")[2] for line in pathlib.Path("table.csv").read_text().splitlines()[1:]]
    return cells, printed, resource.getrusage(resource.RUSAGE_CHILDREN).ru_utime - before


log = [record for i in range(130_000) for record in [(4 * i, i, 4 * i, i % 13), (4 * i + 1, i, 4 * i, None)]]
moments = range(0, 500_000, 5)
cells, printed, busy = run(log, moments, "365d")
assert cells == ["" if at % 4 else str(at // 4 % 13) for at in moments]
assert printed == "column,filled,stale,missing\nc,25000,0,75000\n"
assert busy < 10, f"{busy:.1f} s"
