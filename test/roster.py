#!/usr/bin/env python3
# Runs the built program on a year of rosters, which are recorded days in advance and often changed at short notice, and
# checks a sample of its rows by replaying the whole logs. An argument multiplies the numbers of examples and depots.
import math
import random
import statistics

from harness import DAY, HOUR, SERIES, YEAR, column, read_rows, record, run, scale, serving, stamp
from harness import write_columns, write_examples

DEPOTS = [f"depot {number}" for number in range(20 * scale())]
SUMMARIES = {"latest": lambda values: values[-1], "average": statistics.fmean, "minimum": min, "maximum": max}

# Each is a summary, a max_age and an ahead, in hours. The last two are at and beyond their max_age.
COLUMNS = [(summary, 168, 6) for summary in SUMMARIES]
COLUMNS += [("latest", 168, 0), ("latest", 8760, 48), ("latest", 6, 6), ("latest", 5, 6)]
rng = random.Random(1)


def make_roster():
    log = []
    for shift, starts in enumerate(range(6 * HOUR, YEAR, 8 * HOUR)):
        log.append((starts // DAY * DAY - 3 * DAY, starts, shift, rng.randrange(1, 30)))
        if rng.random() < 0.5:
            moved = starts + rng.choice([0, 0, 2 * HOUR])
            log.append((starts - rng.randrange(12) * HOUR, moved, shift, rng.choice([None, rng.randrange(1, 30)])))
    return sorted(log, key=lambda record: record[0])


def expected_cell(log, at, summary, max_age, ahead):
    target = at + ahead * HOUR
    beliefs = {shift: (happened, recorded, value) for recorded, happened, shift, value in log if recorded <= at}
    values = [
        value
        for happened, recorded, value in sorted(beliefs.values(), key=lambda belief: belief[:2])
        if value is not None and happened <= target and target - min(happened, recorded) <= max_age * HOUR
    ]
    return SUMMARIES[summary](values) if values else None


rosters = {depot: make_roster() for depot in DEPOTS}
examples = [(rng.randrange(365 * 24) * HOUR, rng.choice(DEPOTS)) for _ in range(100_000 * scale())]
lines = [[stamp(at), depot] for at, depot in examples]
write_examples(lines, line_ending="\r\n")
write_columns([
    column(f"{max_age}h", name=f"c{index}", summary=summary, ahead=f"{ahead}h")
    for index, (summary, max_age, ahead) in enumerate(COLUMNS)
])

served = {
    (SERIES, depot): [record(shift, happened, recorded, value) for recorded, happened, shift, value in log]
    for depot, log in rosters.items()
}
with serving(served) as url:
    print(f"{len(examples)} examples took {run(url).seconds:.1f} s")

rows = read_rows()
assert [row[:2] for row in rows] == lines
for (at, depot), row in zip(examples[:500], rows):
    for wanted, cell in zip(COLUMNS, row[2:], strict=True):
        expected = expected_cell(rosters[depot], at, *wanted)
        assert cell == "" if expected is None else math.isclose(float(cell), expected), (at, depot, wanted, cell)
