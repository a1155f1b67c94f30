#!/usr/bin/env python3
# Runs the built program on a year of history with late and corrected facts, and checks a sample of its rows by
# replaying the whole logs. An argument multiplies the numbers of examples and facts.
import math
import random

from harness import DAY, DEMO, HOUR, YEAR, read_rows, record, run, scale, serving, stamp, write_examples

DEPOTS = [f"dépôt {number} & co" for number in range(20)]
rng = random.Random(1)


def make_log(fact_count):
    log = []
    for fact in range(fact_count):
        happened = rng.randrange(YEAR)
        log.append((happened + rng.randrange(6 * HOUR), happened, fact, rng.uniform(-20, 200)))
        if rng.random() < 0.2:
            moved = happened - rng.randrange(2 * DAY)
            log.append((happened + rng.randrange(10 * DAY), moved, fact, rng.choice([None, 1 / 3])))
    return sorted(log, key=lambda record: record[0])


def as_served(series, logs):
    return {
        (series, depot): [record(fact, happened, recorded, value) for recorded, happened, fact, value in log]
        for depot, log in logs.items()
    }


def known_values(log, at, max_age):
    beliefs = {fact: (happened, recorded, value) for recorded, happened, fact, value in log if recorded <= at}
    usable = [belief for belief in beliefs.values() if belief[2] is not None and at - belief[0] <= max_age]
    return [value for _, _, value in sorted(usable)]


backlogs = {depot: make_log(1_000 * scale()) for depot in DEPOTS}
delays = {depot: make_log(10_000 * scale()) for depot in DEPOTS}
examples = [(rng.randrange(YEAR), rng.choice(DEPOTS)) for _ in range(100_000 * scale())]
lines = [[stamp(at), depot] for at, depot in examples]
write_examples(lines, line_ending="\r\n")

with serving(as_served("backlog", backlogs)) as depots, serving(as_served("delay_minutes", delays)) as deliveries:
    ran = run(depots, ["examples.csv", DEMO / "columns.json", "--out", "table.csv"], deliveries_url=deliveries)
print(f"{len(examples)} examples took {ran.seconds:.1f} s")

rows = read_rows()
assert [row[:2] for row in rows] == lines
for (at, depot), (_, _, backlog, delay) in zip(examples[:500], rows):
    values = known_values(backlogs[depot], at, 12 * HOUR)
    assert float(backlog) == values[-1] if values else backlog == "", (at, depot, backlog)
    values = known_values(delays[depot], at, 7 * DAY)
    assert math.isclose(float(delay), sum(values) / len(values)) if values else delay == "", (at, depot, delay)
