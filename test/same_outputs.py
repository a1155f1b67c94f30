#!/usr/bin/env python3
# Runs backtests that share their outputs side by side, and interrupts one, on a real disk. An argument multiplies the
# number of trials.
import fcntl
import pathlib
import signal
import threading
import time

from harness import SERIES, Handler, column, read_rows, scale, serving, start, write_columns, write_examples, write_plan

OUTPUTS = [pathlib.Path("saved/table.csv"), pathlib.Path("saved/outcomes.csv")]
called, released = threading.Event(), threading.Event()


class Stalling(Handler):
    def do_GET(self):
        called.set()
        released.wait(60)


def write_parcels(name, count):
    """Each run has a one-letter name, which its examples file and its parcels start with."""
    rows = [[f"{name}{number}", "2027-01-02", "north"] for number in range(count)]
    write_examples(rows, headings="parcel,at,depot", path=f"{name}.csv")


def start_backtest(name, url):
    outputs = ["--out", OUTPUTS[0], "--outcomes", OUTPUTS[1]]
    return start(url, [f"{name}.csv", "columns.json", "--backtest", "plan.json", *outputs])


def saved_runs():
    """Returns the names of the runs whose parcels are in either file."""
    return {row[0][0] for path in OUTPUTS for row in read_rows(path)}


def run_together(names, url):
    runs = [start_backtest(name, url) for name in names]
    assert [run.wait() for run in runs] == [0] * len(names)
    assert len(saved_runs()) == 1, f"the files come from {saved_runs()}"
    assert set(pathlib.Path("saved").iterdir()) == set(OUTPUTS)


pathlib.Path("saved").mkdir(exist_ok=True)
write_columns([column("1d")])
write_plan("1d", split="2027-01-03", as_of="2027-01-04")

with serving({(SERIES, "north"): []}) as url, serving({}, Stalling) as stalled_url:
    for names, count, trials in [("abcdefgh", 100, 30), ("ab", 100_000, 6)]:
        for name in names:
            write_parcels(name, count)
        for trial in range(trials * scale()):
            if trial % 2 == 0:
                for path in OUTPUTS:
                    path.unlink(missing_ok=True)
            run_together(names, url)

    for kind in [signal.SIGINT, signal.SIGTERM]:
        run_together("a", url)
        called.clear()
        run = start_backtest("b", stalled_url)
        assert called.wait(60)
        run.send_signal(kind)
        assert run.wait(10) == -kind and saved_runs() == {"a"}

        with OUTPUTS[1].open() as outcomes:
            fcntl.flock(outcomes, fcntl.LOCK_EX)  # as another run does while it saves
            run = start_backtest("b", url)
            time.sleep(1)
            run.send_signal(kind)
            assert run.wait(10) == -kind and saved_runs() == {"a"}

        table = OUTPUTS[0].stat().st_ino
        run = start_backtest("b", url)
        while run.poll() is None and OUTPUTS[0].stat().st_ino == table:
            pass
        run.send_signal(kind)
        run.wait()
        assert saved_runs() == {"b"}, f"after {kind.name}, the files come from {saved_runs()}"

    released.set()
