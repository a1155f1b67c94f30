#!/usr/bin/env python3
# Runs backtests that share their outputs side by side, and interrupts one, on a real disk. An argument multiplies the
# number of trials.
import fcntl
import json
import os
import pathlib
import signal
import subprocess
import sys
import threading
import time

sys.path.insert(0, str(pathlib.Path(__file__).resolve().parent.parent / "demo"))
from services import Handler, serving

SCALE = int(sys.argv[1]) if len(sys.argv) > 1 else 1
LOG = {"service": "depots", "series": "s", "key": "depot"}
OUTPUTS = [pathlib.Path("saved/table.csv"), pathlib.Path("saved/outcomes.csv")]
called, released = threading.Event(), threading.Event()


class Stalling(Handler):
    def do_GET(self):
        called.set()
        released.wait(60)


def write_examples(names, count):
    for name in names:
        lines = "".join(f"{name}{number},2027-01-02,north\n" for number in range(count))
        pathlib.Path(f"{name}.csv").write_text("parcel,at,depot\n" + lines)


def start(name, url):
    return subprocess.Popen(
        [os.environ["PROGRAM"], f"{name}.csv", "columns.json", "--backtest", "plan.json"]
        + ["--out", OUTPUTS[0], "--outcomes", OUTPUTS[1]],
        env={**os.environ, "DEPOTS_URL": url, "DELIVERIES_URL": url},
        stdout=subprocess.DEVNULL,
        preexec_fn=lambda: signal.signal(signal.SIGINT, signal.SIG_DFL),  # A background job would ignore it.
    )


def saved_runs():
    """Returns the names of the runs whose parcels are in either file."""
    return {line[0] for path in OUTPUTS for line in path.read_text().splitlines()[1:]}


def run_together(names, url):
    runs = [start(name, url) for name in names]
    assert [run.wait() for run in runs] == [0] * len(names)
    assert len(saved_runs()) == 1, f"the files come from {saved_runs()}"
    assert set(pathlib.Path("saved").iterdir()) == set(OUTPUTS)


pathlib.Path("saved").mkdir(exist_ok=True)
pathlib.Path("columns.json").write_text(json.dumps([{"name": "c", **LOG, "summary": "latest", "max_age": "1d"}]))
plan = {"name": "y", **LOG, "id": "parcel", "look_back": "1d", "split": "2027-01-03", "as_of": "2027-01-04"}
pathlib.Path("plan.json").write_text(json.dumps(plan))

with serving({("s", "north"): []}) as url, serving({}, Stalling) as stalled_url:
    for names, count, trials in [("abcdefgh", 100, 30), ("ab", 100_000, 6)]:
        write_examples(names, count)
        for trial in range(trials * SCALE):
            if trial % 2 == 0:
                for path in OUTPUTS:
                    path.unlink(missing_ok=True)
            run_together(names, url)

    for kind in [signal.SIGINT, signal.SIGTERM]:
        run_together("a", url)
        called.clear()
        run = start("b", stalled_url)
        assert called.wait(60)
        run.send_signal(kind)
        assert run.wait(10) == -kind and saved_runs() == {"a"}

        with OUTPUTS[1].open() as outcomes:
            fcntl.flock(outcomes, fcntl.LOCK_EX)  # as another run does while it saves
            run = start("b", url)
            time.sleep(1)
            run.send_signal(kind)
            assert run.wait(10) == -kind and saved_runs() == {"a"}

        table = OUTPUTS[0].stat().st_ino
        run = start("b", url)
        while run.poll() is None and OUTPUTS[0].stat().st_ino == table:
            pass
        run.send_signal(kind)
        run.wait()
        assert saved_runs() == {"b"}, f"after {kind.name}, the files come from {saved_runs()}"

    released.set()
