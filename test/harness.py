"""What the scripts here share: writing the program's inputs, serving logs, and running and timing it.

It knows nothing of what a right answer is, which each script works out for itself.
"""
import contextlib
import dataclasses
import json
import os
import pathlib
import resource
import signal
import subprocess
import sys
import time
from datetime import datetime, timezone

DEMO = pathlib.Path(__file__).resolve().parent.parent / "demo"
sys.path.insert(0, str(DEMO))
from services import Handler, serving

# Every time in a script is a number of seconds since the start of 2026, in UTC.
EPOCH = datetime(2026, 1, 1, tzinfo=timezone.utc).timestamp()
MINUTE, HOUR, DAY, YEAR = 60, 3600, 86400, 365 * 86400

# Most scripts need just one series, whose keys are depots.
SERIES = "s"
SOURCE = {"service": "depots", "series": SERIES, "key": "depot"}

TABLE_ARGUMENTS = ["examples.csv", "columns.json", "--out", "table.csv"]
BACKTEST_ARGUMENTS = TABLE_ARGUMENTS + ["--backtest", "plan.json", "--outcomes", "outcomes.csv"]


def scale():
    """Returns the script's argument, by which it multiplies its work."""
    return int(sys.argv[1]) if len(sys.argv) > 1 else 1


def stamp(seconds):
    return time.strftime("%Y-%m-%dT%H:%M:%SZ", time.gmtime(EPOCH + seconds))


def record(fact, happened, recorded, value):
    return {"id": str(fact), "happened_at": stamp(happened), "recorded_at": stamp(recorded), "value": value}


def column(max_age, **fields):
    return {"name": "c", **SOURCE, "summary": "latest", "max_age": max_age, **fields}


def write_columns(columns):
    pathlib.Path("columns.json").write_text(json.dumps(columns))


def write_plan(look_back, split, as_of, **fields):
    plan = {"name": "y", **SOURCE, "id": "parcel", "look_back": look_back, "split": split, "as_of": as_of, **fields}
    pathlib.Path("plan.json").write_text(json.dumps(plan))


def write_examples(rows, headings="at,depot", path="examples.csv", line_ending="\n"):
    """Each row is a list of fields, none of which needs quotes."""
    lines = [headings] + [",".join(row) for row in rows]
    pathlib.Path(path).write_text(line_ending.join(lines) + line_ending, encoding="utf-8")


def read_rows(path="table.csv"):
    """Returns the fields of each row after the headings."""
    return [line.split(",") for line in pathlib.Path(path).read_text(encoding="utf-8").splitlines()[1:]]


def answer_as_usual(call, _number=None):
    Handler.do_GET(call)


@contextlib.contextmanager
def counting(logs, answer=answer_as_usual):
    """Like `serving`, but also yields a list that gets the time of each call. `answer` is given each call's
    handler, and its number, counting from 1."""
    calls = []

    class Counting(Handler):
        def do_GET(self):
            calls.append(time.monotonic())
            answer(self, len(calls))

    with serving(logs, Counting) as url:
        yield url, calls


def settings(url, deliveries_url=None):
    return {**os.environ, "DEPOTS_URL": url, "DELIVERIES_URL": deliveries_url or url}


@dataclasses.dataclass
class Run:
    code: int
    printed: str
    errors: str
    seconds: float
    # These are CPU times, which a busy machine hardly changes. They're only right if no other run ends meanwhile.
    user_seconds: float
    system_seconds: float


def run(url, arguments=TABLE_ARGUMENTS, deliveries_url=None, check=True, timeout=None):
    """Runs the program to its end. With `check`, it has to succeed."""
    started, before = time.monotonic(), resource.getrusage(resource.RUSAGE_CHILDREN)
    process = subprocess.run(
        [os.environ["PROGRAM"], *arguments],
        env=settings(url, deliveries_url),
        capture_output=True,
        text=True,
        timeout=timeout,
    )
    seconds, after = time.monotonic() - started, resource.getrusage(resource.RUSAGE_CHILDREN)
    assert process.returncode == 0 or not check, f"it exited with {process.returncode}: {process.stderr}"
    user_seconds, system_seconds = after.ru_utime - before.ru_utime, after.ru_stime - before.ru_stime
    return Run(process.returncode, process.stdout, process.stderr, seconds, user_seconds, system_seconds)


def start(url, arguments):
    """Starts the program, for a script that runs several at once or signals one."""
    return subprocess.Popen(
        [os.environ["PROGRAM"], *arguments],
        env=settings(url),
        stdout=subprocess.DEVNULL,
        preexec_fn=lambda: signal.signal(signal.SIGINT, signal.SIG_DFL),  # A background job would ignore it.
    )
