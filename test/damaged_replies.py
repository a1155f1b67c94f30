#!/usr/bin/env python3
# Sends the built program replies whose bodies are damaged, over real sockets.
import concurrent.futures
import gzip
import json
import pathlib
import tempfile

from harness import SERIES, answer_as_usual, column, counting, record, run, write_columns, write_examples

LOG = [record("a", 0, 0, 7)]
TABLE = "at,depot,c\n2026-01-01,north,7\n"
PAGE = json.dumps({"records": LOG, "next": None}).encode()
ZIPPED = gzip.compress(PAGE)
GZIP = "Content-Encoding: gzip\r\n"
MAX_BYTES = 16 << 20


def sized(headers, body):
    return f"{headers}Content-Length: {len(body)}\r\n", body


# Each is some headers and a body. The connection closes after it.
DAMAGED = {
    "cut off, with no length": (GZIP, ZIPPED[:20]),
    "cut off, with a length to match": sized(GZIP, ZIPPED[:20]),
    "cut off in its trailer": (GZIP, ZIPPED[:-4]),
    "shorter than its length": (sized(GZIP, ZIPPED)[0], ZIPPED[:20]),
    "plain text labelled as gzip": sized(GZIP, PAGE),
    "empty": sized(GZIP, b""),
    "a wrong checksum": sized(GZIP, ZIPPED[:-8] + bytes(4) + ZIPPED[-4:]),
    "followed by junk": sized(GZIP, ZIPPED + b"junk"),
    "bad chunks": (GZIP + "Transfer-Encoding: chunked\r\n", b"zz\r\n"),
    "half of a page, zipped whole": (GZIP, gzip.compress(PAGE[:20])),
    "another coding": sized("Content-Encoding: br\r\n", ZIPPED),
    "too large": sized("", PAGE.ljust(MAX_BYTES + 1)),
    "too large once unzipped": sized(GZIP, gzip.compress(PAGE.ljust(MAX_BYTES + 1))),
}

WHOLE = {
    "with a length": sized(GZIP, ZIPPED),
    "with no length": (GZIP, ZIPPED),
    "in two members": sized(GZIP, gzip.compress(PAGE[:20]) + gzip.compress(PAGE[20:])),
    "under its other name": sized("Content-Encoding: X-Gzip\r\n", ZIPPED),
    "as large as is allowed": sized(GZIP, gzip.compress(PAGE.ljust(MAX_BYTES))),
}


def run_with(status, reply, count):
    """The first `count` calls get this reply. Returns the exit code, the table and the time of each call."""

    def answer(call, number):
        assert call.headers["Accept-Encoding"] == "gzip"
        if number > count:
            return answer_as_usual(call)
        wait = "" if status == 200 else "Retry-After: 2\r\n"
        call.wfile.write(f"HTTP/1.1 {status} X\r\nConnection: close\r\n{wait}{reply[0]}\r\n".encode() + reply[1])
        call.close_connection = True

    with tempfile.TemporaryDirectory(dir=".") as folder, counting({(SERIES, "north"): LOG}, answer) as (url, calls):
        table = pathlib.Path(folder, "table.csv")
        table.write_text("an earlier table")
        ran = run(url, ["examples.csv", "columns.json", "--out", table], check=False)
        return ran.code, table.read_text(), calls


def error_is_retried(status, name):
    code, table, calls = run_with(status, DAMAGED[name], 1)
    return (code, table, len(calls)) == (0, TABLE, 3) and calls[1] - calls[0] >= 2


def lasting_error_is_not_retried(name):
    code, table, calls = run_with(404, DAMAGED[name], 1)
    return (code, table, len(calls)) == (3, "an earlier table", 1)


def damaged_page_is_refused(name):
    return run_with(200, DAMAGED[name], 99)[:2] == (3, "an earlier table")


def whole_page_is_read(name):
    code, table, calls = run_with(200, WHOLE[name], 99)
    return (code, table, len(calls)) == (0, TABLE, 2)


write_examples([["2026-01-01", "north"]])
write_columns([column("1d")])
checks = [(error_is_retried, status, name) for status in [408, 425, 429, 500, 502, 503] for name in DAMAGED]
checks += [(check, name) for check in [lasting_error_is_not_retried, damaged_page_is_refused] for name in DAMAGED]
checks += [(whole_page_is_read, name) for name in WHOLE]
with concurrent.futures.ThreadPoolExecutor(16) as pool:
    passed = list(pool.map(lambda check: check[0](*check[1:]), checks))
failures = [f"{check[0].__name__}{check[1:]}" for check, ok in zip(checks, passed) if not ok]
assert not failures, f"{len(failures)} of {len(checks)} failed:\n" + "\n".join(failures)
