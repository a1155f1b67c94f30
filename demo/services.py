"""Runs a command beside two small history services, which serve depots.csv and deliveries.csv.

Usage: python3 demo/services.py COMMAND [ARGUMENT...]
"""
import bisect
import collections
import contextlib
import csv
import http.server
import json
import os
import pathlib
import subprocess
import sys
import threading
import urllib.parse
from datetime import datetime


def moment(text):
    return datetime.fromisoformat(text.replace("Z", "+00:00"))


def page(log, query):
    def count_through(text):
        return bisect.bisect_right(log, moment(text), key=lambda record: moment(record["recorded_at"]))

    start = count_through(query["recorded_after"]) if "recorded_after" in query else 0
    end = count_through(query["recorded_through"]) if "recorded_through" in query else len(log)
    start = int(query.get("cursor", start))
    stop = min(start + int(query["limit"]), end)
    return {"records": log[start:stop], "next": str(stop) if stop < end else None}


class Handler(http.server.BaseHTTPRequestHandler):
    protocol_version = "HTTP/1.1"
    disable_nagle_algorithm = True

    def do_GET(self):
        query = dict(urllib.parse.parse_qsl(urllib.parse.urlsplit(self.path).query))
        if query["series"] not in self.server.series:
            return self.send_error(404)
        log = self.server.logs.get((query["series"], query["key"]), [])
        try:
            body = json.dumps(page(log, query)).encode()
        except ValueError:
            return self.send_error(400)
        self.send_response(200)
        self.send_header("Content-Type", "application/json")
        self.send_header("Content-Length", str(len(body)))
        self.end_headers()
        self.wfile.write(body)

    def handle(self):
        # When one call fails, the program hangs up on the others.
        with contextlib.suppress(ConnectionError):
            super().handle()

    def log_message(self, *_):
        pass


class Service(http.server.ThreadingHTTPServer):
    request_queue_size = 64

    def __init__(self, logs, handler):
        super().__init__(("127.0.0.1", 0), handler)
        self.logs = logs
        self.series = {series for series, _ in logs}


@contextlib.contextmanager
def serving(logs, handler=Handler):
    """Serves a dict from (series, key) to records in recorded order, and yields the service's URL."""
    with Service(logs, handler) as service:
        threading.Thread(target=service.serve_forever, daemon=True).start()
        try:
            yield f"http://127.0.0.1:{service.server_port}"
        finally:
            service.shutdown()


def read_logs(name):
    logs = collections.defaultdict(list)
    with open(pathlib.Path(__file__).with_name(name), newline="") as file:
        for record in csv.DictReader(file):
            record["value"] = float(record["value"]) if record["value"] else None
            logs[record.pop("series"), record.pop("key")].append(record)
    return logs


if __name__ == "__main__":
    with serving(read_logs("depots.csv")) as depots, serving(read_logs("deliveries.csv")) as deliveries:
        settings = {"DEPOTS_URL": depots, "DELIVERIES_URL": deliveries}
        sys.exit(subprocess.run(sys.argv[1:], env={**os.environ, **settings}).returncode)
