#!/usr/bin/env python3
# Runs the built program, $PROGRAM, against a service at $PORT that raises its levels. The worker is
# killed several times while it corrects them, and `series` is read all the while. Some
# levels are bad at first, both in the backfill and when they're raised.
import datetime
import glob
import http.server
import json
import os
import subprocess
import threading
import time
import urllib.parse

DAY = 86400
RAISE = 120  # millimetres
BAD_LEVELS = [{"level_m": None}, {"level_m": 1.2345}, {"level_m": "ice"}, {}]
midnight = int(time.time()) // DAY * DAY

# Each station's times. "dense" has the largest file that a day can have.
schedules = {"weir": range(midnight - 7 * DAY, midnight, 900), "dense": range(midnight - DAY, midnight)}
service = {"raised": 0, "has_bad_levels": False}


def stamp(seconds):
    return datetime.datetime.fromtimestamp(seconds, datetime.timezone.utc).strftime("%Y-%m-%dT%H:%M:%SZ")


stamps = {at: stamp(at) for schedule in schedules.values() for at in schedule}


def level(at, raised):
    return (at % 9973 + raised) / 1000


def is_bad(at):
    return service["has_bad_levels"] and (midnight - at) % 7 == 0


def reading(at, raised):
    members = BAD_LEVELS[at % len(BAD_LEVELS)] if is_bad(at) else {"level_m": level(at, raised)}
    return {"time": stamps[at], **members}


class Gauges(http.server.BaseHTTPRequestHandler):
    protocol_version = "HTTP/1.1"

    def do_GET(self):
        url = urllib.parse.urlparse(self.path)
        station, query = url.path.split("/")[2], dict(urllib.parse.parse_qsl(url.query))
        schedule, raised = schedules[station], service["raised"]
        times = [at for at in schedule if query["from"] <= stamps[at] <= query["to"]] if query else schedule[-1:]
        readings = [reading(at, raised) for at in times]
        body = json.dumps({"station": station, "observations": readings}).encode()
        self.send_response(200)
        self.send_header("Content-Length", str(len(body)))
        self.end_headers()
        self.wfile.write(body)

    def log_message(self, *_):
        pass


class Server(http.server.ThreadingHTTPServer):
    def handle_error(self, *_):
        pass  # The worker hangs up when it's killed.


def command(words):
    return [os.environ["PROGRAM"], *words.split(), "--stations", "stations.csv", "--data", "data"]


def series(station):
    arguments = command(f"series --id {station} --to {stamp(midnight - 1)}")
    rows = subprocess.run(arguments, check=True, capture_output=True, text=True).stdout.splitlines()[1:]
    assert [row[:20] for row in rows] == [stamps[at] for at in schedules[station]]
    return rows


def start_worker():
    with open("log", "a") as log:
        options = f"--url http://127.0.0.1:{server.server_port} --recheck 30d --recheck-every 1s"
        return subprocess.Popen(command(f"run {options}"), stderr=log)


def expected_row(at):
    raised = service["raised"]
    if is_bad(at) and not raised:
        return f"{stamps[at]},,,open"
    change = 0 if is_bad(at) else raised
    return f"{stamps[at]},{level(at, change):.3f},{level(at, 0):.3f},{'corrected' if change else 'saved'}"


def run_until_current(has_bad_levels=False):
    service["has_bad_levels"] = has_bad_levels
    deadline = time.monotonic() + 40
    worker = start_worker()
    try:
        for station, schedule in schedules.items():
            expected = [expected_row(at) for at in schedule]
            while series(station) != expected:
                assert time.monotonic() < deadline, open("log").read()
                time.sleep(0.2)
    finally:
        worker.kill()
        worker.wait()


server = Server(("127.0.0.1", int(os.environ["PORT"])), Gauges)
threading.Thread(target=server.serve_forever, daemon=True).start()
with open("stations.csv", "w") as file:
    file.write("station,interval,since\n")
    for station, schedule in schedules.items():
        file.write(f"{station},{schedule.step}s,{stamp(schedule.start)}\n")

os.mkdir("data")  # `series` may run before the worker has made it.
run_until_current(has_bad_levels=True)
assert f"dense: {DAY // 7} skipped" in open("log").read()
run_until_current()
assert not glob.glob("data/*/*.corrections.csv")

service["raised"] = RAISE
service["has_bad_levels"] = True
for lifetime in (0.05, 0.2, 0.4, 0.6, 0.8):
    worker = start_worker()
    time.sleep(lifetime)
    worker.kill()
    worker.wait()
run_until_current(has_bad_levels=True)
run_until_current()

service["raised"] = 0
run_until_current()

# Each time was corrected once, and once back.
for station, schedule in schedules.items():
    rows = [row for name in glob.glob(f"data/{station}/*.corrections.csv") for row in open(name).read().splitlines()[1:]]
    made = [row.rsplit(",", 1)[0] for row in sorted(rows, key=lambda row: row[:20])]
    assert made == [f"{stamps[at]},{level(at, raised):.3f}" for at in schedule for raised in (RAISE, 0)], station
