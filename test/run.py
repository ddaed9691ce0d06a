#!/usr/bin/env python3
# Runs the built program, $PROGRAM, against a gauge service on a real socket at $PORT. It's killed
# several times while it backfills, beside one station that fails and one that never finishes a reply.
import datetime
import glob
import http.server
import json
import os
import subprocess
import threading
import time
import urllib.parse

DAY = 86400
MAX_REQUESTS = 4
now = int(time.time())

# Each station's interval and first observation. "dense" has the largest file that a day can have.
healthy = {f"river{n}": (900, now - 20 * DAY - n) for n in range(10)}
healthy["dense"] = (1, (now // DAY - 1) * DAY)
stations = {**healthy, "broken": (900, now - DAY), "trickle": (900, now - DAY)}

lock = threading.Lock()
counts = {"in flight": 0, "most in flight": 0, "broken": 0}


def stamp(seconds):
    return datetime.datetime.fromtimestamp(seconds, datetime.timezone.utc).strftime("%Y-%m-%dT%H:%M:%SZ")


def level(seconds):
    return seconds % 9973 / 1000


def observations(station, query):
    interval, since = stations[station]
    schedule = range(since, now + 1, interval)
    if not query:
        return schedule[-1:]
    first, last = (int(datetime.datetime.strptime(query[end][0], "%Y-%m-%dT%H:%M:%S%z").timestamp()) for end in ("from", "to"))
    return [at for at in schedule if first <= at <= last]


class Gauges(http.server.BaseHTTPRequestHandler):
    protocol_version = "HTTP/1.1"

    def do_GET(self):
        url = urllib.parse.urlparse(self.path)
        station = url.path.split("/")[2]
        if station == "broken":
            counts["broken"] += 1
            return self.send_error(500)
        if station == "trickle":
            self.begin_reply(100)
            for _ in range(100):
                self.wfile.write(b" ")
                time.sleep(0.2)
            return

        with lock:
            counts["in flight"] += 1
            counts["most in flight"] = max(counts["most in flight"], counts["in flight"])
        time.sleep(0.01)
        with lock:
            counts["in flight"] -= 1

        times = observations(station, urllib.parse.parse_qs(url.query))
        readings = [{"time": stamp(at), "level_m": level(at)} for at in times]
        body = json.dumps({"station": station, "observations": readings}).encode()
        self.begin_reply(len(body))
        self.wfile.write(body)

    def begin_reply(self, size):
        self.send_response(200)
        self.send_header("Content-Length", str(size))
        self.end_headers()

    def log_message(self, *_):
        pass


class Server(http.server.ThreadingHTTPServer):
    def handle_error(self, *_):
        pass  # The worker hangs up when it's killed or times out.


def is_complete(station):
    interval, since = stations[station]
    saved = []
    for name in sorted(glob.glob(f"data/{station}/*.csv")):
        with open(name) as file:
            saved += file.read().splitlines()[1:]
    schedule = range(since, now + 1, interval)
    return len(saved) == len(schedule) and saved == [f"{stamp(at)},{level(at):.3f},," for at in schedule]


def wait_until(condition):
    deadline = time.monotonic() + 50
    while not condition():
        assert time.monotonic() < deadline, read_log()
        time.sleep(0.2)


def read_log():
    with open("log") as file:
        return file.read()


def start_worker():
    options = f"--url http://127.0.0.1:{server.server_port} --max-requests {MAX_REQUESTS} --timeout 5s"
    with open("log", "w") as log:
        return subprocess.Popen(command("run") + options.split() + ["--retry-budget", "2", "--refill", "1h"], stderr=log)


def command(name):
    return [os.environ["PROGRAM"], name, "--stations", "stations.csv", "--data", "data"]


server = Server(("127.0.0.1", int(os.environ["PORT"])), Gauges)
threading.Thread(target=server.serve_forever, daemon=True).start()
with open("stations.csv", "w") as file:
    file.write("station,interval,since\n")
    for station, (interval, since) in stations.items():
        file.write(f"{station},{interval}s,{stamp(since)}\n")

# Only the worker makes the folder.
refused = subprocess.run(command("gaps"), capture_output=True, text=True)
assert (refused.returncode, refused.stdout) == (1, "") and '"data"' in refused.stderr, refused
assert not os.path.exists("data")

for lifetime in (0.05, 0.1, 0.15, 0.2):
    worker = start_worker()
    time.sleep(lifetime)
    worker.kill()
    worker.wait()

time.sleep(1)  # Lets the service finish the requests of the last worker that was killed.
counts.update({"most in flight": 0, "broken": 0})
worker = start_worker()
try:
    for station in healthy:
        wait_until(lambda: is_complete(station))
    wait_until(lambda: "trickle: the latest reading failed" in read_log() and counts["broken"] >= 2)
    worker.terminate()
    assert worker.wait(10) == 0
finally:
    worker.kill()

assert counts["broken"] == 2, counts
assert 2 <= counts["most in flight"] <= MAX_REQUESTS, counts

gaps = subprocess.run(command("gaps"), check=True, capture_output=True, text=True).stdout
assert [row.split(",")[0] for row in gaps.splitlines()[1:] if row.split(",")[1] <= stamp(now)] == ["broken", "trickle"], gaps
