#!/usr/bin/env python3
# Counts a failing station's requests as the service sees them. It runs the built program, $PROGRAM,
# against a real socket at $PORT, since the simulated service never keeps a connection open.
import http.server
import json
import os
import subprocess
import threading
import time

BUDGET = 2
failed_requests = []


class Gauges(http.server.BaseHTTPRequestHandler):
    protocol_version = "HTTP/1.1"

    def do_GET(self):
        station = self.path.split("/")[2]
        if station == "bad":
            failed_requests.append(self.path)
            self.close_connection = True
            return

        body = json.dumps({"station": station, "observations": []}).encode()
        self.send_response(200)
        self.send_header("Content-Length", str(len(body)))
        self.end_headers()
        self.wfile.write(body)

    def log_message(self, *_):
        pass


class Server(http.server.ThreadingHTTPServer):
    def handle_error(self, *_):
        pass  # The worker hangs up when it's killed.


def logged_failures():
    with open("log") as file:
        return file.read().count("bad: the latest reading failed")


server = Server(("127.0.0.1", int(os.environ["PORT"])), Gauges)
threading.Thread(target=server.serve_forever, daemon=True).start()

# The good station is asked every second, so a client that kept connections would always have one.
with open("stations.csv", "w") as file:
    file.write("station,interval,since\ngood,1s,2027-01-01T00:00:00Z\nbad,1h,2027-01-01T00:00:00Z\n")

options = f"--url http://127.0.0.1:{server.server_port} --max-requests 1 --retry-budget {BUDGET} --refill 1h"
with open("log", "w") as log:
    worker = subprocess.Popen([os.environ["PROGRAM"], *f"run --stations stations.csv --data data {options}".split()], stderr=log)
try:
    deadline = time.monotonic() + 30
    while logged_failures() < BUDGET:
        assert time.monotonic() < deadline, failed_requests
        time.sleep(0.1)
finally:
    worker.kill()
    worker.wait()

assert len(failed_requests) == BUDGET, failed_requests
