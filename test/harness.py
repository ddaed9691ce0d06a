# What the scripts share: a gauge service on a real socket at $PORT, and the built program, $PROGRAM.
# Each script starts in an empty folder.
import contextlib
import datetime
import http.server
import json
import os
import subprocess
import threading
import time
import urllib.parse

DAY = 86400
PORT = int(os.environ["PORT"])


def stamp(seconds):
    return datetime.datetime.fromtimestamp(seconds, datetime.timezone.utc).strftime("%Y-%m-%dT%H:%M:%SZ")


class Request(http.server.BaseHTTPRequestHandler):
    protocol_version = "HTTP/1.1"

    def do_GET(self):
        url = urllib.parse.urlparse(self.path)
        self.station = url.path.split("/")[2]
        self.query = dict(urllib.parse.parse_qsl(url.query))
        self.server.respond(self)

    # Returns those of a station's times that are asked for: the last one, or those in the range.
    def pick(self, schedule):
        if not self.query:
            return schedule[-1:]
        first, last = (datetime.datetime.strptime(self.query[end], "%Y-%m-%dT%H:%M:%S%z").timestamp() for end in ("from", "to"))
        return [at for at in schedule if first <= at <= last]

    def reply(self, readings):
        body = json.dumps({"station": self.station, "observations": readings}).encode()
        self.begin_reply(len(body))
        self.wfile.write(body)

    def begin_reply(self, size):
        self.send_response(200)
        self.send_header("Content-Length", str(size))
        self.end_headers()

    def log_message(self, *_):
        pass


class Server(http.server.ThreadingHTTPServer):
    def handle_error(self, *_):
        pass  # The worker hangs up when it's killed or times out.


# Calls `respond` with each Request, until the script ends.
def serve(respond):
    server = Server(("127.0.0.1", PORT), Request)
    server.respond = respond
    threading.Thread(target=server.serve_forever, daemon=True).start()


# Each station's schedule is a range of times.
def write_stations(schedules):
    with open("stations.csv", "w") as file:
        file.write("station,interval,since\n")
        for station, schedule in schedules.items():
            file.write(f"{station},{schedule.step}s,{stamp(schedule.start)}\n")


def command(words):
    return [os.environ["PROGRAM"], *words.split(), "--stations", "stations.csv", "--data", "data"]


def output_of(words):
    return subprocess.run(command(words), check=True, capture_output=True, text=True).stdout


# Runs a worker with a new log, and kills it at the end of the block.
@contextlib.contextmanager
def worker(options=""):
    with open("log", "w") as log:
        process = subprocess.Popen(command(f"run --url http://127.0.0.1:{PORT} {options}"), stderr=log)
    try:
        yield process
    finally:
        process.kill()
        process.wait()


def read_log():
    with open("log") as file:
        return file.read()


def wait_until(condition, seconds):
    deadline = time.monotonic() + seconds
    while not condition():
        assert time.monotonic() < deadline, read_log()
        time.sleep(0.1)
