#!/usr/bin/env python3
# A stand-in for the gauge service, for the example in README.md. Run it as `service.py PORT`.
# Its gauge has reported every 6 hours since the start of 2027, but one reading was lost.
import datetime
import http.server
import json
import sys
import urllib.parse

SINCE = datetime.datetime(2027, 1, 1, tzinfo=datetime.timezone.utc)
INTERVAL = datetime.timedelta(hours=6)
LOST = "2027-01-02T06:00:00Z"


def observations():
    count = (datetime.datetime.now(datetime.timezone.utc) - SINCE) // INTERVAL + 1
    for n in range(count):
        time = (SINCE + n * INTERVAL).strftime("%Y-%m-%dT%H:%M:%SZ")
        if time != LOST:
            yield {"time": time, "level_m": (120 + n % 20) / 100}


class Gauges(http.server.BaseHTTPRequestHandler):
    def do_GET(self):
        url = urllib.parse.urlparse(self.path)
        query = dict(urllib.parse.parse_qsl(url.query))
        if url.path == "/stations/avon-bath/latest":
            found = list(observations())[-1:]
        elif url.path == "/stations/avon-bath/observations" and query.keys() == {"from", "to"}:
            found = [each for each in observations() if query["from"] <= each["time"] <= query["to"]]
        else:
            return self.send_error(404)

        body = json.dumps({"station": "avon-bath", "observations": found}).encode()
        self.send_response(200)
        self.send_header("Content-Type", "application/json")
        self.send_header("Content-Length", str(len(body)))
        self.end_headers()
        self.wfile.write(body)

    def log_message(self, *_):
        pass


http.server.ThreadingHTTPServer(("127.0.0.1", int(sys.argv[1])), Gauges).serve_forever()
