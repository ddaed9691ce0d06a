#!/usr/bin/env python3
# Counts a failing station's requests as the service sees them. It takes a real socket, since the
# simulated service never keeps a connection open.
from harness import DAY, read_log, serve, wait_until, worker, write_stations

BUDGET = 2
SINCE = 1_798_761_600  # 2027-01-01T00:00:00Z
failed_requests = []


def respond(request):
    if request.station == "bad":
        failed_requests.append(request.path)
        request.close_connection = True
    else:
        request.reply([])


serve(respond)

# The good station is asked every second, so a client that kept connections would always have one.
write_stations({"good": range(SINCE, SINCE + DAY), "bad": range(SINCE, SINCE + DAY, 3600)})

with worker(f"--max-requests 1 --retry-budget {BUDGET} --refill 1h"):
    wait_until(lambda: read_log().count("bad: the latest reading failed") >= BUDGET, 30)

assert len(failed_requests) == BUDGET, failed_requests
