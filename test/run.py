#!/usr/bin/env python3
# Runs the built program against a gauge service on a real socket. It's killed several times while it
# backfills, beside one station that fails and one that never finishes a reply.
import glob
import os
import subprocess
import threading
import time

from harness import DAY, command, output_of, read_log, serve, stamp, wait_until, worker, write_stations

MAX_REQUESTS = 4
OPTIONS = f"--max-requests {MAX_REQUESTS} --timeout 5s --retry-budget 2 --refill 1h"
now = int(time.time())

# Each station's times. "dense" has the largest file that a day can have.
healthy = {f"river{n}": range(now - 20 * DAY - n, now + 1, 900) for n in range(10)}
healthy["dense"] = range((now // DAY - 1) * DAY, now + 1)
schedules = {**healthy, "broken": range(now - DAY, now + 1, 900), "trickle": range(now - DAY, now + 1, 900)}

lock = threading.Lock()
counts = {"in flight": 0, "most in flight": 0, "broken": 0}


def level(seconds):
    return seconds % 9973 / 1000


def respond(request):
    if request.station == "broken":
        counts["broken"] += 1
        return request.send_error(500)
    if request.station == "trickle":
        request.begin_reply(100)
        for _ in range(100):
            request.wfile.write(b" ")
            time.sleep(0.2)
        return

    with lock:
        counts["in flight"] += 1
        counts["most in flight"] = max(counts["most in flight"], counts["in flight"])
    time.sleep(0.01)
    with lock:
        counts["in flight"] -= 1

    request.reply([{"time": stamp(at), "level_m": level(at)} for at in request.pick(schedules[request.station])])


def is_complete(station):
    saved = []
    for name in sorted(glob.glob(f"data/{station}/*.csv")):
        with open(name) as file:
            saved += file.read().splitlines()[1:]
    schedule = schedules[station]
    return len(saved) == len(schedule) and saved == [f"{stamp(at)},{level(at):.3f},," for at in schedule]


serve(respond)
write_stations(schedules)

# Only the worker makes the folder.
refused = subprocess.run(command("gaps"), capture_output=True, text=True)
assert (refused.returncode, refused.stdout) == (1, "") and '"data"' in refused.stderr, refused
assert not os.path.exists("data")

for lifetime in (0.05, 0.1, 0.15, 0.2):
    with worker(OPTIONS):
        time.sleep(lifetime)

time.sleep(1)  # Lets the service finish the requests of the last worker that was killed.
counts.update({"most in flight": 0, "broken": 0})
with worker(OPTIONS) as process:
    for station in healthy:
        wait_until(lambda: is_complete(station), 50)
    wait_until(lambda: "trickle: the latest reading failed" in read_log() and counts["broken"] >= 2, 50)
    process.terminate()
    assert process.wait(10) == 0

assert counts["broken"] == 2, counts
assert 2 <= counts["most in flight"] <= MAX_REQUESTS, counts

gaps = output_of("gaps")
assert [row.split(",")[0] for row in gaps.splitlines()[1:] if row.split(",")[1] <= stamp(now)] == ["broken", "trickle"], gaps
