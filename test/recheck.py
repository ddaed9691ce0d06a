#!/usr/bin/env python3
# Runs the built program against a service that raises its levels. The worker is killed several times
# while it corrects them, and `series` is read all the while. Some levels are bad at first, both in the
# backfill and when they're raised.
import glob
import os
import time

from harness import DAY, output_of, read_log, serve, stamp, wait_until, worker, write_stations

OPTIONS = "--recheck 30d --recheck-every 1s"
RAISE = 120  # millimetres
BAD_LEVELS = [{"level_m": None}, {"level_m": 1.2345}, {"level_m": "ice"}, {}]
midnight = int(time.time()) // DAY * DAY

# Each station's times. "dense" has the largest file that a day can have.
schedules = {"weir": range(midnight - 7 * DAY, midnight, 900), "dense": range(midnight - DAY, midnight)}
service = {"raised": 0, "has_bad_levels": False}
stamps = {at: stamp(at) for schedule in schedules.values() for at in schedule}


def level(at, raised):
    return (at % 9973 + raised) / 1000


def is_bad(at):
    return service["has_bad_levels"] and (midnight - at) % 7 == 0


def reading(at, raised):
    members = BAD_LEVELS[at % len(BAD_LEVELS)] if is_bad(at) else {"level_m": level(at, raised)}
    return {"time": stamps[at], **members}


def respond(request):
    raised = service["raised"]
    request.reply([reading(at, raised) for at in request.pick(schedules[request.station])])


def series(station):
    rows = output_of(f"series --id {station} --to {stamp(midnight - 1)}").splitlines()[1:]
    assert [row[:20] for row in rows] == [stamps[at] for at in schedules[station]]
    return rows


def expected_row(at):
    raised = service["raised"]
    if is_bad(at) and not raised:
        return f"{stamps[at]},,,open"
    change = 0 if is_bad(at) else raised
    return f"{stamps[at]},{level(at, change):.3f},{level(at, 0):.3f},{'corrected' if change else 'saved'}"


def run_until_current(has_bad_levels=False):
    service["has_bad_levels"] = has_bad_levels
    expected = {station: [expected_row(at) for at in schedule] for station, schedule in schedules.items()}
    with worker(OPTIONS):
        wait_until(lambda: all(series(station) == rows for station, rows in expected.items()), 40)


serve(respond)
write_stations(schedules)

os.mkdir("data")  # `series` may run before the worker has made it.
run_until_current(has_bad_levels=True)
assert f"dense: {DAY // 7} skipped" in read_log()
run_until_current()
assert not glob.glob("data/*/*.corrections.csv")

service["raised"] = RAISE
service["has_bad_levels"] = True
for lifetime in (0.05, 0.2, 0.4, 0.6, 0.8):
    with worker(OPTIONS):
        time.sleep(lifetime)
run_until_current(has_bad_levels=True)
run_until_current()

service["raised"] = 0
run_until_current()

# Each time was corrected once, and once back.
for station, schedule in schedules.items():
    rows = [row for name in glob.glob(f"data/{station}/*.corrections.csv") for row in open(name).read().splitlines()[1:]]
    made = [row.rsplit(",", 1)[0] for row in sorted(rows, key=lambda row: row[:20])]
    assert made == [f"{stamps[at]},{level(at, raised):.3f}" for at in schedule for raised in (RAISE, 0)], station
