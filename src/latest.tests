// The worker while a station's latest reading is empty, or is rejected for its date or its level.
import server/scenarios { Peers, move_clock, read_file, wait }
import ./commands { day_header, run_gaps, series_rows }
import ./fake_service {
  FakeService, absent, always_reply, file_name, has_exactly, hour, save_levels, start_worker,
  tight_budget, today, with_gauges,
}
import ./utc { Time }

with scenarios, Peers = FakeService {}

// 2036-01-01T00:00:00Z
const far_ahead = 2_082_758_400

type Row = level | miss | absent

fn row_at(at: Time) -> Row {
  text = read_file(file_name("avon", at)) else ""
  line = text.lines().first_where(line => line.starts_with(utc.format(at))) else return :absent
  if line.ends_with(",,") { :level } else { :miss }
}

// ## An empty latest

test "an empty latest gets extra requests, and no history" {
  with_gauges(["avon"], today, () => {
    for at in today - 24 * hour..today + 24 * hour by hour { Peers.lost.add(at) }
    worker = start_worker(tight_budget)
    wait(1h + 1m)
    expect Peers.requests.all(request => request.range is none)
    expect Peers.requests.map(request => request.minute()) == [0, 12, 24, 36, 48, 60]
    expect worker.stderr() == ""
    expect read_file(file_name("avon", today)) is none
  })
}

test "a latest that's empty or gets a 404 brings no history" {
  with_gauges(["avon"], today, () => {
    always_reply("latest", [], each(200, 404))
    _ = start_worker()
    wait(10m)
    expect Peers.requests.all(request => request.range is none)
    expect read_file(file_name("avon", today)) is none
  })
}

// ## A misdated latest

test "it saves three days and keeps up, and never saves the misdated reading" {
  with_gauges(["avon"], today - 48 * hour, () => {
    Peers.misdated = far_ahead
    worker = start_worker("--retry-budget 2 --refill 24h")
    wait(5s)
    expect has_exactly("avon", today - 48 * hour, today + 9 * hour)
    expect worker.stderr().contains("the latest reading is dated in the future, at 2036-01-01")

    Peers.requests.clear()
    wait(3h)
    expect has_exactly("avon", today - 48 * hour, today + 12 * hour)
    expect Peers.requests.map(request => request.range is none)
      == [true, false, true, false, true, false]
    expect read_file("data/avon/2036-01-01.csv") is none
  })
}

test "a latest reading may be a little ahead of our clock, but not far" {
  with_gauges(["avon"], today, () => {
    lead = each(290, 310)
    Peers.misdated = today + 9 * hour + lead
    _ = start_worker()
    wait(1s)
    expect row_at(today + 9 * hour + lead) == if lead < 300 { :level } else { :absent }
  })
}

test "a misdated reading is saved if it's still the latest once the clock is within 5 minutes of it" {
  with_gauges(["avon"], today, () => {
    ahead = today + 10 * hour + 290
    Peers.misdated = ahead
    _ = start_worker()
    wait(59m)
    expect row_at(ahead) == :absent
    wait(2m)
    expect row_at(ahead) == :level
  })
}

test "a time that it lacks is asked for after each reply for a day, and then every 6 hours" {
  with_gauges(["avon"], today - 72 * hour, () => {
    (older, yesterday, recent) = (today - 50 * hour, today - 20 * hour, today - 12 * hour)
    Peers.lost.extend([older, yesterday, recent])
    Peers.misdated = far_ahead
    _ = start_worker("--give-up-after 1s")
    wait(13h + 1m)
    expect Peers.minutes_asked(older) == [0, 360, 720]
    expect Peers.minutes_asked(yesterday) == [0, 360, 720]
    expect Peers.minutes_asked(recent) == [0, 60, 120, 360, 720]
    expect [older, yesterday, recent].all(at => row_at(at) == :absent)
    gaps = run_gaps("--give-up-after 1s").stdout
    expect gaps.count(",1,open\n") == 3

    Peers.lost.clear()
    wait(5h)
    expect has_exactly("avon", today - 72 * hour, today + 27 * hour)
  })
}

test "beside a misdated reading, a bad level is asked for only as often as one that's lacking" {
  with_gauges(["avon"], today - 72 * hour, () => {
    (older, recent) = (today - 50 * hour, today - 12 * hour)
    for at in [older, recent] { Peers.revised[at] = each("null", "1.2345") }
    Peers.misdated = today + 999 * hour
    _ = start_worker(tight_budget)
    wait(7h)
    expect Peers.minutes_asked(older) == [0, 360]
    expect Peers.minutes_asked(recent) == [0, 60, 120, 360]
  })
}

test "a gap before the newest reading keeps its own waits, and is given up as usual" {
  with_gauges(["avon"], today, () => {
    Peers.lost.extend([today + 2 * hour, today + 10 * hour])
    _ = start_worker("--give-up-after 2h")
    wait(1m)
    Peers.misdated = far_ahead
    wait(5h)
    expect Peers.minutes_asked(today + 2 * hour) == [0, 5, 10, 20, 40, 80, 120]
    expect Peers.minutes_asked(today + 10 * hour) == [60, 120, 180, 240, 300]
    expect row_at(today + 10 * hour) == :absent
  })
}

test "a miss from an earlier run is left as it is, and its level is still fetched" {
  with_gauges(["avon"], today, () => {
    Peers.lost.add(today + 2 * hour)
    first = start_worker()
    wait(6h)
    first.signal(:kill)
    before = read_file(file_name("avon", today)) else panic("it has been saved")

    Peers.misdated = far_ahead
    _ = start_worker()
    wait(1h + 1m)
    expect read_file(file_name("avon", today)) is some(text) and text.starts_with(before)

    Peers.lost.clear()
    wait(1h)
    expect has_exactly("avon", today, today + 17 * hour)
  })
}

test "once the latest is good again, a silent gauge's times aren't asked for" {
  with_gauges(["avon"], today, () => {
    Peers.silent_after["avon"] = today + 5 * hour
    _ = start_worker()
    wait(1m)
    Peers.misdated = far_ahead
    wait(1h)
    Peers.misdated = none
    wait(13h)
    expect Peers.minutes_asked(today + 6 * hour) == [12, 60]
    expect has_exactly("avon", today, today + 5 * hour)
  })
}

test "while the latest reading is misdated, a recheck goes up to the clock" {
  with_gauges(["avon"], today, () => {
    save_levels("avon", today, today + 9 * hour)
    Peers.misdated = today + 999 * 24 * hour
    Peers.revised[today] = "1"
    wait(20m)
    _ = start_worker("--recheck 1d")
    wait(1m)
    expect Peers.ranges_asked() == [(today, today + 9 * hour + 20 * 60)]
    expect series_rows()[0].ends_with(",corrected")
  })
}

test "a clock that's behind notes no misses, and the rest is filled when it's put right" {
  with_gauges(["avon"], today - 48 * hour, () => {
    Peers.lost.add(today - 40 * hour)
    error = each(30h, 100h)
    move_clock(-error)
    Peers.clock_error = -error
    _ = start_worker()
    wait(1m)
    expect row_at(today - 41 * hour) == if error == 30h { :level } else { :absent }
    expect row_at(today - 40 * hour) == :absent

    move_clock(error)
    Peers.clock_error = 0s
    wait(1h)
    expect row_at(today - 40 * hour) == :miss
    expect has_exactly("avon", today - 24 * hour, today + 10 * hour)
  })
}

test "whatever fails, no miss is noted, and a restart saves the rest" {
  with_gauges(["avon", "wye"], today + 7 * hour, () => {
    Peers.misdated = far_ahead
    Peers.lost.add(today + 7 * hour)
    simulate(() => {
      worker = start_worker()
      wait(3s)
      worker.signal(:kill)
    })

    _ = start_worker()
    wait(5s)

    // A fault may have moved the date, and some runs take a while.
    newest = scenarios.checkpoint().at / 1000 / hour * hour
    for station in ["avon", "wye"] { expect has_exactly(station, today + 8 * hour, newest) }
  })
}

// ## A latest with a bad level

test "a latest reading with a bad level is treated as a misdated one is, whatever its time" {
  with_gauges(["avon"], today, () => {
    for n in [9, 10, 999] { Peers.revised[today + n * hour] = each("null", "1.2345") }
    Peers.misdated = each<Time?>(none, today + 999 * hour)
    worker = start_worker(tight_budget)
    wait(1h + 1m)
    expect Peers.requests.map(request => (request.minute(), request.range is none))
      == [(0, true), (0, false), (60, true), (60, false)]
    logged = worker.stderr()
    expect logged.count("skipped for a bad level") == 4 and not logged.contains("future")
    expect has_exactly("avon", today, today + 8 * hour)
  })
}

test "a latest reading with a bad level doesn't hide two good days, or stop their rechecks" {
  with_gauges(["avon"], today - 48 * hour, () => {
    // The gauge has stopped on a bad level, which may be dated years ahead.
    stop = each<Time>(today, today + 77_000 * hour)
    Peers.silent_after["avon"] = today - hour
    Peers.misdated = stop
    Peers.revised[stop] = each("null", "1.2345")
    worker = start_worker("{tight_budget} --recheck 7d --recheck-every 10m")
    wait(1m)
    expect has_exactly("avon", today - 48 * hour, today - hour)

    Peers.revised[today - hour] = "1"
    wait(10m)
    expect worker.stderr().contains("avon 2027-02-28: 1 corrected\n")
    expect read_file(file_name("avon", today)) == day_header
  })
}

test "a gauge whose newest reading is always null has the rest saved" {
  with_gauges(["avon"], today - 48 * hour, () => {
    Peers.newest_level = "null"
    _ = start_worker(tight_budget)
    wait(1m)
    for hours in 8..12 {
      expect has_exactly("avon", today - 48 * hour, today + hours * hour)
      wait(1h)
    }
  })
}

test "a latest that stays bad gets no extra requests, and is then asked for as a gap" {
  with_gauges(["avon"], today, () => {
    bad = today + 10 * hour
    Peers.revised[bad] = "null"
    _ = start_worker(tight_budget)
    wait(2h + 30m)
    live = Peers.requests.filter(request => request.range is none)
    expect live.map(request => request.minute()) == [0, 60, 120]
    expect Peers.minutes_asked(bad) == [60, 120, 125, 130, 140]
  })
}

// ## Any mix of them

// What the latest route gives for an hour, and whether the worker is restarted as that hour begins.
type Latest = good | misdated | bad_level(is_null: Bool, is_ahead: Bool) | failing
type Hours = List<(Latest, Bool)> where it.size <= 6
type Lost = List<u8> where it.size <= 8

test "whatever the latest reading's date or level, what the service has is saved, and only a good one brings misses" (
  hours: Hours,
  hours_before: u8,
  lost: Lost,
) {
  set_time_limit(120s)
  first_hour = today + 22 * hour  // Some runs go past midnight.
  since = first_hour - Int(hours_before) % 60 * hour
  with_gauges(["avon"], since, () => {
    Peers.lost.extend(lost.map(n => Time(first_hour + (5 - Int(n) % 64) * hour)))
    wait(13h - 1s)
    var worker: scenarios.HostProcess? = none, filled_to = since - 1, missed_to = since - 1
    for index, (latest, is_restart) in hours {
      now = first_hour + index * hour
      Peers.misdated = if latest is :misdated { far_ahead } else { none }
      if latest is :bad_level(is_null, is_ahead) {
        at = Time(if is_ahead { far_ahead + 1 } else { now - 1 })
        Peers.misdated = at
        Peers.revised[at] = if is_null { "null" } else { "1.2345" }
      }

      if latest is :failing { Peers.failing.add("avon") } else { Peers.failing.clear() }
      if is_restart and worker is some(running) { running.signal(:kill) }
      if is_restart or worker is none { worker = start_worker() }
      wait(10m)

      if latest is :misdated | :bad_level(_, _) { filled_to = now }
      if latest is :good {
        missed_to = now
        while Peers.lost.has(missed_to) { missed_to -= hour }
        filled_to = max(filled_to, missed_to)
      }

      for at in since..=now by hour {
        (kind, until) = if Peers.lost.has(at) {
          (Row.miss, missed_to)
        } else {
          (Row.level, filled_to)
        }

        expect row_at(at) == if at <= until { kind } else { :absent }
      }

      wait(50m)
    }
  })
}
