// The worker while the service gives a reading from the future as a station's latest.
import server/scenarios { Peers, read_file, wait }
import ./fake_service {
  FakeService, file_name, has_exactly, hour, start_worker, today, with_gauges,
}
import ./utc { Time }

with scenarios, Peers = FakeService {}

// 2036-01-01T00:00:00Z
const far_ahead = 2_082_758_400

test "it saves three days and keeps up, and never saves the misdated reading" {
  with_gauges(["avon"], today - 48 * hour, () => {
    Peers.misdated = far_ahead
    worker = start_worker("--retry-budget 2 --refill 24h")
    wait(5s)
    expect has_exactly("avon", today - 48 * hour, today + 9 * hour)
    expect worker.stderr().contains("the latest reading is dated in the future, at 2036-01-01")

    Peers.requests.clear()
    wait(3h)
    expect has_exactly("avon", today - 48 * hour, today + 12 * hour)
    expect Peers.requests.map(request => request.range is none)
      == [true, false, true, false, true, false]
    expect read_file("data/avon/2036-01-01.csv") is none
  })
}

type Row = level | miss | absent

fn row_at(at: Time) -> Row {
  text = read_file(file_name("avon", at)) else ""
  line = text.lines().first_where(line => line.starts_with(utc.format(at))) else return :absent
  if line.ends_with(",,") { :level } else { :miss }
}

// What the latest route gives for an hour, and whether the worker is restarted as that hour begins.
type Latest = good | misdated | failing
type Hours = List<(Latest, Bool)> where it.size <= 6
type Lost = List<u8> where it.size <= 8

test "whatever the latest reading's date, what the service has is saved, and only a good one brings misses" (
  hours: Hours,
  hours_before: u8,
  lost: Lost,
) {
  set_time_limit(120s)
  first_hour = today + 22 * hour  // Some runs go past midnight.
  since = first_hour - Int(hours_before) % 60 * hour
  with_gauges(["avon"], since, () => {
    Peers.lost.extend(lost.map(n => Time(first_hour + (5 - Int(n) % 64) * hour)))
    wait(13h - 1s)
    var worker: scenarios.HostProcess? = none, filled_to = since - 1, missed_to = since - 1
    for index, (latest, is_restart) in hours {
      now = first_hour + index * hour
      Peers.misdated = if latest is :misdated { far_ahead } else { none }
      if latest is :failing { Peers.failing.add("avon") } else { Peers.failing.clear() }
      if is_restart and worker is some(running) { running.signal(:kill) }
      if is_restart or worker is none { worker = start_worker() }
      wait(10m)

      if latest is :misdated { filled_to = now }
      if latest is :good {
        missed_to = now
        while Peers.lost.has(missed_to) { missed_to -= hour }
        filled_to = max(filled_to, missed_to)
      }

      for at in since..=now by hour {
        (kind, until) = if Peers.lost.has(at) {
          (Row.miss, missed_to)
        } else {
          (Row.level, filled_to)
        }

        expect row_at(at) == if at <= until { kind } else { :absent }
      }

      wait(50m)
    }
  })
}
