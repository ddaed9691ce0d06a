// The worker on a good day: what it asks for, and what it saves.
import server/scenarios { Peers, read_file, wait, write_file }
import ./commands { day_header, run_gaps }
import ./fake_service {
  FakeService, file_name, has_exactly, hour, row, start_worker, today, with_gauges,
}
import ./utc { Time }

with scenarios, Peers = FakeService {}

test "it saves the latest readings and all that came before, and then keeps up" {
  with_gauges(["avon", "wye"], today - 30 * hour, () => {
    worker = start_worker()
    wait(5s)
    expect has_exactly(each("avon", "wye"), today - 30 * hour, today + 9 * hour)
    expect worker.stderr().contains("avon 2027-02-27: 6 filled, 0 still missing, 0 given up")

    Peers.requests.clear()
    wait(2h)
    expect has_exactly("avon", today - 30 * hour, today + 11 * hour)
    expect Peers.requests.size == 4 and Peers.ranges_asked().is_empty()
  })
}

test "it asks only for what its files lack, and keeps the levels that they have" {
  with_gauges(["avon"], today, () => {
    kept = "2027-03-01T03:00:00Z,7.000,,\n"
    write_file(
      file_name("avon", today),
      day_header + [0, 1, 6, 7, 8].map(n => row("avon", today + n * hour)).join("") + kept,
    )
    _ = start_worker()
    wait(5s)
    expect Peers.ranges_asked() == [(today + 2 * hour, today + 6 * hour - 1)]
    expect read_file(file_name("avon", today))
      == day_header
        + List
          .filled_by(10, n => if n == 3 { kept } else { row("avon", today + n * hour) })
          .join("")
  })
}

// Runs the worker for a gauge that stamps its readings late, and returns the times that it saves.
fn saved_when_late(since: Time, interval: Int, lateness: Int) -> List<Time> {
  write_file("stations.csv", "station,interval,since\navon,{interval}s,{utc.format(since)}\n")
  Peers.intervals["avon"] = interval
  Peers.lateness = lateness
  _ = start_worker()
  wait(5s)

  var saved = List<Time>()
  for day in utc.day_of(since)..=utc.day_of(today) {
    text = read_file(file_name("avon", utc.first_second(day))) else ""
    for line in text.lines() {
      if line.ends_with(",,") and utc.parse(line.cut(',').0) is some(at) { saved.push(at) }
    }
  }

  saved
}

test "a gauge that stamps its readings 3 s late has all of five past days saved" {
  with_gauges(["avon"], today, () => {
    (interval, count) = each((hour, 120), (24 * hour, 5))
    expect saved_when_late(today - 120 * hour, interval, 3).count(at => at < today) == count
  })
}

test "a range ends with its day, or where gaps are looked for up to, and a late reading fills no gap" {
  with_gauges(["avon"], today, () => {
    is_misdated = each(false, true)
    if is_misdated { Peers.misdated = today + 999 * hour }
    _ = saved_when_late(today - 5 * hour, 7 * hour, 3)
    until = if is_misdated { today + 9 * hour } else { today + 2 * hour + 3 }
    expect Peers.ranges_asked() == [(today + 2 * hour, until), (today - 5 * hour, today - 1)]
    expect run_gaps().stdout.ends_with("\navon,2027-02-28T19:00:00Z,2027-03-01T09:00:00Z,3,open\n")
  })
}

test "however late a reading is stamped, it's saved if it's on the day of its scheduled time" (
  minutes: u16,
  seconds: u32,
  count: u8,
) {
  interval = (Int(minutes) % 3000 + 1) * 60
  lateness = Int(seconds) % interval
  newest = (today + 9 * hour - lateness) / interval * interval + lateness
  readings = List.filled_by(Int(count) % 12 + 1, age => Time(newest - age * interval)).reversed()
  with_gauges(["avon"], today, () => {
    expect saved_when_late(readings[0] - lateness, interval, lateness)
      == readings.filter(at => at == newest or utc.day_of(at) == utc.day_of(at - lateness))
    for (from, to) in Peers.ranges_asked() {
      expect utc.day_of(from) == utc.day_of(to) and to <= newest
    }
  })
}

test "a signal stops it, and a restart asks only for what was missed meanwhile" {
  with_gauges(["avon"], today - 30 * hour, () => {
    worker = start_worker()
    wait(5s)
    worker.signal(each(:term, :int))
    expect worker.wait_for_exit(1s) == 0

    Peers.requests.clear()
    wait(4h)
    _ = start_worker()
    wait(5s)
    expect Peers.ranges_asked() == [(today + 10 * hour, today + 13 * hour - 1)]
    expect has_exactly("avon", today - 30 * hour, today + 13 * hour)
  })
}
