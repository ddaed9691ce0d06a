// The worker on a bad day: slow and failing stations, lost observations, and crashes.
import sim
import server/scenarios {
  Behavior, Peers, checkpoint, move_clock, power_loss, read_file, remove_file, set_disk_fault,
  set_peer_behavior, wait, write_file,
}
import ./commands { day_header, listed_gaps }
import ./fake_service {
  FakeService, always_reply, file_name, has_exactly, hour, row, start_worker, today, with_gauges,
}
import ./utc

with scenarios, Peers = FakeService {}

fn requests_from(station: Str) -> List<fake_service.Request> {
  Peers.requests.filter(request => request.station == station)
}

test "no more requests are in flight than are allowed, and no fewer" {
  with_gauges(["a", "b", "c", "d", "e"], today - 30 * hour, () => {
    Peers.delay_ms = 1000
    _ = start_worker("--max-requests 3")
    wait(20s)
    in_flight = Peers.requests.map(
      request => Peers.requests.count(other => request.at - 1s < other.at <= request.at)
    )
    expect in_flight.max() == 3
    expect has_exactly("e", today - 30 * hour, today + 9 * hour)
  })
}

test "live readings go ahead of a long queue of history" {
  with_gauges(["a", "b", "c"], today - 1000 * hour, () => {
    move_clock(59m + 2s)  // 10:00 comes in the middle of a request.
    Peers.delay_ms = 5000
    _ = start_worker("--max-requests 1")
    wait(100s)

    later = Peers.requests.filter(request => request.at.seconds() >= today + 10 * hour)
    expect later.first_items(5).map(request => request.range is none)
      == [true, true, true, false, false]
  })
}

test "a free slot asks for a live reading on time, while the station's history hangs" {
  with_gauges(["avon"], today, () => {
    move_clock(59m + 50s)
    Peers.delay_ms = 2000
    set_peer_behavior("gauges", Behavior { path: "/stations/avon/observations", response: :stall })
    simulate(only: [], () => {
      sim.set_max_delay(10ms)  // Otherwise the first reply may itself be held until after 10:00.
      _ = start_worker("--max-requests 2 --timeout 1m")
      wait(20s)
    })

    live = Peers.requests.filter(request => request.range is none)
    expect live.size == 2 and live[1].at.seconds() == today + 10 * hour
    expect read_file(file_name("avon", today))
      == day_header + row("avon", today + 9 * hour) + row("avon", today + 10 * hour)
  })
}

test "a station that keeps failing spends its budget, and is then tried as it refills" {
  with_gauges(["bad", "good"], today - 30 * hour, () => {
    Peers.failing.add("bad")
    _ = start_worker("--retry-budget 3 --refill 1m --max-requests 1")
    wait(55s)
    expect requests_from("bad").size == 3
    expect has_exactly("good", today - 30 * hour, today + 9 * hour)
    wait(3m)
    expect requests_from("bad").size == 6

    Peers.failing.clear()
    wait(3m)
    expect has_exactly("bad", today - 30 * hour, today + 9 * hour)
  })
}

test "history that keeps failing spends the budget too, but for the last attempt" {
  with_gauges(["bad", "good"], today - 200 * hour, () => {
    Peers.failing_history.add("bad")
    _ = start_worker("--retry-budget 4 --refill 1m")
    wait(55s)
    expect requests_from("bad").count(request => request.range is not none) == 3
    expect has_exactly("good", today - 200 * hour, today + 9 * hour)
    wait(2m)
    expect requests_from("bad").count(request => request.range is not none) == 5
  })
}

test "slow calls time out, and many stations that hang don't starve another's history" {
  hanging = List.filled_by(12, index => "slow{index}")
  with_gauges(hanging + ["good"], today - 200 * hour, () => {
    Peers.hanging.extend(hanging)
    worker = start_worker("--timeout 5s --refill 1s --max-requests 2")
    wait(2m)
    expect has_exactly("good", today - 200 * hour, today + 9 * hour)
    expect hanging.all(station => requests_from(station).size >= 2)
    expect worker.stderr().contains("slow0: the latest reading failed: ")
    expect read_file(file_name("slow0", today)) is none
  })
}

test "silent gauges don't stop another's history, and are still asked in every interval" {
  silent = List.filled_by(6, index => "silent{index}")
  (start, since) = (today + 9 * hour, today - 10 * 24 * hour)
  with_gauges([], since, () => {
    rows = silent.map(station => "{station},10s,{utc.format(today)}\n").join("")
    write_file("stations.csv", "station,interval,since\n{rows}good,15m,{utc.format(since)}\n")
    for station in silent {
      Peers.intervals[station] = 10
      Peers.silent_after[station] = start - hour
    }

    Peers.intervals["good"] = 15 * 60
    Peers.delay_ms = 500
    _ = start_worker("--max-requests 1")
    wait(2m)
    expect has_exactly("good", since, start, 15 * 60)
    for station in silent {
      intervals = requests_from(station).map(request => (request.at.seconds() - start) / 10)
      for interval in 0..12 { expect intervals.has(interval) }
    }
  })
}

test "a station that times out once isn't put off by others that keep failing" {
  retired = List.filled_by(20, index => "retired{index}")
  with_gauges(retired + ["good"], today, () => {
    Peers.failing.extend(retired)
    Peers.hanging.add("good")
    _ = start_worker("--timeout 10s --max-requests 1")
    wait(5s)
    Peers.hanging.clear()
    wait(40s)
    expect has_exactly("good", today, today + 9 * hour)
  })
}

test "a request may take until its timeout, and no longer" {
  with_gauges(["avon"], today, () => {
    (path, failure) =
      each(("latest", "the latest reading failed"), ("observations", "the backfill failed"))
    delay = each(2900ms, 3100ms)
    slow = each(Behavior { delay }, Behavior { send_duration: delay })
    set_peer_behavior("gauges", Behavior { ..slow, path: "/stations/avon/{path}" })
    worker = start_worker("--timeout 3s")
    wait(4s)
    expect worker.stderr().contains(failure) == (delay > 3s)
    expect has_exactly("avon", today, today + 9 * hour) == (delay < 3s)
  })
}

test "an observation that reaches the service late is picked up" {
  with_gauges(["avon"], today, () => {
    Peers.lost.add(today + 2 * hour)
    _ = start_worker()
    wait(1m)
    expect listed_gaps() == ["avon,2027-03-01T02:00:00Z,2027-03-01T02:00:00Z,1,open"]

    Peers.lost.clear()
    wait(5m)
    expect has_exactly("avon", today, today + 9 * hour)
  })
}

test "a gap that the service keeps lacking is given up, and a restart remembers" {
  with_gauges(["avon"], today, () => {
    Peers.lost.add(today + 2 * hour)
    first = start_worker("--give-up-after 8m")
    wait(6m)
    first.signal(:kill)
    second = start_worker("--give-up-after 8m")
    wait(3m)
    expect second.stderr() == "avon 2027-03-01: 0 filled, 0 still missing, 1 given up\n"
    expect listed_gaps("--give-up-after 8m")
      == ["avon,2027-03-01T02:00:00Z,2027-03-01T02:00:00Z,1,given_up"]

    second.signal(:kill)
    _ = start_worker("--give-up-after 8m")
    wait(20m)
    expect Peers.requests.count(request => request.range is not none) == 3
  })
}

test "a clock that's far behind for a while gives nothing up" {
  with_gauges(["avon"], today, () => {
    Peers.lost.add(today + 2 * hour)
    _ = start_worker()
    wait(1m)
    move_clock(-200h)
    wait(6m)
    move_clock(200h)
    wait(12m)
    expect listed_gaps() == ["avon,2027-03-01T02:00:00Z,2027-03-01T02:00:00Z,1,open"]

    Peers.lost.clear()
    wait(30m)
    expect has_exactly("avon", today, today + 9 * hour)
  })
}

test "a clock that's far ahead for a while gives nothing up" {
  with_gauges(["avon"], today - 24 * hour, () => {
    Peers.lost.add(today - 2 * hour)
    _ = start_worker()
    wait(1m)
    move_clock(200h)
    Peers.clock_error = 200h
    wait(each(6m, 7h))
    move_clock(-200h)
    Peers.clock_error = 0s

    Peers.lost.clear()
    wait(6h + 1m)
    expect has_exactly("avon", today - 24 * hour, today - hour)
  })
}

test "failed requests never give a gap up" {
  with_gauges(["avon"], today, () => {
    response = each<scenarios.PeerResponse>(:status(404), :status(500), :stall, :drop)
    set_peer_behavior("gauges", Behavior { path: "/stations/avon/observations", response })
    _ = start_worker("--give-up-after 1s")
    wait(1m)
    expect read_file(file_name("avon", today)) == day_header + row("avon", today + 9 * hour)

    set_peer_behavior("gauges", Behavior { path: "/stations/avon/observations" })
    wait(2m)
    expect has_exactly("avon", today, today + 9 * hour)
  })
}

test "a 202 or a 206 with an empty list isn't taken for a lack of observations" {
  with_gauges(["avon"], today, () => {
    always_reply("observations", [], each(202, 206))
    worker = start_worker()
    wait(1m)
    expect read_file(file_name("avon", today)) == day_header + row("avon", today + 9 * hour)
    expect worker.stderr().contains("avon 2027-03-01: the backfill failed: ")

    set_peer_behavior("gauges", Behavior { path: "/stations/avon/observations" })
    wait(2m)
    expect has_exactly("avon", today, today + 9 * hour)
  })
}

test "a damaged file is reported and left alone, and the other days are filled" {
  with_gauges(["avon"], today - 48 * hour, () => {
    damaged = file_name("avon", today - 24 * hour)
    write_file(damaged, "oops")
    worker = start_worker()
    wait(10s)
    expect worker.stderr().contains("2027-02-28.csv\" is damaged: line 1")
    expect read_file(damaged) == "oops"
    expect has_exactly("avon", today - 48 * hour, today - 25 * hour)

    remove_file(damaged)
    wait(1m)
    expect has_exactly("avon", today - 48 * hour, today + 9 * hour)
  })
}

test "a damaged file for the latest reading's day fails each live request, and no day is filled" {
  with_gauges(["avon"], today - 48 * hour, () => {
    write_file(file_name("avon", today), "oops")
    worker = start_worker()
    wait(5m)
    expect worker.stderr().count("the latest reading failed") == Peers.requests.size
    expect Peers.requests.size > 5 and Peers.ranges_asked().is_empty()

    remove_file(file_name("avon", today))
    wait(5m)
    expect has_exactly("avon", today - 48 * hour, today + 9 * hour)
  })
}

test "what couldn't be saved is asked for again" {
  with_gauges(["avon"], today - 30 * hour, () => {
    Peers.delay_ms = 1000
    worker = start_worker()
    wait(1500ms)
    set_disk_fault(each(:full, :error))
    wait(10s)
    expect worker.stderr().contains("the backfill failed")

    set_disk_fault(:ok)
    wait(3m)
    expect has_exactly("avon", today - 30 * hour, today + 9 * hour)
  })
}

test "a live reading and history that are saved to one file at once are both kept" {
  with_gauges(["avon"], today, () => {
    move_clock(1h - 1s * each(2..8))
    Peers.delay_ms = 1000
    set_disk_fault(:slow(600ms))
    simulate(only: [], () => {
      _ = start_worker()
      wait(30s)
    })

    expect has_exactly("avon", today, today + 10 * hour)
  })
}

test "whatever fails, a restart ends with every observation saved once" {
  with_gauges(["avon", "wye"], today - 2 * hour, () => {
    simulate(() => {
      worker = start_worker()
      wait(3s)
      worker.signal(:kill)
    })

    _ = start_worker()
    wait(5s)

    // A fault may have moved the date, and some runs take a while.
    newest = checkpoint().at / 1000 / hour * hour
    for station in ["avon", "wye"] { expect has_exactly(station, today - 2 * hour, newest) }
  })
}

// The test above can't tell a level that was kept from one that was lost and fetched again.
test "whatever fails, a level that the service no longer has stays in its file" {
  with_gauges(["avon"], today + 7 * hour, () => {
    kept = row("avon", today + 7 * hour)
    write_file(file_name("avon", today), day_header + kept)
    Peers.lost.add(today + 7 * hour)
    simulate(() => {
      worker = start_worker()
      wait(3s)
      worker.signal(:kill)
    })

    expect read_file(file_name("avon", today)) is some(text) and text.starts_with(day_header + kept)
  })
}

test "what has been saved survives a power cut" {
  with_gauges(["avon"], today - 2 * hour, () => {
    _ = start_worker()
    wait(1s)
    power_loss()
    expect has_exactly("avon", today - 2 * hour, today + 9 * hour)
  })
}
