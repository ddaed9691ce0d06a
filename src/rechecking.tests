// The worker with --recheck, against a service that corrects its levels.
import server/scenarios {
  Peers, move_clock, power_loss, read_file, remove_file, set_disk_fault, wait, write_file,
}
import ./commands { corrections_header, day_header, series_rows }
import ./fake_service {
  FakeService, always_reply, corrections_file, file_name, has_exactly, hour, reading, row,
  save_levels, start_worker, today, with_gauges,
}

with scenarios, Peers = FakeService {}

const day = 24 * hour

test "a week that the service raises is corrected, and its first levels are kept" {
  with_gauges(["avon"], today - 8 * day, () => {
    worker = start_worker("--recheck 30d --recheck-every 10m")
    wait(1m)
    expect not worker.stderr().contains("corrected")
    expect read_file(corrections_file(today - day)) is none

    for at in today - 7 * day..today by hour { Peers.revised[at] = "0.12" }
    wait(30m)
    expect has_exactly("avon", today - 8 * day, today + 9 * hour)
    expect worker.stderr().count(": 24 corrected\n") == 7
    expect worker.stderr().contains("avon 2027-02-28: 24 corrected\n")
    expect read_file(corrections_file(today - day)) is some(text)
      and text.starts_with("{corrections_header}2027-02-28T00:00:00Z,0.120,2027-03-01T09:10:00Z\n")
      and text.lines().size == 25

    rows = series_rows()
    expect rows.size == 8 * 24 + 10
    expect rows.count(line => line.contains(",0.120,4.") and line.ends_with(",corrected")) == 7 * 24

    Peers.revised.clear()
    wait(10m)
    expect read_file(corrections_file(today - day))?.lines().size == 49
    expect series_rows().all(line => line.ends_with(",saved"))
  })
}

test "without --recheck, nothing is asked for again or corrected" {
  with_gauges(["avon"], today - day, () => {
    save_levels("avon", today - day, today + 9 * hour)
    for at in today - day..=today + 9 * hour by hour { Peers.revised[at] = "0.12" }
    _ = start_worker(each("", "--recheck-every 1s"))
    wait(1m)
    expect Peers.ranges_asked().is_empty()
    expect series_rows().all(line => line.ends_with(",saved"))
  })
}

test "each start asks for the whole of each day in the window, up to the newest reading" {
  with_gauges(["avon"], today - 5 * day, () => {
    save_levels("avon", today - 5 * day, today + 9 * hour)
    Peers.silent_after["avon"] = today + 7 * hour
    for _ in 0..2 {
      Peers.requests.clear()
      worker = start_worker("--recheck 34h")
      wait(5s)
      worker.signal(:kill)
      expect Peers.ranges_asked()
        == [(today, today + 7 * hour), (today - day, today - 1), (today - 2 * day, today - day - 1)]
    }
  })
}

test "a day is rechecked from its first level until it leaves the window" {
  with_gauges(["avon"], today - day, () => {
    save_levels("avon", today - day, today + 9 * hour)
    _ = start_worker("--recheck 20h --recheck-every 4h")
    wait(20h + 1m)
    expect Peers.minutes_asked(today - day) == [0, 240, 480]
    expect Peers.minutes_asked(today) == [0, 240, 480, 720, 960, 1200]
    expect Peers.minutes_asked(today + day) == [900, 1140]
  })
}

test "a day is rechecked every 24 hours by default, and not while it has no level" {
  with_gauges(["avon"], today - 2 * day, () => {
    save_levels("avon", today - 2 * day, today - day - hour)
    for at in today - day..today by hour { Peers.lost.add(at) }
    _ = start_worker("--recheck 30d --give-up-after 1s")
    wait(24h + 1m)
    expect Peers.minutes_asked(today - 2 * day) == [0, 1440]

    // These are the two backfills that give it up.
    expect Peers.minutes_asked(today - day) == [0, 0]
  })
}

test "a day that the backfill gives its first level goes after those that had one at the start" {
  with_gauges(["avon"], today - 2 * day, () => {
    save_levels("avon", today - 2 * day, today - 2 * day)
    Peers.delay_ms = 1000
    _ = start_worker("--recheck 30d")
    wait(1m)
    expect Peers.ranges_asked()[3..].map(range => range.0) == [today - 2 * day, today, today - day]
  })
}

test "a level from before since is corrected too, however long the window" {
  with_gauges(["avon"], today + 5 * hour, () => {
    save_levels("avon", today - 3 * day, today - 3 * day)
    Peers.revised[today - 3 * day] = "1"
    _ = start_worker("--recheck {each("4d", "9999999d")}")
    wait(5s)
    expect read_file(corrections_file(today - 3 * day))
      == "{corrections_header}2027-02-26T00:00:00Z,1.000,2027-03-01T09:00:00Z\n"
    expect Peers.ranges_asked()[1..]
      == [(today - 3 * day, today - 2 * day - 1), (today, today + 9 * hour)]
  })
}

test "a gap that was given up is filled by a recheck, which notes no misses" {
  with_gauges(["avon"], today, () => {
    Peers.lost.add(today + 2 * hour)
    _ = start_worker("--recheck 1d --recheck-every 10m --give-up-after 1s")
    wait(1m)
    given_up = read_file(file_name("avon", today))
    expect series_rows("--give-up-after 1s")[2] == "2027-03-01T02:00:00Z,,,given_up"

    Peers.lost.add(today + 3 * hour)
    wait(10m)
    expect read_file(file_name("avon", today)) == given_up

    Peers.lost.clear()
    wait(10m)
    expect has_exactly("avon", today, today + 9 * hour)
    expect read_file(corrections_file(today)) is none
  })
}

test "live readings and backfill go first, and then the stations take turns" {
  with_gauges(["a", "b", "c"], today - 3 * day, () => {
    for station in ["a", "b"] { save_levels(station, today - 3 * day, today + 9 * hour) }
    Peers.delay_ms = 1000
    _ = start_worker("--recheck 30d --max-requests 1")
    wait(1m)
    expect Peers.requests.map(request => request.station).join("")
      == "abc" + "cccc" + "abc".repeat(4)
  })
}

// ## On a bad day

test "rechecks that fail are put off, and spend the budget but for the last attempt" {
  with_gauges(["avon"], today, () => {
    save_levels("avon", today, today + 9 * hour)
    Peers.failing_history.add("avon")
    worker = start_worker("--recheck 1d --retry-budget 4 --refill 2m")
    wait(4m + 30s)
    asked = Peers.requests.filter(request => request.range is not none)
    expect asked.map(request => request.at.seconds() - today - 9 * hour) == [0, 5, 15, 120, 240]
    expect worker.stderr().count("avon 2027-03-01: the recheck failed: ") == 5

    Peers.failing_history.clear()
    Peers.revised[today] = "1"
    wait(2m)
    expect series_rows()[0].ends_with(",corrected")
  })
}

test "a year of old days that the service refuses doesn't stop the week's corrections" {
  with_gauges(["avon"], today - 395 * day, () => {
    save_levels("avon", today - 30 * day, today + 9 * hour)
    Peers.kept_from = today - 30 * day
    for at in today - 7 * day..today by hour { Peers.revised[at] = "2.5" }
    worker = start_worker("--recheck 7d --refill 1s")
    wait(90s)
    expect worker.stderr().count(": 24 corrected\n") == 7
    expect worker.stderr().count("the backfill failed") >= 90
  })
}

test "30 stations whose history times out don't stop another's corrections" {
  slow = List.filled_by(30, index => "slow{index}")
  with_gauges(slow + ["avon"], today - 30 * day, () => {
    save_levels("avon", today - 30 * day, today + 9 * hour)
    Peers.hanging_history.extend(slow)
    Peers.revised[today] = "2.5"
    worker = start_worker("--recheck 7d")
    wait(4m)
    expect worker.stderr().contains("avon 2027-03-01: 1 corrected\n")
  })
}

test "a 206 corrects nothing" {
  with_gauges(["avon"], today, () => {
    save_levels("avon", today, today + 9 * hour)
    always_reply("observations", [reading(today, "1")], 206)
    _ = start_worker("--recheck 1d")
    wait(1m)
    expect read_file(corrections_file(today)) is none
  })
}

test "damaged corrections are left alone, and fail only that day's rechecks" {
  with_gauges(["avon"], today - day, () => {
    write_file(corrections_file(today), "oops")
    worker = start_worker("--recheck 30d --recheck-every 10m")
    wait(1m)
    for at in [today - day, today] { Peers.revised[at] = "1" }
    wait(1h)
    expect worker.stderr().contains("2027-03-01.corrections.csv\" is damaged: line 1")
    expect read_file(corrections_file(today)) == "oops"
    expect has_exactly("avon", today - day, today + 10 * hour)
    expect worker.stderr().contains("avon 2027-02-28: 1 corrected")

    remove_file(corrections_file(today))
    wait(1h)
    expect worker.stderr().contains("avon 2027-03-01: 1 corrected")
  })
}

test "a station whose folder can't be listed is reported, and rechecked once that's mended" {
  with_gauges(["avon"], today - day, () => {
    write_file("data/avon", "not a folder")
    worker = start_worker("--recheck 30d")
    wait(1s)
    expect worker.stderr().contains("avon: its days can't be listed: ")

    remove_file("data/avon")
    save_levels("avon", today - day, today + 9 * hour)
    wait(1m)
    expect Peers.ranges_asked() == [(today, today + 9 * hour), (today - day, today - 1)]
  })
}

test "a clock that's wrong for a while doesn't end the rechecks" {
  with_gauges(["avon"], today - day, () => {
    _ = start_worker("--recheck 3d --recheck-every 1h")
    wait(1m)
    error = each(200h, -200h)
    move_clock(error)
    Peers.clock_error = error
    Peers.requests.clear()
    wait(2h)
    expect not Peers.ranges_asked().has((today - day, today - 1))

    move_clock(-error)
    Peers.clock_error = 0s
    Peers.revised[today - day] = "1"
    wait(6h)
    expect series_rows()[0].ends_with(",corrected")
  })
}

test "a live reading and a recheck that are saved at once are both kept, as series reads them" {
  with_gauges(["avon"], today, () => {
    save_levels("avon", today + hour, today + 9 * hour)
    Peers.lost.add(today)
    _ = start_worker("--recheck 1d --recheck-every {3600 - each(0..4)}s --give-up-after 1s")
    wait(59m + 55s)
    Peers.lost.clear()
    Peers.revised[today + hour] = "1"
    Peers.delay_ms = 1000
    set_disk_fault(:slow(300ms))
    for _ in 0..10 {
      rows = series_rows()
      expect rows[1].ends_with(",4.073,4.073,saved") or rows[1].ends_with(",1.000,4.073,corrected")
      wait(1s)
    }

    wait(30s)
    expect has_exactly("avon", today, today + 10 * hour)
    expect series_rows()[1].ends_with(",1.000,4.073,corrected")
  })
}

test "a correction that has been logged survives a power cut" {
  with_gauges(["avon"], today, () => {
    worker = start_worker("--recheck 1d --recheck-every 1m")
    wait(1s)
    Peers.revised[today] = "1"
    wait(1m)
    expect worker.stderr().contains("1 corrected")
    power_loss()
    expect series_rows()[0] == "2027-03-01T00:00:00Z,1.000,4.072,corrected"
  })
}

// The service has none of what the files begin with, so nothing that's lost could be fetched again.
test "whatever fails, no level or correction is lost, and a restart makes each correction once" {
  with_gauges(["avon"], today + 8 * hour, () => {
    first_levels = "2027-03-01T08:00:00Z,7.000,,\n2027-03-01T09:00:00Z,7.000,,\n"
    earlier = "{corrections_header}2027-03-01T08:00:00Z,8.000,2027-03-01T08:30:00Z\n"
    write_file(file_name("avon", today), day_header + first_levels)
    write_file(corrections_file(today), earlier)
    simulate(() => {
      worker = start_worker("--recheck 9999d --recheck-every 2s")
      wait(3s)
      worker.signal(:kill)
    })

    expect read_file(corrections_file(today)) is some(kept) and kept.starts_with(earlier)
    _ = start_worker("--recheck 9999d")
    wait(5s)
    new_levels = List.filled_by(8, n => row("avon", today + n * hour)).join("")
    expect read_file(file_name("avon", today)) is some(text)
      and text.starts_with(day_header + new_levels + first_levels)
    made = read_file(corrections_file(today))?.strip_prefix(earlier) else panic("it was kept")
    expect made.lines().map(line => line.cut_last(',').0).join(" ")
      == "2027-03-01T08:00:00Z,4.080 2027-03-01T09:00:00Z,4.081"
  })
}
