// The worker while the service gives bad levels in its replies to backfills and rechecks.
import server/scenarios { Peers, read_file, wait, write_file }
import ./commands { day_header, listed_gaps, run_gaps }
import ./fake_service {
  FakeService, absent, always_reply, corrections_file, file_name, has_exactly, hour, reading, row,
  start_worker, tight_budget, today, with_gauges,
}
import ./utc { Time }

with scenarios, Peers = FakeService {}

// The row of a time that was missed once, as the test began.
fn missed_row(at: Time) -> Text {
  "{utc.format(at)},,2027-03-01T09:00:00Z,2027-03-01T09:00:00Z\n"
}

test "a backfill saves the rest of the day, and the bad level's time once that's mended" {
  with_gauges(["avon"], today + 6 * hour, () => {
    (level, is_lacking) = each(("null", true), ("1.2345", false), (`"ice"`, false), (absent, true))
    Peers.revised[today + 7 * hour] = level
    _ = start_worker()
    wait(1m)
    expect read_file(file_name("avon", today))
      == day_header
        + row("avon", today + 6 * hour)
        + (if is_lacking { missed_row(today + 7 * hour) } else { "" })
        + row("avon", today + 8 * hour)
        + row("avon", today + 9 * hour)

    Peers.revised.clear()
    wait(if is_lacking { 5m } else { 6h })
    expect has_exactly("avon", today + 6 * hour, today + hour * if is_lacking { 9 } else { 15 })
  })
}

test "a recheck makes the other corrections, and a time with a bad level keeps its current one" {
  with_gauges(["avon"], today, () => {
    _ = start_worker("--recheck 1d --recheck-every 10m")
    wait(1m)
    Peers.revised[today] = "1"
    wait(10m)
    for at in [today, today + hour] { Peers.revised[at] = each("null", "1.2345") }
    Peers.revised[today + 2 * hour] = "2"
    wait(10m)
    expect has_exactly("avon", today, today + 9 * hour)
    expect read_file(corrections_file(today)) == """
      time,level_m,fetched
      2027-03-01T00:00:00Z,1.000,2027-03-01T09:10:00Z
      2027-03-01T02:00:00Z,2.000,2027-03-01T09:20:00Z

      """
  })
}

test "each reply gets one line, with how many levels were skipped and the earliest time" {
  with_gauges(["avon"], today, () => {
    always_reply("observations", [
      reading(today + 5 * hour, "null"),
      reading(today + hour, "1"),
      reading(today + 2 * hour, "1.2345"),
      reading(today + 2 * hour, "1"),
      reading(today + 5 * hour, absent),
    ])
    worker = start_worker("--recheck 1d")
    wait(1m)
    skipped = "avon: 3 skipped for a bad level, the earliest at 2027-03-01T02:00:00Z\n"
    expect worker.stderr()
      == "{skipped}avon 2027-03-01: 2 filled, 7 still missing, 0 given up\n{skipped}"
  })
}

test "a reply that fails beside a bad level saves nothing, and is logged only as a failure" {
  with_gauges(["avon"], today, () => {
    always_reply("observations", [reading(today, "1"), reading(today - hour, "null")])
    worker = start_worker()
    wait(1s)
    expect read_file(file_name("avon", today)) == day_header + row("avon", today + 9 * hour)
    expect worker.stderr()
      == "avon 2027-03-01: the backfill failed: the reply has an observation that wasn't asked for\n"
  })
}

// What the service sends as a level, and what that's saved as.
table Sent | json: Str | saved: Str? {
  low      | "1.25"    | "1.250"
  high     | `"2"`     | "2.000"
  too_fine | "1.2345"  | none
  null     | "null"    | none
  left_out | absent    | none
}

type EarlyHour = Int where 0 <= it < 4
type Reply = List<(EarlyHour, Sent)> where it.size <= 12

test "each time's first good level counts, in a backfill and in a recheck" (reply: Reply) {
  with_gauges(["avon"], today, () => {
    // The middle two hours have a level already, so the backfill asks for all four.
    kept = [1, 2].map(n => "{utc.format(today + n * hour)},1.250,,\n").join("")
    write_file(file_name("avon", today), day_header + kept)
    Peers.silent_after["avon"] = today + 4 * hour
    always_reply("observations", reply.map(((n, sent)) => reading(today + n * hour, sent.json)))
    is_rechecked = each(false, true)
    worker = start_worker(if is_rechecked { "--recheck 1d" } else { "" })
    wait(1s)

    var rows = "", corrections = List<Text>()
    for n in 0..4 {
      at = Time(today + n * hour)
      good = reply.filter_map(((other, sent)) => if other == n { sent.saved } else { none }).first()
      if n is 1 | 2 {
        rows.add("{utc.format(at)},1.250,,\n")
        if good == "2.000" {
          corrections.push("{utc.format(at)},2.000,2027-03-01T09:00:00Z")
        }
      } else if good is some(level) {
        rows.add("{utc.format(at)},{level},,\n")
      } else if not reply.has((n, :too_fine)) {
        rows.add(missed_row(at))
      }
    }

    expect read_file(file_name("avon", today)) == day_header + rows + row("avon", today + 4 * hour)
    made =
      read_file(corrections_file(today)).map(text => text.lines()[1..].sorted().join(" ")) else ""
    expect made == if is_rechecked { corrections.join(" ") } else { "" }
    expect not worker.stderr().contains("failed")
  })
}

// ## A level that stays bad

test "a day of nulls spends no budget, is asked for less and less often, and is given up" {
  with_gauges(["avon"], today - 24 * hour, () => {
    for at in today - 24 * hour..today by hour { Peers.revised[at] = "null" }
    worker = start_worker("{tight_budget} --give-up-after 1h {each("", "--recheck 30d")}")
    wait(8h + 1m)
    expect Peers.minutes_asked(today - hour) == [0, 5, 10, 20, 40, 60]
    expect worker.stderr().count("avon: 24 skipped") == 6
    expect run_gaps("--give-up-after 1h").stdout
      == "station,first,last,observations,state\navon,2027-02-28T00:00:00Z,2027-02-28T23:00:00Z,24,given_up\n"
  })
}

test "a reading that the service has isn't given up, and is fetched once it's mended" {
  with_gauges(["avon"], today - hour, () => {
    at = today - hour
    missed = "{day_header}{utc.format(at)},,2027-02-21T09:00:00Z,2027-02-21T09:00:00Z\n"
    write_file(file_name("avon", at), missed)
    Peers.revised[at] = "1.2345"
    first = start_worker(tight_budget)
    wait(1h)
    first.signal(:kill)
    _ = start_worker(tight_budget)
    wait(7h + 1m)
    expect listed_gaps() == ["avon,2027-02-28T23:00:00Z,2027-02-28T23:00:00Z,1,open"]
    expect read_file(file_name("avon", at)) == missed

    Peers.revised[at] = "1.234"
    wait(12h)
    expect read_file(file_name("avon", at)) == "{day_header}{utc.format(at)},1.234,,\n"
    expect Peers.minutes_asked(at) == [0, 60, 420, 780]
  })
}

test "a whole day that the service has isn't given up, and is asked for every 6 hours" {
  with_gauges(["avon"], today - 24 * hour, () => {
    for at in today - 24 * hour..today by hour { Peers.revised[at] = "1.2345" }
    _ = start_worker("{tight_budget} --give-up-after 1h {each("", "--recheck 30d")}")
    wait(13h + 1m)
    expect listed_gaps("--give-up-after 1h")
      == ["avon,2027-02-28T00:00:00Z,2027-02-28T23:00:00Z,24,open"]
    expect Peers.minutes_asked(today - hour) == [0, 360, 720]

    Peers.revised.clear()
    wait(5h)
    expect has_exactly("avon", today - 24 * hour, today + 27 * hour)
  })
}

test "a recheck whose levels are all bad has succeeded, and changes nothing" {
  with_gauges(["avon"], today, () => {
    _ = start_worker("{tight_budget} --recheck 1d --recheck-every 10m")
    wait(1m)
    Peers.requests.clear()
    for at in today..=today + 9 * hour by hour { Peers.revised[at] = "null" }
    wait(30m)
    expect Peers.minutes_asked(today) == [10, 20, 30]
    expect has_exactly("avon", today, today + 9 * hour)
    expect read_file(corrections_file(today)) is none
  })
}

// What the service gives for a time, and whether that says that it lacks the reading.
table Given | json: Str? | is_lacking: Bool {
  good      | "1.250"    | false
  nothing   | none       | true
  null      | "null"     | true
  left_out  | absent     | true
  too_fine  | "1.2345"   | false
  word      | `"ice"`    | false
}

// A stretch of time in which the service gives these for the last three hours of yesterday.
data Spell { given: [Given; 3], length: u8, is_restart: Bool }
type Spells = List<Spell> where it.size <= 5

// What the service has said of one time. `garbled` counts this run's latest answers in a row that
// gave neither a good level nor a lack of one.
data Said { is_saved: Bool = false, misses: List<Time> = [], asked: Int, garbled: Int = 0 }

fn Said.is_open(self) -> Bool {
  not @is_saved and (@misses.is_empty() or @misses[@misses.size - 1] - @misses[0] < 10 * hour)
}

test "only a lack of a reading is a miss, and an open time is asked for neither too seldom nor too often" (
  spells: Spells,
) {
  set_time_limit(120s)
  times = [3, 2, 1].map(n => Time(today - n * hour))
  with_gauges(["avon"], times[0], () => {
    var worker: scenarios.HostProcess? = none, now = today + 9 * hour
    var said = List.filled(3, Said { asked: now })
    for spell in spells {
      Peers.requests.clear()
      Peers.lost.clear()
      for index, at in times {
        if spell.given[index].json is some(json) {
          Peers.revised[at] = json
        } else {
          Peers.lost.add(at)
        }
      }

      if spell.is_restart or worker is none {
        if worker is some(running) { running.signal(:kill) }
        for edit of_time in said { of_time.garbled = 0 }
        worker = start_worker("{tight_budget} --give-up-after 10h")
      }

      // A longer wait would move the clock in jumps, and wake the worker late.
      steps = Int(spell.length) % 90 + 1
      for _ in 0..steps { wait(599s) }
      now += steps * 599

      var rows = ""
      for index, at in times {
        edit of_time = said[index]
        for request in Peers.requests {
          some((first, last)) = request.range else continue
          if not (first <= at <= last) { continue }
          waited = request.at.seconds() - of_time.asked
          if of_time.is_open() { expect waited <= 6 * hour + 1 }

          // A time in the middle of a range may be there only for the sake of its ends.
          if (at == first or at + hour > last) and of_time.garbled > 0 {
            expect waited >= if of_time.garbled == 1 { 5 * 60 } else { 6 * hour }
          }

          given = spell.given[index]
          of_time.asked = request.at.seconds()
          of_time.garbled = if given is :too_fine | :word { of_time.garbled + 1 } else { 0 }
          if given is :good { of_time.is_saved = true }
          if given.is_lacking { of_time.misses.push(Time(of_time.asked)) }
        }

        if of_time.is_open() { expect now - of_time.asked <= 6 * hour + 1 }
        if of_time.is_saved {
          rows.add("{utc.format(at)},1.250,,\n")
        } else if (of_time.misses.first(), of_time.misses.last()) is (some(first), some(last)) {
          rows.add("{utc.format(at)},,{utc.format(first)},{utc.format(last)}\n")
        }
      }

      expect read_file(file_name("avon", times[0])) == day_header + rows
    }
  })
}
