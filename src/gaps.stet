// The `gaps` command, which lists the observations that are missing.
import io
import ./archive { Archive }
import ./missing
import ./records { Record }
import ./stations { Station }
import ./utc { Time }

const header = "station,first,last,observations,state"

// Consecutive observations that are missing, and are all in the same state.
data Gap { first: Time, last: Time, state: missing.State }

// Prints every station's gaps, and returns the exit code. A station whose files can't be read is
// reported, and the others are still listed.
pub fn print(archive: Archive, listed: [Station], patience: missing.Patience) -> u8 {
  // It fails, with nothing printed or read, just if the folder isn't there.
  claim before Console.print(_) { archive.was_found() }
  claim before Archive.read(_, _, _) { archive.was_found() }
  claim fails == (Archive.check_exists failed _)

  claim before find_gaps(from, _, given, now) {
    from == archive and given == patience and utc.now returned now
  }

  // Exit code 0 means that every station's files were read.
  claim if succeeds { (result == 0) == (find_gaps never failed) }
  claim if succeeds and result == 0 {
    every station in listed { find_gaps(station: station) returned _ }
  }

  // Each station's gaps are printed as they were found.
  claim after find_gaps(_, station, _, _) returned found { print_rows(station, found) called }

  claim before print_rows(station, found) { last find_gaps(_, station, _, _) returned found }

  archive.check_exists()
  now = utc.now()
  var exit_code: u8 = 0
  Console.print(header)
  for station in listed {
    found = find_gaps(archive, station, patience, now) catch e {
      exit_code = io.report(1, "gauges: {e}")
      continue
    }

    print_rows(station, found)
  }

  exit_code
}

fn print_rows(station: Station, found: [Gap]) {
  claim io.printed() == found.flat_map(gap => "{row(station, gap)}\n".bytes)

  for gap in found { Console.print(row(station, gap)) }
}

spec fn lists(found: [Gap], at: Time, state: missing.State) -> Bool {
  any gap in found { gap.first <= at <= gap.last and gap.state == state }
}

// Whether the gaps begin and end on the station's schedule by `until`, and are in order with no
// overlap.
spec fn are_in_order(found: [Gap], station: Station, until: Int) -> Bool {
  (every gap in found {
    station.reports_at(gap.first)
      and station.reports_at(gap.last)
      and gap.first <= gap.last <= until
  }) and every index in 1..found.size { found[index - 1].last < found[index].first }
}

// Returns the station's gaps up to now, oldest first.
fn find_gaps(
  archive: Archive,
  station: Station,
  patience: missing.Patience,
  now: Time,
) -> List<Gap> {
  // Each observation that should exist by now is listed just if its file lacks it, in its own
  // state.
  claim if succeeds {
    every at: Time {
      if station.reports_at(at) and at <= now { is_as_in_file(result, station, at, patience, now) }
    }
  }

  claim if succeeds { are_in_order(result, station, now) }
  claim before Archive.read(from, _, _) { from == archive }
  claim fails == (Archive.read failed _)

  var found = List<Gap>()
  for day in utc.day_of(station.since)..utc.day_of(now) + 1 {
    invariant are_in_order(found, station, min(now, day * 86_400 - 1))
    invariant every at: Time {
      if station.reports_at(at) and at <= now and utc.day_of(at) < day {
        is_as_in_file(found, station, at, patience, now)
      }
    }

    add_day(edit found, station, archive.read(station.id, day), patience, now)
  }

  found
}

spec fn is_as_in_file(
  found: [Gap],
  station: Station,
  at: Time,
  patience: missing.Patience,
  now: Time,
) -> Bool {
  any Archive.read(_, id, day) returned record {
    id == station.id and day == utc.day_of(at) and every state: missing.State {
      lists(found, at, state) == (missing.state(record, at, patience, now) == state)
    }
  }
}

// Adds the gaps of a day that's later than all of those in `found`.
fn add_day(
  edit found: List<Gap>,
  station: Station,
  record: Record,
  patience: missing.Patience,
  now: Time,
) {
  proved require are_in_order(found, station, min(now, utc.first_second(record.day) - 1))

  claim are_in_order(found, station, min(now, utc.last_second(record.day)))
  claim every at: Time {
    every state: missing.State {
      if station.reports_at(at) {
        lists(found, at, state)
          == if utc.day_of(at) == record.day and at <= now {
            missing.state(record, at, patience, now) == state
          } else {
            lists(old found, at, state)
          }
      }
    }
  }

  slots = station.slots_on(record.day, now)
  for done, slot in slots {
    invariant every at: Time {
      every state: missing.State {
        if station.reports_at(at) {
          lists(found, at, state)
            == (lists(old found, at, state)
              or (slots[..done].has(at) and missing.state(record, at, patience, now) == state))
        }
      }
    }

    state = missing.state(record, slot, patience, now) else continue
    add_slot(edit found, station, slot, state)
  }
}

// Lists one more observation, as part of the last gap if it carries that on.
fn add_slot(edit found: List<Gap>, station: Station, slot: Time, state: missing.State) {
  proved require station.reports_at(slot) and are_in_order(found, station, slot - 1)

  claim are_in_order(found, station, slot)
  claim every at: Time {
    every other: missing.State {
      if station.reports_at(at) {
        lists(found, at, other) == (lists(old found, at, other) or (at == slot and other == state))
      }
    }
  }

  if edit found.last() is some(gap) and gap.last + station.interval == slot and gap.state == state {
    gap.last = slot
  } else {
    found.push(Gap { first: slot, last: slot, state })
  }
}

fn row(station: Station, gap: Gap) -> Text {
  "{station.id},{utc.format(gap.first)},{utc.format(gap.last)},{count(station, gap)},{gap.state.name}"
}

fn count(station: Station, gap: Gap) -> Int {
  claim if station.reports_at(gap.first) and station.reports_at(gap.last) {
    gap.first + (result - 1) * station.interval == gap.last
  }

  (gap.last - gap.first) / station.interval + 1
}
