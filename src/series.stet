// The `series` command, which prints a station's levels.
import io
import ./archive { Archive }
import ./corrections { Correction }
import ./missing
import ./records { Level, Record }
import ./stations { Station }
import ./utc { Time }

const header = "time,level_m,first_level_m,state"

type Value = levels(current: Level, first: Level) | missing(missing.State)

data Row { time: Time, value: Value }

// Prints a day at a time, and stops before one whose files can't be read.
pub fn print(
  archive: Archive,
  station: Station,
  from: Time,
  to: Time?,
  patience: missing.Patience,
) {
  // Nothing is printed or read unless the folder is there.
  claim before Console.print(_) { archive.was_found() }
  claim before Archive.read(_, _, _) { archive.was_found() }

  // A day's rows come from its own two files, and from the range up to the present.
  claim before rows_of(gauge, record, made, first, last, given, now) {
    gauge == station
      and (first, last, given) == (from, min(to else now, now), patience)
      and (utc.now returned now)
      and (last Archive.read(archive, station.id, record.day) returned found
        and identical(found, record))
      and last Archive.read_corrections(archive, station.id, record.day) returned made
  }

  // The days go in order, each once, and only those in the range are read.
  claim before Archive.read(_, _, day) {
    day == utc.day_of(from) + Archive.read.calls.size and any utc.now() returned now {
      from <= min(to else now, now) and day <= utc.day_of(min(to else now, now))
    }
  }

  // No day is left out unless the folder or a file can't be read, and each is printed as it was
  // found.
  claim fails
    == (Archive.check_exists failed _ or Archive.read failed _ or Archive.read_corrections failed _)
  claim if succeeds {
    any utc.now() returned now {
      until = min(to else now, now)
      from > until or print_day.calls.size == utc.day_of(until) - utc.day_of(from) + 1
    }
  }

  claim before print_day(rows) {
    (last rows_of returned rows) and rows_of.calls.size == print_day.calls.size + 1
  }

  archive.check_exists()
  now = utc.now()
  until = min(to else now, now)
  Console.print(header)
  if from > until { return }

  for day in utc.day_of(from)..utc.day_of(until) + 1 {
    invariant print_day.calls.size == rows_of.calls.size == day - utc.day_of(from)

    record = archive.read(station.id, day)
    made = archive.read_corrections(station.id, day)
    print_day(rows_of(station, record, made, from, until, patience, now))
  }
}

fn print_day(rows: [Row]) {
  claim io.printed() == rows.flat_map(row => "{row.to_csv()}\n".bytes)

  for row in rows { Console.print(row.to_csv()) }
}

// Returns the rows of the record's day from `from` to `to`, including both.
fn rows_of(
  station: Station,
  record: Record,
  made: [Correction],
  from: Time,
  to: Time,
  patience: missing.Patience,
  now: Time,
) -> List<Row> {
  // There's one row for each time that's on the schedule or has a level, oldest first.
  claim every index in 1..result.size { result[index - 1].time < result[index].time }
  claim every at: Time {
    result.any(row => row.time == at) == is_listed(station, record, at, from, to)
  }

  claim every row in result {
    match row.value {
      :levels(current, first) => corrections.current_level(record, made, row.time) == current
        and record.level_at(row.time) == first
      :missing(state) => missing.state(record, row.time, patience, now) == state
    }
  }

  levels = corrections.current_levels(record, made)
  times(station, record, from, to).map(at => Row {
    time: at,
    value: match missing.state(record, at, patience, now) {
      some(state) => :missing(state)
      none => :levels(levels[at], record.level_at(at) else panic("a time with no gap has a level"))
    },
  })
}

spec fn is_listed(station: Station, record: Record, at: Time, from: Time, to: Time) -> Bool {
  utc.day_of(at) == record.day
    and from <= at <= to
    and (station.reports_at(at) or record.level_at(at) is not none)
}

fn times(station: Station, record: Record, from: Time, to: Time) -> List<Time> {
  claim every index in 1..result.size { result[index - 1] < result[index] }
  claim every at: Time { result.has(at) == is_listed(station, record, at, from, to) }

  scheduled = station.slots_on(record.day, to)
  saved = record.entries.keys().filter(at => record.level_at(at) is not none)
  prove every at: Time { saved.has(at) == (record.level_at(at) is not none) }
  var found = (scheduled + saved).filter(at => from <= at <= to)
  prove every at: Time { found.has(at) == is_listed(station, record, at, from, to) }
  found.sort()
  found.dedup()
  found
}

fn Row.to_csv(self) -> Text {
  cells = match @value {
    :levels(current, first) =>
      "{current.text()},{first.text()},{if current == first { "saved" } else { "corrected" }}"
    :missing(state) => ",,{state.name}"
  }

  "{utc.format(@time)},{cells}"
}
