// The rows that `gauges series` prints.
import ./corrections { Correction }
import ./missing
import ./records { Level, Record }
import ./stations { Station }
import ./utc { Time }

pub const header = "time,level_m,first_level_m,state"

pub type Value = levels(current: Level, first: Level) | missing(missing.State)

pub data Row { time: Time, value: Value }

// Returns the rows of the record's day from `from` to `to`, including both.
pub fn rows(
  station: Station,
  record: Record,
  made: [Correction],
  from: Time,
  to: Time,
  patience: missing.Patience,
  now: Time,
) -> List<Row> {
  // There's one row for each time that's on the schedule or has a level, oldest first.
  claim every index in 1..result.size { result[index - 1].time < result[index].time }
  claim every at: Time {
    result.any(row => row.time == at) == is_listed(station, record, at, from, to)
  }

  claim every row in result {
    match row.value {
      :levels(current, first) => corrections.current_level(record, made, row.time) == current
        and record.level_at(row.time) == first
      :missing(state) => missing.state(record, row.time, patience, now) == state
    }
  }

  levels = corrections.current_levels(record, made)
  times(station, record, from, to).map(at => Row {
    time: at,
    value: match missing.state(record, at, patience, now) {
      some(state) => :missing(state)
      none => :levels(levels[at], record.level_at(at) else panic("a time with no gap has a level"))
    },
  })
}

spec fn is_listed(station: Station, record: Record, at: Time, from: Time, to: Time) -> Bool {
  utc.day_of(at) == record.day
    and from <= at <= to
    and (station.reports_at(at) or record.level_at(at) is not none)
}

fn times(station: Station, record: Record, from: Time, to: Time) -> List<Time> {
  claim every index in 1..result.size { result[index - 1] < result[index] }
  claim every at: Time { result.has(at) == is_listed(station, record, at, from, to) }

  scheduled = station.slots_on(record.day, to)
  saved = record.entries.keys().filter(at => record.level_at(at) is not none)
  prove every at: Time { saved.has(at) == (record.level_at(at) is not none) }
  var found = (scheduled + saved).filter(at => from <= at <= to)
  prove every at: Time { found.has(at) == is_listed(station, record, at, from, to) }
  found.sort()
  found.dedup()
  found
}

pub fn Row.to_csv(self) -> Text {
  cells = match @value {
    :levels(current, first) =>
      "{current.text()},{first.text()},{if current == first { "saved" } else { "corrected" }}"
    :missing(state) => ",,{state.name}"
  }

  "{utc.format(@time)},{cells}"
}
