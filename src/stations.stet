// The hydrologist's list of stations, and when each one reports.
import csv
import error
import system
import time
import ./utc { Day, Time }

// An id names a folder and is part of a URL, so it has only characters that are safe in both.
pub type Id = Text where is_id(it)

// A number of seconds.
pub type Interval = Int where 1 <= it <= 86_400 * 366

// The station reports at `since`, and every `interval` after that.
pub data Station { id: Id, interval: Interval, since: Time }

fn is_id(text: Str) -> Bool {
  not text.is_empty()
    and not text.starts_with(".")
    and text.bytes.all(byte => byte.is_letter() or byte.is_digit() or byte is '-' | '_' | '.')
}

data Row is csv.Csv { station: Text, interval: Text, since: Text }

// Reads CSV with the columns station, interval and since.
pub fn parse(text: Str) -> List<Station> {
  // No row is left out, and no two stations share a folder.
  claim if succeeds {
    csv.decode<Row>(text, ',', csv.RecordOptions { trim_cells: true }) returns rows
      and rows.size == result.size
      and every index, row in rows { result[index].id == row.station }
  }

  claim if succeeds {
    every later in 0..result.size {
      every earlier in 0..later {
        result[earlier].id.lower_ascii() != result[later].id.lower_ascii()
      }
    }
  }

  rows = csv.decode<Row>(text, ',', csv.RecordOptions { trim_cells: true }) catch e {
    fail error.other(system.unquoted_line("{e}"))
  }

  if rows.is_empty() { fail error.other("it lists no stations") }

  // On some disks, ids that differ only in case would share a folder.
  var seen = Set<Text>()
  for done, row in rows {
    invariant every index in 0..done { seen.has(rows[index].station.lower_ascii()) }
    invariant every later in 0..done {
      every earlier in 0..later {
        rows[earlier].station.lower_ascii() != rows[later].station.lower_ascii()
      }
    }

    if not seen.add(row.station.lower_ascii()) { fail error.other("{row.station} is listed twice") }
  }

  rows.map(row => row.to_station())
}

fn Row.to_station(self) -> Station {
  claim if succeeds { result.id == @station }

  id = Id.of(@station) else fail error.other(
    "{@station}: an id has only letters, digits, -, _ and ., and doesn't begin with a dot"
  )
  interval = parse_interval(@interval)
    else fail error.other("{id}: the interval has to be whole seconds from 1s to 366d, such as 15m")
  since = utc.parse(@since) else fail error.other(
    "{id}: since has to be a time in whole seconds, such as 2027-01-01T00:00:00Z"
  )
  Station { id, interval, since }
}

fn parse_interval(text: Str) -> Interval? {
  length = try time.parse_duration(text)
  if length.micros() % 1_000_000 != 0 { return none }
  Interval.of(length.seconds())
}

// Whether the station should have an observation for this time.
pub spec fn Station.reports_at(self, at: Int) -> Bool {
  at >= @since and (at - @since) % @interval == 0
}

// Returns the latest time on the station's schedule that isn't after `at`. The schedule is taken to
// go back before `since` too.
pub fn Station.slot_at_or_before(self, at: Time) -> Int {
  claim result <= at < result + @interval
  claim (result - @since) % @interval == 0

  @since + (at - @since).floor_div(@interval) * @interval
}

// Returns the times from `first` to `last` at which the station should have reported, in order.
pub fn Station.slots(self, first: Time, last: Time) -> List<Time> {
  claim every at: Time { result.has(at) == (@reports_at(at) and first <= at <= last) }
  claim every index in 1..result.size { result[index] == result[index - 1] + @interval }

  var slots = List<Time>()
  var slot = @since + max(first - @since, 0).ceil_div(@interval) * @interval
  while slot <= last {
    slots.push(slot)
    slot += @interval
  }

  slots
}

// Returns the slots of one day that aren't after `until`.
pub fn Station.slots_on(self, day: Day, until: Time) -> List<Time> {
  claim every at: Time {
    result.has(at) == (@reports_at(at) and utc.day_of(at) == day and at <= until)
  }

  claim every index in 1..result.size { result[index] == result[index - 1] + @interval }

  @slots(utc.first_second(day), min(utc.last_second(day), until))
}
