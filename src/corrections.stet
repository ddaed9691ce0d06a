// The later levels that the service has given for one station on one day, and the CSV file that
// holds them. The first levels stay in the day's record.
import csv
import error
import system
import ./records { Level, Record }
import ./utc { Day, Time }

// `fetched` is when the level was received, by the clock. It has no say in which level is current.
pub data Correction { time: Time, level: Level, fetched: Time }

// A time's level is that of its last correction, or else its first. It has none without a first.
pub spec fn current_level(record: Record, made: [Correction], at: Time) -> Level? {
  first = try record.level_at(at)
  made.last_where(correction => correction.time == at)?.level else first
}

// Returns the current level of each time that has one.
pub fn current_levels(record: Record, made: [Correction]) -> Map<Time, Level> {
  claim every at: Time { result.get(at) == current_level(record, made, at) }

  var levels = Map<Time, Level>()
  for at, entry in record.entries {
    if entry is :observed(level) { levels[at] = level }
  }

  for correction in made {
    if levels.has(correction.time) { levels[correction.time] = correction.level }
  }

  levels
}

// ## The file

const columns: List<Text> = ["time", "level_m", "fetched"]

// Returns the corrections in the order that they were made.
pub fn from_csv(day: Day, contents: [u8]) -> List<Correction> fails error.Error {
  claim if succeeds {
    every correction in result { utc.day_of(correction.time) == day }
  }

  text = contents.utf8() else fail error.other("it isn't UTF-8")
  var reader = csv.named_reader(text, ',') catch e { fail error.other(system.unquoted_line("{e}")) }
  if reader.names != columns { fail error.other("line 1: the header is wrong") }

  var made = List<Correction>()
  while reader.next() catch e { fail error.other(system.unquoted_line("{e}")) } {
    correction = parse_row(reader.row) else fail error.other("line {reader.line}: it can't be read")
    if utc.day_of(correction.time) != day {
      fail error.other("line {reader.line}: it's for another day")
    }

    made.push(correction)
  }

  made
}

fn parse_row(cells: [Text]) -> Correction? {
  [at, level, fetched] = cells else return none
  Correction {
    time: try utc.parse(at),
    level: try Level.read(level),
    fetched: try utc.parse(fetched),
  }
}
