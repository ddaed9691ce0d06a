// The later levels that the service has given for one station on one day, and the CSV file that
// holds them. The first levels stay in the day's record.
import error
import ./day_file
import ./records { Level, Observation, Record, replied_level }
import ./utc { Day, Time }

// `fetched` is when the level was received, by the clock. It has no say in which level is current.
pub data Correction { time: Time, level: Level, fetched: Time }

// A time's level is that of its last correction, or else its first. It has none without a first.
pub spec fn current_level(record: Record, made: [Correction], at: Time) -> Level? {
  first = try record.level_at(at)
  made.last_where(correction => correction.time == at)?.level else first
}

// Returns the current level of each time that has one.
pub fn current_levels(record: Record, made: [Correction]) -> Map<Time, Level> {
  claim every at: Time { result.get(at) == current_level(record, made, at) }

  var levels = Map<Time, Level>()
  for at, entry in record.entries {
    if entry is :observed(level) { levels[at] = level }
  }

  for correction in made {
    if levels.has(correction.time) { levels[correction.time] = correction.level }
  }

  levels
}

// Returns the corrections that a recheck's reply calls for, after those that have been made.
pub fn find(
  record: Record,
  made: [Correction],
  reply: [Observation],
  now: Time,
) -> List<Correction> {
  // Each is from the reply, and is for a time that has a first level.
  claim every correction in result {
    correction.fetched == now
      and replied_level(reply, correction.time) == correction.level
      and record.level_at(correction.time) is not none
  }

  // None repeats the level before it.
  claim every correction in result {
    current_level(record, made, correction.time) != correction.level
  }

  claim every later in 0..result.size {
    every earlier in 0..later { result[earlier].time != result[later].time }
  }

  // No change is overlooked, even one back to the first level.
  claim every at: Time {
    if replied_level(reply, at) is some(level)
        and current_level(record, made, at) is some(current) {
      level == current or result.any(correction => correction.time == at)
    }
  }

  var unanswered = current_levels(record, made), found = List<Correction>()
  for done, observation in reply {
    invariant every at: Time {
      was = current_level(record, made, at)
      if replied_level(reply[..done], at) is some(level) {
        not unanswered.has(at)
          and (was is none or level == was or found.any(correction => correction.time == at))
      } else {
        unanswered.get(at) == was
      }
    }

    current = unanswered.swap_remove(observation.time) else continue
    if observation.level != current {
      found.push(Correction { time: observation.time, level: observation.level, fetched: now })
    }
  }

  found
}

// ## The file

const columns: List<Text> = ["time", "level_m", "fetched"]

// Returns the file with a row added for each correction. `contents` is none if there's no file yet.
pub fn append(contents: [u8]?, found: [Correction]) -> List<u8> {
  claim if contents is some(saved) { result.starts_with(saved) }

  var file = concat([contents else "{columns.join(",")}\n".bytes])
  for correction in found {
    if file.last() != '\n' { file.push('\n') }  // An editor may have left the last line unended.
    file.extend(
      "{utc.format(correction.time)},{correction.level.text()},{utc.format(correction.fetched)}\n"
    )
  }

  file
}

// Returns the corrections in the order that they were made.
pub fn from_csv(day: Day, contents: [u8]) -> List<Correction> fails error.Error {
  claim if succeeds {
    every correction in result { utc.day_of(correction.time) == day }
  }

  var rows = day_file.rows(day, contents, columns), made = List<Correction>()
  while rows.next(cells => parse_cells(cells)) is some((time, (level, fetched))) {
    made.push(Correction { time, level, fetched })
  }

  made
}

fn parse_cells(cells: [Text]) -> (Level, Time)? {
  [level, fetched] = cells else return none
  (try Level.read(level), try utc.parse(fetched))
}
