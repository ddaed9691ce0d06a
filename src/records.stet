// What's known about one station on one day, and the CSV file that holds it.
import error
import ./day_file
import ./utc { Day, Time }

// The water level in metres.
pub type Level = Decimal(3)

pub data Observation { time: Time, level: Level }

// If a reply has a time twice, the first counts.
pub spec fn replied_level(reply: [Observation], at: Time) -> Level? {
  reply.first_where(observation => observation.time == at)?.level
}

// When the service first and last answered that it doesn't have an observation.
pub data Misses { first: Time, last: Time }

pub type Entry = observed(Level) | missed(Misses)

// The entries are kept by their time, so no time can have two.
pub type Record { pub readonly day: Day, pub readonly entries: Map<Time, Entry> }
  claim every at, _ in @entries { utc.day_of(at) == @day }

pub fn Record.empty(day: Day) -> Record { Record { day, entries: Map() } }

pub fn Record.level_at(self, at: Time) -> Level? {
  if @entries.get(at) is some(:observed(level)) { level } else { none }
}

pub fn Record.has_level(self) -> Bool {
  claim result == any at: Time { @level_at(at) is not none }

  @entries.any((_, entry) => entry is :observed(_))
}

// Adds the observations whose times have no level yet.
pub fn Record.add(edit self, observations: [Observation]) {
  require observations.all(observation => utc.day_of(observation.time) == @day)

  // A level that was there isn't lost or changed.
  claim every at: Time {
    if (old self).level_at(at) is some(level) { @level_at(at) == level }
  }

  // Nothing else changes, so no level is made up.
  claim every at: Time {
    @entries.get(at) == (old @entries).get(at) or any observation in observations {
      observation.time == at and @level_at(at) == observation.level
    }
  }

  // None of the others is skipped, and of two for one time, the first counts.
  claim every at: Time {
    if (old self).level_at(at) is none { @level_at(at) == replied_level(observations, at) }
  }

  for done, observation in observations {
    invariant every at: Time {
      @level_at(at) == ((old self).level_at(at) else replied_level(observations[..done], at))
    }

    if @level_at(observation.time) is none {
      @entries[observation.time] = :observed(observation.level)
    }
  }
}

// Notes that the service was asked for these times, and didn't have those that still lack a level.
pub fn Record.note_misses(edit self, missable: [Time], now: Time) {
  require missable.all(at => utc.day_of(at) == @day)

  claim every at: Time { @level_at(at) == (old self).level_at(at) }
  claim every at: Time {
    missable.has(at) or @entries.get(at) == (old @entries).get(at)
  }

  // No miss is backdated, so none brings giving up nearer than it should.
  claim every at in missable { @is_noted(at, old self, now) }

  for done, at in missable {
    invariant every other: Time {
      if missable[..done].has(other) {
        @is_noted(other, old self, now)
      } else {
        @entries.get(other) == (old @entries).get(other)
      }
    }

    first = match @entries.get(at) {
      some(:observed(_)) => continue
      some(:missed(misses)) => min(misses.first, now)  // The clock may have been put back.
      none => now
    }

    @entries[at] = :missed(Misses { first, last: now })
  }
}

spec fn Record.is_noted(self, at: Time, was: Record, now: Time) -> Bool {
  match @entries.get(at) {
    none => false
    some(:observed(_)) => true
    some(:missed(misses)) => misses.last == now
      and (misses.first == now
        or (was.entries.get(at) is some(:missed(earlier)) and misses.first == earlier.first))
  }
}

// Whether this is the record `was`, with these observations added, and a miss at each of the
// `missable` times that still has no level.
pub spec fn Record.is_update_of(
  self,
  was: Record,
  observations: [Observation],
  missable: [Time],
  now: Time,
) -> Bool {
  @day == was.day and every at: Time {
    if was.level_at(at) is some(level) {
      @level_at(at) == level
    } else if replied_level(observations, at) is some(level) {
      @level_at(at) == level
    } else if missable.has(at) {
      @level_at(at) is none and @is_noted(at, was, now)
    } else {
      @entries.get(at) == was.entries.get(at)
    }
  }
}

// ## The file

const columns: List<Text> = ["time", "level_m", "first_missed", "last_missed"]

// Returns the CSV, with a row for each entry in order of time.
pub fn Record.to_csv(self) -> Text {
  var text = "{columns.join(",")}\n"
  for row in @entries.entry_list().sorted_by(row => row.key) {
    cells = match row.value {
      :observed(level) => "{level.text()},,"
      :missed(misses) => ",{utc.format(misses.first)},{utc.format(misses.last)}"
    }

    text.add("{utc.format(row.key)},{cells}\n")
  }

  text
}

// Refuses anything that `to_csv` couldn't write back, since the next save would erase it.
pub fn Record.from_csv(day: Day, contents: [u8]) -> Record fails error.Error {
  claim if succeeds { result.day == day }

  var rows = day_file.rows(day, contents, columns), entries = Map<Time, Entry>()
  while rows.next(cells => parse_entry(cells)) is some((at, entry)) {
    if entries.has(at) { fail error.other("line {rows.line()}: it repeats a time") }
    entries[at] = entry
  }

  Record { day, entries }
}

fn parse_entry(cells: [Text]) -> Entry? {
  match cells {
    [level, "", ""] => :observed(try Level.read(level))
    ["", first, last] => :missed(Misses { first: try utc.parse(first), last: try utc.parse(last) })
    else => none
  }
}
