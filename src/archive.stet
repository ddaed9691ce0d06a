// The local copy: a folder for each station, with a CSV file for each day.
import error
import io
import ./records { Observation, Record }
import ./stations
import ./utc { Day, Time }

pub data Archive { folder: Path }

fn Archive.file(self, station: stations.Id, day: Day) -> Path {
  "{@folder}/{station}/{utc.format_day(day)}.csv"
}

// A day with no file has an empty record, but a file that can't be read is a failure.
pub fn Archive.read(self, station: stations.Id, day: Day) -> Record {
  file = @file(station, day)
  contents = io.read(file) catch io.Error { reason: :missing, .. } { return Record.empty(day) }
  parse(file, day, contents)
}

// Keeps other workers out until the lock is dropped, since they would double the service's load.
pub fn Archive.lock(self) -> io.Lock {
  io.make_folders(@folder)
  io.lock("{@folder}/", 0s) catch io.Error { reason: :busy, .. } {
    fail error.other("another worker is using {@folder}")
  }
}

// Saves the service's answer to a request for the times in `asked`, and returns the day's new
// record. The file is replaced whole and durably, so a crash leaves all of the answer or none of
// it.
pub fn Archive.save(
  self,
  station: stations.Id,
  day: Day,
  observations: [Observation],
  asked: [Time],
  now: Time,
) -> Record {
  io.make_folders("{@folder}/{station}")
  file = @file(station, day)
  var record = Record.empty(day)

  // A station's live reading and its history may be saved to one file at once, and these take
  // turns.
  io.update(file, contents => {
    record = if contents is some(saved) { parse(file, day, saved) } else { Record.empty(day) }
    record.add(observations)
    record.note_misses(asked, now)
    record.to_csv().into_bytes()
  })

  record
}

fn parse(file: Path, day: Day, contents: [u8]) -> Record {
  Record.from_csv(day, contents) catch e { fail error.other("{file} is damaged: {e}") }
}
