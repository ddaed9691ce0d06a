// The local copy: a folder for each station, with a CSV file for each day, and another for a day's
// corrections if it has any.
import error
import io
import ./corrections { Correction }
import ./records { Observation, Record }
import ./stations
import ./utc { Day, Time }

pub data Archive { folder: Path }

fn Archive.file(self, station: stations.Id, day: Day) -> Path {
  "{@folder}/{station}/{utc.format_day(day)}.csv"
}

fn Archive.corrections_file(self, station: stations.Id, day: Day) -> Path {
  "{@folder}/{station}/{utc.format_day(day)}.corrections.csv"
}

// Whether the record is what a day's file holds. `contents` is none if there's no file.
spec fn is_record_in(record: Record, day: Day, contents: [u8]?) -> Bool {
  match contents {
    none => record.day == day and record.entries.is_empty()
    some(saved) => Record.from_csv(day, saved) returns found and identical(record, found)
  }
}

// A day with no file has an empty record, but a file that can't be read is a failure.
pub fn Archive.read(self, station: stations.Id, day: Day) -> Record {
  claim never uses files except [io.read]
  claim before io.read(path, _) { path == @file(station, day) }
  claim if succeeds {
    (any io.read(_, _) returned contents { is_record_in(result, day, contents) })
      or (io.read failed io.Error { reason: :missing, .. } and is_record_in(result, day, none))
  }

  file = @file(station, day)
  contents = io.read(file) catch io.Error { reason: :missing, .. } { return Record.empty(day) }
  parse(file, day, contents)
}

// Returns the day's corrections in the order that they were made. A day with no file has none.
pub fn Archive.read_corrections(self, station: stations.Id, day: Day) -> List<Correction> {
  claim never uses files except [io.read]
  claim before io.read(path, _) { path == @corrections_file(station, day) }
  claim if succeeds {
    (any io.read(_, _) returned contents { corrections.from_csv(day, contents) == result })
      or (io.read failed io.Error { reason: :missing, .. } and result.is_empty())
  }

  file = @corrections_file(station, day)
  contents = io.read(file) catch io.Error { reason: :missing, .. } { return [] }
  parse_corrections(file, day, contents)
}

// Returns the days that the station has a file for.
pub fn Archive.days(self, station: stations.Id) -> List<Day> {
  names = io.list_names("{@folder}/{station}") catch io.Error { reason: :missing, .. } { return [] }
  names.filter_map(name => utc.parse_day(try name.strip_suffix(".csv")))
}

pub spec fn Archive.was_found(self) -> Bool {
  any io.stat(path) returned some(found) { path == @folder and found.kind is :folder }
}

// Fails unless the folder is there. A mistyped one would look like an archive with nothing saved.
pub fn Archive.check_exists(self) {
  found = io.stat(@folder) else fail io.error(@folder, :missing)
  if found.kind is not :folder { fail io.error(@folder, :not_folder) }
}

// Keeps other workers out until the lock is dropped, since they would double the service's load.
pub fn Archive.lock(self) -> io.Lock {
  io.make_folders(@folder)
  io.lock("{@folder}/", 0s) catch io.Error { reason: :busy, .. } {
    fail error.other("another worker is using {@folder}")
  }
}

// Saves the service's answer, and returns the day's new record. Each of the `missable` times that
// still has no level gets a miss. The file is replaced whole and durably, so a crash leaves all of
// the answer or none of it.
pub fn Archive.save(
  self,
  station: stations.Id,
  day: Day,
  observations: [Observation],
  missable: [Time],
  now: Time,
) -> Record {
  proved require observations.all(observation => utc.day_of(observation.time) == day)
  proved require missable.all(at => utc.day_of(at) == day)

  // It changes only that station's file for that day, and succeeds only if that was saved.
  claim never uses files except [io.make_folders, io.update]
  claim before io.update(path, _, _, _) { path == @file(station, day) }
  claim io.update.calls.size <= 1
  claim if succeeds { io.update returned _ }
  claim if succeeds { result.day == day }

  io.make_folders("{@folder}/{station}")
  file = @file(station, day)
  var record = Record.empty(day)

  // A station's live reading and its history may be saved to one file at once, and these take
  // turns.
  io.update(file, contents => {
    // What's written is the record that the file held just then, with the answer added.
    claim if succeeds {
      result == record.to_csv().bytes and match contents {
        none => record.is_update_of(Record.empty(day), observations, missable, now)
        some(saved) => Record.from_csv(day, saved) returns was
          and record.is_update_of(was, observations, missable, now)
      }
    }

    record = if contents is some(saved) { parse(file, day, saved) } else { Record.empty(day) }
    record.add(observations)
    record.note_misses(missable, now)
    record.to_csv().into_bytes()
  })

  record
}

// Saves the corrections in a recheck's reply, and returns how many there were. `record` has to have
// been saved, so that a crash can't leave a correction with no first level. This file too is
// replaced whole and durably.
pub fn Archive.correct(
  self,
  station: stations.Id,
  record: Record,
  reply: [Observation],
  now: Time,
) -> Size {
  // It changes only that station's corrections for that day. It does so just if there are new ones,
  // and then succeeds only if they were saved.
  claim never uses files except [io.read, io.update]
  claim before io.update(path, _, _, _) { path == @corrections_file(station, record.day) }
  claim io.update.calls.size <= 1
  claim if succeeds {
    any Archive.read_corrections(archive, id, day) returned made {
      (archive, id, day) == (self, station, record.day)
        and if corrections.find(record, made, reply, now).is_empty() {
          io.update never called
        } else {
          io.update returned _
        }
    }
  }

  var found = corrections.find(record, @read_corrections(station, record.day), reply, now)
  if found.is_empty() { return 0 }

  file = @corrections_file(station, record.day)
  io.update(file, contents => {
    // What's written is what the file held just then, followed by the corrections to that.
    claim if succeeds {
      result == corrections.append(contents, found) and match contents {
        none => found == corrections.find(record, [], reply, now)
        some(saved) => corrections.from_csv(record.day, saved) returns made
          and found == corrections.find(record, made, reply, now)
      }
    }

    made = if contents is some(saved) { parse_corrections(file, record.day, saved) } else { [] }
    found = corrections.find(record, made, reply, now)
    corrections.append(contents, found)
  })

  found.size
}

fn parse(file: Path, day: Day, contents: [u8]) -> Record {
  Record.from_csv(day, contents) catch e { fail error.other("{file} is damaged: {e}") }
}

fn parse_corrections(file: Path, day: Day, contents: [u8]) -> List<Correction> {
  corrections.from_csv(day, contents) catch e { fail error.other("{file} is damaged: {e}") }
}
