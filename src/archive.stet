// The local copy: a folder for each station, with a CSV file for each day.
import error
import io
import ./records { Record }
import ./stations
import ./utc { Day }

pub data Archive { folder: Path }

fn Archive.file(self, station: stations.Id, day: Day) -> Path {
  "{@folder}/{station}/{utc.format_day(day)}.csv"
}

// A day with no file has an empty record, but a file that can't be read is a failure.
pub fn Archive.read(self, station: stations.Id, day: Day) -> Record {
  file = @file(station, day)
  contents = io.read(file) catch io.Error { reason: :missing, .. } { return Record.empty(day) }
  parse(file, day, contents)
}

fn parse(file: Path, day: Day, contents: [u8]) -> Record {
  Record.from_csv(day, contents) catch e { fail error.other("{file} is damaged: {e}") }
}
