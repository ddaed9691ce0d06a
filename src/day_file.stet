// Reads the rows of either of a day's CSV files. Anything unexpected is refused, and not skipped.
import csv
import error
import system
import ./utc { Day, Time }

pub type Rows { pub readonly day: Day, reader: csv.Reader }

// Fails unless the file has exactly these columns, of which the first holds each row's time.
pub fn rows(day: Day, contents: [u8], columns: [Text]) -> Rows fails error.Error {
  claim if succeeds { result.day == day }

  text = contents.utf8() else fail error.other("it isn't UTF-8")
  reader = csv.named_reader(text, ',') catch e { fail error.other(system.unquoted_line("{e}")) }
  if reader.names != columns { fail error.other("line 1: the header is wrong") }
  Rows { day, reader }
}

// Returns the next row's time and what `parse` makes of its other cells, or none at the end. It's
// inline since it runs for every row of every file.
pub inline fn Rows.next<T: Owned>(edit self, parse: fn([Text]) -> T?) -> (Time, T)?
    fails error.Error {
  claim @day == old @day
  claim if succeeds and result is some((at, _)) { utc.day_of(at) == @day }

  has_row = @reader.next() catch e { fail error.other(system.unquoted_line("{e}")) }
  if not has_row { return none }
  (some(at), some(value)) = (utc.parse(@reader.row[0]), parse(@reader.row[1..]))
    else fail error.other("line {@line()}: it can't be read")
  if utc.day_of(at) != @day { fail error.other("line {@line()}: it's for another day") }
  (at, value)
}

// The line that the last row began on.
pub fn Rows.line(self) -> Size { @reader.line }
