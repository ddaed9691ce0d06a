import ./records { Observation }

const header = "time,level_m,fetched\n"

test "a time's current level is its last row, whatever the dates, if it has a first level" {
  var record = Record.empty(0)
  record.add([Observation { time: 0, level: 1 }, Observation { time: 60, level: 2 }])
  record.note_misses([120], 3600)
  rows = """
    1970-01-01T00:01:00Z,2.100,1970-01-05T00:00:00Z
    1970-01-01T00:02:00Z,3.000,1970-01-05T00:00:00Z
    1970-01-01T00:03:00Z,4.000,1970-01-05T00:00:00Z
    1970-01-01T00:01:00Z,-2.200,1970-01-02T00:00:00Z
    """
  levels = current_levels(record, from_csv(0, "{header}{rows}"))
  expect levels.size == 2 and levels[0] == 1 and levels[60] == -2.2
}

fn refusal(contents: [u8]) -> Text {
  _ = from_csv(0, contents) catch e { return e.operator_message() }
  "accepted"
}

test "a damaged file is refused" {
  at = "1970-01-01T00:00:00Z"
  expect refusal(header) == "accepted"
  expect refusal(each("", "time,level_m\n", "time,level_m,fetched,remarks\n"))
    == "line 1: the header is wrong"
  expect refusal([0xff]) == "it isn't UTF-8"
  expect refusal("{header}{at},1.")
    == "a row has a different number of cells than the header, on line 2"
  bad_row = each("noon,1,{at}", "{at},,{at}", "{at},1.2345,{at}", "{at},1,", "{at},1,1970-01-01T0")
  expect refusal("{header}{bad_row}\n") == "line 2: it can't be read"
  expect refusal("{header}1970-01-02T00:00:00Z,1,{at}\n") == "line 2: it's for another day"
}
