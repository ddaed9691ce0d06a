const header = "time,level_m,first_missed,last_missed\n"

test "the file has one row for each time, in order" {
  var record = Record.empty(0)
  record.add([Observation { time: 120, level: 1.5 }, Observation { time: 0, level: -0.025 }])
  record.note_misses([0, 60, 120], 3600)
  record.note_misses([60], 7200)
  record.add([Observation { time: 120, level: 9 }])

  expect record.to_csv() == """
    time,level_m,first_missed,last_missed
    1970-01-01T00:00:00Z,-0.025,,
    1970-01-01T00:01:00Z,,1970-01-01T01:00:00Z,1970-01-01T02:00:00Z
    1970-01-01T00:02:00Z,1.500,,

    """
}

test "an observation that turns up replaces its misses" {
  var record = Record.empty(0)
  record.note_misses([60], 3600)
  record.add([Observation { time: 60, level: 2 }])
  expect record.to_csv() == "{header}1970-01-01T00:01:00Z,2.000,,\n"
}

type Step = observe(second: u8, level: Level) | miss(second: u8, now: Time)

test "a record reads back as it was written" (day: Day, steps: List<Step>) {
  midnight = utc.first_second(day)
  var record = Record.empty(day)
  for step in steps {
    match step {
      :observe(second, level) => record.add([Observation { time: midnight + second, level }])
      :miss(second, now) => record.note_misses([midnight + second], now)
    }
  }

  expect Record.from_csv(day, record.to_csv()) == record
}

fn refusal(contents: [u8]) -> Text {
  _ = Record.from_csv(0, contents) catch e { return e.operator_message() }
  "accepted"
}

test "a damaged file is refused" {
  at = "1970-01-01T00:00:00Z"
  expect refusal(each("", "time,level_m,first_missed,last_missed,remarks\n"))
    == "line 1: the header is wrong"
  expect refusal([0xff]) == "it isn't UTF-8"
  expect refusal("{header}{at},1.")
    == "a row has a different number of cells than the header, on line 2"
  expect refusal("{header}{at},{each("high,,", "1.2345,,", ",,", "1,{at},{at}")}\n")
    == "line 2: it can't be read"
  expect refusal("{header}1970-01-02T00:00:00Z,1,,\n") == "line 2: it's for another day"
  expect refusal("{header}{at},1,,\n{at},2,,\n") == "line 3: it repeats a time"
}
