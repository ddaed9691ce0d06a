const header = "time,level_m,fetched\n"

test "a time's current level is its last row, whatever the dates, if it has a first level" {
  var record = Record.empty(0)
  record.add([Observation { time: 0, level: 1 }, Observation { time: 60, level: 2 }])
  record.note_misses([120], 3600)
  rows = """
    1970-01-01T00:01:00Z,2.100,1970-01-05T00:00:00Z
    1970-01-01T00:02:00Z,3.000,1970-01-05T00:00:00Z
    1970-01-01T00:03:00Z,4.000,1970-01-05T00:00:00Z
    1970-01-01T00:01:00Z,-2.200,1970-01-02T00:00:00Z
    """
  levels = current_levels(record, from_csv(0, "{header}{rows}"))
  expect levels.size == 2 and levels[0] == 1 and levels[60] == -2.2
}

type Minute = Int where 0 <= it < 4
type Metres = Int where -1 <= it <= 1
type Reply = List<(Minute, Metres)>

fn observations(reply: Reply) -> List<Observation> {
  reply.map(((minute, metres)) => Observation {
    time: minute * 60,
    level: Level.read("{metres}") else panic("it's a number"),
  })
}

test "after any replies, the file has just the changes, in order" (replies: List<Reply>) {
  var record = Record.empty(0), file = append(none, [])
  var levels = Map<Time, Level>(), changes = List<Correction>()
  for now, reply in replies {
    record.add(observations(reply))
    file = append(file, find(record, from_csv(0, file), observations(reply), now))

    var seen = Set<Time>()
    for Observation { time, level } in observations(reply) {
      if not seen.add(time) { continue }
      if levels.get(time) is some(before) and before != level {
        changes.push(Correction { time, level, fetched: now })
      }

      levels[time] = level
    }

    expect from_csv(0, file) == changes
    expect current_levels(record, changes) == levels
  }
}

test "a row can be added to a file that an editor has saved" (level: Level, fetched: Time) {
  row = each(
    "1970-01-01T01:00:00+01:00,1.5,1970-01-02T00:00:00Z",
    `1970-01-01T00:00:00Z,"1","1970-01-02T00:00:00Z"`,
  )
  saved = "{each("", "\u{feff}")}time,level_m,fetched{each("\n", "\r\n")}{row}{each("", "\n", "\r\n", "\n\n")}"
  added = [Correction { time: 60, level, fetched }]
  expect from_csv(0, append(saved.bytes, added)) == from_csv(0, saved) + added
  expect append(saved.bytes, []) == saved.bytes
}

fn refusal(contents: [u8]) -> Text {
  _ = from_csv(0, contents) catch e { return e.operator_message() }
  "accepted"
}

test "a damaged file is refused" {
  at = "1970-01-01T00:00:00Z"
  expect refusal(header) == "accepted"
  expect refusal(each("", "time,level_m\n", "time,level_m,fetched,remarks\n"))
    == "line 1: the header is wrong"
  expect refusal([0xff]) == "it isn't UTF-8"
  expect refusal("{header}{at},1.")
    == "a row has a different number of cells than the header, on line 2"
  bad_row = each("noon,1,{at}", "{at},,{at}", "{at},1.2345,{at}", "{at},1,", "{at},1,1970-01-01T0")
  expect refusal("{header}{bad_row}\n") == "line 2: it can't be read"
  expect refusal("{header}1970-01-02T00:00:00Z,1,{at}\n") == "line 2: it's for another day"
}
