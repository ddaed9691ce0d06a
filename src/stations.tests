const header = "station,interval,since\n"

fn refusal(rows: Str) -> Text {
  _ = parse("{header}{rows}") catch e { return e.operator_message() }
  "accepted"
}

test "a list of stations is read" {
  expect parse("{header}avon, 15m, 1970-01-01T00:07:00Z\r\nWye_2.b,1d,1969-12-31T00:00:00Z") == [
    Station { id: "avon", interval: 900, since: 420 },
    Station { id: "Wye_2.b", interval: 86_400, since: -86_400 },
  ]
}

test "a bad list is refused with its reason" {
  since = "2027-01-01T00:00:00Z"
  expect refusal("") == "it lists no stations"
  expect refusal("avon,1h,{since}\nAvon,1h,{since}") == `"Avon" is listed twice`
  expect refusal("{each("", "..", "a/b", "a b", "é")},1h,{since}").contains("an id has only")
  expect refusal("avon,{each("0s", "-1h", "1.5s", "15", "367d")},{since}").contains("the interval")
  expect refusal("avon,1h,2027-01-01").contains("since has to be")
  expect refusal("avon,1h,{since}\nwye,1h")
    == "a row has a different number of cells than the header, on line 3"
}

test "the slots are exactly the times on the schedule" (
  interval: u8,
  since: i8,
  first: i8,
  last: i8,
) {
  station = Station { id: "avon", interval: Int(interval) % 20 + 1, since }
  var expected = List<Time>()
  for at in Int(first)..=Int(last) {
    if at >= since and (at - since) % station.interval == 0 { expected.push(at) }
  }

  expect station.slots(first, last) == expected
}
