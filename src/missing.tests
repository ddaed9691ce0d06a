import ./records { Observation }

const week = 7 * 86_400

test "one request covers the missing observations from the first to the last" {
  var record = Record.empty(0)
  record.add([0, 120, 240].map(time => Observation { time, level: 1 }))
  expect need(record, [0, 60, 120, 180, 240], week, 1000) == :ask(60, 180)
  expect need(record, [0, 120, 240], week, 1000) == :nothing
  expect need(record, [], week, 1000) == :nothing
}

test "an observation that stays missing is asked for less and less often, and then given up" {
  var record = Record.empty(0), now = 0, minutes_asked = List<Int>()
  loop {
    match need(record, [0], 86_400, now) {
      :nothing => break
      :wait(seconds) => now += seconds
      :ask(_, _) => {
        expect state(record, 0, 86_400, now) == :open
        record.note_misses([0], now)
        minutes_asked.push(now / 60)
      }
    }
  }

  expect minutes_asked == [0, 5, 10, 20, 40, 80, 160, 320, 640, 1000, 1360, 1440]
  expect state(record, 0, 86_400, now) == :given_up

  // More patience opens the gap again.
  expect need(record, [0], week, now + 86_400) == :ask(0, 0)
}

test "a day waits for the first of its misses to fall due, and then asks only for that one" {
  (earlier, later) = each((0, 60), (60, 0))
  var record = Record.empty(0)
  record.note_misses([earlier], 1000)
  record.note_misses([later], 1100)
  expect need(record, [0, 60], week, 1200) == :wait(100)
  expect need(record, [0, 60], week, 1300) == :ask(earlier, earlier)
  expect need(record, [0, 60], week, 1400) == :ask(0, 60)
}

test "time alone gives nothing up" {
  var record = Record.empty(0)
  record.note_misses([0], 1000)
  expect need(record, [0], week, 1000 + 100 * week) == :ask(0, 0)
}

test "misses from a clock that was far ahead don't close a gap or put it off" {
  var record = Record.empty(0)
  record.note_misses([0], each(1000, 100 * week))
  record.note_misses([0], 200 * week)
  expect need(record, [0], week, 1000) == :ask(0, 0)

  record.note_misses([0], 1000)
  expect need(record, [0], week, 1000) == :wait(300)
}
