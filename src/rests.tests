const start = MonotonicTime.distant_past() + 1h

test "times that are garbled one after another come to share a few requests" {
  var rests = Rests(), requests = 0
  for quarter in 0..4 * 24 * 3 {
    now = start + 15m * quarter
    if quarter < 96 { rests = after(rests, answered([Time(quarter)]), now) }
    due = rests.keys().filter(at => not current(rests, now).has(at))
    if due.is_empty() { continue }
    rests = after(rests, answered(due), now)
    if quarter >= 2 * 96 { requests += 1 }
  }

  expect rests.size == 96 and requests == 4
}

fn answered(garbled: [Time]) -> Answered {
  Answered { first: garbled[0], last: garbled[garbled.size - 1], garbled }
}
