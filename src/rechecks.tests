const day = 86_400
const start = MonotonicTime.distant_past() + 1h
const policy = Policy { window: 72h, period: 24h }

// Returns one that has had these days since the start, and has a reading at noon on day 10.
fn rechecks_of(days: [Day]) -> Rechecks {
  var rechecks = Rechecks.new(policy)
  for known in days { rechecks.note(known, start) }
  rechecks.look_up_to(10 * day + day / 2)
  rechecks
}

// Ends every visit that's due in the same way, and returns their days in order.
fn Rechecks.settle_due(edit self, outcome: Outcome, now: MonotonicTime) -> List<Day> {
  var days = List<Day>()
  while @next_due is some(due) and due <= now {
    check = @next() else panic("a visit is due")
    @settle(check, outcome, now)
    days.push(check.day)
  }

  days
}

test "a day is in the window if any of it is" {
  expect policy.wait_for_window(7, each(7 * day, 11 * day - 1)) is none
  expect policy.wait_for_window(7, each(6 * day, 11 * day)) == 6h
  expect policy.wait_for_window(7, 7 * day - 90) == 90s
  expect Policy { window: 24h * 9_999_999, period: 1s }.wait_for_window(-719_528, 0) is none
}

test "the day due longest goes first, and is due again a period after its success" {
  var rechecks = rechecks_of([8, 9])
  rechecks.note(10, start + 1s)
  expect rechecks.settle_due(:rechecked, start + 1m) == [9, 8, 10]

  rechecks.note(10, start + 2m)
  expect rechecks.next_due == start + 24h + 1m
}

test "a day is asked for only as far as gaps are looked for" {
  var rechecks = rechecks_of([9, 10, 11])
  expect rechecks.next()?.until == 10 * day + day / 2
  expect rechecks.settle_due(:rechecked, start) == [10, 9]

  rechecks.look_up_to(none)
  expect rechecks.next_due is none
  rechecks.look_up_to(12 * day)
  expect rechecks.next()?.until == 12 * day - 1
  expect rechecks.settle_due(:rechecked, start) == [11]
}

test "a day that keeps failing is put off for longer each time, until it succeeds" {
  var rechecks = rechecks_of([10]), now = start, seconds = List<Int>()
  for outcome in List.filled(12, Outcome.failed) + [:rechecked, :failed] {
    expect rechecks.settle_due(outcome, now) == [10]
    due = rechecks.next_due else panic("the day is still there")
    seconds.push((due - now).seconds())
    now = due
  }

  expect seconds == [5, 10, 20, 40, 80, 160, 320, 640, 1280, 2560, 3600, 3600, 86_400, 5]
}

test "a day with no level is dropped, unless it got one during its visit" {
  var rechecks = rechecks_of([10])
  check = rechecks.next() else panic("a visit is due")
  got_level = each(true, false)
  if got_level { rechecks.note(10, start) }
  rechecks.settle(check, :no_level, start)
  expect rechecks.next_due == if got_level { start } else { none }
}

test "a day is forgotten only when the station's readings have left it behind too" {
  var rechecks = rechecks_of([5, 7])
  rechecks.note(4, start)
  expect rechecks.settle_due(:outside_window(6h), start) == [7, 5]
  expect rechecks.settle_due(:rechecked, start + 6h) == [7]
}
