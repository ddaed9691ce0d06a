const day = 86_400
const start = MonotonicTime.distant_past() + 1h

fn check_of(visited: Day, newest: Time) -> Check {
  Check { day: visited, horizon: Horizon { newest } }
}

// Finishes every visit that's due, and returns their days in order.
fn Backlog.finish_due(edit self, now: MonotonicTime) -> List<Day> {
  var days = List<Day>()
  while @next_due is some(due) and due <= now {
    check = @next(now) else panic("a visit is due")
    @settle(check, :finished, now)
    days.push(check.day)
  }

  days
}

test "the first reading begins a sweep from the newest day to the oldest" {
  var backlog = Backlog.new(2 * day + 10)
  backlog.extend_to(2 * day + 9, start)
  expect backlog.next(start) is none

  backlog.extend_to(5 * day, start)
  expect backlog.finish_due(start) == [5, 4, 3, 2]
  expect backlog.next_due is none
}

test "a later reading adds the days since the last one, and an earlier reading adds none" {
  var backlog = Backlog.new(0)
  backlog.extend_to(day + 10, start)
  _ = backlog.finish_due(start)

  backlog.extend_to(each(10, day + 10), start)
  expect backlog.finish_due(start) == []
  backlog.extend_to(3 * day, start)
  expect backlog.finish_due(start).sorted() == [1, 2, 3]
}

test "a new gap doesn't wait for the end of a long sweep" {
  var backlog = Backlog.new(0)
  backlog.extend_to(1000 * day, start)
  backlog.settle(check_of(1000, 1000 * day), :finished, start)
  backlog.extend_to(1000 * day + 10, start + 1s)
  backlog.settle(check_of(999, 1000 * day), :finished, start + 2s)
  expect backlog.next(start + 2s) == check_of(1000, 1000 * day + 10)
}

test "a new gap gets its turn even if a reading arrives before every visit" {
  var backlog = Backlog.new(0), days = List<Day>()
  for turn in 0..6 {
    now = start + 1m * turn
    backlog.extend_to(1000 * day + 60 * turn, now)
    check = backlog.next(now) else panic("a visit is due")
    backlog.settle(check, :finished, now + 1s)
    days.push(check.day)
  }

  expect days == [1000, 999, 1000, 998, 1000, 997]
}

test "a reading that arrives during its day's visit has the day checked again" {
  var backlog = Backlog.new(0)
  backlog.extend_to(10, start)
  backlog.extend_to(20, start)
  backlog.settle(check_of(0, 10), each(:finished, :check_again(1h)), start)
  expect backlog.finish_due(start) == [0]
}

test "a day that keeps failing is put off for longer each time, and the sweep goes on" {
  var backlog = Backlog.new(0), now = start, seconds = List<Int>()
  backlog.extend_to(2 * day, now)
  for attempt in 0..12 {
    backlog.settle(check_of(2, 2 * day), :failed, now)
    if attempt == 0 { expect backlog.finish_due(now) == [1, 0] }
    due = backlog.next_due else panic("the day is still pending")
    seconds.push((due - now).seconds())
    now = due
  }

  expect seconds == [5, 10, 20, 40, 80, 160, 320, 640, 1280, 2560, 3600, 3600]
}

test "a day that has failed twice doesn't wait for the end of a long sweep" {
  var backlog = Backlog.new(0), days = List<Day>()
  backlog.extend_to(1000 * day, start)
  for turn in 0..105 {
    now = start + 1m * turn
    check = backlog.next(now) else panic("a visit is due")
    backlog.settle(check, if check.day == 1000 { :failed } else { :finished }, now)
    days.push(check.day)
  }

  expect days == [1000, 999, 1000] + List.filled_by(100, index => Day(998 - index)) + [1000, 898]
}

test "a rejected reply begins the sweep too, and the first good reading begins it again" {
  var backlog = Backlog.new(2 * day + 10)
  backlog.look_up_to(2 * day + 9, start)
  expect backlog.next(start) is none

  backlog.look_up_to(5 * day, start)
  expect backlog.finish_due(start) == [5, 4, 3, 2]
  backlog.look_up_to(5 * day + 10, start)
  expect backlog.finish_due(start).sorted() == [4, 5]
  backlog.extend_to(5 * day + 20, start)
  expect backlog.finish_due(start) == [5, 4, 3, 2]
}

test "a rejected reply that arrives during a visit has the recent times asked for again" {
  var backlog = Backlog.new(0)
  backlog.look_up_to(10, start)
  check = backlog.next(start) else panic("a visit is due")
  backlog.look_up_to(20, start)
  answer = rests.Answered { first: 0, last: 10, garbled: [] }
  backlog.settle(check, each(:finished, :answered(answer), :check_again(6h)), start)
  expect backlog.next_due == start
  expect backlog.next(start) == Check { day: 0, horizon: Horizon { rejected_at: 20 } }
}

test "a clock that's put back during the rejections doesn't hide new times" {
  var backlog = Backlog.new(0)
  backlog.look_up_to(9 * day, start)
  _ = backlog.finish_due(start)
  backlog.look_up_to(3 * day, start)
  expect backlog.finish_due(start).sorted() == [2, 3]
  backlog.look_up_to(6 * day, start)
  expect backlog.finish_due(start).sorted() == [3, 4, 5, 6]
}
