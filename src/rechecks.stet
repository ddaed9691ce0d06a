// The days of one station whose levels the service may still correct, and when each is due. Like
// the backlog, it says only when to look: a day is here if it may have a level, and its visit finds
// out from the file and the clock whether to make a request.
import ./pauses { Pause }
import ./utc { Day, Time }

// The clock may be wrong, so a day that it puts outside the window is looked at again this soon.
const longest_wait = 6h

// A station's newest reading may be a little ahead of the clock, so a day is kept for this many
// seconds more than that reading calls for.
const grace = 24 * 60 * 60

// A day that overlaps the last `window` is rechecked once in each `period`.
pub data Policy { window: Duration, period: Duration }

// Whether all of the day is before the window that ends at this time.
pub fn Policy.is_past(self, day: Day, now: Int) -> Bool {
  utc.last_second(day) < now - @window.seconds()
}

// Returns none if the day overlaps the window, and otherwise how long to put it off.
pub fn Policy.wait_for_window(self, day: Day, now: Time) -> Duration? {
  claim (result is none) == (day * 86_400 <= now and now - @window.seconds() < (day + 1) * 86_400)
  claim if result is some(wait) { 1s <= wait <= 6h }

  if @is_past(day, now) { return longest_wait }
  ahead = utc.first_second(day) - now
  if ahead > 0 { min(1s * ahead, longest_wait) } else { none }
}

// `pause` is how long the day will be put off if this visit fails. `notes` counts the calls of
// `note` since the first.
data Visit { due: MonotonicTime, pause: Pause = pauses.first, notes: Int = 0 }

// A visit that has been handed out, which is to ask for the day up to `until`.
pub data Check { day: Day, until: Time, policy: Policy, notes: Int } where utc.day_of(until) == day

pub type Outcome = rechecked | no_level | outside_window(wait: Duration) | failed

// One that failed may have made a request.
pub fn Outcome.made_request(self) -> Bool { self is :rechecked | :failed }

pub type Rechecks {
  pub readonly policy: Policy,
  pub readonly until: Time? = none,  // How far the station's gaps are looked for.
  visits: Map<Day, Visit> = Map(),
  pub readonly next_due: MonotonicTime? = none,
}
  claim @next_due == earliest(@visits, @until)

pub fn Rechecks.new(policy: Policy) -> Rechecks { Rechecks { policy } }

// Whether there's any of the day to ask for.
fn is_reached(day: Day, until: Time?) -> Bool {
  until is some(time) and utc.first_second(day) <= time
}

fn earliest(visits: Map<Day, Visit>, until: Time?) -> MonotonicTime? {
  claim (result is none) == every day, _ in visits { not is_reached(day, until) }
  claim if result is some(first) {
    (every day, visit in visits { not is_reached(day, until) or first <= visit.due })
      and any day, visit in visits { is_reached(day, until) and first == visit.due }
  }

  visits.filter_map((day, visit) => if is_reached(day, until) { visit.due } else { none }).min()
}

// Returns none if the day isn't going to be looked at.
pub spec fn Rechecks.due(self, day: Day) -> MonotonicTime? { @visits.get(day)?.due }

// Whether the day has left the window for good. That goes by the station's readings, so that a
// clock that jumps ahead can't have a day forgotten.
pub fn Rechecks.is_over(self, day: Day) -> Bool {
  @until is some(time) and @policy.is_past(day, time - grace)
}

pub fn Rechecks.look_up_to(edit self, until: Time?) {
  claim identical(self, Rechecks { ..old self, until, next_due: @next_due })

  @until = until
  @next_due = earliest(@visits, @until)
}

// Takes note that the day may have got a level.
pub fn Rechecks.note(edit self, day: Day, now: MonotonicTime) {
  claim @policy == old @policy and @until == old @until

  // A new day is due at once, and one that's known keeps its time.
  claim every other: Day {
    was = (old self).due(other)
    @due(other) == if other == day and was is none and not @is_over(day) { now } else { was }
  }

  if edit @visits.get(day) is some(visit) {
    visit.notes += 1
  } else if not @is_over(day) {
    @visits[day] = Visit { due: now }
    @next_due = earliest(@visits, @until)
  }
}

// Returns the visit to make next, which stays here until it's settled.
pub fn Rechecks.next(self) -> Check? {
  claim (result is none) == (@next_due is none)

  // It's the day that has been due for longest, and is asked for as far as gaps are looked for.
  claim if result is some(check) {
    @due(check.day) == @next_due
      and check.policy == @policy
      and @until is some(time)
      and check.until == min(time, utc.last_second(check.day))
  }

  until = try @until
  visit = try @visits.entry_list()
    .filter(visit => is_reached(visit.key, until))
    .min_by(visit => (visit.value.due, -visit.key))

  Check {
    day: visit.key,
    until: min(until, utc.last_second(visit.key)),
    policy: @policy,
    notes: visit.value.notes,
  }
}

// Whether this is `was`, after the day's visit has ended in this way.
pub spec fn Rechecks.is_settled(
  self,
  was: Rechecks,
  check: Check,
  outcome: Outcome,
  now: MonotonicTime,
) -> Bool {
  due = @due(check.day)
  (every day: Day { day == check.day or @due(day) == was.due(day) }) and match outcome {
    :rechecked => due == now + @policy.period
    :failed => due is some(time) and now + 5s <= time <= now + 1h
    :outside_window(wait) => due == now + wait or (due is none and @is_over(check.day))
    :no_level => due == now or (due is none and was.visits.get(check.day)?.notes == check.notes)
  }
}

// Takes note of how the visit that `next` returned has ended.
pub fn Rechecks.settle(edit self, check: Check, outcome: Outcome, now: MonotonicTime) {
  require @visits.has(check.day)

  claim @policy == old @policy and @until == old @until
  claim @is_settled(old self, check, outcome, now)

  visit = @visits[check.day]
  match outcome {
    :rechecked => @visits[check.day] = Visit { due: now + @policy.period }
    :failed => @visits[check.day] = Visit {
      due: now + visit.pause,
      pause: pauses.next(visit.pause),
    }
    :outside_window(wait) if not @is_over(check.day) => @visits[check.day] = Visit {
      due: now + wait,
    }

    // A live reading may have been saved since the file was read.
    :no_level if visit.notes != check.notes => @visits[check.day] = Visit { due: now }
    :no_level | :outside_window(_) => _ = @visits.swap_remove(check.day)
  }

  @next_due = earliest(@visits, @until)
}
