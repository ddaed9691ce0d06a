// The days of one station whose files may still have gaps. It says only when to look at a file:
// what's missing is always worked out from the file itself, so none of this has to be saved.
//
// Gaps lie between the station's start and its newest reading. The first reading begins a sweep
// back through all of those days, one at a time, and each later reading adds the days since the one
// before it.
import ./utc { Day, Time }

const first_pause = 5s
const longest_pause = 1h

// Each failure costs the station a refill of its budget. So when a day fails twice running, the
// days that haven't failed go first for this many visits, or each would wait for every bad day.
const full_head_start = 100

// `pause` is how long the day will be put off if this visit fails.
data Visit { due: MonotonicTime, pause: Duration = first_pause } where 5s <= pause <= 1h

fn Visit.is_retry(self) -> Bool { @pause > first_pause }

// A visit that has been handed out, which is to look for gaps up to `newest`.
pub data Check { day: Day, newest: Time }

pub type Outcome =
  | finished  // The file lacks nothing that's still worth asking for.
  | check_again(Duration)
  | failed

// A visit that has had an answer asks for the next at once. One that failed may have made a
// request.
pub fn Outcome.made_request(self) -> Bool { self is :failed or self == :check_again(0s) }

pub type Backlog {
  pub readonly since: Time,
  pub readonly newest: Time? = none,
  swept_to: Day,  // Once there's a reading, the days before this one have yet to be queued.
  visits: Map<Day, Visit> = Map(),
  head_start: Size = 0,  // How many more visits may go ahead of retries.
  pub readonly next_due: MonotonicTime? = none,
}
  claim if @newest is none { @visits.is_empty() and @swept_to == utc.day_of(@since) }
  claim @next_due == earliest(@visits)

  // While there are days left to sweep, the visit that moves the sweep on is in the queue.
  claim if @swept_to > utc.day_of(@since) { @visits.has(@swept_to) }
  claim every day, _ in @visits { day >= @swept_to }
  claim if @newest is some(newest) { @swept_to <= utc.day_of(newest) }

pub fn Backlog.new(since: Time) -> Backlog { Backlog { since, swept_to: utc.day_of(since) } }

fn earliest(visits: Map<Day, Visit>) -> MonotonicTime? {
  claim (result is none) == visits.is_empty()
  claim if result is some(first) {
    (every _, visit in visits { first <= visit.due })
      and any _, visit in visits { first == visit.due }
  }

  visits.map((_, visit) => visit.due).min()
}

// Whether a reading this late has been saved.
pub spec fn Backlog.reaches(self, at: Time) -> Bool { @newest is some(newest) and at <= newest }

// Whether the day's file is still going to be checked.
pub spec fn Backlog.is_pending(self, day: Day) -> Bool {
  @visits.has(day) or utc.day_of(@since) <= day < @swept_to
}

// Whether the day has a visit that's due at this time, or earlier.
pub spec fn Backlog.is_due_by(self, day: Day, time: MonotonicTime) -> Bool {
  @visits.get(day) is some(visit) and visit.due <= time
}

// Whether the day is still pending if it was before, and its visit hasn't been put off.
pub spec fn Backlog.keeps(self, was: Backlog, day: Day) -> Bool {
  match was.visits.get(day) {
    some(visit) => @is_due_by(day, visit.due)
    none => @is_pending(day) or not was.is_pending(day)
  }
}

// Takes note of a live reading that has been saved.
pub fn Backlog.extend_to(edit self, reading: Time, now: MonotonicTime) {
  claim every day: Day {
    if (old self).is_pending(day) { @is_pending(day) }
  }

  // Every day that now has more of its time before the newest reading will be checked.
  claim every at: Time {
    if @since <= at <= reading and not (old self).reaches(at) { @is_pending(utc.day_of(at)) }
  }

  // Gaps will be looked for up to this reading, and its own day is due at once.
  claim @since == old @since
  claim if reading < @since or (old self).reaches(reading) {
    identical(self, old self)
  } else {
    @newest == reading and @is_due_by(utc.day_of(reading), now)
  }

  // No visit is put off. Otherwise frequent readings could keep today behind the sweep.
  claim every day: Day { @keeps(old self, day) }

  if reading < @since or (@newest is some(newest) and reading <= newest) { return }
  last_day = utc.day_of(reading)
  if @newest is none { @swept_to = last_day }
  for day in utc.day_of(@newest else reading)..last_day + 1 {
    invariant every other: Day { @keeps(old self, other) }
    invariant day <= last_day or @is_due_by(last_day, now)

    @visits[day] = Visit { due: min(@visits.get(day)?.due else now, now) }
  }

  @newest = reading
  @next_due = earliest(@visits)
}

// Returns the visit to make now. It stays in the backlog until it's finished.
pub fn Backlog.next(self, now: MonotonicTime) -> Check? {
  claim (result is none) == (@next_due is none)
  claim if result is some(check) { @newest == check.newest and @visits.has(check.day) }

  // It's the one that has been due for longest, except that during a head start, a retry waits for
  // every other visit that's due.
  claim if result is some(check) {
    chosen = @visits[check.day]
    every _, visit in @visits {
      if @head_start > 0 and chosen.is_retry() != visit.is_retry() {
        if chosen.is_retry() {
          chosen.due <= visit.due and now < visit.due
        } else {
          chosen.due <= max(visit.due, now)
        }
      } else {
        chosen.due <= visit.due
      }
    }
  }

  visit = try @visits.entry_list().min_by(visit => {
    goes_first = @head_start > 0 and not visit.value.is_retry() and visit.value.due <= now
    (not goes_first, visit.value.due)
  })

  Check { day: visit.key, newest: try @newest }
}

// Takes note of how the visit that `next` returned has ended.
pub fn Backlog.settle(edit self, check: Check, outcome: Outcome, now: MonotonicTime) {
  require @visits.has(check.day)

  // A day leaves only when its file was found to be finished, up to the newest reading.
  claim every day: Day {
    if (old self).is_pending(day) and not @is_pending(day) {
      day == check.day
        and outcome is :finished
        and (@newest == check.newest or utc.last_second(day) <= check.newest)
    }
  }

  claim @since == old @since and @newest == old @newest
  claim every day: Day { day == check.day or @keeps(old self, day) }

  // A day that isn't finished is visited again in good time.
  claim if outcome is :check_again(wait) { @is_due_by(check.day, now + max(wait, 0s)) }
  claim if outcome is :failed { @is_due_by(check.day, now + 1h) }

  // The sweep moves on however the visit has ended, so one bad day can't hold up the older ones.
  claim if check.day == old @swept_to and check.day > utc.day_of(@since) {
    @swept_to == check.day - 1 and @is_due_by(@swept_to, now)
  }

  // A head start runs out, unless another retry has had its turn and failed.
  claim if outcome is :failed and (old @visits)[check.day].is_retry() {
    @head_start == 100
  } else {
    @head_start == max(old @head_start - 1, 0)
  }

  has_failed_again = outcome is :failed and @visits[check.day].is_retry()
  @head_start = if has_failed_again { full_head_start } else { max(@head_start - 1, 0) }

  is_outdated = @newest != check.newest and check.day >= utc.day_of(check.newest)
  match outcome {
    :failed => {
      pause = @visits[check.day].pause
      @visits[check.day] = Visit { due: now + pause, pause: min(pause * 2, longest_pause) }
    }
    :finished | :check_again(_) if is_outdated => @visits[check.day] = Visit { due: now }
    :check_again(wait) => @visits[check.day] = Visit { due: now + wait }
    :finished => _ = @visits.swap_remove(check.day)
  }

  if check.day == @swept_to and @swept_to > utc.day_of(@since) {
    @swept_to -= 1
    @visits[@swept_to] = Visit { due: now }
  }

  @next_due = earliest(@visits)
}
