// The days of one station whose files may still have gaps. It says only when to look at a file:
// what's missing is always worked out from the file itself, so none of this has to be saved.
//
// Gaps lie between the station's start and its newest reading. The first reading begins a sweep
// back through all of those days, one at a time, and each later reading adds the days since the one
// before it.
//
// While the station's latest reading is rejected, for its level or its date, gaps are also looked
// for from there up to the clock. Those get no misses in the files, so the visits remember what
// they've asked for.
import ./pauses { Pause }
import ./rests { Rests }
import ./utc { Day, Time }

// After the newest reading, a time is asked for again at each rejected reply until it's this many
// seconds old, and from then on after this wait.
const recent_age = 24 * 60 * 60
const older_wait = 6h

// Each failure costs the station a refill of its budget. So when a day fails twice running, the
// days that haven't failed go first for this many visits, or each would wait for every bad day.
const full_head_start = 100

// How far a station's gaps are looked for. That's up to its newest saved reading, or while its
// latest is rejected, on up to the time of the last such reply.
pub data Horizon { newest: Time? = none, rejected_at: Time? = none }
  where if rejected_at is some(time) { is_after(time, newest) } else { true }

// Returns none if gaps aren't looked for yet.
pub fn Horizon.end(self) -> Time? {
  claim every at: Time { @looks_at(at) == (result is some(time) and at <= time) }

  @rejected_at else @newest
}

pub fn Horizon.is_after_newest(self, at: Time) -> Bool { is_after(at, @newest) }

// Whether a reading this late has been saved.
pub spec fn Horizon.reaches(self, at: Time) -> Bool { @newest is some(newest) and at <= newest }

// Whether gaps are looked for as far as this time.
pub spec fn Horizon.looks_at(self, at: Time) -> Bool {
  @reaches(at) or (@rejected_at is some(time) and at <= time)
}

// The day's gaps have been asked for up to a rejected reply. Once that expires, they're all asked
// for again.
data Asked { up_to: Time, expires: MonotonicTime }

// `pause` is how long the day will be put off if this visit fails.
data Visit { due: MonotonicTime, pause: Pause = pauses.first, asked: Asked? = none }

fn Visit.is_retry(self) -> Bool { @pause > pauses.first }

// Returns the time up to which the day needn't be asked for again yet, or none if all of it is due.
fn Visit.asked_to(self, day: Day, rejected_at: Time, now: MonotonicTime) -> Time? {
  asked = try @asked
  time = if asked.up_to == rejected_at {
    rejected_at
  } else {
    min(asked.up_to, rejected_at - recent_age)
  }

  if now < asked.expires and time >= utc.first_second(day) { Time(time) } else { none }
}

// A visit that has been handed out, which is to look for gaps up to the horizon. After the newest
// reading, it needn't ask for the times up to `asked_to`. Nor need it ask for those that are
// `resting`.
pub data Check { day: Day, horizon: Horizon, asked_to: Time? = none, resting: Rests = Map() }

// Whether the visit is to ask for this time, if it's open, whatever its misses say.
pub fn Check.is_unasked(self, at: Time) -> Bool {
  @horizon.is_after_newest(at)
    and not is_after(at, @horizon.rejected_at)
    and is_after(at, @asked_to)
}

fn is_after(at: Time, limit: Time?) -> Bool {
  if limit is some(time) { at > time } else { true }
}

pub type Outcome =
  | finished                  // The file lacks nothing that's still worth asking for.
  | check_again(Duration)     // There's nothing to ask for yet.
  | answered(rests.Answered)  // It has been saved, and the file is to be read again at once.
  | failed

// A visit that failed may have made a request.
pub fn Outcome.made_request(self) -> Bool { self is :answered(_) | :failed }

pub type Backlog {
  pub readonly since: Time,
  pub readonly horizon: Horizon = Horizon {},
  swept_to: Day,  // Once a sweep has begun, the days before this one have yet to be queued.
  visits: Map<Day, Visit> = Map(),
  rests: Map<Day, Rests> = Map(),  // These are kept apart, since `next` copies the visits.
  head_start: Size = 0,            // How many more visits may go ahead of retries.
  pub readonly next_due: MonotonicTime? = none,
}
  claim if @horizon.newest is some(newest) { @since <= newest }
  claim if @horizon.rejected_at is some(time) { @since <= time }
  claim @next_due == earliest(@visits)

  // While there are days left to sweep, the visit that moves the sweep on is in the queue.
  claim if @swept_to > utc.day_of(@since) { @visits.has(@swept_to) }

pub fn Backlog.new(since: Time) -> Backlog { Backlog { since, swept_to: utc.day_of(since) } }

fn earliest(visits: Map<Day, Visit>) -> MonotonicTime? {
  claim (result is none) == visits.is_empty()
  claim if result is some(first) {
    (every _, visit in visits { first <= visit.due })
      and any _, visit in visits { first == visit.due }
  }

  visits.map((_, visit) => visit.due).min()
}

// Whether the day's file is still going to be checked.
pub spec fn Backlog.is_pending(self, day: Day) -> Bool {
  @visits.has(day) or utc.day_of(@since) <= day < @swept_to
}

// Whether the day has a visit that's due at this time, or earlier.
pub spec fn Backlog.is_due_by(self, day: Day, time: MonotonicTime) -> Bool {
  @visits.get(day) is some(visit) and visit.due <= time
}

// Whether the day is still pending if it was before, and its visit hasn't been put off.
pub spec fn Backlog.keeps(self, was: Backlog, day: Day) -> Bool {
  match was.visits.get(day) {
    some(visit) => @is_due_by(day, visit.due)
    none => @is_pending(day) or not was.is_pending(day)
  }
}

// Takes note of a live reading that has been saved.
pub fn Backlog.extend_to(edit self, reading: Time, now: MonotonicTime) {
  // Every day that now has more of its time before the newest reading will be checked.
  claim every at: Time {
    if @since <= at <= reading and not (old @horizon).reaches(at) { @is_pending(utc.day_of(at)) }
  }

  // Gaps will be looked for up to this reading, and not the clock. Its own day is due at once.
  claim @since == old @since and @horizon.rejected_at is none
  claim if reading < @since or (old @horizon).reaches(reading) {
    identical(self, Backlog { ..old self, horizon: Horizon { newest: old @horizon.newest } })
  } else {
    @horizon.newest == reading and @is_due_by(utc.day_of(reading), now)
  }

  // No day is dropped or put off. Otherwise frequent readings could keep today behind the sweep.
  claim every day: Day { @keeps(old self, day) }

  newest = @horizon.newest
  @horizon = Horizon { newest }
  if reading < @since or not is_after(reading, newest) { return }
  last_day = utc.day_of(reading)
  if newest is none { @swept_to = max(@swept_to, last_day) }
  queue(edit @visits, utc.day_of(newest else reading), last_day, now)
  @horizon = Horizon { newest: reading }
  @next_due = earliest(@visits)
}

// Takes note that the latest reading was rejected at this time.
pub fn Backlog.look_up_to(edit self, rejected_at: Time, now: MonotonicTime) {
  claim @since == old @since and @horizon.newest == old @horizon.newest
  claim @horizon.rejected_at is none or @horizon.rejected_at == rejected_at
  claim every day: Day { @keeps(old self, day) }

  // Every time up to then is looked at, and those that weren't before will be checked.
  claim every at: Time {
    if @since <= at <= rejected_at {
      @horizon.looks_at(at) and ((old @horizon).looks_at(at) or @is_pending(utc.day_of(at)))
    }
  }

  // Unless this begins the sweep, those after the newest reading and under a day old are due at
  // once.
  claim every at: Time {
    if @since <= at <= rejected_at < at + 24 * 60 * 60 and not @horizon.reaches(at) {
      @is_due_by(utc.day_of(at), now) or not (old @horizon).looks_at(@since)
    }
  }

  (newest, looked_to) = (@horizon.newest, @horizon.end())
  @horizon = Horizon { newest }
  if rejected_at < @since or not is_after(rejected_at, newest) { return }
  last_day = utc.day_of(rejected_at)
  if looked_to is some(time) {
    first = max(min(time, rejected_at - recent_age), newest else @since)
    queue(edit @visits, utc.day_of(first), last_day, now)
  } else {
    @swept_to = max(@swept_to, last_day)
    queue(edit @visits, last_day, last_day, now)
  }

  @horizon = Horizon { newest, rejected_at }
  @next_due = earliest(@visits)
}

// Makes each of these days due now, unless it's due already.
fn queue(edit visits: Map<Day, Visit>, first: Day, last: Day, now: MonotonicTime) {
  claim every day: Day {
    if first <= day <= last {
      visits.get(day) is some(visit) and visit.due == min((old visits).get(day)?.due else now, now)
    } else {
      visits.get(day) == (old visits).get(day)
    }
  }

  for day in first..last + 1 {
    visit = visits.get(day) else Visit { due: now }
    visits[day] = Visit { due: min(visit.due, now), asked: visit.asked }
  }
}

// When the time's rest ends, if it has had one.
pub spec fn Backlog.rest_end(self, day: Day, at: Time) -> MonotonicTime? {
  @rests.get(day)?.get(at)
}

// Returns the visit to make now. It stays in the backlog until it's finished.
pub fn Backlog.next(self, now: MonotonicTime) -> Check? {
  claim (result is none) == (@next_due is none)
  claim if result is some(check) { @horizon == check.horizon and @visits.has(check.day) }

  // A time is left out only if it has been asked for and that hasn't expired, and only if that was
  // since the last rejected reply, or it's a day old.
  claim if result is some(check) and check.asked_to is some(time) {
    @visits[check.day].asked is some(asked)
      and time <= asked.up_to
      and now < asked.expires
      and @horizon.rejected_at is some(rejected_at)
      and (asked.up_to == rejected_at or time <= rejected_at - 24 * 60 * 60)
  }

  // A garbled time rests until its rest ends, and no longer.
  claim if result is some(check) {
    every at: Time {
      check.resting.get(at)
        == if @rest_end(check.day, at) is some(end) and now < end { end } else { none }
    }
  }

  // It's the one that has been due for longest, except that during a head start, a retry waits for
  // every other visit that's due.
  claim if result is some(check) {
    chosen = @visits[check.day]
    every _, visit in @visits {
      if @head_start > 0 and chosen.is_retry() != visit.is_retry() {
        if chosen.is_retry() {
          chosen.due <= visit.due and now < visit.due
        } else {
          chosen.due <= max(visit.due, now)
        }
      } else {
        chosen.due <= visit.due
      }
    }
  }

  visit = try @visits.entry_list().min_by(visit => {
    goes_first = @head_start > 0 and not visit.value.is_retry() and visit.value.due <= now
    (not goes_first, visit.value.due)
  })

  asked_to = if @horizon.rejected_at is some(time) {
    visit.value.asked_to(visit.key, time, now)
  } else {
    none
  }

  resting = if @rests.get(visit.key) is some(known) { rests.current(known, now) } else { Rests() }
  Check { day: visit.key, horizon: @horizon, asked_to, resting }
}

// Whether the visit looked at all of its day that's now to be looked at.
pub spec fn Backlog.is_covered_by(self, check: Check) -> Bool {
  @horizon == check.horizon
    or (check.horizon.newest is some(newest) and utc.last_second(check.day) <= newest)
}

// Takes note of how the visit that `next` returned has ended.
pub fn Backlog.settle(edit self, check: Check, outcome: Outcome, now: MonotonicTime) {
  require @visits.has(check.day)

  // A day leaves only when its file was found to be finished, as far as gaps are looked for.
  claim every day: Day {
    if (old self).is_pending(day) and not @is_pending(day) {
      day == check.day and outcome is :finished and @is_covered_by(check)
    }
  }

  claim @since == old @since and @horizon == old @horizon
  claim every day: Day { day == check.day or @keeps(old self, day) }

  // A day that isn't finished is visited again in good time.
  claim if outcome is :check_again(wait) { @is_due_by(check.day, now + max(wait, 0s)) }
  claim if outcome is :answered(_) { @is_due_by(check.day, now) }
  claim if outcome is :failed { @is_due_by(check.day, now + 1h) }

  // A garbled time rests for 5 minutes to 6 hours, and its day is due again when that ends.
  claim if outcome is :answered(answer) {
    every at in answer.garbled {
      @rest_end(check.day, at) is some(end) and now + 5m <= end <= now + 6h
    }
  }

  claim if outcome is :check_again(_) {
    every _, end in check.resting { @is_due_by(check.day, max(end, now)) }
  }

  // Only an answer for a time changes its rest, as long as its day has gaps.
  claim every day: Day {
    every at: Time {
      @rest_end(day, at) == (old self).rest_end(day, at)
        or (day == check.day and match outcome {
          :answered(answer) => answer.first <= at <= answer.last or answer.garbled.has(at)
          :finished => not @visits.has(day)
          :check_again(_) | :failed => false
        })
    }
  }

  // A visit that failed doesn't count as having asked. One that left times out doesn't put off the
  // next that asks for all of them, which is due within 6 hours of the last.
  claim if @visits.get(check.day) is some(visit) {
    was = (old @visits)[check.day].asked
    if outcome is :failed {
      visit.asked == was
    } else if visit.asked is some(asked) {
      asked.up_to == check.horizon.rejected_at
        and visit.due <= max(asked.expires, now)
        and asked.expires == if check.asked_to is none { now + 6h } else { was?.expires else now }
    } else {
      check.horizon.rejected_at is none
    }
  }

  // The sweep moves on however the visit has ended, so one bad day can't hold up the older ones.
  claim if check.day == old @swept_to and check.day > utc.day_of(@since) {
    @swept_to == check.day - 1 and @is_due_by(@swept_to, now)
  }

  // A head start runs out, unless another retry has had its turn and failed.
  claim if outcome is :failed and (old @visits)[check.day].is_retry() {
    @head_start == 100
  } else {
    @head_start == max(old @head_start - 1, 0)
  }

  visit = @visits[check.day]
  @head_start = head_start_after(@head_start, visit, outcome)
  if outcome is :answered(answer) {
    @rests[check.day] = rests.after(@rests.get(check.day) else Rests(), answer, now)
  }

  if visit.follow_up(check, outcome, @horizon, now) is some(next) {
    @visits[check.day] = next
  } else {
    _ = @visits.swap_remove(check.day)
    _ = @rests.swap_remove(check.day)
  }

  if check.day == @swept_to { move_sweep_on(edit @swept_to, edit @visits, @since, now) }
  @next_due = earliest(@visits)
}

fn head_start_after(left: Size, visit: Visit, outcome: Outcome) -> Size {
  if outcome is :failed and visit.is_retry() { full_head_start } else { max(left - 1, 0) }
}

// Returns the day's next visit, or none if the day is finished. `horizon` is the backlog's, which
// may have moved.
fn Visit.follow_up(
  self,
  check: Check,
  outcome: Outcome,
  horizon: Horizon,
  now: MonotonicTime,
) -> Visit? {
  asked = @asked_after(check, now)
  match outcome {
    :failed => Visit { ..self, due: now + @pause, pause: pauses.next(@pause) }
    :answered(_) => Visit { due: now, asked }
    :finished | :check_again(_) if check.is_outdated(horizon) => Visit { due: now, asked }
    :finished => none

    // The file doesn't know when `asked` expires or a rest ends, and either may come first.
    :check_again(wait) => {
      due = min(now + wait, asked?.expires else (now + wait))
      Visit { due: min(due, check.resting.values().min() else due), asked }
    }
  }
}

// Returns what has been asked for after the newest reading, once this visit has succeeded. One that
// left some times out doesn't put off the next that asks for all of them.
fn Visit.asked_after(self, check: Check, now: MonotonicTime) -> Asked? {
  up_to = try check.horizon.rejected_at
  expires = if check.asked_to is none { now + older_wait } else { @asked?.expires else now }
  Asked { up_to, expires }
}

// Whether the horizon has moved since the visit began, in a way that may matter to its day.
fn Check.is_outdated(self, horizon: Horizon) -> Bool {
  @horizon != horizon and @horizon.is_after_newest(utc.last_second(@day))
}

// Queues the day before, unless the sweep has reached the station's first.
fn move_sweep_on(
  edit swept_to: Day,
  edit visits: Map<Day, Visit>,
  since: Time,
  now: MonotonicTime,
) {
  if swept_to <= utc.day_of(since) { return }
  swept_to -= 1
  queue(edit visits, swept_to, swept_to, now)
}
