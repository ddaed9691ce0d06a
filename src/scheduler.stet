// Decides which request goes next. It uses no ports: the worker tells it the time and what
// happened.
//
// *History* is backfills and rechecks together. Each station has two lanes, one for live readings
// and one for history, with at most one request in flight in each. So a station's live reading
// never waits for its own history.
//
// Live readings that are due go first. The extra requests for a reading that's late use the live
// lane too, but take turns with history. Within history, backfills go ahead of rechecks. But a
// backfill that's failing may never end, so it only takes turns with them: with its own station's,
// for the lane and the budget, and with all of them for the slots.
import rate_limit { Bucket, BucketLimit }
import ./backlog { Backlog }
import ./rechecks { Rechecks }
import ./stations { Station }
import ./utc { Day, Time }

const shortest_retry_pause = 2s
const shortest_late_wait = 10  // seconds

pub type RequestCount = Int where it >= 1, "has to be at least 1"

// `budget` is each station's allowance of failed attempts, and how quickly it refills.
pub data Limits {
  max_requests: RequestCount,
  budget: BucketLimit,
  recheck: rechecks.Policy? = none,
}

// Each kind of job has a line of the stations that are ready for it.
type Kind = live | extra | backfill | recheck

// `station` is a position in the list of stations. An extra request is a live job like any other.
pub type Job =
  | live(station: Size)
  | backfill(station: Size, check: backlog.Check)
  | recheck(station: Size, check: rechecks.Check)

// `saved` is the time of the reading, if any. `clock` is what the clock said as the job ended.
pub type LiveOutcome =
  | answered(saved: Time?, began: Time, clock: Time)
  // The reading had a bad level or was dated in the future, and wasn't saved.
  | rejected(clock: Time)
  | failed(took: Duration)

// Jobs are numbered as they start, and a job's number is its turn. Wherever turns are taken,
// between stations or between kinds of job, the one whose last turn is lowest goes next.
type Turn = Int where it >= 0

// The job that's in flight, if any, and the turn of the last one that started.
data Lane { running: Kind? = none, turn: Turn = 0 }

// A station's last turn at any history, and at each of the two sorts that take turns within it.
data HistoryTurns { latest: Turn = 0, failing_backfill: Turn = 0, recheck: Turn = 0 }

// A run of failed live requests: when the first began, and how long the last took.
data LiveFailures { since: MonotonicTime, took: Duration }

data Poll {
  station: Station,
  budget: Bucket,
  live: Lane = Lane {},
  live_due: MonotonicTime,
  extra_due: MonotonicTime? = none,
  live_failures: LiveFailures? = none,
  history: Lane = Lane {},
  backlog: Backlog,
  is_backfill_failing: Bool = false,  // That's from when one fails until one is answered.
  // This is none if they're off. The box keeps a poll small, since each job scans them all.
  rechecks: Box<Rechecks>?,
  used: HistoryTurns = HistoryTurns {},  // Only a job that made a request has used its turn.
}

pub type Scheduler {
  limits: Limits,
  polls: List<Poll>,
  turn: Turn = 0,        // That of the last job.
  extra_turn: Turn = 0,  // That of the last extra request.
}
  claim @extra_turn <= @turn
  claim every poll in @polls { poll.live.turn <= @turn and poll.history.turn <= @turn }
  claim every poll in @polls {
    max(poll.used.failing_backfill, poll.used.recheck) <= poll.used.latest <= poll.history.turn
      and (poll.used.latest < poll.history.turn or not poll.history.is_busy())
  }
  claim @polls.sum(poll => poll.in_flight()) <= @limits.max_requests
  claim every poll in @polls { poll.backlog.since == poll.station.since }

  // Rechecks are as the limits say, and go as far as gaps are looked for.
  claim every poll in @polls {
    poll.rechecks?.policy == @limits.recheck
      and if poll.rechecks is some(days) { days.until == poll.backlog.horizon.end() }
  }

  // A position always stands for the same station.
  claim every method {
    @limits == old @limits
      and @polls.size == old @polls.size
      and every index, poll in @polls { poll.station == old @polls[index].station }
  }

pub fn Scheduler.new(listed: [Station], limits: Limits, now: MonotonicTime) -> Scheduler {
  // A run takes nothing as filled, and every station's live reading is due at once.
  claim result.limits == limits and result.polls.size == listed.size
  claim every index, poll in result.polls {
    poll.station == listed[index]
      and poll.in_flight() == 0
      and poll.attempts_left(limits, now) == limits.budget.burst
      and poll.live_due == now
      and poll.backlog.horizon.newest is none
      and poll.backlog.next_due is none
  }

  polls = listed.map(station => Poll {
    station,
    budget: Bucket.full(limits.budget, now),
    live_due: now,
    backlog: Backlog.new(station.since),
    rechecks: limits.recheck.map(policy => Box.of(Rechecks.new(policy))),
  })

  Scheduler { limits, polls }
}

// Makes the days that the station has at the start due for a recheck.
pub fn Scheduler.note_saved(edit self, station: Size, days: [Day], now: MonotonicTime) {
  claim every index, poll in @polls {
    identical(poll, Poll { ..old @polls[index], rechecks: poll.rechecks })
  }

  claim every day in days { @polls[station].will_recheck(day) }

  edit known = @polls[station].rechecks else return
  for day in days { known.note(day, now) }
}

// Whether the day is in line for a recheck, unless those are off or it's too old for one.
spec fn Poll.will_recheck(self, day: Day) -> Bool {
  if @rechecks is some(days) { days.due(day) is not none or days.is_over(day) }
}

// Whether each day that was in line for a recheck is still due at the same time.
spec fn Poll.keeps_rechecks(self, was: Poll) -> Bool {
  every day: Day {
    if was.rechecks is some(before) and before.due(day) is some(due) {
      @rechecks is some(after) and after.due(day) == due
    }
  }
}

// Brings the rechecks up to date after another job, which may have saved a level on this day.
fn Poll.update_rechecks(edit self, day: Day?, now: MonotonicTime) {
  claim identical(self, Poll { ..old self, rechecks: @rechecks })

  edit days = @rechecks else return
  days.look_up_to(@backlog.horizon.end())
  if day is some(saved) { days.note(saved, now) }
}

fn Lane.is_busy(self) -> Bool { @running is not none }

fn Poll.in_flight(self) -> Int {
  (if @live.is_busy() { 1 } else { 0 }) + (if @history.is_busy() { 1 } else { 0 })
}

fn Scheduler.in_flight(self) -> Int { @polls.sum(poll => poll.in_flight()) }

spec fn Poll.attempts_left(self, limits: Limits, now: MonotonicTime) -> Int {
  @budget.remaining(limits.budget, now)
}

// Whether it has spent exactly one attempt, which it had.
spec fn Poll.is_charged(self, was: Poll, limits: Limits, now: MonotonicTime) -> Bool {
  was.attempts_left(limits, now) >= 1
    and identical(@budget, less_one(was.budget, limits.budget, now))
}

// Only claims use this, since they can't make a call that edits its argument.
fn less_one(take bucket: Bucket, limit: BucketLimit, now: MonotonicTime) -> Bucket {
  _ = bucket.try_take(limit, now)
  bucket
}

spec fn Job.station(self) -> Int {
  match self {
    :live(station) | :backfill(station, _) | :recheck(station, _) => station
  }
}

fn Poll.lane(self, kind: Kind) -> Lane {
  match kind {
    :live | :extra => @live
    :backfill | :recheck => @history
  }
}

// ## Whose turn it is

// Returns the station's last turns at history. A job that's in flight counts, until it turns out to
// have needed no request. If one that only read a file kept its turn, a restart would wait for an
// extra request at each day that it already has.
fn Poll.history_turns(self) -> HistoryTurns {
  kind = @history.running else return @used
  var turns = HistoryTurns { ..@used, latest: @history.turn }
  if kind is :recheck {
    turns.recheck = @history.turn
  } else if @is_backfill_failing {
    turns.failing_backfill = @history.turn
  }

  turns
}

// Whether history has had a turn since the last extra request.
fn Scheduler.is_extras_turn(self) -> Bool {
  @polls.any(poll => poll.history_turns().latest > @extra_turn)
}

// Whether the station's failing backfill has had a turn since its last recheck.
fn Poll.is_rechecks_turn(self) -> Bool { @used.failing_backfill > @used.recheck }

// Whether any station's failing backfill has had a turn since the last recheck at any station.
fn Scheduler.is_rechecks_turn(self) -> Bool {
  claim result == any poll in @polls {
    every other in @polls {
      poll.history_turns().failing_backfill > other.history_turns().recheck
    }
  }

  var failing_backfill = 0, recheck = 0
  for done, poll in @polls {
    invariant every other in @polls[..done] {
      other.history_turns().failing_backfill <= failing_backfill
        and other.history_turns().recheck <= recheck
    }

    invariant failing_backfill == 0
      or any other in @polls[..done] { other.history_turns().failing_backfill == failing_backfill }
    invariant recheck == 0
      or any other in @polls[..done] { other.history_turns().recheck == recheck }

    turns = poll.history_turns()
    failing_backfill = max(failing_backfill, turns.failing_backfill)
    recheck = max(recheck, turns.recheck)
  }

  failing_backfill > recheck
}

// In the line for this kind of job, the lowest goes first. The lane's own turn won't do for
// rechecks, since a station that reports often has many backfills, and would always be last.
fn Poll.place_in_line(self, kind: Kind) -> Turn {
  if kind is :recheck { @used.recheck } else { @lane(kind).turn }
}

// ## Starting a job

// Returns none if the lane is busy or has nothing to do.
fn Poll.due(self, kind: Kind) -> MonotonicTime? {
  if @lane(kind).is_busy() { return none }
  match kind {
    :live => @live_due
    :extra => @extra_due
    :backfill => @backlog.next_due
    :recheck => @rechecks?.next_due
  }
}

// A budget has to cover the failure of everything in flight. History also leaves one attempt for
// the live lane, whether or not that's in flight, so that it can't spend what a live reading needs.
fn Poll.can_afford(self, kind: Kind, budget: BucketLimit, now: MonotonicTime) -> Bool {
  needed = if (kind is :live | :extra) and not @history.is_busy() { 1 } else { 2 }
  @budget.remaining(budget, now) >= needed
}

fn Poll.is_due(self, kind: Kind, now: MonotonicTime) -> Bool {
  @due(kind) is some(due) and due <= now
}

// Whether the station is leaving its history lane to the other kind of job. While its backfill is
// failing, that and its rechecks take turns.
fn Poll.stands_aside(self, kind: Kind, now: MonotonicTime) -> Bool {
  @is_backfill_failing and match kind {
    :live | :extra => false
    :backfill => @is_rechecks_turn() and @is_due(:recheck, now)
    :recheck => not @is_rechecks_turn() and @is_due(:backfill, now)
  }
}

fn Poll.is_ready(self, kind: Kind, budget: BucketLimit, now: MonotonicTime) -> Bool {
  @is_due(kind, now) and not @stands_aside(kind, now) and @can_afford(kind, budget, now)
}

// A live job is an extra request if its station's reading isn't due.
spec fn Scheduler.kind_of(self, job: Job, now: MonotonicTime) -> Kind {
  match job {
    :live(station) if @polls.get(station) is some(poll) and poll.live_due <= now => :live
    :live(_) => :extra
    :backfill(_, _) => :backfill
    :recheck(_, _) => :recheck
  }
}

// Whether the station is the one that has waited longest, among those that are ready. With
// `only_healthy`, those whose backfill is failing are passed over.
spec fn Scheduler.is_first_in_line(
  self,
  station: Int,
  kind: Kind,
  now: MonotonicTime,
  only_healthy: Bool,
) -> Bool {
  0 <= station < @polls.size
    and @is_in_line(@polls[station], kind, now, only_healthy)
    and every poll in @polls {
      if @is_in_line(poll, kind, now, only_healthy) {
        @polls[station].place_in_line(kind) <= poll.place_in_line(kind)
      }
    }
}

spec fn Scheduler.is_in_line(
  self,
  poll: Poll,
  kind: Kind,
  now: MonotonicTime,
  only_healthy: Bool,
) -> Bool {
  poll.is_ready(kind, @limits.budget, now) and not (only_healthy and poll.is_backfill_failing)
}

// It's inline so that each scan is built for its own kind.
inline fn Scheduler.next_in_line(
  self,
  kind: Kind,
  now: MonotonicTime,
  only_healthy: Bool = false,
) -> Size? {
  claim (result is none) == every poll in @polls { not @is_in_line(poll, kind, now, only_healthy) }
  claim if result is some(station) { @is_first_in_line(station, kind, now, only_healthy) }

  var best: Size? = none
  for index, poll in @polls {
    if only_healthy and poll.is_backfill_failing { continue }

    // Most stations are ruled out by their turn, which is quicker to test than their budget.
    if best is some(rival) and @polls[rival].place_in_line(kind) <= poll.place_in_line(kind) {
      continue
    }

    if poll.is_ready(kind, @limits.budget, now) { best = index }
  }

  best
}

fn Scheduler.has_ready(self, kind: Kind, now: MonotonicTime) -> Bool {
  @polls.any(poll => poll.is_ready(kind, @limits.budget, now))
}

// Whether the failing backfills have to wait for a recheck.
fn Scheduler.is_recheck_owed(self, now: MonotonicTime) -> Bool {
  @limits.recheck is not none and @is_rechecks_turn() and @has_ready(:recheck, now)
}

// While a recheck is owed, the failing backfills are passed over. Finding that out takes more
// scans, so it's left until one of them would go.
fn Scheduler.next_backfill(self, now: MonotonicTime) -> Size? {
  first = try @next_in_line(:backfill, now)
  if not (@polls[first].is_backfill_failing and @is_recheck_owed(now)) { return first }
  @next_in_line(:backfill, now, only_healthy: true)
}

// Returns the kind of job that goes next, and its station.
fn Scheduler.choose(self, now: MonotonicTime) -> (Kind, Size)? {
  if @next_in_line(:live, now) is some(station) { return (:live, station) }

  extra = @next_in_line(:extra, now)
  if extra is some(station) and @is_extras_turn() { return (:extra, station) }
  if @next_backfill(now) is some(station) { return (:backfill, station) }
  if @limits.recheck is not none and @next_in_line(:recheck, now) is some(station) {
    return (:recheck, station)
  }

  // History has no use for its turn.
  (:extra, try extra)
}

// Returns the job to do now, if there is one. The caller has to report how it ends.
pub fn Scheduler.start(edit self, now: MonotonicTime) -> Job? {
  // While a live reading is due and its station can afford it, no other kind of job starts, and no
  // free slot is left idle.
  claim every poll in old @polls {
    if not poll.live.is_busy()
        and poll.live_due <= now
        and poll.attempts_left(@limits, now) > poll.in_flight() {
      (result is some(:live(station)) and old @polls[station].live_due <= now)
        or (result is none and (old self).in_flight() == @limits.max_requests)
    }
  }

  // Nor is a slot left idle while a station with two attempts left has a backfill that's due.
  claim every poll in old @polls {
    if not poll.history.is_busy()
        and poll.backlog.next_due is some(due)
        and due <= now
        and poll.attempts_left(@limits, now) >= 2 {
      result is not none or (old self).in_flight() == @limits.max_requests
    }
  }

  // Or a recheck that's due.
  claim every poll in old @polls {
    if not poll.history.is_busy()
        and poll.rechecks?.next_due is some(due)
        and due <= now
        and poll.attempts_left(@limits, now) >= 2 {
      result is not none or (old self).in_flight() == @limits.max_requests
    }
  }

  // But no recheck starts while any station could start a backfill that isn't failing.
  claim every poll in old @polls {
    if not poll.history.is_busy()
        and not poll.is_backfill_failing
        and poll.backlog.next_due is some(due)
        and due <= now
        and poll.attempts_left(@limits, now) >= 2 {
      result is not some(:recheck(_, _))
    }
  }

  // A failing backfill never takes the turn of a recheck, whether its own station's or another's,
  // and a recheck never takes its turn. Either passes the turn to the other.
  claim if result is some(:backfill(station, _)) and @polls[station].is_backfill_failing {
    not (@polls[station].is_rechecks_turn() and (old @polls[station]).is_due(:recheck, now))
      and not ((old self).is_rechecks_turn() and (old self).has_ready(:recheck, now))
      and @is_rechecks_turn()
  } else if result is some(:recheck(station, _)) {
    not (@polls[station].is_backfill_failing
        and not @polls[station].is_rechecks_turn()
        and (old @polls[station]).is_due(:backfill, now))
      and ((old self).is_rechecks_turn() or not (old self).has_ready(:backfill, now))
      and not @is_rechecks_turn()
  } else {
    @is_rechecks_turn() == (old self).is_rechecks_turn()
  }

  // No slot is left idle while a station can afford an extra request that's ready.
  claim every poll in old @polls {
    if not poll.live.is_busy()
        and poll.extra_due is some(due)
        and due <= now
        and poll.attempts_left(@limits, now) > poll.in_flight() {
      result is not none or (old self).in_flight() == @limits.max_requests
    }
  }

  // An extra request or history goes out of turn only if the other has nothing ready. Either
  // passes the turn to the other, and nothing else here moves it.
  claim if result is some(job) {
    match (old self).kind_of(job, now) {
      :extra => not @is_extras_turn()
        and ((old self).is_extras_turn()
          or not ((old self).has_ready(:backfill, now) or (old self).has_ready(:recheck, now)))
      :backfill | :recheck => @is_extras_turn()
        and not ((old self).is_extras_turn() and (old self).has_ready(:extra, now))
      :live => @is_extras_turn() == (old self).is_extras_turn()
    }
  } else {
    identical(self, old self)
  }

  // Each job takes a slot.
  claim @in_flight() == (old self).in_flight() + if result is none { 0 } else { 1 }

  // The station could pay for the failure of all that it has in flight, and history never takes its
  // last attempt.
  claim if result is some(:live(station) | :backfill(station, _) | :recheck(station, _)) {
    @polls[station].attempts_left(@limits, now) >= @polls[station].in_flight()
  }

  claim if result is some(:backfill(station, _) | :recheck(station, _)) {
    @polls[station].attempts_left(@limits, now) >= 2
  }

  // The station that has waited longest goes, and is then behind all the others. For a recheck,
  // that comes when it has ended.
  claim if result is some(job) {
    kind = (old self).kind_of(job, now)
    only_healthy = kind is :backfill and (old self).is_recheck_owed(now)
    (old self).is_first_in_line(job.station(), kind, now, only_healthy)
      and @polls[job.station()].lane(kind).running == kind
      and every other in 0..@polls.size {
        other == job.station()
          or (identical(@polls[other], old @polls[other])
            and @polls[other].place_in_line(kind) < @polls[job.station()].lane(kind).turn)
      }
  }

  // A backfill is for the day that's next in the backlog, and that day stays there.
  claim if result is some(:backfill(station, check)) { @polls[station].backlog.next(now) == check }
  claim if result is some(:recheck(station, check)) {
    @polls[station].rechecks is some(days)
      and days.next() == check
      and days.due(check.day) is some(due)
      and due <= now
  }

  claim every index, poll in @polls {
    identical(poll, Poll { ..old @polls[index], live: poll.live, history: poll.history })
  }

  if @in_flight() >= @limits.max_requests { return none }

  (kind, station) = try @choose(now)
  @turn += 1
  if kind is :extra { @extra_turn = @turn }

  edit poll = @polls[station]
  lane = Lane { running: kind, turn: @turn }
  match kind {
    :live | :extra => {
      poll.live = lane
      :live(station)
    }
    :backfill => {
      poll.history = lane
      :backfill(station, poll.backlog.next(now) else panic("a backlog that's due has a visit"))
    }
    :recheck => {
      poll.history = lane
      :recheck(station, poll.rechecks?.next() else panic("rechecks that are due have a visit"))
    }
  }
}

// How long it is until the lane's job falls due, or if that's waiting for an attempt, the next
// refill.
spec fn Poll.longest_idle(self, kind: Kind, limits: Limits, now: MonotonicTime) -> Duration {
  (lane, due, needed) = match kind {
    :live => (@live, some(@live_due), @in_flight() + 1)
    :extra => (@live, @extra_due, @in_flight() + 1)
    :backfill => (@history, @backlog.next_due, 2)
    :recheck => (@history, @rechecks?.next_due, 2)
  }

  match due {
    some(time) if not lane.is_busy() and time > now => time - now
    some(_) if not lane.is_busy() and @attempts_left(limits, now) < needed =>
      @budget.time_until_refill(limits.budget, now)
    else => forever
  }
}

// Returns how long `start` will go on returning none, at the least, unless a job ends first.
pub fn Scheduler.idle_time(self, now: MonotonicTime) -> Duration {
  // No job is overslept.
  claim every poll in @polls {
    every kind in Kind.all { result <= poll.longest_idle(kind, @limits, now) }
  }

  var shortest = forever
  for index, poll in @polls {
    invariant every done in @polls[..index] {
      every kind in Kind.all { shortest <= done.longest_idle(kind, @limits, now) }
    }

    spec before = shortest
    for position, kind in Kind.all {
      invariant shortest <= before
      invariant every done in Kind.all[..position] {
        shortest <= poll.longest_idle(done, @limits, now)
      }

      due = poll.due(kind) else continue
      if due > now {
        shortest = min(shortest, due - now)
      } else if not poll.can_afford(kind, @limits.budget, now) {
        shortest = min(shortest, poll.budget.time_until_refill(@limits.budget, now))
      }
    }
  }

  shortest
}

// ## Ending a job

pub fn Scheduler.end_live(edit self, station: Size, outcome: LiveOutcome, now: MonotonicTime) {
  // No other station is charged or put off, and this one is charged once for a failure, and only
  // then.
  claim every other in 0..@polls.size {
    other == station or identical(@polls[other], old @polls[other])
  }

  claim outcome is :failed(_) or identical(@polls[station].budget, old @polls[station].budget)
  claim if outcome is :failed(_) {
    @polls[station].is_charged(old @polls[station], @limits, now)
  }

  // It frees this job's slot, and no other.
  claim not @polls[station].live.is_busy()
    and @polls[station].history == old @polls[station].history

  // The next live request is due by the station's next time to report, or after a failure's pause.
  claim if outcome is :answered(_, _, clock) | :rejected(clock) {
    every at: Time {
      if @polls[station].station.reports_at(at) and at > clock {
        @polls[station].live_due <= now + 1s * (at - clock)
      }
    }
  }

  // After an answer, it's due only for a time to report that came after the request, however late
  // the reading is.
  claim if outcome is :answered(_, began, clock) {
    (gauge, due) = (@polls[station].station, @polls[station].live_due)
    slot = gauge.slot_at_or_before(clock)
    due == now + 1s * (slot + gauge.interval - clock) or (due == now and began < slot)
  }

  claim if outcome is :rejected(clock) {
    gauge = @polls[station].station
    @polls[station].live_due == now + 1s * (gauge.slot_at_or_before(clock) + gauge.interval - clock)
  }

  // No extra request follows a rejected reading or cuts a failure's pause short, and the turns stay
  // where they were.
  claim outcome is :answered(_, _, _) or @polls[station].extra_due is none
  claim @is_extras_turn() == (old self).is_extras_turn()
  claim @is_rechecks_turn() == (old self).is_rechecks_turn()
  claim @polls[station].is_backfill_failing == old @polls[station].is_backfill_failing
  claim @polls[station].used == old @polls[station].used

  // However many others are failing, that pause is at most twice as long as this station has been.
  claim match outcome {
    :answered(_, _, _) | :rejected(_) => @polls[station].live_failures is none
    :failed(took) => {
      since = (old @polls[station].live_failures)?.since else (now - took)
      @polls[station].live_failures?.since == since
        and now + 2s <= @polls[station].live_due <= now + max(2s, (now - since) * 2)
    }
  }

  // A saved reading queues every day up to it that hasn't been queued, and no day is dropped.
  claim if outcome is :answered(some(reading), _, _) {
    (before, after) = (old @polls[station].backlog, @polls[station].backlog)
    every at: Time {
      if @polls[station].station.since <= at <= reading {
        after.horizon.reaches(at)
          and (before.horizon.reaches(at) or after.is_pending(utc.day_of(at)))
      }
    }
  }

  // A rejected one does the same up to the clock.
  claim if outcome is :rejected(clock) {
    (before, after) = (old @polls[station].backlog, @polls[station].backlog)
    every at: Time {
      if @polls[station].station.since <= at <= clock {
        after.horizon.looks_at(at)
          and (before.horizon.looks_at(at) or after.is_pending(utc.day_of(at)))
      }
    }
  }

  claim every day: Day {
    @polls[station].backlog.keeps(old @polls[station].backlog, day)
  }

  // Only a saved reading moves the point that misses are noted up to, and it ends the rejections. A
  // failure or an empty reply changes nothing.
  claim {
    (before, after) = (old @polls[station].backlog, @polls[station].backlog)
    match outcome {
      :answered(some(reading), _, _) => after.horizon.rejected_at is none
        and (after.horizon.newest == before.horizon.newest or after.horizon.newest == reading)
      :rejected(clock) => after.horizon.newest == before.horizon.newest
        and (after.horizon.rejected_at is none or after.horizon.rejected_at == clock)
      :answered(none, _, _) | :failed(_) => identical(after, before)
    }
  }

  // No rest is cut short or drawn out.
  claim every day: Day {
    every at: Time {
      @polls[station].backlog.rest_end(day, at) == (old @polls[station].backlog).rest_end(day, at)
    }
  }

  // A saved reading's day is in line for a recheck, and no recheck is moved.
  claim if outcome is :answered(some(reading), _, _) {
    @polls[station].will_recheck(utc.day_of(reading))
  }

  claim @polls[station].keeps_rechecks(old @polls[station])

  @polls[station].live.running = none
  match outcome {
    :answered(saved, began, clock) => {
      edit poll = @polls[station]
      poll.live_failures = none
      poll.live_due = now + wait_until_due(poll.station, saved, began, clock)
      poll.extra_due = wait_for_late_reading(poll.station, saved, clock).map(wait => now + wait)
      if saved is some(reading) { poll.backlog.extend_to(reading, now) }
      poll.update_rechecks(saved.map(reading => utc.day_of(reading)), now)
    }
    :rejected(clock) => {
      edit poll = @polls[station]
      poll.live_failures = none
      poll.live_due = now + wait_for_next_slot(poll.station, clock)
      poll.extra_due = none
      poll.backlog.look_up_to(clock, now)
      poll.update_rechecks(none, now)
    }
    :failed(took) => {
      since = @polls[station].live_failures?.since else (now - took)
      @polls[station].live_failures = LiveFailures { since, took }
      @polls[station].live_due = now + @retry_pause(now - since)
      @polls[station].extra_due = none
      @polls[station].charge(@limits.budget, now)
    }
  }
}

pub fn Scheduler.end_backfill(
  edit self,
  station: Size,
  check: backlog.Check,
  outcome: backlog.Outcome,
  now: MonotonicTime,
) {
  require @polls[station].history.running == :backfill

  // No other station is charged or put off, and this one is charged once for a failure, and only
  // then.
  claim every other in 0..@polls.size {
    other == station or identical(@polls[other], old @polls[other])
  }

  claim outcome is :failed or identical(@polls[station].budget, old @polls[station].budget)
  claim if outcome is :failed {
    @polls[station].is_charged(old @polls[station], @limits, now)
  }

  // It frees this job's slot, and no other.
  claim not @polls[station].history.is_busy() and @polls[station].live == old @polls[station].live

  claim @polls[station].live_due == old @polls[station].live_due
  claim @polls[station].extra_due == old @polls[station].extra_due

  // A visit that made a request has used history's turn, and one that didn't can only give it back.
  claim if outcome.made_request() {
    @is_extras_turn() == (old self).is_extras_turn()
  } else {
    (old self).is_extras_turn() or not @is_extras_turn()
  }

  // The backfill is failing from a failure until an answer, and its station's recheck is then next.
  claim {
    (before, after) = (old @polls[station], @polls[station])
    match outcome {
      :failed => after.is_backfill_failing and after.is_rechecks_turn()
      :answered(_) => not after.is_backfill_failing
      :finished | :check_again(_) =>
        after.is_backfill_failing == before.is_backfill_failing and after.used == before.used
    }
  }

  // A first failure counts as a failing backfill's turn, and a failing one that made no request can
  // give its turn back. Nothing else here moves the turn.
  claim {
    (before, after) = ((old self).is_rechecks_turn(), @is_rechecks_turn())
    was_failing = old @polls[station].is_backfill_failing
    if not was_failing and outcome is :failed {
      after or not before
    } else if was_failing and not outcome.made_request() {
      before or not after
    } else {
      after == before
    }
  }

  // A garbled time gets its rest, and the day is due again when a rest ends.
  claim match outcome {
    :answered(answer) => every at in answer.garbled {
      @polls[station].backlog.rest_end(check.day, at) is some(end) and now + 5m <= end <= now + 6h
    }
    :check_again(_) => every _, end in check.resting {
      @polls[station].backlog.is_due_by(check.day, max(end, now))
    }
    :finished | :failed => true
  }

  // The other days stay pending, in their places. This one leaves only if its file was found to be
  // finished, as far as gaps are looked for.
  claim @polls[station].backlog.horizon == old @polls[station].backlog.horizon
  claim every day: Day {
    day == check.day or @polls[station].backlog.keeps(old @polls[station].backlog, day)
  }

  claim {
    after = @polls[station].backlog
    match outcome {
      :finished => after.is_due_by(check.day, now) or after.is_covered_by(check)
      :check_again(wait) => after.is_due_by(check.day, now + max(wait, 0s))
      :answered(_) => after.is_due_by(check.day, now)
      :failed => after.is_due_by(check.day, now + 1h)
    }
  }

  // The day is in line for a recheck, and no recheck is moved.
  claim outcome is :failed or @polls[station].will_recheck(check.day)
  claim @polls[station].keeps_rechecks(old @polls[station])
  claim @polls[station].used.recheck == old @polls[station].used.recheck

  // Both the failure that begins the failing and the answer that ends it use a failing one's turn.
  edit poll = @polls[station]
  if outcome is :failed { poll.is_backfill_failing = true }
  poll.end_history(outcome.made_request())
  if outcome is :answered(_) { poll.is_backfill_failing = false }

  poll.backlog.settle(check, outcome, now)
  if outcome is :failed {
    poll.charge(@limits.budget, now)
  } else {
    poll.update_rechecks(check.day, now)
  }
}

pub fn Scheduler.end_recheck(
  edit self,
  station: Size,
  check: rechecks.Check,
  outcome: rechecks.Outcome,
  now: MonotonicTime,
) {
  require @polls[station].history.running == :recheck

  // It's charged as a backfill is.
  claim every other in 0..@polls.size {
    other == station or identical(@polls[other], old @polls[other])
  }

  claim outcome is :failed or identical(@polls[station].budget, old @polls[station].budget)
  claim if outcome is :failed {
    @polls[station].is_charged(old @polls[station], @limits, now)
  }

  // It frees this job's slot, and leaves the station's live readings and backlog alone.
  claim {
    (before, after) = (old @polls[station], @polls[station])
    turn = before.history.turn
    identical(after, Poll {
      ..before,
      budget: after.budget,
      history: Lane { running: none, turn },
      rechecks: after.rechecks,
      used: if outcome.made_request() {
        HistoryTurns { ..before.used, latest: turn, recheck: turn }
      } else {
        before.used
      },
    })
  }

  // After a request, the station's backfill is next if it's failing.
  claim if outcome.made_request() { not @polls[station].is_rechecks_turn() }

  // One that made a request has used history's turn, and one that didn't can only give it back.
  claim if outcome.made_request() {
    @is_extras_turn() == (old self).is_extras_turn()
  } else {
    (old self).is_extras_turn() or not @is_extras_turn()
  }

  // The same goes for the rechecks' turn.
  claim if outcome.made_request() {
    @is_rechecks_turn() == (old self).is_rechecks_turn()
  } else {
    @is_rechecks_turn() or not (old self).is_rechecks_turn()
  }

  claim (old @polls[station].rechecks) is some(before)
    and @polls[station].rechecks is some(after)
    and after.is_settled(before, check, outcome, now)

  edit poll = @polls[station]
  poll.end_history(outcome.made_request())
  edit days = poll.rechecks else panic("a recheck starts only if they're on")
  days.settle(check, outcome, now)
  if outcome is :failed { poll.charge(@limits.budget, now) }
}

fn Poll.end_history(edit self, made_request: Bool) {
  if made_request { @used = @history_turns() }
  @history.running = none
}

fn Poll.charge(edit self, budget: BucketLimit, now: MonotonicTime) {
  :allowed = @budget.try_take(budget, now) else panic("a job starts only if its failure is covered")
}

// ## When a live reading is due

// A live reading is due at each time to report. If one of those came during the request, which then
// didn't bring its reading, that's due at once. But a request that takes a whole interval would
// always be followed by another, and keep its slot for ever.
fn wait_until_due(station: Station, latest: Time?, began: Time, clock: Time) -> Duration {
  claim every at: Time {
    if station.reports_at(at) and began < at <= clock < began + station.interval {
      result == 0s or (latest is some(reading) and reading >= at)
    }
  }

  is_owed = began < station.slot_at_or_before(clock) and awaited(station, latest) <= clock
  if is_owed and clock - began < station.interval { 0s } else { wait_for_next_slot(station, clock) }
}

fn wait_for_next_slot(station: Station, clock: Time) -> Duration {
  claim every at: Time {
    if station.reports_at(at) and at > clock { result <= 1s * (at - clock) }
  }

  1s * (station.slot_at_or_before(clock) + station.interval - clock)
}

// A gauge's reading may reach the service late. It's then asked for again after as long as it has
// been overdue, so a short delay is noticed soon, and a silent gauge is asked five times an
// interval. Returns none if it isn't late.
fn wait_for_late_reading(station: Station, latest: Time?, clock: Time) -> Duration? {
  claim if result is some(wait) { 1s <= wait <= 1s * station.interval }

  overdue = clock - awaited(station, latest)
  if overdue < 0 { return none }
  1s * min(max(overdue, shortest_late_wait), station.interval.ceil_div(5))
}

// The time of the first reading after `latest`.
fn awaited(station: Station, latest: Time?) -> Int {
  reading = latest else return station.since
  station.slot_at_or_before(reading) + station.interval
}

// Live retries go ahead of history, so enough stations that hang could keep every request slot busy
// within their budgets. With this pause, they use no more than about half of the slots' time. A
// station that has only just begun to fail isn't made to wait for all of those.
fn Scheduler.retry_pause(self, failing_for: Duration) -> Duration {
  var one_round = 0s
  for poll in @polls { one_round += poll.live_failures?.took else 0s }
  max(min(one_round * 2 / @limits.max_requests, failing_for * 2), shortest_retry_pause)
}
