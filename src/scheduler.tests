import ./rests

const start = MonotonicTime.distant_past() + 1h
const midnight = 10 * 86_400
const answered = backlog.Outcome.answered(rests.Answered { first: 0, last: 0, garbled: [] })

// Each station reports every 15 minutes, and has ten days to backfill.
fn scheduler_for(
  count: Int,
  max_requests: RequestCount,
  budget: Int = 3,
  recheck: rechecks.Policy? = none,
) -> Scheduler {
  listed = List.filled_by(count, index => Station { id: "s{index}", interval: 900, since: 0 })
  limits = Limits { max_requests, budget: BucketLimit { n: 1, per: 1m, burst: budget }, recheck }
  Scheduler.new(listed, limits, start)
}

// Runs the next job at once and to success, and describes it.
fn Scheduler.step(edit self, now: MonotonicTime) -> Text {
  match @start(now) {
    none => "idle"
    some(:live(station)) => {
      clock = midnight + (now - start).seconds()
      @end_live(station, :answered(clock - clock % 900, clock, clock), now)
      "live {station}"
    }
    some(:backfill(station, check)) => {
      @end_backfill(station, check, :finished, now)
      "backfill {station}"
    }
    some(:recheck(station, check)) => {
      @end_recheck(station, check, :rechecked, now)
      "recheck {station}"
    }
  }
}

fn Scheduler.steps(edit self, count: Int, now: MonotonicTime) -> Text {
  var done = List<Text>()
  for _ in 0..count { done.push(@step(now)) }
  done.join(", ")
}

test "live readings go first, and stations take turns at backfills" {
  var scheduler = scheduler_for(2, 1)
  expect scheduler.steps(5, start) == "live 0, live 1, backfill 0, backfill 1, backfill 0"
  expect scheduler.steps(1, start + 899s) == "backfill 1"
  expect scheduler.steps(4, start + 900s) == "live 0, live 1, backfill 0, backfill 1"
}

test "nothing starts while every slot is taken" {
  var scheduler = scheduler_for(3, 2)
  expect scheduler.start(start) == :live(0)
  expect scheduler.start(start) == :live(1)
  expect scheduler.start(start) is none
  scheduler.end_live(0, :answered(midnight, midnight, midnight), start)
  expect scheduler.start(start) == :live(2)
}

test "a live reading doesn't wait for its own station's history" {
  var scheduler = scheduler_for(1, 2)
  expect scheduler.step(start) == "live 0"
  expect scheduler.start(start) is some(:backfill(0, _))
  expect scheduler.start(start + 900s) == :live(0)
}

test "a backfill that fails leaves an attempt for the live reading" {
  var scheduler = scheduler_for(1, 2)
  expect scheduler.step(start) == "live 0"
  for _ in 0..2 {
    some(:backfill(station, check)) = scheduler.start(start + 899s) else panic("it can afford two")
    scheduler.end_backfill(station, check, :failed, start + 899s)
  }

  expect scheduler.steps(2, start + 900s) == "live 0, idle"
  expect scheduler.idle_time(start + 900s) == 59s
}

// Runs one station until each of its good days has been visited, and returns how long that took.
// `is_bad` says which days always fail, from the newest to the oldest.
fn time_to_visit_good_days(is_bad: [Bool], budget: Int) -> Duration {
  var scheduler = scheduler_for(1, 1, budget), now = start, left = is_bad.count(bad => not bad)
  newest = Time((is_bad.size - 1) * 86_400)
  while left > 0 {
    match scheduler.start(now) {
      none => now += scheduler.idle_time(now)
      some(:live(_)) => scheduler.end_live(0, :answered(newest, newest, newest), now)
      some(:backfill(_, check)) => {
        fails_again = is_bad[is_bad.size - 1 - check.day]
        scheduler.end_backfill(0, check, if fails_again { :failed } else { :finished }, now)
        if not fails_again { left -= 1 }
      }
      some(:recheck(_, _)) => panic("they're off")
    }
  }

  now - start
}

test "three months that keep failing don't hold up the year before them" {
  expect time_to_visit_good_days(List.filled(90, true) + List.filled(365, false), 5) <= 4h
}

type Stretches = List<(u8, Bool)> where it.size <= 4

test "wherever the bad days are, each holds up the good ones for about one refill" (
  stretches: Stretches,
  budget: u8,
) {
  is_bad = stretches.flat_map(((days, bad)) => List.filled(days, bad)) + [false]
  refills = is_bad.count(bad => bad) + is_bad.size / 100 + 1
  expect time_to_visit_good_days(is_bad, Int(budget) % 5 + 2) <= 1m * refills
}

// How long a station that has had this answer waits to ask again, and until its reading is due.
fn waits_after(latest: Time?, began: Time, clock: Time) -> (Duration, Duration) {
  var scheduler = scheduler_for(1, 1)
  _ = scheduler.start(start)
  scheduler.end_live(0, :answered(latest, began, clock), start)
  poll = scheduler.polls[0]
  (min(poll.extra_due else poll.live_due, poll.live_due) - start, poll.live_due - start)
}

test "a reading that's late is asked for again before the next is due" {
  expect waits_after(900, 910, 910) == (890s, 890s)
  expect waits_after(0, 901, 901) == (10s, 899s)
  expect waits_after(0, 940, 940) == (40s, 860s)
  expect waits_after(each(0, none), 1810, 1810) == (180s, 890s)
  expect waits_after(0, 1790, 1790) == (10s, 10s)
}

test "a time to report that comes during a request is due at once, unless that took an interval" {
  expect waits_after(0, 899, 901) == (0s, 0s)
  expect waits_after(900, 899, 901) == (899s, 899s)
  expect waits_after(0, 1, 901) == (10s, 899s)
}

// Returns one in which every station has history to do, and an extra request that's ready at 180 s.
fn scheduler_with_silent(count: Int, max_requests: RequestCount) -> Scheduler {
  var scheduler = scheduler_for(count, max_requests)
  for station in 0..count {
    _ = scheduler.start(start)
    scheduler.end_live(station, :answered(midnight - 86_400, midnight, midnight), start)
  }

  scheduler
}

// Starts as many jobs as it can, and gives their lanes.
fn Scheduler.fill_slots(edit self, now: MonotonicTime) -> Text {
  var lanes = List<Text>()
  while @start(now) is some(job) {
    lanes.push(if job is :live(_) { "live" } else { "history" })
  }

  lanes.join(", ")
}

test "extra requests take turns with history, and readings that are due go ahead of both" {
  (time, expected) = each(
    (179s, "history, history, history, history"),
    (180s, "history, live, history, live"),
    (900s, "live, live, live, live"),
  )
  var scheduler = scheduler_with_silent(4, 4)
  expect scheduler.fill_slots(start + time) == expected
}

test "extra requests don't wait when there's no history to do" {
  var scheduler = scheduler_with_silent(3, 3)
  while scheduler.step(start) != "idle" {}
  expect scheduler.idle_time(start) == 180s
  expect scheduler.fill_slots(start + 180s) == "live, live, live"
}

test "a visit that only reads a file doesn't use history's turn" {
  var scheduler = scheduler_with_silent(1, 1)
  outcome = each<backlog.Outcome>(:finished, :check_again(5m), answered, :failed)
  some(:backfill(_, check)) = scheduler.start(start + 180s) else panic("history goes first")
  scheduler.end_backfill(0, check, outcome, start + 180s)
  expect scheduler.fill_slots(start + 180s)
    == if outcome is :answered(_) | :failed { "live" } else { "history" }
}

test "a failed live request is put off for longer while more stations are failing" {
  var scheduler = scheduler_for(3, 4)
  for station in 0..3 { expect scheduler.start(start) == :live(station) }
  for station in 0..3 { scheduler.end_live(station, :failed(10s), start) }
  expect scheduler.polls.map(poll => poll.live_due - start) == [5s, 10s, 15s]

  // Stations that have recovered no longer count.
  now = start + 15s
  for station in 0..3 { expect scheduler.start(now) == :live(station) }
  for station in 0..2 {
    scheduler.end_live(station, :answered(none, midnight, midnight), now)
  }

  scheduler.end_live(2, :failed(10s), now)
  expect scheduler.polls[2].live_due == now + 5s
}

// Stands in for the worker's tasks, for jobs that take time.
type Tasks { now: MonotonicTime = start, running: List<(MonotonicTime, Job)> = [] }

// Starts every job that can, and asks `length_of` how long each will take. Then it waits until one
// ends, and returns that for the caller to report, or until another may be ready.
fn Tasks.advance(
  edit self,
  edit scheduler: Scheduler,
  length_of: fn(Job, MonotonicTime) -> Duration,
) -> Job? {
  while scheduler.start(@now) is some(job) { @running.push((@now + length_of(job, @now), job)) }

  idle = if @running.size < scheduler.limits.max_requests { scheduler.idle_time(@now) } else { 1h }
  if @running.find_min_by(job => job.0) is some(next) and @running[next].0 <= @now + idle {
    (end, job) = @running.remove(next)
    @now = end
    return job
  }

  @now += idle
  none
}

// For each station, how many twentieths of a second its requests take to fail.
type Failures = List<u8> where 1 <= it.size <= 8

test "failing stations leave half of the slots' time, and are put off no longer than that needs" (
  twentieths: Failures,
  slots: u8,
) {
  took = twentieths.map(count => 50ms * count)
  one_round = 50ms * twentieths.sum(count => Int(count))
  max_requests = Int(slots) % 3 + 1
  var scheduler = scheduler_for(took.size, max_requests, budget: 1000), tasks = Tasks {}
  var first_began = Map<Size, MonotonicTime>(), spent_in_last_5m = 0s
  while tasks.now < start + 10m {
    ended = tasks.advance(edit scheduler, (job, began) => {
      :live(station) = job else panic("there's no history without a reading")
      _ = first_began.get_or_insert(station, began)
      if began >= start + 5m { spent_in_last_5m += took[station] }
      took[station]
    })

    some(:live(station)) = ended else continue
    scheduler.end_live(station, :failed(took[station]), tasks.now)
    pause = scheduler.polls[station].live_due - tasks.now
    expect pause <= max(2s, (tasks.now - first_began[station]) * 2)
    expect pause <= max(2s, one_round * 2 / max_requests)
  }

  expect spent_in_last_5m <= 5m * max_requests / 2 + one_round
}

type Step = begin | end(which: u8, is_failure: Bool) | pass(seconds: u8)

// The limits are judged from the jobs and failures alone, as the service would see them.
test "whatever happens, the limits hold and no wait is overslept" (
  steps: List<Step>,
  has_rechecks: Bool,
) {
  var scheduler = scheduler_for(3, 4), now = start, running = List<Job>()
  if has_rechecks { scheduler = scheduler_with_rechecks(3, 4, 10s) }
  var failures = List.filled(3, List<MonotonicTime>())
  for step in steps + steps + steps {
    match step {
      :begin => while scheduler.start(now) is some(job) { running.push(job) }
      :pass(seconds) => now += 250ms * seconds
      :end(which, is_failure) => {
        if running.is_empty() { continue }
        job = running.remove(Int(which) % running.size)
        match job {
          :live(station) | :backfill(station, _) | :recheck(station, _) => if is_failure {
            failures[station].push(now)
          }
        }

        // Each live reading is said to be late, so that an extra request or the next is soon due.
        clock = midnight + if which < 128 { 1795 } else { 901 }
        answer = LiveOutcome.answered(midnight, clock, clock)
        match job {
          :live(station) =>
            scheduler.end_live(station, if is_failure { :failed(0s) } else { answer }, now)
          :backfill(station, check) => scheduler.end_backfill(
            station,
            check,
            if is_failure { :failed } else { :finished },
            now,
          )
          :recheck(station, check) => scheduler.end_recheck(
            station,
            check,
            if is_failure { :failed } else { :rechecked },
            now,
          )
        }
      }
    }

    expect running.size <= 4
    if step is :begin {
      idle = scheduler.idle_time(now)
      expect idle > 0s
      expect scheduler.start(now + min(idle, 24h) - 1us) is none
    }
  }

  for times in failures {
    for first in 0..times.size {
      for last in first..times.size {
        expect last - first + 1 <= 3 + (times[last] - times[first]) / 1m
      }
    }
  }
}

// What the service sees of a job. A live request is an extra if its station has already been asked
// since its last time to report.
type Seen = due | extra | history

// Each silent gauge reports every 10 s, and there's time to ask all of them. The last station has
// history that never ends. One request is made at a time, and the kinds are judged from outside.
test "however many gauges are silent, history gets every other request that isn't due" (
  gauges: u8,
  load: u8,
  start_ms: u16,
) {
  silent = Int(gauges) % 20 + 1
  took = 8s / (silent + 1) * (Int(load) % 10 + 1) / 10
  listed = List.filled_by(silent, index => Station { id: "s{index}", interval: 10, since: 0 })
    + [Station { id: "good", interval: 86_400, since: -9000 * 86_400 }]
  limits = Limits { max_requests: 1, budget: BucketLimit { n: 1, per: 1m, burst: 2 } }
  var now = start + 1ms * start_ms, scheduler = Scheduler.new(listed, limits, now)
  var last_asked = Map<Size, Int>(), seen = List<Seen>(), seen_days = Set<Day>()
  while now < start + 3m {
    began = midnight + (now - start).seconds()
    job = scheduler.start(now) else panic("there's always history to do")
    match job {
      :live(station) => {
        interval = began / listed[station].interval

        // Every gauge is asked in every interval.
        expect interval - (last_asked.get(station) else interval) <= 1
        seen.push(if last_asked.get(station) == interval { :extra } else { :due })
        last_asked[station] = interval

        now += took
        clock = midnight + (now - start).seconds()
        scheduler.end_live(
          station,
          :answered(if station == silent { midnight } else { none }, began, clock),
          now,
        )
      }
      :backfill(station, check) => {
        // As in the worker, a day takes one visit that makes a request and one that only reads.
        if seen_days.add(check.day) {
          seen.push(:history)
          now += took
          scheduler.end_backfill(station, check, answered, now)
        } else {
          scheduler.end_backfill(station, check, :finished, now)
        }
      }
      :recheck(_, _) => panic("they're off")
    }
  }

  turns = seen.filter(kind => kind != :due)
  for index in 1..turns.size {
    expect turns[index - 1] == :history or turns[index] == :history
  }
}

// Returns one in which every station has finished its backfill, and has three days to recheck.
fn scheduler_with_rechecks(
  count: Int,
  max_requests: RequestCount,
  period: Duration = 24h,
) -> Scheduler {
  var scheduler =
    scheduler_for(count, max_requests, recheck: rechecks.Policy { window: 24h, period })
  _ = scheduler.steps(count * 12, start)
  scheduler
}

test "rechecks come after live readings and every station's backfill, and stations take turns" {
  var scheduler = scheduler_for(2, 1, recheck: rechecks.Policy { window: 24h, period: 24h })
  for station in 0..2 { scheduler.note_saved(station, [9, 10], start) }
  expect not scheduler.steps(24, start).contains("recheck")
  expect scheduler.steps(3, start) == "recheck 0, recheck 1, recheck 0"
  expect scheduler.steps(8, start + 900s)
    == "live 0, live 1, backfill 1, backfill 0, recheck 1, recheck 0, recheck 1, idle"
}

test "a station isn't rechecked until its gaps are looked for" {
  var scheduler = scheduler_for(1, 2, recheck: rechecks.Policy { window: 24h, period: 24h })
  scheduler.note_saved(0, [10], start)
  expect scheduler.fill_slots(start) == "live"
  scheduler.end_live(0, :answered(none, midnight, midnight), start)
  expect scheduler.start(start) is none
}

test "a recheck shares its station's history lane, and doesn't hold up its live reading" {
  var scheduler = scheduler_with_rechecks(1, 3)
  expect scheduler.start(start) is some(:recheck(0, _))
  expect scheduler.start(start) is none
  expect scheduler.steps(2, start + 900s) == "live 0, idle"
}

test "rechecks that fail leave an attempt for the live reading" {
  var scheduler = scheduler_with_rechecks(1, 2)
  for _ in 0..2 {
    some(:recheck(_, check)) = scheduler.start(start + 899s) else panic("it can afford two")
    scheduler.end_recheck(0, check, :failed, start + 899s)
  }

  expect scheduler.steps(2, start + 900s) == "live 0, idle"
}

test "a station that has a visit before every recheck still gets its turns" {
  var scheduler = scheduler_with_rechecks(2, 1)
  for second in 1..=4 {
    scheduler.end_live(1, :answered(midnight + second, midnight, midnight), start)
    expect scheduler.steps(2, start) == "backfill 1, recheck {(second - 1) % 2}"
  }
}

test "a recheck that makes no request doesn't use its station's turn" {
  var scheduler = scheduler_with_rechecks(2, 1)
  outcome = each<rechecks.Outcome>(:no_level, :outside_window(6h), :rechecked, :failed)
  some(:recheck(0, check)) = scheduler.start(start) else panic("the first station goes first")
  scheduler.end_recheck(0, check, outcome, start)
  expect scheduler.step(start)
    == if outcome is :rechecked | :failed { "recheck 1" } else { "recheck 0" }
}

test "rechecks take turns with extra requests" {
  var scheduler = scheduler_with_rechecks(4, 4)
  for station in 0..4 {
    scheduler.end_live(station, :answered(none, midnight, midnight), start)
  }

  expect scheduler.fill_slots(start + 180s) == "history, live, history, live"
}

// Returns one with ten days to backfill at each station, and to recheck at those that are listed.
fn scheduler_with_both(count: Int, max_requests: RequestCount, rechecked: [Size]) -> Scheduler {
  recheck = rechecks.Policy { window: 24h * 99, period: 24h }
  var scheduler = scheduler_for(count, max_requests, budget: 99, recheck: recheck)
  for station in rechecked {
    scheduler.note_saved(station, List.filled_by(10, n => Day(n)), start)
  }

  for station in 0..count {
    _ = scheduler.start(start)
    scheduler.end_live(station, :rejected(midnight), start)
  }

  scheduler
}

// Runs the next job, which has to be a backfill, and returns its station.
fn Scheduler.run_backfill(edit self, outcome: backlog.Outcome) -> Size {
  some(:backfill(station, check)) = @start(start) else panic("a backfill is next")
  @end_backfill(station, check, outcome, start)
  station
}

test "a backfill takes turns with rechecks from a failure until an answer, and a read isn't a turn" {
  var scheduler = scheduler_with_both(1, 1, [0])
  for _ in 0..2 {
    _ = scheduler.run_backfill(:failed)
    some(:recheck(_, check)) = scheduler.start(start) else panic("it's the recheck's turn")
    scheduler.end_recheck(0, check, :no_level, start)
    expect scheduler.step(start) == "recheck 0"
    _ = scheduler.run_backfill(each(:finished, :check_again(5m)))
  }

  for _ in 0..3 { _ = scheduler.run_backfill(answered) }
}

test "a healthy backfill goes ahead of rechecks, and a failing one then waits with them" {
  var scheduler = scheduler_with_both(2, 1, [1])
  expect scheduler.run_backfill(:failed) == 0
  for _ in 0..11 { expect scheduler.run_backfill(:finished) == 1 }
  for _ in 0..3 {
    expect scheduler.step(start) == "recheck 1"
    expect scheduler.run_backfill(:failed) == 0
  }
}

test "without rechecks, a failing backfill keeps its place among the others" {
  var scheduler = scheduler_for(2, 1, budget: 99)
  _ = scheduler.steps(2, start)
  for _ in 0..3 {
    expect scheduler.run_backfill(:failed) == 0
    expect scheduler.run_backfill(answered) == 1
  }
}

test "failing backfills and rechecks take turns for the slots while they're in flight" {
  var scheduler = scheduler_with_both(6, 6, [3, 4, 5])
  for station in 0..6 { expect scheduler.run_backfill(:failed) == station }
  var kinds = List<Text>()
  while scheduler.start(start) is some(job) {
    kinds.push(if job is :recheck(_, _) { "recheck" } else { "backfill" })
  }

  expect kinds.join(", ") == "recheck, backfill, recheck, backfill, recheck, backfill"
}

// How the service treats one kind of a station's historical requests.
type Treatment = answers | refuses | hangs | refuses_every_other

data Gauge { backfill: Treatment, recheck: Treatment }
type Gauges = List<Gauge> where 1 <= it.size <= 5

// Returns the job's station, its kind and how the service treats it.
fn classify(job: Job, gauges: [Gauge]) -> (Size, Kind, Treatment) {
  match job {
    :live(station) => (station, :live, :answers)
    :backfill(station, _) => (station, :backfill, gauges[station].backfill)
    :recheck(station, _) => (station, :recheck, gauges[station].recheck)
  }
}

// Every station always has a recheck that's due, and a backfill too unless those are all answered.
test "whichever history keeps failing, every station's rechecks go on, and so does its backfill" (
  gauges: Gauges,
  slots: u8,
  attempts: u8,
  seconds: u8,
) {
  listed = List.filled_by(gauges.size, index => Station {
    id: "s{index}",
    interval: 86_400,
    since: if gauges[index].backfill is :answers { 0 } else { -9000 * 86_400 },
  })

  limits = Limits {
    max_requests: Int(slots) % 4 + 1,
    budget: BucketLimit { n: 1, per: 1s * (Int(seconds) % 20 + 1), burst: Int(attempts) % 4 + 2 },
    recheck: rechecks.Policy { window: 24h * 999, period: 1s },
  }

  var scheduler = Scheduler.new(listed, limits, start), tasks = Tasks {}
  days = List.filled_by(200, age => Day(10 - age))  // Too many to all be put off by failures.
  for station in 0..listed.size { scheduler.note_saved(station, days, start) }

  var made = Map<(Size, Kind), List<MonotonicTime>>()
  while tasks.now < start + 10m {
    ended = tasks.advance(edit scheduler, (job, began) => {
      (station, kind, treatment) = classify(job, gauges)
      made.get_or_insert((station, kind), []).push(began)
      if treatment is :hangs { 5s } else { 1s }
    })

    job = ended else continue
    now = tasks.now
    (station, kind, treatment) = classify(job, gauges)
    is_failure = match treatment {
      :answers => false
      :refuses | :hangs => true
      :refuses_every_other => made[(station, kind)].size % 2 == 0
    }

    match job {
      :live(_) => scheduler.end_live(station, :answered(midnight, midnight, midnight), now)
      :backfill(_, check) => {
        answer: backlog.Outcome = if treatment is :answers { :finished } else { answered }
        scheduler.end_backfill(station, check, if is_failure { :failed } else { answer }, now)
      }
      :recheck(_, check) =>
        scheduler.end_recheck(station, check, if is_failure { :failed } else { :rechecked }, now)
    }
  }

  for station, gauge in gauges {
    for kind in [Kind.backfill, :recheck] {
      if kind is :backfill and gauge.backfill is :answers { continue }
      times = [start] + (made.get((station, kind)) else []) + [tasks.now]
      for index in 1..times.size { expect times[index] - times[index - 1] <= 2m }
    }
  }
}
