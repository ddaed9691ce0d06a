// Carries out the scheduler's jobs, against the service and the archive.
import error
import system
import tasks
import ./archive { Archive }
import ./backlog
import ./missing
import ./rechecks
import ./records { Record }
import ./rests
import ./scheduler { Job, LiveOutcome, Scheduler }
import ./service { Service }
import ./stations { Station }
import ./utc { Day, Time }

// How many seconds a gauge's clock may be ahead of ours.
const max_clock_lead = 5 * 60

pub data Worker { service: Service, archive: Archive, patience: missing.Patience }

shared port Schedule = Scheduler {
  note_saved,
  start,
  idle_time,
  end_live,
  end_backfill,
  end_recheck,
}

// Runs until it's canceled. It can stop at any point, since all that lasts is in the archive.
pub fn Worker.run(self, listed: [Station], limits: scheduler.Limits) {
  claim before Scheduler.new(scheduled, allowed, _) { scheduled == listed and allowed == limits }

  // The only requests are for jobs that the scheduler has started.
  claim never uses network except [Worker.do_job]
  claim before Worker.do_job(_, stations, job) {
    stations == listed and Scheduler.start returned some(job)
  }

  job_started = tasks.Notify.new()
  with Schedule = Scheduler.new(listed, limits, Clock.monotonic()) {
    if limits.recheck is some(policy) { @note_saved_days(listed, policy) }

    // Each task has one request in flight at a time, and a station has at most two.
    tasks.each_index(
      min(limits.max_requests, 2 * listed.size),
      _ => while tasks.yield_now() {
        now = Clock.monotonic()
        if Schedule.start(now) is some(job) {
          // There may be another job, and some task has to be watching for the next that falls due.
          job_started.wake_one()
          @do_job(listed, job)
        } else {
          _ = job_started.wait(Schedule.idle_time(now))
        }
      },
    )
  }
}

// Makes the days that have a file due for a recheck. The backfill would come to most of them too,
// but not to those before a station's `since`.
fn Worker.note_saved_days(self, listed: [Station], policy: rechecks.Policy) {
  (now, began) = (utc.now(), Clock.monotonic())
  for index, station in listed {
    days = @archive.days(station.id) catch e {
      if is_stopping() { return }
      Log.line("{label(station)}: its days can't be listed: {e}")
      continue
    }

    Schedule.note_saved(index, days.filter(day => not policy.is_past(day, now)), began)
  }
}

fn Worker.do_job(self, listed: [Station], job: Job) {
  // A job makes at most one request, and is reported once, unless the worker is being stopped.
  claim Service.latest.calls.size + Service.history.calls.size <= 1
  claim Schedule.end_live.calls.size
      + Schedule.end_backfill.calls.size
      + Schedule.end_recheck.calls.size
    <= 1
  claim Schedule.end_live called
    or Schedule.end_backfill called
    or Schedule.end_recheck called
    or is_stopping returned true

  // The report is for this job, and says what really happened to this station.
  claim before Schedule.end_live(index, outcome, _) {
    job == :live(index)
      and if outcome is :failed(_) {
        Worker.poll failed _
      } else {
        any Worker.poll(_, station) returned found { station == listed[index] and found == outcome }
      }
  }

  claim before Schedule.end_backfill(index, check, outcome, _) {
    job == :backfill(index, check)
      and if outcome is :failed {
        Worker.backfill failed _
      } else {
        any Worker.backfill(_, station, checked) returned found {
          station == listed[index] and checked == check and found == outcome
        }
      }
  }

  claim before Schedule.end_recheck(index, check, outcome, _) {
    job == :recheck(index, check)
      and if outcome is :failed {
        Worker.recheck failed _
      } else {
        any Worker.recheck(_, station, checked) returned found {
          station == listed[index] and checked == check and found == outcome
        }
      }
  }

  match job {
    :live(index) => {
      began = Clock.monotonic()
      outcome = @poll(listed[index]) catch e {
        if is_stopping() { return }
        Log.line("{label(listed[index])}: the latest reading failed: {e}")
        :failed(Clock.monotonic() - began)
      }

      Schedule.end_live(index, outcome, Clock.monotonic())
    }
    :backfill(index, check) => {
      outcome = @backfill(listed[index], check) catch e {
        if is_stopping() { return }
        Log.line("{label(listed[index])} {utc.format_day(check.day)}: the backfill failed: {e}")
        :failed
      }

      Schedule.end_backfill(index, check, outcome, Clock.monotonic())
    }
    :recheck(index, check) => {
      outcome = @recheck(listed[index], check) catch e {
        if is_stopping() { return }
        Log.line("{label(listed[index])} {utc.format_day(check.day)}: the recheck failed: {e}")
        :failed
      }

      Schedule.end_recheck(index, check, outcome, Clock.monotonic())
    }
  }
}

// A claim can ask about this call, but not about one in `tasks`.
fn is_stopping() -> Bool { tasks.is_canceled() }

// Saves the station's latest reading, unless it's rejected for its level or its date.
fn Worker.poll(self, station: Station) -> LiveOutcome {
  claim if succeeds {
    any Service.latest(_, requested) returned answer {
      latest = answer.observations.first()
      requested == station.id and match result {
        :answered(saved, began, clock) => (utc.now() returned began)
          and (last utc.now() returned clock)
          and saved == latest?.time
          and if latest is some(reading) {
            any Archive.save(archive, id, _, observations, _, _) returned _ {
              archive == @archive and id == station.id and observations == [reading]
            }
          }
        :rejected(clock) => (last utc.now() returned clock)
          and (Archive.save never called)
          and match latest {
            some(reading) => reading.time > clock + 5 * 60
            none => not answer.skipped.is_empty()
          }
        :failed(_) => false
      }
    }
  }

  // Any reading, even one that can't be saved, has the station's gaps looked for.
  claim if succeeds and result is :answered(none, _, _) {
    any Service.latest returned answer { answer.observations.size + answer.skipped.size == 0 }
  }

  // A reading's date is never a failure, but one that's over 5 minutes ahead is never saved.
  claim if fails { Service.latest failed _ or Archive.save failed _ }
  claim before Archive.save(_, _, _, observations, _, now) {
    (last utc.now() returned now) and every reading in observations { reading.time <= now + 5 * 60 }
  }

  // A live request says nothing about which observations are missing.
  claim before Archive.save(_, _, _, _, missable, _) { missable.is_empty() }

  began = utc.now()
  answer = @service.latest(station.id)
  log_skipped(station, answer.skipped)
  now = utc.now()
  if not answer.skipped.is_empty() { return :rejected(now) }
  reading = answer.observations.first() else return :answered(none, began, now)

  // Accepting it would make a gap of every time up to it, and hide the real readings until then.
  if reading.time > now + max_clock_lead {
    Log.line(
      "{label(station)}: the latest reading is dated in the future, at {utc.format(reading.time)}"
    )
    return :rejected(now)
  }

  _ = @archive.save(station.id, utc.day_of(reading.time), [reading], [], now)
  :answered(reading.time, began, utc.now())
}

// Whether a visit that found this record has asked for each of the day's times that was due, and
// will come back in time for the others that are missing.
spec fn Worker.neglects_no_gap(
  self,
  outcome: backlog.Outcome,
  station: Station,
  check: backlog.Check,
  found: Record,
  now: Time,
) -> Bool {
  outcome is not :failed and every at: Time {
    if station.reports_at(at) and utc.day_of(at) == check.day {
      // An observation may be forgotten only if it was settled by the date of the station's newest
      // reading, whatever the clock says.
      may_forget = missing.is_settled(found, at, @patience, check.horizon.newest else station.since)
      comes_back = outcome is :check_again(_) | :answered(_)
      if check.horizon.newest is some(newest) and at <= newest {
        if check.resting.has(at) {
          may_forget or comes_back
        } else if missing.is_due(found, at, @patience, now) {
          was_requested(station, at)
        } else {
          // It comes back by the time that this is due.
          may_forget
            or outcome is :answered(_)
            or (outcome is :check_again(wait)
              and not missing.is_due(found, at, @patience, now + wait.seconds() - 1))
        }
      } else if check.horizon.rejected_at is some(rejected_at) and at <= rejected_at {
        // After the newest reading, an open time is asked for unless it has been already.
        (may_forget or comes_back)
          and (was_requested(station, at)
            or missing.is_settled(found, at, @patience, now)
            or (check.asked_to is some(time) and at <= time))
      }
    }
  }
}

spec fn was_requested(station: Station, at: Time) -> Bool {
  any Worker.fetch(_, gauge, _, first, last) returned _ { gauge == station and first <= at <= last }
}

// Reads one day's file, and makes at most one request for what it lacks.
fn Worker.backfill(self, station: Station, check: backlog.Check) -> backlog.Outcome {
  // It goes by what that day's file held, at a time that was read from the clock.
  claim if succeeds {
    any Archive.read(archive, id, day) returned found {
      archive == @archive
        and id == station.id
        and day == check.day
        and any utc.now() returned now { @neglects_no_gap(result, station, check, found, now) }
    }
  }

  claim if succeeds and result is :check_again(wait) { wait <= 6h }

  // A day is finished only on the word of its file, and never on that of a reply.
  claim if succeeds { (result is :answered(_)) == (Service.history called) }

  // It has just the one request, which a time that's resting never sets off.
  claim never uses network except [Worker.fetch]
  claim never uses Archive.save except [Worker.fetch]
  claim Service.history.calls.size <= 1
  claim before Worker.fetch(worker, gauge, checked, first, last) {
    (worker.archive, gauge, checked) == (@archive, station, check)
      and every at in [first, last] { not check.resting.has(at) or check.is_unasked(at) }
  }

  // Its answer is reported as it was, and no failure is hidden.
  claim if succeeds {
    (Worker.fetch never failed)
      and if result is :answered(answer) {
        any Worker.fetch returned fetched { fetched.answered == answer }
      }
  }

  record = @archive.read(station.id, check.day)
  slots = slots_up_to(station, check.day, check.horizon.end())
  match @need(check, record, slots, utc.now()) {
    // The next visit reads the file again, so only what's really there counts as filled.
    :ask(first, last) => {
      Fetched { answered, saved } = @fetch(station, check, first, last)
      @log_progress(station, station.slots(first, last), record, saved)
      :answered(answered)
    }
    :wait(seconds) => :check_again(1s * seconds)
    :nothing if @is_finished(station, check, record, slots) => :finished

    // A gap is resting, or is after the newest reading. Or it was given up after that, so perhaps
    // by a clock that's ahead. If that's put right, a later visit finds the gap open again.
    :nothing => :check_again(1s * missing.longest_wait)
  }
}

// Returns which of the day's slots to ask for now, or else how long to wait.
fn Worker.need(
  self,
  check: backlog.Check,
  record: Record,
  slots: [Time],
  now: Time,
) -> missing.Need {
  claim every at in slots {
    is_awake = check.horizon.reaches(at) and not check.resting.has(at)
    if (is_awake and missing.is_due(record, at, @patience, now))
        or (check.is_unasked(at) and not missing.is_settled(record, at, @patience, now)) {
      result is :ask(first, last) and first <= at <= last
    } else if is_awake and not missing.is_settled(record, at, @patience, now) {
      result is :ask(_, _)
        or (result is :wait(seconds)
          and not missing.is_due(record, at, @patience, now + seconds - 1))
    }
  }

  // Up to the newest reading, a time's misses say when it's due, unless it's resting.
  awake =
    slots.filter(slot => not check.horizon.is_after_newest(slot) and not check.resting.has(slot))

  // A later time gets no misses, so the backlog says whether it's due.
  unasked = slots.filter(
    slot => check.is_unasked(slot) and missing.state(record, slot, @patience, now) == :open
  )

  missing.need(record, awake, @patience, now).and_ask(unasked)
}

// Whether every slot is saved or given up. That goes by the date of the newest reading, so that a
// clock that's ahead can't have a day forgotten.
fn Worker.is_finished(
  self,
  station: Station,
  check: backlog.Check,
  record: Record,
  slots: [Time],
) -> Bool {
  claim result == every at in slots {
    missing.is_settled(record, at, @patience, check.horizon.newest else station.since)
  }

  trusted_date = check.horizon.newest else station.since
  slots.all(slot => missing.state(record, slot, @patience, trusted_date) != :open)
}

// What the service answered, and the day's record once that was saved.
data Fetched { answered: rests.Answered, saved: Record }

// Asks for the day's scheduled times from `first` to `last`, and saves the answer.
fn Worker.fetch(self, station: Station, check: backlog.Check, first: Time, last: Time) -> Fetched {
  proved require utc.day_of(first) == check.day and utc.day_of(last) == check.day
  proved require check.horizon.end() is some(limit) and last <= limit

  claim Service.history.calls.size == 1

  // The range goes on until just before the next scheduled time, within the day and as far as gaps
  // are looked for.
  claim before Service.history(_, id, from, to) {
    (id, from) == (station.id, first) and last <= to and every at: Time {
      if at > last {
        (at <= to)
          == (at < last + station.interval
            and utc.day_of(at) == check.day
            and check.horizon.end() is some(limit)
            and at <= limit)
      }
    }
  }

  // Misses are noted only beside the service's answer, for the station's times in the range that it
  // was asked for, up to the newest reading, and never for one that it garbled. They're dated by
  // the clock.
  claim before Archive.save(archive, id, day, observations, missable, now) {
    archive == @archive
      and id == station.id
      and day == check.day
      and last utc.now() returned now
      and any Service.history returned answer {
        answer.observations == observations and every at: Time {
          missable.has(at)
            == (can_miss(station, check, first, last, at) and not answer.garbled.has(at))
        }
      }
  }

  // Those that it garbled are reported instead, to be given a rest.
  claim if succeeds {
    (result.answered.first, result.answered.last) == (first, last)
      and any Service.history returned answer {
        every at: Time {
          result.answered.garbled.has(at)
            == (can_miss(station, check, first, last, at) and answer.garbled.has(at))
        }
      }
  }

  // A clock that's far behind can't backdate a miss, which would have it given up too soon.
  claim before Archive.save(_, _, _, _, _, now) {
    if check.horizon.newest is some(newest) { now >= newest - 5 * 60 }
  }

  // Every answer is saved, and no failure is hidden.
  claim if succeeds {
    Service.history never failed and after Service.history returned _ { Archive.save returned _ }
  }

  // A gauge may stamp its readings a little late.
  limit = check.horizon.end() else panic("a time is asked for only if gaps are looked for")
  until = min(last + station.interval - 1, min(utc.last_second(check.day), limit))
  answer = @service.history(station.id, first, until)
  log_skipped(station, answer.skipped)
  now = utc.now()
  if check.horizon.newest is some(newest) and newest > now + max_clock_lead {
    fail error.other("the clock is behind the newest reading, at {utc.format(newest)}")
  }

  // If the clock is what's wrong, a later time may not have come yet, so it gets no miss. Nor does
  // a time whose level is garbled, since the service has it.
  up_to_newest = station.slots(first, last).filter(slot => not check.horizon.is_after_newest(slot))
  (garbled, missable) = split(up_to_newest, answer.garbled)
  saved = @archive.save(station.id, check.day, answer.observations, missable, now)
  Fetched { answered: rests.Answered { first, last, garbled }, saved }
}

spec fn can_miss(
  station: Station,
  check: backlog.Check,
  first: Time,
  last: Time,
  at: Time,
) -> Bool {
  station.reports_at(at)
    and first <= at <= last
    and check.horizon.newest is some(newest)
    and at <= newest
}

fn slots_up_to(station: Station, day: Day, limit: Time?) -> List<Time> {
  claim every at: Time {
    result.has(at)
      == (station.reports_at(at) and utc.day_of(at) == day and limit is some(until) and at <= until)
  }

  if limit is some(until) { station.slots_on(day, until) } else { [] }
}

// Returns the slots that are among these times, and then the rest.
fn split(slots: [Time], times: [Time]) -> (List<Time>, List<Time>) {
  claim every at: Time { result.0.has(at) == (slots.has(at) and times.has(at)) }
  claim every at: Time { result.1.has(at) == (slots.has(at) and not times.has(at)) }

  among = Set.of(times)
  (slots.filter(slot => among.has(slot)), slots.filter(slot => not among.has(slot)))
}

fn Worker.log_progress(self, station: Station, slots: [Time], was: Record, saved: Record) {
  now = utc.now()
  open = slots.filter(slot => missing.state(was, slot, @patience, now) == :open)
  filled = open.count(slot => saved.level_at(slot) is not none)
  given_up = open.count(slot => missing.state(saved, slot, @patience, now) == :given_up)
  Log.line(
    "{label(station)} {utc.format_day(saved.day)}: {filled} filled, {open.size - filled - given_up} still missing, {given_up} given up"
  )
}

// Asks for one day again, and saves what's new or has changed.
fn Worker.recheck(self, station: Station, check: rechecks.Check) -> rechecks.Outcome {
  // A day is left out only if the clock puts it outside the window, or its file has no level.
  claim if succeeds {
    any utc.now() returned now {
      match check.policy.wait_for_window(check.day, now) {
        some(wait) => result == :outside_window(wait)
        none => any Archive.read(archive, id, day) returned found {
          (archive, id, day) == (@archive, station.id, check.day)
            and result == if found.has_level() { :rechecked } else { :no_level }
        }
      }
    }
  }

  // Otherwise there's one request, for the whole day as far as gaps are looked for.
  claim Service.history.calls.size <= 1
  claim if succeeds { (result is :rechecked) == (Service.history called) }
  claim before Service.history(_, id, first, last) {
    (id, first, last) == (station.id, check.day * 86_400, check.until)
  }

  // The reply's new levels are saved first, with no misses, and then its corrections to those.
  claim before Archive.save(archive, id, day, observations, missable, _) {
    (archive, id, day) == (@archive, station.id, check.day)
      and missable.is_empty()
      and any Service.history returned answer { answer.observations == observations }
  }

  claim before Archive.correct(archive, id, record, reply, now) {
    (archive, id, record.day) == (@archive, station.id, check.day)
      and (last Archive.save returned saved and identical(saved, record))
      and (any Service.history returned answer { answer.observations == reply })
      and last utc.now() returned now
  }

  // No failure is hidden.
  claim if succeeds and result is :rechecked { Archive.correct returned _ }

  if check.policy.wait_for_window(check.day, utc.now()) is some(wait) {
    return :outside_window(wait)
  }

  if not @archive.read(station.id, check.day).has_level() { return :no_level }

  // If they're damaged, the service isn't troubled for a reply that couldn't be saved.
  _ = @archive.read_corrections(station.id, check.day)

  answer = @service.history(station.id, utc.first_second(check.day), check.until)
  log_skipped(station, answer.skipped)
  now = utc.now()
  saved = @archive.save(station.id, check.day, answer.observations, [], now)
  corrected = @archive.correct(station.id, saved, answer.observations, now)
  if corrected > 0 {
    Log.line("{label(station)} {utc.format_day(check.day)}: {corrected} corrected")
  }

  :rechecked
}

// Logs one line if a reply had bad levels at these times.
fn log_skipped(station: Station, skipped: [Time]) {
  earliest = skipped.min() else return
  Log.line(
    "{label(station)}: {skipped.size} skipped for a bad level, the earliest at {utc.format(earliest)}"
  )
}

// An id has only plain characters, so it needs no quotes in the log.
fn label(station: Station) -> LogLine { system.unquoted_line(station.id) }
