// Carries out the scheduler's jobs, against the service and the archive.
import error
import system
import tasks
import ./archive { Archive }
import ./backlog
import ./gaps
import ./records { Record }
import ./scheduler { Job, Scheduler }
import ./service { Service }
import ./stations { Station }
import ./utc { Day, Time }

pub data Worker { service: Service, archive: Archive, patience: gaps.Patience }

shared port Schedule = Scheduler { start, idle_time, end_live, end_history }

// Runs until it's canceled. It can stop at any point, since all that lasts is in the archive.
pub fn Worker.run(self, listed: [Station], limits: scheduler.Limits) {
  claim before Scheduler.new(scheduled, allowed, _) { scheduled == listed and allowed == limits }

  // The only requests are for jobs that the scheduler has started.
  claim never uses network except [Worker.do_job]
  claim before Worker.do_job(_, stations, job) {
    stations == listed and Scheduler.start returned some(job)
  }

  job_started = tasks.Notify.new()
  with Schedule = Scheduler.new(listed, limits, Clock.monotonic()) {
    // Each task has one request in flight at a time, and a station has at most two.
    tasks.each_index(
      min(limits.max_requests, 2 * listed.size),
      _ => while tasks.yield_now() {
        now = Clock.monotonic()
        if Schedule.start(now) is some(job) {
          // There may be another job, and some task has to be watching for the next that falls due.
          job_started.wake_one()
          @do_job(listed, job)
        } else {
          _ = job_started.wait(Schedule.idle_time(now))
        }
      },
    )
  }
}

fn Worker.do_job(self, listed: [Station], job: Job) {
  // A job makes at most one request, and is reported once, unless the worker is being stopped.
  claim Service.latest.calls.size + Service.history.calls.size <= 1
  claim Schedule.end_live.calls.size + Schedule.end_history.calls.size <= 1
  claim Schedule.end_live called or Schedule.end_history called or is_stopping returned true

  // The report is for this job, and says what really happened to this station.
  claim before Schedule.end_live(index, outcome, _) {
    job == :live(index) and match outcome {
      :answered(saved, asked, clock) => (utc.now() returned asked)
        and (last utc.now() returned clock)
        and any Worker.poll(_, station) returned time { station == listed[index] and time == saved }
      :failed(_) => Worker.poll failed _
    }
  }

  claim before Schedule.end_history(index, check, outcome, _) {
    job == :history(index, check)
      and if outcome is :failed {
        Worker.backfill failed _
      } else {
        any Worker.backfill(_, station, checked) returned found {
          station == listed[index] and checked == check and found == outcome
        }
      }
  }

  match job {
    :live(index) => {
      (began, asked) = (Clock.monotonic(), utc.now())
      outcome = scheduler.LiveOutcome.answered(@poll(listed[index]), asked, utc.now()) catch e {
        if is_stopping() { return }
        Log.line("{label(listed[index])}: the latest reading failed: {e}")
        :failed(Clock.monotonic() - began)
      }

      Schedule.end_live(index, outcome, Clock.monotonic())
    }
    :history(index, check) => {
      outcome = @backfill(listed[index], check) catch e {
        if is_stopping() { return }
        Log.line("{label(listed[index])} {utc.format_day(check.day)}: the backfill failed: {e}")
        :failed
      }

      Schedule.end_history(index, check, outcome, Clock.monotonic())
    }
  }
}

// A claim can ask about this call, but not about one in `tasks`.
fn is_stopping() -> Bool { tasks.is_canceled() }

// Saves the station's latest reading, and returns its time.
fn Worker.poll(self, station: Station) -> Time? {
  claim if succeeds {
    any Service.latest(_, requested) returned latest {
      requested == station.id
        and result == latest?.time
        and if latest is some(reading) {
          any Archive.save(archive, id, _, observations, _, _) returned _ {
            archive == @archive and id == station.id and observations == [reading]
          }
        }
    }
  }

  // A live request says nothing about which observations are missing.
  claim before Archive.save(_, _, _, _, asked, _) { asked.is_empty() }

  reading = try @service.latest(station.id)
  _ = @archive.save(station.id, utc.day_of(reading.time), [reading], [], utc.now())
  reading.time
}

// Whether a visit that found this record has done what it needed. An observation may be forgotten
// only if it was settled by the date of the station's newest reading, whatever the clock says.
spec fn Worker.is_right(
  self,
  outcome: backlog.Outcome,
  station: Station,
  check: backlog.Check,
  found: Record,
  now: Time,
) -> Bool {
  outcome is not :failed and every at: Time {
    if station.reports_at(at) and utc.day_of(at) == check.day and at <= check.newest {
      if gaps.is_due(found, at, @patience, now) {
        any Service.history(_, id, first, last) returned _ {
          id == station.id and first <= at <= last
        }
      } else {
        gaps.is_settled(found, at, @patience, check.newest)
          or (outcome is :check_again(wait)
            and (wait == 0s or not gaps.is_due(found, at, @patience, now + wait.seconds() - 1)))
      }
    }
  }
}

// Reads one day's file, and makes at most one request for what it lacks.
fn Worker.backfill(self, station: Station, check: backlog.Check) -> backlog.Outcome {
  // The outcome is right for what that day's file held, at a time that was read from the clock.
  claim if succeeds {
    any Archive.read(archive, id, day) returned found {
      archive == @archive
        and id == station.id
        and day == check.day
        and any utc.now() returned now { @is_right(result, station, check, found, now) }
    }
  }

  claim if succeeds and result is :check_again(wait) { wait <= 6h }

  // A day is finished only on the word of its file, and never on that of a reply.
  claim if succeeds { (result == :check_again(0s)) == (Service.history called) }

  // Misses are noted only beside the service's answer, for the station's times in the range that it
  // was asked for, and are dated by the clock.
  claim before Archive.save(archive, id, day, observations, asked, now) {
    archive == @archive
      and id == station.id
      and day == check.day
      and last utc.now() returned now
      and any Service.history(_, requested, first, last) returned answer {
        requested == id and answer == observations and every at: Time {
          asked.has(at) == (station.reports_at(at) and first <= at <= last)
        }
      }
  }

  // A clock that's far behind can't backdate a miss, which would have it given up too soon.
  claim before Archive.save(_, _, _, _, _, now) { now >= check.newest - 5 * 60 }

  // Every answer is saved, and no failure is hidden.
  claim if succeeds {
    Service.history never failed and after Service.history returned _ { Archive.save returned _ }
  }

  claim Service.history.calls.size <= 1

  record = @archive.read(station.id, check.day)
  slots = station.slots_on(check.day, check.newest)
  match gaps.need(record, slots, @patience, utc.now()) {
    :nothing if gaps.need(record, slots, @patience, check.newest) is :nothing => :finished

    // A gap was given up after the newest reading, so perhaps by a clock that's ahead. If that's
    // put right, a later visit finds the gap open again.
    :nothing => :check_again(1s * gaps.longest_wait)
    :wait(seconds) => :check_again(1s * seconds)
    :ask(first, last) => {
      observations = @service.history(station.id, first, last)
      now = utc.now()
      if check.newest > now + service.max_clock_lead {
        fail error.other("the clock is behind the newest reading, at {utc.format(check.newest)}")
      }

      asked = station.slots(first, last)
      saved = @archive.save(station.id, check.day, observations, asked, now)
      @log_progress(station, asked, record, saved)

      // The next visit reads the file again, so only what's really there counts as filled.
      :check_again(0s)
    }
  }
}

fn Worker.log_progress(self, station: Station, asked: [Time], was: Record, saved: Record) {
  now = utc.now()
  open = asked.filter(slot => gaps.state(was, slot, @patience, now) == :open)
  filled = open.count(slot => saved.level_at(slot) is not none)
  given_up = open.count(slot => gaps.state(saved, slot, @patience, now) == :given_up)
  Log.line(
    "{label(station)} {utc.format_day(saved.day)}: {filled} filled, {open.size - filled - given_up} still missing, {given_up} given up"
  )
}

// An id has only plain characters, so it needs no quotes in the log.
fn label(station: Station) -> LogLine { system.unquoted_line(station.id) }
