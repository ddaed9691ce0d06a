// Carries out the scheduler's jobs, against the service and the archive.
import system
import tasks
import ./archive { Archive }
import ./backlog
import ./gaps
import ./records { Record }
import ./scheduler { Job, Scheduler }
import ./service { Service }
import ./stations { Station }
import ./utc { Day, Time }

pub data Worker { service: Service, archive: Archive, patience: gaps.Patience }

shared port Schedule = Scheduler { start, idle_time, end_live, end_history }

// Runs until it's canceled. It can stop at any point, since all that lasts is in the archive.
pub fn Worker.run(self, listed: [Station], limits: scheduler.Limits) {
  job_started = tasks.Notify.new()
  with Schedule = Scheduler.new(listed, limits, Clock.monotonic()) {
    // Each task has one request in flight at a time, and a station has at most two.
    tasks.each_index(
      min(limits.max_requests, 2 * listed.size),
      _ => while tasks.yield_now() {
        now = Clock.monotonic()
        if Schedule.start(now) is some(job) {
          // There may be another job, and some task has to be watching for the next that falls due.
          job_started.wake_one()
          @do_job(listed, job)
        } else {
          _ = job_started.wait(Schedule.idle_time(now))
        }
      },
    )
  }
}

fn Worker.do_job(self, listed: [Station], job: Job) {
  match job {
    :live(index) => {
      began = Clock.monotonic()
      outcome = scheduler.LiveOutcome.answered(@poll(listed[index]), utc.now()) catch e {
        if tasks.is_canceled() { return }
        Log.line("{label(listed[index])}: the latest reading failed: {e}")
        :failed(Clock.monotonic() - began)
      }

      Schedule.end_live(index, outcome, Clock.monotonic())
    }
    :history(index, check) => {
      outcome = @backfill(listed[index], check) catch e {
        if tasks.is_canceled() { return }
        Log.line("{label(listed[index])} {utc.format_day(check.day)}: the backfill failed: {e}")
        :failed
      }

      Schedule.end_history(index, check, outcome, Clock.monotonic())
    }
  }
}

// Saves the station's latest reading, and returns its time.
fn Worker.poll(self, station: Station) -> Time? {
  claim if succeeds and result is some(time) {
    any Archive.save(_, id, _, observations, _, _) returned _ {
      id == station.id and observations.any(observation => observation.time == time)
    }
  }

  // A live request says nothing about which observations are missing.
  claim before Archive.save(_, _, _, _, asked, _) { asked.is_empty() }

  reading = try @service.latest(station.id)
  _ = @archive.save(station.id, utc.day_of(reading.time), [reading], [], utc.now())
  reading.time
}

// Reads one day's file, and makes at most one request for what it lacks.
fn Worker.backfill(self, station: Station, check: backlog.Check) -> backlog.Outcome {
  // A day is finished only on the word of its file, and never on that of a reply.
  claim if succeeds and result is :finished {
    Service.history never called
      and any Archive.read(_, id, day) returned found {
        id == station.id and day == check.day and any gaps.need(judged, _, _, _) returned need {
          need is :nothing and identical(judged, found)
        }
      }
  }

  // Misses are noted only beside the service's answer, and only for times that it was asked for.
  claim before Archive.save(_, id, _, observations, asked, _) {
    any Service.history(_, requested, first, last) returned answer {
      requested == id and answer == observations and asked.all(at => first <= at <= last)
    }
  }

  claim Service.history.calls.size <= 1

  record = @archive.read(station.id, check.day)
  match gaps.need(record, station.slots_on(check.day, check.newest), @patience, utc.now()) {
    :nothing => :finished
    :wait(seconds) => :check_again(1s * seconds)
    :ask(first, last) => {
      observations = @service.history(station.id, first, last)
      asked = station.slots(first, last)
      saved = @archive.save(station.id, check.day, observations, asked, utc.now())
      @log_progress(station, asked, record, saved)

      // The next visit reads the file again, so only what's really there counts as filled.
      :check_again(0s)
    }
  }
}

fn Worker.log_progress(self, station: Station, asked: [Time], was: Record, saved: Record) {
  now = utc.now()
  open = asked.filter(slot => gaps.state(was, slot, @patience, now) == :open)
  filled = open.count(slot => saved.level_at(slot) is not none)
  given_up = open.count(slot => gaps.state(saved, slot, @patience, now) == :given_up)
  Log.line(
    "{label(station)} {utc.format_day(saved.day)}: {filled} filled, {open.size - filled - given_up} still missing, {given_up} given up"
  )
}

// An id has only plain characters, so it needs no quotes in the log.
fn label(station: Station) -> LogLine { system.unquoted_line(station.id) }
