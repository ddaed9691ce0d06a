// gauges: keeps a local copy of river gauges' observations complete.
import cli
import client
import error
import io
import rate_limit
import settings
import sockets
import web
import ./archive { Archive }
import ./gaps
import ./rechecks
import ./scheduler
import ./series
import ./service
import ./stations { Station }
import ./utc { Time }
import ./worker { Worker }

// There's no way round the claims on the archive's saves, or on the worker's requests.
claim never uses files except [files.read, Archive.lock, Archive.save, Archive.correct]
claim never uses Archive.save except [Worker.poll, Worker.backfill, Worker.recheck]
claim never uses Archive.correct except [Worker.recheck]
claim never uses Archive.read_corrections except [Worker.recheck, print_series]
claim never uses network except [service.Service.latest, service.Service.history]

// Each request has its own connection, so the client never repeats one that no budget has paid for.
claim before web.Http.send(_, route, _) { route.network?.reuse == :never }

// The worker has the limits that the command line gives.
claim before Worker.run(worker, _, limits) {
  any cli.read<Options> returned options {
    options.command is :run(run)
      and worker.archive.folder == options.data.path()
      and worker.patience == options.give_up_after.seconds()
      and worker.service.timeout() == run.timeout
      and limits.max_requests == run.max_requests
      and limits.budget == rate_limit.BucketLimit { n: 1, per: run.refill, burst: run.retry_budget }
      and limits.recheck?.window == run.recheck
      and if limits.recheck is some(policy) { policy.period == run.recheck_every }
  }
}

// `run` and `gaps` cover every station in the list.
claim before Worker.run(_, listed, _) { read_stations returned listed }
claim before print_gaps(_, listed, _) { read_stations returned listed }

// `gaps` looks at the folder that the command line gives, with its patience.
claim before print_gaps(archive, _, give_up_after) {
  any cli.read<Options> returned options {
    archive.folder == options.data.path() and give_up_after == options.give_up_after
  }
}

// So does `series`, for the station and the range that were asked for.
claim before print_series(archive, station, from, to, give_up_after) {
  any cli.read<Options> returned options {
    options.command is :series(query)
      and archive.folder == options.data.path()
      and give_up_after == options.give_up_after
      and station.id == query.id
      and (any read_stations returned listed { listed.has(station) })
      and (if query.from is some(text) { utc.parse(text) == from } else { from == station.since })
      and (if query.to is some(text) {
        to is not none and utc.parse(text) == to
      } else {
        to is none
      })
  }
}

// A missing file is taken for an empty day, so no report is made unless the folder is there.
claim never uses Archive.read except [Worker.run, print_gaps, print_series]
claim before print_gaps(archive, _, _) { was_found(archive) }
claim before print_series(archive, _, _, _, _) { was_found(archive) }

spec fn was_found(archive: Archive) -> Bool {
  any io.stat(path) returned some(found) { path == archive.folder and found.kind is :folder }
}

// Keeps a local copy of river gauges' observations complete.
data Options {
  stations: cli.File,            // a CSV file with the columns station, interval and since
  data: cli.File,                // the folder that holds the observations
  give_up_after: Length = 168h,  // give up an observation once the service has lacked it this long
  command: Command,
}

type Command =
  | run(Run)        // poll the stations and fill their gaps, until stopped
  | gaps            // list the observations that are missing
  | series(Series)  // print a station's levels, with their corrections

data Run {
  url: cli.Setting,  // the gauge service
  max_requests: scheduler.RequestCount = 4,  // have at most N requests in flight
  timeout: Length = 10s,  // a request that takes longer has failed
  retry_budget: Allowance = 5,  // each station's allowance of failed attempts
  refill: RefillTime = 1m,  // a station gets one attempt back in this time
  recheck: Length?,  // ask again for the days of this last stretch of time, to get corrections
  recheck_every: Length = 24h,  // how often each of those days is asked for
}

data Series {
  id: Text,         // the station
  from: TimeText?,  // the first time, or else the station's since
  to: TimeText?,    // the last time, or else the present
}

type TimeText = Text
  where utc.parse(it) is not none, "has to be a time in whole seconds, such as 2027-01-01T00:00:00Z"

type Length = Duration where it >= 1s, "has to be at least 1s"

// History never takes a station's last attempt, so it needs two. The upper limits are rate_limit's.
type Allowance = Int where 2 <= it <= 0x7fff_ffff
type RefillTime = Duration where 1s <= it <= 24h * 24, "has to be from 1s to 24d"

Options is cli.Cli {
  stations as "--stations FILE", data as "--data FOLDER", command as "COMMAND"
}

Run is cli.Cli { url as "--url URL" }
Series is cli.Cli { id as "--id ID", from as "--from TIME", to as "--to TIME" }

fn read_stations(file: Path) -> List<Station> {
  text = io.read_text(file)
  stations.parse(text) catch e { fail error.other("{file}: {e}") }
}

// A station whose files can't be read is reported, and the others are still listed.
fn print_gaps(archive: Archive, listed: [Station], give_up_after: Length) -> u8 {
  claim before gaps.find_gaps(from, _, patience, now) {
    from == archive and patience == give_up_after.seconds() and utc.now returned now
  }

  // Exit code 0 means that every station's files were read.
  claim (result == 0) == (gaps.find_gaps never failed)
  claim if result == 0 {
    every station in listed { gaps.find_gaps(station: station) returned _ }
  }

  // Each station's gaps are printed as they were found.
  claim after gaps.find_gaps(_, station, _, _) returned found { print_rows(station, found) called }

  claim before print_rows(station, found) { last gaps.find_gaps(_, station, _, _) returned found }

  now = utc.now()
  var exit_code: u8 = 0
  Console.print(gaps.header)
  for station in listed {
    found = gaps.find_gaps(archive, station, give_up_after.seconds(), now) catch e {
      exit_code = io.report(1, "gauges: {e}")
      continue
    }

    print_rows(station, found)
  }

  exit_code
}

fn print_rows(station: Station, found: [gaps.Gap]) {
  claim io.printed() == found.flat_map(gap => "{gaps.row(station, gap)}\n".bytes)

  for gap in found { Console.print(gaps.row(station, gap)) }
}

fn run_series(archive: Archive, listed: [Station], give_up_after: Length, query: Series) -> u8 {
  station = listed.first_where(station => station.id == query.id)
    else return io.report(2, "gauges: {query.id} isn't in the list of stations")
  (from, to) = (query.from.map(text => time_of(text)), query.to.map(text => time_of(text)))
  if from is some(first) and to is some(last) and first > last {
    return cli.report(cli.invalid("gauges", "--from is after --to"))
  }

  archive.check_exists() catch e { return io.report(1, "gauges: {e}") }
  print_series(archive, station, from else station.since, to, give_up_after) catch e {
    return io.report(1, "gauges: {e}")
  }

  0
}

fn time_of(text: TimeText) -> Time { utc.parse(text) else panic("its type has checked it") }

// Prints a day at a time, and stops before one whose files can't be read.
fn print_series(archive: Archive, station: Station, from: Time, to: Time?, give_up_after: Length) {
  // A day's rows come from its own two files, and from the range up to the present.
  claim before series.rows(gauge, record, made, first, last, patience, now) {
    gauge == station
      and (first, last, patience) == (from, min(to else now, now), give_up_after.seconds())
      and (utc.now returned now)
      and (last Archive.read(archive, station.id, record.day) returned found
        and identical(found, record))
      and last Archive.read_corrections(archive, station.id, record.day) returned made
  }

  // The days go in order, each once, and only those in the range are read.
  claim before Archive.read(_, _, day) {
    day == utc.day_of(from) + Archive.read.calls.size and any utc.now() returned now {
      from <= min(to else now, now) and day <= utc.day_of(min(to else now, now))
    }
  }

  // No day is left out unless a file can't be read, and each is printed as it was found.
  claim fails == (Archive.read failed _ or Archive.read_corrections failed _)
  claim if succeeds {
    any utc.now() returned now {
      until = min(to else now, now)
      from > until or print_day.calls.size == utc.day_of(until) - utc.day_of(from) + 1
    }
  }

  claim before print_day(rows) {
    (last series.rows returned rows) and series.rows.calls.size == print_day.calls.size + 1
  }

  now = utc.now()
  until = min(to else now, now)
  Console.print(series.header)
  if from > until { return }

  for day in utc.day_of(from)..utc.day_of(until) + 1 {
    invariant print_day.calls.size == series.rows.calls.size == day - utc.day_of(from)

    record = archive.read(station.id, day)
    made = archive.read_corrections(station.id, day)
    print_day(series.rows(station, record, made, from, until, give_up_after.seconds(), now))
  }
}

fn print_day(rows: [series.Row]) {
  claim io.printed() == rows.flat_map(row => "{row.to_csv()}\n".bytes)

  for row in rows { Console.print(row.to_csv()) }
}

fn run_worker(archive: Archive, listed: [Station], give_up_after: Length, run: Run) -> u8 {
  url = settings.parse_url(run.url.setting())
    else return cli.report(cli.invalid("gauges", "--url has to be an http or https URL"))
  gauges = service.at(url, run.timeout) catch e { return io.report(2, "gauges: --url: {e}") }
  _lock = archive.lock() catch e { return io.report(1, "gauges: {e}") }

  worker = Worker { service: gauges, archive, patience: give_up_after.seconds() }
  budget = rate_limit.BucketLimit { n: 1, per: run.refill, burst: run.retry_budget }
  recheck = run.recheck.map(window => rechecks.Policy { window, period: run.recheck_every })
  limits = scheduler.Limits { max_requests: run.max_requests, budget, recheck }

  // The worker logs each failure itself, with its station.
  with Http = client.new_pool(quiet: true) {
    _ = sockets.until_signal([:int, :term], 5s, () => worker.run(listed, limits))
  }

  0
}

fn main() -> u8 {
  options = cli.read<Options>("gauges") catch e { return cli.report(e) }
  listed = read_stations(options.stations.path()) catch e { return io.report(2, "gauges: {e}") }
  archive = Archive { folder: options.data.path() }
  match options.command {
    :run(run) => run_worker(archive, listed, options.give_up_after, run)
    :gaps => {
      archive.check_exists() catch e { return io.report(1, "gauges: {e}") }
      print_gaps(archive, listed, options.give_up_after)
    }
    :series(query) => run_series(archive, listed, options.give_up_after, query)
  }
}
