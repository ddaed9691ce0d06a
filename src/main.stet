// gauges: keeps a local copy of river gauges' observations complete.
import cli
import client
import error
import io
import rate_limit
import settings
import sockets
import web
import ./archive { Archive }
import ./gaps
import ./missing { Patience }
import ./rechecks
import ./scheduler
import ./series
import ./service
import ./stations { Station }
import ./utc { Time }
import ./worker { Worker }

// There's no way round the claims on the archive's saves, or on the worker's requests.
claim never uses files except [files.read, Archive.lock, Archive.save, Archive.correct]
claim never uses Archive.save except [Worker.poll, Worker.backfill, Worker.recheck]
claim never uses Archive.correct except [Worker.recheck]
claim never uses Archive.read_corrections except [Worker.recheck, series.print]
claim never uses network except [service.Service.latest, service.Service.history]

// Each request has its own connection, so the client never repeats one that no budget has paid for.
claim before web.Http.send(_, route, _) { route.network?.reuse == :never }

// The worker has the limits that the command line gives.
claim before Worker.run(worker, _, limits) {
  any cli.read<Options> returned options {
    options.command is :run(run)
      and worker.archive.folder == options.data.path()
      and worker.patience == options.give_up_after.seconds()
      and worker.service.timeout() == run.timeout
      and limits.max_requests == run.max_requests
      and limits.budget == rate_limit.BucketLimit { n: 1, per: run.refill, burst: run.retry_budget }
      and limits.recheck?.window == run.recheck
      and if limits.recheck is some(policy) { policy.period == run.recheck_every }
  }
}

// `run` and `gaps` cover every station in the list.
claim before Worker.run(_, listed, _) { read_stations returned listed }
claim before gaps.print(_, listed, _) { read_stations returned listed }

// `gaps` looks at the folder that the command line gives, with its patience.
claim before gaps.print(archive, _, patience) {
  any cli.read<Options> returned options {
    archive.folder == options.data.path() and patience == options.give_up_after.seconds()
  }
}

// So does `series`, for the station and the range that were asked for.
claim before series.print(archive, station, from, to, patience) {
  any cli.read<Options> returned options {
    options.command is :series(query)
      and archive.folder == options.data.path()
      and patience == options.give_up_after.seconds()
      and station.id == query.id
      and (any read_stations returned listed { listed.has(station) })
      and (if query.from is some(text) { utc.parse(text) == from } else { from == station.since })
      and (if query.to is some(text) {
        to is not none and utc.parse(text) == to
      } else {
        to is none
      })
  }
}

// A missing file is taken for an empty day. So only the worker, which makes the folder, and the two
// reports, which claim to have found it, read one.
claim never uses Archive.read except [Worker.run, gaps.print, series.print]

// Keeps a local copy of river gauges' observations complete.
data Options {
  stations: cli.File,            // a CSV file with the columns station, interval and since
  data: cli.File,                // the folder that holds the observations
  give_up_after: Length = 168h,  // give up an observation once the service has lacked it this long
  command: Command,
}

type Command =
  | run(Run)        // poll the stations and fill their gaps, until stopped
  | gaps            // list the observations that are missing
  | series(Series)  // print a station's levels, with their corrections

data Run {
  url: cli.Setting,  // the gauge service
  max_requests: scheduler.RequestCount = 4,  // have at most N requests in flight
  timeout: Length = 10s,  // a request that takes longer has failed
  retry_budget: Allowance = 5,  // each station's allowance of failed attempts
  refill: RefillTime = 1m,  // a station gets one attempt back in this time
  recheck: Length?,  // ask again for the days of this last stretch of time, to get corrections
  recheck_every: Length = 24h,  // how often each of those days is asked for
}

data Series {
  id: Text,         // the station
  from: TimeText?,  // the first time, or else the station's since
  to: TimeText?,    // the last time, or else the present
}

type TimeText = Text
  where utc.parse(it) is not none, "has to be a time in whole seconds, such as 2027-01-01T00:00:00Z"

type Length = Duration where it >= 1s, "has to be at least 1s"

// History never takes a station's last attempt, so it needs two. The upper limits are rate_limit's.
type Allowance = Int where 2 <= it <= 0x7fff_ffff
type RefillTime = Duration where 1s <= it <= 24h * 24, "has to be from 1s to 24d"

Options is cli.Cli {
  stations as "--stations FILE", data as "--data FOLDER", command as "COMMAND"
}

Run is cli.Cli { url as "--url URL" }
Series is cli.Cli { id as "--id ID", from as "--from TIME", to as "--to TIME" }

fn read_stations(file: Path) -> List<Station> {
  text = io.read_text(file)
  stations.parse(text) catch e { fail error.other("{file}: {e}") }
}

fn run_series(archive: Archive, listed: [Station], patience: Patience, query: Series) -> u8 {
  station = listed.first_where(station => station.id == query.id)
    else return io.report(2, "gauges: {query.id} isn't in the list of stations")
  (from, to) = (query.from.map(text => time_of(text)), query.to.map(text => time_of(text)))
  if from is some(first) and to is some(last) and first > last {
    return cli.report(cli.invalid("gauges", "--from is after --to"))
  }

  series.print(archive, station, from else station.since, to, patience)
  0
}

fn time_of(text: TimeText) -> Time { utc.parse(text) else panic("its type has checked it") }

fn run_worker(archive: Archive, listed: [Station], patience: Patience, run: Run) -> u8 {
  url = settings.parse_url(run.url.setting())
    else return cli.report(cli.invalid("gauges", "--url has to be an http or https URL"))
  gauges = service.at(url, run.timeout) catch e { return io.report(2, "gauges: --url: {e}") }
  _lock = archive.lock()

  worker = Worker { service: gauges, archive, patience }
  budget = rate_limit.BucketLimit { n: 1, per: run.refill, burst: run.retry_budget }
  recheck = run.recheck.map(window => rechecks.Policy { window, period: run.recheck_every })
  limits = scheduler.Limits { max_requests: run.max_requests, budget, recheck }

  // The worker logs each failure itself, with its station.
  with Http = client.new_pool(quiet: true) {
    _ = sockets.until_signal([:int, :term], 5s, () => worker.run(listed, limits))
  }

  0
}

fn main() -> u8 {
  options = cli.read<Options>("gauges") catch e { return cli.report(e) }
  listed = read_stations(options.stations.path()) catch e { return io.report(2, "gauges: {e}") }
  archive = Archive { folder: options.data.path() }
  patience = options.give_up_after.seconds()
  {
    match options.command {
      :run(run) => run_worker(archive, listed, patience, run)
      :gaps => gaps.print(archive, listed, patience)
      :series(query) => run_series(archive, listed, patience, query)
    }
  } catch e {
    io.report(1, "gauges: {e}")
  }
}
