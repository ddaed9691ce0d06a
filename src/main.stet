// gauges: keeps a local copy of river gauges' observations complete.
import cli
import client
import error
import io
import rate_limit
import settings
import sockets
import web
import ./archive { Archive }
import ./report
import ./scheduler
import ./service
import ./stations { Station }
import ./utc
import ./worker { Worker }

// There's no way round the claims on the archive's saves, or on the worker's requests.
claim never uses files except [files.read, Archive.lock, Archive.save]
claim never uses Archive.save except [Worker.poll, Worker.backfill]
claim never uses network except [service.Service.latest, service.Service.history]

// Each request has its own connection, so the client never repeats one that no budget has paid for.
claim before web.Http.send(_, route, _) { route.network?.reuse == :never }

// The worker has the limits that the command line gives.
claim before Worker.run(worker, _, limits) {
  any cli.read<Options> returned options {
    options.command is :run(run)
      and worker.archive.folder == options.data.path()
      and worker.patience == options.give_up_after.seconds()
      and worker.service.timeout() == run.timeout
      and limits.max_requests == run.max_requests
      and limits.budget == rate_limit.BucketLimit { n: 1, per: run.refill, burst: run.retry_budget }
  }
}

// Both commands cover every station in the list.
claim before Worker.run(_, listed, _) { read_stations returned listed }
claim before print_gaps(_, listed, _) { read_stations returned listed }

// `gaps` looks at the folder that the command line gives, with its patience.
claim before print_gaps(archive, _, give_up_after) {
  any cli.read<Options> returned options {
    archive.folder == options.data.path() and give_up_after == options.give_up_after
  }
}

// Keeps a local copy of river gauges' observations complete.
data Options {
  stations: cli.File,            // a CSV file with the columns station, interval and since
  data: cli.File,                // the folder that holds the observations
  give_up_after: Length = 168h,  // give up an observation once the service has lacked it this long
  command: Command,
}

type Command =
  | run(Run)  // poll the stations and fill their gaps, until stopped
  | gaps      // list the observations that are missing

data Run {
  url: cli.Setting,                          // the gauge service
  max_requests: scheduler.RequestCount = 4,  // have at most N requests in flight
  timeout: Length = 10s,                     // a request that takes longer has failed
  retry_budget: Allowance = 5,               // each station's allowance of failed attempts
  refill: RefillTime = 1m,                   // a station gets one attempt back in this time
}

type Length = Duration where it >= 1s, "has to be at least 1s"

// History never takes a station's last attempt, so it needs two. The upper limits are rate_limit's.
type Allowance = Int where 2 <= it <= 0x7fff_ffff
type RefillTime = Duration where 1s <= it <= 24h * 24, "has to be from 1s to 24d"

Options is cli.Cli {
  stations as "--stations FILE", data as "--data FOLDER", command as "COMMAND"
}

Run is cli.Cli { url as "--url URL" }

fn read_stations(file: Path) -> List<Station> {
  text = io.read_text(file)
  stations.parse(text) catch e { fail error.other("{file}: {e}") }
}

// A station whose files can't be read is reported, and the others are still listed.
fn print_gaps(archive: Archive, listed: [Station], give_up_after: Length) -> u8 {
  claim before report.find_gaps(from, _, patience, now) {
    from == archive and patience == give_up_after.seconds() and utc.now returned now
  }

  // Exit code 0 means that every station's files were read.
  claim (result == 0) == (report.find_gaps never failed)
  claim if result == 0 {
    every station in listed { report.find_gaps(station: station) returned _ }
  }

  // Each station's gaps are printed as they were found.
  claim after report.find_gaps(_, station, _, _) returned found {
    print_rows(station, found) called
  }

  claim before print_rows(station, found) { last report.find_gaps(_, station, _, _) returned found }

  now = utc.now()
  var exit_code: u8 = 0
  Console.print(report.header)
  for station in listed {
    found = report.find_gaps(archive, station, give_up_after.seconds(), now) catch e {
      exit_code = io.report(1, "gauges: {e}")
      continue
    }

    print_rows(station, found)
  }

  exit_code
}

fn print_rows(station: Station, found: [report.Gap]) {
  claim io.printed() == found.flat_map(gap => "{report.row(station, gap)}\n".bytes)

  for gap in found { Console.print(report.row(station, gap)) }
}

fn run_worker(archive: Archive, listed: [Station], give_up_after: Length, run: Run) -> u8 {
  url = settings.parse_url(run.url.setting())
    else return cli.report(cli.invalid("gauges", "--url has to be an http or https URL"))
  gauges = service.at(url, run.timeout) catch e { return io.report(2, "gauges: --url: {e}") }
  _lock = archive.lock() catch e { return io.report(1, "gauges: {e}") }

  worker = Worker { service: gauges, archive, patience: give_up_after.seconds() }
  budget = rate_limit.BucketLimit { n: 1, per: run.refill, burst: run.retry_budget }
  limits = scheduler.Limits { max_requests: run.max_requests, budget }

  // The worker logs each failure itself, with its station.
  with Http = client.new_pool(quiet: true) {
    _ = sockets.until_signal([:int, :term], 5s, () => worker.run(listed, limits))
  }

  0
}

fn main() -> u8 {
  options = cli.read<Options>("gauges") catch e { return cli.report(e) }
  listed = read_stations(options.stations.path()) catch e { return io.report(2, "gauges: {e}") }
  archive = Archive { folder: options.data.path() }
  match options.command {
    :run(run) => run_worker(archive, listed, options.give_up_after, run)
    :gaps => print_gaps(archive, listed, options.give_up_after)
  }
}
