// gauges: keeps a local copy of river gauges' observations complete.
import cli
import error
import io
import ./archive { Archive }
import ./report
import ./stations { Station }
import ./utc

// Keeps a local copy of river gauges' observations complete.
data Options {
  stations: cli.File,            // a CSV file with the columns station, interval and since
  data: cli.File,                // the folder that holds the observations
  give_up_after: Length = 168h,  // give up an observation once the service has lacked it this long
  command: Command,
}

type Command =
  | gaps  // list the observations that are missing

type Length = Duration where it >= 1s, "has to be at least 1s"

Options is cli.Cli {
  stations as "--stations FILE", data as "--data FOLDER", command as "COMMAND"
}

fn read_stations(file: Path) -> List<Station> {
  text = io.read_text(file)
  stations.parse(text) catch e { fail error.other("{file}: {e}") }
}

// A station whose files can't be read is reported, and the others are still listed.
fn print_gaps(archive: Archive, listed: [Station], give_up_after: Length) -> u8 {
  now = utc.now()
  var exit_code: u8 = 0
  Console.print(report.header)
  for station in listed {
    found = report.find_gaps(archive, station, give_up_after.seconds(), now) catch e {
      exit_code = io.report(1, "gauges: {e}")
      continue
    }

    for gap in found { Console.print(report.row(station, gap)) }
  }

  exit_code
}

fn main() -> u8 {
  options = cli.read<Options>("gauges") catch e { return cli.report(e) }
  listed = read_stations(options.stations.path()) catch e { return io.report(2, "gauges: {e}") }
  archive = Archive { folder: options.data.path() }
  match options.command {
    :gaps => print_gaps(archive, listed, options.give_up_after)
  }
}
