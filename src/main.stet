// gauges: keeps a local copy of river gauges' observations complete.
import cli
import error
import io
import ./stations { Station }

// Checks a list of stations.
data Options {
  stations: cli.File,  // a CSV file with the columns station, interval and since
}

Options is cli.Cli { stations as "--stations FILE" }

fn read_stations(file: Path) -> List<Station> {
  text = io.read_text(file)
  stations.parse(text) catch e { fail error.other("{file}: {e}") }
}

fn main() -> u8 {
  options = cli.read<Options>("gauges") catch e { return cli.report(e) }
  _ = read_stations(options.stations.path()) catch e { return io.report(2, "gauges: {e}") }
  0
}
