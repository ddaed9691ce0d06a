// Helpers for the tests that run the real main on a simulated machine. Each test begins on
// 2027-03-01 at 09:00 UTC.
import server/scenarios { CommandResult, run_command }
import ./main

// The first lines of a day's two files.
pub const day_header = "time,level_m,first_missed,last_missed\n"
pub const corrections_header = "time,level_m,fetched\n"

// Runs a scene on a machine whose list of stations has these rows.
pub fn with_stations(rows: Str, scene: fn()) {
  list = "station,interval,since\n{rows}"
  scenarios.run(main.main, autostart: false, files: [("stations.csv", list)], scene)
}

pub fn run_gaps(options: Str = "") -> CommandResult {
  run_command("gaps --stations stations.csv --data data {options}")
}

pub fn run_series(options: Str) -> CommandResult {
  run_command("series --stations stations.csv --data data {options}")
}

pub fn listed_gaps(options: Str = "") -> List<Text> { rows_of(run_gaps(options)) }

// Returns the series of the station avon.
pub fn series_rows(options: Str = "") -> List<Text> { rows_of(run_series("--id avon {options}")) }

fn rows_of(ended: CommandResult) -> List<Text> { ended.stdout.lines()[1..].map(line => copy line) }
