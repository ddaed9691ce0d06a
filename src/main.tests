// These tests run the real main on a simulated machine. Each begins on 2027-03-01 at 09:00 UTC.
import server/scenarios { CommandResult, run_command, write_file }

with scenarios

const gaps_command = "gaps --stations stations.csv --data data"

fn with_stations(rows: Str, scene: fn()) {
  list = "station,interval,since\n{rows}"
  scenarios.run(main, autostart: false, files: [("stations.csv", list)], scene)
}

test "a bad list of stations is refused" {
  with_stations("", () => {
    expect run_command(gaps_command)
      == CommandResult { exit_code: 2, stderr: "gauges: \"stations.csv\": it lists no stations\n" }
    expect run_command("gaps --stations none.csv --data data")
      == CommandResult { exit_code: 2, stderr: "gauges: \"none.csv\": no such file or folder\n" }
  })
}

test "gaps are listed across days, with their state" {
  with_stations("avon,6h,2027-02-01T00:00:00Z\nwye,1h,2028-01-01T00:00:00Z", () => {
    write_file(
      "data/avon/2027-02-01.csv",
      """
        time,level_m,first_missed,last_missed
        2027-02-01T06:00:00Z,1.000,,
        2027-02-01T12:00:00Z,,2027-02-02T00:00:00Z,2027-02-09T00:00:00Z
        2027-02-01T18:00:00Z,,2027-02-02T00:00:00Z,2027-02-08T23:59:59Z
        """,
    )
    expect run_command(gaps_command) == CommandResult {
      stdout: """
        station,first,last,observations,state
        avon,2027-02-01T00:00:00Z,2027-02-01T00:00:00Z,1,open
        avon,2027-02-01T12:00:00Z,2027-02-01T12:00:00Z,1,given_up
        avon,2027-02-01T18:00:00Z,2027-03-01T06:00:00Z,111,open

        """,
    }

    expect not run_command("{gaps_command} --give-up-after 8d").stdout.contains("given_up")
  })
}

test "a damaged file is reported, and the other stations' gaps are listed" {
  with_stations("avon,6h,2027-03-01T00:00:00Z\nwye,6h,2027-03-01T00:00:00Z", () => {
    write_file("data/avon/2027-03-01.csv", "oops")
    expect run_command(gaps_command) == CommandResult {
      exit_code: 1,
      stdout: "station,first,last,observations,state\nwye,2027-03-01T00:00:00Z,2027-03-01T06:00:00Z,2,open\n",
      stderr: "gauges: \"data/avon/2027-03-01.csv\" is damaged: line 1: the header is wrong\n",
    }
  })
}
