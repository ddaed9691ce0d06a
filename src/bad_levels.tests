// A bad level makes a file damaged.
import server/scenarios { CommandResult, run_command, write_file }
import ./fake_service { header }
import ./main

with scenarios

// ## In a file

const series_command =
  "series --stations stations.csv --data data --id weir --to 2023-03-02T12:00:00Z"

const first_day = """
  time,level_m,first_level_m,state
  2023-03-01T00:00:00Z,1.200,1.200,saved
  2023-03-01T12:00:00Z,-0.050,-0.050,saved

  """

// The weir has two days, and its last time has this first level and this correction.
fn with_weir(first_level: Str, correction: Str?, scene: fn()) {
  list = "station,interval,since\nweir,12h,2023-03-01T00:00:00Z\n"
  scenarios.run(main.main, autostart: false, files: [("stations.csv", list)], () => {
    write_file(
      "data/weir/2023-03-01.csv",
      "{header}2023-03-01T00:00:00Z,1.200,,\n2023-03-01T12:00:00Z,-0.050,,\n",
    )
    write_file(
      "data/weir/2023-03-02.csv",
      "{header}2023-03-02T00:00:00Z,1.300,,\n2023-03-02T12:00:00Z,{first_level},,\n",
    )
    if correction is some(level) {
      write_file(
        "data/weir/2023-03-02.corrections.csv",
        """
          time,level_m,fetched
          2023-03-02T00:00:00Z,1.420,2023-03-04T09:00:00Z
          2023-03-02T12:00:00Z,{level},2023-03-04T09:00:00Z

          """,
      )
    }

    scene()
  })
}

test "a bad level in a day's file ends the series" {
  with_weir(each("null", "1.2345"), none, () => {
    ended = run_command(series_command)
    expect ended.exit_code == 1 and ended.stdout == first_day
    expect ended.stderr.contains("2023-03-02.csv")
  })
}

test "a bad level in the corrections ends the series" {
  with_weir("1.310", "null", () => {
    ended = run_command(series_command)
    expect ended.exit_code == 1 and ended.stdout == first_day
    expect ended.stderr.contains("2023-03-02.corrections.csv")
  })
}

test "a bad level in a day's file isn't listed as a gap" {
  with_weir("ice", none, () => {
    ended = run_command("gaps --stations stations.csv --data data")
    expect ended.exit_code == 1 and ended.stdout == "station,first,last,observations,state\n"
    expect ended.stderr.contains("2023-03-02.csv")
  })
}

test "a level in a file may have fewer than three decimals" {
  with_weir("1.25", "2", () => {
    expect run_command(series_command) == CommandResult {
      stdout: first_day + """
        2023-03-02T00:00:00Z,1.420,1.300,corrected
        2023-03-02T12:00:00Z,2.000,1.250,corrected

        """,
    }
  })
}
