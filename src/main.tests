// These tests run the real main on a simulated machine. Each begins on 2027-03-01 at 09:00 UTC.
import server/scenarios { CommandResult, run_command, write_file }
import ./utc { Time }

with scenarios

const gaps_command = "gaps --stations stations.csv --data data"

fn with_stations(rows: Str, scene: fn()) {
  list = "station,interval,since\n{rows}"
  scenarios.run(main, autostart: false, files: [("stations.csv", list)], scene)
}

test "a bad list of stations is refused" {
  with_stations("", () => {
    expect run_command(gaps_command)
      == CommandResult { exit_code: 2, stderr: "gauges: \"stations.csv\": it lists no stations\n" }
    expect run_command("gaps --stations none.csv --data data")
      == CommandResult { exit_code: 2, stderr: "gauges: \"none.csv\": no such file or folder\n" }
  })
}

test "ids that differ only in case are refused" {
  with_stations("weir,6h,2023-03-01T00:00:00Z\nWeir,1h,2023-03-01T00:00:00Z\n", () => {
    expect run_command(gaps_command) == CommandResult {
      exit_code: 2,
      stderr: "gauges: \"stations.csv\": \"Weir\" is listed twice\n",
    }
  })
}

test "gaps are listed across days, with their state" {
  with_stations("avon,6h,2027-02-01T00:00:00Z\nwye,1h,2028-01-01T00:00:00Z", () => {
    write_file(
      "data/avon/2027-02-01.csv",
      """
        time,level_m,first_missed,last_missed
        2027-02-01T06:00:00Z,1.000,,
        2027-02-01T12:00:00Z,,2027-02-02T00:00:00Z,2027-02-09T00:00:00Z
        2027-02-01T18:00:00Z,,2027-02-02T00:00:00Z,2027-02-08T23:59:59Z
        """,
    )
    expect run_command(gaps_command) == CommandResult {
      stdout: """
        station,first,last,observations,state
        avon,2027-02-01T00:00:00Z,2027-02-01T00:00:00Z,1,open
        avon,2027-02-01T12:00:00Z,2027-02-01T12:00:00Z,1,given_up
        avon,2027-02-01T18:00:00Z,2027-03-01T06:00:00Z,111,open

        """,
    }

    expect not run_command("{gaps_command} --give-up-after 8d").stdout.contains("given_up")
  })
}

test "a damaged file is reported, and the other stations' gaps are listed" {
  with_stations("avon,6h,2027-03-01T00:00:00Z\nwye,6h,2027-03-01T00:00:00Z", () => {
    write_file("data/avon/2027-03-01.csv", "oops")
    expect run_command(gaps_command) == CommandResult {
      exit_code: 1,
      stdout: "station,first,last,observations,state\nwye,2027-03-01T00:00:00Z,2027-03-01T06:00:00Z,2,open\n",
      stderr: "gauges: \"data/avon/2027-03-01.csv\" is damaged: line 1: the header is wrong\n",
    }
  })
}

test "a time that's there twice is damage, and misses that are dated in the future are open" {
  with_stations("weir,6h,2023-03-01T00:00:00Z\nmill,366d,2019-01-01T00:00:00Z\n", () => {
    header = "time,level_m,first_missed,last_missed\n"
    write_file("data/weir/2023-03-01.csv", header + "2023-03-01T00:00:00Z,1.200,,\n".repeat(2))
    write_file("data/mill/2019-01-01.corrections.csv", "oops\n")
    cells = Map.of_pairs([
      (1, ",2020-01-02T01:00:00Z,2099-01-01T00:00:00Z"),
      (3, ",2022-01-03T01:00:00Z,2022-01-10T01:00:00Z"),
    ])
    for year in 0..23 {
      if year == 2 { continue }
      at = utc.format(1_546_300_800 + year * 366 * 86_400)
      write_file("data/mill/{at[..10]}.csv", "{header}{at},{cells.get(year) else "1.250,,"}\n")
    }

    expect run_command(gaps_command) == CommandResult {
      exit_code: 1,
      stdout: """
        station,first,last,observations,state
        mill,2020-01-02T00:00:00Z,2021-01-02T00:00:00Z,2,open
        mill,2022-01-03T00:00:00Z,2022-01-03T00:00:00Z,1,given_up

        """,
      stderr: "gauges: \"data/weir/2023-03-01.csv\" is damaged: line 3: it repeats a time\n",
    }
  })
}

test "a gap's state goes by --give-up-after, and a station that hasn't begun has none" {
  with_stations("weir,366d,2019-01-01T00:00:00Z\nplanned,15m,2999-01-01T00:00:00Z", () => {
    cells = Map.of_pairs([
      (1, ",2020-01-02T01:00:00Z,2020-01-09T01:00:00Z"),
      (2, ",2021-01-02T01:00:00Z,2021-01-02T03:00:00Z"),
    ])
    for year in 0..22 {
      if year == 3 { continue }
      at = utc.format(1_546_300_800 + year * 366 * 86_400)
      row = "{at},{cells.get(year) else "1.250,,"}"
      write_file("data/weir/{at[..10]}.csv", "time,level_m,first_missed,last_missed\n{row}\n")
    }

    (options, rows) = each(
      (
        "",
        "weir,2020-01-02T00:00:00Z,2020-01-02T00:00:00Z,1,given_up\nweir,2021-01-02T00:00:00Z,2022-01-03T00:00:00Z,2,open\n",
      ),
      ("--give-up-after 8d", "weir,2020-01-02T00:00:00Z,2022-01-03T00:00:00Z,3,open\n"),
      (
        "--give-up-after 1s",
        "weir,2020-01-02T00:00:00Z,2021-01-02T00:00:00Z,2,given_up\nweir,2022-01-03T00:00:00Z,2022-01-03T00:00:00Z,1,open\n",
      ),
    )
    expect run_command("{gaps_command} {options}")
      == CommandResult { stdout: "station,first,last,observations,state\n{rows}" }
  })
}

test "a retry budget of 1 is refused by name" {
  with_stations("weir,15m,2027-01-01T00:00:00Z", () => {
    ended = run_command(
      "run --stations stations.csv --data data --url http://127.0.0.1:9 --retry-budget 1"
    )
    expect ended.exit_code == 2 and ended.stdout == "" and ended.stderr.contains("retry-budget")
  })
}

// The weir has a day's file, and the mill has no folder.
fn with_weir_and_mill(scene: fn()) {
  with_stations("weir,6h,2023-03-01T00:00:00Z\nmill,12h,2023-03-01T00:00:00Z\n", () => {
    write_file(
      "data/weir/2023-03-01.csv",
      """
        time,level_m,first_missed,last_missed
        2023-03-01T00:00:00Z,1.200,,
        2023-03-01T06:00:00Z,,2023-03-01T07:00:00Z,2023-03-08T07:00:00Z
        2023-03-01T12:00:00Z,,2023-03-01T13:00:00Z,2023-03-08T12:59:59Z
        2023-03-01T18:00:03Z,1.310,,

        """,
    )
    scene()
  })
}

const first_day = "series --to 2023-03-01T23:59:59Z"

test "a --data that isn't a folder is named, and nothing is printed" {
  with_weir_and_mill(() => {
    command = each("gaps", "{first_day} --id weir", "series --id weir --to 2020-01-01T00:00:00Z")
    folder = each("dtaa", "data/weir/2023-03-01.csv", "nowhere/data", "stations.csv/data")
    ended = run_command("{command} --stations stations.csv --data {folder}")
    expect ended.exit_code == 1 and ended.stdout == "" and ended.stderr.contains(folder)
  })
}

test "the worker refuses a --data that's a file, but a bad --url comes first" {
  with_weir_and_mill(() => {
    (scheme, exit_code, named) = each(("http", 1, "2023-03-01.csv"), ("ftp", 2, "--url"))
    ended = run_command(
      "run --stations stations.csv --data data/weir/2023-03-01.csv --url {scheme}://127.0.0.1:9"
    )
    expect ended.exit_code == exit_code and ended.stdout == "" and ended.stderr.contains(named)
  })
}

test "a mistake that gives exit code 2 comes before a missing folder" {
  with_weir_and_mill(() => {
    (command, named) = each(
      ("{first_day} --stations stations.csv --id lock", "lock"),
      ("{first_day} --stations stations.csv --id weir --from 2024-01-01T00:00:00Z", "--from"),
      ("gaps --stations stations.csv --give-up-after 0s", "--give-up-after"),
      ("gaps --stations none.csv", "none.csv"),
    )
    ended = run_command("{command} --data dtaa")
    expect ended.exit_code == 2 and ended.stdout == "" and ended.stderr.contains(named)
  })
}

test "a station with no folder of its own is just open, beside one that has files" {
  with_weir_and_mill(() => {
    expect run_command("{first_day} --stations stations.csv --data data --id mill")
      == CommandResult {
        stdout: """
          time,level_m,first_level_m,state
          2023-03-01T00:00:00Z,,,open
          2023-03-01T12:00:00Z,,,open

          """,
      }

    expect run_command("{first_day} --stations stations.csv --data data --id weir")
      == CommandResult {
        stdout: """
          time,level_m,first_level_m,state
          2023-03-01T00:00:00Z,1.200,1.200,saved
          2023-03-01T06:00:00Z,,,given_up
          2023-03-01T12:00:00Z,,,open
          2023-03-01T18:00:00Z,,,open
          2023-03-01T18:00:03Z,1.310,1.310,saved

          """,
      }
  })
}

test "the folder has to be there even if no station has begun" {
  with_stations("planned,15m,2999-01-01T00:00:00Z\n", () => {
    // A simulated machine always has a folder called data.
    command = "gaps --stations stations.csv --data levels"
    expect run_command(command)
      == CommandResult { exit_code: 1, stderr: "gauges: \"levels\": no such file or folder\n" }

    write_file("levels/notes.txt", "Nothing has been fetched yet.\n")
    expect run_command(command)
      == CommandResult { stdout: "station,first,last,observations,state\n" }
  })
}

// What a file says of one time. The misses of `missed` are a second short of a week apart.
table Cell         | columns: Str | state: Str {
  absent           | ""           | "open"
  saved            | "1.000,,"    | ""
  missed           | ",2027-02-01T00:00:01Z,2027-02-08T00:00:00Z" | "open"
  given_up         | ",2027-02-01T00:00:00Z,2027-02-08T00:00:00Z" | "given_up"
  missed_in_future | ",2027-02-01T00:00:00Z,2027-04-01T00:00:00Z" | "open"
}

type Cells = List<Cell> where it.size <= 30

test "the gaps that are printed agree with a plain list of the times" (
  cells: Cells,
  hours: u8,
  minutes_ago: u8,
) {
  // The interval is from 5 to 40 hours, so some days have several times and some have none.
  interval = (Int(hours) % 36 + 5) * 3600
  newest = (utc.parse("2027-03-01T09:00:00Z") else panic("it's a time")) - Int(minutes_ago) * 60
  since = newest - (cells.size - 1) * interval
  times = List.filled_by(cells.size, index => (Time(since + index * interval), cells[index]))

  var files = Map<Text, Text>()
  for (at, cell) in times {
    edit file =
      files.get_or_insert("{utc.format(at)[..10]}.csv", "time,level_m,first_missed,last_missed\n")
    if cell is not :absent { file.add("{utc.format(at)},{cell.columns}\n") }

    // A reading that's off the schedule fills nothing.
    if at % 86_400 != 0 { file.add("{utc.format(at - 1)},9.000,,\n") }
  }

  var expected = "station,first,last,observations,state\n"
  for run in times.chunks_by(((_, cell)) => cell.state) {
    ((first, cell), (last, _)) = (run[0], run[run.size - 1])
    if cell is :saved { continue }
    expected.add("avon,{utc.format(first)},{utc.format(last)},{run.size},{cell.state}\n")
  }

  with_stations("avon,{interval}s,{utc.format(since)}", () => {
    for name, contents in files { write_file("data/avon/{name}", contents) }
    expect run_command(gaps_command) == CommandResult { stdout: expected }
  })
}
