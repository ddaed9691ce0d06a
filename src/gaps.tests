// The `gaps` command, from the files to what it prints.
import server/scenarios { CommandResult, write_file }
import ./commands { day_header, run_gaps, with_stations }

with scenarios

test "gaps are listed across days, with their state" {
  with_stations("avon,6h,2027-02-01T00:00:00Z\nwye,1h,2028-01-01T00:00:00Z", () => {
    write_file(
      "data/avon/2027-02-01.csv",
      """
        time,level_m,first_missed,last_missed
        2027-02-01T06:00:00Z,1.000,,
        2027-02-01T12:00:00Z,,2027-02-02T00:00:00Z,2027-02-09T00:00:00Z
        2027-02-01T18:00:00Z,,2027-02-02T00:00:00Z,2027-02-08T23:59:59Z
        """,
    )
    expect run_gaps() == CommandResult {
      stdout: """
        station,first,last,observations,state
        avon,2027-02-01T00:00:00Z,2027-02-01T00:00:00Z,1,open
        avon,2027-02-01T12:00:00Z,2027-02-01T12:00:00Z,1,given_up
        avon,2027-02-01T18:00:00Z,2027-03-01T06:00:00Z,111,open

        """,
    }

    expect not run_gaps("--give-up-after 8d").stdout.contains("given_up")
  })
}

test "a gap's state goes by --give-up-after, and a station that hasn't begun has none" {
  with_stations("weir,366d,2019-01-01T00:00:00Z\nplanned,15m,2999-01-01T00:00:00Z", () => {
    cells = Map.of_pairs([
      (1, ",2020-01-02T01:00:00Z,2020-01-09T01:00:00Z"),
      (2, ",2021-01-02T01:00:00Z,2021-01-02T03:00:00Z"),
    ])
    for year in 0..22 {
      if year == 3 { continue }
      at = utc.format(1_546_300_800 + year * 366 * 86_400)
      write_file("data/weir/{at[..10]}.csv", "{day_header}{at},{cells.get(year) else "1.250,,"}\n")
    }

    (options, rows) = each(
      (
        "",
        "weir,2020-01-02T00:00:00Z,2020-01-02T00:00:00Z,1,given_up\nweir,2021-01-02T00:00:00Z,2022-01-03T00:00:00Z,2,open\n",
      ),
      ("--give-up-after 8d", "weir,2020-01-02T00:00:00Z,2022-01-03T00:00:00Z,3,open\n"),
      (
        "--give-up-after 1s",
        "weir,2020-01-02T00:00:00Z,2021-01-02T00:00:00Z,2,given_up\nweir,2022-01-03T00:00:00Z,2022-01-03T00:00:00Z,1,open\n",
      ),
    )
    expect run_gaps(options)
      == CommandResult { stdout: "station,first,last,observations,state\n{rows}" }
  })
}

// ## Damaged files

test "a damaged file is reported, and the other stations' gaps are listed" {
  with_stations("avon,6h,2027-03-01T00:00:00Z\nwye,6h,2027-03-01T00:00:00Z", () => {
    write_file("data/avon/2027-03-01.csv", "oops")
    expect run_gaps() == CommandResult {
      exit_code: 1,
      stdout: "station,first,last,observations,state\nwye,2027-03-01T00:00:00Z,2027-03-01T06:00:00Z,2,open\n",
      stderr: "gauges: \"data/avon/2027-03-01.csv\" is damaged: line 1: the header is wrong\n",
    }
  })
}

test "a time that's there twice is damage, and misses that are dated in the future are open" {
  with_stations("weir,6h,2023-03-01T00:00:00Z\nmill,366d,2019-01-01T00:00:00Z\n", () => {
    write_file("data/weir/2023-03-01.csv", day_header + "2023-03-01T00:00:00Z,1.200,,\n".repeat(2))
    write_file("data/mill/2019-01-01.corrections.csv", "oops\n")
    cells = Map.of_pairs([
      (1, ",2020-01-02T01:00:00Z,2099-01-01T00:00:00Z"),
      (3, ",2022-01-03T01:00:00Z,2022-01-10T01:00:00Z"),
    ])
    for year in 0..23 {
      if year == 2 { continue }
      at = utc.format(1_546_300_800 + year * 366 * 86_400)
      write_file("data/mill/{at[..10]}.csv", "{day_header}{at},{cells.get(year) else "1.250,,"}\n")
    }

    expect run_gaps() == CommandResult {
      exit_code: 1,
      stdout: """
        station,first,last,observations,state
        mill,2020-01-02T00:00:00Z,2021-01-02T00:00:00Z,2,open
        mill,2022-01-03T00:00:00Z,2022-01-03T00:00:00Z,1,given_up

        """,
      stderr: "gauges: \"data/weir/2023-03-01.csv\" is damaged: line 3: it repeats a time\n",
    }
  })
}

test "a bad level in a day's file isn't listed as a gap" {
  with_stations("weir,12h,2023-03-01T00:00:00Z\n", () => {
    write_file(
      "data/weir/2023-03-01.csv",
      "{day_header}2023-03-01T00:00:00Z,1.200,,\n2023-03-01T12:00:00Z,-0.050,,\n",
    )
    write_file(
      "data/weir/2023-03-02.csv",
      "{day_header}2023-03-02T00:00:00Z,1.300,,\n2023-03-02T12:00:00Z,ice,,\n",
    )
    ended = run_gaps()
    expect ended.exit_code == 1 and ended.stdout == "station,first,last,observations,state\n"
    expect ended.stderr.contains("2023-03-02.csv")
  })
}

// ## Against a model

// What a file says of one time. The misses of `missed` are a second short of a week apart.
table Cell         | columns: Str | state: Str {
  absent           | ""           | "open"
  saved            | "1.000,,"    | ""
  missed           | ",2027-02-01T00:00:01Z,2027-02-08T00:00:00Z" | "open"
  given_up         | ",2027-02-01T00:00:00Z,2027-02-08T00:00:00Z" | "given_up"
  missed_in_future | ",2027-02-01T00:00:00Z,2027-04-01T00:00:00Z" | "open"
}

type Cells = List<Cell> where it.size <= 30

test "the gaps that are printed agree with a plain list of the times" (
  cells: Cells,
  hours: u8,
  minutes_ago: u8,
) {
  // The interval is from 5 to 40 hours, so some days have several times and some have none.
  interval = (Int(hours) % 36 + 5) * 3600
  newest = (utc.parse("2027-03-01T09:00:00Z") else panic("it's a time")) - Int(minutes_ago) * 60
  since = newest - (cells.size - 1) * interval
  times = List.filled_by(cells.size, index => (Time(since + index * interval), cells[index]))

  var files = Map<Text, Text>()
  for (at, cell) in times {
    edit file = files.get_or_insert("{utc.format(at)[..10]}.csv", day_header)
    if cell is not :absent { file.add("{utc.format(at)},{cell.columns}\n") }

    // A reading that's off the schedule fills nothing.
    if at % 86_400 != 0 { file.add("{utc.format(at - 1)},9.000,,\n") }
  }

  var expected = "station,first,last,observations,state\n"
  for run in times.chunks_by(((_, cell)) => cell.state) {
    ((first, cell), (last, _)) = (run[0], run[run.size - 1])
    if cell is :saved { continue }
    expected.add("avon,{utc.format(first)},{utc.format(last)},{run.size},{cell.state}\n")
  }

  with_stations("avon,{interval}s,{utc.format(since)}", () => {
    for name, contents in files { write_file("data/avon/{name}", contents) }
    expect run_gaps() == CommandResult { stdout: expected }
  })
}
