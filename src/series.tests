// The `series` command, from the files to what it prints.
import server/scenarios { CommandResult, write_file }
import ./commands { corrections_header, day_header, run_gaps, run_series, with_stations }

with scenarios

fn printed(rows: Str) -> Text { "time,level_m,first_level_m,state\n{rows}" }

// The corrections of 2023-03-04 are damaged.
fn with_weir(scene: fn()) {
  with_stations("weir,6h,2023-03-01T00:00:00Z\nplanned,15m,2999-01-01T00:00:00Z\n", () => {
    write_file(
      "data/weir/2023-03-01.csv",
      """
        time,level_m,first_missed,last_missed
        2023-03-01T00:00:00Z,1.200,,
        2023-03-01T06:00:00Z,1.250,,
        2023-03-01T12:00:00Z,9.999,,
        2023-03-01T13:07:00Z,0.020,,
        2023-03-01T18:00:00Z,1.100,,

        """,
    )
    write_file(
      "data/weir/2023-03-01.corrections.csv",
      """
        time,level_m,fetched
        2023-03-01T06:00:00Z,1.370,2023-03-04T09:00:00Z
        2023-03-01T12:00:00Z,1.300,2023-03-04T09:00:00Z
        2023-03-01T18:00:00Z,1.220,2023-03-04T09:00:00Z
        2023-03-01T13:07:00Z,-0.050,2023-03-05T09:00:00Z
        2023-03-01T18:00:00Z,1.100,2023-03-05T09:00:00Z
        2023-03-01T12:00:00Z,1.310,2023-03-02T09:00:00Z

        """,
    )
    write_file(
      "data/weir/2023-03-02.csv",
      """
        time,level_m,first_missed,last_missed
        2023-03-02T00:00:00Z,,2023-03-02T07:00:00Z,2023-03-09T07:00:00Z
        2023-03-02T06:00:00Z,,2023-03-02T07:00:01Z,2023-03-09T07:00:00Z
        2023-03-02T09:30:00Z,,2023-03-02T10:00:00Z,2023-03-02T10:00:00Z
        2023-03-02T18:00:00Z,0.000,,

        """,
    )
    write_file(
      "data/weir/2023-03-02.corrections.csv",
      """
        time,level_m,fetched
        2023-03-02T00:00:00Z,2.000,2023-03-04T09:00:00Z
        2023-03-02T12:00:00Z,2.000,2023-03-04T09:00:00Z

        """,
    )
    write_file(
      "data/weir/2023-03-04.csv",
      """
        time,level_m,first_missed,last_missed
        2023-03-04T00:00:00Z,0.900,,

        """,
    )
    write_file(
      "data/weir/2023-03-04.corrections.csv",
      """
        time,level_m,fetched
        2023-03-05T00:00:00Z,0.950,2023-03-06T09:00:00Z

        """,
    )
    scene()
  })
}

test "each time is printed once, with its current and first levels" {
  with_weir(() => {
    expect run_series("--id weir --to 2023-03-02T18:00:00Z") == CommandResult {
      stdout: printed("""
        2023-03-01T00:00:00Z,1.200,1.200,saved
        2023-03-01T06:00:00Z,1.370,1.250,corrected
        2023-03-01T12:00:00Z,1.310,9.999,corrected
        2023-03-01T13:07:00Z,-0.050,0.020,corrected
        2023-03-01T18:00:00Z,1.100,1.100,saved
        2023-03-02T00:00:00Z,,,given_up
        2023-03-02T06:00:00Z,,,open
        2023-03-02T12:00:00Z,,,open
        2023-03-02T18:00:00Z,0.000,0.000,saved

        """),
    }
  })
}

test "the range may have an offset, and a state goes by --give-up-after" {
  with_weir(() => {
    expect run_series(
      "--id weir --from 2023-03-01T14:07:00+01:00 --to 2023-03-02T11:59:59Z --give-up-after 6d"
    )
      == CommandResult {
        stdout: printed("""
          2023-03-01T13:07:00Z,-0.050,0.020,corrected
          2023-03-01T18:00:00Z,1.100,1.100,saved
          2023-03-02T00:00:00Z,,,given_up
          2023-03-02T06:00:00Z,,,given_up

          """),
      }
  })
}

test "nothing is scheduled before since" {
  with_weir(() => {
    expect run_series("--id weir --from 2023-02-27T00:00:00Z --to 2023-03-01T00:00:00Z")
      == CommandResult { stdout: printed("2023-03-01T00:00:00Z,1.200,1.200,saved\n") }
  })
}

test "it never goes past the present" {
  with_weir(() => {
    expect run_series("--id planned --to 2999-01-02T00:00:00Z")
      == CommandResult { stdout: printed("") }
  })
}

test "an unlisted id, a bad time or a backward range is refused with no output" {
  with_weir(() => {
    (options, named) = each(
      ("--id mill", "mill"),
      ("--id WEIR", "WEIR"),
      ("--id weir --from 2023-03-02", "--from"),
      ("--id weir --to 2023-03-02T00:00:00.5Z", "--to"),
      ("--id weir --from 2023-03-02T00:00:01Z --to 2023-03-02T00:00:00Z", "--from is after --to"),
    )
    ended = run_series(options)
    expect ended.exit_code == 2 and ended.stdout == "" and ended.stderr.contains(named)
  })
}

// ## Damaged and edited files

test "a damaged file ends the output before its day" {
  with_weir(() => {
    expect run_series("--id weir --from 2023-03-02T18:00:00Z") == CommandResult {
      exit_code: 1,
      stderr: "gauges: \"data/weir/2023-03-04.corrections.csv\" is damaged: line 2: it's for another day\n",
      stdout: printed("""
        2023-03-02T18:00:00Z,0.000,0.000,saved
        2023-03-03T00:00:00Z,,,open
        2023-03-03T06:00:00Z,,,open
        2023-03-03T12:00:00Z,,,open
        2023-03-03T18:00:00Z,,,open

        """),
    }
  })
}

test "days outside the range aren't read" {
  with_weir(() => {
    expect run_series("--id weir --from 2023-03-05T00:00:00Z --to 2023-03-05T06:00:00Z")
      == CommandResult {
        stdout: printed("""
          2023-03-05T00:00:00Z,,,open
          2023-03-05T06:00:00Z,,,open

          """),
      }
  })
}

test "either file ends the output if it's damaged or unreadable, unless the range is empty" {
  with_weir(() => {
    name = each("2023-03-03.csv", "2023-03-03.corrections.csv")
    write_file(each("data/weir/{name}", "data/weir/{name}/makes-it-a-folder"), "oops")
    ended = run_series("--id weir --from 2023-03-02T18:00:00Z")
    expect ended.exit_code == 1 and ended.stderr.contains(name)
    expect ended.stdout == printed("2023-03-02T18:00:00Z,0.000,0.000,saved\n")

    write_file("stations.csv", "station,interval,since\nweir,6h,2023-03-03T12:00:00Z\n")
    expect run_series("--id weir --to 2023-03-03T06:00:00Z")
      == CommandResult { stdout: printed("") }
  })
}

test "gaps doesn't read the corrections" {
  with_weir(() => { expect run_gaps().exit_code == 0 })
}

const first_day = """
  time,level_m,first_level_m,state
  2023-03-01T00:00:00Z,1.200,1.200,saved
  2023-03-01T12:00:00Z,-0.050,-0.050,saved

  """

// The weir has two days, and its last time has this first level and this correction.
fn with_last_level(first_level: Str, correction: Str?, scene: fn()) {
  with_stations("weir,12h,2023-03-01T00:00:00Z\n", () => {
    write_file(
      "data/weir/2023-03-01.csv",
      "{day_header}2023-03-01T00:00:00Z,1.200,,\n2023-03-01T12:00:00Z,-0.050,,\n",
    )
    write_file(
      "data/weir/2023-03-02.csv",
      "{day_header}2023-03-02T00:00:00Z,1.300,,\n2023-03-02T12:00:00Z,{first_level},,\n",
    )
    if correction is some(level) {
      write_file(
        "data/weir/2023-03-02.corrections.csv",
        """
          time,level_m,fetched
          2023-03-02T00:00:00Z,1.420,2023-03-04T09:00:00Z
          2023-03-02T12:00:00Z,{level},2023-03-04T09:00:00Z

          """,
      )
    }

    scene()
  })
}

test "a bad level in a day's file ends the series" {
  with_last_level(each("null", "1.2345"), none, () => {
    ended = run_series("--id weir --to 2023-03-02T12:00:00Z")
    expect ended.exit_code == 1 and ended.stdout == first_day
    expect ended.stderr.contains("2023-03-02.csv")
  })
}

test "a bad level in the corrections ends the series" {
  with_last_level("1.310", "null", () => {
    ended = run_series("--id weir --to 2023-03-02T12:00:00Z")
    expect ended.exit_code == 1 and ended.stdout == first_day
    expect ended.stderr.contains("2023-03-02.corrections.csv")
  })
}

test "a level in a file may have fewer than three decimals" {
  with_last_level("1.25", "2", () => {
    expect run_series("--id weir --to 2023-03-02T12:00:00Z") == CommandResult {
      stdout: first_day + """
        2023-03-02T00:00:00Z,1.420,1.300,corrected
        2023-03-02T12:00:00Z,2.000,1.250,corrected

        """,
    }
  })
}

// The list and the first day are as an editor might save them. The later days are damaged.
fn with_edited_files(scene: fn()) {
  columns = day_header.trim_end()
  with_stations("", () => {
    write_file("stations.csv", "station,interval,since\r\nweir, 6h, 2023-03-01T06:00:00Z\r\n")
    write_file(
      "data/weir/2023-03-01.csv",
      "\u{feff}{columns}\r\n2023-03-01T18:00:00Z,1.3,,\r\n"
        + "2023-03-01T07:00:00+01:00,\"1.250\",,\r\n2023-03-01T00:00:00Z,0.900,,\r\n",
    )
    write_file(
      "data/weir/2023-03-01.corrections.csv",
      "time,level_m,fetched\r\n2023-03-01T00:00:00Z,0.950,2023-03-04T09:00:00Z\r\n"
        + "2023-03-01T18:00:00Z,1.42,2023-03-04T09:00:00Z",
    )
    write_file("data/weir/2023-03-02.csv", "{columns},remarks\n2023-03-02T00:00:00Z,1.500,,,ice\n")
    write_file("data/weir/2023-03-03.csv", "{day_header}2023-03-04T00:00:00Z,1.600,,\n")
    write_file("data/weir/2023-03-05.csv", "{day_header}2023-03-05T00:00:00Z,1.700,,\n")
    write_file("data/weir/2023-03-05.corrections.csv", "time,level_m,fetched,remarks\n")
    scene()
  })
}

const edited_rows = """
  2023-03-01T06:00:00Z,1.250,1.250,saved
  2023-03-01T12:00:00Z,,,open
  2023-03-01T18:00:00Z,1.420,1.300,corrected

  """

test "files that an editor has saved are read, including a level from before since" {
  with_edited_files(() => {
    expect run_series("--id weir --from 2023-02-28T00:00:00Z --to 2023-03-01T23:59:59Z")
      == CommandResult {
        stdout: printed("2023-03-01T00:00:00Z,0.950,0.900,corrected\n{edited_rows}"),
      }
  })
}

test "an extra column, or a row for another day, ends the output before that file's day" {
  with_edited_files(() => {
    (range, rows, named) = each(
      ("--to 2023-03-02T00:00:00Z", edited_rows, "2023-03-02.csv"),
      ("--from 2023-03-03T00:00:00Z --to 2023-03-04T00:00:00Z", "", "2023-03-03.csv"),
      (
        "--from 2023-03-04T18:00:00Z --to 2023-03-05T00:00:00Z",
        "2023-03-04T18:00:00Z,,,open\n",
        "2023-03-05.corrections.csv",
      ),
    )
    ended = run_series("--id weir {range}")
    expect ended.exit_code == 1 and ended.stdout == printed(rows) and ended.stderr.contains(named)
  })
}

// ## Against a model

// What the files say of an hour, counted from the start of 2027-02-27. The present is hour 57.
type Hour = Int where 0 <= it < 64
type Metres = Int where -1 <= it <= 1
type Fact = level(Hour, Metres) | correction(Hour, Metres) | missed(Hour) | given_up(Hour)

fn hour_text(hour: Int) -> Text { utc.format(1_803_686_400 + hour * 3600) }

test "the series agrees with a plain walk through the hours" (
  facts: List<Fact>,
  since: Hour,
  step: Hour,
  from: Hour?,
  to: Hour?,
) {
  interval = step % 30 + 1
  var files = Map<Text, Text>(), said = Map<Int, Fact>(), corrected = Map<Int, Int>()
  for index, fact in facts {
    (hour, cells) = match fact {
      :level(hour, metres) => (hour, "{metres},,")
      :correction(hour, metres) => (hour, "{metres},{hour_text(-index)}")
      :missed(hour) => (hour, ",{hour_text(0)},{hour_text(1)}")
      :given_up(hour) => (hour, ",{hour_text(-168)},{hour_text(0)}")
    }

    (name, row) = ("data/weir/{hour_text(hour)[..10]}", "{hour_text(hour)},{cells}\n")
    if fact is :correction(_, metres) {
      files.get_or_insert("{name}.corrections.csv", corrections_header).add(row)
      corrected[hour] = metres
    } else if not said.has(hour) {
      files.get_or_insert("{name}.csv", day_header).add(row)
      said[hour] = fact
    }
  }

  var expected = ""
  for hour in Int(from else since)..min(Int(to else 57), 57) + 1 {
    if said.get(hour) is some(:level(_, first)) {
      current = corrected.get(hour) else first
      state = if current == first { "saved" } else { "corrected" }
      expected.add("{hour_text(hour)},{current}.000,{first}.000,{state}\n")
    } else if hour >= since and (hour - since) % interval == 0 {
      state = if said.get(hour) is some(:given_up(_)) { "given_up" } else { "open" }
      expected.add("{hour_text(hour)},,,{state}\n")
    }
  }

  var options = "--id weir"
  if from is some(hour) { options.add(" --from {hour_text(hour)}") }
  if to is some(hour) { options.add(" --to {hour_text(hour)}") }
  with_stations("weir,{interval}h,{hour_text(since)}\n", () => {
    for name, contents in files { write_file(name, contents) }
    ended = run_series(options)
    if from is some(first) and to is some(last) and first > last {
      expect ended.exit_code == 2 and ended.stdout == ""
    } else {
      expect ended == CommandResult { stdout: printed(expected) }
    }
  })
}
