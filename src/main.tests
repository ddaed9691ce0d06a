// The command line: what's refused, and with which exit code.
import server/scenarios { CommandResult, Peers, run_command, wait, write_file }
import ./commands { run_gaps, with_stations }
import ./fake_service { FakeService, start_worker, today, with_gauges }

with scenarios, Peers = FakeService {}

test "a bad list of stations is refused" {
  with_stations("", () => {
    expect run_gaps()
      == CommandResult { exit_code: 2, stderr: "gauges: \"stations.csv\": it lists no stations\n" }
    expect run_command("gaps --stations none.csv --data data")
      == CommandResult { exit_code: 2, stderr: "gauges: \"none.csv\": no such file or folder\n" }
  })
}

test "ids that differ only in case are refused" {
  with_stations("weir,6h,2023-03-01T00:00:00Z\nWeir,1h,2023-03-01T00:00:00Z\n", () => {
    expect run_gaps() == CommandResult {
      exit_code: 2,
      stderr: "gauges: \"stations.csv\": \"Weir\" is listed twice\n",
    }
  })
}

test "options that are out of range are refused" {
  with_gauges(["avon"], today, () => {
    option = each(
      "--max-requests 0",
      "--timeout 0s",
      "--retry-budget 1",
      "--refill 0s",
      "--refill 25d",
      "--give-up-after 0s",
      "--recheck 999ms",
      "--recheck 30d --recheck-every 0s",
      "--url ftp://gauges",
    )
    expect start_worker(option).wait_for_exit(1s) == 2
  })
}

test "a retry budget of 1 is refused by name" {
  with_stations("weir,15m,2027-01-01T00:00:00Z", () => {
    ended = run_command(
      "run --stations stations.csv --data data --url http://127.0.0.1:9 --retry-budget 1"
    )
    expect ended.exit_code == 2 and ended.stdout == "" and ended.stderr.contains("retry-budget")
  })
}

// ## The folder

test "a second worker on the same folder is refused" {
  with_gauges(["avon"], today, () => {
    first = start_worker()
    wait(1s)
    second = start_worker()
    expect second.wait_for_exit(1s) == 1
    expect second.stderr() == "gauges: another worker is using data\n"
    expect first.exit_code() is none
  })
}

// The weir has a day's file, and the mill has no folder.
fn with_weir_and_mill(scene: fn()) {
  with_stations("weir,6h,2023-03-01T00:00:00Z\nmill,12h,2023-03-01T00:00:00Z\n", () => {
    write_file(
      "data/weir/2023-03-01.csv",
      """
        time,level_m,first_missed,last_missed
        2023-03-01T00:00:00Z,1.200,,
        2023-03-01T06:00:00Z,,2023-03-01T07:00:00Z,2023-03-08T07:00:00Z
        2023-03-01T12:00:00Z,,2023-03-01T13:00:00Z,2023-03-08T12:59:59Z
        2023-03-01T18:00:03Z,1.310,,

        """,
    )
    scene()
  })
}

const first_day = "series --to 2023-03-01T23:59:59Z"

test "a --data that isn't a folder is named, and nothing is printed" {
  with_weir_and_mill(() => {
    command = each("gaps", "{first_day} --id weir", "series --id weir --to 2020-01-01T00:00:00Z")
    folder = each("dtaa", "data/weir/2023-03-01.csv", "nowhere/data", "stations.csv/data")
    ended = run_command("{command} --stations stations.csv --data {folder}")
    expect ended.exit_code == 1 and ended.stdout == "" and ended.stderr.contains(folder)
  })
}

test "the worker refuses a --data that's a file, but a bad --url comes first" {
  with_weir_and_mill(() => {
    (scheme, exit_code, named) = each(("http", 1, "2023-03-01.csv"), ("ftp", 2, "--url"))
    ended = run_command(
      "run --stations stations.csv --data data/weir/2023-03-01.csv --url {scheme}://127.0.0.1:9"
    )
    expect ended.exit_code == exit_code and ended.stdout == "" and ended.stderr.contains(named)
  })
}

test "a mistake that gives exit code 2 comes before a missing folder" {
  with_weir_and_mill(() => {
    (command, named) = each(
      ("{first_day} --stations stations.csv --id lock", "lock"),
      ("{first_day} --stations stations.csv --id weir --from 2024-01-01T00:00:00Z", "--from"),
      ("gaps --stations stations.csv --give-up-after 0s", "--give-up-after"),
      ("gaps --stations none.csv", "none.csv"),
    )
    ended = run_command("{command} --data dtaa")
    expect ended.exit_code == 2 and ended.stdout == "" and ended.stderr.contains(named)
  })
}

test "a station with no folder of its own is just open, beside one that has files" {
  with_weir_and_mill(() => {
    expect run_command("{first_day} --stations stations.csv --data data --id mill")
      == CommandResult {
        stdout: """
          time,level_m,first_level_m,state
          2023-03-01T00:00:00Z,,,open
          2023-03-01T12:00:00Z,,,open

          """,
      }

    expect run_command("{first_day} --stations stations.csv --data data --id weir")
      == CommandResult {
        stdout: """
          time,level_m,first_level_m,state
          2023-03-01T00:00:00Z,1.200,1.200,saved
          2023-03-01T06:00:00Z,,,given_up
          2023-03-01T12:00:00Z,,,open
          2023-03-01T18:00:00Z,,,open
          2023-03-01T18:00:03Z,1.310,1.310,saved

          """,
      }
  })
}

test "the folder has to be there even if no station has begun" {
  with_stations("planned,15m,2999-01-01T00:00:00Z\n", () => {
    // A simulated machine always has a folder called data.
    command = "gaps --stations stations.csv --data levels"
    expect run_command(command)
      == CommandResult { exit_code: 1, stderr: "gauges: \"levels\": no such file or folder\n" }

    write_file("levels/notes.txt", "Nothing has been fetched yet.\n")
    expect run_command(command)
      == CommandResult { stdout: "station,first,last,observations,state\n" }
  })
}
