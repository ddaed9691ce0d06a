// These tests run the real main on a simulated machine.
import server/scenarios { CommandResult, run_command, write_file }

with scenarios

test "a bad list of stations is refused" {
  scenarios.run(main, autostart: false, () => {
    expect run_command("--stations stations.csv") == CommandResult {
      exit_code: 2,
      stderr: "gauges: \"stations.csv\": no such file or folder\n",
    }

    write_file("stations.csv", "station,interval,since\n")
    expect run_command("--stations stations.csv")
      == CommandResult { exit_code: 2, stderr: "gauges: \"stations.csv\": it lists no stations\n" }
  })
}
