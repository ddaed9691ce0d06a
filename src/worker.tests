import io
import system { FakeDisk }
import web
import ./commands { corrections_header, day_header }
import ./fake_service { reading }

with Fs, Disk, FileInfo, FileControl = FakeDisk.new()

const day_file = "data/weir/1970-01-01.csv"
const corrections_file = "data/weir/1970-01-01.corrections.csv"
const given_up = ",1970-01-02T00:00:00Z,1970-02-01T00:00:00Z"
const window = 24h * 99_999

// A row of a day's file, at this hour of 1970-01-01.
fn row(hour: Int, cells: Str) -> Text { "{utc.format(hour * 3600)},{cells}\n" }

// Rechecks a day that has these rows, and returns the outcome and how many requests were made.
fn recheck(
  rows: Str,
  reply: [(Int, Text)],
  within_last: Duration = window,
) -> (rechecks.Outcome?, Int) {
  io.make_folders("data/weir")
  io.save(day_file, "{day_header}{rows}")
  body = fake_service.reply("weir", reply.map(((hour, level)) => reading(hour * 3600, level)))
  var http = web.FakeHttp { replies: [web.reply(200, body)] }

  gauges = service.at("https://gauges.example", 10s)
  worker = Worker { service: gauges, archive: Archive { folder: "data" }, patience: 1 }
  policy = rechecks.Policy { window: within_last, period: 24h }
  check = rechecks.Check { day: 0, until: 86_399, policy, notes: 0 }
  var outcome: rechecks.Outcome? = none
  with Http = edit http {
    outcome = some(
      worker.recheck(Station { id: "weir", interval: 3600, since: 0 }, check)
    ) catch _ {
      none
    }
  }

  (outcome, http.sent.size)
}

test "a recheck corrects what has changed, saves what's new, and leaves the rest" {
  levels = row(0, "1.000,,") + row(1, "1.000,,") + row(2, "1.000,,")
  reply: List<(Int, Text)> = [
    (0, "1"),
    (0, "7"),
    (1, "1.12"),
    (1, "8"),
    (3, "3"),
    (3, "9"),
    (5, "5"),
  ]
  expect recheck(levels + row(3, given_up) + row(4, given_up), reply) == (:rechecked, 1)
  expect io.read_text(day_file)
    == day_header + levels + row(3, "3.000,,") + row(4, given_up) + row(5, "5.000,,")
  expect io.read_text(corrections_file)
    == corrections_header + row(1, "1.120,{utc.format(utc.now())}")
}

test "a day with no level, or outside the window, gets no request" {
  expect recheck(row(0, given_up), [(0, "1")]) == (:no_level, 0)
  expect recheck(row(0, "2.000,,"), [(0, "1")], 1s) == (:outside_window(6h), 0)
}

test "damaged corrections fail the recheck before its request" {
  io.make_folders("data/weir")
  io.save(corrections_file, "oops")
  expect recheck(row(0, "2.000,,"), [(0, "1")]) == (none, 0)
}

test "an ignored row is kept, and is corrected once its time has a level" {
  ignored = corrections_header + row(1, "9.000,1970-01-02T00:00:00Z")
  io.make_folders("data/weir")
  io.save(corrections_file, ignored)
  expect recheck(row(0, "2.000,,"), [(1, "1")]) == (:rechecked, 1)
  expect io.read_text(corrections_file) == ignored + row(1, "1.000,{utc.format(utc.now())}")
}
