import system { FakeDisk }

with Fs, Disk, FileInfo, FileControl = FakeDisk.new()

const corrections_file = "data/weir/1970-01-01.corrections.csv"

// Saves a reply with this level for midnight, and returns how many levels that corrected.
fn recheck(level: records.Level, now: Time) -> Size {
  archive = Archive { folder: "data" }
  reply = [Observation { time: 0, level }]
  archive.correct("weir", archive.save("weir", 0, reply, [], now), reply, now)
}

test "the corrections' file exists only once there's one, and the first level stays" {
  expect recheck(1.25, 10) == 0
  expect io.list_names("data/weir") == ["1970-01-01.csv"]

  expect recheck(1.37, 20) == 1
  expect recheck(1.37, 30) == 0
  expect recheck(1.25, 40) == 1
  expect recheck(1.3, 5) == 1
  expect io.read_text(corrections_file) == """
    time,level_m,fetched
    1970-01-01T00:00:00Z,1.370,1970-01-01T00:00:20Z
    1970-01-01T00:00:00Z,1.250,1970-01-01T00:00:40Z
    1970-01-01T00:00:00Z,1.300,1970-01-01T00:00:05Z

    """
  expect Archive { folder: "data" }.read("weir", 0).level_at(0) == 1.25
}

test "damaged corrections are never overwritten" {
  _ = recheck(1, 10)
  io.save(corrections_file, "oops")
  expect recheck(each(1, 2), 20) fails error.Error { .. }
  expect io.read_text(corrections_file) == "oops"
}
