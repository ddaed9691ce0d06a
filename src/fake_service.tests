// A fake of the gauge service, and helpers for the tests that run the worker against it. A gauge
// reports on the hour unless it's given an interval. Each test begins on 2027-03-01 at 09:00 UTC.
import server/scenarios {
  Behavior, FakeResponse, HostProcess, PeerRequest, Peers, peer_address, read_file,
  set_peer_behavior, start_command, write_file,
}
import ./commands { day_header, with_stations }
import ./utc { Time }

pub const hour = 3600

// 2027-03-01T00:00:00Z
pub const today = 1_803_859_200

// `range` is none in a request for the latest reading.
pub data Request { at: Moment, station: Text, range: (Time, Time)? }

// The minutes since the test began.
pub fn Request.minute(self) -> Int { (@at.seconds() - today - 9 * hour) / 60 }

pub shared type FakeService {
  pub requests: List<Request> = [],
  pub lost: Set<Time> = Set(),           // It has no observation for these times.
  pub revised: Map<Time, Text> = Map(),  // It now gives these levels for these times.
  pub intervals: Map<Text, Int> = Map(),
  pub lateness: Int = 0,  // Every gauge stamps its readings this many seconds after its schedule.
  pub silent_after: Map<Text, Time> = Map(),  // These gauges have stopped reporting.
  pub misdated: Time? = none,  // It gives a reading with this time as every station's latest.
  pub newest_level: Text? = none,  // Each reading has this level until the next one comes.
  pub delay_ms: Int = 0,
  pub clock_error: Duration = 0s,          // How far the worker's clock is ahead of the gauges'.
  pub failing: Set<Text> = Set(),          // These stations' requests get a 500.
  pub failing_history: Set<Text> = Set(),  // These get one only for a range.
  pub hanging: Set<Text> = Set(),          // These are answered after a minute.
  pub hanging_history: Set<Text> = Set(),  // These are that slow only for a range.
  pub kept_from: Time? = none,             // A range that ends before this gets a 404.
}

pub FakeService is Peers {
  fn respond(edit self, request: PeerRequest) -> FakeResponse {
    ["GET", "stations", station, route] = request.route else return FakeResponse { status: 404 }
    range = if route == "latest" {
      none
    } else {
      (query_time(request, "from"), query_time(request, "to"))
    }

    @requests.push(Request { at: request.at, station, range })
    if @failing.has(station) or (range is not none and @failing_history.has(station)) {
      return FakeResponse { status: 500 }
    }

    if range is some((_, to)) and @kept_from is some(oldest) and to < oldest {
      return FakeResponse { status: 404 }
    }

    interval = @intervals.get(station) else hour
    now = (request.at - @clock_error).seconds()
    newest =
      (min(now, @silent_after.get(station) else now) - @lateness) / interval * interval + @lateness
    (first, last) = range else (newest - 24 * interval, newest)
    earliest = (first - @lateness).ceil_div(interval) * interval + @lateness
    var times =
      every_interval(earliest, min(last, newest), interval).filter(at => not @lost.has(at))

    if range is none and @misdated is some(at) { times.push(at) }
    sent = if range is none { times.last_items(1) } else { times[..] }
    readings = sent.map(at => match @newest_level {
      some(metres) if at == newest => reading(at, metres)
      else => reading(at, @revised.get(at) else level(station, at))
    })

    hangs = @hanging.has(station) or (range is not none and @hanging_history.has(station))
    FakeResponse {
      body: reply(station, readings),
      delay_ms: if hangs { 60_000 } else { @delay_ms },
    }
  }
}

pub fn FakeService.ranges_asked(self) -> List<(Time, Time)> {
  @requests.filter_map(request => request.range)
}

// When the service was asked for a range with this time in it.
pub fn FakeService.minutes_asked(self, at: Time) -> List<Int> {
  @requests
    .filter(request => request.range is some((first, last)) and first <= at <= last)
    .map(request => request.minute())
}

// Returns a reply's JSON.
pub fn reply(station: Str, readings: [Text]) -> Text {
  "\{\"station\":\"{station}\",\"observations\":[{readings.join(",")}]\}"
}

// Has one of avon's routes always give these readings, with this status.
pub fn always_reply(route: Str, readings: [Text], status: u16 = 200) {
  path = "/stations/avon/{route}"
  set_peer_behavior("gauges", Behavior {
    path,
    response: :status(status),
    body: reply("avon", readings),
  })
}

// As a level, this leaves `level_m` out.
pub const absent = ""

// Returns one observation's JSON.
pub fn reading(at: Time, metres: Str) -> Text {
  member = if metres == absent { "" } else { ",\"level_m\":{metres}" }
  "\{\"time\":\"{utc.format(at)}\"{member}\}"
}

fn every_interval(first: Int, last: Int, interval: Int) -> List<Time> {
  List.filled_by(max((last - first).floor_div(interval) + 1, 0), n => Time(first + n * interval))
}

fn query_time(request: PeerRequest, name: Str) -> Time {
  utc.parse(request.query.get(name) else "") else panic("a range has both of its ends")
}

fn level(station: Str, at: Time) -> Text { "{station.size}.{(at / hour % 1000).zero_pad(3)}" }

// Runs a scene on a machine that has a list of these stations.
pub fn with_gauges(ids: [Text], since: Time, scene: fn()) {
  _ = peer_address("gauges")
  with_stations(ids.map(id => "{id},1h,{utc.format(since)}\n").join(""), scene)
}

// With this budget, one failed attempt would stop the station's history for a day.
pub const tight_budget = "--retry-budget 2 --refill 24h"

pub fn start_worker(options: Str = "") -> HostProcess {
  start_command("run --stations stations.csv --data data --url {peer_address("gauges")} {options}")
}

pub fn row(station: Str, at: Time) -> Text { "{utc.format(at)},{level(station, at)},,\n" }

pub fn file_name(station: Str, at: Time) -> Text {
  "data/{station}/{utc.format_day(utc.day_of(at))}.csv"
}

pub fn corrections_file(at: Time) -> Text {
  file_name("avon", at).replace(".csv", ".corrections.csv")
}

// Gives the station the service's levels for these hours, as an earlier run would have.
pub fn save_levels(station: Str, first: Time, last: Time) {
  var files = Map<Text, Text>()
  for at in first..=last by hour {
    files.get_or_insert(file_name(station, at), day_header).add(row(station, at))
  }

  for name, contents in files { write_file(name, contents) }
}

// Whether the files of those days hold each time from `first` to `last` once, and nothing else.
pub fn has_exactly(station: Str, first: Time, last: Time, interval: Int = hour) -> Bool {
  var expected = Map<Text, Text>()
  for at in every_interval(first, last, interval) {
    expected.get_or_insert(file_name(station, at), day_header).add(row(station, at))
  }

  expected.all((file, contents) => read_file(file) == contents)
}
