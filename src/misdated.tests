// The worker while the service gives a reading from the future as a station's latest.
import server/scenarios { Peers, read_file, wait }
import ./fake_service { FakeService, has_exactly, hour, start_worker, today, with_gauges }

with scenarios, Peers = FakeService {}

// 2036-01-01T00:00:00Z
const far_ahead = 2_082_758_400

test "it saves three days and keeps up, and never saves the misdated reading" {
  with_gauges(["avon"], today - 48 * hour, () => {
    Peers.misdated = far_ahead
    worker = start_worker("--retry-budget 2 --refill 24h")
    wait(5s)
    expect has_exactly("avon", today - 48 * hour, today + 9 * hour)
    expect worker.stderr().contains("the latest reading is dated in the future, at 2036-01-01")

    Peers.requests.clear()
    wait(3h)
    expect has_exactly("avon", today - 48 * hour, today + 12 * hour)
    expect Peers.requests.map(request => request.range is none)
      == [true, false, true, false, true, false]
    expect read_file("data/avon/2036-01-01.csv") is none
  })
}
