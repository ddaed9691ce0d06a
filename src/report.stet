// The list of gaps that `gauges gaps` prints.
import ./archive { Archive }
import ./gaps
import ./stations { Station }
import ./utc { Time }

pub const header = "station,first,last,observations,state"

// Consecutive observations that are missing, and are all in the same state.
pub data Gap { first: Time, last: Time, state: gaps.State }

// Returns the station's gaps up to now, oldest first.
pub fn find_gaps(
  archive: Archive,
  station: Station,
  patience: gaps.Patience,
  now: Time,
) -> List<Gap> {
  var found = List<Gap>()
  for day in utc.day_of(station.since)..=utc.day_of(now) {
    record = archive.read(station.id, day)
    for slot in station.slots_on(day, now) {
      state = gaps.state(record, slot, patience, now) else continue
      if edit found.last() is some(gap)
          and gap.last + station.interval == slot
          and gap.state == state {
        gap.last = slot
      } else {
        found.push(Gap { first: slot, last: slot, state })
      }
    }
  }

  found
}

pub fn row(station: Station, gap: Gap) -> Text {
  count = (gap.last - gap.first) / station.interval + 1
  "{station.id},{utc.format(gap.first)},{utc.format(gap.last)},{count},{gap.state.name}"
}
