// When to ask again for a day's times whose levels were garbled. Those get no misses in the file,
// so without a rest they'd be asked for again at once.
import ./missing
import ./utc { Time }

// A garbled time is asked for no more often, and no more seldom, than one that the service lacks
// may be.
const shortest = 1s * missing.shortest_wait
const longest = 1s * missing.longest_wait

// When each time's rest ends.
pub type Rests = Map<Time, MonotonicTime>

// The service's answer for the times from `first` to `last`, of which it garbled these.
pub data Answered { first: Time, last: Time, garbled: List<Time> }

// Returns the rests that aren't over.
pub fn current(rests: Rests, now: MonotonicTime) -> Rests {
  claim every at: Time {
    result.get(at) == if rests.get(at) is some(end) and now < end { end } else { none }
  }

  var left = copy rests
  left.retain((_, end) => now < end)
  left
}

// Returns the day's rests after this answer. A time's first rest ends with the day's others if it
// can, so that they share one request. They're never given up, and would otherwise pile up.
pub fn after(rests: Rests, answer: Answered, now: MonotonicTime) -> Rests {
  claim every at: Time {
    if not answer.garbled.has(at) {
      result.get(at) == if answer.first <= at <= answer.last { none } else { rests.get(at) }
    } else if rests.has(at) {
      result.get(at) == now + 6h
    } else {
      result.get(at) is some(end) and now + 5m <= end <= now + 6h
    }
  }

  var next = copy rests
  next.retain((at, _) => not (answer.first <= at <= answer.last))
  shared = next.values().filter(end => now + shortest <= end <= now + longest).max()
  for at in answer.garbled {
    next[at] = if shared is some(end) and not rests.has(at) { end } else { now + longest }
  }

  next
}
