// Which missing observations to ask for, when to ask again, and when to give up.
import ./records { Entry, Misses, Record }
import ./utc { Time }

// For how many seconds the service has to lack an observation before it's given up.
pub type Patience = Int where 1 <= it <= 1 << 41

// The bounds, in seconds, of the wait before a missing observation is asked for again.
pub const shortest_wait = 5 * 60
pub const longest_wait = 6 * 60 * 60

// Whether the observation is saved, or the service has said that it lacks it on two occasions that
// are `patience` apart.
pub spec fn is_settled(record: Record, slot: Time, patience: Int, now: Int) -> Bool {
  match record.entries.get(slot) {
    none => false
    some(:observed(_)) => true
    some(:missed(misses)) => misses.first + patience <= misses.last <= now
  }
}

// Whether it's time to ask for the observation. One that was missed is due again after as long as
// it has been missed, but from 5 minutes to 6 hours, or as soon as another miss would give it up.
pub spec fn is_due(record: Record, slot: Time, patience: Int, now: Int) -> Bool {
  not is_settled(record, slot, patience, now)
    and if record.entries.get(slot) is some(:missed(misses)) {
      waited = now - misses.last
      waited < 0
        or waited >= 6 * 60 * 60
        or (waited >= 5 * 60 and waited >= misses.last - misses.first)
        or now >= misses.first + patience
    }
}

// Misses that are dated in the future were noted by a wrong clock, so they settle nothing.
pub fn is_given_up(misses: Misses, patience: Patience, now: Time) -> Bool {
  misses.last - misses.first >= patience and misses.last <= now
}

// Returns how many seconds to wait before asking for an observation, or none to never ask again.
// The waits double, since each is as long as the observation has been missed so far.
fn wait_to_ask(entry: Entry?, patience: Patience, now: Time) -> Int? {
  match entry {
    none => 0
    some(:observed(_)) => none
    some(:missed(misses)) if is_given_up(misses, patience, now) => none
    some(:missed(misses)) if misses.last > now => 0
    some(:missed(misses)) => {
      wait = (misses.last - misses.first).clamp(shortest_wait, longest_wait)
      max(min(misses.last + wait, misses.first + patience) - now, 0)
    }
  }
}

// What a day's record needs next. `ask` includes both of its ends.
pub type Need = nothing | wait(seconds: Int) | ask(first: Time, last: Time)

// `slots` are the times that the record should have.
pub fn need(record: Record, slots: [Time], patience: Patience, now: Time) -> Need {
  // A day is finished exactly when each of its observations is saved or has been missed for long
  // enough.
  claim (result is :nothing) == every slot in slots { is_settled(record, slot, patience, now) }

  // Every observation that's due is asked for, including each that never has been. The request
  // reaches no further than those.
  claim every slot in slots {
    if is_due(record, slot, patience, now) { result is :ask(first, last) and first <= slot <= last }
  }

  claim if result is :ask(first, last) {
    slots.has(first)
      and is_due(record, first, patience, now)
      and slots.has(last)
      and is_due(record, last, patience, now)
  }

  // An unfinished day is never put off for long. A wait ends just as the first observation falls
  // due, so the next visit makes a request.
  claim if result is :wait(seconds) { 0 < seconds <= 6 * 60 * 60 }
  claim if result is :wait(seconds) {
    (any slot in slots { is_due(record, slot, patience, now + seconds) })
      and every slot in slots { not is_due(record, slot, patience, now + seconds - 1) }
  }

  // Whatever the schedule of waits, a gap that's open never goes 6 hours without being asked for.
  claim every slot in slots {
    if record.entries.get(slot) is some(:missed(misses)) and misses.last - misses.first < patience {
      match result {
        :nothing => false
        :wait(seconds) => now + seconds <= misses.last + 6 * 60 * 60
        :ask(first, last) => first <= slot <= last or now < misses.last + 6 * 60 * 60
      }
    }
  }

  var need = Need.nothing
  for slot in slots {
    seconds = wait_to_ask(record.entries.get(slot), patience, now) else continue
    need = match need {
      :ask(first, last) if seconds == 0 => :ask(min(first, slot), max(last, slot))
      :ask(_, _) => need
      :nothing | :wait(_) if seconds == 0 => :ask(slot, slot)
      :nothing => :wait(seconds)
      :wait(shortest) => :wait(min(shortest, seconds))
    }
  }

  need
}

// Widens the need to ask for these times too.
pub fn Need.and_ask(self, times: [Time]) -> Need {
  claim if times.is_empty() { result == self }
  claim every at in times { result is :ask(first, last) and first <= at <= last }
  claim if self is :ask(from, to) { result is :ask(first, last) and first <= from and to <= last }

  // The request reaches no further than that.
  claim if result is :ask(first, last) {
    (times.has(first) or (self is :ask(from, _) and first == from))
      and (times.has(last) or (self is :ask(_, to) and last == to))
  }

  (some(earliest), some(latest)) = (times.min(), times.max()) else return self
  match self {
    :ask(first, last) => :ask(min(first, earliest), max(last, latest))
    :nothing | :wait(_) => :ask(earliest, latest)
  }
}

pub type State = open | given_up

// Returns none if the observation is saved.
pub fn state(record: Record, slot: Time, patience: Patience, now: Time) -> State? {
  claim (result is none) == (record.level_at(slot) is not none)

  // What's called open is just what the worker will still ask for.
  claim (result == :open) == not is_settled(record, slot, patience, now)

  match record.entries.get(slot) {
    some(:observed(_)) => none
    some(:missed(misses)) if is_given_up(misses, patience, now) => :given_up
    some(:missed(_)) | none => :open
  }
}
