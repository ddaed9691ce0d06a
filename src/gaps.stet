// Which missing observations to ask for, when to ask again, and when to give up.
import ./records { Entry, Misses, Record }
import ./utc { Time }

// For how many seconds the service has to lack an observation before it's given up.
pub type Patience = Int where 1 <= it <= 1 << 41

const shortest_wait = 5 * 60
const longest_wait = 6 * 60 * 60

// Misses that are dated in the future were noted by a wrong clock, so they settle nothing.
pub fn is_given_up(misses: Misses, patience: Patience, now: Time) -> Bool {
  misses.last - misses.first >= patience and misses.last <= now
}

// Returns how many seconds to wait before asking for an observation, or none to never ask again.
// The waits double, since each is as long as the observation has been missed so far.
fn wait_to_ask(entry: Entry?, patience: Patience, now: Time) -> Int? {
  match entry {
    none => 0
    some(:observed(_)) => none
    some(:missed(misses)) if is_given_up(misses, patience, now) => none
    some(:missed(misses)) if misses.last > now => 0
    some(:missed(misses)) => {
      wait = (misses.last - misses.first).clamp(shortest_wait, longest_wait)
      max(min(misses.last + wait, misses.first + patience) - now, 0)
    }
  }
}

// What a day's record needs next. `ask` includes both of its ends.
pub type Need = nothing | wait(seconds: Int) | ask(first: Time, last: Time)

// `slots` are the times that the record should have.
pub fn need(record: Record, slots: [Time], patience: Patience, now: Time) -> Need {
  // A day is finished exactly when each of its observations is saved or has been missed for long
  // enough.
  claim (result is :nothing) == every slot in slots {
    record.level_at(slot) is not none
      or (record.entries.get(slot) is some(:missed(misses))
        and misses.first + patience <= misses.last <= now)
  }

  // An observation that has never been asked for is asked for at once.
  claim every slot in slots {
    if not record.entries.has(slot) { result is :ask(first, last) and first <= slot <= last }
  }

  // An unfinished day is never put off for long.
  claim if result is :wait(seconds) { 0 < seconds <= 6 * 60 * 60 }

  var need = Need.nothing
  for slot in slots {
    seconds = wait_to_ask(record.entries.get(slot), patience, now) else continue
    need = match need {
      :ask(first, last) if seconds == 0 => :ask(min(first, slot), max(last, slot))
      :ask(_, _) => need
      :nothing | :wait(_) if seconds == 0 => :ask(slot, slot)
      :nothing => :wait(seconds)
      :wait(shortest) => :wait(min(shortest, seconds))
    }
  }

  need
}

pub type State = open | given_up

// Returns none if the observation is saved.
pub fn state(record: Record, slot: Time, patience: Patience, now: Time) -> State? {
  match record.entries.get(slot) {
    some(:observed(_)) => none
    some(:missed(misses)) if is_given_up(misses, patience, now) => :given_up
    some(:missed(_)) | none => :open
  }
}
