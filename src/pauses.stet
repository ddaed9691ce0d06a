// How long a day is put off when its backfill or its recheck fails.

pub type Pause = Duration where 5s <= it <= 1h

pub const first = 5s
const longest = 1h

// Returns the pause for the failure after this one.
pub fn next(pause: Pause) -> Pause { min(pause * 2, longest) }
