# Notes

## Rules that must always hold
1. A live reading that's due never waits behind history or an extra request that hasn't started, and a
   recheck never starts ahead of a ready backfill that isn't failing.
2. No more requests are in flight than I allowed, and none outlasts its timeout.
3. A station never fails more often than its budget allows, and never spends another's budget.
4. Every station gets its turn, however many of the others are failing or silent. Extra requests never stop
   another station's history, and history that keeps failing, at any station, never stops a station's rechecks.
5. No first level or correction is ever lost, changed or saved twice, whenever the worker is stopped, and no
   correction repeats the level before it.
6. A gap stays open until its observations are in my files, whenever the worker is stopped.
7. A gap is given up only because the service kept saying that it doesn't have it. So a miss is noted only on
   a 200, and never for a garbled level or for a time after the newest live reading saved.
8. Every level that's saved is exactly one that the service gave for that time, and a bad level never costs me
   a good one in the same reply.
9. A level that stays bad never sets off a stream of repeated requests.
10. `series` gives each time once, at its current level.

## Other rules
README.md explains most of the terms. *History* is backfills and rechecks together. The *newest reading* is the
newest live one that this run has saved. A station's backfill is *failing* from when one fails until one is answered.

### Live readings
- A live reading is due at the start, at each of the station's times to report, and after a failure's pause.
  If a time to report comes during a live request that doesn't bring its reading, that's due as soon as the
  request is answered, unless the request took a whole interval.
- A late reading gets an extra request after as long as it's overdue, but at least 10 s and at most a fifth of
  the interval. Being late isn't a failure, but an extra request that fails is a failed live request.
- A failed live request is due again only after its pause, even one that outlasts the interval. The pause
  leaves about half of the slots' time to the others. It's at least 2 s, and otherwise at most twice as long as
  the station has been failing. After a long outage in which requests hang, it's up to 17 minutes with 200
  stations and the default options.
- A rejected reading is logged, isn't a failed attempt and gets no extra requests. Gaps are then looked for up to
  the time of that reply, and rechecks go as far. Only a good reading ends that, and not a latest that fails or is empty.
- During a rejection, an open time after the newest reading is asked for after each such reply until it's a day old,
  and otherwise every 6 hours. It keeps any misses from an earlier run, but is asked for as if it had none.

### Budgets and turns
- A station has at most one live request and one historical request in flight. A backfill is ready if it's due,
  its station has no history in flight, and it can afford one. So one station's long backfill leaves the spare
  slots to the others' rechecks.
- Only failures spend a budget. History never takes a station's last attempt, which is kept for its live reading.
- Each request has a connection of its own.
- Budgets start full after a restart, so a worker that's restarted often can fail more often than they allow.
- A file that can't be read or saved is a failed attempt for its station.
- While extra requests and history are both ready, neither starts twice running, and neither waits for the other
  when that has nothing ready.
- A job that turns out to need no request uses no turn. So with one slot, extra requests wait while a restart
  reads through the files that it already has.
- A failing backfill takes turns with all stations' rechecks for the slots, and with its own station's for the
  budget. While it waits for a recheck, it also waits for the backfills that go ahead of that. Otherwise it keeps
  its place among them. A recheck's answer doesn't end the failing, but a restart does.
- Other stations' rechecks that time out can slow a station's to one in each round.
- A day whose backfill or recheck fails is put off for 5 s, which doubles each time up to an hour. The two
  have separate pauses.
- Of a station's days, the one that has been due for longest goes next. But after a day's backfill fails twice
  running, the days that haven't failed go first for 100 visits.

### Gaps
- Unless the latest reading is rejected, gaps are looked for only up to the newest reading. So a silent gauge's
  times aren't asked for or given up until it reports again, and `gaps` lists them as open.
- Gaps are filled from the newest day to the oldest. A new gap doesn't wait for the end of that sweep.
- Up to the newest reading, a garbled time rests for 6 hours after each answer, or until the next start. Its first
  rest in a run may be as short as 5 minutes, so that it ends with the day's others and they share a request. A
  request for the times around it covers it too. A later time is asked for just as one that the service lacks.
- A garbled level doesn't start the wait for giving up afresh, since the misses in the files stand. So after days
  of garbled levels, one `null` gives the time up if its first miss is `--give-up-after` old.
- A backfill's range begins at the first scheduled time that it asks for, and ends one second before the one that
  follows the last. It goes no further than its day, or than gaps are looked for.
- So unless it's seen as the latest or a recheck brings it, a reading that's off the schedule isn't fetched if it's
  before its day's first scheduled time, its day has none, or the scheduled time before it is no longer asked for.
  If all of a gauge's readings are off its schedule, every scheduled time is given up in the end.

### Rechecks
- Only a recheck makes a correction. A live reading or a backfill that brings another level changes nothing.
- A day is due at each start, the newest first, and when it gets its first level. One whose file has only misses
  keeps its place in line if it gets a level before its turn.
- A recheck asks for its day only as far as gaps are looked for, so a day that begins after that isn't rechecked.
- A recheck also saves a level for a time that has none, even one that was given up. It notes no misses, and the
  log says how many corrections it made.
- `since` doesn't limit a recheck, which begins at midnight. A day before `since` is rechecked if it has a
  level, and any other levels that the service has for it are saved too.
- If a station's folder can't be listed at the start, that's logged, and its days are due for a recheck only
  as its backfill gets through them.
- Corrections for a time with no first level are ignored. If it gets one, they count from then on, so an old one
  can be its current level until a recheck corrects it.
- `--recheck-every` does nothing without `--recheck`.

### Replies
- If a reply has a time twice, its first good level counts, and a garbled level counts ahead of a `null`. A quoted
  `"null"` or `""` is garbled.
- A reply whose levels are all bad isn't a failed attempt. But the whole reply fails for broken JSON, such as a bare
  `NaN`, for `level_m` twice in one observation, for another station's name, or for a time that's unreadable or
  wasn't asked for. So does a latest reply with two readings, even if their levels are bad or they're for one time.
- A reply with bad levels gets one line in the log, with how many there were and the earliest time. That counts one
  whose time is there twice or already has a level. A reply that fails is logged only as a failure, and a bad latest
  level only as that, even if it's misdated too.

### Files and commands
- A bad level or an extra column makes a file damaged. Deleting a day's file has that day fetched again. Damaged
  corrections fail that day's rechecks and stop `series`, but nothing else reads them.
- The list of stations is read once, at the start. A file that's deleted after its day was finished is
  noticed at the next start.
- Ids have only ASCII letters, digits, `-`, `_` and `.`, don't begin with a dot, and have to differ by
  more than case. Intervals are whole seconds, up to 366 days.
- A station with no folder of its own is just open. If `--data` isn't a folder, `gaps` and `series` name it.
- `series` prints just its header if the range is empty, as when a station hasn't begun.

### A wrong clock
- Waits aren't shortened when the clock is put forward or the machine wakes from sleep. The next live
  reading can then be late by up to one interval.
- If the clock jumps ahead, a gap can be given up early by that much. Misses that are dated in the future settle
  nothing, so when the clock is put right, `gaps` lists the gap as open and it's asked for within 6 hours. But if
  the clock stays wrong for about as long as the jump, the gap stays given up.
- A backfill fails while the clock is more than 5 minutes behind the station's newest reading, since its misses
  would be backdated. For a silent gauge, a clock that's behind can shorten the wait by as long as that silence.
- A day that a wrong clock puts outside `--recheck` is due again within 6 hours of the clock being put right.
  But a clock that's far ahead can drop days until the next start: those before `since` if it's wrong at the
  start, and any day while the station's latest is rejected.
