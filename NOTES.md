# Notes

## Open questions
- **Should a garbled level start the wait for giving up afresh?** It doesn't, since misses in the files stand.
  So after days of garbled levels, one `null` gives the time up if its first miss is `--give-up-after` old.

## Rules that must always hold
1. A live reading that's due never waits behind history, a recheck or an extra request that hasn't started.
2. No more requests are in flight than I allowed, and none outlasts its timeout.
3. A station never fails more often than its budget allows, and never spends another's budget.
4. Every station gets its turn, however many of the others are failing.
5. An observation that's saved is never lost, changed or saved twice.
6. A gap stays open until its observations are in my files, whenever the worker is stopped.
7. A gap is given up only because the service kept saying that it doesn't have it, and never because
   requests failed or its level was garbled.
8. However many gauges are silent, their extra requests never stop another station's history.
9. A miss is noted only on a 200, and never for a time after the newest live reading saved.
10. No first level or correction is ever lost or changed, whenever the worker is stopped, and no correction
    repeats the level before it.
11. A recheck never starts ahead of a due live reading, or of a ready backfill that isn't failing.
12. `series` gives each time once, at its current level.
13. A bad level never costs me a good one in the same reply.
14. Every level that's saved is exactly one that the service gave for that time.
15. A level that stays bad never sets off a stream of repeated requests.
16. History that keeps failing, at any station, never stops a station's rechecks.

## Other rules
- Unless the latest reading is rejected, gaps are looked for only up to the newest live reading that this
  run has saved. So a station whose latest has only failed or been empty isn't backfilled, and a silent
  gauge's times aren't asked for or given up until it reports again. `gaps` lists them as open, up to the
  present.
- History is filled from the newest day to the oldest. A new gap doesn't wait for the end of that sweep.
- A station has at most one live request and one historical request in flight. A recheck is a historical
  request, and counts as history in the rules on budgets and turns with extra requests.
- Only failures spend a budget. History never takes a station's last attempt, which is kept for its live
  reading.
- Budgets start full after a restart, so a worker that's restarted often can fail more often than they
  allow.
- A failed live request is due again only after its pause, even one that outlasts the interval. The pause
  is long enough to leave about half of the slots' time to the others. It's at least 2 s, and otherwise at
  most twice as long as the station has been failing. After a long outage in which requests hang, it's up
  to 17 minutes with 200 stations and the default options.
- A day whose backfill or recheck fails is put off for 5 s, which doubles each time up to an hour. The two
  have separate pauses.
- A day's file keeps the first level saved. Only a recheck makes a correction, so a live reading or a
  backfill that brings another level for that time changes nothing.
- A backfill is ready if it's due, its station has no historical request in flight, and it can afford one.
  So one station's long backfill leaves the spare slots to the others' rechecks.
- Stations take turns at rechecks, except that one with a failing backfill waits for that to have its turn.
  So other stations' rechecks that time out can slow a station's to one in each round.
- A day that turns out to need no request uses no turn, whether it's a recheck's or a failing backfill's.
- A backfill has failed, and hasn't been answered, if its file or its answer can't be read or saved. A
  recheck's answer doesn't end the failing, but a restart does.
- A failing backfill that's waiting for a recheck also waits for the backfills that go ahead of that
  recheck. Otherwise it keeps its place among them.
- A station isn't rechecked until its gaps are looked for, and nor is a day that begins after that point.
- `since` doesn't limit a recheck. It begins at midnight, and a day before `since` is rechecked if it has a
  level. So it also saves any levels that the service has for such a day before `since`.
- If a time with ignored corrections gets a first level, its rows count from then on, so an old one can be
  its current level until a recheck corrects it.
- When a day was last rechecked isn't saved, so each start has all of them due, the newest first. A day
  whose file has only misses keeps its place in line if it gets a level before its turn.
- A day that a wrong clock puts outside `--recheck` is due again within 6 hours of the clock being put right.
  But a clock that's far ahead can drop days until the next start: those before `since` if it's wrong at the
  start, and any day while the station's latest is rejected.
- If a station's folder can't be listed at the start, that's logged, and its days are due for a recheck only
  as its backfill gets through them.
- `--recheck-every` does nothing without `--recheck`.
- A live reading is due at the start, at each of the station's times to report, and after a failure's
  pause. If a time to report comes during a live request that doesn't bring its reading, that's due as
  soon as the request is answered, unless the request took a whole interval.
- A live reading that's late gets an extra request after as long as it's overdue, but at least 10 s and at
  most a fifth of the interval. Being late isn't a failure, but an extra request that fails is a failed
  live request.
- Extra requests aren't due, and take turns with history. While both kinds are ready, neither starts twice
  without the other starting in between. Neither waits when the other has nothing ready.
- A visit that only reads a file doesn't use history's turn, since the turns are between requests. So with
  one slot, extra requests wait while a restart reads through the files that it already has.
- Waits aren't shortened when the clock is put forward or the machine wakes from sleep. The next live
  reading can then be late by up to one interval.
- A rejected latest reading isn't a failed attempt, and gets no extra requests. The latest is next asked
  for at the station's next time to report.
- Only a good reading ends a rejection, and not a latest that fails or is empty. Until then, the gaps up to
  the last rejected reply are still asked for every 6 hours, and no later ones are.
- While a rejection lasts, a time after the newest reading that has misses from an earlier run keeps
  them unchanged. Unless it's given up, it's asked for as if it had none.
- A backfill is a failed attempt too, while the clock is more than 5 minutes behind the station's newest
  reading. Its misses would be backdated, and so given up too soon.
- A gauge whose readings are all off its schedule has every scheduled time missed, and given up in the end.
- Up to the newest reading, a garbled time rests for 6 hours after each answer. Its first rest in a run may
  be as short as 5 minutes, so that it ends with the day's others and they share a request. A request for
  the times around it covers it too. A later one is asked for just as one that the service lacks.
- A quoted `"null"` or `""` is garbled.
- The log counts every bad level in a reply, even one whose time is there twice or already has a level. A
  reply that fails is logged only as a failure.
- A latest reply with two readings fails even if their levels are bad, or they're for one time. So does any
  reply with a bare `NaN`, which is broken JSON, or with `level_m` twice in one observation.
- A latest reading with a bad level is logged only for that, even if it's misdated too.
- A file that can't be read or saved is a failed attempt for its station. A damaged file, or one with
  extra columns, is logged and never overwritten. Deleting it has that day fetched again.
- The list of stations is read once, at the start. A file that's deleted after its day was finished is
  noticed at the next start.
- Ids have only ASCII letters, digits, `-`, `_` and `.`, don't begin with a dot, and have to differ by
  more than case. Intervals are whole seconds, up to 366 days.
- Misses that are dated in the future came from a wrong clock, so `gaps` lists those times as open, and
  they're asked for again at their day's next visit, which is due within 6 hours.
- Misses are dated by the machine's clock. If it jumps ahead, a gap can be given up early by that much, and
  opens again when the clock is put right. But if it stays wrong for about as long as the jump, the gap
  stays given up. A clock that's behind is noticed only by the station's newest reading, so for a silent
  gauge it can shorten the wait by as long as that silence.
- `series` prints just its header if the range is empty, as when a station hasn't begun.
