# gauges

A worker that polls river gauges over HTTP and keeps a local copy of their observations complete. It
saves each station's latest reading, works out from its own files which earlier ones are missing, and
asks for those when no live reading is due. A reading that's late gets extra requests, which take turns
with the historical ones. It can also fetch the service's later corrections, and print a station's series.
You can stop it at any moment and start it again.

## Try it
You need Stet and Python 3. The folder example/ has a list with one station, and a stand-in for the gauge
service that has lost one reading. From the top of the project, build the program, start the stand-in, and
start the worker:

    stet build
    python3 example/service.py 8080 & service=$!
    sleep 1
    tmp/main run --stations example/stations.csv --data data --url http://127.0.0.1:8080 & worker=$!
    sleep 5

The worker saves the latest reading in the folder data, and then logs each earlier day as it fills it. Ask
what's still missing:

    tmp/main gaps --stations example/stations.csv --data data

Only the lost reading is. Its gap is `open`, so the worker will ask for it again.

    station,first,last,observations,state
    avon-bath,2027-01-02T06:00:00Z,2027-01-02T06:00:00Z,1,open

Now print that day's levels:

    tmp/main series --stations example/stations.csv --data data --id avon-bath \
      --from 2027-01-02T00:00:00Z --to 2027-01-02T18:00:00Z

Each time has its current level in metres, and the level that was first saved for it.

    time,level_m,first_level_m,state
    2027-01-02T00:00:00Z,1.240,1.240,saved
    2027-01-02T06:00:00Z,,,open
    2027-01-02T12:00:00Z,1.260,1.260,saved
    2027-01-02T18:00:00Z,1.270,1.270,saved

When you're done, stop both, and delete the folder data so that its made-up levels don't mix with real ones.

    kill $worker $service

## Running it
Build it with `stet release`, which writes out/main. List the stations in stations.csv. Each reports
at `since`, and every `interval` after that:

    station,interval,since
    avon-bath,15m,2027-01-01T00:00:00Z
    wye-ross,1h,2026-12-01T00:00:00Z

Then give `run` that list, a folder and your service's URL, as above. It runs until Ctrl-C or SIGTERM.

| Option | Default | Meaning |
|-|-|-|
| `--max-requests` | 4 | How many requests may be in flight together |
| `--timeout` | 10s | A request that takes longer has failed |
| `--retry-budget` | 5 | Each station's allowance of failed attempts, which is at least 2 |
| `--refill` | 1m | How long a station takes to get one attempt back |
| `--recheck` | off | Ask again for the days of this last stretch of time, such as `30d`, to get corrections |
| `--recheck-every` | 24h | How long after a day's last successful recheck it's due again |
| `--give-up-after` | 7d | How long the service has to lack an observation. Give `gaps` and `series` the same value |

Progress and failures go to standard error. The exit code is 2 for a bad option or list of stations,
and 1 if the folder is in use or can't be made, or if `gaps` or `series` can't read a file. It's 101 if
they can't write their output. Only `run` makes the folder. If `--data` isn't an existing folder, `gaps` and
`series` name it, print nothing and exit with 1. A station with no folder of its own is just open.

## Rechecks
The service's levels are provisional for weeks. With `--recheck 30d`, each day that has a level and overlaps
the last 30 days is asked for again, in one request for the whole day, as far as gaps are looked for. It's
due at the start or when it gets its first level, and then `--recheck-every` after each success.

A level that differs from the time's current one is saved as a correction, and the log says how many there
were. A level for a time that has none is saved as usual, even if it was given up. A time that the reply
lacks stays as it was. Rechecks wait until no live reading is due and no backfill is ready, except one
that's failing. Otherwise they count as historical requests.

From when a station's backfill fails until one gets an answer, it's *failing*, and only takes turns with
rechecks: with all stations' for the slots, and with its own station's for the budget. So old days that the
service keeps refusing don't stop your corrections.

## A station's series
This prints one station's levels, oldest first. You can run it while the worker runs.

    out/main series --stations stations.csv --data data --id avon-bath [--from TIME] [--to TIME]

    time,level_m,first_level_m,state
    2027-01-01T00:00:00Z,1.370,1.250,corrected
    2027-01-01T00:15:00Z,,,open
    2027-01-01T00:30:00Z,1.260,1.260,saved

There's a row for each scheduled time in the range, and for each level that was saved off the schedule.
`level_m` is the current level, and the state is `corrected` if that differs from the first. A time with no
level is `open` or `given_up`, as in `gaps`.

The range includes both ends. It defaults to the station's `since` and the present, and never goes past the
present. Give times as you give `since`. An unlisted id, a bad time or a `--from` after `--to` is exit code 2.
If either of a day's files is damaged or can't be read, the output ends before that day, with exit code 1.

## The files
Each station has a file for each day in UTC, such as data/avon-bath/2027-01-01.csv:

    time,level_m,first_missed,last_missed
    2027-01-01T00:00:00Z,1.250,,
    2027-01-01T00:15:00Z,,2027-01-06T09:00:00Z,2027-01-06T09:05:00Z

A row with no level says when the service first and last answered that it didn't have that observation. It's
asked for again after 5 minutes, and then less and less often, but at least every 6 hours. **It's given up
once those two answers are `--give-up-after` apart.** Failed requests don't count. To try again, raise that
option, or delete the row while the worker is stopped.

A day's corrections, if it has any, are in a second file, such as data/avon-bath/2027-01-01.corrections.csv:

    time,level_m,fetched
    2027-01-01T00:00:00Z,1.370,2027-01-04T09:00:00Z

They're in the order that they were made, and `fetched` is the clock's time. A time's current level is its
last row here, whatever the dates, or else its first level, which stays in the day's file. Rows for a time
with no first level are ignored. **If you delete a day, delete its two files together,** or the old
corrections will apply to the levels that are fetched next. A damaged file of corrections is never
overwritten. It fails that day's rechecks and stops `series`, but nothing else reads it.

## The gauge service
| Request | `observations` in the reply |
|-|-|
| `GET /stations/ID/latest` | The newest one, or none if the station has never reported |
| `GET /stations/ID/observations?from=TIME&to=TIME` | All that it has in that range, including both ends. A range is within one day |

    {"station": "avon-bath", "observations": [{"time": "2027-01-01T00:00:00Z", "level_m": 1.25}]}

Times are RFC 3339 in whole seconds, and levels are metres with up to three decimal places. Only a 200
is an answer. Any other reply, including a 202, a 206 or a 404, is a failed attempt, and nothing from it
is saved or noted.

A backfill's range begins at the first scheduled time that it asks for, and ends one second before the
scheduled time that follows the last. It stays within its day, and goes no further than gaps are looked for.
A reading that's off the schedule is saved, but fills no gap. **Unless it's seen as the latest, such a
reading can be left unfetched** if:
- It's before its day's first scheduled time, or on a day that has none. That includes one that's before
  `since`, one that's stamped early for the day's first time, and one that's stamped so late that it passes
  midnight.
- The scheduled time before it isn't asked for, because that has a level or was given up.
- It reached the service, or came within how far gaps are looked for, only after that time was last asked for.

A recheck fetches those too, but only for a day within `--recheck` that has a level.

A level is *bad* if `level_m` is absent or can't be saved exactly, such as `null`, `"ice"` or 1.2345. It's never
rounded. Its observation is skipped, and the rest of the reply is used. That isn't a failed attempt, even if
every level is bad, and a time that has a level keeps it. If a reply has a time twice, its first good level
counts. Each such reply gets one line in the log:

    avon-bath: 2 skipped for a bad level, the earliest at 2027-01-01T00:15:00Z

A `null` or absent level says that the service lacks the reading, so a backfill notes a miss. Any other bad
level is *garbled*, and is no miss, even beside a `null` for the same time. The time stays `open`, and is
asked for again at least every 6 hours, and after each start. **Misses that are already in your files
stand,** even those that an earlier version noted for a garbled level, so a time that was given up stays
given up. To try it again, raise `--give-up-after`, or delete its row while the worker is stopped.

Broken JSON, or a time that's unreadable or wasn't asked for, fails the whole reply, even beside a bad level.
A bad level in one of your files makes that file damaged.

A latest reading is *rejected* if its level is bad, or if it's *misdated*, which is more than 5 minutes
ahead. It's logged and isn't saved, and gets no extra requests. After each such reply, the station's gaps
are looked for up to the clock, so its good readings still arrive and its rechecks go on. Since the clock
may be what's wrong, a time after the newest live reading that this run has saved gets no row if the service
lacks it. It's asked for again after each such reply until it's a day old, and then every 6 hours. Once a
latest reading is good again, the usual rules apply.

## What's proved and what's tested
### Proved
A *job* is a live request, a recheck or a *visit*, which reads one day's file and asks for what it lacks. A
station's *backlog* is the days that still need a visit. Its *newest reading* is the newest live one that this
run has saved, whatever the files already hold. **A station isn't backfilled or rechecked until this run has
had a latest reading from it, even a rejected one.**

Requests:
- The scheduler starts no history, recheck or extra request while a live reading is due at a station that
  can afford to try it.
- After an answer, a live reading is due at the station's next time to report, and sooner only if such a
  time came during the request. After a failure, it's due within 2 s or twice as long as that station has
  been failing, whatever the others do.
- No recheck starts while any station could start a backfill that isn't failing. Otherwise a recheck counts
  as history in this list.
- A backfill is failing from a failure until an answer. While it and its station's recheck are both due, they
  take turns, and the one that's waiting doesn't count as ready. All the failing backfills also take turns
  with all the rechecks, while both are ready. A job that makes no request may give its turn back.
- While both are ready, extra requests and visits to history take turns. A visit that only reads a file
  may give its turn back. No slot is left idle while either is ready.
- No more jobs run at once than the limit, and a job calls the service at most once, on a connection of its
  own.
- Among the stations that are ready for the same kind of job, the one that has waited longest goes, and is
  then behind the others. A recheck that needed no request keeps its place.
- A job starts only if the station's budget could pay for all of its jobs failing, and history starts
  only with an attempt to spare. Each failure is charged once, to its own station, and nothing else is.
  The end of a job leaves other stations' budgets and due times alone.
- The worker makes requests only for the scheduler's jobs. It reports each one as it really ended,
  unless it's being stopped. It has the timeout, limits and `--give-up-after` that the command line gives.

Saving:
- A reply is accepted only if it's a 200, and is for the station that was asked about. Unless the job
  then fails or the reading is misdated, each of its good levels is passed to the save unchanged.
- A bad level never fails a reply. That's proved only for the step that checks a reply's station and times.
  That it can't fail the reading of the JSON, or the backfill or recheck afterwards, is only tested.
- A backfill or a recheck saves no level that wasn't in its reply. For a live request, that's only tested.
- A save writes to that station's file for the observations' day. It writes the record that the file held
  just then, with the new observations. No level is lost, changed or made up, and no time is there twice.
  Of two good levels in a reply for one time, the first counts.
  Nothing else writes to a station's files, except that a recheck saves corrections.
- A latest reading that has a bad level or is more than 5 minutes ahead is rejected. It isn't saved, and
  isn't charged as a failure. The next live request is then at the station's next time to report.

Filling gaps:
- Each day from `since` to a station's newest reading, or to the clock after a rejected one, joins its
  backlog, and leaves only when a visit reports it finished.
- The day that has been due for longest goes next, except that for 100 visits after a retry fails, days that
  are being retried go behind the others that are due. Neither a new reading nor another day's visit makes a
  day fall due later.
- A visit reports a day finished only from the file that it read. Each time on the station's schedule that
  day, up to the newest reading, has to have a level there, or two misses that are `--give-up-after` apart.
  If the second is dated after that reading, the day isn't finished, and is due again within 6 hours.
- A visit asks for each of those times that has never been asked for, or whose wait is over, unless it's
  resting. Otherwise the day is due again when the first wait or rest ends. A wait ends at most 6 hours after
  that time's last miss. After a failure, the day is due again within an hour.
- A visit's range ends one second before the scheduled time after the last that it asks for, or sooner only at
  the end of the day or of where gaps are looked for.
- Up to the newest reading, a scheduled time whose level is garbled in a backfill's reply gets a *rest* of 5
  minutes to 6 hours, and sets off no request until that ends.
- While the latest is rejected, a day is finished only if none of its times up to the clock is open. Once
  gaps are being looked for, each rejected reply has the last 24 hours due for a visit at once, as far back
  as the newest reading. A visit asks for each open time after that reading, but may leave out those that
  have been asked for already. The day is due again within 6 hours of the last visit that left none out.
- Misses are noted only after the service has answered a request for those times with a 200, and never for
  a time that's garbled in that reply or is after the newest reading. They're dated by the clock, and never
  more than 5 minutes before that reading.

Rechecks:
- With `--recheck`, a day is in line once a live reading is saved on it or a backfill has got through it,
  unless it's too old. It leaves only when it's too old or its file has no level. The day due longest goes
  next. It's due again `--recheck-every` after a success, and 5 s to an hour after a failure, and no other
  job moves that.
- Unless it fails, a recheck makes a request if the day overlaps the `--recheck` stretch and has a level, and
  not otherwise. It asks for the whole day, as far as gaps are looked for. The reply's new levels are saved
  first, with no misses.
- Each level that differs from its time's current one becomes a correction, dated by the clock, and nothing
  else does. So none repeats the level before it. Of two in a reply for one time, the first counts.
- Corrections are added after the bytes that their file held just then, and only if those could be read.
- Only rechecks and `series` read corrections.

The series:
- It reads just the days in the range, in order, up to the present, and stops early only at one whose files
  can't be read. Each day's rows are printed: one for each time in the range that's scheduled or has a
  level, oldest first, with its current and first levels, or else its state by the same rule as `gaps`.

Listing gaps:
- Neither `gaps` nor `series` begins its report until it has found that `--data` is a folder.
- For every station in the list, `gaps` finds exactly the times on its schedule, up to now, that have no
  level in its files. Each is in one gap, which is open or given up by the same rule as the worker's, and
  each gap is printed. Exit code 0 means that every station's files were read.

### Where the proofs stop
- They're about records, and not text. Turning a record or a correction into CSV and back, reading JSON,
  times and the list of stations, and spelling a file's name, a request's URL or a row of `gaps` or `series`
  are only tested. That includes choosing between `saved` and `corrected`, telling a good level from a
  bad one without rounding it, and telling a garbled one from a `null`.
- They rely on Stet's library to replace a file atomically and durably, to end a request at its timeout,
  to send it only once on a new connection, and to refill a budget at the right rate.
- They say when a job is due, and that the idle time which the scheduler gives ends by then. That the
  worker really wakes up and gets to it is only tested. So is that it tells the scheduler the right time,
  and how long a failure took.
- They take the clock's word for the date. NOTES.md says what a wrong one can still do.

### Checked as it runs
- A budget has an attempt left when a failure is charged, and a day is in the backlog, or in line for a
  recheck, when its visit ends. If not, the worker panics.

### Only tested
Most of these run the whole program against a fake service on a simulated machine.
- Timeouts, the number of requests that the service sees at once, how many failures a budget allows over
  time, and that stations whose live requests keep failing leave half of the slots' time to the others.
- That a free slot asks for a live reading on time, and that a late one is asked for again soon.
- That with one slot and up to 20 silent gauges, history gets every other request that isn't due, and each
  gauge is still asked in every interval if there's time for that.
- That beside a rejected reading, a time that the service lacks is asked for after each reply for a day,
  and then every 6 hours, and no more often.
- That a level which stays bad spends no budget and is asked for no more often than one that the service
  lacks. The line that's logged for it. That a garbled time stays open across restarts, and that a day's
  garbled times come to share a few requests.
- That a gap which the service keeps lacking is given up in the end.
- That every station goes on getting its rechecks and its backfills, whichever of those keep failing.
- That each day that keeps failing holds up a station's other days for about one refill.
- That saved levels survive kills, power cuts, a full disk and two saves at once, and that a restart fills
  the rest. That a second worker is kept out.
- That corrections survive kills, power cuts and a failing disk, and that a restart makes none twice.
- That the days with a file are due for a recheck at the start, including those before `since`, that the
  pause after a failure doubles, and what's logged.
- The whole output of `gaps`, with neighboring times joined into one row, and of `series`, against models on
  generated files. The exit codes of `series`, and running it beside the worker.

The scripts in test/ run the built program over a real socket.
