# gauges

River gauges report the water level at regular intervals, and outages leave holes in the record. This program
keeps a local copy of that record complete. Its worker asks a web service for each station's latest reading,
works out from its own CSV files which earlier ones are missing, and fetches those too. You can stop it at any
moment and start it again. Two more commands list what's still missing and print a station's levels.

## Try it
You need Stet and Python 3. The folder example/ has a list with one station, and a stand-in for the gauge
service that has lost one reading. From the top of the project, build the program, start the stand-in, and
start the worker:

    stet build
    python3 example/service.py 8080 & service=$!
    sleep 1
    tmp/main run --stations example/stations.csv --data data --url http://127.0.0.1:8080 & worker=$!
    sleep 5

The worker saves the latest reading in the folder data, and then logs each earlier day as it fills it. Ask
what's still missing:

    tmp/main gaps --stations example/stations.csv --data data

Only the lost reading is. Its gap is `open`, so the worker will ask for it again.

    station,first,last,observations,state
    avon-bath,2027-01-02T06:00:00Z,2027-01-02T06:00:00Z,1,open

Now print that day's levels:

    tmp/main series --stations example/stations.csv --data data --id avon-bath \
      --from 2027-01-02T00:00:00Z --to 2027-01-02T18:00:00Z

Each time has its current level in metres, and the level that was first saved for it.

    time,level_m,first_level_m,state
    2027-01-02T00:00:00Z,1.240,1.240,saved
    2027-01-02T06:00:00Z,,,open
    2027-01-02T12:00:00Z,1.260,1.260,saved
    2027-01-02T18:00:00Z,1.270,1.270,saved

When you're done, stop both, and delete the folder data so that its made-up levels don't mix with real ones.

    kill $worker $service

## Running the worker
For real use, build the program with `stet release`, which writes out/main. List your stations in a CSV file.
Each reports at `since`, and every `interval` after that:

    station,interval,since
    avon-bath,15m,2027-01-01T00:00:00Z
    wye-ross,1h,2026-12-01T00:00:00Z

Give `run` that list, a folder and your service's URL, as in the example. It makes the folder, logs to standard
error, and runs until Ctrl-C or SIGTERM. Only one worker may use a folder at a time.

| Option | Default | Meaning |
|-|-|-|
| `--max-requests` | 4 | How many requests may be in flight together |
| `--timeout` | 10s | A request that takes longer has failed |
| `--retry-budget` | 5 | Each station's allowance of failed attempts, which is at least 2 |
| `--refill` | 1m | How long a station takes to get one attempt back |
| `--recheck` | off | Ask again for the days of this last stretch of time, such as `30d`, to get corrections |
| `--recheck-every` | 24h | How long after a day's last successful recheck it's due again |
| `--give-up-after` | 7d | How long the service has to lack an observation. Give `gaps` and `series` the same value |

The worker makes three kinds of request, in this order of priority:
1. A *live* request gets a station's latest reading when that's due. If the reading is late, the station gets
   extra requests, which take turns with the other two kinds.
2. A *backfill* gets what one day's file lacks. If the service answers that it lacks a reading too, that's a
   *miss*. The reading is asked for again after 5 minutes, and then less and less often, but at least every 6
   hours. It's given up once its first and last misses are `--give-up-after` apart.
3. A *recheck* gets a whole day again, since the service's levels are provisional for weeks. With `--recheck 30d`,
   each day that has a level and overlaps the last 30 days is rechecked. A level that has changed is saved as a
   correction, and the first level is kept.

## Reading the record
You can run both commands while the worker runs. `gaps` lists each stretch of scheduled times that have no
level, up to the present, as `open` or `given_up`.

`series` prints a row for each of one station's scheduled times, and for each level that was saved off the
schedule. The state is `saved`, `corrected` if the current level differs from the first, or else `open` or
`given_up`. `--from` and `--to` are both included, and default to the station's `since` and the present. The
rows never go past the present.

| Exit code | Meaning |
|-|-|
| 1 | The worker's folder is in use or can't be made, a report's `--data` isn't a folder, or a report can't read a file. After a bad file, `gaps` goes on with the next station, and `series` stops before that day |
| 2 | An option or the list of stations is bad, the `--id` isn't listed, or `--from` is after `--to` |
| 101 | A report can't write its output |

## The files
Each station has a file for each day in UTC, such as data/avon-bath/2027-01-02.csv. A row with no level gives
that time's first and last misses:

    time,level_m,first_missed,last_missed
    2027-01-02T00:00:00Z,1.240,,
    2027-01-02T06:00:00Z,,2027-01-07T09:00:00Z,2027-01-07T09:05:00Z

To try a reading again after it's given up, raise `--give-up-after`, or delete its row while the worker is stopped.

A day's corrections are in a second file, such as data/avon-bath/2027-01-02.corrections.csv. A time's current
level is its last row there, whatever the dates, or else its first level.

    time,level_m,fetched
    2027-01-02T00:00:00Z,1.370,2027-01-08T09:00:00Z

A damaged file is reported and is never overwritten. **If you delete a day, delete its two files together,** or
the old corrections will apply to the levels that are fetched next.

## The gauge service
| Request | `observations` in the reply |
|-|-|
| `GET /stations/ID/latest` | The newest one, or none if the station has never reported |
| `GET /stations/ID/observations?from=TIME&to=TIME` | All that it has in that range, including both ends. A range is within one day |

    {"station": "avon-bath", "observations": [{"time": "2027-01-01T00:00:00Z", "level_m": 1.25}]}

Times are RFC 3339 in whole seconds, and levels are metres with up to three decimal places. Only a 200 is an
answer. Any other status is a failed attempt, which spends the station's budget and is never a miss.

A level that can't be saved exactly is *bad*. It's logged and skipped, and the rest of the reply is used. A
`null` or absent level means that the service lacks the reading. Any other bad level, such as `"ice"` or 1.2345,
is *garbled*, and isn't a miss. A latest reading is *rejected*, and isn't saved, if its level is bad or if it's
*misdated*, which means more than 5 minutes ahead of the clock.

## Limits
- A misdated reading is saved if it's still the latest once the clock is within 5 minutes of it.
- A reply over 16 MiB always fails, and no smaller range is tried.
- A damaged file for the latest reading's day fails each live request. After a start, that stops the station's
  other days too.
- If the folder is moved or deleted during a run, a second worker is no longer kept out.
- A station isn't backfilled or rechecked until this run has had a latest reading from it, even a rejected one.
- A reading that's off the station's schedule is saved if it arrives, but it fills no gap, and may never be fetched.
- The worker trusts the machine's clock, so a wrong one can have a gap given up early.

NOTES.md has the finer rules, including what a wrong clock can do.

## What's proved and what's only tested
Stet's prover checks claims in the source for every possible input. To run the proofs and then the tests, use
`stet prove` and `stet test --scripts`.

These are proved:
- **Live readings go first.** No other kind of request starts while one is due at a station that can afford to try it.
  No recheck starts while a backfill could, unless that station's backfills are failing, and then the two take turns.
- **Stations take turns.** Of those that are ready for the same kind of request, the one that has waited longest
  goes. Extra requests take turns with backfills and rechecks.
- **The limits are kept.** No more requests run at once than you allow. A request starts only if its station's
  budget could pay for its failure, and each failure is charged once, to that station alone.
- **A save never loses or changes a level,** and never stores a time twice. Only a 200 for the right station is
  used, and a backfill or a recheck saves only the levels that were in it. A rejected reading isn't saved.
- **No gap is forgotten.** Each day from `since` to the newest reading stays on the worker's list until its file
  shows that every scheduled time up to that reading is saved or given up.
- **A gap is given up only on the service's word.** That takes two misses that are `--give-up-after` apart, and a
  miss is noted only when the service has answered a request for that time, and hasn't garbled its level.
- **A recheck saves a correction for each level that has changed,** and for no other, and keeps the earlier ones.
- **The reports agree with the files.** `gaps` finds exactly the scheduled times that have no level, and `series`
  gives each time once, in order, at its current level. Neither prints a report unless the folder is there.

The proofs rely on Stet's library to replace a file atomically and durably, to send a request once and end it at
its timeout, and to refill a budget at the right rate. A few facts are checked as the worker runs, and it panics
if one is false: that a job which ends was in flight and its day is still listed, and that a budget can pay for
a failure.

These are only tested, mostly by running the whole program against a fake service on a simulated machine:
- All reading and writing of text is only tested. That covers CSV, JSON, times, URLs and file names, telling a
  good level from a bad or garbled one, and the wording of the reports and the log.
- The proofs say when a request is due. Tests show that the worker really wakes up and makes it, that slow
  requests time out, and that a budget allows the right number of failures over time.
- Tests show that every station makes progress while others fail or are silent, that a gap which the service keeps
  lacking is given up in the end, and that a level which stays bad sets off no stream of requests.
- Tests show that a bad level doesn't cost the good ones beside it, that a live request saves nothing but its
  reading, and that the days which have a file are rechecked after a start.
- Tests show that levels and corrections survive kills, power cuts, a failing disk and two saves at once, that a
  restart fills in the rest, and that a second worker is kept out.

The scripts in test/ also run the built program over a real socket, including on the example above.

## The code
Start at src/main.stet, which has the options. scheduler.stet decides which job goes next, from each station's
backlog.stet and rechecks.stet. worker.stet carries the jobs out against service.stet and archive.stet, and
missing.stet says when to ask for a reading again and when to give it up. gaps.stet and series.stet are the two
reports. The tests share the helpers in commands.tests and fake_service.tests.
