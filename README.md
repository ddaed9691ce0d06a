# gauges

A worker that polls river gauges over HTTP and keeps a local copy of their observations complete. It
saves each station's latest reading, works out from its own files which earlier ones are missing, and
asks for those when no live reading is due. You can stop it at any moment and start it again.

## Running it
Build it with `stet release`, which writes out/main. List the stations in stations.csv. Each reports
at `since`, and every `interval` after that:

    station,interval,since
    avon-bath,15m,2027-01-01T00:00:00Z
    wye-ross,1h,2026-12-01T00:00:00Z

Then run the worker until Ctrl-C or SIGTERM, and list what's still missing at any time:

    out/main run --stations stations.csv --data data --url http://127.0.0.1:8080
    out/main gaps --stations stations.csv --data data

| Option | Default | Meaning |
|-|-|-|
| `--max-requests` | 4 | How many requests may be in flight together |
| `--timeout` | 10s | A request that takes longer has failed |
| `--retry-budget` | 5 | Each station's allowance of failed attempts, which is at least 2 |
| `--refill` | 1m | How long a station takes to get one attempt back |
| `--give-up-after` | 7d | How long the service has to lack an observation. Give `gaps` the same value |

Progress and failures go to standard error. The exit code is 2 for a bad option or list of stations,
and 1 if the folder is in use or can't be made, or if `gaps` can't read a file.

## The files
Each station has a file for each day in UTC, such as data/avon-bath/2027-01-01.csv:

    time,level_m,first_missed,last_missed
    2027-01-01T00:00:00Z,1.250,,
    2027-01-01T00:15:00Z,,2027-01-06T09:00:00Z,2027-01-06T09:05:00Z

A row with no level says when the service first and last answered that it didn't have that
observation. It's asked for again after 5 minutes, and then less and less often, but at least every 6
hours. **It's given up once those two answers are `--give-up-after` apart.** Failed requests don't
count. To try again, raise that option, or delete the row while the worker is stopped.

## The gauge service
| Request | `observations` in the reply |
|-|-|
| `GET /stations/ID/latest` | The newest one, or none if the station has never reported |
| `GET /stations/ID/observations?from=TIME&to=TIME` | All that it has in that range, including both ends. A range is within one day |

    {"station": "avon-bath", "observations": [{"time": "2027-01-01T00:00:00Z", "level_m": 1.25}]}

Times are RFC 3339 in whole seconds, and levels are metres with up to three decimal places. Any other
reply, including a 404, is a failed attempt.

## What's proved and what's tested
Proved:
- The scheduler starts no history while a live reading is due at a station that can afford to try it.
- It never has more jobs running than the limit. Among the stations that are ready for the same kind of
  job, the one that has waited longest goes, and is then behind the others.
- It starts a job only if the station's budget could pay for all of its jobs failing, and starts history
  only with an attempt to spare. The end of a job leaves other stations' budgets and due times alone.
- Adding a reply to a day's record skips no observation, changes no level that was there, and makes
  none up. A record can't hold a time twice.
- A record counts as finished exactly when each time that it's checked for has a level, or has been
  missed for long enough. Misses are noted only after the service has answered a request for those
  times, and are never backdated.
- Each day up to a station's newest reading joins its backlog, and leaves only when a visit reports it
  finished. A visit reports that only from the file that it read, and never from a reply.

Only tested, mostly by running the whole program against a fake service on a simulated machine:
- Which times a station should have, when its live reading falls due, and that the worker wakes for it
  and reports each job to the scheduler.
- Timeouts, the number of requests that the service sees at once, how many failures a budget allows over
  time, and that stations that hang don't starve the others.
- Reading replies, and reading and writing the files, including through kills, power cuts and a full
  disk.

That each observation goes into its own day's file is checked on every save. test/run.py runs the built
program over a real socket.
