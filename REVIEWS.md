# Reviews

## 2027-01-07, at 84250b8
**No bug found.**

### What I tried
The built program, against a service on a real socket:
- 750 odd levels beside a good one, such as huge exponents, 100,000 digits, quoted numbers and half a
  surrogate pair. None was rounded, and each that the build before the ticket saved is saved the same. Only
  broken JSON (`NaN`, `-Infinity`, text that isn't UTF-8) cost the good one.
- Redirects, gzip, bodies that are cut short or doubled, odd times, and extreme options and URLs.
- Files that are empty, cut short, saved by an editor or reached through links, and a second worker. A link
  that leads out of its folder is refused, with an error.
- 30 kills among errors, timeouts, bad levels and corrections, with 20 stations. No first level was lost
  or changed, no time was there twice, every level was one that the service gave, and the gaps were filled.
- A restart over 1,000 stations with a year each, which took 12 s, and 4,000 with 90 days, which took 26 s.

On the simulated machine: nine days of scattered bad levels, wrong clocks, and two hours in which 200
stations hang.

### For the owner to decide
README.md or NOTES.md allows each of these, but they could hurt. I saw each one, and the worst is first.

1. **A latest reading that stays bad keeps all of a station's good readings from you.** A gauge had two good
   days, and then stopped on a `null`. The worker never asked for its history, and saved nothing. The same
   happens if the latest is a `null` dated 2036, though with a good level that's *misdated* and the history
   is fetched. It also happens if the newest reading is always `null` until the next one comes. Such a
   station isn't rechecked either. The log says only "1 skipped for a bad level". The ticket does say that
   this counts as no reading. Should gaps be looked for all the same?
2. **Bad levels bring more requests, for as long as they last.** The `null` dated 2036, at an hourly station,
   got 240 requests and 240 log lines in two days, with no slowing down. A 15-minute station has 96
   readings a day. On the ninth day it got 136 requests with one bad level a day, 317 with every eighth bad,
   and 612 with every other. Is that "a stream of repeated requests"?
3. **A day whose levels were all bad isn't fetched once it's given up, even with `--recheck`.** The service
   gave 1.2345 for a whole day until that was given up, and then mended it. The day stayed `given_up`, since
   only a day with a level is rechecked. One such time on another day was fetched. README.md says how to
   try again by hand.
4. **A damaged file for the latest reading's day stops the station's other days too.** With today's file
   damaged, each live request failed and was logged, and none of the five days before it was asked for.

You've already made these into rules, and they're as NOTES.md says:
- With a day's file deleted and its corrections kept, the service's 3.000 was printed as corrected to an old
  2.000.
- A clock that was 200 hours ahead for 210 hours left a gap given up, though the service had it 10 minutes
  after the jump. One that was 200 hours behind had a silent gauge's gap given up within 11 minutes.
- After a clock that was 83 days ahead for the first minute, a day before `since` wasn't rechecked.
- Four starts with `--retry-budget 2 --refill 24h` made 8 failed requests in 10 s.
- After the 200 stations stopped hanging, it took between 10 and 20 minutes for all to have a reading.

## 2027-01-07, at 288bdc7
**No bug found.** This review looked where the one above didn't.

### What I tried
The built program, against a service on a real socket:
- 52 lists of stations, with a byte-order mark, other line endings, extra columns, stray quotes, and odd ids,
  intervals and dates. Each was read rightly or refused with its reason.
- Odd names for `--data`, a URL with a path or a query, and HTTPS with a good, an untrusted and a misnamed
  certificate.
- A 200 whose `observations` is absent, `null` or there twice, and replies that drip or never end. Each was a
  failed attempt, and the slow ones ended at the timeout.
- The folder deleted, moved or swapped during a run, a log that's full or isn't read, a 12 s suspension, and
  300 requests at once with only 64 open files allowed. There was no panic, and the worker went on,
  except that it waits while the log's pipe is full.
- Stations that report every second, with rechecks, and a `since` 120 years before the service's record,
  whose sweep took 143 s. Over 80,000 requests with some failures, memory and open files didn't grow.

On the simulated machine: a year of history with a hole in each day, and ten days of refused old history.

### For the owner to decide
README.md or NOTES.md allows each of these, or is silent, but they could hurt. I saw each one, and the worst is
first.

1. **Old days that keep failing can stop a station's rechecks for good.** The service kept 30 days, and gave a
   404 for the 365 before them. With `--recheck 7d`, no recheck was ever made, and `series` printed 1.250 as
   `saved` after the service had changed it to 2.500. Without those old days, it was corrected. Over ten
   simulated days with the default budget, 70 refused days meant no recheck at all, 60 put the first off for
   11 hours, and 30 for 5 hours. The log shows the 404s, but not that rechecks are waiting. Rule 11 puts a
   backfill first, and by rule 7 those days are never given up. Should a backfill that keeps failing still go
   ahead of every recheck?
2. **Other stations' failing history holds up a good station's rechecks too.** With 30 stations whose history
   timed out, a good station with no gaps got no recheck in the 9 minutes that I watched. Rule 11 asks for
   that, but rule 4 says that every station gets its turn. Which wins?
3. **A misdated reading is saved once the clock catches up with it.** The latest was 99 m, dated nearly 6
   minutes ahead, and was logged as misdated. It was still the latest when it was 5 minutes ahead, and was
   saved then. The gauge's real 1.250 for that time came later, and `series` printed 99.000 as `saved`. The
   service did give that level for that time, but README.md's "never saved" reads as promising more.
4. **Asking again for known holes slows the first fetch of older days.** With 20 stations, a year each and
   replies that take 1 s, the oldest day came within 40 minutes and 7,340 requests. With one reading lacking
   from each day, it took about 150 minutes and 35,131. Should a day that was never asked for go first?
5. **A gauge that's a few seconds off its schedule loses history that the service has.** One stamped its
   readings 3 s late. At `1h`, the last reading of each past day wasn't fetched, and at `1d`, no past reading
   was. `gaps` listed every time as given up, including the hours whose readings were saved 3 s later.
6. **A day whose reply is over 16 MiB is never filled.** It fails and is logged each time, and no smaller range
   is tried. It took a reading every second, with about 220 bytes each. README.md doesn't give this limit.
7. **A wrong `--data` goes unnoticed by `gaps`.** With a folder that doesn't exist, it lists everything as open,
   with exit code 0 and no warning. And if the folder is deleted or swapped during a run, the worker goes on in
   the new one, where a second worker is no longer kept out.
