# Reviews

## 2027-01-07, at 84250b8
**No bug found.**

### What I tried
The built program, against a service on a real socket:
- 750 odd levels beside a good one, such as huge exponents, 100,000 digits, quoted numbers and half a
  surrogate pair. None was rounded, and each that the build before the ticket saved is saved the same. Only
  broken JSON (`NaN`, `-Infinity`, text that isn't UTF-8) cost the good one.
- Redirects, gzip, bodies that are cut short or doubled, odd times, and extreme options and URLs.
- Files that are empty, cut short, saved by an editor or reached through links, and a second worker. A link
  that leads out of its folder is refused, with an error.
- 30 kills among errors, timeouts, bad levels and corrections, with 20 stations. No first level was lost
  or changed, no time was there twice, every level was one that the service gave, and the gaps were filled.
- A restart over 1,000 stations with a year each, which took 12 s, and 4,000 with 90 days, which took 26 s.

On the simulated machine: nine days of scattered bad levels, wrong clocks, and two hours in which 200
stations hang.

### For the owner to decide
README.md or NOTES.md allows each of these, but they could hurt. I saw each one, and the worst is first.

1. **A latest reading that stays bad keeps all of a station's good readings from you.** A gauge had two good
   days, and then stopped on a `null`. The worker never asked for its history, and saved nothing. The same
   happens if the latest is a `null` dated 2036, though with a good level that's *misdated* and the history
   is fetched. It also happens if the newest reading is always `null` until the next one comes. Such a
   station isn't rechecked either. The log says only "1 skipped for a bad level". The ticket does say that
   this counts as no reading. Should gaps be looked for all the same?
2. **Bad levels bring more requests, for as long as they last.** The `null` dated 2036, at an hourly station,
   got 240 requests and 240 log lines in two days, with no slowing down. A 15-minute station has 96
   readings a day. On the ninth day it got 136 requests with one bad level a day, 317 with every eighth bad,
   and 612 with every other. Is that "a stream of repeated requests"?
3. **A day whose levels were all bad isn't fetched once it's given up, even with `--recheck`.** The service
   gave 1.2345 for a whole day until that was given up, and then mended it. The day stayed `given_up`, since
   only a day with a level is rechecked. One such time on another day was fetched. README.md says how to
   try again by hand.
4. **A damaged file for the latest reading's day stops the station's other days too.** With today's file
   damaged, each live request failed and was logged, and none of the five days before it was asked for.

You've already made these into rules, and they're as NOTES.md says:
- With a day's file deleted and its corrections kept, the service's 3.000 was printed as corrected to an old
  2.000.
- A clock that was 200 hours ahead for 210 hours left a gap given up, though the service had it 10 minutes
  after the jump. One that was 200 hours behind had a silent gauge's gap given up within 11 minutes.
- After a clock that was 83 days ahead for the first minute, a day before `since` wasn't rechecked.
- Four starts with `--retry-budget 2 --refill 24h` made 8 failed requests in 10 s.
- After the 200 stations stopped hanging, it took between 10 and 20 minutes for all to have a reading.
