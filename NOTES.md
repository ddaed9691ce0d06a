# Notes

## Open questions
- **Is a retry of a failed live request "a live reading that's due"?** If it's due at once, enough
  stations that hang can fill every request slot for ever, and the others get no turn for their
  gaps. So a failed live request becomes due again only after a pause, which is long enough to leave
  about half of the slots' time to the others. Once it's due, it goes first like any other.
- **Should retry budgets outlast a restart?** They don't: each run begins with full budgets.
- **May the service correct a level?** It's taken that it doesn't. The first level saved is kept.

## Rules that must always hold
1. A live reading that's due never waits behind a historical request that hasn't started.
2. No more requests are in flight than I allowed, and none outlasts its timeout.
3. A station never fails more often than its budget allows, and never spends another's budget.
4. Every station gets its turn, however many of the others are failing.
5. An observation that's saved is never lost, changed or saved twice.
6. A gap stays open until its observations are in my files, whenever the worker is stopped.
7. A gap is given up only because the service kept saying that it doesn't have it, and never because
   requests failed.
