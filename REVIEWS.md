# Reviews

## 2027-01-06, at 55cb42b
One minor bug. Nothing that I tried split a wedding or gave out a taken or closed day, as long as
each server kept its data.

### What I tried
All of it ran against the built program.
- 18,000 random requests to a vendor, with 60 kills, against a model of my own. Every reply matched.
- Six planners and three closers at once, with 80 kills among the four servers. All 8,193 saved moves
  ended, none that was accepted was lost, and the calendars agreed, with no hold left.
- The years 0000 and 9999, leap days, spans of 366 and 367 days, the longest names and lines, a line
  cut short, and 5,000 requests in one write.
- A band that's down, frozen, slow or full, with up to 1,100 moves asked for, and good moves among
  300 that can't finish.
- 9,000 closures, overlapping or identical, and memory filled with closures by up to 900 callers.
  Holds still ended and closures still reopened, after a kill too.
- A folder that's in use, linked, another server's, damaged, cut short, or replaced while in use.

### Bugs
1. **A vendor that says yes in 15 seconds is called silent, though it has 30.**
   - Input: start all four on empty folders, with `--band` at a relay that passes each request on at
     once and delays each reply by 15 seconds. Send `RESERVE r lee 2027-06-12`.
   - Right answer: `COMMITTED lee none 2027-06-12`. README.md says that the vendors "have 30 seconds",
     and the band is up throughout, with nothing else to do. README.md also gives each try's time, but
     neither it nor NOTES.md says that a reply of under 30 seconds can lose the move.
   - What it did: the relay sent `YES` at 15.1 and 20.3 seconds, and the move ended
     `ABORTED lee none 2027-06-12 cause=band:silent`. Delays of 16 and 20 seconds do the same, and 14
     commits. So no move can go through with such a vendor. The existing test of slow replies accepts
     either outcome.

### For the owner to decide
README.md or NOTES.md names each of these gaps. I saw each one, and each could hurt a user.
1. **A late copy of a refused request takes effect,** despite rule 5 and "Any request is safe to send
   again". `REOPEN tour` gets `ERR unknown_closure`, and `CLOSE tour 2027-09-04 2027-09-18` succeeds.
   A copy of that `REOPEN` then opens the days for good, and `BOOK fay 2027-09-10` succeeds. Likewise,
   a `CLOSE` that got `NO date_booked` closes its days if a copy comes once the wedding has moved.
2. **A band that's started on an empty folder confirms an `ABORT`.** The planner saw
   `ABORTED kim none 2027-06-19`, and back on its real folder the band still said `HOLDING 2027-06-19`.
   Nothing releases that hold. The guard, `DATA_THERE=1`, is off unless it's set.
3. **There's no sign-in.** Any connection can cancel any wedding, or reopen any closure.
4. **A folder from before owners were recorded goes to the first vendor to start on it.** The band,
   started on the venue's, showed the venue's booking. The venue then exited with code 2 on it.
5. **A journal that's cut short after a kill loses confirmed changes.** With the last 100 bytes of its
   records gone, a vendor started without a booking and a closure, and gave out a closed day. It only
   logged a torn line. After SIGTERM, the same cut is refused with code 4.
6. **`cause=band:silent` can blame a band that's answering.** That happened when its memory was full,
   when an older coordinator was told `date_closed`, and in a burst of 1,000 reservations at 0.3
   seconds a reply, where 227 aborted.
7. **One vendor can keep moves from ending.** With replies of 31 seconds, a move stayed `ABORTING`. So
   did 390 of 900 with the band's memory full.
8. **Two weddings that race for a free date can both lose it.** That happened for 18 dates of 300.
