# Reviews

## 2027-01-06, at 55cb42b
One minor bug. Nothing that I tried split a wedding or gave out a taken or closed day, as long as
each server kept its data.

### What I tried
All of it ran against the built program.
- 18,000 random requests to a vendor, with 60 kills, against a model of my own. Every reply matched.
- Six planners and three closers at once, with 80 kills among the four servers. All 8,193 saved moves
  ended, none that was accepted was lost, and the calendars agreed, with no hold left.
- The years 0000 and 9999, leap days, spans of 366 and 367 days, the longest names and lines, a line
  cut short, and 5,000 requests in one write.
- A band that's down, frozen, slow or full, with up to 1,100 moves asked for, and good moves among
  300 that can't finish.
- 9,000 closures, overlapping or identical, and memory filled with closures by up to 900 callers.
  Holds still ended and closures still reopened, after a kill too.
- A folder that's in use, linked, another server's, damaged, cut short, or replaced while in use.

### Bugs
1. **A vendor that says yes in 15 seconds is called silent, though it has 30.**
   - Input: start all four on empty folders, with `--band` at a relay that passes each request on at
     once and delays each reply by 15 seconds. Send `RESERVE r lee 2027-06-12`.
   - Right answer: `COMMITTED lee none 2027-06-12`. README.md says that the vendors "have 30 seconds",
     and the band is up throughout, with nothing else to do. README.md also gives each try's time, but
     neither it nor NOTES.md says that a reply of under 30 seconds can lose the move.
   - What it did: the relay sent `YES` at 15.1 and 20.3 seconds, and the move ended
     `ABORTED lee none 2027-06-12 cause=band:silent`. Delays of 16 and 20 seconds do the same, and 14
     commits. So no move can go through with such a vendor. The existing test of slow replies accepts
     either outcome.

### For the owner to decide
README.md or NOTES.md names each of these gaps. I saw each one, and each could hurt a user.
1. **A late copy of a refused request takes effect,** despite rule 5 and "Any request is safe to send
   again". `REOPEN tour` gets `ERR unknown_closure`, and `CLOSE tour 2027-09-04 2027-09-18` succeeds.
   A copy of that `REOPEN` then opens the days for good, and `BOOK fay 2027-09-10` succeeds. Likewise,
   a `CLOSE` that got `NO date_booked` closes its days if a copy comes once the wedding has moved.
2. **A band that's started on an empty folder confirms an `ABORT`.** The planner saw
   `ABORTED kim none 2027-06-19`, and back on its real folder the band still said `HOLDING 2027-06-19`.
   Nothing releases that hold. The guard, `DATA_THERE=1`, is off unless it's set.
3. **There's no sign-in.** Any connection can cancel any wedding, or reopen any closure.
4. **A folder from before owners were recorded goes to the first vendor to start on it.** The band,
   started on the venue's, showed the venue's booking. The venue then exited with code 2 on it.
5. **A journal that's cut short after a kill loses confirmed changes.** With the last 100 bytes of its
   records gone, a vendor started without a booking and a closure, and gave out a closed day. It only
   logged a torn line. After SIGTERM, the same cut is refused with code 4.
6. **`cause=band:silent` can blame a band that's answering.** That happened when its memory was full,
   when an older coordinator was told `date_closed`, and in a burst of 1,000 reservations at 0.3
   seconds a reply, where 227 aborted.
7. **One vendor can keep moves from ending.** With replies of 31 seconds, a move stayed `ABORTING`. So
   did 390 of 900 with the band's memory full.
8. **Two weddings that race for a free date can both lose it.** That happened for 18 dates of 300.

## 2027-01-06, at b8fa687
No new bug. This review looked where the one above didn't. The code hasn't changed since that one, so
its bug is still open.

### What I tried
All of it ran against the built program.
- Two coordinators moving the same 25 weddings, with messages lost, repeated and up to 8 seconds late,
  failing writes and syncs, and 136 restarts by SIGTERM or a kill. All 8,413 saved moves ended, no
  decision changed, and the calendars agreed, with no hold left.
- A coordinator or band that can't write for 45 seconds, and a log that nobody reads.
- The coordinator's clock set back an hour or on 400 days during a move, with and without a restart.
  After it's set back, the next move takes up to 10 seconds.
- A band that's away for 10 to 120 seconds with moves waiting, or that loses up to 30% of its messages.
- Upgrading from three older builds with a move at each stage, going back to them, and an older band.
- 194,000 moves in 40 MB, all three vendors full at once, and a kill after each.
- Kills during the first start, each saved file missing or empty, swapped addresses, IPv6, floods of
  connections, and finishing a move by hand as NOTES.md says.
- CRLF, tabs, NUL, HTTP, a wedding named `none`, and a `CANCEL` right behind its `RESERVE`.

### For the owner to decide
I saw each of these, and each could hurt a user. README.md or NOTES.md names the gap behind each one.
1. **Restoring a copy of a folder can split a wedding,** even with `DATA_THERE=1`. The proofs assume
   that no data is lost, but the startup log recommends backups, and nothing says how to restore one.
   - I copied the coordinator's folder while `MOVE m lee 2027-06-12 2027-06-19` awaited the band's
     yes. Once the venue and caterer had committed and the 30 seconds were up, I put the copy back.
     The move went from `COMMITTING` to `ABORTING`, and stayed there. The band has lee on the 12th,
     and the other two on the 19th.
   - A band that's put back to when it had a hold keeps that hold, though the move is `ABORTED`.
2. **Two planners who share a vendor can't both have a wedding called `lee`,** and nothing tells them.
   Each had their own venue and caterer, and sent `RESERVE r lee 2027-06-12`. Both ended `COMMITTED`,
   so two couples had the band that day. The second then moved to the 19th, and took the band along,
   while the first one's venue and caterer stayed on the 12th.
3. **A late copy of a `RESERVE` that got `ERR busy` brings back a cancelled wedding,** despite rule 5.
   `RESERVE r1 lee 2027-06-12` got `ERR busy`. I reserved lee under another name, and cancelled it. A
   copy of the first request then booked lee at all three.
4. **Moves that a vendor keeps rejecting can abort a good one.** A band that had lost its data was
   answering `ERR conflict` to 900 `COMMIT`s. The next reservation aborted with `band:silent`, though
   the band replied at once to all that it was sent. Behind 300, one took 57 seconds to commit.
5. **Idle clients can shut the coordinator out of a vendor.** With 40 MB, 1,024 connections that had
   each sent one `SHOW` filled the band. A reservation aborted with `band:silent`, and couldn't end
   until they closed.
6. **Two requests for one wedding can both lose.** The same `RESERVE`, sent at once under two names,
   left the wedding unbooked in 75 tries of 200.
