# Notes

## Open questions
- **Is a coordinator that can't write to its disk "running", in rule 16?** I took it that it isn't. A
  yes counts from when it's put in line to be saved, so a slow disk loses none. But if writes fail
  until the 30 seconds are up, the move aborts with the cause `silent`.
- **Should a move whose calendar has contradicted it for good be able to end?** After a bad restore, a
  vendor that has committed can never confirm the abort. The ticket says that the move stays
  unfinished, so it's asked about for good, and counts toward the 1,000 that may be under way.

## Rules that must always hold
Here and below, a move is any of the planner's `MOVE`, `RESERVE` and `CANCEL`.

1. My wedding is never split: in the end a move reaches all three calendars or none, whatever
   crashes. One that aborts leaves every wedding as it was.
2. No vendor gives one date to two weddings, whether it's booked or only held.
3. A vendor that has agreed keeps both the date that my wedding has there and any new one until it
   learns the outcome, however long that takes.
4. A decision is on disk before anyone hears of it, and never changes.
5. A message that comes twice, or late, changes nothing. So none brings back a cancelled wedding, or
   cancels one that has been booked again, or closes days that have been reopened.
6. Every move ends. Once the servers are up and can reach each other, no hold is left behind.
7. When the planner is told that a move is over, every vendor's calendar shows it.
8. A booked wedding stays booked until a cancellation commits. It loses its date only when a `MOVE`
   or a `CANCEL` of it commits.
9. A vendor answers only from its own calendar.
10. A cancellation commits only if some vendor has the wedding booked on the date that I gave.
11. A cancelled wedding stays cancelled until a new reservation commits.
12. Once a vendor has closed a day, no wedding gets that day there until it's reopened, whatever
    crashes.
13. Reopening one closure never opens a day that another still covers.
14. No planner books, moves or cancels a wedding that belongs to another.
15. I'm told that a move is over only once each calendar whose yes was counted has itself confirmed
    it.
16. A yes that reaches a running coordinator within the move's 30 seconds counts.

## Other rules
- There's no sign-in. Anyone who can reach a server can book, hold, move, cancel, close or reopen
  dates there.
- A date may be in the past. The servers don't compare a date with today.
- While a vendor awaits the outcome for a cancelled wedding, `BOOK` gets `NO already_moving` and not
  `NO cancelled`, and `SHOW` leaves out `CANCELLED`. After an abort it's `CANCELLED` again.
- The decision to commit a reservation or a cancellation aborts that wedding's undecided opposites,
  with the cause `VENDOR:already_moving`.
- Cancelling a wedding that's already cancelled, under a new name, aborts with `not_booked`.
- A `CLOSE` of a day that's held for a move gets `NO date_held`, and can be sent again once the move
  is over.
- A `CLOSE` of a closure that has been reopened closes nothing, and gets `NO reopened`.
- A `CLOSE` whose days include both a booked one and a held one gets `NO date_booked`. A wedding
  that's being moved or cancelled is booked on its old day until that commits.
- A refused `CLOSE` isn't remembered, and nor is a `REOPEN` of an unknown name. Like a refused `BOOK`,
  either may succeed if it's sent again.
- A move that was refused with `date_closed` stays refused after the day is reopened.
- The 30 seconds run from when the move is saved, by the coordinator's clock, and go on while the
  coordinator is down. A yes that it reads later than that doesn't count, and setting that clock back
  puts the deadline off. A vendor that comes back late in that time may miss its last try.
- A vendor is asked about eight new moves at a time. So in a burst, such as 1,000 moves to a vendor
  who takes 0.3 seconds over each, or nine to one who takes 15, the last ones abort with the cause
  `silent`. It's told eight outcomes at a time besides.
- Outcomes that a vendor has rejected wait apart from the rest. With hundreds of them, each may be
  repeated only every few minutes, until the vendor begins to confirm them.
- A vendor stays in `conflict=` while it gives no reply, even across a restart. Any other reply, such
  as `ERR try_again`, takes it out.
- A vendor that takes over 30 seconds for every reply is never heard, so its moves can't end.
- A `MOVE` whose two dates are the same is a bad request.
- Two moves that want one date at the same moment may each be refused by a different vendor, and
  then both abort. Two weddings can't swap dates without going through a third.
- A move stays `ABORTING` until all three vendors have confirmed, even one that never heard of it.
  The others release their holds without waiting for that one.
- Moves, a vendor's answers, cancelled weddings and reopened closures are kept for good, so memory
  fills in the end. 40 MB holds about 80,000 moves with the longest names, or 500 closures of 366
  days. Reopening one frees nearly all of its room.
- A server is full at half of its memory limit (`STET_MEMORY`). It then replies `ERR try_again` to
  anything new, and uses the rest to finish the moves that it has accepted or agreed to. Give each at
  least 40 MB.
- Don't start a server with a limit that its data fills two thirds of. It may then drop connections,
  and a coordinator may leave moves undecided, with their dates held, until it's given more.
- A full vendor takes no new closure, but still reopens one.
- A full vendor also confirms the `ABORT` of a move that it never heard of, until 65% of its memory
  is used. Past that, such moves stay `ABORTING` until it's given more, though they hold no date and
  its own holds still end.
- A server's folder is its own from its first start. One that's started on another's exits with
  code 2 before it listens, and changes no booking or move.
- A folder from before calendars recorded their vendor becomes the first vendor's to start on it, so
  check `--data` when you upgrade.
- A build from before `RESERVE` and `CANCEL` exits with code 4 on a folder that has saved either.
- A build from before `CLOSE` won't start on a folder that has saved a closure or a `date_closed`.
- Upgrade the coordinator before a vendor closes any days. An older one doesn't understand
  `date_closed`, so the move waits out its 30 seconds and aborts with the cause `silent`.
- A build from before planner ids won't start on a coordinator's folder that this one has opened, or
  on a vendor's that has saved a planner or a receipt.
- An older coordinator owns no weddings, and takes `other_planner` for silence.
- A coordinator's backup from before planner ids has no id, so give it `--take-over` at its first
  start.
- A server closes a connection that has been idle for 5 minutes.
