# Notes

No question about the spec is open. As in README.md, a move is any `RESERVE`, `MOVE` or `CANCEL`.

## Rules that must always hold
1. My wedding is never split: in the end a move reaches all three calendars or none, whatever
   crashes. One that aborts leaves every wedding as it was.
2. No vendor gives one date to two weddings, whether it's booked or only held.
3. A vendor that has agreed keeps both the date that my wedding has there and any new one until it
   learns the outcome, however long that takes.
4. A decision is on disk before anyone hears of it, and never changes.
5. A message that comes twice, or late, changes nothing. So none brings back a cancelled wedding, or
   cancels one that has been booked again, or closes days that have been reopened. The exception is
   a copy of a request that was refused and not remembered, `ERR busy` included, which counts as
   new.
6. Every move ends. Once the servers are up and can reach each other, no hold is left behind. The
   exception is a move that a calendar has contradicted for good, as after a bad restore. That stays
   unfinished, and counts toward the 1,000 that may be under way.
7. I'm told that a move is over only once every vendor's calendar shows it, and each calendar whose
   yes was counted has itself confirmed it.
8. A booked wedding keeps its date until a `MOVE` or a `CANCEL` of it commits, and a cancelled one
   stays cancelled until a new `RESERVE` commits.
9. A vendor answers only from its own calendar.
10. A `CANCEL` commits only if some vendor has the wedding booked on the date that I gave.
11. Once a vendor has closed a day, no wedding gets that day there until every closure that covers
    it
    is reopened, whatever crashes.
12. No planner books, moves or cancels a wedding that belongs to another.
13. A yes that reaches a running coordinator within the move's 30 seconds counts, even if its disk
    is
    slow. A coordinator that can't write isn't running, so if its writes fail until the time is up,
    the move aborts with the cause `silent`.

## Other rules
### Dates and moves
- A date may be in the past. The servers don't compare a date with today.
- A `MOVE` whose two dates are the same is a bad request.
- Two moves that want one date at the same moment may each be refused by a different vendor, and
  then both abort. Two weddings can't swap dates without going through a third.
- A move stays `ABORTING` until all three vendors have confirmed, even one that never heard of it.
  The others release their holds without waiting for that one.
- A vendor stays in `conflict=` while it gives no reply, even across a restart. Any other reply,
  such as `ERR try_again`, takes it out.

### Time
- The 30 seconds run from when the move is saved, by the coordinator's clock, and go on while the
  coordinator is down. A yes that it reads later than that doesn't count, and setting that clock
  back puts the deadline off. A vendor that comes back late in that time may miss its last try.
- A vendor is asked about eight new moves at a time. So in a burst, such as 1,000 moves to a vendor
  who takes 0.3 seconds over each, or nine to one who takes 15, the last ones abort with the cause
  `silent`. It's told eight outcomes at a time besides.
- Outcomes that a vendor has rejected wait apart from the rest. With hundreds of them, each may be
  repeated only every few minutes, until the vendor begins to confirm them.
- A vendor that takes over 30 seconds for every reply is never heard, so its moves can't end.
- A server closes a connection that has been idle for 5 minutes.

### Memory
- Moves, a vendor's answers, cancelled weddings and reopened closures are kept for good, so memory
  fills in the end. 40 MB holds about 80,000 moves with the longest names, or 500 closures of 366
  days. Reopening one frees nearly all of its room.
- A full server still finishes the moves that it has accepted or agreed to, and a full vendor still
  reopens a closure.
- A full vendor also confirms the `ABORT` of a move that it never heard of, until 65% of its memory
  is used. Past that, such moves stay `ABORTING` until it's given more, though they hold no date and
  its own holds still end.
- Don't start a server with a limit that its data fills two thirds of. It may then drop connections,
  and a coordinator may leave moves undecided, with their dates held, until it's given more.
