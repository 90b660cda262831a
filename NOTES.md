# Notes

## Open questions
- **Who may connect?** SPEC.md has no sign-in, so there's none. Anyone who can reach a server can
  book, hold or move dates there, so listen only on loopback or on a network that you trust.
- **How does a wedding get onto a calendar, and off it?** SPEC.md doesn't say. Each vendor takes a
  `BOOK` command, and nothing cancels or corrects a booking.
- **May a date be in the past?** It may. The servers know nobody's time zone, and don't compare a
  date with today.
- **Whose is a folder from before calendars recorded their vendor?** Nothing in it says, so it
  becomes the first vendor's to start on it. Check `--data` when you upgrade. An older build won't
  open the folder after that, and nor will it open a coordinator's once this build has.
- **Should the coordinator notice that a vendor has a different calendar?** It doesn't. A band that's
  started on an empty folder, or another band at `--band`, confirms any `ABORT`. The move is then
  `ABORTED` while the real calendar keeps its hold, until a person sends it that `ABORT`. Set
  `DATA_THERE=1`, and only change vendors when no move is under way. The alternative is an id for
  each calendar, which the messages would have to carry.
- **May old moves be forgotten?** SPEC.md has repeated messages change nothing, with no time limit, so
  moves and a vendor's answers are kept for good, and memory fills in the end. 40 MB holds about
  85,000 moves. The alternatives are an age limit, or tables on disk.
- **Should the 30 seconds start only when a vendor is asked?** They start when the move is saved, and
  a vendor gets eight messages at a time. So in a burst, such as 1,000 moves to a vendor who takes
  0.3 seconds over each, the last ones abort with the cause `silent` before it has been asked.

## Rules that must always hold
1. My wedding is never split: in the end all three vendors move it or none does, whatever crashes.
2. No vendor gives one date to two weddings, whether it's booked or only held.
3. A vendor that has agreed keeps both my old date and my new one until it learns the outcome,
   however long that takes.
4. A decision is on disk before anyone hears of it, and never changes.
5. A message that comes twice, or late, changes nothing.
6. Every move ends. Once the servers are up and can reach each other, no hold is left behind.
7. When the planner is told that a move is over, every vendor's calendar shows it.
8. A booked wedding stays booked, and its date changes only when a move commits.
9. A vendor answers only from its own calendar.

## Other rules
- The 30 seconds run from when the move is saved, by the coordinator's clock, and go on while the
  coordinator is down. A yes that it reads later than that doesn't count, and setting that clock back
  puts the deadline off. A vendor that comes back late in that time may miss its last try.
- A vendor that takes over 30 seconds for every reply is never heard, so its moves can't end.
- A move whose two dates are the same is a bad request.
- Two moves that want one date at the same moment may each be refused by a different vendor, and
  then both abort. Two weddings can't swap dates without going through a third.
- A move stays `ABORTING` until all three vendors have confirmed, even one that never heard of it.
  The others release their holds without waiting for that one.
- A server is full at half of its memory limit (`STET_MEMORY`). It then replies `ERR try_again` to
  anything new, and uses the rest to finish the moves that it has accepted or agreed to. Give each at
  least 40 MB.
- Don't start a server with a limit that its data fills two thirds of. It may then drop connections,
  and a coordinator may leave moves undecided, with their dates held, until it's given more.
- A full vendor also confirms the `ABORT` of a move that it never heard of, until 65% of its memory
  is used. Past that, such moves stay `ABORTING` until it's given more, though they hold no date and
  its own holds still end.
- If the coordinator's data is lost, its holds stay. Each vendor logs the tickets that it answers, so
  that a person can finish the move by hand: `COMMIT` to all three if any has committed, and
  otherwise `ABORT`.
- A server's folder is its own from its first start. One that's started on another's exits with
  code 2 before it listens, and changes no booking or move.
- A server closes a connection that has been idle for 5 minutes.
