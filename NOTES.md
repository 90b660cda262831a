# Notes

## Open questions
- **Who may connect?** SPEC.md has no sign-in, so there's none. Anyone who can reach a server can
  book, hold or move dates there, so listen only on loopback or on a network that you trust.
- **How does a wedding get onto a calendar, and off it?** SPEC.md doesn't say. Each vendor takes a
  `BOOK` command, and nothing cancels or corrects a booking.
- **May a date be in the past?** It may. The servers know nobody's time zone, and don't compare a
  date with today.

## Rules that must always hold
1. My wedding is never split: in the end all three vendors move it or none does, whatever crashes.
2. No vendor gives one date to two weddings, whether it's booked or only held.
3. A vendor that has agreed keeps both my old date and my new one until it learns the outcome,
   however long that takes.
4. A decision is on disk before anyone hears of it, and never changes.
5. A message that comes twice, or late, changes nothing.
6. Every move ends. Once the servers are up and can reach each other, no hold is left behind.
7. When the planner is told that a move is over, every vendor's calendar shows it.
