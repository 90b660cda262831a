# Vendor date change coordinator

A TCP server that books, moves or cancels a wedding with its venue, caterer and band together, by
two-phase commit. All three do it or none does, even if a server is killed at any step. One program
runs as either the planner's coordinator or one vendor's calendar.

There's no sign-in, so listen only on loopback or on a network that you trust.

## Running it
Build it with `stet build`. Then, in bash:

    tmp/main vendor venue   --listen 127.0.0.1:7001 --data data/venue &
    tmp/main vendor caterer --listen 127.0.0.1:7002 --data data/caterer &
    tmp/main vendor band    --listen 127.0.0.1:7003 --data data/band &
    tmp/main coordinator    --listen 127.0.0.1:7000 --data data/coordinator \
      --venue 127.0.0.1:7001 --caterer 127.0.0.1:7002 --band 127.0.0.1:7003 &
    sleep 1

    ask() { (exec 3<> "/dev/tcp/127.0.0.1/$1"; echo "$2" >&3; head -n 1 <&3); }
    ask 7000 'RESERVE lee-0 lee 2027-06-12'
    sleep 1
    ask 7000 'MOVE lee-1 lee 2027-06-12 2027-06-19'
    sleep 1
    ask 7000 'STATUS lee-1'  # COMMITTED lee 2027-06-12 2027-06-19
    ask 7003 'SHOW lee'      # BOOKED 2027-06-19

SIGTERM stops a server. Restart it on the same folder, and it carries on. Set `DATA_THERE=1` after
the first run, so that it refuses to start on an empty folder. A server also refuses another's data,
so the band can't start on the venue's folder. A server takes nothing new once half of its memory
limit is used, which `STET_MEMORY` sets, as in `STET_MEMORY=1G`.

## The protocol
A request is one line of words, and so is its reply. A name is 1 to 64 of `a-z`, `0-9` and `-`, and
a date is `yyyy-mm-dd`. **Any request is safe to send again,** so do that if you get no reply, or
`ERR try_again`, which means that a change may not have been saved. A line that isn't a request gets
`ERR bad_request`, and the connection is closed.

### The planner to the coordinator
| Request | Reply |
|-|-|
| `MOVE name wedding from to` | The move's status, once it's saved. `ERR name_in_use` if the name has a different plan, or `ERR busy` if 1,000 moves are under way |
| `RESERVE name wedding date` | The same. It books the wedding with all three, or completes a half booking on that date |
| `CANCEL name wedding date` | The same. It takes the wedding off all three calendars, whatever date each has it on. If none has it on this date, it aborts with `cause=not_booked` |
| `STATUS name` | The move's status, or `ERR unknown_move` |

A reservation is a move from no date, and a cancellation is a move to none, so what this page says
of moves goes for them too. The planner picks each move's name. To try an aborted move again, pick a
new one. A status is a stage and the plan, then why the move was called off and who has yet to
answer, if either applies:

    ABORTING lee 2027-06-12 2027-06-19 cause=band:date_booked awaiting=venue,caterer
    COMMITTED lee none 2027-06-12
    ABORTED lee 2027-06-19 none cause=not_booked

| Stage | Meaning |
|-|-|
| `PREPARING` | The vendors are being asked. They have 30 seconds, or the move aborts with the cause `VENDOR:silent` |
| `COMMITTING`, `ABORTING` | The decision is saved and final, but some vendors haven't confirmed it |
| `COMMITTED`, `ABORTED` | All three have moved, or none has and no date is held |

When a reservation is decided to commit, any undecided cancellation of that wedding aborts with the
cause `VENDOR:already_moving`, and the other way round.

### Anyone to a vendor
| Request | Reply |
|-|-|
| `BOOK wedding date` | `BOOKED date`, or `NO reason` |
| `SHOW wedding` | `BOOKED date`, `CANCELLED`, or `ERR unknown_wedding` |
| `CLOSE name first last` | `CLOSED first last`, or `NO reason` and nothing is closed. `ERR name_in_use` if the name has closed other days |
| `REOPEN name` | `REOPENED`, or `ERR unknown_closure` if the name has never closed anything there |

While the vendor awaits an outcome, `SHOW` adds `HOLDING date` or `CANCELLING` to `BOOKED date`. If
the wedding isn't booked there, it gives only those words, and `BOOK` gets `NO already_moving`. A
cancelled wedding can't be booked or moved, and only a new `RESERVE` brings it back.

`CLOSE` closes 1 to 366 days at that vendor alone, from `first` to `last`, both included. Any other
span is a bad request. The reason is `date_booked` if a wedding is booked on one of the days, or else
`date_held` if one is held for a move. Where the vendor would have given out a closed day, it refuses
with `date_closed`. So `BOOK` gets `NO date_closed`, and a move aborts with a cause such as
`band:date_closed`. Any other reason comes first.

Closures may overlap, and a day is closed as long as any of them covers it. Each vendor has its own
names for them, apart from those of weddings and moves. `REOPEN` ends a closure for good: the same
`CLOSE` then gets `NO reopened`, so pick a new name to close those days again.

### The coordinator to a vendor
| Request | Reply |
|-|-|
| `PREPARE vendor ticket wedding from to` | `YES` once the new date is held, or `NO reason` |
| `PREPARE_RESERVE vendor ticket wedding date` | `YES` once the date is held, or if the wedding already has it, or `NO reason` |
| `PREPARE_CANCEL vendor ticket wedding date` | `YES` if the wedding is booked on that date, `YES not_booked` if it isn't, or `NO reason`. After either yes, the wedding stays as it is until the outcome |
| `COMMIT vendor ticket` | `COMMITTED` |
| `ABORT vendor ticket` | `ABORTED` |

The ticket is the coordinator's unguessable id for the move. The reasons are `date_booked`,
`date_held`, `date_closed`, `unknown_wedding`, `booked_on_other_date`, `already_moving`, `cancelled`
and `aborted`. A message that's meant for another vendor gets `ERR wrong_vendor`, and one that
contradicts an earlier message gets `ERR conflict`.

Each side saves before it speaks. The coordinator gives a message's first try 5 seconds, and each
later one 5 more, up to 30. It repeats a decision until every vendor has confirmed it, through any
number of restarts. A vendor never times out.

## What's proved
These are rules about what a request does to a calendar or a move. They assume that the store keeps
what it's given and has room for it, since a full server replies `ERR try_again` instead. That a line
is taken for the right request, and that its reply says what happened, is only tested.

**At a vendor** (src/vendor/). The first four hold for every request, including any added later.
- No date goes to two weddings, whether it's booked or held.
- A booked wedding stays on its date, and a cancelled one stays cancelled, until a move of it commits.
  It then has the date that was held for that move, or is cancelled if that was a cancellation.
- A hold ends only with an outcome, which is final, and a calendar never passes to another vendor.
- No wedding has a closed day, whether booked or held. A closure is never forgotten and keeps its
  days, and one that has been reopened stays so.
- A `CLOSE` with a new name succeeds exactly when no wedding has any of its days, and is refused with
  `date_booked` exactly when one is booked. It closes those days and no others. A refusal changes
  nothing, and nor does a name that has been used.
- Only `REOPEN` ends a closure, and then a day stays closed exactly when another closure covers it.
- `BOOK` gives a wedding that the vendor doesn't know its date exactly when that's free, which means
  not booked, held or closed. It changes nothing else, so it never brings back a cancelled one.
- A vendor refuses a new move with `already_moving` exactly when it's awaiting the outcome of another
  move of that wedding. Otherwise it agrees to just these:
  - any cancellation;
  - a `MOVE`, if the wedding is on the old date and the new one is free;
  - a reservation, if the wedding is already on that date, or is on none and the date is free.
- Once it has agreed, it keeps the wedding's date and any new one until the outcome. A commit leaves
  the wedding on the new date or cancelled, and an abort leaves it as it was.
- After a move's outcome or refusal, no message about it changes the calendar. Nor does a repeated
  PREPARE of any kind, which gets the same answer unless the move has been aborted. A refused `BOOK`,
  `CLOSE` or `REOPEN` is different: it isn't remembered, so a late copy may succeed.
- A message for another vendor never reaches the calendar. A server listens only once it has checked
  that the calendar's owner is its own vendor. Reading and saving that owner are only tested.

Where a rule names no reason for a refusal, the reason that's given is only tested.

**At the coordinator** (src/coordinator/).
- No change can remove a move, or alter its plan, its deadline, its decision or an answer that it
  has counted.
- It decides to commit exactly when it has counted a yes from all three, unless all three were
  `YES not_booked`.
- A yes that it hears counts exactly when the move is undecided and its 30 seconds aren't up. It isn't
  proved to hear every yes that's sent in that time, and it doesn't: a vendor that takes 15 seconds
  over each reply is called `silent`.
- Within the 30 seconds, only a refusal or three of `YES not_booked` abort a move. That a refusal of
  `already_moving` came from the vendor, or from the next rule, is only tested.
- A decision to commit a cancellation aborts every undecided reservation of that wedding, and the
  other way round. It touches no other move. So a request that books the wedding again, or cancels it
  again, was accepted by the coordinator after that decision, though it may have been sent before.
- A message goes out with its own move's ticket and its own vendor's name. A reply is accepted only if
  it answers that message, and it's counted for just one move and one vendor. That the job queue
  hands it back for the same move and vendor is only tested.
- Each vendor that a move is waiting for has an errand, which is a saved job that carries its
  message (src/progress.stet). An errand ends only when its answer is no longer awaited. The proof
  stops at the job queue: that a job is really put there, kept and tried again is only tested.

**Between them** (src/agreement.stet for one move, and src/dates.stet for any number). These hold
however messages are lost, repeated, delayed or reordered.
- If one vendor has carried out a move, each of the others has too, or has agreed to it and is
  awaiting the outcome.
- A decision to commit a `MOVE` finds the wedding on the old date at all three vendors, and one to
  commit a reservation finds it on that date or on none. A cancellation that all three have agreed to
  in time commits exactly when at least one of them has the wedding on the date that it gave.
- After a decision to commit, each vendor has the wedding on its new date or cancelled, or will as
  soon as it hears. That lasts until a later move of it commits. Nothing else changes a booked or
  cancelled wedding, so a move that aborts changes none.
- When a move is `COMMITTING`, each vendor has carried it out or is awaiting its outcome. While it's
  `PREPARING` or `ABORTING`, none has carried it out.
- When a move is `COMMITTED`, all three calendars show it, unless a later move of that wedding has
  been decided to commit. When it's `COMMITTED` or `ABORTED`, nothing is held for it.

For these last rules, what's proved is that each step keeps them, such as a message arriving or a
deadline passing. That a real run has no other steps is argued in the two files' comments, though the
compiler does check that only a few named functions save a change or send a vendor a message. The
proofs assume that a new ticket has never been used, that only the coordinator sends its tickets, and
that no server loses its data. Another planner may share a vendor, as long as they move other
weddings.

## What's checked at run time
The rules about what a change may do to a booking, a promise, a closure, an owner or a move are also
checked at every save, and so is that no date has two weddings. A change that broke one would be
refused.

## What's only tested
- That moves do end, that a deadline is acted on, and the other timeouts and the limit of 1,000
  moves.
- Reading and writing the lines, including what `SHOW` and `STATUS` say, a closure's limit of 366
  days, and each vendor's address.
- That nothing is sent or shown before it's on disk, and that a restart finds it there.
- That a server refuses another's folder, and opens one from before `RESERVE` and `CANCEL`, or from
  before `CLOSE`.
- That a server whose memory is full still ends its moves, within the limits in NOTES.md.

The tests run all four servers on simulated machines, with a crash, a power loss, a bad disk or a
lost message at each step, and through generated runs of overlapping moves, of all three kinds. A
calendar is also compared with a plain model. The scripts in test/ and slow/ run real servers, under
kills and floods and with memory full.
