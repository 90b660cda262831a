# Vendor date change coordinator

A TCP server that moves a wedding's date with its venue, caterer and band together, by two-phase
commit. All three move or none does, even if a server is killed at any step. One program runs as
either the planner's coordinator or one vendor's calendar.

There's no sign-in, so listen only on loopback or on a network that you trust.

## Running it
Build it with `stet build`. Then, in bash:

    tmp/main vendor venue   --listen 127.0.0.1:7001 --data data/venue &
    tmp/main vendor caterer --listen 127.0.0.1:7002 --data data/caterer &
    tmp/main vendor band    --listen 127.0.0.1:7003 --data data/band &
    tmp/main coordinator    --listen 127.0.0.1:7000 --data data/coordinator \
      --venue 127.0.0.1:7001 --caterer 127.0.0.1:7002 --band 127.0.0.1:7003 &
    sleep 1

    ask() { (exec 3<> "/dev/tcp/127.0.0.1/$1"; echo "$2" >&3; head -n 1 <&3); }
    for port in 7001 7002 7003; do ask $port 'BOOK lee 2027-06-12'; done
    ask 7000 'MOVE lee-1 lee 2027-06-12 2027-06-19'
    sleep 1
    ask 7000 'STATUS lee-1'  # COMMITTED lee 2027-06-12 2027-06-19
    ask 7003 'SHOW lee'      # BOOKED 2027-06-19

SIGTERM stops a server. Restart it on the same folder, and it carries on. Set `DATA_THERE=1` after
the first run, so that it refuses to start on an empty folder. A server also refuses another's data,
so the band can't start on the venue's folder. A server takes nothing new once half of its memory
limit is used, which `STET_MEMORY` sets, as in `STET_MEMORY=1G`.

## The protocol
A request is one line of words, and so is its reply. A name is 1 to 64 of `a-z`, `0-9` and `-`, and
a date is `yyyy-mm-dd`. **Any request is safe to send again,** so do that if you get no reply, or
`ERR try_again`, which means that a change may not have been saved. A line that isn't a request gets
`ERR bad_request`, and the connection is closed.

### The planner to the coordinator
| Request | Reply |
|-|-|
| `MOVE name wedding from to` | The move's status, once it's saved. `ERR name_in_use` if the name has a different plan, or `ERR busy` if 1,000 moves are under way |
| `STATUS name` | The move's status, or `ERR unknown_move` |

The planner picks each move's name. To try an aborted move again, pick a new one. A status is a
stage and the plan, then why the move was called off and who has yet to answer, if either applies:

    ABORTING lee 2027-06-12 2027-06-19 cause=band:date_booked awaiting=venue,caterer

| Stage | Meaning |
|-|-|
| `PREPARING` | The vendors are being asked. They have 30 seconds, or the move aborts with the cause `VENDOR:silent` |
| `COMMITTING`, `ABORTING` | The decision is saved and final, but some vendors haven't confirmed it |
| `COMMITTED`, `ABORTED` | All three have moved, or none has and no date is held |

### Anyone to a vendor
| Request | Reply |
|-|-|
| `BOOK wedding date` | `BOOKED date`, or `NO reason` |
| `SHOW wedding` | `BOOKED date`, `BOOKED date HOLDING date`, or `ERR unknown_wedding` |

### The coordinator to a vendor
| Request | Reply |
|-|-|
| `PREPARE vendor ticket wedding from to` | `YES` once the new date is held, or `NO reason` |
| `COMMIT vendor ticket` | `COMMITTED` |
| `ABORT vendor ticket` | `ABORTED` |

The ticket is the coordinator's unguessable id for the move. The reasons are `date_booked`,
`date_held`, `unknown_wedding`, `booked_on_other_date`, `already_moving` and `aborted`. A message
that's meant for another vendor gets `ERR wrong_vendor`, and one that contradicts an earlier message
gets `ERR conflict`.

Each side saves before it speaks. The coordinator gives a message's first try 5 seconds, and each
later one 5 more, up to 30. It repeats a decision until every vendor has confirmed it, through any
number of restarts. A vendor never times out.

## What's proved
These assume that the store keeps what it's given.

**At a vendor** (src/vendor/). The first three hold for every request, including any added later.
- No date goes to two weddings, whether it's booked or held.
- A booked wedding stays booked. Its date changes only when a move commits, and then to the date
  that was held for that move.
- A hold ends only with an outcome, which is final, and a calendar never passes to another vendor.
- `BOOK` gives a new wedding its date exactly when that's free, and changes nothing else.
- A vendor agrees to a new move exactly when the wedding is on the old date, isn't already moving,
  and the new date is free. It then keeps both dates until the move is committed or aborted, which
  leaves the wedding on the right one. After that, or after a refusal, no message about the move
  changes the calendar. Nor does a repeated PREPARE, which gets the same answer unless the move has
  been aborted.
- A message for another vendor never reaches the calendar. A server listens only once it has checked
  that the calendar's owner is its own vendor. Reading and saving that owner are only tested.

**At the coordinator** (src/coordinator/).
- No change can remove a move, or alter its plan, its deadline, its decision or an answer that it
  has counted.
- It decides to commit exactly when it has counted a yes from all three. A yes counts exactly when
  the move is undecided and its 30 seconds aren't up. Until then, only a refusal aborts it.
- A message goes out with its own move's ticket and its own vendor's name. A reply is accepted only if
  it answers that message, and it's counted for just one move and one vendor. Passing it from
  the one step to the other, through the job queue, is only tested.
- Each vendor that a move is waiting for has an errand, which is a saved job that carries its
  message (src/progress.stet). One is added with each new order, and it ends only when that order is
  no longer awaited. The proof stops at the job queue: that a job is really put there, kept and
  tried again is only tested.

**Between them** (src/agreement.stet for one move, and src/dates.stet for any number). These hold
however messages are lost, repeated, delayed or reordered.
- A decision to commit finds the wedding on the old date at all three vendors. From then on, each
  has it on the new date or is holding that date, until a later move of it commits. Nothing else
  changes a wedding's date, so a move that aborts changes none.
- When a move is `COMMITTING`, each vendor has moved or is holding the date. While it's `PREPARING` or
  `ABORTING`, none has moved.
- When a move is `COMMITTED`, all three calendars have the wedding on its new date, unless a later
  move of it has been decided to commit. When it's `COMMITTED` or `ABORTED`, no date is held for it.

Those two are proved one step at a time, of both sides' own functions. That every run is made of
those steps is argued in the files' comments, though the compiler does check that only a few named
functions save a change or send a vendor a message. They assume that a new ticket has never been
used, that only the coordinator sends its tickets, and that no server loses its data. Another
planner may share a vendor, as long as they move other weddings.

## What's checked at run time
The rules about what a change may do to a booking, a promise, an owner or a move are also checked at
every save, and so is that no date has two weddings. A change that broke one would be refused.

## What's only tested
- That moves do end, that a deadline is acted on, and the other timeouts and the limit of 1,000
  moves.
- Reading and writing the lines, including what `SHOW` and `STATUS` say, and each vendor's address.
- That nothing is sent or shown before it's on disk, and that a restart finds it there.
- That a server refuses another's folder.
- That a server whose memory is full still ends its moves, within the limits in NOTES.md. The proofs
  say what a change does, and not that there's room to save it.

The tests run all four servers on simulated machines, with a crash, a power loss, a bad disk or a
lost message at each step, and through generated runs of overlapping moves. The scripts in test/ and
slow/ run real ones, under kills and floods and with memory full.
