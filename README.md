# Vendor date change coordinator

This program books, moves or cancels a wedding with its venue, caterer and band together. Either all
three make the change or none does, even if a server is killed halfway through.

Each vendor runs a server that keeps its own calendar, and the wedding planner runs a fourth, called
the coordinator. The coordinator first asks every vendor to hold the new date, and only tells them
to make the change once all three have agreed. This is known as two-phase commit.

There's no sign-in. Anyone who can reach a server can change its dates, so listen only on loopback
or on a network that you trust.

## Try it
Run `stet build`, which writes the program to tmp/main. Then paste this into a new bash shell. It
starts the four servers, books Lee's wedding for 12 June, moves it to the 19th, and stops them.

    tmp/main vendor venue   --listen 127.0.0.1:7001 --data data/venue &
    tmp/main vendor caterer --listen 127.0.0.1:7002 --data data/caterer &
    tmp/main vendor band    --listen 127.0.0.1:7003 --data data/band &
    tmp/main coordinator    --listen 127.0.0.1:7000 --data data/coordinator \
      --venue 127.0.0.1:7001 --caterer 127.0.0.1:7002 --band 127.0.0.1:7003 &
    sleep 1

    ask() { (exec 3<> "/dev/tcp/127.0.0.1/$1"; echo "$2" >&3; head -n 1 <&3); }
    ask 7000 'RESERVE lee-0 lee 2027-06-12'
    sleep 1
    ask 7000 'MOVE lee-1 lee 2027-06-12 2027-06-19'
    sleep 1
    ask 7000 'STATUS lee-1'
    ask 7003 'SHOW lee'
    kill $(jobs -p)

Among the servers' log lines, you'll see these four replies. The first two say that the vendors are
being asked. The third says that all of them have changed the date, and the last is the band's own
word for it.

    PREPARING lee none 2027-06-12 awaiting=venue,caterer,band
    PREPARING lee 2027-06-12 2027-06-19 awaiting=venue,caterer,band
    COMMITTED lee 2027-06-12 2027-06-19
    BOOKED 2027-06-19

## Everyday use
You send a server one line of words over TCP, and it replies with one line. A name is 1 to 64 of
`a-z`, `0-9` and `-`, and a date is `yyyy-mm-dd`. A line that isn't a request gets
`ERR bad_request`, and the connection is closed.

### Booking, moving and cancelling a wedding
The planner sends these requests to the coordinator.

| Request | What it does |
|-|-|
| `RESERVE name wedding date` | It books the wedding with all three vendors, even if some already have it on that date. |
| `MOVE name wedding from to` | It changes the wedding's date with all three. |
| `CANCEL name wedding date` | It takes the wedding off all three calendars, whatever date each has it on. At least one must have it on this date. |
| `STATUS name` | It says how that request stands, or replies `ERR unknown_move`. |

On this page, a **move** is any `RESERVE`, `MOVE` or `CANCEL`, and `MOVE` in capitals means only a
change of date. You pick a name for each move, and a new one to try again after it has been called
off. The coordinator saves the move and replies with its status. It replies `ERR name_in_use` if
you've used the name for something else, and `ERR busy` if 1,000 moves are under way.

### Reading a status
A status gives a stage, the wedding, and its old and new dates, either of which may be `none`. It
may go on to say why the move was called off, and which vendors have yet to answer.

    ABORTING lee 2027-06-12 2027-06-19 cause=band:date_booked awaiting=venue,caterer

| Stage | Meaning |
|-|-|
| `PREPARING` | The vendors are being asked, and have 30 seconds to agree. |
| `COMMITTING`, `ABORTING` | The decision to go ahead, or to call it off, is final, but some vendors haven't confirmed it. |
| `COMMITTED` | All three have made the change. |
| `ABORTED` | None has made the change, and no date is held for it. |

A cause names the vendor and its reason, except for `cause=not_booked`, which means that no vendor
has the wedding on the date that a `CANCEL` gave.

| Reason | Meaning |
|-|-|
| `date_booked`, `date_held` | Another wedding has the date, or it's being held for one. |
| `date_closed` | The vendor has closed that day. Any other reason comes first. |
| `unknown_wedding`, `booked_on_other_date` | The vendor doesn't have the wedding, or has it on another date. |
| `cancelled` | The wedding has been cancelled, and only a new `RESERVE` brings it back. |
| `already_moving` | Another move of this wedding is under way. A `RESERVE` that commits also gives this reason to any undecided `CANCEL` of its wedding, and the other way round. |
| `other_planner` | The wedding belongs to another planner. Only `already_moving` comes before this reason. |
| `silent` | The vendor didn't agree within the 30 seconds. |

If a status ends with something like `conflict=band`, that vendor isn't merely slow. Its last reply
was `ERR conflict`, because its calendar contradicts the coordinator. The move stays unfinished
until the vendor confirms it, so see "When data is lost or restored".

### Sending a request again
If you get no reply, or `ERR try_again`, the change may or may not have been saved, so send the same
request again. That's safe, since a request that has been accepted is never carried out twice. **But
a copy of a request that was refused and not remembered counts as new,** and may succeed however
late it arrives. That includes a move that got `ERR busy`, and a refused `BOOK`, `CLOSE` or
`REOPEN`. A move that aborted is remembered, so a copy of it only gets its status.

### Using one vendor's calendar
These requests go straight to a vendor, and concern that vendor alone.

| Request | What it does |
|-|-|
| `SHOW wedding` | It replies `BOOKED date`, `CANCELLED` or `ERR unknown_wedding`. |
| `BOOK wedding date` | It books a new wedding, and replies `BOOKED date` or `NO reason`. |
| `CLOSE name first last` | It closes those days to weddings, and replies `CLOSED first last`. If it replies `NO reason`, it has closed none of them. |
| `REOPEN name` | It ends that closure, and replies `REOPENED`, or `ERR unknown_closure` if the name has never closed anything there. |

While the vendor awaits a move's outcome, `SHOW` adds `HOLDING date` or `CANCELLING` to
`BOOKED date`. If the wedding isn't booked there, it gives only those words, and `BOOK` gets
`NO already_moving`.

A closure has 1 to 366 days, including both `first` and `last`, and any other span is a bad request.
It's refused with `date_booked` if a wedding is booked on one of the days, or else with `date_held`
if one is held for a move. Closures may overlap, and a day is closed as long as any of them covers
it.

Each vendor has its own names for closures, apart from those of weddings and moves. A name that has
closed other days gets `ERR name_in_use`. Once a closure has been reopened, the same `CLOSE` gets
`NO reopened`, so pick a new name to close those days again.

### Sharing a vendor with another planner
At each vendor, a wedding belongs to the coordinator whose `RESERVE` or `MOVE` committed it there,
until it's cancelled. Another's move of it aborts with the reason `other_planner`.

**A booking that was made by `BOOK` is nobody's** until such a commit, so any planner can take, move
or cancel it. To make it yours, `RESERVE` it on the date that it has.

A coordinator is known by a planner id, which it makes up for its folder and logs at each start. So
start a second planner on an empty folder, and never on a copy of the first's.

## Keeping the servers running
SIGTERM stops a server. Restart it on the same folder, and it carries on. Set `DATA_THERE=1` after
the first run, so that it refuses to start on an empty folder. A folder belongs to the first server
that starts on it, and any other exits with code 2 before it listens, and changes no booking or
move.

`STET_MEMORY` sets a server's memory limit, as in `STET_MEMORY=1G`. Give each at least 40 MB. Once
half of that is used, the server is full, and replies `ERR try_again` to anything new.

To back up, stop all the servers, copy each one's folder, and start them again. To restore, stop
them all and **put back every folder from the same backup.** If planners share a vendor, that
includes all of their servers. Whatever happened since the backup is lost, but no wedding is split.
It's only safe to restore one folder by itself if its server was stopped for the copy, and hasn't
run since.

NOTES.md has the finer points of timeouts and memory.

## What's proved, and what's only tested
The compiler proves that no vendor gives a date to two weddings, or gives out a closed day. It also
proves that once one vendor has carried out a move, each of the others has too, or has agreed to it
and is awaiting the outcome, as long as no server loses its data. That moves do end, that what was
saved survives a crash, and that each line is read and written correctly are only tested. The last
section of this page has the full lists.

## The messages between servers
The coordinator sends a vendor these messages. You only need them to make a repair by hand.

| Request | Reply |
|-|-|
| `PREPARE vendor ticket wedding from to` | `YES` once the new date is held, or `NO reason` |
| `PREPARE_RESERVE vendor ticket wedding date` | `YES` once the date is held, or if the wedding already has it, or `NO reason` |
| `PREPARE_CANCEL vendor ticket wedding date` | `YES` if the wedding is booked on that date, `YES not_booked` if it isn't, or `NO reason`. After either yes, the wedding stays as it is until the outcome |
| `COMMIT vendor ticket` | `COMMITTED` |
| `ABORT vendor ticket` | `ABORTED` |

The ticket is the coordinator's unguessable id for the move. A `NO` gives one of the vendor's
reasons under "Reading a status", or `aborted` if the move has already been called off. A message
that's meant for another vendor gets `ERR wrong_vendor`, and one that contradicts an earlier message
gets `ERR conflict`.

The coordinator adds `planner=ID` to each message, and a yes to such a message ends with
`receipt=ID`, which the calendar makes up for that hold. If the coordinator counts the yes, its
`COMMIT` or `ABORT` ends with that receipt, or with `receipt=none` if the yes had none. Any other
calendar replies `ERR conflict`, unless a person has already given it that outcome. A message that's
sent by hand may leave out both words, but with no planner it can't hold a wedding that's someone's.

In this exchange, `r1` stands for whatever receipt the band makes up.

    PREPARE_RESERVE band t1 lee 2027-06-12 planner=p1
    YES receipt=r1
    COMMIT band t1 planner=p1 receipt=r1
    COMMITTED

Each side saves before it speaks. The coordinator sends a message again after every 5 seconds of
silence, and meanwhile listens for a reply to any copy, for up to 30 seconds from the first. It
repeats a decision until every vendor has confirmed it, through any number of restarts. A vendor
never times out.

## When data is lost or restored
Some of these steps need a move's ticket. Each vendor logs every message that it answers, and its
reply, so look for the wedding's name, or for `ERR conflict`.

### A folder that was restored by itself
A restore can do harm unless it's done as "Keeping the servers running" says, and an old copy can't
always be recognized:
- An old coordinator may abort a move that it had committed. That splits the wedding if only some
  vendors had heard. Those show in `conflict=`, and the move then stays `ABORTING` for good.
- An old coordinator knows nothing of later moves. Their holds stay, a wedding that they had changed
  at only some vendors stays split, and a request that's sent again is carried out again. No status
  shows this.
- An old calendar lacks later bookings, moves and closures, so it may give out a date twice, and it
  has holds for moves that are over. A status shows this only for a move that's still unfinished.

After such a restore, compare what `SHOW` says of each wedding at all three vendors.

### Mending a split wedding
1. If a vendor shows `HOLDING` or `CANCELLING` for a move that the coordinator has forgotten or
   finished, end it there by hand. Send `COMMIT vendor ticket` if any vendor has committed that
   move, and otherwise `ABORT vendor ticket`.
2. Make sure that no vendor has given the right date to another wedding, or closed it.
3. Send the coordinator `CANCEL name wedding date`, with a new name and a date that some vendor has,
   and wait for `COMMITTED`.
4. Send `RESERVE name wedding date` at once, with another new name and the right date, which is free
   for anyone until then.

### Taking over from a lost coordinator
Start a coordinator on an empty folder, with `--take-over ID` and the lost one's planner id. It then
has that one's weddings, though not its moves, so end any holds that are left as in step 1 above.
The option is only needed at the first start. On a folder that has another id, it exits with code 2.
If the lost coordinator's log is gone too, first start one on a spare folder, and `RESERVE` one of
the weddings there. A vendor that refuses logs `"lee" belongs to planner ID`, with the quotes.

### A vendor on the wrong folder
A move that has counted the real calendar's yes can't end on another. It names the vendor in
`conflict=`, and ends once that's back on its real folder. These still go unnoticed, so set
`DATA_THERE=1`:
- If the real calendar's yes was lost, or came after the decision, any calendar confirms the abort.
  The real one keeps its hold, until a person sends it `ABORT vendor ticket`.
- The wrong calendar agrees to new moves, which the real one never hears of.
- A copy of the folder that was made after the yes passes for the real one.

If the calendar is gone for good, give its replacement the outcome by hand, with no receipt. The
move ends when the coordinator next asks.
- For a move that's `ABORTING`, send `ABORT vendor ticket`.
- For one that's `COMMITTING`, send `PREPARE_RESERVE vendor ticket wedding date planner=ID` with the
  new date, and then `COMMIT vendor ticket`. If the replacement has the wedding on its old date,
  begin with the move's own `PREPARE` instead, and for a cancellation with `PREPARE_CANCEL`.
- A calendar that has answered `NO` to that ticket never confirms it. Run the vendor on a spare
  empty folder for these steps, while no other move is being asked for, and then mend the wedding as
  above.

## Upgrading
You only need this section if you've been running an older build. A new build opens an older one's
folders, and ends the moves that were under way. Back up first, and check each server's
`--data`. The earliest builds didn't record whose calendar a folder holds, so such a folder goes to
the first vendor that starts on it.

**Upgrade the vendors first, and then the coordinators.** A vendor from before planner ids doesn't
understand a newer coordinator, so until it's upgraded, new moves abort with the cause `silent` and
none can end.

Upgrade a coordinator before its vendors close any days, or are shared with another planner. One
from before `CLOSE` doesn't understand `date_closed`, and one from before planner ids owns no
weddings and doesn't understand `other_planner`. Either takes that refusal for silence, so the move
waits out its 30 seconds and aborts with the cause `silent`.

A wedding that was booked before there were planner ids is nobody's, like one from `BOOK`, so
`RESERVE` it on its date to make it yours. A coordinator's backup from that time has no id, so if
you restore one, give it `--take-over` with your id at its first start.

To go back to an older build, you may need the backup:
- A build from before `RESERVE` and `CANCEL` exits with code 4 on a folder that has saved either.
- A build from before `CLOSE` won't start on a folder that has saved a closure or a `date_closed`.
- A build from before planner ids won't start on a coordinator's folder that a later one has opened,
  or on a vendor's that has saved a planner or a receipt.

## The proofs and tests in full
The proofs are about what a request does to a calendar or a move. They assume that the store keeps
what it's given and has room for it, since a full server replies `ERR try_again` instead.

### Proved of a vendor
These are proved in src/vendor/. The first five hold for every request, including any added later.
- No date goes to two weddings, whether it's booked or held.
- A booked wedding stays on its date, and a cancelled one stays cancelled, until a move of it
  commits. It then has the date that was held for that move, or is cancelled if that was a
  cancellation.
- A wedding that belongs to a planner stays theirs until it's cancelled, and is never held for
  another. One that's nobody's gets a planner only by a commit.
- A hold ends only with an outcome, which is final, and a calendar never passes to another vendor.
- No wedding has a closed day, whether booked or held. A closure is never forgotten and keeps its
  days, and one that has been reopened stays so.
- A `CLOSE` with a new name succeeds exactly when no wedding has any of its days, and is refused
  with `date_booked` exactly when one is booked. It closes those days and no others. A refusal
  changes nothing, and nor does a name that has been used.
- Only `REOPEN` ends a closure, and then a day stays closed exactly when another closure covers it.
- `BOOK` gives a wedding that the vendor doesn't know its date exactly when that's free, which means
  not booked, held or closed. It changes nothing else, so it never brings back a cancelled one.
- A vendor refuses a new move with `already_moving` exactly when it's awaiting the outcome of
  another move of that wedding, or else with `other_planner` exactly when the wedding belongs to
  another. Otherwise it agrees to just these:
  - any cancellation;
  - a `MOVE`, if the wedding is on the old date and the new one is free;
  - a reservation, if the wedding is already on that date, or is on none and the date is free.
- Once it has agreed, it keeps the wedding's date and any new one until the outcome. A commit leaves
  the wedding on the new date and belonging to the move's planner, or cancelled and nobody's. An
  abort leaves it as it was.
- Each yes for a hold comes with that hold's receipt, and an outcome with that receipt is confirmed.
  A message with any other receipt changes nothing, and gets `ERR conflict` unless the calendar
  already has an outcome for the move. That two calendars make up different receipts is only tested.
- After a move's outcome or refusal, no message about it changes the calendar. Nor does a repeated
  PREPARE of any kind, which gets the same answer unless the move has been aborted. A refused
  `BOOK`, `CLOSE` or `REOPEN` is different: it isn't remembered, so a late copy may succeed.
- A message for another vendor never reaches the calendar. A server listens only once it has checked
  that the calendar is its own vendor's. Reading and saving whose it is are only tested.

Where a rule names no reason for a refusal, the reason that's given is only tested.

### Proved of the coordinator
These are proved in src/coordinator/.
- No change can remove a move, or alter its plan, its deadline, its decision or an answer that it
  has counted, or give the folder another planner id.
- It decides to commit exactly when it has counted a yes from all three, unless all three were
  `YES not_booked`.
- A yes that it hears counts exactly when the move is undecided and its 30 seconds aren't up. That
  it hears every yes that reaches it in that time is only tested.
- Within the 30 seconds, only a refusal or three of `YES not_booked` abort a move. That a refusal of
  `already_moving` came from the vendor, or from the next rule, is only tested.
- A decision to commit a cancellation aborts every undecided reservation of that wedding, and the
  other way round. It touches no other move. So a request that books the wedding again, or cancels
  it again, was accepted by the coordinator after that decision, though it may have been sent
  before.
- A message goes out with its own move's ticket, its own vendor's name and the folder's planner id.
  If that vendor's yes was counted, it also has that yes's receipt. A reply is accepted only if it
  answers that message, and it's counted for just one move and one vendor. That the job queue hands
  it back for the same move and vendor is only tested.
- Each vendor that a move is waiting for has an errand, which is a saved job that carries its
  message (src/progress.stet). An errand ends only when its answer is no longer awaited, or when
  another takes over. The proof stops at the job queue: that a job is really put there, kept and
  tried again is only tested.

### Proved of both together
These are proved in src/agreement.stet for one move, and in src/dates.stet for any number. They hold
however messages are lost, repeated, delayed or reordered.
- If one vendor has carried out a move, each of the others has too, or has agreed to it and is
  awaiting the outcome.
- A decision to commit a `MOVE` finds the wedding on the old date at all three vendors, and one to
  commit a reservation finds it on that date or on none. A cancellation that all three have agreed
  to in time commits exactly when at least one of them has the wedding on the date that it gave.
- After a decision to commit, each vendor has the wedding on its new date or cancelled, or will as
  soon as it hears. That lasts until a later move of it commits. Nothing else changes a booked or
  cancelled wedding, so a move that aborts changes none.
- When a move is `COMMITTING`, each vendor has carried it out or is awaiting its outcome. While it's
  `PREPARING` or `ABORTING`, none has carried it out.
- When a move is `COMMITTED`, all three calendars show it, unless a later move of that wedding has
  been decided to commit. When it's `COMMITTED` or `ABORTED`, nothing is held for it.

For these last rules, what's proved is that each step keeps them, such as a message arriving or a
deadline passing. That a real run has no other steps is argued in the two files' comments, though
the compiler does check that only a few named functions save a change or send a vendor a message.
The proofs assume that a new ticket has never been used, that only the coordinator sends its
tickets, and that each server stays on its own data and loses none. Another planner may share a
vendor, and can't change a wedding that belongs to this one. The rules about dates don't cover a
wedding that the other changes while it's nobody's.

### Checked at run time
The rules about what a change may do to a booking, a promise, a closure or a move, or to who a
folder belongs to, are also checked at every save, and so is that no date has two weddings. A change
that broke one would be refused.

### Only tested
- Moves do end, deadlines are acted on, and the other timeouts and the limit of 1,000 moves hold.
- A slow vendor is heard, a lost message is sent again, and moves that a vendor keeps rejecting
  don't hold up others.
- The right vendors are named in `conflict=`, and conflicts, mending and taking over work as "When
  data is lost or restored" says.
- A line is taken for the right request, and its reply says what happened. That includes what `SHOW`
  and `STATUS` say, a closure's limit of 366 days, and each vendor's address.
- Nothing is sent or shown before it's on disk, and a restart finds it there.
- A server refuses another's folder, and opens one from before `RESERVE` and `CANCEL`, from before
  `CLOSE`, or from before weddings had planners.
- A server whose memory is full still ends its moves, within the limits in NOTES.md.

The tests in src/scenes/ run all four servers on simulated machines, with a crash, a power loss, a
bad disk or a lost message at each step, and through generated runs of overlapping moves. A calendar
is also compared with a plain model. The scripts in test/ and slow/ run real servers, under kills
and floods and with memory full. To check everything, run `stet prove --thorough`, then
`stet test --thorough --scripts`, and then slow/run.sh.
