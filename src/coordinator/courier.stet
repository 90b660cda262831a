// Carries each move's messages to its vendors, and saves their replies. An errand is saved with the
// change that calls for it, and is tried until its reply is saved. That's all the recovery that
// there is: after a restart, the errands that are left are simply tried again.
import cli
import error
import settings
import tasks
import server/jobs { Queue }
import server/saved_state { Tx }
import ../lines
import ../messages { Reply, Response }
import ../terms { MoveName, Receipt, Vendor, blank_receipt }
import ./state { database, Errand, Errands, Lane, State, may_become, newly_committed }

pub data Addresses {
  venue: settings.Peer,    // where the venue listens
  caterer: settings.Peer,  // where the caterer listens
  band: settings.Peer,     // where the band listens
}

pub Addresses is cli.Cli

const options = jobs.Options {
  try_timeout: 30s,
  waits: jobs.doubling(250ms, 5s),
  give_up: :not_ever,  // A vendor keeps its hold until it's told the outcome.
}

pub proof fn no_errand_is_given_up() { claim options.give_up is :not_ever }

// The first tries are short, so that a lost message is soon sent again. Each is longer than the
// last, up to `try_timeout`, so that a slow vendor is heard in the end.
fn time_for_try(earlier_tries: Int) -> Duration { 5s + 5s * earlier_tries }

// What came of an errand, if it had anything to send.
pub type Report =
  | answered(Response)
  | rejected(is_conflict: Bool)  // The reply was no answer, and changes the status or the lane.

pub fn run(addresses: Addresses) {
  Errands {}.run(
    database,
    :peer_per_owner,
    job => carry(addresses, job.value, time_for_try(job.earlier_tries)),
    (state, tx, errand, report) => save_report(edit state, edit tx, errand, report),
    options,
  )
}

// Returns none if the move no longer needs anything of this vendor.
fn carry(addresses: Addresses, errand: Errand, time_limit: Duration) -> Report? {
  // It sends only the errand's own message, and only to that vendor.
  claim before lines.ask(peer, line) {
    last State.message_for(_, asked) returned some(message)
      and asked == errand
      and line == message.line()
      and peer == addresses.of(errand.vendor)
  }

  // It reports nothing only if it had nothing to send, and no answer but the vendor's to what it
  // sent.
  claim if succeeds and result is none { last State.message_for(_, errand) returned none }
  claim if succeeds and result is some(:answered(response)) {
    last State.message_for(_, errand) returned some(message)
      and messages.is_answer(message.order, response.reply)
  }

  claim if succeeds and result is some(:answered(response)) {
    last lines.ask(_, _) returned line and Response.parse(line.words().list()) == response
  }

  // This reads only what has been synced, so no vendor hears a decision that a crash could undo.
  message = try database.state().message_for(errand)

  line = tasks.limit_waits(time_limit, () => lines.ask(addresses.of(errand.vendor), message.line()))
  response = Response.parse(line.words().list())
  if response is some(answer) and messages.is_answer(message.order, answer.reply) {
    return :answered(answer)
  }

  is_conflict = response?.reply is some(:conflict)
  was_conflict = database.state().move(errand.move).conflicts.has(errand.vendor)
  if is_conflict != was_conflict or errand.lane != Lane.for_rejection(is_conflict) {
    return :rejected(is_conflict)
  }

  fail error.other("the {errand.vendor.name} replied {line} about move {errand.move}")
}

fn save_report(edit state: State, edit tx: Tx, errand: Errand, report: Report?) {
  match report {
    some(:answered(answer)) => save_reply(edit state, edit tx, errand, answer.reply, answer.receipt)
    some(:rejected(is_conflict)) => state.note_rejection(edit tx, errand, is_conflict)
    none => {}
  }
}

// A decision to commit also calls off its rivals. Their PREPAREs may be held up until it's over,
// and would then bring back a cancelled wedding, or cancel one that has been booked again. Every
// vendor is holding the wedding at this moment, so each rival is given the answer that it would get
// now.
fn save_reply(
  edit state: State,
  edit tx: Tx,
  errand: Errand,
  reply: Reply,
  receipt: Receipt = blank_receipt,
) {
  spec before = old state

  // It counts the errand's own reply, and makes up nothing but a refusal.
  claim if succeeds { State.hear(_, _, errand, reply, receipt) returned _ }
  claim before State.hear(_, _, asked, heard, _) {
    (asked == errand and heard == reply) or heard == Reply.no(:already_moving)
  }

  // A new commit aborts all of its rivals, so whatever undoes it has yet to be asked for. No other
  // move changes.
  claim every name: MoveName {
    if newly_committed(before, state, errand.move) is some(move)
        and before.is_rival(name, move.plan) {
      state.moves.row(name)?.decision is some(:abort(_))
    } else {
      name == errand.move or state.moves.row(name) == before.moves.row(name)
    }
  }

  claim every name: MoveName { may_become(before.moves.row(name), state.moves.row(name)) }

  was_undecided = state.move(errand.move).decision is none
  state.hear(edit tx, errand, reply, receipt)

  move = state.move(errand.move)
  if was_undecided and move.decision is some(:commit) {
    call_off(edit state, edit tx, state.rivals_of(move.plan), errand.vendor)
  }
}

fn call_off(edit state: State, edit tx: Tx, rivals: [MoveName], vendor: Vendor) {
  spec before = old state

  claim has_called_off(rivals, before, state)

  for done, rival in rivals {
    invariant has_called_off(rivals[..done], before, state)

    state.hear(edit tx, Errand { move: rival, vendor }, :no(:already_moving))
  }
}

spec fn has_called_off(names: [MoveName], before: State, after: State) -> Bool {
  every name: MoveName {
    (was, now) = (before.moves.row(name), after.moves.row(name))
    if names.has(name) {
      may_become(was, now) and if was?.decision is none { now?.decision is some(:abort(_)) }
    } else {
      now == was
    }
  }
}

fn Addresses.of(self, vendor: Vendor) -> settings.Peer {
  match vendor {
    :venue => @venue
    :caterer => @caterer
    :band => @band
  }
}
