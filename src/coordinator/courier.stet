// Carries each move's messages to its vendors, and saves their replies. An errand is saved with the
// change that calls for it, and is tried until its reply is saved. That's all the recovery that
// there is: after a restart, the errands that are left are simply tried again.
import cli
import error
import settings
import tasks
import server/jobs { Queue }
import server/saved_state { Tx }
import ../lines
import ../messages { Reply }
import ../terms { Vendor }
import ./state { database, Errand, Errands, State }

pub data Addresses {
  venue: settings.Peer,    // where the venue listens
  caterer: settings.Peer,  // where the caterer listens
  band: settings.Peer,     // where the band listens
}

pub Addresses is cli.Cli

const options = jobs.Options {
  try_timeout: 30s,
  waits: jobs.doubling(250ms, 5s),
  give_up: :not_ever,  // A vendor keeps its hold until it's told the outcome.
}

pub proof fn no_errand_is_given_up() { claim options.give_up is :not_ever }

// The first tries are short, so that a lost message is soon sent again. Each is longer than the
// last, up to `try_timeout`, so that a slow vendor is heard in the end.
fn time_for_try(earlier_tries: Int) -> Duration { 5s + 5s * earlier_tries }

pub fn run(addresses: Addresses) {
  Errands {}.run(
    database,
    :peer_per_owner,
    job => carry(addresses, job.value, time_for_try(job.earlier_tries)),
    (state, tx, errand, reply) => save_reply(edit state, edit tx, errand, reply),
    options,
  )
}

// Returns none if the move no longer needs anything of this vendor.
fn carry(addresses: Addresses, errand: Errand, time_limit: Duration) -> Reply? {
  // It sends only the errand's own message, and only to that vendor.
  claim before lines.ask(peer, line) {
    last State.message_for(_, asked) returned some(message)
      and asked == errand
      and line == message.line()
      and peer == addresses.of(errand.vendor)
  }

  // An errand ends only if it had nothing to send, or with the vendor's answer to what it sent.
  claim if succeeds and result is none { last State.message_for(_, errand) returned none }
  claim if succeeds and result is some(reply) {
    last State.message_for(_, errand) returned some(message)
      and messages.is_answer(message.order, reply)
  }

  claim if succeeds and result is some(reply) {
    last lines.ask(_, _) returned line and Reply.parse(line.words().list()) == reply
  }

  // This reads only what has been synced, so no vendor hears a decision that a crash could undo.
  message = try database.state().message_for(errand)

  line = tasks.limit_waits(time_limit, () => lines.ask(addresses.of(errand.vendor), message.line()))
  if Reply.parse(line.words().list()) is some(reply) and messages.is_answer(message.order, reply) {
    return reply
  }

  fail error.other("the {errand.vendor.name} replied {line} about move {errand.move}")
}

// A decision to commit also calls off its rivals. Their PREPAREs may be held up until it's over,
// and would then bring back a cancelled wedding, or cancel one that has been booked again. Every
// vendor is holding the wedding at this moment, so each rival is given the answer that it would get
// now.
fn save_reply(edit state: State, edit tx: Tx, errand: Errand, reply: Reply?) {
  was_undecided = state.move(errand.move).decision is none
  state.hear(edit tx, errand, reply)

  move = state.move(errand.move)
  if was_undecided and move.decision is some(:commit) {
    for rival in state.rivals_of(move.plan) {
      state.hear(edit tx, Errand { move: rival, vendor: errand.vendor }, :no(:already_moving))
    }
  }
}

fn Addresses.of(self, vendor: Vendor) -> settings.Peer {
  match vendor {
    :venue => @venue
    :caterer => @caterer
    :band => @band
  }
}
