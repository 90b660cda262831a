// Carries each move's messages to its vendors, and saves their replies. An errand is saved with the
// change that calls for it, and is tried until its reply is saved. That's all the recovery that
// there is: after a restart, the errands that are left are simply tried again.
import backoff
import cli
import error
import settings
import tasks
import server/jobs { Queue }
import server/saved_state { Tx }
import ../lines
import ../messages { Order, Response }
import ../terms { Vendor }
import ./errand { Errand, Errands, Rejection }
import ./rivals
import ./state { database, State }

pub data Addresses {
  venue: settings.Peer,    // where the venue listens
  caterer: settings.Peer,  // where the caterer listens
  band: settings.Peer,     // where the band listens
}

pub Addresses is cli.Cli

fn Addresses.of(self, vendor: Vendor) -> settings.Peer {
  match vendor {
    :venue => @venue
    :caterer => @caterer
    :band => @band
  }
}

// The waits after a failure double from the first to the longest, between tries and within one.
const first_wait = 250ms
const longest_wait = 5s

// A message with no reply after this long may have been lost.
const time_to_repeat = 5s

const options = jobs.Options {
  try_timeout: 30s,  // This is all the time that a move gives its vendors.
  waits: jobs.doubling(first_wait, longest_wait),
  give_up: :not_ever,  // A vendor keeps its hold until it's told the outcome.
}

pub proof fn no_errand_is_given_up() { claim options.give_up is :not_ever }

// What came of an errand.
pub type Report = nothing_to_send | answered(Response) | rejected(Rejection)

pub fn run(addresses: Addresses) {
  Errands {}.run(
    database,
    :peer_per_owner,
    job => carry_and_repeat(addresses, job.value),
    (state, tx, errand, report) => save_report(edit state, edit tx, errand, report),
    options,
  )
}

fn save_report(edit state: State, edit tx: Tx, errand: Errand, report: Report) {
  // Only an answer is counted, and any other reply leaves an errand behind.
  claim before rivals.hear_and_call_off(_, _, asked, response) {
    asked == errand and report == :answered(response)
  }

  claim if succeeds and report is :answered(_) {
    rivals.hear_and_call_off(_, _, errand, _) returned _
  }

  claim if succeeds and report is :rejected(rejection) {
    State.note_rejection(_, _, errand, rejection) returned _
  }

  match report {
    :answered(response) => rivals.hear_and_call_off(edit state, edit tx, errand, response)
    :rejected(rejection) => state.note_rejection(edit tx, errand, rejection)
    :nothing_to_send => {}
  }
}

// ## One copy of a message

// Sends the errand's message once, and waits for the reply for as long as the try lasts.
fn carry(addresses: Addresses, errand: Errand) -> Report {
  // It sends only the errand's own message, and only to that vendor.
  claim before lines.ask(peer, line) {
    last State.message_for(_, asked) returned some(message)
      and asked == errand
      and line == message.line()
      and peer == addresses.of(errand.vendor)
  }

  // It reports nothing only if it had nothing to send, and no answer but the vendor's to what it
  // sent.
  claim if succeeds and result is :nothing_to_send {
    last State.message_for(_, errand) returned none
  }

  claim if succeeds and result is :answered(response) {
    last State.message_for(_, errand) returned some(message)
      and messages.is_answer(message.order, response.reply)
  }

  claim if succeeds and result is :answered(response) {
    last lines.ask(_, _) returned line and Response.parse(line.words().list()) == response
  }

  // This reads only what has been synced, so no vendor hears a decision that a crash could undo.
  message = database.state().message_for(errand) else return :nothing_to_send

  line = lines.ask(addresses.of(errand.vendor), message.line())
  report = judge(message.order, line)

  // With nothing to save, this copy has simply failed, and the errand stays to be tried again.
  if report is :rejected(rejection)
      and not database.state().is_news(errand, message.order, rejection) {
    fail error.other("the {errand.vendor.name} replied {line} about move {errand.move}")
  }

  report
}

// Says whether a vendor's line answers the order that it was sent.
fn judge(order: Order, line: Str) -> Report {
  claim result is not :nothing_to_send
  claim if result is :answered(response) {
    Response.parse(line.words().list()) == response and messages.is_answer(order, response.reply)
  }

  response = Response.parse(line.words().list()) else return :rejected(:other)
  if messages.is_answer(order, response.reply) { return :answered(response) }
  :rejected(if response.reply is :conflict { :conflict } else { :other })
}

expect judge(:commit, "COMMITTED") is :answered(_)
expect judge(:commit, "ERR conflict") == :rejected(:conflict)
expect judge(:commit, each("ABORTED", "YES", "ERR try_again")) == :rejected(:other)

// ## Sending it again
//
// A message is repeated in two ways, because the queue can only begin a try once the last has
// ended, and ending a try hangs up on its copies.
// - If a try's first copy fails quickly, as when the vendor is down, there's nothing to listen to.
//   The try fails, and the queue waits, slows the lane down and begins another.
// - If it's silent, its reply may be either lost or slow. So the try stays open to hear it, and has
//   to send the later copies itself, and do its own waiting when one of those fails.

// Sends a copy now and more after each silence, and returns the first report that any of them
// brings. The later copies are sent by a nested call, which is what lets all of them be listened to
// at once.
// allow(may-not-terminate): Each level begins 5 seconds after the last, and a try has 30.
fn carry_and_repeat(addresses: Addresses, errand: Errand) -> Report {
  claim if succeeds { was_brought(errand, result) }

  (first, later) = tasks.all(
    () => carry_first_copy(addresses, errand),
    () => carry_later_copies(addresses, errand),
  )

  first
    else later
    else fail error.other("the {errand.vendor.name} hasn't answered about move {errand.move}")
}

// A quick failure ends the whole call, since there's no other copy to wait for. After a slow one
// the later copies go on, and this returns none.
fn carry_first_copy(addresses: Addresses, errand: Errand) -> Report? {
  claim if succeeds and result is some(report) { was_brought(errand, report) }

  repeat_at = Clock.monotonic() + time_to_repeat
  report = carry(addresses, errand) catch e {
    if Clock.monotonic() < repeat_at { fail e }
    return none
  }

  tasks.cancel_siblings()
  report
}

// Begins once the first copy has been silent for long enough. Returns none if that one brings a
// report first, or the try's time is up.
fn carry_later_copies(addresses: Addresses, errand: Errand) -> Report? {
  claim if result is some(report) { was_brought(errand, report) }

  var wait = time_to_repeat, failures = 0
  while tasks.sleep(wait) is :woke {
    report = carry_and_repeat(addresses, errand) catch _ {
      failures += 1
      wait = backoff.delay_after(failures, first_wait, longest_wait)
      continue
    }

    tasks.cancel_siblings()
    return report
  }

  none
}

// Whether a copy of this errand's message brought this report.
spec fn was_brought(errand: Errand, report: Report) -> Bool {
  any carry(_, asked) returned brought { asked == errand and brought == report }
}
