// A vendor's server. It replies to a change only once that's on disk.
import codec
import net
import settings
import time { Date }
import server/rules
import server/saved_state
import ../lines
import ../messages { Message, Response }
import ../room
import ../terms { ClosureName, Receipt, Vendor, WeddingName }
import ./calendar { database, Calendar }
import ./closure { Span }

pub fn run(vendor: Vendor, address: net.Address, folder: Path) {
  // A server doesn't listen until it knows that the calendar is its own vendor's.
  claim before lines.serve(_, _, _) { last adopt_folder returned found and found == vendor }

  // dates.stet has a step for each of these changes. A new one, such as a timer that ends a hold,
  // needs a step there too.
  claim never uses saved_state.Database.change except [
    adopt_folder,
    book,
    close,
    reopen,
    save_then_answer,
  ]
  claim never uses Calendar.apply_with_receipt except [save_then_answer]
  claim never uses Calendar.apply_order except [Calendar.apply_with_receipt]

  // Nothing but a REOPEN ends a closure.
  claim never uses Calendar.reopen except [reopen]

  with saved_state.Store = database.open_in(folder) {
    found = adopt_folder(vendor)
    if found != vendor {
      fail settings.invalid("--data", "it has the {found.name}'s calendar, not the {vendor.name}'s")
    }

    database.upkeep().run(() => lines.serve(address, words => dispatch(vendor, words)))
  }
}

// Returns whose calendar the folder has. One that's nobody's yet becomes this vendor's, even if it
// has no room for anything else.
fn adopt_folder(vendor: Vendor) -> Vendor {
  if database.state().vendor is some(earlier) { return earlier }
  database.change(rules.no_caller(), (state, tx) => {
    tx.allow_when_full()
    state.adopt(vendor)
  })
}

// Hands a line to the function for its kind of request, and returns the reply.
fn dispatch(vendor: Vendor, words: [Str]) -> Text? {
  match words {
    ["BOOK", wedding, date] => book(try WeddingName.of(wedding), try Date.parse(date))
    ["SHOW", wedding] => show(try WeddingName.of(wedding))
    ["CLOSE", name, first, last] => close(try ClosureName.of(name), try Span.parse(first, last))
    ["REOPEN", name] => reopen(try ClosureName.of(name))
    else => save_then_answer(vendor, try Message.parse(words))
  }
}

fn book(wedding: WeddingName, date: Date) -> Text {
  if not database.state().bookings.has(wedding) { room.check(:new_work) }
  refusal = database.change(rules.no_caller(), (state, _) => state.book(wedding, date))
  if refusal is some(reason) { "NO {reason.name}" } else { "BOOKED {date}" }
}

// This leaves out the hold's ticket, since whoever has that can commit or abort the move here.
fn show(wedding: WeddingName) -> Text {
  booking = database.state().booking(wedding)
  var parts = List<Text>()
  if booking.date is some(date) { parts.push("BOOKED {date}") }
  if booking.hold is some(hold) {
    parts.push(if hold.date is some(date) { "HOLDING {date}" } else { "CANCELLING" })
  } else if booking.is_cancelled {
    parts.push("CANCELLED")
  }

  if parts.is_empty() { "ERR unknown_wedding" } else { parts.join(" ") }
}

fn close(name: ClosureName, span: Span) -> Text {
  if not database.state().closures.has(name) { room.check(:new_work) }
  match database.change(rules.no_caller(), (state, _) => state.close(name, span)) {
    :closed => "CLOSED {span.first} {span.last}"
    :no(reason) => "NO {reason.name}"
    :reopened => "NO reopened"
    :name_in_use => "ERR name_in_use"
  }
}

fn reopen(name: ClosureName) -> Text {
  is_known = database.change(rules.no_caller(), (state, tx) => {
    tx.allow_when_full()  // It adds nothing to the calendar.
    state.reopen(name)
  })

  if is_known { "REOPENED" } else { "ERR unknown_closure" }
}

// Answers a coordinator's message, once what it does to the calendar is on disk.
fn save_then_answer(vendor: Vendor, message: Message) -> Text {
  // Only a message for this vendor reaches its calendar, and just as it was sent.
  claim before Calendar.apply_with_receipt(_, heard, _) {
    message.vendor == vendor and heard == message
  }

  // The reply is that of a change that has been saved.
  claim if succeeds and message.vendor == vendor {
    any saved_state.Database<Calendar>.change<Response>(_, _) returned response {
      result == response.line()
    }
  }

  if message.vendor != vendor { return "ERR wrong_vendor" }
  check_room_for(message)
  new_receipt = Receipt(codec.hex(Random.bytes(8)))
  response = database.change(rules.no_caller(), (state, tx) => {
    // A move can't end until every vendor has confirmed its outcome.
    if message.order is :commit | :abort { tx.allow_when_full() }
    state.apply_with_receipt(message, new_receipt)
  })

  Log.line("answered {message.line()} with {response.line()}")
  if response.reply is :no(:other_planner) and message.order is :prepare(plan) {
    log_planner(plan.wedding)
  }

  response.line()
}

// This is how to learn a lost coordinator's id, which no reply gives away.
fn log_planner(wedding: WeddingName) {
  planner = database.state().booking(wedding).planner else return
  Log.line("{wedding} belongs to planner {planner}")
}

// Only the first message about a move adds to the calendar, and never one that quotes a yes.
fn check_room_for(message: Message) {
  if message.counted_yes is not none or database.state().promises.has(message.ticket) { return }
  match message.order {
    :prepare(_) => room.check(:new_work)
    :abort => room.check(:unknown_abort)
    :commit => {}
  }
}
