// The proof that the dates on the calendars are those that the coordinator has decided. The servers
// never run this code.
//
// agreement.stet is about one move and one promise. This is about all that's saved: the
// coordinator's State, with any number of moves, beside the whole Calendar of any one vendor.
// There's a function for each change that a server can make. Each keeps the two `in_step`, and
// keeps every wedding on its Course. The one exception is a decision to commit, which gives its
// wedding a new Course at all three vendors at once. BOOK also gives one to a wedding that its
// vendor doesn't know.
import time { Date }
import server/saved_state { Tx }
import ./agreement {
  agrees, counts_same_yes, may_have_ordered, may_have_replied, promise_for, yes_for,
}
import ./coordinator/errand { Errand, Rejection }
import ./coordinator/move { Move }
import ./coordinator/state { State, may_become, newly_committed }
import ./messages { Message, Response }
import ./terms { ClosureName, MoveName, Plan, PlannerId, Receipt, Ticket, Vendor, WeddingName }
import ./vendor/calendar { Calendar }
import ./vendor/closure { Span }

spec fn in_step(state: State, vendor: Vendor, calendar: Calendar) -> Bool {
  calendar.is_valid() and has_unique_tickets(state) and every name: MoveName {
    if state.moves.row(name) is some(move) {
      agrees(move, vendor, promise_for(move, calendar))
        and counts_same_yes(move, vendor, yes_for(move, calendar))
    }
  }
}

spec fn has_unique_tickets(state: State) -> Bool {
  every a: MoveName, b: MoveName {
    if state.moves.row(a) is some(x) and state.moves.row(b) is some(y) and x.ticket == y.ticket {
      a == b
    }
  }
}

spec fn has_issued(state: State, ticket: Ticket) -> Bool {
  any name: MoveName {
    state.moves.row(name) is some(move) and move.ticket == ticket
  }
}

spec fn has_committed(state: State, ticket: Ticket) -> Bool {
  any name: MoveName {
    state.moves.row(name) is some(move) and move.ticket == ticket and move.decision is some(:commit)
  }
}

// The date that a wedding should have, or that it should be cancelled, and the move that decided
// so, if one did. A wedding that a vendor doesn't know has neither.
pub data Course {
  wedding: WeddingName,
  date: Date? = none,
  is_cancelled: Bool = false,
  decided_by: Ticket? = none,
}

spec fn course_after(move: Move) -> Course {
  Course {
    wedding: move.plan.wedding,
    date: move.plan.to,
    is_cancelled: move.plan.to is none,
    decided_by: move.ticket,
  }
}

// Whether the calendar has the wedding like that, or will as soon as it hears of that move's
// commit. No other decision is waiting to change it.
spec fn is_on(course: Course, state: State, calendar: Calendar) -> Bool {
  booking = calendar.booking(course.wedding)
  if booking.hold is some(hold) and has_committed(state, hold.ticket) {
    hold.date == course.date
      and course.is_cancelled == (hold.date is none)
      and course.decided_by == hold.ticket
  } else {
    shows(course, calendar)
  }
}

spec fn shows(course: Course, calendar: Calendar) -> Bool {
  booking = calendar.booking(course.wedding)
  booking.date == course.date and booking.is_cancelled == course.is_cancelled
}

// A new calendar is valid, and every change keeps it so (vendor/calendar.stet).
pub proof fn new_coordinator_is_in_step(state: State, vendor: Vendor, calendar: Calendar) {
  require calendar.is_valid(), every name: MoveName { state.moves.row(name) is none }

  claim in_step(state, vendor, calendar)
}

// ## A vendor's changes

pub fn vendor_starts(state: State, vendor: Vendor, edit calendar: Calendar) {
  proved require in_step(state, vendor, calendar)

  claim in_step(state, vendor, calendar)
  claim every course: Course {
    if is_on(course, state, old calendar) { is_on(course, state, calendar) }
  }

  _ = calendar.adopt(vendor)
}

pub fn vendor_books(
  state: State,
  vendor: Vendor,
  edit calendar: Calendar,
  wedding: WeddingName,
  date: Date,
) -> Bool {
  proved require in_step(state, vendor, calendar)

  claim in_step(state, vendor, calendar)

  // Only a wedding that the vendor doesn't know can change, and never one that's cancelled.
  claim every course: Course {
    if is_on(course, state, old calendar) {
      is_on(course, state, calendar)
        or (result
          and course.wedding == wedding
          and course.date is none
          and not course.is_cancelled)
    }
  }

  claim if result and (old calendar).bookings.row(wedding) is none {
    is_on(Course { wedding, date }, state, calendar)
  }

  calendar.book(wedding, date) is none
}

pub fn vendor_closes(
  state: State,
  vendor: Vendor,
  edit calendar: Calendar,
  name: ClosureName,
  span: Span,
) {
  proved require in_step(state, vendor, calendar)

  claim in_step(state, vendor, calendar)
  claim every course: Course {
    if is_on(course, state, old calendar) { is_on(course, state, calendar) }
  }

  _ = calendar.close(name, span)
}

pub fn vendor_reopens(state: State, vendor: Vendor, edit calendar: Calendar, name: ClosureName) {
  proved require in_step(state, vendor, calendar)

  claim in_step(state, vendor, calendar)
  claim every course: Course {
    if is_on(course, state, old calendar) { is_on(course, state, calendar) }
  }

  _ = calendar.reopen(name)
}

// The courier chose this message from the state `seen`, however long ago.
pub fn message_arrives(
  seen: State,
  errand: Errand,
  state: State,
  edit calendar: Calendar,
  new_receipt: Receipt,
) {
  proved require in_step(state, errand.vendor, calendar)
  proved require may_become(seen.moves.row(errand.move), state.moves.row(errand.move))

  claim in_step(state, errand.vendor, calendar)
  claim every course: Course {
    if is_on(course, state, old calendar) { is_on(course, state, calendar) }
  }

  message = seen.message_for(errand) else return
  _ = calendar.apply_with_receipt(message, new_receipt)
}

// Another planner who shares this vendor can only affect the wedding that their own move is about,
// and not even that if it belongs to someone else.
pub fn other_planner_sends(
  state: State,
  vendor: Vendor,
  edit calendar: Calendar,
  message: Message,
  new_receipt: Receipt,
) {
  proved require in_step(state, vendor, calendar), not has_issued(state, message.ticket)

  claim in_step(state, vendor, calendar)
  claim every course: Course {
    if is_on(course, state, old calendar) {
      is_on(course, state, calendar)
        or (calendar.promises.row(message.ticket) is some(:committed(plan))
          and plan.wedding == course.wedding)
    }
  }

  // Any hold that's already there is for a move by the wedding's own planner, who alone has its
  // ticket.
  claim every wedding: WeddingName {
    was = (old calendar).booking(wedding)
    if was.planner is not none
        and was.planner != message.planner
        and was.hold?.ticket != message.ticket {
      calendar.booking(wedding) == was
    }
  }

  _ = calendar.apply_with_receipt(message, new_receipt)
}

// ## The coordinator's changes

pub fn coordinator_starts(
  edit state: State,
  planner: PlannerId,
  vendor: Vendor,
  calendar: Calendar,
) {
  proved require in_step(state, vendor, calendar)

  claim in_step(state, vendor, calendar)
  claim every course: Course {
    if is_on(course, old state, calendar) { is_on(course, state, calendar) }
  }

  _ = state.adopt(planner)
}

// This takes the new move's ticket to be one that nobody has used.
pub fn planner_asks(
  edit state: State,
  edit tx: Tx,
  name: MoveName,
  plan: Plan,
  vendor: Vendor,
  calendar: Calendar,
) {
  proved require in_step(state, vendor, calendar)
  spec before = old state

  claim if before.moves.row(name) is none and state.moves.row(name) is some(move) {
    has_issued(before, move.ticket)
      or promise_for(move, calendar) is not none
      or in_step(state, vendor, calendar)
  } else {
    in_step(state, vendor, calendar)
  }

  claim every course: Course {
    if is_on(course, before, calendar) { is_on(course, state, calendar) }
  }

  _ = state.begin(edit tx, name, plan)
}

pub fn deadline_comes(
  edit state: State,
  edit tx: Tx,
  name: MoveName,
  vendor: Vendor,
  calendar: Calendar,
) {
  proved require in_step(state, vendor, calendar)

  claim in_step(state, vendor, calendar)
  claim every course: Course {
    if is_on(course, old state, calendar) { is_on(course, state, calendar) }
  }

  state.expire(edit tx, name)
}

pub fn rejection_arrives(
  edit state: State,
  edit tx: Tx,
  errand: Errand,
  rejection: Rejection,
  vendor: Vendor,
  calendar: Calendar,
) {
  proved require in_step(state, vendor, calendar)

  claim in_step(state, vendor, calendar)
  claim every course: Course {
    if is_on(course, old state, calendar) { is_on(course, state, calendar) }
  }

  state.note_rejection(edit tx, errand, rejection)
}

// `vendor` is any of the three. If it's the one that replied, it did so at some time in the past.
// A refusal needn't have been sent at all, so this is also the step that calls off a rival.
pub fn reply_arrives(
  edit state: State,
  edit tx: Tx,
  errand: Errand,
  response: Response,
  vendor: Vendor,
  calendar: Calendar,
) {
  proved require in_step(state, vendor, calendar)
  proved require if vendor == errand.vendor and state.moves.row(errand.move) is some(move) {
    may_have_replied(promise_for(move, calendar), response.reply)
      and if response.reply is :yes | :yes_not_booked { response.reply == yes_for(move, calendar) }
  }

  spec before = old state

  claim in_step(state, vendor, calendar)

  // A decision to commit gives the wedding its new Course, whichever vendor this is.
  claim if newly_committed(before, state, errand.move) is some(move) {
    is_on(course_after(move), state, calendar)
  }

  // It finds the wedding on a date change's old date, and on no other date than a reservation's.
  claim if newly_committed(before, state, errand.move) is some(move) and move.plan.to is not none {
    wedding = move.plan.wedding
    is_on(Course { wedding, date: move.plan.from }, before, calendar)
      or (move.plan.from is none
        and (is_on(Course { wedding, date: move.plan.to }, before, calendar)
          or is_on(Course { wedding, is_cancelled: true }, before, calendar)))
  }

  // When all three have agreed to a cancellation, `not_booked` lists just those who don't have the
  // wedding on its date. It commits exactly when that leaves one out.
  claim if before.moves.row(errand.move)?.decision is none
      and state.moves.row(errand.move) is some(move)
      and move.decision is some(:commit | :abort(:not_booked))
      and move.plan.to is none {
    move.not_booked.has(vendor)
      != is_on(Course { wedding: move.plan.wedding, date: move.plan.from }, before, calendar)
  }

  claim every course: Course {
    if is_on(course, before, calendar) {
      is_on(course, state, calendar)
        or newly_committed(before, state, errand.move)?.plan.wedding == course.wedding
    }
  }

  state.hear(edit tx, errand, response)
}

// ## What a calendar shows

// A calendar shows a wedding's Course, unless the move that decided it is still COMMITTING.
pub proof fn calendar_shows_the_decided_date(
  state: State,
  vendor: Vendor,
  calendar: Calendar,
  course: Course,
) {
  require in_step(state, vendor, calendar), is_on(course, state, calendar)

  claim shows(course, calendar) or any name: MoveName {
    state.moves.row(name) is some(move)
      and course.decided_by == move.ticket
      and move.stage() is :committing
  }
}

// Once the planner is told that a move is over, no date is held for it.
pub proof fn no_hold_outlasts_its_move(
  state: State,
  vendor: Vendor,
  calendar: Calendar,
  name: MoveName,
  wedding: WeddingName,
) {
  require in_step(state, vendor, calendar)

  claim if state.moves.row(name) is some(move) and move.stage() is :committed | :aborted {
    calendar.bookings.row(wedding)?.hold?.ticket != move.ticket
  }
}
