// One vendor's calendar as it's saved, and its side of two-phase commit. Nothing here waits or
// reads the clock, so a hold can't expire.
import time { Date }
import server/saved_state
import server/store
import ../messages { Message, Order, Refusal, Reply, Response }
import ../terms {
  ClosureName, Plan, PlannerId, Receipt, Ticket, Vendor, WeddingName, blank_receipt,
}
import ./closure { Closure, ClosureIndexes, Span }

// An undecided move that the vendor has agreed to, and the new date that's kept for the wedding
// meanwhile. A cancellation has none.
pub data Hold {
  ticket: Ticket,
  date: Date?,
  planner: PlannerId? = none,
  receipt: Receipt = blank_receipt,
}

// What a calendar has of one wedding. One that it doesn't know is `Booking {}`, and has no row. One
// that's cancelled keeps its row, so that a late BOOK can't bring it back.
pub data Booking {
  date: Date? = none,
  hold: Hold? = none,
  is_cancelled: Bool = false,
  planner: PlannerId? = none,  // whose it is. One that came from a BOOK is nobody's.
} where (date is none or not is_cancelled) and (date is not none or planner is none)

// What a commit leaves, given the date that was held for it and whose move it was.
fn Booking.committed_to(date: Date?, planner: PlannerId?) -> Booking {
  claim result.date == date and result.hold is none and result.is_cancelled == (date is none)
  claim result.planner == if date is none { none } else { planner }

  if date is none { Booking { is_cancelled: true } } else { Booking { date, planner } }
}

// Whether this planner, or a message that names none, may change the wedding.
fn Booking.is_open_to(self, planner: PlannerId?) -> Bool { @planner is none or @planner == planner }

spec fn Booking.belongs_to_other_than(self, planner: PlannerId?) -> Bool {
  @planner is some(owner) and planner != owner
}

// What this vendor has done about one move. It's kept for good, so that a message that comes late
// or twice is recognized.
pub type Promise = holding(Plan) | committed(Plan) | refused(Refusal) | aborted

data BookingIndexes { date: store.Index<Date> }

BookingIndexes is store.Indexes<WeddingName, Booking> {
  fn add_keys(edit self, _wedding: WeddingName, booking: Booking) {
    if booking.date is some(booked) { @date.add_unique(booked) }
    if booking.hold?.date is some(held) and held != booking.date { @date.add_unique(held) }
  }
}

pub type Calendar {
  pub readonly owner: Vendor? = none,  // the first vendor whose server opened it
  pub readonly bookings: store.Table<WeddingName, Booking, store.InMemory, BookingIndexes> =
    store.Table(),
  pub readonly promises: store.Table<Ticket, Promise> = store.Table(),

  // The cancellations that it answered `yes_not_booked`, so that a repeat gets the same answer.
  pub readonly not_booked: store.Table<Ticket, WeddingName> = store.Table(),

  pub readonly closures: store.Table<ClosureName, Closure, store.InMemory, ClosureIndexes> =
    store.Table(),
}

pub Calendar is store.Tables

pub Calendar is saved_state.Stored {
  // Every change to a calendar comes through here, so these hold whichever request made it.
  fn rules(before: Calendar, after: Calendar, edit tx: saved_state.Tx) {
    owner_is_kept = before.owner is none or after.owner == before.owner
    kept_owner = tx.keeps_rule("a calendar never passes to another vendor", owner_is_kept)
    proved require kept_owner

    promises_are_kept =
      after.promises.all_changes(before.promises, (_, was, now) => { may_become(was, now) })
    kept = tx.keeps_rule("a hold ends only with an outcome, which is final", promises_are_kept)
    proved require kept

    answers_are_kept = after.not_booked.all_changes(before.not_booked, (ticket, was, _) => {
      was is none and not before.promises.has(ticket)
    })

    tx.guard_rule("an answer about a cancellation's date is final", answers_are_kept)

    dates_are_kept = after.bookings.all_changes(before.bookings, (_, was, now) => {
      keeps_date_unless_committed(was else Booking {}, now else Booking {}, after)
    })

    tx.guard_rule("only a commit moves, cancels or brings back a wedding", dates_are_kept)

    planners_are_kept = after.bookings.all_changes(before.bookings, (_, was, now) => {
      keeps_planner(was else Booking {}, now else Booking {}, after)
    })

    tx.guard_rule("only its own planner holds a wedding, until it's cancelled", planners_are_kept)

    commits_are_shown = after.promises.all_changes(before.promises, (_, _, now) => {
      now is not some(:committed(plan)) or after.booking(plan.wedding).is_settled_on(plan.to)
    })

    tx.guard_rule("a commit puts the wedding on its new date, or cancels it", commits_are_shown)

    closures_are_kept =
      after.closures.all_changes(before.closures, (_, was, now) => keeps_days(was, now))
    kept_closures = tx.keeps_rule("a closure keeps its days, and ends only once", closures_are_kept)
    proved require kept_closures

    if not tx.skips_proof {
      proved require commits_are_shown
      proved require if before.is_valid() { answers_are_kept }
      proved require if before.is_valid() { dates_are_kept }
      proved require if before.is_valid() { planners_are_kept }
      proved require if before.is_valid() { after.is_valid() }
    }
  }
}

pub const database = saved_state.Database<Calendar>.new()

// ## What always holds

fn may_become(was: Promise?, now: Promise?) -> Bool {
  match (was, now) {
    (none, some(:committed(_))) => false
    (none, _) | (some(:holding(_)), some(:aborted)) => true
    (some(:holding(agreed)), some(:committed(plan))) => plan == agreed
    else => now == was
  }
}

fn keeps_date_unless_committed(earlier: Booking, later: Booking, after: Calendar) -> Bool {
  if later.is_cancelled == earlier.is_cancelled {
    if later.date == earlier.date or earlier == Booking {} { return true }
  }

  hold = earlier.hold else return false
  later.is_settled_on(hold.date) and after.promises.get(hold.ticket) is some(:committed(_))
}

fn Booking.is_settled_on(self, date: Date?) -> Bool { self == Booking.committed_to(date, @planner) }

// A wedding that has a planner keeps that one until it's cancelled, and is held for no other. One
// that has none gets one only by a commit.
fn keeps_planner(earlier: Booking, later: Booking, after: Calendar) -> Bool {
  if later.hold is some(hold) and not later.is_open_to(hold.planner) { return false }
  if later.planner == earlier.planner { return true }
  if earlier.planner is not none { return later.is_cancelled }
  earlier.hold is some(hold) and after.promises.get(hold.ticket) is some(:committed(_))
}

fn keeps_days(was: Closure?, now: Closure?) -> Bool {
  earlier = was else return true
  now == earlier or now == Closure { ..earlier, is_reopened: true }
}

pub spec fn Calendar.is_valid(self) -> Bool {
  @gives_each_date_once()
    and @keeps_each_promise()
    and @has_no_stray_hold()
    and @holds_only_for_own_planner()
    and @knows_what_it_lacks()
    and @keeps_closed_days_clear()
}

// Whether this wedding has the date, either booked or held.
spec fn Calendar.has_date(self, wedding: WeddingName, date: Date) -> Bool {
  @bookings.row(wedding) is some(booking)
    and (booking.date == date or (booking.hold is some(hold) and hold.date == date))
}

spec fn Calendar.is_taken(self, date: Date) -> Bool {
  any wedding: WeddingName { @has_date(wedding, date) }
}

spec fn Calendar.is_booked(self, date: Date) -> Bool {
  any wedding: WeddingName { @bookings.row(wedding)?.date == date }
}

spec fn Calendar.is_closed(self, date: Date) -> Bool {
  any name: ClosureName {
    @closures.row(name) is some(closure) and closure.closes(date)
  }
}

spec fn Calendar.is_free(self, date: Date) -> Bool { not @is_taken(date) and not @is_closed(date) }

// No wedding is booked on a closed day, and none has it held.
spec fn Calendar.keeps_closed_days_clear(self) -> Bool {
  every date: Date { not (@is_closed(date) and @is_taken(date)) }
}

spec fn Calendar.gives_each_date_once(self) -> Bool {
  every a: WeddingName, b: WeddingName, date: Date {
    if @has_date(a, date) and @has_date(b, date) { a == b }
  }
}

// Whether a wedding is where a plan expects to find it.
pub spec fn Booking.suits(self, plan: Plan) -> Bool {
  match (plan.from, plan.to) {
    (some(from), some(_)) => @date == from
    (none, _) => @date is none or @date == plan.to
    (_, none) => true
  }
}

// Until a move that it agreed to has an outcome, the wedding has both its old date and its new one.
spec fn Calendar.keeps_each_promise(self) -> Bool {
  every ticket: Ticket {
    if @promises.row(ticket) is some(:holding(plan)) {
      @bookings.row(plan.wedding) is some(booking)
        and booking.suits(plan)
        and booking.hold is some(hold)
        and hold.ticket == ticket
        and hold.date == plan.to
    }
  }
}

// A date is only held for a move that has no outcome yet.
spec fn Calendar.has_no_stray_hold(self) -> Bool {
  every wedding: WeddingName {
    if @bookings.row(wedding) is some(booking) and booking.hold is some(hold) {
      @promises.row(hold.ticket) is some(:holding(plan)) and plan.wedding == wedding
    }
  }
}

spec fn Calendar.holds_only_for_own_planner(self) -> Bool {
  every wedding: WeddingName {
    if @bookings.row(wedding) is some(booking) and booking.hold is some(hold) {
      not booking.belongs_to_other_than(hold.planner)
    }
  }
}

// A vendor has said `yes_not_booked` to just those open cancellations whose date is wrong here.
spec fn Calendar.knows_what_it_lacks(self) -> Bool {
  every ticket: Ticket {
    match @promises.row(ticket) {
      none => @not_booked.row(ticket) is none
      some(:holding(plan)) => (@not_booked.row(ticket) is not none)
        == (plan.to is none and @bookings.row(plan.wedding)?.date != plan.from)
      some(_) => true
    }
  }
}

pub proof fn new_calendar_is_valid() { claim Calendar {}.is_valid() }

// ## Whose calendar it is

// Makes this the vendor's calendar if it's nobody's yet, and returns whose it is.
pub fn Calendar.adopt(edit self, vendor: Vendor) -> Vendor {
  claim result == ((old @owner) else vendor)
  claim identical(self, Calendar { ..old self, owner: result })

  owner = @owner else vendor
  @owner = owner
  owner
}

// ## Bookings

pub fn Calendar.booking(self, wedding: WeddingName) -> Booking {
  claim result == (@bookings.row(wedding) else Booking {})

  @bookings.get(wedding) else Booking {}
}

fn Calendar.set_booking(edit self, wedding: WeddingName, booking: Booking) {
  if booking == Booking {} { @bookings.remove(wedding) } else { @bookings.put(wedding, booking) }
}

// Returns why this date can't be given out, or none if it's free.
fn Calendar.clash_on(self, date: Date) -> Refusal? {
  claim (result is none) == @is_free(date)

  if @wedding_on(date) is some(refusal) { return refusal }
  if @closures.count_by(it => it.day, date) > 0 { :date_closed } else { none }
}

// Returns how a wedding has this date, or none if none has.
fn Calendar.wedding_on(self, date: Date) -> Refusal? {
  claim (result is none) == not @is_taken(date)
  claim (result == :date_booked) == @is_booked(date)
  claim result is none | some(:date_booked | :date_held)

  (_, booking) = try @bookings.find(it => it.date, date)
  if booking.date == date { :date_booked } else { :date_held }
}

// Puts a wedding on the calendar, or returns why it can't. A repeat changes nothing.
pub fn Calendar.book(edit self, wedding: WeddingName, date: Date) -> Refusal? {
  spec before = old self
  spec was = before.booking(wedding)

  // A new wedding gets the date exactly when it's free.
  claim if was == Booking {} {
    (result is none) == before.is_free(date)
      and if result is none { @booking(wedding) == Booking { date } }
  }

  // Any other stays as it is, and is confirmed only for a date that it's booked on.
  claim if was != Booking {} {
    identical(self, before) and (result is none) == (was.date == date)
  }

  // A refusal changes nothing, and a booking touches no other wedding and no move.
  claim if result is not none { identical(self, before) }
  claim @bookings.differs_only_at(before.bookings, wedding)
  claim identical(self, Calendar { ..before, bookings: @bookings })

  booking = @booking(wedding)
  if booking.date == date { return none }
  if booking.date is not none { return :booked_on_other_date }
  if booking.hold is not none { return :already_moving }
  if booking.is_cancelled { return :cancelled }
  if @clash_on(date) is some(refusal) { return refusal }
  @set_booking(wedding, Booking { date })
  none
}

// ## Closures

pub type CloseReply = closed | no(Refusal) | reopened | name_in_use

// A repeat changes nothing. A held day can't be closed, since its move may yet commit.
pub fn Calendar.close(edit self, name: ClosureName, span: Span) -> CloseReply {
  spec before = old self
  spec was = before.closures.row(name)

  // A new name closes its days exactly when no wedding has any of them.
  claim if was is none {
    (result is :closed) == every day: Date { not (span.covers(day) and before.is_taken(day)) }
  }

  claim if was is none {
    (result == :no(:date_booked)) == any day: Date { span.covers(day) and before.is_booked(day) }
  }

  // Whoever is told that the days are closed can rely on it, and no other day is affected.
  claim every day: Date {
    @is_closed(day) == (before.is_closed(day) or (result is :closed and span.covers(day)))
  }

  claim if result is :closed { @closures.row(name) == Closure { span } }

  // A refusal changes nothing, and nor does a name that has been used, even if it's reopened.
  claim if result is not :closed or was is not none { identical(self, before) }
  claim @closures.differs_only_at(before.closures, name)
  claim identical(self, Calendar { ..before, closures: @closures })

  if @closures.get(name) is some(closure) {
    if closure.span != span { return :name_in_use }
    return if closure.is_reopened { :reopened } else { :closed }
  }

  days = span.days()
  if days.any(day => @wedding_on(day) == :date_booked) { return :no(:date_booked) }
  if days.any(day => @wedding_on(day) == :date_held) { return :no(:date_held) }
  @closures.insert(name, Closure { span })
  :closed
}

// Ends a closure for good. Returns false if the name has never closed anything.
pub fn Calendar.reopen(edit self, name: ClosureName) -> Bool {
  spec before = old self

  claim result == (before.closures.row(name) is not none)

  // A day is left closed exactly when another closure covers it.
  claim every day: Date {
    @is_closed(day) == any other: ClosureName {
      other != name and before.closures.row(other) is some(closure) and closure.closes(day)
    }
  }

  claim @closures.differs_only_at(before.closures, name)
  claim identical(self, Calendar { ..before, closures: @closures })

  closure = @closures.get(name) else return false
  if not closure.is_reopened {
    @closures.put(name, Closure { ..closure, is_reopened: true })
  }

  true
}

// ## Moves

// Returns the receipt for a move's hold, or none if this calendar has no hold for it.
pub fn Calendar.receipt_for(self, ticket: Ticket) -> Receipt? {
  some(:holding(plan)) = @promises.get(ticket) else return none
  @booking(plan.wedding).hold?.receipt
}

// `new_receipt` is for the hold that the message takes, if it takes one.
pub fn Calendar.respond(edit self, message: Message, new_receipt: Receipt) -> Response {
  spec before = old self
  spec has_outcome = before.promises.row(message.ticket) is some(:committed(_) | :aborted)

  // What's claimed of `receive` goes for any message that has no receipt, or the right one.
  claim before Calendar.receive(_, ticket, order, planner, _) {
    ticket == message.ticket and order == message.order and planner == message.planner
  }

  claim if message.receipt is none or message.receipt == before.receipt_for(message.ticket) {
    any Calendar.receive(_, _, _, _, _) returned reply { result.reply == reply }
  }

  // Only the calendar that gave a receipt carries out a message that has it. Any other replies with
  // a conflict, unless a person has already given it the outcome.
  claim if message.receipt is some(receipt) and before.receipt_for(message.ticket) != receipt {
    identical(self, before) and (result.reply is :conflict or has_outcome)
  }

  claim if message.receipt is some(receipt) and before.receipt_for(message.ticket) == receipt {
    match message.order {
      :commit => result.reply is :committed
      :abort => result.reply is :aborted
      :prepare(_) => true
    }
  }

  // Each yes for a hold comes with that hold's receipt.
  claim if result.reply is :yes | :yes_not_booked
      and @receipt_for(message.ticket) is some(receipt) {
    result.receipt == receipt
  }

  if message.receipt is some(receipt) and not @may_confirm(message.ticket, receipt) {
    return Response { reply: :conflict }
  }

  // An older coordinator, which names no planner, couldn't read a yes with a receipt.
  receipt = if message.planner is none { blank_receipt } else { new_receipt }
  reply = @receive(message.ticket, message.order, message.planner, receipt)
  if reply is not :yes | :yes_not_booked { return Response { reply } }
  Response { reply, receipt: @receipt_for(message.ticket) else blank_receipt }
}

fn Calendar.may_confirm(self, ticket: Ticket, receipt: Receipt) -> Bool {
  @receipt_for(ticket) == receipt or @promises.get(ticket) is some(:committed(_) | :aborted)
}

pub fn Calendar.receive(
  edit self,
  ticket: Ticket,
  order: Order,
  planner: PlannerId? = none,
  receipt: Receipt = blank_receipt,
) -> Reply {
  spec before = old self
  spec was = before.promises.row(ticket)

  // A new move is agreed to exactly when the wedding suits it, isn't already moving, isn't another
  // planner's, and has the new date or can have it.
  claim if was is none and order is :prepare(plan) {
    (result is :yes | :yes_not_booked)
      == (before.booking(plan.wedding).hold is none
        and not before.booking(plan.wedding).belongs_to_other_than(planner)
        and before.booking(plan.wedding).suits(plan)
        and if plan.to is some(date) {
          before.booking(plan.wedding).date == date or before.is_free(date)
        })
  }

  // A wedding that's already moving is refused as that, whatever else is wrong.
  claim if was is none and order is :prepare(plan) {
    (result == :no(:already_moving)) == (before.booking(plan.wedding).hold is not none)
  }

  // Any other that belongs to another planner is refused as that.
  claim if was is none and order is :prepare(plan) and before.booking(plan.wedding).hold is none {
    (result == :no(:other_planner)) == before.booking(plan.wedding).belongs_to_other_than(planner)
  }

  // Agreeing adds a hold and nothing else, and refusing changes no wedding.
  claim if was is none and order is :prepare(plan) {
    if result is :no(_) {
      identical(@bookings, before.bookings)
    } else {
      @booking(plan.wedding) == Booking {
        ..before.booking(plan.wedding),
        hold: Hold { ticket, date: plan.to, planner, receipt },
      }
    }
  }

  // A commit leaves the wedding on its new date and its planner's, or cancelled and nobody's. An
  // abort leaves it as it was, with no hold.
  claim if was is some(:holding(plan)) {
    match order {
      :prepare(_) => identical(self, before)
      :commit => @booking(plan.wedding)
        == Booking.committed_to(plan.to, before.booking(plan.wedding).hold?.planner else planner)
      :abort => @booking(plan.wedding) == Booking { ..before.booking(plan.wedding), hold: none }
    }
  }

  // Once a move has been refused or has its outcome, no message about it changes anything.
  claim if was is some(:committed(_) | :refused(_) | :aborted) { identical(self, before) }

  // A repeated PREPARE gets the same answer as the first, unless the move was called off meanwhile.
  claim if order is :prepare(plan) {
    match @promises.row(ticket) {
      some(:holding(agreed) | :committed(agreed)) => result
        == if agreed == plan { @yes_to(ticket, plan) } else { :conflict }
      some(:refused(refusal)) => result == :no(refusal)
      some(:aborted) => result == :no(:aborted)
      none => false
    }
  }

  // A message touches no closure, no other move, and no other wedding.
  claim identical(@closures, before.closures)
  claim @promises.differs_only_at(before.promises, ticket)
  claim @not_booked.differs_only_at(before.not_booked, ticket)
  claim if was is not none { identical(@not_booked, before.not_booked) }
  claim match (was, order) {
    (some(:holding(plan)), _) | (none, :prepare(plan)) =>
      @bookings.differs_only_at(before.bookings, plan.wedding)
    else => identical(@bookings, before.bookings)
  }

  match order {
    :prepare(plan) => @prepare(ticket, plan, planner, receipt)
    :commit => @commit(ticket, planner)
    :abort => @abort(ticket)
  }
}

fn Calendar.reason_to_refuse(self, plan: Plan, planner: PlannerId?) -> Refusal? {
  booking = @booking(plan.wedding)
  if booking.hold is not none { return :already_moving }
  if not booking.is_open_to(planner) { return :other_planner }
  wanted = plan.to else return none  // A cancellation suits any calendar.
  if booking.date == plan.from { return @clash_on(wanted) }
  if booking.date is none {
    return if booking.is_cancelled { :cancelled } else { :unknown_wedding }
  }

  // A reservation may complete a half booking.
  if plan.is_reservation() and booking.date == wanted { none } else { :booked_on_other_date }
}

// Returns the answer to a move that this vendor has agreed to.
pub fn Calendar.yes_to(self, ticket: Ticket, plan: Plan) -> Reply {
  if plan.is_cancellation() and @not_booked.has(ticket) { :yes_not_booked } else { :yes }
}

fn Calendar.prepare(
  edit self,
  ticket: Ticket,
  plan: Plan,
  planner: PlannerId?,
  receipt: Receipt,
) -> Reply {
  if @promises.get(ticket) is some(promise) {
    return match promise {
      :holding(agreed) | :committed(agreed) => if agreed == plan {
        @yes_to(ticket, plan)
      } else {
        :conflict
      }
      :refused(refusal) => :no(refusal)
      :aborted => :no(:aborted)
    }
  }

  if @reason_to_refuse(plan, planner) is some(refusal) {
    @promises.insert(ticket, :refused(refusal))
    return :no(refusal)
  }

  booking = @booking(plan.wedding)
  hold = Hold { ticket, date: plan.to, planner, receipt }
  @set_booking(plan.wedding, Booking { ..booking, hold })
  @promises.insert(ticket, :holding(plan))
  if plan.is_cancellation() and booking.date != plan.from { @not_booked.put(ticket, plan.wedding) }
  @yes_to(ticket, plan)
}

fn Calendar.commit(edit self, ticket: Ticket, sender: PlannerId?) -> Reply {
  match @promises.get(ticket) {
    some(:holding(plan)) => {
      // A hold from before an upgrade names no planner, and a COMMIT by hand needn't.
      planner = @booking(plan.wedding).hold?.planner else sender
      @set_booking(plan.wedding, Booking.committed_to(plan.to, planner))
      @promises.put(ticket, :committed(plan))
      :committed
    }
    some(:committed(_)) => :committed
    none | some(:refused(_)) | some(:aborted) => :conflict
  }
}

fn Calendar.abort(edit self, ticket: Ticket) -> Reply {
  match @promises.get(ticket) {
    some(:holding(plan)) => {
      @set_booking(plan.wedding, Booking { ..@booking(plan.wedding), hold: none })
      @promises.put(ticket, :aborted)
    }

    // The PREPARE may still be on its way, and would take a hold that nobody releases.
    none => @promises.insert(ticket, :aborted)
    some(:refused(_)) | some(:aborted) => {}
    some(:committed(_)) => return :conflict
  }

  :aborted
}
