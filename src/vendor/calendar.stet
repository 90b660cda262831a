// One vendor's calendar as it's saved, and how to look things up in it. Each kind of request has a
// part of its own, and so do the rules. Nothing here waits or reads the clock, so a hold can't
// expire.
part calendar/book, calendar/closing, calendar/two_phase, calendar/rules, calendar/invariants

import time { Date }
import server/saved_state
import server/store
import ../messages { Message, Order, Refusal, Reply, Response, Yes }
import ../terms {
  ClosureName, Plan, PlannerId, Receipt, ReceiptWord, Ticket, Vendor, WeddingName, receipt_in,
  receipt_word,
}
import ./closure { Closure, ClosureIndexes, Span }

// An undecided move that the vendor has agreed to, and the new date that's kept for the wedding
// meanwhile. A cancellation has none.
pub data Hold {
  ticket: Ticket,
  date: Date?,
  planner: PlannerId? = none,
  receipt: ReceiptWord = receipt_word(none),  // The default is for holds from before receipts.
}

// What a calendar has of one wedding. One that it doesn't know is `Booking {}`, and has no row. One
// that's cancelled keeps its row, so that a late BOOK can't bring it back.
pub data Booking {
  date: Date? = none,
  hold: Hold? = none,
  is_cancelled: Bool = false,
  planner: PlannerId? = none,  // whose it is. One that came from a BOOK is nobody's.
} where (date is none or not is_cancelled) and (date is not none or planner is none)

// What a commit leaves, given the date that was held for it and whose move it was.
fn Booking.committed_to(date: Date?, planner: PlannerId?) -> Booking {
  claim result.date == date and result.hold is none and result.is_cancelled == (date is none)
  claim result.planner == if date is none { none } else { planner }

  if date is none { Booking { is_cancelled: true } } else { Booking { date, planner } }
}

// Whether this planner, or a message that names none, may change the wedding.
fn Booking.is_open_to(self, planner: PlannerId?) -> Bool { @planner is none or @planner == planner }

spec fn Booking.belongs_to_other_than(self, planner: PlannerId?) -> Bool {
  @planner is some(own) and planner != own
}

// What this vendor has done about one move. It's kept for good, so that a message that comes late
// or twice is recognized.
pub type Promise = holding(Plan) | committed(Plan) | refused(Refusal) | aborted

data BookingIndexes { date: store.Index<Date> }

BookingIndexes is store.Indexes<WeddingName, Booking> {
  fn add_keys(edit self, _wedding: WeddingName, booking: Booking) {
    if booking.date is some(booked) { @date.add_unique(booked) }
    if booking.hold?.date is some(held) and held != booking.date { @date.add_unique(held) }
  }
}

pub type Calendar {
  pub readonly vendor: Vendor? = none,  // the first vendor whose server opened it
  pub readonly bookings: store.Table<WeddingName, Booking, store.InMemory, BookingIndexes> =
    store.Table(),
  pub readonly promises: store.Table<Ticket, Promise> = store.Table(),

  // The cancellations that it answered `yes_not_booked`, so that a repeat gets the same answer even
  // after the commit has cleared the booking. It's a set: only `yes_to` reads it, and only its
  // keys. It can't be folded into Promise, since an upgrade of a saved row can't see another table.
  // The unused name stays since dropping it would keep earlier builds from opening the folder
  // again.
  pub readonly not_booked: store.Table<Ticket, WeddingName> = store.Table(),

  pub readonly closures: store.Table<ClosureName, Closure, store.InMemory, ClosureIndexes> =
    store.Table(),
}

// The field has been renamed, and folders have it under its first name.
pub Calendar is store.Tables { vendor as "owner" }

pub const database = saved_state.Database<Calendar>.new()

// ## Whose calendar it is

// Makes this the vendor's calendar if it's nobody's yet, and returns whose it is.
pub fn Calendar.adopt(edit self, newcomer: Vendor) -> Vendor {
  claim result == ((old @vendor) else newcomer)
  claim identical(self, Calendar { ..old self, vendor: result })

  vendor = @vendor else newcomer
  @vendor = vendor
  vendor
}

// ## Bookings

pub fn Calendar.booking(self, wedding: WeddingName) -> Booking {
  claim result == (@bookings.row(wedding) else Booking {})

  @bookings.get(wedding) else Booking {}
}

fn Calendar.set_booking(edit self, wedding: WeddingName, booking: Booking) {
  if booking == Booking {} { @bookings.remove(wedding) } else { @bookings.put(wedding, booking) }
}

// ## Who has a date

// Whether this wedding has the date, either booked or held.
spec fn Calendar.has_date(self, wedding: WeddingName, date: Date) -> Bool {
  @bookings.row(wedding) is some(booking)
    and (booking.date == date or (booking.hold is some(hold) and hold.date == date))
}

spec fn Calendar.is_taken(self, date: Date) -> Bool {
  any wedding: WeddingName { @has_date(wedding, date) }
}

spec fn Calendar.is_booked(self, date: Date) -> Bool {
  any wedding: WeddingName { @bookings.row(wedding)?.date == date }
}

spec fn Calendar.is_closed(self, date: Date) -> Bool {
  any name: ClosureName {
    @closures.row(name) is some(closure) and closure.closes(date)
  }
}

spec fn Calendar.is_free(self, date: Date) -> Bool { not @is_taken(date) and not @is_closed(date) }

// Returns why this date can't be given out, or none if it's free.
fn Calendar.clash_on(self, date: Date) -> Refusal? {
  claim (result is none) == @is_free(date)

  if @wedding_on(date) is some(refusal) { return refusal }
  if @closures.count_by(it => it.day, date) > 0 { :date_closed } else { none }
}

// Returns how a wedding has this date, or none if none has.
fn Calendar.wedding_on(self, date: Date) -> Refusal? {
  claim (result is none) == not @is_taken(date)
  claim (result == :date_booked) == @is_booked(date)
  claim result is none | some(:date_booked | :date_held)

  (_, booking) = try @bookings.find(it => it.date, date)
  if booking.date == date { :date_booked } else { :date_held }
}
