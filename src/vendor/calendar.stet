// One vendor's calendar as it's saved, and its side of two-phase commit. Nothing here waits or
// reads the clock, so a hold can't expire.
import time { Date }
import server/saved_state
import server/store
import ../messages { Order, Refusal, Reply }
import ../terms { Plan, Ticket, WeddingName }

// A new date that's kept for a wedding while a move is undecided.
pub data Hold { ticket: Ticket, date: Date }

pub data Booking { date: Date, hold: Hold? = none }

// What this vendor has done about one move. It's kept for good, so that a message that comes late
// or twice is recognized.
pub type Promise = holding(Plan) | committed(Plan) | refused(Refusal) | aborted

data BookingIndexes { date: store.Index<Date> }

BookingIndexes is store.Indexes<WeddingName, Booking> {
  fn add_keys(edit self, _wedding: WeddingName, booking: Booking) {
    @date.add_unique(booking.date)
    if booking.hold is some(hold) { @date.add_unique(hold.date) }
  }
}

pub type Calendar {
  bookings: store.Table<WeddingName, Booking, store.InMemory, BookingIndexes> = store.Table(),
  promises: store.Table<Ticket, Promise> = store.Table(),
}

pub Calendar is store.Tables

pub Calendar is saved_state.Stored {
  fn rules(_before: Calendar, _after: Calendar, edit _tx: saved_state.Tx) {}
}

pub const database = saved_state.Database<Calendar>.new()

// ## Bookings

pub fn Calendar.booking(self, wedding: WeddingName) -> Booking? { @bookings.get(wedding) }

// Returns why this date can't be given out, or none if it's free.
fn Calendar.clash_on(self, date: Date) -> Refusal? {
  (_, booking) = try @bookings.find(it => it.date, date)
  if booking.date == date { :date_booked } else { :date_held }
}

// Puts a wedding on the calendar, or returns why it can't. A repeat changes nothing.
pub fn Calendar.book(edit self, wedding: WeddingName, date: Date) -> Refusal? {
  if @bookings.get(wedding) is some(booking) {
    return if booking.date == date { none } else { :booked_on_other_date }
  }

  if @clash_on(date) is some(refusal) { return refusal }
  @bookings.insert(wedding, Booking { date })
  none
}

// ## Moves

pub fn Calendar.is_holding(self, ticket: Ticket) -> Bool {
  @promises.get(ticket) is some(:holding(_))
}

pub fn Calendar.receive(edit self, ticket: Ticket, order: Order) -> Reply {
  match order {
    :prepare(plan) => @prepare(ticket, plan)
    :commit => @commit(ticket)
    :abort => @abort(ticket)
  }
}

fn Calendar.reason_to_refuse(self, plan: Plan) -> Refusal? {
  booking = @bookings.get(plan.wedding) else return :unknown_wedding
  if booking.hold is not none { return :already_moving }
  if booking.date != plan.from { return :booked_on_other_date }
  @clash_on(plan.to)
}

fn Calendar.prepare(edit self, ticket: Ticket, plan: Plan) -> Reply {
  if @promises.get(ticket) is some(promise) {
    return match promise {
      :holding(agreed) | :committed(agreed) => if agreed == plan { :yes } else { :conflict }
      :refused(refusal) => :no(refusal)
      :aborted => :no(:aborted)
    }
  }

  if @reason_to_refuse(plan) is some(refusal) {
    @promises.insert(ticket, :refused(refusal))
    return :no(refusal)
  }

  @bookings.put(plan.wedding, Booking { date: plan.from, hold: Hold { ticket, date: plan.to } })
  @promises.insert(ticket, :holding(plan))
  :yes
}

fn Calendar.commit(edit self, ticket: Ticket) -> Reply {
  match @promises.get(ticket) {
    some(:holding(plan)) => {
      @bookings.put(plan.wedding, Booking { date: plan.to })
      @promises.put(ticket, :committed(plan))
      :committed
    }
    some(:committed(_)) => :committed
    none | some(:refused(_)) | some(:aborted) => :conflict
  }
}

fn Calendar.abort(edit self, ticket: Ticket) -> Reply {
  match @promises.get(ticket) {
    some(:holding(plan)) => {
      @bookings.put(plan.wedding, Booking { date: plan.from })
      @promises.put(ticket, :aborted)
    }

    // The PREPARE may still be on its way, and would take a hold that nobody releases.
    none => @promises.insert(ticket, :aborted)
    some(:refused(_)) | some(:aborted) => {}
    some(:committed(_)) => return :conflict
  }

  :aborted
}
