// One vendor's calendar, as it's saved. Nothing here waits.
import time { Date }
import server/saved_state
import server/store
import ../terms { WeddingName }

pub data Booking { date: Date }

data BookingIndexes { date: store.Index<Date> }

BookingIndexes is store.Indexes<WeddingName, Booking> {
  fn add_keys(edit self, _wedding: WeddingName, booking: Booking) { @date.add_unique(booking.date) }
}

pub type Calendar {
  bookings: store.Table<WeddingName, Booking, store.InMemory, BookingIndexes> = store.Table(),
}

pub Calendar is store.Tables

pub Calendar is saved_state.Stored {
  fn rules(_before: Calendar, _after: Calendar, edit _tx: saved_state.Tx) {}
}

pub const database = saved_state.Database<Calendar>.new()

pub type Refusal = date_booked | booked_on_other_date

pub fn Calendar.booking(self, wedding: WeddingName) -> Booking? { @bookings.get(wedding) }

// Returns why this date can't be given out, or none if it's free.
fn Calendar.clash_on(self, date: Date) -> Refusal? {
  _ = try @bookings.find(it => it.date, date)
  :date_booked
}

// Puts a wedding on the calendar, or returns why it can't. A repeat changes nothing.
pub fn Calendar.book(edit self, wedding: WeddingName, date: Date) -> Refusal? {
  if @bookings.get(wedding) is some(booking) {
    return if booking.date == date { none } else { :booked_on_other_date }
  }

  if @clash_on(date) is some(refusal) { return refusal }
  @bookings.insert(wedding, Booking { date })
  none
}
