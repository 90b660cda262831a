// BOOK, which gives a wedding a date at this vendor alone.
part of calendar

// Puts a wedding on the calendar, or returns why it can't. A repeat changes nothing.
pub fn Calendar.book(edit self, wedding: WeddingName, date: Date) -> Refusal? {
  spec before = old self
  spec was = before.booking(wedding)

  // A new wedding gets the date exactly when it's free.
  claim if was == Booking {} {
    (result is none) == before.is_free(date)
      and if result is none { @booking(wedding) == Booking { date } }
  }

  // Any other stays as it is, and is confirmed only for a date that it's booked on.
  claim if was != Booking {} {
    identical(self, before) and (result is none) == (was.date == date)
  }

  // A refusal changes nothing, and a booking touches no other wedding and no move.
  claim if result is not none { identical(self, before) }
  claim @bookings.differs_only_at(before.bookings, wedding)
  claim identical(self, Calendar { ..before, bookings: @bookings })

  booking = @booking(wedding)
  if booking.date == date { return none }
  if booking.date is not none { return :booked_on_other_date }
  if booking.hold is not none { return :already_moving }
  if booking.is_cancelled { return :cancelled }
  if @clash_on(date) is some(refusal) { return refusal }
  @set_booking(wedding, Booking { date })
  none
}
