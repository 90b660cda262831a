test "booking a wedding again leaves its hold alone, and doesn't move it to the held date" {
  var calendar = two_weddings()
  expect calendar.tell("a", prepare("lee", 1, 9)) == :yes
  expect calendar.book("lee", june(1)) is none
  expect calendar.book("lee", june(9)) == :booked_on_other_date
  expect calendar.booking("lee")
    == Booking { date: june(1), hold: Hold { ticket: "a", date: june(9) } }
}
