test "no wedding gets a closed day, and the days on either side stay open" {
  var calendar = two_weddings()
  expect calendar.close("tour", span(10, 12)) == :closed

  day = each(9..=13)
  is_closed = 10 <= day <= 12
  if each(true, false) {
    expect calendar.book("roy", june(day)) == if is_closed { some(:date_closed) } else { none }
  } else {
    expect calendar.tell("a", each(prepare("lee", 1, day), reserve("roy", day)))
      == if is_closed { :no(:date_closed) } else { :yes }
  }
}

test "every other reason comes before a closed day" {
  var calendar = with_lee_cancelled()
  expect calendar.close("tour", span(10, 12)) == :closed
  expect calendar.book("lee", june(10)) == :cancelled
  expect calendar.book("kim", june(10)) == :booked_on_other_date
  expect calendar.tell("a", prepare("lee", 1, 10)) == :no(:cancelled)
  expect calendar.tell("b", prepare("roy", 1, 10)) == :no(:unknown_wedding)
  expect calendar.tell("d", each(prepare("kim", 3, 10), reserve("kim", 10)))
    == :no(:booked_on_other_date)

  // A cancellation gives out no day, so it may name a closed one.
  expect calendar.tell("e", cancel("roy", 10)) == :yes_not_booked
  expect calendar.book("roy", june(10)) == :already_moving
  expect calendar.tell("f", reserve("roy", 10)) == :no(:already_moving)
}

test "one booked or held day stops a whole closure, and leaves its name unused" {
  var calendar = two_weddings()
  expect calendar.book("ana", june(20)) is none
  expect calendar.tell("a", each(prepare("lee", 1, 10), reserve("roy", 10))) == :yes
  (days, reason) = each(
    (span(20, 22), Refusal.date_booked),
    (span(18, 20), Refusal.date_booked),
    (span(10, 12), Refusal.date_held),
    (span(8, 10), Refusal.date_held),
    (span(9, 21), Refusal.date_booked),
    (span(2, 11), Refusal.date_booked),
  )

  expect calendar.close("tour", days) == :no(reason)
  expect calendar.closures.size() == 0
  expect calendar.close("tour", span(11, 19)) == :closed
}

test "a day that's being given up can't be closed until the outcome frees it" {
  (order, outcome, day, reason) = each(
    (prepare("lee", 1, 9), Order.commit, 1, Refusal.date_booked),
    (cancel("lee", 1), Order.commit, 1, Refusal.date_booked),
    (prepare("lee", 1, 9), Order.abort, 9, Refusal.date_held),
  )

  var calendar = two_weddings()
  expect calendar.tell("a", order) == :yes
  expect calendar.close("rest", span(day, day)) == :no(reason)
  _ = calendar.tell("a", outcome)
  expect calendar.close("rest", span(day, day)) == :closed
}

test "a name closes one span of days, which others may overlap" {
  var calendar = two_weddings()
  for _ in 0..2 { expect calendar.close("tour", span(10, 12)) == :closed }
  expect calendar.close("tour", each(span(10, 13), span(11, 12), span(1, 2))) == :name_in_use
  expect calendar.book("roy", june(13)) is none
  expect calendar.close("lee", each(span(10, 12), span(8, 10))) == :closed
}

test "a day stays closed until every closure that covers it is reopened" {
  var calendar = two_weddings()
  expect calendar.close("tour", span(10, 12)) == :closed
  expect calendar.close("studio", span(12, 14)) == :closed
  (first, second, opened) = each(("tour", "studio", 11), ("studio", "tour", 13))

  for _ in 0..2 { expect calendar.reopen(ClosureName(first)) }
  expect calendar.book("roy", june(opened)) is none
  expect calendar.book("ana", june(12)) == :date_closed
  expect calendar.reopen(ClosureName(second))
  expect calendar.book("ana", june(12)) is none
}

test "a CLOSE that comes again after its REOPEN closes nothing" {
  var calendar = two_weddings()
  expect not calendar.reopen("tour")
  expect calendar.close("tour", span(10, 12)) == :closed
  expect calendar.reopen("tour")
  expect calendar.close("tour", span(10, 12)) == :reopened
  expect calendar.close("tour", span(10, 13)) == :name_in_use
  expect calendar.book("roy", june(10)) is none
  expect calendar.close("tour", span(10, 12)) == :reopened
}

test "a move that was refused for a closed day stays refused once that's reopened" {
  var calendar = two_weddings()
  expect calendar.close("tour", span(10, 12)) == :closed
  expect calendar.tell("a", prepare("lee", 1, 10)) == :no(:date_closed)
  expect calendar.reopen("tour")
  expect calendar.tell("a", prepare("lee", 1, 10)) == :no(:date_closed)
  expect calendar.tell("b", prepare("lee", 1, 10)) == :yes
}
