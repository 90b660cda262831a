// ## Date changes

test "a hold keeps both dates from other weddings" {
  var calendar = two_weddings()
  expect calendar.tell("a", prepare("lee", 1, 9)) == :yes
  expect calendar.tell("b", prepare("kim", 2, 9)) == :no(:date_held)
  expect calendar.tell("c", prepare("kim", 2, 1)) == :no(:date_booked)
  expect calendar.book("roy", june(9)) == :date_held
  expect calendar.book("roy", june(1)) == :date_booked
}

test "a commit frees the old date, and an abort frees the new one" {
  (outcome, kept, freed) = each((Order.commit, 9, 1), (Order.abort, 1, 9))
  var calendar = two_weddings()
  _ = calendar.tell("a", prepare("lee", 1, 9))
  _ = calendar.tell("a", outcome)
  expect calendar.booking("lee") == Booking { date: june(kept) }
  expect calendar.book("roy", june(kept)) == :date_booked
  expect calendar.book("roy", june(freed)) is none
}

test "a wedding has to be booked on the old date, with no other move under way" {
  var calendar = two_weddings()
  expect calendar.tell("a", prepare("roy", 1, 9)) == :no(:unknown_wedding)
  expect calendar.tell("b", prepare("lee", 3, 9)) == :no(:booked_on_other_date)
  expect calendar.tell("c", prepare("lee", 1, 9)) == :yes
  expect calendar.tell("d", prepare("lee", 1, 8)) == :no(:already_moving)

  // Calling off the refused move leaves the other's hold alone.
  expect calendar.tell("d", :abort) == :aborted
  expect calendar.booking("lee").hold == Hold { ticket: "c", date: june(9) }
}

test "a refusal stands after the date has become free" {
  var calendar = two_weddings()
  expect calendar.tell("a", prepare("lee", 1, 9)) == :yes
  expect calendar.tell("b", prepare("kim", 2, 9)) == :no(:date_held)
  expect calendar.tell("a", :abort) == :aborted
  expect calendar.tell("b", prepare("kim", 2, 9)) == :no(:date_held)
}

test "a PREPARE that its ABORT overtook takes no hold" {
  var calendar = two_weddings()
  expect calendar.tell("a", :abort) == :aborted
  expect calendar.tell("a", prepare("lee", 1, 9)) == :no(:aborted)
  expect calendar.booking("lee") == Booking { date: june(1) }
}

test "an old move's messages change nothing once the wedding is back on its first date" {
  var calendar = two_weddings()
  for (ticket, from, to) in [("a", 1, 9), ("b", 9, 1)] {
    expect calendar.tell(ticket, prepare("lee", from, to)) == :yes
    expect calendar.tell(ticket, :commit) == :committed
  }

  expect calendar.tell("a", prepare("lee", 1, 9)) == :yes
  expect calendar.tell("a", :commit) == :committed
  expect calendar.booking("lee") == Booking { date: june(1) }
}

test "a message that contradicts an earlier one is a conflict" {
  var calendar = two_weddings()
  expect calendar.tell("a", :commit) == :conflict
  expect calendar.tell("a", prepare("lee", 1, 9)) == :yes
  expect calendar.tell("a", prepare("lee", 1, 8)) == :conflict
  expect calendar.tell("a", :commit) == :committed
  expect calendar.tell("a", :abort) == :conflict
  expect calendar.tell("b", prepare("kim", 2, 8)) == :yes
  expect calendar.tell("b", :abort) == :aborted
  expect calendar.tell("b", :commit) == :conflict
  expect calendar.booking("lee") == Booking { date: june(9) }
  expect calendar.booking("kim") == Booking { date: june(2) }
}

// ## Reservations

test "a reservation holds a free date, and its abort leaves no trace of the wedding" {
  var calendar = two_weddings()
  expect calendar.tell("a", reserve("roy", 1)) == :no(:date_booked)
  expect calendar.tell("b", reserve("roy", 9)) == :yes
  expect calendar.tell("c", reserve("ito", 9)) == :no(:date_held)
  expect calendar.book("ito", june(9)) == :date_held

  expect calendar.tell("b", :abort) == :aborted
  expect not calendar.bookings.has("roy")
  expect calendar.book("ito", june(9)) is none
}

test "a vendor that has the wedding on a reservation's date keeps it whatever the outcome" {
  var calendar = two_weddings()
  expect calendar.tell("a", reserve("lee", 9)) == :no(:booked_on_other_date)
  expect calendar.tell("b", reserve("lee", 1)) == :yes
  expect calendar.book("lee", june(1)) is none
  expect calendar.book("roy", june(1)) == :date_booked

  _ = calendar.tell("b", each(Order.commit, :abort))
  expect calendar.booking("lee") == Booking { date: june(1) }
  expect calendar.book("roy", june(1)) == :date_booked
}

test "a wedding that's only being reserved can't be booked, moved or reserved again" {
  var calendar = two_weddings()
  expect calendar.tell("a", reserve("roy", 9)) == :yes
  expect calendar.book("roy", june(each(1, 8, 9))) == :already_moving
  expect calendar.tell("b", each(prepare("roy", 9, 8), reserve("roy", 9), reserve("roy", 1)))
    == :no(:already_moving)
}

// ## Cancellations

test "a cancellation is agreed to wherever the wedding is, and a repeat gets the same answer" {
  (wedding, day, answer) = each(
    (WeddingName("lee"), 1, Reply.yes),
    (WeddingName("lee"), 2, Reply.yes_not_booked),
    (WeddingName("roy"), 1, Reply.yes_not_booked),
  )

  var calendar = two_weddings()
  for _ in 0..2 { expect calendar.tell("c", cancel(wedding, day)) == answer }
  expect calendar.tell("c", :commit) == :committed
  expect calendar.tell("c", cancel(wedding, day)) == answer
  expect calendar.booking(wedding) == cancelled
  expect calendar.booking("kim") == Booking { date: june(2) }
}

test "a wedding keeps its date until its cancellation commits" {
  var calendar = two_weddings()
  _ = calendar.tell("c", cancel("lee", each(1, 9)))
  expect calendar.book("lee", june(1)) is none
  expect calendar.book("lee", june(9)) == :booked_on_other_date
  expect calendar.book("roy", june(1)) == :date_booked

  _ = calendar.tell("c", :commit)
  expect calendar.book("roy", june(1)) is none
}

test "an abort leaves a wedding as it was, whether that's booked, unknown or cancelled" {
  wedding: WeddingName = each("kim", "roy", "lee")
  var calendar = with_lee_cancelled()
  was = calendar.bookings.get(wedding)
  _ = calendar.tell("a", each(cancel(wedding, 2), cancel(wedding, 9), reserve(wedding, 9)))
  expect calendar.tell("a", :abort) == :aborted
  expect calendar.bookings.get(wedding) == was
}

test "while any move of a wedding awaits its outcome, every other is refused as already moving" {
  orders = [prepare("lee", 1, 9), reserve("lee", 1), cancel("lee", 1), cancel("lee", 8)]
  var calendar = two_weddings()
  _ = calendar.tell("a", each(orders))
  for i, order in orders[..] + [prepare("lee", 3, 2), reserve("lee", 2)] {
    expect calendar.tell("b{i}", order) == :no(:already_moving)
  }
}

test "only a new reservation books a cancelled wedding again" {
  var calendar = with_lee_cancelled()
  expect calendar.book("lee", june(each(1, 2, 9))) == :cancelled
  expect calendar.tell("a", prepare("lee", 1, 9)) == :no(:cancelled)
  expect calendar.tell("b", reserve("lee", 9)) == :yes
  expect calendar.book("lee", june(9)) == :already_moving
  expect calendar.tell("b", :commit) == :committed
  expect calendar.booking("lee") == Booking { date: june(9) }
}

test "old messages neither cancel a wedding that's booked again, nor bring back a cancelled one" {
  var calendar = with_lee_cancelled()
  for order in [reserve("lee", 1), :commit] { _ = calendar.tell("r", order) }
  for order in [cancel("lee", 1), :commit, :abort] { _ = calendar.tell("c", order) }
  expect calendar.booking("lee") == Booking { date: june(1) }

  for order in [cancel("lee", 1), :commit] { _ = calendar.tell("d", order) }
  for order in [reserve("lee", 1), :commit, :abort] { _ = calendar.tell("r", order) }
  expect calendar.booking("lee") == cancelled
}

// ## Planners

test "another planner is refused as that, whatever else is wrong, unless the wedding has a hold" {
  var calendar = with_lee_as_anns()
  has_hold = each(true, false)
  if has_hold { expect calendar.tell("a", cancel("lee", 1), "ann") == :yes }

  order = each(reserve("lee", 1), reserve("lee", 2), prepare("lee", 3, 9), cancel("lee", 9))
  expect calendar.tell("b", order, each(some(PlannerId("bob")), none))
    == :no(if has_hold { :already_moving } else { :other_planner })
}

test "a commit gives a wedding to its planner, if either of its messages names one" {
  ann = some(PlannerId("ann"))
  (preparer, committer) = (each(ann, none), each(ann, none))
  var calendar = two_weddings()
  expect calendar.tell("a", prepare("lee", 1, 9), preparer) == :yes
  expect calendar.booking("lee").planner is none
  expect calendar.tell("a", :commit, committer) == :committed
  expect calendar.booking("lee") == Booking { date: june(9), planner: preparer else committer }
}

// ## Receipts

fn message(order: Order, counted_yes: Yes? = none) -> Message {
  Message { vendor: :band, ticket: "a", order, planner: "ann", counted_yes }
}

test "a hold keeps its first receipt, and takes no outcome that has another" {
  var calendar = two_weddings()
  for new_receipt in [Receipt("first"), "second"] {
    expect calendar.apply_with_receipt(message(prepare("lee", 1, 9)), new_receipt)
      == Response { reply: :yes, receipt: "first" }
  }

  (order, reply) = each((Order.commit, Reply.committed), (Order.abort, Reply.aborted))
  for wrong in [Yes { receipt: "second" }, Yes { receipt: none }] {
    expect calendar.apply_with_receipt(message(order, wrong), "third")
      == Response { reply: :conflict, receipt: none }
  }

  for _ in 0..2 {
    expect calendar.apply_with_receipt(message(order, Yes { receipt: "first" }), "third")
      == Response { reply, receipt: none }
  }
}

test "a yes to an older coordinator has no receipt, and the newer one can still end the move" {
  var calendar = two_weddings()
  order = prepare("lee", 1, 9)
  expect calendar.apply_with_receipt(message(:abort, Yes { receipt: none }), "r").reply == :conflict
  expect calendar.apply_with_receipt(Message { ..message(order), planner: none }, "r").line()
    == "YES"
  expect calendar.apply_with_receipt(message(order), "r").line() == "YES"
  expect calendar.apply_with_receipt(message(:abort, Yes { receipt: none }), "r").reply == :aborted
}
