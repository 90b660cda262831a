// A rule that allowed too much would be proved too, so each has to refuse a bad change here.

fn rules_allow(before: Calendar, make_edit: fn(edit Calendar)) -> Bool {
  var after = copy before, tx = saved_state.fake_tx("", Moment.epoch())
  make_edit(edit after)
  saved_state.run_rules(before, after, edit tx)
  tx.broken_rule is none
}

// The same, starting from a calendar that has agreed to move a.
fn is_allowed(make_edit: fn(edit Calendar)) -> Bool {
  is_allowed_after(prepare("lee", 1, 9), make_edit)
}

fn is_allowed_after(agreed: Order, make_edit: fn(edit Calendar)) -> Bool {
  var before = two_weddings()
  expect before.adopt(:band) == :band
  expect before.tell("a", agreed) == :yes
  expect before.tell("b", :abort) == :aborted
  rules_allow(before, make_edit)
}

test "a promise can't be withdrawn or forgotten" {
  expect is_allowed(calendar => { _ = calendar.tell("a", :commit) })
  expect not is_allowed(calendar => calendar.promises.put("a", :refused(:date_held)))
  expect not is_allowed(calendar => calendar.promises.remove("a"))
  expect not is_allowed(calendar => calendar.promises.remove("b"))
}

test "a wedding can't be dropped, and can't be given another date except by a commit" {
  expect is_allowed(calendar => { _ = calendar.book("roy", june(3)) })
  expect is_allowed(calendar => { _ = calendar.tell("a", :abort) })
  expect not is_allowed(calendar => calendar.bookings.remove("kim"))
  expect not is_allowed(calendar => calendar.bookings.put("kim", Booking { date: june(3) }))

  // Holding the date isn't enough, and nor is the wrong outcome.
  expect not is_allowed(calendar => calendar.bookings.put("lee", Booking { date: june(9) }))
  expect not is_allowed(calendar => {
    calendar.promises.put("a", :aborted)
    calendar.bookings.put("lee", Booking { date: june(9) })
  })
}

test "a commit needs a hold, and has to move the wedding to the date that was held" {
  date = june(each(1, 8))
  expect not is_allowed(calendar => {
    _ = calendar.tell("a", :commit)
    calendar.bookings.put("lee", Booking { date })
  })

  unasked = Plan { wedding: "kim", from: june(3), to: june(2) }
  expect not is_allowed(calendar => calendar.promises.put("c", :committed(unasked)))
}

test "a calendar can't be given to another vendor, or to nobody" {
  vendor = each(some(Vendor.venue), none)
  expect not is_allowed(calendar => { calendar.vendor = vendor })
}

test "a held date becomes a booking only by a commit" {
  expect is_allowed_after(reserve("roy", 9), calendar => { _ = calendar.tell("a", :commit) })
  expect not is_allowed_after(reserve("roy", 9), calendar => {
    calendar.bookings.put("roy", Booking { date: june(9) })
  })
}

test "a wedding can't be cancelled, or stop being so, except by a commit" {
  expect is_allowed_after(cancel("lee", 1), calendar => { _ = calendar.tell("a", :commit) })
  wedding: WeddingName = each("lee", "kim", "roy")
  expect not is_allowed_after(cancel("lee", 1), it => it.bookings.put(wedding, cancelled))

  booking = each(Booking {}, Booking { date: june(1) })
  expect not rules_allow(with_lee_cancelled(), it => it.set_booking("lee", booking))
}

test "an answer about a cancellation's date can't be changed" {
  expect not is_allowed_after(cancel("lee", 1), calendar => calendar.not_booked.put("a", "lee"))
}

test "a wedding can't be taken from its planner, held for another, or given one without a commit" {
  before = with_lee_as_anns()
  (wedding, booking) = each(
    ("lee", Booking { date: june(1) }),
    ("lee", Booking { date: june(1), planner: "bob" }),
    (
      "lee",
      Booking { ..before.booking("lee"), hold: Hold { ticket: "b", date: none, planner: "bob" } },
    ),
    ("kim", Booking { date: june(2), planner: "bob" }),
  )

  expect not rules_allow(before, it => it.set_booking(WeddingName(wedding), booking))
}

test "a closure can't be forgotten, given other days, or brought back" {
  var before = Calendar {}
  for name in ["tour", "over"] { _ = before.close(ClosureName(name), span(10, 12)) }
  expect before.reopen("over")

  expect not rules_allow(before, it => it.closures.remove("tour"))
  expect not rules_allow(before, it => it.closures.remove("over"))
  expect not rules_allow(before, it => it.closures.put("tour", Closure { span: span(10, 11) }))
  expect not rules_allow(before, it => it.closures.put("over", Closure { span: span(10, 12) }))
}
