fn june(day: Int) -> Date { Date.of(2027, 6, day) else panic("June has no such day") }

fn prepare(wedding: WeddingName, from: Int, to: Int) -> Order {
  :prepare(Plan { wedding, from: june(from), to: june(to) })
}

// Lee is booked on the 1st, and Kim on the 2nd.
fn two_weddings() -> Calendar {
  var calendar = Calendar {}
  expect calendar.book("lee", june(1)) is none
  expect calendar.book("kim", june(2)) is none
  calendar
}

test "a hold keeps both dates from other weddings" {
  var calendar = two_weddings()
  expect calendar.receive("a", prepare("lee", 1, 9)) == :yes
  expect calendar.receive("b", prepare("kim", 2, 9)) == :no(:date_held)
  expect calendar.receive("c", prepare("kim", 2, 1)) == :no(:date_booked)
  expect calendar.book("roy", june(9)) == :date_held
  expect calendar.book("roy", june(1)) == :date_booked
}

test "a commit frees the old date, and an abort frees the new one" {
  (outcome, kept, freed) = each((Order.commit, 9, 1), (Order.abort, 1, 9))
  var calendar = two_weddings()
  _ = calendar.receive("a", prepare("lee", 1, 9))
  _ = calendar.receive("a", outcome)
  expect calendar.booking("lee") == Booking { date: june(kept) }
  expect calendar.book("roy", june(kept)) == :date_booked
  expect calendar.book("roy", june(freed)) is none
}

test "a wedding has to be booked on the old date, with no other move under way" {
  var calendar = two_weddings()
  expect calendar.receive("a", prepare("roy", 1, 9)) == :no(:unknown_wedding)
  expect calendar.receive("b", prepare("lee", 3, 9)) == :no(:booked_on_other_date)
  expect calendar.receive("c", prepare("lee", 1, 9)) == :yes
  expect calendar.receive("d", prepare("lee", 1, 8)) == :no(:already_moving)

  // Calling off the refused move leaves the other's hold alone.
  expect calendar.receive("d", :abort) == :aborted
  expect calendar.booking("lee").hold == Hold { ticket: "c", date: june(9) }
}

test "a refusal stands after the date has become free" {
  var calendar = two_weddings()
  expect calendar.receive("a", prepare("lee", 1, 9)) == :yes
  expect calendar.receive("b", prepare("kim", 2, 9)) == :no(:date_held)
  expect calendar.receive("a", :abort) == :aborted
  expect calendar.receive("b", prepare("kim", 2, 9)) == :no(:date_held)
}

test "a PREPARE that its ABORT overtook takes no hold" {
  var calendar = two_weddings()
  expect calendar.receive("a", :abort) == :aborted
  expect calendar.receive("a", prepare("lee", 1, 9)) == :no(:aborted)
  expect calendar.booking("lee") == Booking { date: june(1) }
}

test "an old move's messages change nothing after the wedding has moved back" {
  var calendar = two_weddings()
  for (ticket, from, to) in [("a", 1, 9), ("b", 9, 1)] {
    expect calendar.receive(ticket, prepare("lee", from, to)) == :yes
    expect calendar.receive(ticket, :commit) == :committed
  }

  expect calendar.receive("a", prepare("lee", 1, 9)) == :yes
  expect calendar.receive("a", :commit) == :committed
  expect calendar.booking("lee") == Booking { date: june(1) }
}

test "a message that contradicts an earlier one is a conflict" {
  var calendar = two_weddings()
  expect calendar.receive("a", :commit) == :conflict
  expect calendar.receive("a", prepare("lee", 1, 9)) == :yes
  expect calendar.receive("a", prepare("lee", 1, 8)) == :conflict
  expect calendar.receive("a", :commit) == :committed
  expect calendar.receive("a", :abort) == :conflict
  expect calendar.receive("b", prepare("kim", 2, 8)) == :yes
  expect calendar.receive("b", :abort) == :aborted
  expect calendar.receive("b", :commit) == :conflict
  expect calendar.booking("lee") == Booking { date: june(9) }
  expect calendar.booking("kim") == Booking { date: june(2) }
}

fn rules_allow(before: Calendar, make_edit: fn(edit Calendar)) -> Bool {
  var after = copy before, tx = saved_state.fake_tx("", Moment.epoch())
  make_edit(edit after)
  saved_state.run_rules(before, after, edit tx)
  tx.broken_rule is none
}

// The same, starting from a calendar that has agreed to move a.
fn is_allowed(make_edit: fn(edit Calendar)) -> Bool {
  is_allowed_after(prepare("lee", 1, 9), make_edit)
}

fn is_allowed_after(agreed: Order, make_edit: fn(edit Calendar)) -> Bool {
  var before = two_weddings()
  expect before.adopt(:band) == :band
  expect before.receive("a", agreed) == :yes
  expect before.receive("b", :abort) == :aborted
  rules_allow(before, make_edit)
}

test "a promise can't be withdrawn or forgotten" {
  expect is_allowed(calendar => { _ = calendar.receive("a", :commit) })
  expect not is_allowed(calendar => calendar.promises.put("a", :refused(:date_held)))
  expect not is_allowed(calendar => calendar.promises.remove("a"))
  expect not is_allowed(calendar => calendar.promises.remove("b"))
}

test "a wedding can't be dropped, and can't be given another date except by a commit" {
  expect is_allowed(calendar => { _ = calendar.book("roy", june(3)) })
  expect is_allowed(calendar => { _ = calendar.receive("a", :abort) })
  expect not is_allowed(calendar => calendar.bookings.remove("kim"))
  expect not is_allowed(calendar => calendar.bookings.put("kim", Booking { date: june(3) }))

  // Holding the date isn't enough, and nor is the wrong outcome.
  expect not is_allowed(calendar => calendar.bookings.put("lee", Booking { date: june(9) }))
  expect not is_allowed(calendar => {
    calendar.promises.put("a", :aborted)
    calendar.bookings.put("lee", Booking { date: june(9) })
  })
}

test "a commit needs a hold, and has to move the wedding to the date that was held" {
  date = june(each(1, 8))
  expect not is_allowed(calendar => {
    _ = calendar.receive("a", :commit)
    calendar.bookings.put("lee", Booking { date })
  })

  unasked = Plan { wedding: "kim", from: june(3), to: june(2) }
  expect not is_allowed(calendar => calendar.promises.put("c", :committed(unasked)))
}

test "booking a wedding again leaves its hold alone, and doesn't move it to the held date" {
  var calendar = two_weddings()
  expect calendar.receive("a", prepare("lee", 1, 9)) == :yes
  expect calendar.book("lee", june(1)) is none
  expect calendar.book("lee", june(9)) == :booked_on_other_date
  expect calendar.booking("lee")
    == Booking { date: june(1), hold: Hold { ticket: "a", date: june(9) } }
}

test "a calendar can't be given to another vendor, or to nobody" {
  owner = each(some(Vendor.venue), none)
  expect not is_allowed(calendar => { calendar.owner = owner })
}

// ## Reservations

fn reserve(wedding: WeddingName, day: Int) -> Order {
  :prepare(Plan { wedding, from: none, to: june(day) })
}

test "a reservation holds a free date, and its abort leaves no trace of the wedding" {
  var calendar = two_weddings()
  expect calendar.receive("a", reserve("roy", 1)) == :no(:date_booked)
  expect calendar.receive("b", reserve("roy", 9)) == :yes
  expect calendar.receive("c", reserve("ito", 9)) == :no(:date_held)
  expect calendar.book("ito", june(9)) == :date_held

  expect calendar.receive("b", :abort) == :aborted
  expect not calendar.bookings.has("roy")
  expect calendar.book("ito", june(9)) is none
}

test "a vendor that has the wedding on a reservation's date keeps it whatever the outcome" {
  var calendar = two_weddings()
  expect calendar.receive("a", reserve("lee", 9)) == :no(:booked_on_other_date)
  expect calendar.receive("b", reserve("lee", 1)) == :yes
  expect calendar.book("lee", june(1)) is none
  expect calendar.book("roy", june(1)) == :date_booked

  _ = calendar.receive("b", each(Order.commit, :abort))
  expect calendar.booking("lee") == Booking { date: june(1) }
  expect calendar.book("roy", june(1)) == :date_booked
}

test "a wedding that's only being reserved can't be booked, moved or reserved again" {
  var calendar = two_weddings()
  expect calendar.receive("a", reserve("roy", 9)) == :yes
  expect calendar.book("roy", june(each(1, 8, 9))) == :already_moving
  expect calendar.receive("b", each(prepare("roy", 9, 8), reserve("roy", 9), reserve("roy", 1)))
    == :no(:already_moving)
}

test "a held date becomes a booking only by a commit" {
  expect is_allowed_after(reserve("roy", 9), calendar => { _ = calendar.receive("a", :commit) })
  expect not is_allowed_after(reserve("roy", 9), calendar => {
    calendar.bookings.put("roy", Booking { date: june(9) })
  })
}

// ## Cancellations

const cancelled = Booking { is_cancelled: true }

fn cancel(wedding: WeddingName, day: Int) -> Order {
  :prepare(Plan { wedding, from: june(day), to: none })
}

// Lee was booked on the 1st, and has been cancelled under ticket c.
fn with_lee_cancelled() -> Calendar {
  var calendar = two_weddings()
  expect calendar.receive("c", cancel("lee", 1)) == :yes
  expect calendar.receive("c", :commit) == :committed
  calendar
}

test "a cancellation is agreed to wherever the wedding is, and a repeat gets the same answer" {
  (wedding, day, answer) = each(
    (WeddingName("lee"), 1, Reply.yes),
    (WeddingName("lee"), 2, Reply.yes_not_booked),
    (WeddingName("roy"), 1, Reply.yes_not_booked),
  )

  var calendar = two_weddings()
  for _ in 0..2 { expect calendar.receive("c", cancel(wedding, day)) == answer }
  expect calendar.receive("c", :commit) == :committed
  expect calendar.receive("c", cancel(wedding, day)) == answer
  expect calendar.booking(wedding) == cancelled
  expect calendar.booking("kim") == Booking { date: june(2) }
}

test "a wedding keeps its date until its cancellation commits" {
  var calendar = two_weddings()
  _ = calendar.receive("c", cancel("lee", each(1, 9)))
  expect calendar.book("lee", june(1)) is none
  expect calendar.book("lee", june(9)) == :booked_on_other_date
  expect calendar.book("roy", june(1)) == :date_booked

  _ = calendar.receive("c", :commit)
  expect calendar.book("roy", june(1)) is none
}

test "an abort leaves a wedding as it was, whether that's booked, unknown or cancelled" {
  wedding: WeddingName = each("kim", "roy", "lee")
  var calendar = with_lee_cancelled()
  was = calendar.bookings.get(wedding)
  _ = calendar.receive("a", each(cancel(wedding, 2), cancel(wedding, 9), reserve(wedding, 9)))
  expect calendar.receive("a", :abort) == :aborted
  expect calendar.bookings.get(wedding) == was
}

test "while any move of a wedding awaits its outcome, every other is refused as already moving" {
  orders = [prepare("lee", 1, 9), reserve("lee", 1), cancel("lee", 1), cancel("lee", 8)]
  var calendar = two_weddings()
  _ = calendar.receive("a", each(orders))
  for i, order in orders[..] + [prepare("lee", 3, 2), reserve("lee", 2)] {
    expect calendar.receive("b{i}", order) == :no(:already_moving)
  }
}

test "only a new reservation books a cancelled wedding again" {
  var calendar = with_lee_cancelled()
  expect calendar.book("lee", june(each(1, 2, 9))) == :cancelled
  expect calendar.receive("a", prepare("lee", 1, 9)) == :no(:cancelled)
  expect calendar.receive("b", reserve("lee", 9)) == :yes
  expect calendar.book("lee", june(9)) == :already_moving
  expect calendar.receive("b", :commit) == :committed
  expect calendar.booking("lee") == Booking { date: june(9) }
}

test "old messages neither cancel a wedding that's booked again, nor bring back a cancelled one" {
  var calendar = with_lee_cancelled()
  for order in [reserve("lee", 1), :commit] { _ = calendar.receive("r", order) }
  for order in [cancel("lee", 1), :commit, :abort] { _ = calendar.receive("c", order) }
  expect calendar.booking("lee") == Booking { date: june(1) }

  for order in [cancel("lee", 1), :commit] { _ = calendar.receive("d", order) }
  for order in [reserve("lee", 1), :commit, :abort] { _ = calendar.receive("r", order) }
  expect calendar.booking("lee") == cancelled
}

test "a wedding can't be cancelled, or stop being so, except by a commit" {
  expect is_allowed_after(cancel("lee", 1), calendar => { _ = calendar.receive("a", :commit) })
  wedding: WeddingName = each("lee", "kim", "roy")
  expect not is_allowed_after(cancel("lee", 1), it => it.bookings.put(wedding, cancelled))

  booking = each(Booking {}, Booking { date: june(1) })
  expect not rules_allow(with_lee_cancelled(), it => it.set_booking("lee", booking))
}

test "an answer about a cancellation's date can't be changed" {
  expect not is_allowed_after(cancel("lee", 1), calendar => calendar.not_booked.put("a", "lee"))
}

// ## Planners

// Lee is Ann's, on the 1st.
fn with_lee_owned() -> Calendar {
  var calendar = two_weddings()
  for order in [reserve("lee", 1), :commit] { _ = calendar.receive("r", order, "ann") }
  calendar
}

test "another planner is refused as that, whatever else is wrong, unless the wedding is moving" {
  var calendar = with_lee_owned()
  is_moving = each(true, false)
  if is_moving {
    expect calendar.receive("a", cancel("lee", 1), "ann") == :yes
  }

  order = each(reserve("lee", 1), reserve("lee", 2), prepare("lee", 3, 9), cancel("lee", 9))
  expect calendar.receive("b", order, each(some(PlannerId("bob")), none))
    == :no(if is_moving { :already_moving } else { :other_planner })
}

test "a commit gives a wedding to its planner, if either of its messages names one" {
  ann = some(PlannerId("ann"))
  (preparer, committer) = (each(ann, none), each(ann, none))
  var calendar = two_weddings()
  expect calendar.receive("a", prepare("lee", 1, 9), preparer) == :yes
  expect calendar.booking("lee").planner is none
  expect calendar.receive("a", :commit, committer) == :committed
  expect calendar.booking("lee") == Booking { date: june(9), planner: preparer else committer }
}

test "a wedding can't be taken from its planner, held for another, or given one without a commit" {
  before = with_lee_owned()
  (wedding, booking) = each(
    ("lee", Booking { date: june(1) }),
    ("lee", Booking { date: june(1), planner: "bob" }),
    (
      "lee",
      Booking { ..before.booking("lee"), hold: Hold { ticket: "b", date: none, planner: "bob" } },
    ),
    ("kim", Booking { date: june(2), planner: "bob" }),
  )

  expect not rules_allow(before, it => it.set_booking(WeddingName(wedding), booking))
}

// ## Receipts

fn message(order: Order, receipt: Receipt? = none) -> Message {
  Message { vendor: :band, ticket: "a", order, planner: "ann", receipt }
}

test "a hold keeps its first receipt, and takes no outcome that has another" {
  var calendar = two_weddings()
  for new_receipt in [Receipt("first"), "second"] {
    expect calendar.respond(message(prepare("lee", 1, 9)), new_receipt)
      == Response { reply: :yes, receipt: "first" }
  }

  (order, reply) = each((Order.commit, Reply.committed), (Order.abort, Reply.aborted))
  for wrong in [Receipt("second"), blank_receipt] {
    expect calendar.respond(message(order, wrong), "third") == Response { reply: :conflict }
  }

  for _ in 0..2 {
    expect calendar.respond(message(order, "first"), "third") == Response { reply }
  }
}

test "a yes to an older coordinator has no receipt, and the newer one can still end the move" {
  var calendar = two_weddings()
  order = prepare("lee", 1, 9)
  expect calendar.respond(message(:abort, blank_receipt), "r").reply == :conflict
  expect calendar.respond(Message { ..message(order), planner: none }, "r").line() == "YES"
  expect calendar.respond(message(order), "r").line() == "YES"
  expect calendar.respond(message(:abort, blank_receipt), "r").reply == :aborted
}

// ## Closures

fn span(first: Int, last: Int) -> Span { Span { first: june(first), last: june(last) } }

test "no wedding gets a closed day, and the days on either side stay open" {
  var calendar = two_weddings()
  expect calendar.close("tour", span(10, 12)) == :closed

  day = each(9..=13)
  is_closed = 10 <= day <= 12
  if each(true, false) {
    expect calendar.book("roy", june(day)) == if is_closed { some(:date_closed) } else { none }
  } else {
    expect calendar.receive("a", each(prepare("lee", 1, day), reserve("roy", day)))
      == if is_closed { :no(:date_closed) } else { :yes }
  }
}

test "every other reason comes before a closed day" {
  var calendar = with_lee_cancelled()
  expect calendar.close("tour", span(10, 12)) == :closed
  expect calendar.book("lee", june(10)) == :cancelled
  expect calendar.book("kim", june(10)) == :booked_on_other_date
  expect calendar.receive("a", prepare("lee", 1, 10)) == :no(:cancelled)
  expect calendar.receive("b", prepare("roy", 1, 10)) == :no(:unknown_wedding)
  expect calendar.receive("d", each(prepare("kim", 3, 10), reserve("kim", 10)))
    == :no(:booked_on_other_date)

  // A cancellation gives out no day, so it may name a closed one.
  expect calendar.receive("e", cancel("roy", 10)) == :yes_not_booked
  expect calendar.book("roy", june(10)) == :already_moving
  expect calendar.receive("f", reserve("roy", 10)) == :no(:already_moving)
}

test "one booked or held day stops a whole closure, and leaves its name unused" {
  var calendar = two_weddings()
  expect calendar.book("ana", june(20)) is none
  expect calendar.receive("a", each(prepare("lee", 1, 10), reserve("roy", 10))) == :yes
  (days, reason) = each(
    (span(20, 22), Refusal.date_booked),
    (span(18, 20), Refusal.date_booked),
    (span(10, 12), Refusal.date_held),
    (span(8, 10), Refusal.date_held),
    (span(9, 21), Refusal.date_booked),
    (span(2, 11), Refusal.date_booked),
  )

  expect calendar.close("tour", days) == :no(reason)
  expect calendar.closures.size() == 0
  expect calendar.close("tour", span(11, 19)) == :closed
}

test "a day that's being given up can't be closed until the outcome frees it" {
  (order, outcome, day, reason) = each(
    (prepare("lee", 1, 9), Order.commit, 1, Refusal.date_booked),
    (cancel("lee", 1), Order.commit, 1, Refusal.date_booked),
    (prepare("lee", 1, 9), Order.abort, 9, Refusal.date_held),
  )

  var calendar = two_weddings()
  expect calendar.receive("a", order) == :yes
  expect calendar.close("rest", span(day, day)) == :no(reason)
  _ = calendar.receive("a", outcome)
  expect calendar.close("rest", span(day, day)) == :closed
}

test "a name closes one span of days, which others may overlap" {
  var calendar = two_weddings()
  for _ in 0..2 { expect calendar.close("tour", span(10, 12)) == :closed }
  expect calendar.close("tour", each(span(10, 13), span(11, 12), span(1, 2))) == :name_in_use
  expect calendar.book("roy", june(13)) is none
  expect calendar.close("lee", each(span(10, 12), span(8, 10))) == :closed
}

test "a day stays closed until every closure that covers it is reopened" {
  var calendar = two_weddings()
  expect calendar.close("tour", span(10, 12)) == :closed
  expect calendar.close("studio", span(12, 14)) == :closed
  (first, second, opened) = each(("tour", "studio", 11), ("studio", "tour", 13))

  for _ in 0..2 { expect calendar.reopen(ClosureName(first)) }
  expect calendar.book("roy", june(opened)) is none
  expect calendar.book("ana", june(12)) == :date_closed
  expect calendar.reopen(ClosureName(second))
  expect calendar.book("ana", june(12)) is none
}

test "a CLOSE that comes again after its REOPEN closes nothing" {
  var calendar = two_weddings()
  expect not calendar.reopen("tour")
  expect calendar.close("tour", span(10, 12)) == :closed
  expect calendar.reopen("tour")
  expect calendar.close("tour", span(10, 12)) == :reopened
  expect calendar.close("tour", span(10, 13)) == :name_in_use
  expect calendar.book("roy", june(10)) is none
  expect calendar.close("tour", span(10, 12)) == :reopened
}

test "a move that was refused for a closed day stays refused once that's reopened" {
  var calendar = two_weddings()
  expect calendar.close("tour", span(10, 12)) == :closed
  expect calendar.receive("a", prepare("lee", 1, 10)) == :no(:date_closed)
  expect calendar.reopen("tour")
  expect calendar.receive("a", prepare("lee", 1, 10)) == :no(:date_closed)
  expect calendar.receive("b", prepare("lee", 1, 10)) == :yes
}

test "a closure can't be forgotten, given other days, or brought back" {
  var before = Calendar {}
  for name in ["tour", "over"] { _ = before.close(ClosureName(name), span(10, 12)) }
  expect before.reopen("over")

  expect not rules_allow(before, it => it.closures.remove("tour"))
  expect not rules_allow(before, it => it.closures.remove("over"))
  expect not rules_allow(before, it => it.closures.put("tour", Closure { span: span(10, 11) }))
  expect not rules_allow(before, it => it.closures.put("over", Closure { span: span(10, 12) }))
}

// ## A plain model

type Couple = lee | kim
type Day = Int where 1 <= it <= 3
type Absence = tour | studio
type Planner = ann | bob

// Each move has the next ticket. `finish` sends the outcome of the one that a wedding awaits, and
// `repeat` sends every earlier message again.
type Step =
  | book(Couple, Day)
  | move(Planner?, Couple, Day, Day)
  | reserve(Planner?, Couple, Day)
  | cancel(Planner?, Couple, Day)
  | finish(Couple, commits: Bool)
  | repeat
  | close(Absence, Day, Day)
  | reopen(Absence)

data Model {
  booked: Map<Couple, Day> = Map(),
  cancelled: Set<Couple> = Set(),
  awaited: Map<Couple, (Ticket, Day?, Planner?)> = Map(),
  owners: Map<Couple, Planner> = Map(),
  closed: Map<Absence, (Day, Day)> = Map(),
  reopened: Map<Absence, (Day, Day)> = Map(),
}

fn Model.clash(self, day: Day) -> Refusal? {
  if @booked.any((_, booked) => booked == day) { return :date_booked }
  if @awaited.any((_, awaited) => awaited.1 == day) { return :date_held }
  if @closed.any((_, days) => days.0 <= day <= days.1) { :date_closed } else { none }
}

fn Model.close(edit self, absence: Absence, first: Day, last: Day) -> CloseReply {
  if @closed.get(absence) is some(days) {
    return if days == (first, last) { :closed } else { :name_in_use }
  }

  if @reopened.get(absence) is some(days) {
    return if days == (first, last) { :reopened } else { :name_in_use }
  }

  if @booked.any((_, day) => first <= day <= last) { return :no(:date_booked) }
  if @awaited.any((_, awaited) => awaited.1 is some(day) and first <= day <= last) {
    return :no(:date_held)
  }

  @closed[absence] = (first, last)
  :closed
}

fn Model.reopen(edit self, absence: Absence) -> Bool {
  if @closed.swap_remove(absence) is some(days) { @reopened[absence] = days }
  @reopened.has(absence)
}

fn Model.book(edit self, couple: Couple, day: Day) -> Refusal? {
  if @booked.get(couple) is some(booked) {
    return if booked == day { none } else { :booked_on_other_date }
  }

  if @awaited.has(couple) { return :already_moving }
  if @cancelled.has(couple) { return :cancelled }
  if @clash(day) is some(refusal) { return refusal }
  @booked[couple] = day
  none
}

fn Model.prepare(
  edit self,
  ticket: Ticket,
  by: Planner?,
  couple: Couple,
  from: Day?,
  to: Day?,
) -> Reply {
  if @awaited.has(couple) { return :no(:already_moving) }
  if @owners.get(couple) is some(owner) and by != owner { return :no(:other_planner) }
  booked = @booked.get(couple)
  refusal: Refusal? = match (from, to, booked) {
    (_, none, _) => none
    (none, some(day), none) => @clash(day)
    (none, some(day), some(has)) => if has == day { none } else { :booked_on_other_date }
    (some(_), some(_), none) => if @cancelled.has(couple) { :cancelled } else { :unknown_wedding }
    (some(was), some(day), some(has)) => if has == was {
      @clash(day)
    } else {
      :booked_on_other_date
    }
  }

  if refusal is some(reason) { return :no(reason) }
  @awaited[couple] = (ticket, to, by)
  if to is none and booked != from { :yes_not_booked } else { :yes }
}

fn Model.commit(edit self, by: Planner?, couple: Couple, to: Day?) {
  if to is some(day) {
    @booked[couple] = day
    @cancelled.swap_remove(couple)
    if by is some(planner) { @owners[couple] = planner }
  } else {
    _ = @owners.swap_remove(couple)
    _ = @booked.swap_remove(couple)
    _ = @cancelled.add(couple)
  }
}

fn Model.booking(self, couple: Couple) -> Booking {
  Booking {
    date: @booked.get(couple).map(day => june(day)),
    hold: @awaited.get(couple)
      .map(((ticket, to, by)) => Hold { ticket, date: to.map(it => june(it)), planner: by?.id() }),
    is_cancelled: @cancelled.has(couple),
    planner: @owners.get(couple)?.id(),
  }
}

fn Couple.wedding(self) -> WeddingName { WeddingName(@name) }
fn Planner.id(self) -> PlannerId { PlannerId(@name) }

test "a calendar agrees with a plain model" (steps: List<Step>) {
  var calendar = Calendar {}, model = Model {}, sent = List<(Ticket, Order, Planner?)>()
  for i, step in steps {
    var asked: (Planner?, Couple, Day?, Day?)? = none
    match step {
      :book(couple, day) =>
        expect calendar.book(couple.wedding(), june(day)) == model.book(couple, day)
      :move(by, couple, from, to) => if from != to { asked = (by, couple, from, to) }
      :reserve(by, couple, day) => asked = (by, couple, none, day)
      :cancel(by, couple, day) => asked = (by, couple, day, none)
      :finish(couple, commits) => if model.awaited.swap_remove(couple) is some((ticket, to, by)) {
        (order, reply) = if commits { (Order.commit, Reply.committed) } else { (:abort, :aborted) }
        expect calendar.receive(ticket, order, by?.id()) == reply
        if commits { model.commit(by, couple, to) }
        sent.push((ticket, order, by))
      }
      :repeat => for (ticket, order, by) in sent { _ = calendar.receive(ticket, order, by?.id()) }
      :close(absence, a, b) => {
        (first, last) = (min(a, b), max(a, b))
        expect calendar.close(ClosureName(absence.name), span(first, last))
          == model.close(absence, first, last)
      }
      :reopen(absence) => expect calendar.reopen(ClosureName(absence.name)) == model.reopen(absence)
    }

    if asked is some((by, couple, from, to)) {
      ticket = Ticket("t{i}")
      order: Order = :prepare(Plan {
        wedding: couple.wedding(),
        from: from.map(day => june(day)),
        to: to.map(day => june(day)),
      })

      expect calendar.receive(ticket, order, by?.id())
        == model.prepare(ticket, by, couple, from, to)
      sent.push((ticket, order, by))
    }

    for couple in Couple.all {
      expect calendar.booking(couple.wedding()) == model.booking(couple)
    }

    for day in 1..=3 { expect calendar.clash_on(june(day)) == model.clash(day) }
  }
}
