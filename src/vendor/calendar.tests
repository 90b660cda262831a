// The helpers that the tests in calendar/ share, and a model of the whole calendar.

fn june(day: Int) -> Date { Date.of(2027, 6, day) else panic("June has no such day") }

fn span(first: Int, last: Int) -> Span { Span { first: june(first), last: june(last) } }

fn prepare(wedding: WeddingName, from: Int, to: Int) -> Order {
  :prepare(Plan { wedding, from: june(from), to: june(to) })
}

fn reserve(wedding: WeddingName, day: Int) -> Order {
  :prepare(Plan { wedding, from: none, to: june(day) })
}

fn cancel(wedding: WeddingName, day: Int) -> Order {
  :prepare(Plan { wedding, from: june(day), to: none })
}

// Gives the calendar an order that takes no receipt.
fn Calendar.tell(edit self, ticket: Ticket, order: Order, planner: PlannerId? = none) -> Reply {
  @apply_order(ticket, order, planner, none)
}

const cancelled = Booking { is_cancelled: true }

// Lee is booked on the 1st, and Kim on the 2nd.
fn two_weddings() -> Calendar {
  var calendar = Calendar {}
  expect calendar.book("lee", june(1)) is none
  expect calendar.book("kim", june(2)) is none
  calendar
}

// Lee was booked on the 1st, and has been cancelled under ticket c.
fn with_lee_cancelled() -> Calendar {
  var calendar = two_weddings()
  expect calendar.tell("c", cancel("lee", 1)) == :yes
  expect calendar.tell("c", :commit) == :committed
  calendar
}

// Lee is Ann's, on the 1st.
fn with_lee_as_anns() -> Calendar {
  var calendar = two_weddings()
  for order in [reserve("lee", 1), :commit] { _ = calendar.tell("r", order, "ann") }
  calendar
}

// ## A plain model

type Couple = lee | kim
type Day = Int where 1 <= it <= 3
type Absence = tour | studio
type Planner = ann | bob

// Each move has the next ticket. `finish` sends the outcome of the one that a wedding awaits, and
// `repeat` sends every earlier message again.
type Step =
  | book(Couple, Day)
  | change_date(Planner?, Couple, Day, Day)
  | reserve(Planner?, Couple, Day)
  | cancel(Planner?, Couple, Day)
  | finish(Couple, commits: Bool)
  | repeat
  | close(Absence, Day, Day)
  | reopen(Absence)

data Model {
  booked: Map<Couple, Day> = Map(),
  cancelled: Set<Couple> = Set(),
  awaited: Map<Couple, (Ticket, Day?, Planner?)> = Map(),
  planners: Map<Couple, Planner> = Map(),
  closed: Map<Absence, (Day, Day)> = Map(),
  reopened: Map<Absence, (Day, Day)> = Map(),
}

fn Model.clash(self, day: Day) -> Refusal? {
  if @booked.any((_, booked) => booked == day) { return :date_booked }
  if @awaited.any((_, awaited) => awaited.1 == day) { return :date_held }
  if @closed.any((_, days) => days.0 <= day <= days.1) { :date_closed } else { none }
}

fn Model.close(edit self, absence: Absence, first: Day, last: Day) -> CloseReply {
  if @closed.get(absence) is some(days) {
    return if days == (first, last) { :closed } else { :name_in_use }
  }

  if @reopened.get(absence) is some(days) {
    return if days == (first, last) { :reopened } else { :name_in_use }
  }

  if @booked.any((_, day) => first <= day <= last) { return :no(:date_booked) }
  if @awaited.any((_, awaited) => awaited.1 is some(day) and first <= day <= last) {
    return :no(:date_held)
  }

  @closed[absence] = (first, last)
  :closed
}

fn Model.reopen(edit self, absence: Absence) -> Bool {
  if @closed.swap_remove(absence) is some(days) { @reopened[absence] = days }
  @reopened.has(absence)
}

fn Model.book(edit self, couple: Couple, day: Day) -> Refusal? {
  if @booked.get(couple) is some(booked) {
    return if booked == day { none } else { :booked_on_other_date }
  }

  if @awaited.has(couple) { return :already_moving }
  if @cancelled.has(couple) { return :cancelled }
  if @clash(day) is some(refusal) { return refusal }
  @booked[couple] = day
  none
}

fn Model.prepare(
  edit self,
  ticket: Ticket,
  by: Planner?,
  couple: Couple,
  from: Day?,
  to: Day?,
) -> Reply {
  if @awaited.has(couple) { return :no(:already_moving) }
  if @planners.get(couple) is some(planner) and by != planner { return :no(:other_planner) }
  booked = @booked.get(couple)
  refusal: Refusal? = match (from, to, booked) {
    (_, none, _) => none
    (none, some(day), none) => @clash(day)
    (none, some(day), some(has)) => if has == day { none } else { :booked_on_other_date }
    (some(_), some(_), none) => if @cancelled.has(couple) { :cancelled } else { :unknown_wedding }
    (some(was), some(day), some(has)) => if has == was {
      @clash(day)
    } else {
      :booked_on_other_date
    }
  }

  if refusal is some(reason) { return :no(reason) }
  @awaited[couple] = (ticket, to, by)
  if to is none and booked != from { :yes_not_booked } else { :yes }
}

fn Model.commit(edit self, by: Planner?, couple: Couple, to: Day?) {
  if to is some(day) {
    @booked[couple] = day
    @cancelled.swap_remove(couple)
    if by is some(planner) { @planners[couple] = planner }
  } else {
    _ = @planners.swap_remove(couple)
    _ = @booked.swap_remove(couple)
    _ = @cancelled.add(couple)
  }
}

fn Model.booking(self, couple: Couple) -> Booking {
  Booking {
    date: @booked.get(couple).map(day => june(day)),
    hold: @awaited.get(couple)
      .map(((ticket, to, by)) => Hold { ticket, date: to.map(it => june(it)), planner: by?.id() }),
    is_cancelled: @cancelled.has(couple),
    planner: @planners.get(couple)?.id(),
  }
}

fn Couple.wedding(self) -> WeddingName { WeddingName(@name) }
fn Planner.id(self) -> PlannerId { PlannerId(@name) }

test "a calendar agrees with a plain model" (steps: List<Step>) {
  var calendar = Calendar {}, model = Model {}, sent = List<(Ticket, Order, Planner?)>()
  for i, step in steps {
    var asked: (Planner?, Couple, Day?, Day?)? = none
    match step {
      :book(couple, day) =>
        expect calendar.book(couple.wedding(), june(day)) == model.book(couple, day)
      :change_date(by, couple, from, to) => if from != to { asked = (by, couple, from, to) }
      :reserve(by, couple, day) => asked = (by, couple, none, day)
      :cancel(by, couple, day) => asked = (by, couple, day, none)
      :finish(couple, commits) => if model.awaited.swap_remove(couple) is some((ticket, to, by)) {
        (order, reply) = if commits { (Order.commit, Reply.committed) } else { (:abort, :aborted) }
        expect calendar.tell(ticket, order, by?.id()) == reply
        if commits { model.commit(by, couple, to) }
        sent.push((ticket, order, by))
      }
      :repeat => for (ticket, order, by) in sent { _ = calendar.tell(ticket, order, by?.id()) }
      :close(absence, a, b) => {
        (first, last) = (min(a, b), max(a, b))
        expect calendar.close(ClosureName(absence.name), span(first, last))
          == model.close(absence, first, last)
      }
      :reopen(absence) => expect calendar.reopen(ClosureName(absence.name)) == model.reopen(absence)
    }

    if asked is some((by, couple, from, to)) {
      ticket = Ticket("t{i}")
      order: Order = :prepare(Plan {
        wedding: couple.wedding(),
        from: from.map(day => june(day)),
        to: to.map(day => june(day)),
      })

      expect calendar.tell(ticket, order, by?.id()) == model.prepare(ticket, by, couple, from, to)
      sent.push((ticket, order, by))
    }

    for couple in Couple.all {
      expect calendar.booking(couple.wedding()) == model.booking(couple)
    }

    for day in 1..=3 { expect calendar.clash_on(june(day)) == model.clash(day) }
  }
}
