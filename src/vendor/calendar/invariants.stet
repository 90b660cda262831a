// What holds of a calendar between changes. rules.stet has each change prove that it still does.
part of calendar

pub spec fn Calendar.is_valid(self) -> Bool {
  @gives_each_date_once()
    and @keeps_each_promise()
    and @has_no_stray_hold()
    and @holds_only_for_own_planner()
    and @knows_what_it_lacks()
    and @keeps_closed_days_clear()
}

// No wedding is booked on a closed day, and none has it held.
spec fn Calendar.keeps_closed_days_clear(self) -> Bool {
  every date: Date { not (@is_closed(date) and @is_taken(date)) }
}

spec fn Calendar.gives_each_date_once(self) -> Bool {
  every a: WeddingName, b: WeddingName, date: Date {
    if @has_date(a, date) and @has_date(b, date) { a == b }
  }
}

// Whether a wedding is where a plan expects to find it.
pub spec fn Booking.suits(self, plan: Plan) -> Bool {
  match (plan.from, plan.to) {
    (some(from), some(_)) => @date == from
    (none, _) => @date is none or @date == plan.to
    (_, none) => true
  }
}

// Until a move that it agreed to has an outcome, the wedding has both its old date and its new one.
spec fn Calendar.keeps_each_promise(self) -> Bool {
  every ticket: Ticket {
    if @promises.row(ticket) is some(:holding(plan)) {
      @bookings.row(plan.wedding) is some(booking)
        and booking.suits(plan)
        and booking.hold is some(hold)
        and hold.ticket == ticket
        and hold.date == plan.to
    }
  }
}

// A date is only held for a move that has no outcome yet.
spec fn Calendar.has_no_stray_hold(self) -> Bool {
  every wedding: WeddingName {
    if @bookings.row(wedding) is some(booking) and booking.hold is some(hold) {
      @promises.row(hold.ticket) is some(:holding(plan)) and plan.wedding == wedding
    }
  }
}

spec fn Calendar.holds_only_for_own_planner(self) -> Bool {
  every wedding: WeddingName {
    if @bookings.row(wedding) is some(booking) and booking.hold is some(hold) {
      not booking.belongs_to_other_than(hold.planner)
    }
  }
}

// A vendor has said `yes_not_booked` to just those open cancellations whose date is wrong here.
spec fn Calendar.knows_what_it_lacks(self) -> Bool {
  every ticket: Ticket {
    match @promises.row(ticket) {
      none => @not_booked.row(ticket) is none
      some(:holding(plan)) => (@not_booked.row(ticket) is not none)
        == (plan.to is none and @bookings.row(plan.wedding)?.date != plan.from)
      some(_) => true
    }
  }
}

pub proof fn new_calendar_is_valid() { claim Calendar {}.is_valid() }
