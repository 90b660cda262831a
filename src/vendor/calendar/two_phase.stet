// The vendor's side of two-phase commit.
part of calendar

// Returns the yes that this calendar gave a move, or none if it has no hold for it.
pub fn Calendar.held_yes(self, ticket: Ticket) -> Yes? {
  some(:holding(plan)) = @promises.get(ticket) else return none
  Yes { receipt: receipt_in(try @booking(plan.wedding).hold?.receipt) }
}

// Adds receipts to `apply_order`: it checks the one that the message quotes, and gives one with a
// yes. `new_receipt` is for the hold that the message takes, if it takes one.
pub fn Calendar.apply_with_receipt(edit self, message: Message, new_receipt: Receipt) -> Response {
  spec before = old self
  spec has_outcome = before.promises.row(message.ticket) is some(:committed(_) | :aborted)

  // What's claimed of `apply_order` goes for any message that quotes no yes, or the right one.
  claim before Calendar.apply_order(_, ticket, order, planner, _) {
    ticket == message.ticket and order == message.order and planner == message.planner
  }

  claim if message.counted_yes is none or message.counted_yes == before.held_yes(message.ticket) {
    any Calendar.apply_order(_, _, _, _, _) returned reply { result.reply == reply }
  }

  // Only the calendar that gave a yes carries out a message that quotes it. Any other replies with
  // a conflict, unless a person has already given it the outcome.
  claim if message.counted_yes is some(yes) and before.held_yes(message.ticket) != yes {
    identical(self, before) and (result.reply is :conflict or has_outcome)
  }

  claim if message.counted_yes is some(yes) and before.held_yes(message.ticket) == yes {
    match message.order {
      :commit => result.reply is :committed
      :abort => result.reply is :aborted
      :prepare(_) => true
    }
  }

  // Each yes for a hold comes with that hold's receipt.
  claim if result.reply is :yes | :yes_not_booked and @held_yes(message.ticket) is some(yes) {
    result.receipt == yes.receipt
  }

  if message.counted_yes is some(yes) and not @may_confirm(message.ticket, yes) {
    return Response { reply: :conflict, receipt: none }
  }

  // An older coordinator, which names no planner, couldn't read a yes with a receipt.
  receipt = if message.planner is none { none } else { some(new_receipt) }
  reply = @apply_order(message.ticket, message.order, message.planner, receipt)
  if reply is not :yes | :yes_not_booked { return Response { reply, receipt: none } }
  Response { reply, receipt: @held_yes(message.ticket)?.receipt }
}

fn Calendar.may_confirm(self, ticket: Ticket, yes: Yes) -> Bool {
  @held_yes(ticket) == yes or @promises.get(ticket) is some(:committed(_) | :aborted)
}

// Prepares, commits or aborts the move that has this ticket.
pub fn Calendar.apply_order(
  edit self,
  ticket: Ticket,
  order: Order,
  planner: PlannerId?,
  receipt: Receipt?,
) -> Reply {
  spec before = old self
  spec was = before.promises.row(ticket)

  // A new move is agreed to exactly when the wedding suits it, has no hold, isn't another
  // planner's, and has the new date or can have it.
  claim if was is none and order is :prepare(plan) {
    (result is :yes | :yes_not_booked)
      == (before.booking(plan.wedding).hold is none
        and not before.booking(plan.wedding).belongs_to_other_than(planner)
        and before.booking(plan.wedding).suits(plan)
        and if plan.to is some(date) {
          before.booking(plan.wedding).date == date or before.is_free(date)
        })
  }

  // A wedding that has a hold is refused as `already_moving`, whatever else is wrong.
  claim if was is none and order is :prepare(plan) {
    (result == :no(:already_moving)) == (before.booking(plan.wedding).hold is not none)
  }

  // Any other that belongs to another planner is refused as that.
  claim if was is none and order is :prepare(plan) and before.booking(plan.wedding).hold is none {
    (result == :no(:other_planner)) == before.booking(plan.wedding).belongs_to_other_than(planner)
  }

  // Agreeing adds a hold and nothing else, and refusing changes no wedding.
  claim if was is none and order is :prepare(plan) {
    if result is :no(_) {
      identical(@bookings, before.bookings)
    } else {
      @booking(plan.wedding) == Booking {
        ..before.booking(plan.wedding),
        hold: Hold { ticket, date: plan.to, planner, receipt: receipt_word(receipt) },
      }
    }
  }

  // A commit leaves the wedding on its new date and its planner's, or cancelled and nobody's. An
  // abort leaves it as it was, with no hold.
  claim if was is some(:holding(plan)) {
    match order {
      :prepare(_) => identical(self, before)
      :commit => @booking(plan.wedding)
        == Booking.committed_to(plan.to, before.booking(plan.wedding).hold?.planner else planner)
      :abort => @booking(plan.wedding) == Booking { ..before.booking(plan.wedding), hold: none }
    }
  }

  // Once a move has been refused or has its outcome, no message about it changes anything.
  claim if was is some(:committed(_) | :refused(_) | :aborted) { identical(self, before) }

  // A repeated PREPARE gets the same answer as the first, unless the move was called off meanwhile.
  claim if order is :prepare(plan) {
    match @promises.row(ticket) {
      some(:holding(agreed) | :committed(agreed)) => result
        == if agreed == plan { @yes_to(ticket, plan) } else { :conflict }
      some(:refused(refusal)) => result == :no(refusal)
      some(:aborted) => result == :no(:aborted)
      none => false
    }
  }

  // A message touches no closure, no other move, and no other wedding.
  claim identical(@closures, before.closures)
  claim @promises.differs_only_at(before.promises, ticket)
  claim @not_booked.differs_only_at(before.not_booked, ticket)
  claim if was is not none { identical(@not_booked, before.not_booked) }
  claim match (was, order) {
    (some(:holding(plan)), _) | (none, :prepare(plan)) =>
      @bookings.differs_only_at(before.bookings, plan.wedding)
    else => identical(@bookings, before.bookings)
  }

  match order {
    :prepare(plan) => @prepare(ticket, plan, planner, receipt)
    :commit => @commit(ticket, planner)
    :abort => @abort(ticket)
  }
}

fn Calendar.reason_to_refuse(self, plan: Plan, planner: PlannerId?) -> Refusal? {
  booking = @booking(plan.wedding)
  if booking.hold is not none { return :already_moving }
  if not booking.is_open_to(planner) { return :other_planner }
  wanted = plan.to else return none  // A cancellation suits any calendar.
  if booking.date == plan.from { return @clash_on(wanted) }
  if booking.date is none {
    return if booking.is_cancelled { :cancelled } else { :unknown_wedding }
  }

  // A reservation may complete a half booking.
  if plan.is_reservation() and booking.date == wanted { none } else { :booked_on_other_date }
}

// Returns the answer to a move that this vendor has agreed to.
pub fn Calendar.yes_to(self, ticket: Ticket, plan: Plan) -> Reply {
  if plan.is_cancellation() and @not_booked.has(ticket) { :yes_not_booked } else { :yes }
}

fn Calendar.prepare(
  edit self,
  ticket: Ticket,
  plan: Plan,
  planner: PlannerId?,
  receipt: Receipt?,
) -> Reply {
  if @promises.get(ticket) is some(promise) {
    return match promise {
      :holding(agreed) | :committed(agreed) => if agreed == plan {
        @yes_to(ticket, plan)
      } else {
        :conflict
      }
      :refused(refusal) => :no(refusal)
      :aborted => :no(:aborted)
    }
  }

  if @reason_to_refuse(plan, planner) is some(refusal) {
    @promises.insert(ticket, :refused(refusal))
    return :no(refusal)
  }

  booking = @booking(plan.wedding)
  hold = Hold { ticket, date: plan.to, planner, receipt: receipt_word(receipt) }
  @set_booking(plan.wedding, Booking { ..booking, hold })
  @promises.insert(ticket, :holding(plan))
  if plan.is_cancellation() and booking.date != plan.from { @not_booked.put(ticket, plan.wedding) }
  @yes_to(ticket, plan)
}

fn Calendar.commit(edit self, ticket: Ticket, sender: PlannerId?) -> Reply {
  match @promises.get(ticket) {
    some(:holding(plan)) => {
      // A hold from before an upgrade names no planner, and a COMMIT by hand needn't.
      planner = @booking(plan.wedding).hold?.planner else sender
      @set_booking(plan.wedding, Booking.committed_to(plan.to, planner))
      @promises.put(ticket, :committed(plan))
      :committed
    }
    some(:committed(_)) => :committed
    none | some(:refused(_)) | some(:aborted) => :conflict
  }
}

fn Calendar.abort(edit self, ticket: Ticket) -> Reply {
  match @promises.get(ticket) {
    some(:holding(plan)) => {
      @set_booking(plan.wedding, Booking { ..@booking(plan.wedding), hold: none })
      @promises.put(ticket, :aborted)
    }

    // The PREPARE may still be on its way, and would take a hold that nobody releases.
    none => @promises.insert(ticket, :aborted)
    some(:refused(_)) | some(:aborted) => {}
    some(:committed(_)) => return :conflict
  }

  :aborted
}
