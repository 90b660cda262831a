// The proof that all three vendors carry out a move or none does. The servers never run this code.
//
// `agrees` relates the coordinator's saved Move to one vendor's saved promise. It holds when a move
// begins, and after each step that either side can take, using the servers' own functions. A step
// may be given any message that has been sent so far, so messages can be lost, repeated, delayed or
// reordered. A crash is no step at all, since each side only sends what it has already saved.
import ./coordinator/move { Move }
import ./messages { Order, Reply, Response }
import ./terms { Plan, PlannerId, Receipt, Ticket, Vendor }
import ./vendor/calendar { Calendar, Promise }

pub spec fn promise_for(move: Move, calendar: Calendar) -> Promise? {
  calendar.promises.row(move.ticket)
}

pub spec fn yes_for(move: Move, calendar: Calendar) -> Reply {
  calendar.yes_to(move.ticket, move.plan)
}

pub spec fn agrees(move: Move, vendor: Vendor, promise: Promise?) -> Bool {
  is_aborted = move.decision is some(:abort(_))
  match promise {
    none => not move.agreed.has(vendor) and not move.finished.has(vendor)
    some(:holding(plan)) => plan == move.plan and not move.finished.has(vendor)
    some(:committed(plan)) => plan == move.plan and move.decision is some(:commit)
    some(:refused(_)) => not move.agreed.has(vendor)
    some(:aborted) => is_aborted
  }
}

// Whether this order can be on its way, however long ago it was sent.
pub spec fn may_have_ordered(move: Move, order: Order) -> Bool {
  match order {
    :prepare(plan) => plan == move.plan
    :commit => move.decision is some(:commit)
    :abort => move.decision is some(:abort(_))
  }
}

// Whether this reply can be on its way, however long ago it was sent.
pub spec fn may_have_replied(promise: Promise?, reply: Reply) -> Bool {
  match reply {
    :yes | :yes_not_booked => promise is some(:holding(_) | :committed(_) | :aborted)
    :committed => promise is some(:committed(_))
    :aborted => promise is some(:refused(_) | :aborted)
    :no(_) | :conflict => true
  }
}

// Whether the coordinator has counted the same kind of yes as this vendor gives, if it has counted
// one. A cancellation's decision rests on that.
pub spec fn counts_same_yes(move: Move, vendor: Vendor, yes: Reply) -> Bool {
  move.not_booked.has(vendor) == (move.agreed.has(vendor) and yes is :yes_not_booked)
}

// ## Every step keeps the two sides in agreement

// No vendor has heard of a new move, since its ticket is new.
pub proof fn move_begins(ticket: Ticket, plan: Plan, now: Moment, vendor: Vendor) {
  claim agrees(Move.new(ticket, plan, now), vendor, none)
}

pub proof fn coordinator_sends(move: Move, vendor: Vendor) {
  claim if move.order_for(vendor) is some(order) { may_have_ordered(move, order) }
}

// A message with another calendar's receipt is no step at all, since it changes nothing.
pub fn vendor_receives(
  move: Move,
  vendor: Vendor,
  edit calendar: Calendar,
  order: Order,
  planner: PlannerId?,
  receipt: Receipt?,
) -> Reply {
  spec was = promise_for(move, old calendar)

  claim if agrees(move, vendor, was) and may_have_ordered(move, order) {
    agrees(move, vendor, promise_for(move, calendar)) and messages.is_answer(order, result)
  }

  claim may_have_replied(promise_for(move, calendar), result)
  claim every earlier: Reply {
    if may_have_replied(was, earlier) { may_have_replied(promise_for(move, calendar), earlier) }
  }

  // Every yes that a vendor has ever given to this move is of the kind that it would give now.
  claim if may_have_ordered(move, order) and result is :yes | :yes_not_booked {
    result == yes_for(move, calendar)
  }

  claim if was is not none { yes_for(move, calendar) == yes_for(move, old calendar) }

  calendar.apply_order(move.ticket, order, planner, receipt)
}

pub fn coordinator_hears(edit move: Move, sender: Vendor, response: Response, now: Moment) {
  spec reply = response.reply

  claim every vendor: Vendor, promise: Promise? {
    if agrees(old move, vendor, promise)
        and (vendor != sender or may_have_replied(promise, reply)) {
      agrees(move, vendor, promise)
    }
  }

  claim every order: Order {
    if may_have_ordered(old move, order) { may_have_ordered(move, order) }
  }

  // An answer is progress: the same order isn't needed again.
  claim if (old move).order_for(sender) is some(order) and messages.is_answer(order, reply) {
    move.order_for(sender) != order
  }

  move.hear(sender, response, now)
}

pub fn time_passes(edit move: Move, now: Moment) {
  claim every vendor: Vendor, promise: Promise? {
    if agrees(old move, vendor, promise) { agrees(move, vendor, promise) }
  }

  claim every order: Order {
    if may_have_ordered(old move, order) { may_have_ordered(move, order) }
  }

  move.expire(now)
}

// ## What agreement means for the couple

// If one vendor has carried out a move, each of the others has too, or is holding its date.
pub proof fn wedding_is_never_split(
  move: Move,
  a: Vendor,
  of_a: Promise?,
  b: Vendor,
  of_b: Promise?,
) {
  require agrees(move, a, of_a), agrees(move, b, of_b)

  claim if of_a is some(:committed(plan)) {
    of_b is some(:committed(same) | :holding(same)) and same == plan
  }
}

pub proof fn planner_is_told_the_truth(move: Move, vendor: Vendor, promise: Promise?) {
  require agrees(move, vendor, promise)

  claim if move.stage() is :committed { promise is some(:committed(plan)) and plan == move.plan }
  claim if move.stage() is :aborted { promise is some(:refused(_) | :aborted) }

  // A couple can rely on the decision even before the move is over.
  claim if move.stage() is :committing { promise is some(:holding(_) | :committed(_)) }
  claim if move.stage() is :preparing | :aborting { promise is not some(:committed(_)) }
}

// The coordinator never runs out of things to send before a move is over.
pub proof fn no_move_is_left_hanging(move: Move) {
  claim move.stage() is :committed | :aborted
    or Vendor.all.any(vendor => move.order_for(vendor) is not none)
}
