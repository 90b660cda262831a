// What a change may do to a calendar. The store checks these at each save.
part of calendar

pub Calendar is saved_state.Stored {
  // Every change to a calendar comes through here, so these hold whichever request made it.
  fn rules(before: Calendar, after: Calendar, edit tx: saved_state.Tx) {
    vendor_is_kept = before.vendor is none or after.vendor == before.vendor
    kept_vendor = tx.keeps_rule("a calendar never passes to another vendor", vendor_is_kept)
    proved require kept_vendor

    promises_are_kept =
      after.promises.all_changes(before.promises, (_, was, now) => { may_become(was, now) })
    kept = tx.keeps_rule("a hold ends only with an outcome, which is final", promises_are_kept)
    proved require kept

    answers_are_kept = after.not_booked.all_changes(before.not_booked, (ticket, was, _) => {
      was is none and not before.promises.has(ticket)
    })

    tx.guard_rule("an answer about a cancellation's date is final", answers_are_kept)

    dates_are_kept = after.bookings.all_changes(before.bookings, (_, was, now) => {
      keeps_date_unless_committed(was else Booking {}, now else Booking {}, after)
    })

    tx.guard_rule("only a commit changes a booked or cancelled wedding", dates_are_kept)

    planners_are_kept = after.bookings.all_changes(before.bookings, (_, was, now) => {
      keeps_planner(was else Booking {}, now else Booking {}, after)
    })

    tx.guard_rule("only its own planner holds a wedding, until it's cancelled", planners_are_kept)

    commits_are_shown = after.promises.all_changes(before.promises, (_, _, now) => {
      now is not some(:committed(plan)) or after.booking(plan.wedding).is_settled_on(plan.to)
    })

    tx.guard_rule("a commit puts the wedding on its new date, or cancels it", commits_are_shown)

    closures_are_kept =
      after.closures.all_changes(before.closures, (_, was, now) => keeps_days(was, now))
    kept_closures = tx.keeps_rule("a closure keeps its days, and ends only once", closures_are_kept)
    proved require kept_closures

    if not tx.skips_proof {
      proved require commits_are_shown
      proved require if before.is_valid() { answers_are_kept }
      proved require if before.is_valid() { dates_are_kept }
      proved require if before.is_valid() { planners_are_kept }
      proved require if before.is_valid() { after.is_valid() }
    }
  }
}

fn may_become(was: Promise?, now: Promise?) -> Bool {
  match (was, now) {
    (none, some(:committed(_))) => false
    (none, _) | (some(:holding(_)), some(:aborted)) => true
    (some(:holding(agreed)), some(:committed(plan))) => plan == agreed
    else => now == was
  }
}

fn keeps_date_unless_committed(earlier: Booking, later: Booking, after: Calendar) -> Bool {
  if later.is_cancelled == earlier.is_cancelled {
    if later.date == earlier.date or earlier == Booking {} { return true }
  }

  hold = earlier.hold else return false
  later.is_settled_on(hold.date) and after.promises.get(hold.ticket) is some(:committed(_))
}

fn Booking.is_settled_on(self, date: Date?) -> Bool { self == Booking.committed_to(date, @planner) }

// A wedding that has a planner keeps that one until it's cancelled, and is held for no other. One
// that has none gets one only by a commit.
fn keeps_planner(earlier: Booking, later: Booking, after: Calendar) -> Bool {
  if later.hold is some(hold) and not later.is_open_to(hold.planner) { return false }
  if later.planner == earlier.planner { return true }
  if earlier.planner is not none { return later.is_cancelled }
  earlier.hold is some(hold) and after.promises.get(hold.ticket) is some(:committed(_))
}

fn keeps_days(was: Closure?, now: Closure?) -> Bool {
  earlier = was else return true
  now == earlier or now == Closure { ..earlier, is_reopened: true }
}
