// One move of any kind, as the coordinator sees it: its side of two-phase commit. Nothing here
// waits.
import server/store
import ../messages { Order, Refusal, Response, Yes }
import ../terms { Plan, ReceiptWord, Ticket, Vendor, receipt_in, receipt_word }

// Long enough for a vendor or the coordinator to restart, and short enough that the vendors who
// have agreed don't hold a date for long on a silent one's account.
const time_to_agree = 30s

pub type Cause = refused(Vendor, Refusal) | silence | not_booked
pub type Decision = commit | abort(Cause)

pub type Move {
  pub readonly ticket: Ticket,
  pub readonly plan: Plan,
  pub readonly deadline: Moment,
  pub readonly agreed: List<Vendor> = [],      // who said yes before the decision
  pub readonly not_booked: List<Vendor> = [],  // which of those lacked a cancellation's date
  pub readonly decision: Decision? = none,
  pub readonly finished: List<Vendor> = [],   // who has carried out the decision
  pub readonly conflicts: List<Vendor> = [],  // whose latest reply was a conflict

  // What came with each yes that counted. It's dropped once its vendor has finished, to save room.
  // As a Map, it made each saved move take nearly three times the memory.
  pub readonly receipts: List<(Vendor, ReceiptWord)> = [],
}
  // A move commits exactly when all three have agreed, unless it's a cancellation and none of them
  // has the wedding on its date.
  claim (@decision is some(:commit))
    == (@agreed.has(:venue)
      and @agreed.has(:caterer)
      and @agreed.has(:band)
      and not (@not_booked.has(:venue) and @not_booked.has(:caterer) and @not_booked.has(:band)))
  claim @decision is not none or @finished.is_empty()
  claim @decision is not none
    or not (@agreed.has(:venue) and @agreed.has(:caterer) and @agreed.has(:band))

pub Move is store.Row

pub fn Move.new(ticket: Ticket, plan: Plan, now: Moment) -> Move {
  claim result.ticket == ticket and result.plan == plan and result.deadline == now + 30s
  claim every vendor: Vendor { result.order_for(vendor) == :prepare(plan) }
  claim result.not_booked.is_empty()

  Move { ticket, plan, deadline: now + time_to_agree }
}

// Returns what this vendor has yet to answer, or none if the move isn't waiting for it.
pub fn Move.order_for(self, vendor: Vendor) -> Order? {
  decision = @decision else {
    return if @agreed.has(vendor) { none } else { :prepare(@plan) }
  }

  if @finished.has(vendor) { return none }
  match decision {
    :commit => :commit
    :abort(_) => :abort
  }
}

// Returns the yes that this vendor's outcome has to quote, if one was counted. A yes from before
// there were receipts has no entry.
pub fn Move.counted_yes(self, vendor: Vendor) -> Yes? {
  if not @agreed.has(vendor) or @finished.has(vendor) { return none }
  entry = @receipts.last_where(it => it.0 == vendor) else return Yes { receipt: none }
  Yes { receipt: receipt_in(entry.1) }
}

// Calls the move off if it's still undecided at its deadline.
pub fn Move.expire(edit self, now: Moment) {
  claim if now >= @deadline { @decision is not none }
  claim if now < @deadline or (old @decision) is not none { self == old self }

  if @decision is none and now >= @deadline { @decision = :abort(:silence) }
}

// A reply that's late or repeated counts for nothing.
pub fn Move.hear(edit self, vendor: Vendor, response: Response, now: Moment) {
  spec before = old self
  spec reply = response.reply
  spec is_in_time = before.decision is none and now < before.deadline

  // A reply counts for its own vendor and no other, and a yes counts exactly when it's in time.
  claim every each: Vendor {
    @agreed.has(each)
      == (before.agreed.has(each)
        or (each == vendor and reply is :yes | :yes_not_booked and is_in_time))
  }

  claim every each: Vendor {
    @not_booked.has(each)
      == (before.not_booked.has(each)
        or (each == vendor and reply is :yes_not_booked and is_in_time))
  }

  claim every other: Vendor {
    if other != vendor { @finished.has(other) == before.finished.has(other) }
  }

  // Before its deadline, a move is called off exactly when a vendor refuses, or when all three have
  // agreed to a cancellation without having the wedding on its date.
  claim if is_in_time {
    (@decision is some(:abort(_)))
      == (reply is :no(_)
        or (reply is :yes | :yes_not_booked
          and every each: Vendor { @agreed.has(each) and @not_booked.has(each) }))
  }

  // The cause is `not_booked` only if all three have said so.
  claim if before.decision is none and @decision is some(:abort(:not_booked)) {
    every each: Vendor { @not_booked.has(each) }
  }

  // The receipt that's kept is that of the yes that counted.
  claim if @agreed.has(vendor) and not before.agreed.has(vendor) {
    @counted_yes(vendor) == Yes { receipt: response.receipt }
  }

  claim not @conflicts.has(vendor)

  @set_conflict(vendor, false)
  @expire(now)
  match (@decision, response.reply) {
    (none, :yes | :yes_not_booked) => {
      if not @agreed.has(vendor) { @receipts.push((vendor, receipt_word(response.receipt))) }
      _ = @agreed.push_unique(vendor)
      if response.reply is :yes_not_booked { @not_booked.push_unique(vendor) }
      if Vendor.all.all(each => @agreed.has(each)) {
        is_booked = Vendor.all.any(each => not @not_booked.has(each))
        @decision = if is_booked { :commit } else { :abort(:not_booked) }
      }
    }
    (none, :no(refusal)) => @decision = :abort(:refused(vendor, refusal))
    (some(:commit), :committed) | (some(:abort(_)), :aborted) => {
      _ = @finished.push_unique(vendor)
      @receipts.retain(it => it.0 != vendor)
    }
    else => {}
  }
}

// Records whether this vendor's latest reply was a conflict.
pub fn Move.set_conflict(edit self, vendor: Vendor, is_conflict: Bool) {
  claim every each: Vendor {
    @conflicts.has(each) == if each == vendor { is_conflict } else { (old @conflicts).has(each) }
  }

  claim identical(self, Move { ..old self, conflicts: @conflicts })

  @conflicts.retain(each => each != vendor)
  if is_conflict { @conflicts.push(vendor) }
}

// ## What the planner is told

pub type Stage = preparing | committing | committed | aborting | aborted

pub fn Move.is_over(self) -> Bool { Vendor.all.all(vendor => @finished.has(vendor)) }

pub fn Move.stage(self) -> Stage {
  match @decision {
    none => :preparing
    some(:commit) => if @is_over() { :committed } else { :committing }
    some(:abort(_)) => if @is_over() { :aborted } else { :aborting }
  }
}

pub fn Move.status_line(self) -> Text {
  var line = "{@stage().name.upper_ascii()} {@plan.words()}"
  if @decision is some(:abort(cause)) { line.add(" cause={@describe(cause)}") }

  awaited = Vendor.all.filter(vendor => @order_for(vendor) is not none)
  line.add(listing("awaiting", awaited))
  line.add(listing("conflict", awaited.filter(vendor => @conflicts.has(vendor))))
  line
}

fn listing(label: Str, vendors: [Vendor]) -> Text {
  if vendors.is_empty() { "" } else { " {label}={vendors.map(vendor => vendor.name).join(",")}" }
}

fn Move.describe(self, cause: Cause) -> Text {
  match cause {
    :refused(vendor, refusal) => "{vendor.name}:{refusal.name}"
    :not_booked => "not_booked"
    :silence => {
      silent = Vendor.all.filter(vendor => not @agreed.has(vendor))
      silent.map(vendor => "{vendor.name}:silent").join(",")
    }
  }
}
