// The two-phase commit messages that the coordinator sends a vendor, and the vendor's replies.
import ./terms { Plan, PlannerId, Receipt, ReceiptWord, Ticket, Vendor, receipt_in, receipt_word }

pub type Order = prepare(Plan) | commit | abort

// What both sides keep of a vendor's yes, until the outcome. Even one that had no receipt can only
// be confirmed by a calendar that gave such a yes, so it isn't the same as having no yes.
pub data Yes { receipt: Receipt? }

// A message names its vendor, so that with mixed-up addresses one vendor can't answer for another.
// One that's sent by hand, or by an older coordinator, may have no planner and no counted yes.
pub data Message {
  vendor: Vendor,
  ticket: Ticket,
  order: Order,
  planner: PlannerId?,
  counted_yes: Yes?,  // this vendor's yes, if the coordinator has counted one
}

pub type Refusal =
  | date_booked  // Another wedding has the date.
  | date_held    // The date is held for another wedding.
  | unknown_wedding
  | booked_on_other_date  // The vendor has this wedding on a different date than the sender thinks.
  | already_moving        // Another move of this wedding is under way.
  | aborted               // This move has already been called off.
  | cancelled             // The wedding has been cancelled, and only a reservation books it again.
  | date_closed           // The vendor has closed the date.
  | other_planner         // The wedding belongs to another planner.

pub type Reply =
  | yes
  | yes_not_booked  // It agrees to a cancellation, but doesn't have the wedding on that date.
  | no(Refusal)
  | committed
  | aborted
  | conflict  // The message contradicts what the vendor knows of the move, and changed nothing.

// A whole line from a vendor.
pub data Response { reply: Reply, receipt: Receipt? }

pub fn is_answer(order: Order, reply: Reply) -> Bool {
  match (order, reply) {
    (:prepare(_), :yes | :no(_)) | (:commit, :committed) | (:abort, :aborted) => true
    (:prepare(plan), :yes_not_booked) => plan.is_cancellation()
    else => false
  }
}

pub fn Message.line(self) -> Text {
  address = "{@vendor.name} {@ticket}"
  var line = match @order {
    :prepare(plan) => match (plan.from, plan.to) {
      (none, some(date)) => "PREPARE_RESERVE {address} {plan.wedding} {date}"
      (some(date), none) => "PREPARE_CANCEL {address} {plan.wedding} {date}"
      else => "PREPARE {address} {plan.words()}"
    }
    :commit => "COMMIT {address}"
    :abort => "ABORT {address}"
  }

  if @planner is some(planner) { line.add(" planner={planner}") }
  if @counted_yes is some(yes) { line.add(" receipt={receipt_word(yes.receipt)}") }
  line
}

// If the last word begins with `tag`, returns the other words and the rest of that one.
fn cut_tag(words: [Str], tag: Str) -> ([Str], Str?) {
  value = words.last()?.strip_prefix(tag) else return (words, none)
  (words[..words.size - 1], value)
}

pub fn Message.parse(all_words: [Str]) -> Message? {
  (first_words, receipt) = cut_tag(all_words, "receipt=")
  (words, planner) = cut_tag(first_words, "planner=")
  order: Order = match words {
    ["PREPARE", _, _, wedding, from, to] => :prepare(try Plan.parse(wedding, from, to))
    ["PREPARE_RESERVE", _, _, wedding, date] => :prepare(try Plan.parse_reservation(wedding, date))
    ["PREPARE_CANCEL", _, _, wedding, date] => :prepare(try Plan.parse_cancellation(wedding, date))
    ["COMMIT", _, _] => :commit
    ["ABORT", _, _] => :abort
    else => return none
  }

  Message {
    vendor: try Vendor.from_name(words[1]),
    ticket: try Ticket.of(words[2]),
    order,
    planner: if planner is some(id) { try PlannerId.of(id) } else { none },
    counted_yes: if receipt is some(word) {
      Yes { receipt: receipt_in(try ReceiptWord.of(word)) }
    } else {
      none
    },
  }
}

pub fn Response.line(self) -> Text {
  if @receipt is some(receipt) { "{@reply.line()} receipt={receipt}" } else { @reply.line() }
}

pub fn Response.parse(all_words: [Str]) -> Response? {
  (words, receipt) = cut_tag(all_words, "receipt=")
  Response {
    reply: try Reply.parse(words),
    receipt: if receipt is some(word) { receipt_in(try ReceiptWord.of(word)) } else { none },
  }
}

fn Reply.line(self) -> Text {
  match self {
    :yes => "YES"
    :yes_not_booked => "YES not_booked"
    :no(refusal) => "NO {refusal.name}"
    :committed => "COMMITTED"
    :aborted => "ABORTED"
    :conflict => "ERR conflict"
  }
}

fn Reply.parse(words: [Str]) -> Reply? {
  match words {
    ["YES"] => :yes
    ["YES", "not_booked"] => :yes_not_booked
    ["NO", refusal] => :no(try Refusal.from_name(refusal))
    ["COMMITTED"] => :committed
    ["ABORTED"] => :aborted
    ["ERR", "conflict"] => :conflict
    else => none
  }
}
