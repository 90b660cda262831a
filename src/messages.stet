// The two-phase commit messages that the coordinator sends a vendor, and the vendor's replies.
import ./terms { Plan, Ticket, Vendor }

pub type Order = prepare(Plan) | commit | abort

// A message names its vendor, so that with mixed-up addresses one vendor can't answer for another.
pub data Message { vendor: Vendor, ticket: Ticket, order: Order }

pub type Refusal =
  | date_booked  // Another wedding has the date.
  | date_held    // The date is held for another wedding.
  | unknown_wedding
  | booked_on_other_date  // The vendor has this wedding on a different date than the sender thinks.
  | already_moving        // Another move of this wedding is under way.
  | aborted               // This move has already been called off.

pub type Reply =
  | yes
  | no(Refusal)
  | committed
  | aborted
  | conflict  // The message contradicts what the vendor knows of the move, and changed nothing.

pub table is_answer(order: Order, reply: Reply) -> Bool {
  :prepare(_) | :yes or :no(_) => true
  :commit     | :committed     => true
  :abort      | :aborted       => true
  _           | _              => false
}

pub fn Message.line(self) -> Text {
  address = "{@vendor.name} {@ticket}"
  match @order {
    :prepare(plan) => match plan.from {
      none => "PREPARE_RESERVE {address} {plan.wedding} {plan.to}"
      some(_) => "PREPARE {address} {plan.words()}"
    }
    :commit => "COMMIT {address}"
    :abort => "ABORT {address}"
  }
}

pub fn Message.parse(words: [Str]) -> Message? {
  order: Order = match words {
    ["PREPARE", _, _, wedding, from, to] => :prepare(try Plan.parse(wedding, from, to))
    ["PREPARE_RESERVE", _, _, wedding, date] => :prepare(try Plan.parse_reservation(wedding, date))
    ["COMMIT", _, _] => :commit
    ["ABORT", _, _] => :abort
    else => return none
  }

  Message { vendor: try Vendor.from_name(words[1]), ticket: try Ticket.of(words[2]), order }
}

pub fn Reply.line(self) -> Text {
  match self {
    :yes => "YES"
    :no(refusal) => "NO {refusal.name}"
    :committed => "COMMITTED"
    :aborted => "ABORTED"
    :conflict => "ERR conflict"
  }
}

pub fn Reply.parse(words: [Str]) -> Reply? {
  match words {
    ["YES"] => :yes
    ["NO", refusal] => :no(try Refusal.from_name(refusal))
    ["COMMITTED"] => :committed
    ["ABORTED"] => :aborted
    ["ERR", "conflict"] => :conflict
    else => none
  }
}

test "a message is read as it was written" (message: Message) {
  expect Message.parse(message.line().words().list()) == message
}

test "a reply is read as it was written" (reply: Reply) {
  expect Reply.parse(reply.line().words().list()) == reply
}
