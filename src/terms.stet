// The names that the planner, the coordinator and the vendors all use.
//
// A *move* is any of the planner's three requests, as it is in the protocol's `unknown_move` and
// `already_moving`. Its three kinds are a *reservation* (RESERVE), a *date change* (MOVE) and a
// *cancellation* (CANCEL).
import time { Date }

pub type Vendor = venue | caterer | band

pub type WeddingName = Text where is_name(it)

// What the planner calls a move. Sending a name again doesn't start a second move.
pub type MoveName = Text where is_name(it)

// What a vendor calls some days that it has closed. Each vendor has its own.
pub type ClosureName = Text where is_name(it)

// What vendors know a move by. The coordinator makes it up, so two planners who share a vendor
// can't clash, and a stranger can't guess it.
pub type Ticket = Text where is_name(it)

// What vendors know a coordinator by, and so whose a wedding is. It's made up for each new folder.
pub type PlannerId = Text where is_name(it)

// What a calendar gives with its yes. It makes up a new one for each hold, so no other calendar has
// it, even one that has agreed to the same move. A yes to a message that names no planner has none.
pub type Receipt = ReceiptWord where it != "none"

// A `Receipt?` as it's written in a line or saved in a row. Only these two functions look at one.
pub type ReceiptWord = Text where is_name(it)

pub fn receipt_word(receipt: Receipt?) -> ReceiptWord {
  claim receipt_in(result) == receipt

  receipt else "none"
}

pub fn receipt_in(word: ReceiptWord) -> Receipt? {
  if word == "none" { none } else { word }
}

// What a move is to do. A date change has both dates, a reservation has no `from`, and a
// cancellation has no `to`.
pub data Plan { wedding: WeddingName, from: Date?, to: Date? } where from != to

pub fn Plan.parse(wedding: Str, from: Str, to: Str) -> Plan? {
  (old_date, new_date) = (try Date.parse(from), try Date.parse(to))
  if old_date == new_date { return none }
  Plan { wedding: try WeddingName.of(wedding), from: old_date, to: new_date }
}

pub fn Plan.parse_reservation(wedding: Str, date: Str) -> Plan? {
  Plan { wedding: try WeddingName.of(wedding), from: none, to: try Date.parse(date) }
}

pub fn Plan.parse_cancellation(wedding: Str, date: Str) -> Plan? {
  Plan { wedding: try WeddingName.of(wedding), from: try Date.parse(date), to: none }
}

pub fn Plan.is_reservation(self) -> Bool { @from is none }
pub fn Plan.is_cancellation(self) -> Bool { @to is none }

pub fn Plan.words(self) -> Text { "{@wedding} {word_for(@from)} {word_for(@to)}" }

fn word_for(date: Date?) -> Text {
  if date is some(day) { "{day}" } else { "none" }
}

fn is_name(text: Str) -> Bool {
  1 <= text.size <= 64 and text.bytes.all(c => c is 'a'..='z' | '0'..='9' | '-')
}

expect WeddingName.of("lee-kim-2") is not none
expect WeddingName.of("a".repeat(64)) is not none
expect WeddingName.of(each("", "Lee", "lee kim", "a".repeat(65)[..])) is none
expect Plan.parse("lee", "2027-06-12", "2027-06-12") is none
expect Plan.parse("lee", "none", "2027-06-12") is none
