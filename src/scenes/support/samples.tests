// The requests, replies and dates that many scenes use.

pub const lee_plan = "lee 2027-06-12 2027-06-19"

// What SHOW says of a wedding that's on 12 June, or is wanted on the 19th.
pub const unmoved = "BOOKED 2027-06-12"
pub const holding = "BOOKED 2027-06-12 HOLDING 2027-06-19"
pub const moved = "BOOKED 2027-06-19"
pub const reserving = "HOLDING 2027-06-19"
pub const cancelling = "BOOKED 2027-06-12 CANCELLING"
pub const unknown = "ERR unknown_wedding"

// What `calendars` returns when all three vendors agree.
pub fn thrice(shown: Text) -> List<Text> { [shown, shown, shown] }

pub const close_tour = "CLOSE tour 2027-06-19 2027-06-26"
pub const tour_closed = "CLOSED 2027-06-19 2027-06-26"

pub type Day = Int where 11 <= it <= 14  // With so few days, moves often want the same one.

pub fn june(number: Int) -> Text { "2027-06-{number}" }

// The three kinds of move, and a cancellation with the wrong date, for when Lee is booked on 12
// June. SHOW says `before` at first, `agreed` once the vendor has agreed, and `after` on a commit.
pub table Kind | verb: Str | plan: Str             | before: Str | agreed: Str | after: Str {
  date_change  | "MOVE"    | lee_plan              | unmoved     | holding     | moved
  reservation  | "RESERVE" | "ana none 2027-06-19" | unknown     | reserving   | moved
  cancellation | "CANCEL"  | "lee 2027-06-12 none" | unmoved     | cancelling  | "CANCELLED"
  mistake      | "CANCEL"  | "lee 2027-06-19 none" | unmoved     | cancelling  | "CANCELLED"
}

pub fn each_kind() -> Kind { each(Kind.date_change, :reservation, :cancellation) }

// These abort if a vendor has given 19 June to Kim.
pub fn each_doomed_kind() -> Kind { each(Kind.date_change, :reservation, :mistake) }

pub fn Kind.wedding(self) -> Text { @plan.cut(' ').0 }
fn Kind.arguments(self) -> Text { @plan.replace(" none", "") }
pub fn Kind.request(self) -> Text { "{@verb} m1 {@arguments()}" }
pub fn Kind.show(self) -> Text { "SHOW {@wedding()}" }

pub fn Kind.prepare(self, ticket: Str) -> Text {
  verb = if self is :date_change { "PREPARE" } else { "PREPARE_{@verb}" }
  "{verb} band {ticket} {@arguments()}"
}
