// The saved jobs that carry a move's messages to its vendors, and the lanes that they wait in.
import json { Json }
import server/jobs
import server/saved_state { Tx }
import ../messages { Order }
import ../terms { MoveName, Vendor }

// The queue runs a few of a lane's errands at a time, and slows the lane down while they fail. Each
// vendor has all four, so that errands which can't end don't hold up those that can.
pub type Lane =
  | prepare   // for a new move, whose time is running
  | outcome   // for a decision
  | conflict  // for a message that has got `ERR conflict`
  | error     // for an outcome that has got any other reply that doesn't answer it

pub fn Lane.carries(self, order: Order) -> Bool { self is not :prepare or order is :prepare(_) }

// A reply that doesn't answer its message, and the lane of the errand that takes over after it.
pub table Rejection | lane: Lane {
  conflict          | :conflict  // `ERR conflict`, which a status shows
  other             | :error     // such as `ERR try_again`
}

// A job that sends a vendor whatever its move is then waiting for it to answer, if its lane carries
// that. One that was saved before there were lanes has the default, which carries anything.
pub data Errand { move: MoveName, vendor: Vendor, lane: Lane = :outcome }
pub Errand is Json { is_saved = true }

// Whether a rejection of this order is reason enough to go to another lane. For a PREPARE it isn't,
// since ending its errand hangs up on other copies, which may yet bring a yes.
pub fn Errand.should_change_lane(self, order: Order, rejection: Rejection) -> Bool {
  order is not :prepare(_) and @lane != rejection.lane
}

pub data Errands {}

pub Errands is jobs.Queue {
  name = "errands"
  Value = Errand
}

// What the queue knows one vendor's lane by. Its word for that is a job's owner.
pub fn lane_key(vendor: Vendor, lane: Lane) -> Text { "{vendor.name} {lane.name}" }

pub fn add_errand(edit tx: Tx, errand: Errand) {
  claim any jobs.Queue.add(_, _, key, _) returned _ { key == lane_key(errand.vendor, errand.lane) }

  Errands {}.add(edit tx, lane_key(errand.vendor, errand.lane), errand)
}

// Adds one for each vendor.
pub fn add_errands(edit tx: Tx, name: MoveName, lane: Lane) {
  for vendor in Vendor.all { add_errand(edit tx, Errand { move: name, vendor, lane }) }
}
