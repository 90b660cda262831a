// What the coordinator saves. Nothing here waits.
import server/saved_state { Tx }
import server/store
import ../messages { Message, Order, Response }
import ../terms { MoveName, Plan, PlannerId, Ticket, Vendor, WeddingName }
import ./errand { Errand, Rejection, add_errand, add_errands }
import ./move { Move }

// A decision adds errands. With this limit, those of every move under way fit in the memory that
// room.stet keeps free.
const max_moves_under_way = 1_000

pub data MoveIndexes {
  deadline: store.Due,
  under_way: store.Index<Ticket>,
  reserving: store.Index<WeddingName>,   // the undecided reservations, for rivals.stet
  cancelling: store.Index<WeddingName>,  // the undecided cancellations
}

MoveIndexes is store.Indexes<MoveName, Move> {
  fn add_keys(edit self, _name: MoveName, move: Move) {
    if move.decision is none {
      @deadline.add(move.deadline)
      if move.plan.is_reservation() { @reserving.add(move.plan.wedding) }
      if move.plan.is_cancellation() { @cancelling.add(move.plan.wedding) }
    }

    if not move.is_over() { @under_way.add(move.ticket) }
  }
}

// A move is kept for good, so that its name can't start another.
pub type State {
  // Set at the first start. A vendor would have to drop this to open the folder, so it refuses to.
  pub readonly planner: PlannerId? = none,

  // This marked the folder before there was `planner`, and nothing reads it. It stays since
  // dropping a saved field would keep earlier builds from opening the folder again.
  pub readonly is_adopted: Bool = false,

  pub readonly moves: store.Table<MoveName, Move, store.InMemory, MoveIndexes> = store.Table(),
}

pub State is store.Tables

pub State is saved_state.Stored {
  keeps_jobs = true

  fn rules(before: State, after: State, edit tx: Tx) {
    planner_is_kept = before.planner is none or after.planner == before.planner
    kept_planner = tx.keeps_rule("a folder never passes to another planner", planner_is_kept)
    proved require kept_planner

    moves_are_kept = after.moves.all_changes(before.moves, (_, was, now) => may_become(was, now))
    kept = tx.keeps_rule("a move keeps its plan, its decision and its answers", moves_are_kept)
    proved require kept
  }
}

pub fn may_become(was: Move?, now: Move?) -> Bool {
  earlier = was else return true
  later = now else return false
  later.ticket == earlier.ticket
    and later.plan == earlier.plan
    and later.deadline == earlier.deadline
    and (earlier.decision is none or later.decision == earlier.decision)
    and keeps_answers(earlier, later, :venue)
    and keeps_answers(earlier, later, :caterer)
    and keeps_answers(earlier, later, :band)
}

fn keeps_answers(earlier: Move, later: Move, vendor: Vendor) -> Bool {
  (later.agreed.has(vendor) or not earlier.agreed.has(vendor))
    and (later.not_booked.has(vendor) or not earlier.not_booked.has(vendor))
    and (later.finished.has(vendor) or not earlier.finished.has(vendor))
    and (later.counted_yes(vendor) == earlier.counted_yes(vendor)
      or not earlier.agreed.has(vendor)
      or later.finished.has(vendor))
}

pub const database = saved_state.Database<State>.new()

// Marks the folder as a coordinator's, and as this planner's if it's nobody's yet. Returns whose it
// is.
pub fn State.adopt(edit self, newcomer: PlannerId) -> PlannerId {
  claim @is_adopted and identical(@moves, old @moves)
  claim @planner == result and result == ((old @planner) else newcomer)

  planner: PlannerId = copy (@planner else newcomer)
  @is_adopted = true
  @planner = planner
  planner
}

pub fn State.move(self, name: MoveName) -> Move {
  @moves.get(name) else panic("a move is never removed")
}

pub spec fn newly_committed(before: State, after: State, name: MoveName) -> Move? {
  move = try after.moves.row(name)
  if before.moves.row(name)?.decision is none and move.decision is some(:commit) {
    move
  } else {
    none
  }
}

// Whether an errand was added for each vendor who has a new order to answer.
spec fn has_errand_for_each_new_order(name: MoveName, was: Move?, now: Move?) -> Bool {
  every vendor: Vendor {
    if now?.order_for(vendor) is some(order) and was?.order_for(vendor) != order {
      any add_errand(_, errand) returned _ {
        errand.move == name and errand.vendor == vendor and errand.lane.carries(order)
      }
    }
  }
}

// Returns what this errand has to send now, or none if its move isn't waiting for its vendor or
// is waiting for something that its lane doesn't carry.
pub fn State.message_for(self, errand: Errand) -> Message? {
  claim @moves.row(errand.move) is some(move)
    and result?.order
      == if move.order_for(errand.vendor) is some(order) and errand.lane.carries(order) {
        order
      } else {
        none
      }
    and if result is some(message) {
      message.vendor == errand.vendor
        and message.ticket == move.ticket
        and message.planner == @planner
        and (message.counted_yes is not none) == move.agreed.has(errand.vendor)
        and message.counted_yes == move.counted_yes(errand.vendor)
    }

  move = @move(errand.move)
  order = try move.order_for(errand.vendor)
  if not errand.lane.carries(order) { return none }
  counted_yes = move.counted_yes(errand.vendor)
  Message { vendor: errand.vendor, ticket: move.ticket, order, planner: @planner, counted_yes }
}

// Returns the move with this name, which is begun with this plan if there isn't one yet. Returns
// none if too many are under way.
pub fn State.begin(edit self, edit tx: Tx, name: MoveName, plan: Plan) -> Move? {
  spec before = old self

  // A name that's in use starts nothing. A new one is saved with the plan that was asked for.
  claim result == @moves.row(name)
  claim if before.moves.row(name) is not none { identical(self, before) }
  claim if before.moves.row(name) is none and result is some(move) {
    move == Move.new(move.ticket, plan, (old tx).now)
  }

  // Its ticket is a new id, since vendors would take a ticket that they knew for an earlier move's.
  claim if before.moves.row(name) is none and result is some(move) {
    any Tx.new_id(_) returned id { move.ticket == id }
  }

  claim @moves.differs_only_at(before.moves, name)
  claim has_errand_for_each_new_order(name, before.moves.row(name), @moves.row(name))

  if @moves.get(name) is some(earlier) { return earlier }
  if @moves.all_by(it => it.under_way).count() >= max_moves_under_way { return none }

  // allow(slow-guard): The loop checks an id of 32 characters, once for each move.
  move = Move.new(tx.new_id(), plan, tx.now)
  @moves.insert(name, move)
  add_errands(edit tx, name, :prepare)
  move
}

// Saves the answer to an errand's message.
pub fn State.hear(edit self, edit tx: Tx, errand: Errand, response: Response) {
  spec before = old self

  // A reply counts for the errand's own move and vendor, and for no other.
  claim @moves.differs_only_at(before.moves, errand.move)
  claim if before.moves.row(errand.move) is some(move) {
    @moves.row(errand.move) == after_hearing(move, errand.vendor, response, (old tx).now)
  }

  claim may_become(before.moves.row(errand.move), @moves.row(errand.move))
  claim if response.reply is :no(_) and before.moves.row(errand.move)?.decision is none {
    @moves.row(errand.move)?.decision is some(:abort(_))
  }

  claim has_errand_for_each_new_order(
    errand.move,
    before.moves.row(errand.move),
    @moves.row(errand.move),
  )

  move = after_hearing(@move(errand.move), errand.vendor, response, tx.now)
  @advance(edit tx, errand.move, move)
}

fn after_hearing(take move: Move, vendor: Vendor, response: Response, now: Moment) -> Move {
  move.hear(vendor, response, now)
  move
}

// Whether a rejection is worth saving, because it changes the move's status or the errand's lane.
pub fn State.is_news(self, errand: Errand, order: Order, rejection: Rejection) -> Bool {
  was_conflict = @move(errand.move).conflicts.has(errand.vendor)
  was_conflict != (rejection is :conflict) or errand.should_change_lane(order, rejection)
}

// Saves that an errand's message got a reply which doesn't answer it. Another errand takes over.
pub fn State.note_rejection(edit self, edit tx: Tx, errand: Errand, rejection: Rejection) {
  spec before = old self

  claim @moves.differs_only_at(before.moves, errand.move)
  claim @moves.row(errand.move) is some(move)
    and move.conflicts.has(errand.vendor) == (rejection is :conflict)
  claim may_become(before.moves.row(errand.move), @moves.row(errand.move))
  claim any add_errand(_, next) returned _ {
    next.move == errand.move and next.vendor == errand.vendor and next.lane is :conflict | :error
  }

  var move = @move(errand.move)
  move.set_conflict(errand.vendor, rejection is :conflict)
  @advance(edit tx, errand.move, move)
  add_errand(edit tx, Errand { ..errand, lane: rejection.lane })
}

pub fn State.expire(edit self, edit tx: Tx, name: MoveName) {
  spec before = old self

  claim @moves.differs_only_at(before.moves, name)
  claim has_errand_for_each_new_order(name, before.moves.row(name), @moves.row(name))

  // The move is still undecided afterward exactly when it was before, and has time left.
  claim @moves.row(name) is some(move)
    and (move.decision is none)
      == (before.moves.row(name)?.decision is none and (old tx).now < move.deadline)

  var move = @move(name)
  move.expire(tx.now)
  @advance(edit tx, name, move)
}

// Saves a move's progress. A new decision is saved together with the errands that announce it.
fn State.advance(edit self, edit tx: Tx, name: MoveName, move: Move) {
  tx.allow_when_full()  // Vendors are holding dates, so a move that has begun has to finish.
  if move.decision != @move(name).decision { add_errands(edit tx, name, :outcome) }
  @moves.put(name, move)
}
