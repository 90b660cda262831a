// The proof that each vendor whom a move is waiting for has an errand. The servers never run this
// code.
//
// Each of State's changes claims that it adds an errand for every new order. The queue is trusted
// to keep that errand until the change that saves its result, and `errand_ends` shows that by then
// the order is no longer awaited. The exception is a rejection, where `State.note_rejection` claims
// to add another errand. So an order that's still awaited still has its errand.
import server/saved_state { Tx }
import ./coordinator/errand { Errand }
import ./coordinator/move { Move }
import ./coordinator/state { State, may_become }
import ./messages { Message, Response }

// What the courier's `carry` claims to have been answered, given what it had to send.
spec fn may_have_carried(sent: Message?, response: Response?) -> Bool {
  match (sent, response) {
    (none, none) => true
    (some(message), some(answer)) => messages.is_answer(message.order, answer.reply)
    else => false
  }
}

// The store's rule is about one change, and this extends it to any number of them.
pub proof fn changes_add_up(first: Move?, second: Move?, third: Move?) {
  claim may_become(first, first)
  claim if may_become(first, second) and may_become(second, third) { may_become(first, third) }
}

// The errand was added when its move was `added`, and chose its message from the state `seen`. Any
// changes may have come between those two, and between `seen` and now. So a YES that arrives after
// its move has aborted ends the PREPARE's errand, but never the ABORT's.
pub fn errand_ends(
  added: Move,
  seen: State,
  edit now: State,
  edit tx: Tx,
  errand: Errand,
  response: Response?,
) {
  spec chosen_from = seen.moves.row(errand.move)

  claim if may_become(added, chosen_from)
      and may_become(chosen_from, (old now).moves.row(errand.move))
      and may_have_carried(seen.message_for(errand), response)
      and added.order_for(errand.vendor) is some(order)
      and errand.lane.carries(order) {
    now.moves.row(errand.move) is some(move) and move.order_for(errand.vendor) != order
  }

  if response is some(answer) { now.hear(edit tx, errand, answer) }
}
