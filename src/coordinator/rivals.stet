// The rule that a decision to commit calls off its rivals. A reservation's rivals are the undecided
// cancellations of its wedding, and a cancellation's are the undecided reservations.
//
// A rival's PREPAREs may be held up until the commit is over, and would then bring back a cancelled
// wedding, or cancel one that has been booked again. Every vendor is holding the wedding at the
// moment of the decision, so each rival is given the answer that it would get then.
import server/saved_state { Tx }
import ../messages { Response }
import ../terms { MoveName, Plan, Vendor }
import ./errand { Errand }
import ./state { State, may_become, newly_committed }

const already_moving = Response { reply: :no(:already_moving), receipt: none }

// Whether this move is undecided, and reserves a wedding that the plan cancels, or the reverse.
spec fn is_rival(state: State, name: MoveName, plan: Plan) -> Bool {
  state.moves.row(name) is some(move)
    and move.decision is none
    and move.plan.wedding == plan.wedding
    and ((move.plan.from is none and plan.to is none)
      or (move.plan.to is none and plan.from is none))
}

fn rivals_of(state: State, plan: Plan) -> List<MoveName> {
  claim every name: MoveName { result.has(name) == is_rival(state, name, plan) }

  if plan.is_reservation() {
    return state.moves.all_with_key(it => it.cancelling, plan.wedding).keys()
  }

  if plan.is_cancellation() {
    return state.moves.all_with_key(it => it.reserving, plan.wedding).keys()
  }

  []
}

// Saves the answer to an errand's message. If that decides a commit, its rivals are called off in
// the same change.
pub fn hear_and_call_off(edit state: State, edit tx: Tx, errand: Errand, response: Response) {
  spec before = old state

  // It counts the errand's own reply, and makes up nothing but a refusal.
  claim if succeeds { State.hear(_, _, errand, response) returned _ }
  claim before State.hear(_, _, asked, heard) {
    (asked == errand and heard == response) or heard.reply == :no(:already_moving)
  }

  // A new commit aborts all of its rivals, so whatever undoes it has yet to be asked for. No other
  // move changes.
  claim every name: MoveName {
    if newly_committed(before, state, errand.move) is some(move)
        and is_rival(before, name, move.plan) {
      state.moves.row(name)?.decision is some(:abort(_))
    } else {
      name == errand.move or state.moves.row(name) == before.moves.row(name)
    }
  }

  claim every name: MoveName { may_become(before.moves.row(name), state.moves.row(name)) }

  was_undecided = state.move(errand.move).decision is none
  state.hear(edit tx, errand, response)

  move = state.move(errand.move)
  if was_undecided and move.decision is some(:commit) {
    call_off(edit state, edit tx, rivals_of(state, move.plan), errand.vendor)
  }
}

fn call_off(edit state: State, edit tx: Tx, rivals: [MoveName], vendor: Vendor) {
  spec before = old state

  claim has_called_off(rivals, before, state)

  for done, rival in rivals {
    invariant has_called_off(rivals[..done], before, state)

    state.hear(edit tx, Errand { move: rival, vendor }, already_moving)
  }
}

spec fn has_called_off(names: [MoveName], before: State, after: State) -> Bool {
  every name: MoveName {
    (was, now) = (before.moves.row(name), after.moves.row(name))
    if names.has(name) {
      may_become(was, now) and if was?.decision is none { now?.decision is some(:abort(_)) }
    } else {
      now == was
    }
  }
}
