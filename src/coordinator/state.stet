// What the coordinator saves. Nothing here waits.
import server/saved_state { Tx }
import server/store
import ../terms { MoveName, Plan }
import ./move { Move }

pub data MoveIndexes { deadline: store.Due }

MoveIndexes is store.Indexes<MoveName, Move> {
  fn add_keys(edit self, _name: MoveName, move: Move) {
    if move.decision is none { @deadline.add(move.deadline) }
  }
}

// A move is kept for good, so that its name can't start another.
pub type State {
  pub readonly moves: store.Table<MoveName, Move, store.InMemory, MoveIndexes> = store.Table(),
}

pub State is store.Tables

pub State is saved_state.Stored {
  fn rules(_before: State, _after: State, edit _tx: Tx) {}
}

pub const database = saved_state.Database<State>.new()

// Returns the move with this name, which is begun with this plan if there isn't one yet.
pub fn State.begin(edit self, edit tx: Tx, name: MoveName, plan: Plan) -> Move {
  if @moves.get(name) is some(earlier) { return earlier }
  move = Move.new(tx.new_id(), plan, tx.now)
  @moves.insert(name, move)
  move
}

pub fn State.expire(edit self, edit tx: Tx, name: MoveName) {
  var move = @moves.get(name) else panic("a move is never removed")
  move.expire(tx.now)
  @moves.put(name, move)
}
