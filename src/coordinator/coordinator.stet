// The coordinator's server, which takes the planner's requests. It only reports what's on disk.
import net
import tasks
import server/jobs
import server/rules
import server/saved_state
import ../lines
import ../terms { MoveName, Plan }
import ./courier
import ./state { database }

pub fn run(address: net.Address, folder: Path, vendors: courier.Addresses) {
  with saved_state.Store = database.open_in(folder) {
    database.upkeep().run(() => {
      lines.serve(address, words => respond(words), background: () => {
        _ = tasks.all(() => courier.run(vendors), () => expire_moves())
      })
    })
  }
}

fn expire_moves() {
  jobs.when_due(
    database,
    state => state.moves.times(it => it.deadline),
    (state, tx, name) => state.expire(edit tx, name),
  )
}

fn respond(words: [Str]) -> Text? {
  match words {
    ["MOVE", name, wedding, from, to] =>
      begin(try MoveName.of(name), try Plan.parse(wedding, from, to))
    ["STATUS", name] => status(try MoveName.of(name))
    else => none
  }
}

fn begin(name: MoveName, plan: Plan) -> Text {
  move = database.change(rules.no_caller(), (state, tx) => state.begin(edit tx, name, plan))
    else return "ERR busy"
  if move.plan == plan { move.status_line() } else { "ERR name_in_use" }
}

fn status(name: MoveName) -> Text {
  move = database.state().moves.get(name) else return "ERR unknown_move"
  move.status_line()
}
