// The coordinator's server, which takes the planner's requests. It only reports what's on disk.
import net
import settings
import tasks
import server/jobs
import server/rules
import server/saved_state
import ../lines
import ../room
import ../terms { MoveName, Plan, PlannerId }
import ./courier
import ./state { database, State }

pub fn run(address: net.Address, folder: Path, vendors: courier.Addresses, take_over: PlannerId?) {
  // dates.stet has a step for each of these changes, and a new one needs a step there too.
  claim never uses saved_state.Database.change except [
    adopt_folder,
    begin,
    expire_moves,
    courier.run,
  ]

  // Only the courier speaks to a vendor, or says what one replied.
  claim never uses lines.ask except [courier.carry]
  claim never uses Net.connect except [courier.carry]
  claim never uses State.hear except [courier.run]
  claim never uses State.note_rejection except [courier.run]

  with saved_state.Store = database.open_in(folder) {
    planner = adopt_folder(take_over)
    if take_over is some(wanted) and wanted != planner {
      fail settings.invalid("--take-over", "the folder is already planner {planner}'s")
    }

    Log.line("this coordinator is planner {planner}")
    database.upkeep().run(() => {
      lines.serve(address, words => dispatch(words), background: () => {
        _ = tasks.all(() => courier.run(vendors), () => expire_moves())
      })
    })
  }
}

// Returns the folder's planner, which is settled at the first start.
fn adopt_folder(take_over: PlannerId?) -> PlannerId {
  if database.state().planner is some(planner) { return planner }
  database.change(rules.no_caller(), (state, tx) => {
    tx.allow_when_full()

    // allow(slow-guard): The loop checks an id of 32 characters, once for each folder.
    state.adopt(take_over else tx.new_id())
  })
}

fn expire_moves() {
  jobs.when_due(
    database,
    state => state.moves.times(it => it.deadline),
    (state, tx, name) => state.expire(edit tx, name),
  )
}

fn dispatch(words: [Str]) -> Text? {
  match words {
    ["MOVE", name, wedding, from, to] =>
      begin(try MoveName.of(name), try Plan.parse(wedding, from, to))
    ["RESERVE", name, wedding, date] =>
      begin(try MoveName.of(name), try Plan.parse_reservation(wedding, date))
    ["CANCEL", name, wedding, date] =>
      begin(try MoveName.of(name), try Plan.parse_cancellation(wedding, date))
    ["STATUS", name] => status(try MoveName.of(name))
    else => none
  }
}

fn begin(name: MoveName, plan: Plan) -> Text {
  if not database.state().moves.has(name) { room.check(:new_work) }
  move = database.change(rules.no_caller(), (state, tx) => state.begin(edit tx, name, plan))
    else return "ERR busy"
  if move.plan == plan { move.status_line() } else { "ERR name_in_use" }
}

fn status(name: MoveName) -> Text {
  move = database.state().moves.get(name) else return "ERR unknown_move"
  move.status_line()
}
