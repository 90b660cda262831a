// Leaves as many moves stuck as a coordinator with little memory will take, but one, by starting
// the band on an empty folder. That one has to commit promptly, and the rest once the band is back.
import exec
import tasks
import ./support/bulk { date, random_name }
import ./support/servers { ask_all, await_replies, check, outcomes, start, stop_all }

const stuck_count = 999

fn main() {
  var running: List<exec.Child> = [start("coordinator", memory: "40M"), start("venue")]
  moves = List.filled_by(stuck_count, _ => random_name())
  statuses = moves.map(move => "STATUS {move}")

  // The band says yes while the caterer is down, so it's gone before there's a decision.
  band = start("band")
  _ = ask_all(
    "coordinator",
    List.filled_by(stuck_count, i => "RESERVE {moves[i]} {moves[i]} {date(i)}"),
  )
  await_replies(statuses, status => status.ends_with(" awaiting=caterer"))
  stop_all([band])
  misplaced = start("band", folder: "empty")
  running.push(start("caterer"))
  await_replies(statuses, status => status.ends_with(" awaiting=band conflict=band"))

  _ = ask_all("coordinator", ["RESERVE good sam 2027-11-06"])
  _ = tasks.sleep(5s)
  check("coordinator", "STATUS good", "COMMITTED sam none 2027-11-06")

  stop_all([misplaced])
  running.push(start("band"))
  if outcomes(moves).has(false) { panic("a move that all three had agreed to was aborted") }
  stop_all(running)
}
