// Floods a coordinator that has little memory with moves while its vendors are down. Once they're
// up, every move that it accepted has to end.
import exec
import ./support/servers {
  ask_all, doomed_request, fill_band_date, outcomes, start, stop_all, vendors,
}

const batch_size = 1_000

// Returns the names of the moves that were accepted.
fn flood_with_moves() -> List<Text> {
  var accepted = List<Text>()
  for batch in 0..100 {
    names = List.filled_by(batch_size, i => (batch * batch_size + i).zero_pad(64))
    replies = ask_all("coordinator", List.filled_by(batch_size, i => doomed_request(i, names[i])))
    for i, reply in replies {
      if reply.starts_with("PREPARING") { accepted.push(names[i]) }
    }

    if accepted.size < (batch + 1) * batch_size { return accepted }
  }

  panic("the coordinator never refused a move")
}

fn main() {
  fill_band_date()
  var running: List<exec.Child> = [start("coordinator", memory: "40M")]
  moves = flood_with_moves()
  if moves.size != 1_000 { panic("{moves.size} moves were accepted") }

  for vendor in vendors { running.push(start(vendor)) }
  if outcomes(moves).has(true) { panic("a move that had to abort was committed") }
  stop_all(running)
}
