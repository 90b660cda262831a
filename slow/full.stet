// Fills the coordinator's memory with finished moves, a thousand at a time. The vendors are down as
// each thousand arrives, so the last has the longest backlog when there's the least room. Every
// move that was accepted has to end, and a full coordinator has to keep its deadlines.
//
// It takes a few minutes. Run it by slow/run.sh.
import tasks
import ../test/support/bulk { random_name }
import ../test/support/servers {
  ask_all, doomed_request, fill_band_date, outcomes, restart_with_less_memory, start, stop_all,
  vendors,
}

fn let_deadline_pass(moves: [Text]) {
  _ = tasks.sleep(33s)
  for status in ask_all("coordinator", moves.map(move => "STATUS {move}")) {
    if not status.starts_with("ABORTING") { panic("after its deadline, a move is {status}") }
  }
}

fn main() {
  fill_band_date()
  var coordinator = start("coordinator", memory: "40M"), has_been_full = false
  for batch in 0..1_000 {
    names = List.filled_by(1_000, _ => random_name())
    replies = ask_all("coordinator", List.filled_by(1_000, i => doomed_request(i, names[i])))
    var accepted = List<Text>()
    for i, reply in replies {
      if reply != "ERR try_again" { accepted.push(names[i]) }
    }

    if accepted.size < names.size and not has_been_full {
      has_been_full = true
      coordinator = restart_with_less_memory(coordinator, "coordinator")
      let_deadline_pass(accepted)
    }

    running = vendors.map(vendor => start(vendor))
    if outcomes(accepted).has(true) { panic("a move that had to abort was committed") }
    stop_all(running)

    if accepted.size < 10 {
      if batch < 70 { panic("only {batch} thousand moves fitted") }
      Console.print("the coordinator was full after {batch} batches, and ended all of its moves")
      return stop_all([coordinator])
    }
  }

  panic("the coordinator never filled up")
}
