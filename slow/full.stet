// Fills the coordinator's memory with finished moves, a thousand at a time. The vendors are down as
// each thousand arrives, so the last has the longest backlog when there's the least room. Every
// move that was accepted has to end.
//
// It takes a few minutes. Run it in an empty folder, with PROGRAM and PORT set as for test/.
import ../test/support/servers { ask_all, outcomes, start, stop_all, vendors }

fn main() {
  coordinator = start("coordinator", memory: "40M")
  for batch in 0..1_000 {
    names = List.filled_by(1_000, i => (batch * 1_000 + i).zero_pad(64))
    replies = ask_all("coordinator", names.map(name => "MOVE {name} {name} 2027-06-12 2027-06-19"))
    var accepted = List<Text>()
    for i, reply in replies {
      if reply != "ERR try_again" { accepted.push(names[i]) }
    }

    running = vendors.map(vendor => start(vendor))
    if outcomes(accepted).has(true) { panic("a wedding that isn't booked was moved") }
    stop_all(running)

    if accepted.size < 10 {
      Console.print("the coordinator was full after {batch} batches, and ended all of its moves")
      return stop_all([coordinator])
    }
  }

  panic("the coordinator never filled up")
}
