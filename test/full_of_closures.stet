// Fills a vendor's memory with the longest closures, each of which overlaps the next by half. It
// still has to end its holds, and after a kill to keep each day closed until that's reopened.
import exec
import time { Date }
import ./support/servers { ask_all, random_name, restart_with_less_memory, start, stop_all }

const batch_size = 100
const hold_count = 200

fn date(offset: Int) -> Date {
  Date { year: 2030, month: 1, day: 1 }.plus_days(offset) else panic("the date is too far off")
}

fn first_day(closure: Int) -> Date { date(183 * closure) }
fn last_day(closure: Int) -> Date { date(183 * closure + 365) }

fn check_all(requests: [Text], expected: Str) {
  for i, reply in ask_all("band", requests) {
    if not reply.starts_with(expected) { panic("{requests[i]} got {reply}") }
  }
}

// Returns the number and name of each closure that was accepted.
fn fill() -> List<(Int, Text)> {
  var accepted = List<(Int, Text)>()
  for batch in 0..100 {
    closures = List.filled_by(batch_size, i => (batch * batch_size + i, random_name()))
    replies = ask_all(
      "band",
      closures.map(((number, name)) => "CLOSE {name} {first_day(number)} {last_day(number)}"),
    )

    if replies.all(reply => reply == "ERR try_again") { return accepted }
    for i, (number, name) in closures {
      if replies[i] == "CLOSED {first_day(number)} {last_day(number)}" {
        accepted.push((number, name))
      } else if replies[i] != "ERR try_again" {
        panic("closure {number} got {replies[i]}")
      }
    }
  }

  panic("the band never filled up")
}

fn check_closed(closures: [(Int, Text)]) {
  check_all(closures.map(((number, _)) => "BOOK lee {first_day(number)}"), "NO date_closed")
  check_all(closures.map(((number, _)) => "BOOK lee {last_day(number)}"), "NO date_closed")
}

fn reopen(closures: [(Int, Text)]) {
  check_all(closures.map(((_, name)) => "REOPEN {name}"), "REOPENED")
}

fn main() {
  band = start("band", memory: "40M")
  holds = List.filled_by(hold_count, i => "PREPARE_RESERVE band t{i} w{i} {date(-1 - i)}")
  check_all(holds, "YES")

  closures = fill()
  if closures.size < 400 { panic("only {closures.size} closures fitted") }
  restarted = restart_with_less_memory(band, "band")
  check_all(List.filled_by(hold_count, i => "COMMIT band t{i}"), "COMMITTED")
  reopen(closures.filter(((number, _)) => number % 2 == 1))

  // A full vendor doesn't look at a new wedding's date, so the rest needs more memory.
  _ = exec.stop(restarted, :kill, 10s)
  roomy = start("band")
  kept = closures.filter(((number, _)) => number % 2 == 0)
  check_closed(kept)

  reopen(kept)
  check_all(closures.map(((number, name)) => "BOOK {name} {last_day(number)}"), "BOOKED")
  stop_all([roomy])
}
