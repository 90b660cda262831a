// Fills a vendor's memory with the longest closures, each of which overlaps the next by half. It
// still has to end its holds, and after a kill to keep each day closed until that's reopened.
import exec
import time { Date }
import ./support/bulk { date, random_name }
import ./support/servers { ask_all, check_each, restart_with_less_memory, start, stop_all }

const batch_size = 100
const hold_count = 200

fn first_day(closure: Int) -> Date { date(183 * closure) }
fn last_day(closure: Int) -> Date { date(183 * closure + 365) }

// Returns the number and name of each closure that was accepted.
fn fill() -> List<(Int, Text)> {
  var accepted = List<(Int, Text)>()
  for batch in 0..100 {
    closures = List.filled_by(batch_size, i => (batch * batch_size + i, random_name()))
    replies = ask_all(
      "band",
      closures.map(((number, name)) => "CLOSE {name} {first_day(number)} {last_day(number)}"),
    )

    if replies.all(reply => reply == "ERR try_again") { return accepted }
    for i, (number, name) in closures {
      if replies[i] == "CLOSED {first_day(number)} {last_day(number)}" {
        accepted.push((number, name))
      } else if replies[i] != "ERR try_again" {
        panic("closure {number} got {replies[i]}")
      }
    }
  }

  panic("the band never filled up")
}

fn check_closed(closures: [(Int, Text)]) {
  days = closures.flat_map(((number, _)) => [first_day(number), last_day(number)])
  check_each("band", days, day => "BOOK lee {day}", _ => "NO date_closed")
}

fn reopen(closures: [(Int, Text)]) {
  check_each("band", closures, ((_, name)) => "REOPEN {name}", _ => "REOPENED")
}

fn main() {
  band = start("band", memory: "40M")
  holds = List.filled_by(hold_count, i => i)
  check_each("band", holds, i => "PREPARE_RESERVE band t{i} w{i} {date(-1 - i)}", _ => "YES")

  closures = fill()
  if closures.size < 400 { panic("only {closures.size} closures fitted") }
  restarted = restart_with_less_memory(band, "band")
  check_each("band", holds, i => "COMMIT band t{i}", _ => "COMMITTED")
  reopen(closures.filter(((number, _)) => number % 2 == 1))

  // A full vendor doesn't look at a new wedding's date, so the rest needs more memory.
  _ = exec.stop(restarted, :kill, 10s)
  roomy = start("band")
  kept = closures.filter(((number, _)) => number % 2 == 0)
  check_closed(kept)

  reopen(kept)
  check_each(
    "band",
    closures,
    ((number, name)) => "BOOK {name} {last_day(number)}",
    ((number, _)) => "BOOKED {last_day(number)}",
  )
  stop_all([roomy])
}
