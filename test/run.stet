// Runs four real servers, and kills the coordinator again and again while a thousand weddings, all
// with the longest names, compete for new dates. Then it checks every calendar.
import exec
import time { Date }
import ./support/servers { ask_all, outcomes, start, stop_all, vendors }

const wedding_count = 1_000
const moves_between_kills = 100

fn name(wedding: Int) -> Text { wedding.zero_pad(64) }

fn date(offset: Int) -> Date {
  Date { year: 2030, month: 1, day: 1 }.plus_days(offset) else panic("the date is too far off")
}

fn old_date(wedding: Int) -> Date { date(wedding) }

// Of every four weddings, the last two want the same date.
fn new_date(wedding: Int) -> Date { date(wedding_count + wedding - Int(wedding % 4 == 3)) }

fn for_each_wedding(request: fn(Int) -> Text) -> List<Text> {
  List.filled_by(wedding_count, wedding => request(wedding))
}

fn main() {
  var running = vendors.map(vendor => start(vendor))
  for vendor in vendors {
    _ = ask_all(vendor, for_each_wedding(wedding => "BOOK {name(wedding)} {old_date(wedding)}"))
  }

  moves = for_each_wedding(it => "MOVE {name(it)} {name(it)} {old_date(it)} {new_date(it)}")
  for batch in moves.chunks(moves_between_kills) {
    coordinator = start("coordinator")
    _ = ask_all("coordinator", batch)
    _ = exec.stop(coordinator, :kill, 10s)
  }

  running.push(start("coordinator"))
  has_moved = outcomes(for_each_wedding(wedding => name(wedding)))
  for wedding in 0..wedding_count by 4 {
    if not (has_moved[wedding] and has_moved[wedding + 1]) { panic("a free date was refused") }
    if has_moved[wedding + 2] and has_moved[wedding + 3] { panic("two weddings got one date") }
  }

  expected =
    for_each_wedding(it => "BOOKED {if has_moved[it] { new_date(it) } else { old_date(it) }}")
  for vendor in vendors {
    shown = ask_all(vendor, for_each_wedding(wedding => "SHOW {name(wedding)}"))
    if shown != expected {
      panic("the {vendor}'s calendar isn't what the planner was told")
    }
  }

  stop_all(running)
}
