// Runs four real servers, and kills the coordinator again and again while a thousand weddings, all
// with the longest names, compete for new dates, are cancelled, and compete to be booked again. It
// checks every calendar after each round.
import exec
import time { Date }
import ./support/bulk { date }
import ./support/servers { ask_all, check_each, outcomes, start, stop_all, vendors }

const wedding_count = 1_000
const moves_between_kills = 100

fn name(wedding: Int) -> Text { wedding.zero_pad(64) }

fn old_date(wedding: Int) -> Date { date(wedding) }

// Of every four weddings, the last two want the same date.
fn new_date(wedding: Int) -> Date { date(wedding_count + wedding - Int(wedding % 4 == 3)) }

fn for_each_wedding(request: fn(Int) -> Text) -> List<Text> {
  List.filled_by(wedding_count, wedding => request(wedding))
}

// Returns whether each request committed. Their names are 64 digits, from `first_name` up.
fn send_between_kills(verb: Str, first_name: Int, dates: fn(Int) -> Text) -> List<Bool> {
  requests = for_each_wedding(it => "{verb} {name(first_name + it)} {name(it)} {dates(it)}")
  for batch in requests.chunks(moves_between_kills) {
    doomed = start("coordinator")
    _ = ask_all("coordinator", batch)
    _ = exec.stop(doomed, :kill, 10s)
  }

  coordinator = start("coordinator")
  has_committed = outcomes(for_each_wedding(it => name(first_name + it)))
  stop_all([coordinator])
  has_committed
}

fn check_winners(has_new_date: [Bool]) {
  for wedding in 0..wedding_count by 4 {
    if not (has_new_date[wedding] and has_new_date[wedding + 1]) {
      panic("a free date was refused")
    }

    if has_new_date[wedding + 2] and has_new_date[wedding + 3] {
      panic("two weddings got one date")
    }
  }
}

fn check_all_weddings(expected: fn(Int) -> Text) {
  weddings = List.filled_by(wedding_count, it => it)
  for vendor in vendors {
    check_each(vendor, weddings, it => "SHOW {name(it)}", expected)
  }
}

fn main() {
  running = vendors.map(vendor => start(vendor))
  for vendor in vendors {
    _ = ask_all(vendor, for_each_wedding(wedding => "BOOK {name(wedding)} {old_date(wedding)}"))
  }

  has_moved = send_between_kills("MOVE", 0, it => "{old_date(it)} {new_date(it)}")
  check_winners(has_moved)
  dates = for_each_wedding(it => "{if has_moved[it] { new_date(it) } else { old_date(it) }}")
  check_all_weddings(it => "BOOKED {dates[it]}")

  if send_between_kills("CANCEL", wedding_count, it => dates[it]).has(false) {
    panic("a booked wedding wasn't cancelled")
  }

  check_all_weddings(_ => "CANCELLED")

  is_booked = send_between_kills("RESERVE", 2 * wedding_count, it => "{new_date(it)}")
  check_winners(is_booked)
  check_all_weddings(it => if is_booked[it] { "BOOKED {new_date(it)}" } else { "CANCELLED" })
  stop_all(running)
}
