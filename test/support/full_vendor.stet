// Fills the memory of a vendor that's holding dates. It still has to commit or release each hold,
// and to confirm the end of a move that it had no room to hear of.
import exec
import system
import time { Date }
import ./bulk { date, random_name }
import ./servers { ask_all, check, check_each, outcomes, restart_with_less_memory, start, stop_all }

const batch_size = 1_000

// Each of the three rounds ends this many holds, which are for each kind of request in turn.
const holds_per_round = 600

type Kind = date_change | reservation | cancellation

fn kind_of(wedding: Int) -> Kind { Kind.all[wedding % 3] }

fn old_date(wedding: Int) -> Date { Date { year: 2030 + wedding, month: 6, day: 12 } }
fn new_date(wedding: Int) -> Date { Date { year: 2030 + wedding, month: 6, day: 19 } }

// The names are short, so that ending a hold frees as little memory as it can.
fn prepare(wedding: Int) -> Text {
  match kind_of(wedding) {
    :date_change => "PREPARE band t{wedding} w{wedding} {old_date(wedding)} {new_date(wedding)}"
    :reservation => "PREPARE_RESERVE band t{wedding} w{wedding} {new_date(wedding)}"
    :cancellation => "PREPARE_CANCEL band t{wedding} w{wedding} {old_date(wedding)}"
  }
}

// A reservation's old date goes to another wedding, so that its own is unknown.
fn book(wedding: Int) -> Text {
  name = if kind_of(wedding) is :reservation { "x{wedding}" } else { "w{wedding}" }
  "BOOK {name} {old_date(wedding)}"
}

fn shown_after(wedding: Int, has_committed: Bool) -> Text {
  match (kind_of(wedding), has_committed) {
    (:cancellation, true) => "CANCELLED"
    (:reservation, false) => "ERR unknown_wedding"
    (_, true) => "BOOKED {new_date(wedding)}"
    (_, false) => "BOOKED {old_date(wedding)}"
  }
}

fn weddings_in(round: Int) -> List<Int> {
  List.filled_by(holds_per_round, i => round * holds_per_round + i)
}

// Sends numbered requests until the band refuses a whole batch.
fn fill(request: fn(Int) -> Text) {
  for batch in 0..1_000 {
    requests = List.filled_by(batch_size, i => request(batch * batch_size + i))
    if ask_all("band", requests).all(reply => reply == "ERR try_again") { return }
  }

  panic("the band never filled up")
}

// Commits the even weddings' moves and aborts the others, with each message sent twice.
fn end_holds(round: Int) {
  weddings = weddings_in(round)
  check_each("band", weddings, it => prepare(it), _ => "YES")
  for _ in 0..2 {
    check_each(
      "band",
      weddings,
      it => if it % 2 == 0 { "COMMIT band t{it}" } else { "ABORT band t{it}" },
      it => if it % 2 == 0 { "COMMITTED" } else { "ABORTED" },
    )
  }

  check_each("band", weddings, it => "SHOW w{it}", it => shown_after(it, it % 2 == 0))
}

// The other vendors refuse these moves, and the band has no room to record an answer to them.
fn end_moves_that_band_never_heard_of() {
  others: List<exec.Child> = [start("venue"), start("caterer"), start("coordinator")]
  moves = List.filled_by(100, i => "m{i}")
  _ = ask_all("coordinator", moves.map(move => "MOVE {move} lee 2027-06-12 2027-06-19"))
  if outcomes(moves).has(true) { panic("a wedding that isn't booked was moved") }
  stop_all(others)
}

pub fn fill_and_restart(memory: system.Setting) {
  band = start("band", memory: "40M")
  for round in 0..3 {
    weddings = weddings_in(round)
    check_each("band", weddings, it => book(it), it => "BOOKED {old_date(it)}")
    check_each("band", weddings, it => prepare(it), _ => "YES")
  }

  fill(number => "BOOK {random_name()} {date(number)}")
  check("band", "PREPARE band overtaken lee 2027-06-12 2027-06-19", "ERR try_again")
  check("band", "ABORT band overtaken", "ABORTED")
  check("band", "PREPARE band overtaken lee 2027-06-12 2027-06-19", "NO aborted")
  end_moves_that_band_never_heard_of()
  end_holds(0)

  // Those ABORTs are saved in a reserve. Using it up mustn't strand the holds that are left.
  fill(_ => "ABORT band {random_name()}")
  end_holds(1)

  // Nor must a restart.
  restarted = restart_with_less_memory(band, "band", memory)
  end_holds(2)
  stop_all([restarted])
}
