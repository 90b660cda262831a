// A vendor's server. It replies to a change only once that's on disk.
import net
import time { Date }
import server/rules
import server/saved_state
import ../lines
import ../terms { WeddingName }
import ./calendar { database }

pub fn run(address: net.Address, folder: Path) {
  with saved_state.Store = database.open_in(folder) {
    database.upkeep().run(() => lines.serve(address, words => respond(words)))
  }
}

fn respond(words: [Str]) -> Text? {
  match words {
    ["BOOK", wedding, date] => book(try WeddingName.of(wedding), try Date.parse(date))
    ["SHOW", wedding] => show(try WeddingName.of(wedding))
    else => none
  }
}

fn book(wedding: WeddingName, date: Date) -> Text {
  refusal = database.change(rules.no_caller(), (state, _) => state.book(wedding, date))
  if refusal is some(reason) { "NO {reason.name}" } else { "BOOKED {date}" }
}

fn show(wedding: WeddingName) -> Text {
  booking = database.state().booking(wedding) else return "ERR unknown_wedding"
  "BOOKED {booking.date}"
}
