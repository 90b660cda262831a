// Generated runs of moves and failures, one after another and overlapping.
import server/scenarios { heal_network, host, partition, power_loss, start, wait }
import /src/terms { Vendor }
import ./support/asking { ask, ask_coordinator, calendars, ending, outcome_of }
import ./support/samples { Day, june, moved, thrice }
import ./support/servers { with_everyone }

with scenarios

type Couple = lee | kim

type Event =
  | change_date(Couple, Day)
  | reserve(Couple, Day)
  | cancel(Couple)
  | vendor_loses_power(Vendor)
  | coordinator_loses_power
  | cut_off(Vendor)
  | reconnect
  | pause(is_past_deadline: Bool)

type Events = List<Event> where it.size <= 12

// Returns the date that the venue has the wedding on, or the word "none".
fn booked_date(couple: Couple) -> Text {
  shown = ask(:venue, "SHOW {couple.name}")
  if shown.words().list() is ["BOOKED", date, ..] { date } else { "none" }
}

// Returns how many moves were begun. A MOVE or a CANCEL gives the date that the venue shows, or a
// wrong one if it shows none.
fn play(events: [Event]) -> Int {
  var move_count = 0
  for event in events {
    match event {
      :change_date(couple, wanted) => {
        from = booked_date(couple).replace("none", june(12))
        if from == june(wanted) { continue }
        _ = ask_coordinator("MOVE m{move_count} {couple.name} {from} {june(wanted)}")
        move_count += 1
      }
      :reserve(couple, wanted) => {
        _ = ask_coordinator("RESERVE m{move_count} {couple.name} {june(wanted)}")
        move_count += 1
      }
      :cancel(couple) => {
        from = booked_date(couple).replace("none", june(12))
        _ = ask_coordinator("CANCEL m{move_count} {couple.name} {from}")
        move_count += 1
      }
      :vendor_loses_power(vendor) => {
        host(vendor.name).power_loss()
        host(vendor.name).start()
      }
      :coordinator_loses_power => {
        power_loss()
        start([])
      }
      :cut_off(vendor) => partition([host(vendor.name)])
      :reconnect => heal_network()
      :pause(is_past_deadline) => wait(if is_past_deadline { 31s } else { 2s })
    }
  }

  move_count
}

// Whether these moves, each once and in some order, take a wedding from one date to the other. A
// reservation may find it already on its date.
fn lead_from(date: Str, last_date: Str, moves: [(Text, Text)]) -> Bool {
  if moves.is_empty() { return date == last_date }
  for i, (from, to) in moves {
    can_be_next = from == date or (from == "none" and to == date)
    if can_be_next and lead_from(to, last_date, moves[..i] + moves[i + 1..]) { return true }
  }

  false
}

test "after any run of moves and failures, the calendars show just the moves that committed" (
  events: Events,
) {
  set_time_limit(120s)
  with_everyone(() => {
    for vendor in Vendor.all { _ = ask(vendor, "BOOK kim 2027-06-11") }
    move_count = play(events)
    heal_network()
    statuses = List.filled_by(move_count, i => ending("m{i}"))
    expect not statuses.any(status => status.starts_with("still"))

    for (couple, first_day) in [(Couple.lee, 12), (:kim, 11)] {
      date = booked_date(couple)
      expect calendars(couple.name)
        == thrice(if date == "none" { "CANCELLED" } else { "BOOKED {date}" })

      var committed = List<(Text, Text)>()
      for status in statuses {
        if status.words().list() is ["COMMITTED", wedding, from, to] and wedding == couple.name {
          committed.push((from, to))
        }
      }

      expect lead_from(june(first_day), date, committed)
    }

    lee_date = booked_date(:lee)
    expect lee_date == "none" or lee_date != booked_date(:kim)

    // Nothing that's left over stops the next move.
    last = if lee_date == "none" { "RESERVE last lee" } else { "MOVE last lee {lee_date}" }
    expect outcome_of("{last} 2027-06-19").starts_with("COMMITTED")
    expect calendars("lee") == [moved, moved, moved]
  })
}
