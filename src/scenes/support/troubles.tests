// Troubles that take several steps to bring about, and that both the season and a test of their own
// go through. Each needs `with_links`.
import server/scenarios { main_host, start, wait }
import /test/support/bulk
import ./asking {
  ask, ask_coordinator, ask_coordinator_all, calendars, ending, outcome_of, status_becomes,
}
import ./links { Fate, Links }
import ./samples { thrice, unknown }
import ./servers { start_band_on }

// ## Restored and lost folders

// Restores a copy of the coordinator's folder from before this move's commit, which only the venue
// and the caterer have carried out.
fn split_by_a_restore(name: Str, plan: Str) {
  Links.treat(:band, "", :hold_back)
  _ = ask_coordinator("MOVE {name} {plan}")
  expect status_becomes(name, "PREPARING {plan} awaiting=band")
  backup = main_host().edit_disk(disk => copy disk.files)

  Links.treat(:band, "PREPARE", :pass)
  expect status_becomes(name, "COMMITTING {plan} awaiting=band")
  main_host().kill()
  Links.treat(:band, "", :hang_up)
  wait(30s)

  Links.treat(:band, "", :pass)
  main_host().edit_disk(disk => { disk.files = backup })
  start([])
}

pub fn split_and_mend(name: Str, wedding: Str, from: Str, to: Str) {
  plan = "{wedding} {from} {to}"
  split_by_a_restore(name, plan)
  expect status_becomes(
    name,
    "ABORTING {plan} cause=band:silent awaiting=venue,caterer conflict=venue,caterer",
  )
  expect calendars(wedding) == ["BOOKED {to}", "BOOKED {to}", "BOOKED {from}"]

  // README.md gives these steps for a split wedding.
  expect outcome_of("CANCEL mend-1 {wedding} {to}") == "COMMITTED {wedding} {to} none"
  expect outcome_of("RESERVE mend-2 {wedding} {to}") == "COMMITTED {wedding} none {to}"
  expect calendars(wedding) == thrice("BOOKED {to}")
}

// The venue has to have the date booked for another wedding, so that it refuses the reservation.
pub fn abort_while_the_band_is_on_an_empty_folder(name: Str, wedding: Str, date: Str) {
  plan = "{wedding} none {date}"
  Links.treat(:venue, "", :hold_back)
  _ = ask_coordinator("RESERVE {name} {wedding} {date}")
  expect status_becomes(name, "PREPARING {plan} awaiting=venue")

  start_band_on("empty")
  Links.treat(:venue, "", :pass)
  stuck = "ABORTING {plan} cause=venue:date_booked awaiting=band conflict=band"
  expect status_becomes(name, stuck)
  wait(1m)
  expect ask_coordinator("STATUS {name}") == stuck

  start_band_on("data")
  expect ending(name) == "ABORTED {plan} cause=venue:date_booked"
  expect ask(:band, "SHOW {wedding}") == unknown
}

// ## A crowd of stuck moves

fn crowd_plan(number: Int) -> Text { "w{number} none {bulk.date(number)}" }

// Reserves or cancels that many weddings, one after another.
pub fn ask_for_crowd(verb: Str, size: Int) {
  _ = ask_coordinator_all(
    List.filled_by(size, i => "{verb} w{i} {crowd_plan(i).replace(" none", "")}")
  )
}

fn crowd_becomes(size: Int, stage: Str, rest: Str) -> Bool {
  expected = List.filled_by(size, i => "{stage} {crowd_plan(i)}{rest}")
  for _ in 0..6 {
    wait(5s)
    if ask_coordinator_all(List.filled_by(size, i => "STATUS w{i}")) == expected { return true }
  }

  false
}

pub fn expect_prompt_reservation(name: Str, wedding: Str, date: Str) {
  _ = ask_coordinator("RESERVE {name} {wedding} {date}")
  wait(4s)
  expect ask_coordinator("STATUS {name}") == "COMMITTED {wedding} none {date}"
}

// Runs `meanwhile` with the band on an empty folder, where it rejects this many commits. They end
// once it's back on its own.
pub fn behind_stuck_commits(size: Int, loss: Fate, meanwhile: fn()) {
  Links.treat(:band, "COMMIT", loss)
  ask_for_crowd("RESERVE", size)
  expect crowd_becomes(size, "COMMITTING", " awaiting=band")

  start_band_on("another-empty")
  Links.treat(:band, "", :pass)
  expect crowd_becomes(size, "COMMITTING", " awaiting=band conflict=band")
  meanwhile()

  start_band_on("data")
  expect crowd_becomes(size, "COMMITTED", "")
}
