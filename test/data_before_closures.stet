// Starts four servers on journals that were written by the last build without CLOSE and REOPEN. It
// was killed with Lee cancelled, and Kim's reservation COMMITTING and awaiting the band.
import ./support/servers {
  ask_all, check, check_calendars, outcomes, restore_journals, start, stop_all, vendors,
}

const journals = embed "support/data_before_closures/"

fn main() {
  restore_journals(journals)
  var running = vendors.map(vendor => start(vendor))
  check_calendars("lee", "CANCELLED")
  check("band", "CLOSE tour 2027-07-01 2027-07-31", "NO date_held")
  check("venue", "CLOSE works 2027-07-01 2027-07-31", "NO date_booked")
  check("band", "CLOSE tour 2027-06-01 2027-06-30", "CLOSED 2027-06-01 2027-06-30")

  running.push(start("coordinator"))
  _ = ask_all("coordinator", ["RESERVE again lee 2027-06-12"])
  _ = outcomes(["decided", "again"])
  check_calendars("kim", "BOOKED 2027-07-10")
  check("coordinator", "STATUS again", "ABORTED lee none 2027-06-12 cause=band:date_closed")
  check("coordinator", "STATUS mistake", "ABORTED roy 2027-06-12 none cause=not_booked")
  check(
    "coordinator",
    "STATUS refused",
    "ABORTED lee 2027-06-12 2027-06-19 cause=caterer:cancelled",
  )
  stop_all(running)
}
