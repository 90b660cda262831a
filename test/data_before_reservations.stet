// Starts four servers on journals that were written by the last build without RESERVE and CANCEL.
// It was killed with two moves over, one COMMITTING and one PREPARING, both awaiting the venue.
import ./support/servers {
  ask_all, check, check_calendars, outcomes, restore_journals, start, stop_all, vendors,
}

const journals = embed "support/data_before_reservations/"

fn main() {
  restore_journals(journals)
  var running = vendors.map(vendor => start(vendor))
  check("venue", "SHOW kim", "BOOKED 2027-07-03 HOLDING 2027-07-10")
  check("band", "SHOW roy", "BOOKED 2027-08-07 HOLDING 2027-08-14")

  // The undecided move's outcome depends on whether this machine's clock is past its deadline.
  running.push(start("coordinator"))
  has_moved = outcomes(["undecided", "decided"])[0]
  check_calendars("roy", if has_moved { "BOOKED 2027-08-14" } else { "BOOKED 2027-08-07" })
  check_calendars("kim", "BOOKED 2027-07-10")
  check("coordinator", "STATUS decided", "COMMITTED kim 2027-07-03 2027-07-10")
  check("coordinator", "STATUS done", "COMMITTED lee 2027-06-12 2027-06-19")
  check("coordinator", "STATUS refused", "ABORTED ana 2027-09-04 2027-09-11 cause=band:date_booked")

  // An old booking can be cancelled, and an old half booking completed.
  _ = ask_all("coordinator", ["CANCEL c1 lee 2027-06-19", "RESERVE r1 gig 2027-09-11"])
  _ = outcomes(["c1", "r1"])
  check_calendars("lee", "CANCELLED")
  check_calendars("gig", "BOOKED 2027-09-11")
  stop_all(running)
}
