// Starts four servers on journals that were written by the last build without planners and
// receipts. It was killed with Lee reserved, Kim COMMITTING and Zoe ABORTING, both awaiting the
// band, and Roy PREPARING, with the venue's yes lost. The band had said yes to all of them.
import exec
import ./support/servers {
  ask_all, await_replies, check, check_calendars, outcomes, restore_journals, start, stop_all,
}

const journals = embed "support/data_before_planners/"

fn main() {
  restore_journals(journals)
  var running: List<exec.Child> = [start("venue"), start("caterer"), start("coordinator")]

  // Those yeses came with no receipt, but a calendar that never heard of them still can't confirm.
  misplaced = start("band", folder: "empty")
  await_replies(
    ["STATUS decided", "STATUS refused", "STATUS undecided"],
    status => status.ends_with(" awaiting=band conflict=band"),
  )
  stop_all([misplaced])

  // Roy's outcome depends on whether this machine's clock is past the deadline.
  running.push(start("band"))
  is_roy_booked = outcomes(["undecided", "decided", "refused"])[0]
  check_calendars("roy", if is_roy_booked { "BOOKED 2027-08-07" } else { "ERR unknown_wedding" })
  check_calendars("kim", "BOOKED 2027-07-10")
  check_calendars("zoe", "ERR unknown_wedding")

  // Lee is nobody's until the next commit, and Kim has just had one.
  check("band", "PREPARE_CANCEL band t1 kim 2027-07-10 planner=rival", "NO other_planner")
  check("band", "PREPARE_CANCEL band t2 lee 2027-06-12", "YES")
  check("band", "ABORT band t2", "ABORTED")
  _ = ask_all("coordinator", ["RESERVE again lee 2027-06-12"])
  _ = outcomes(["again"])
  check("band", "PREPARE_CANCEL band t3 lee 2027-06-12", "NO other_planner")
  stop_all(running)
}
