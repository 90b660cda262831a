// Moves that meet a crash, a lost message, a closure or each other.
import tasks
import server/scenarios {
  checkpoint, day, heal_network, host, partition, power_loss, set_disk_fault, start, wait,
}
import /src/terms { Vendor }
import ./support/asking { ask, ask_coordinator, calendars, ending, outcome_of, send }
import ./support/samples {
  Kind, close_tour, each_doomed_kind, each_kind, lee_plan, moved, thrice, tour_closed, unmoved,
}
import ./support/servers { with_coordinator, with_everyone }

with scenarios

test "a vendor that agreed and was cut off for a month still learns the outcome" {
  with_everyone(() => {
    will_commit = each(true, false)
    kind = if will_commit { each_kind() } else { each_doomed_kind() }
    if not will_commit { _ = ask(:caterer, "BOOK kim 2027-06-19") }
    host("caterer").kill()
    _ = ask_coordinator(kind.request())
    wait(1s)
    partition([host("band")])
    host("caterer").start()
    wait(20s)

    power_loss()
    start([])
    wait(day * 30, jumps: 20)
    expect ask_coordinator("STATUS m1").ends_with(" awaiting=band")
    outcome = if will_commit { kind.after } else { kind.before }
    expect calendars(kind.wedding()) == [outcome, outcome, kind.agreed]

    heal_network()
    expect ending("m1").starts_with(if will_commit { "COMMITTED" } else { "ABORTED" })
    expect calendars(kind.wedding()) == [outcome, outcome, outcome]
  })
}

test "no vendor carries out a move until the coordinator has saved its decision" {
  with_everyone(() => {
    kind = each_kind()
    host("band").kill()
    _ = ask_coordinator(kind.request())
    wait(1s)
    set_disk_fault(:slow(10s))
    host("band").start()
    wait(5s)
    expect ask_coordinator("STATUS m1") == "PREPARING {kind.plan} awaiting=band"
    expect calendars(kind.wedding()) == thrice(kind.agreed)

    // The decision to commit is lost, and the restart comes too late to make it again.
    power_loss()
    set_disk_fault(:ok)
    wait(1m)
    start([])
    expect ending("m1") == "ABORTED {kind.plan} cause=band:silent"
    expect calendars(kind.wedding()) == thrice(kind.before)
  })
}

// Checks that a move ends, with every calendar showing what the planner is told.
fn expect_all_or_none(kind: Kind, told: [Text]) {
  status = ending("m1")
  if status == "COMMITTED {kind.plan}" {
    expect calendars(kind.wedding()) == thrice(kind.after)
    expect not told.any(line => line.starts_with("ABORT"))
  } else {
    expect status.starts_with("ABORTED")
    expect calendars(kind.wedding()) == thrice(kind.before)
    expect not told.any(line => line.starts_with("COMMIT"))
  }
}

// Runs a move under faults, and returns what the planner was told meanwhile.
fn move_and_watch(kind: Kind) -> List<Text> {
  first = ask_coordinator(kind.request())
  wait(1s)
  [first, ask_coordinator("STATUS m1")]
}

// The planner sends a request again if it wasn't confirmed. One that was must still be known.
fn retry_if_unconfirmed(kind: Kind, first_reply: Str) {
  if not first_reply.contains(kind.plan) { _ = ask_coordinator(kind.request()) }
}

// These run many times, each with a different fault on one of the four machines: a crash, a power
// loss, a bad disk or a lost message, at each step in turn.
test "whatever fails, all carry out a move or none does" {
  set_time_limit(120s)
  with_everyone(() => {
    kind = each_kind()
    told = simulate(() => move_and_watch(kind))
    retry_if_unconfirmed(kind, told[0])
    expect_all_or_none(kind, told)
  })
}

test "whatever fails, none carries out a move if one refuses" {
  set_time_limit(120s)
  with_everyone(() => {
    kind = each_doomed_kind()
    _ = ask(:caterer, "BOOK kim 2027-06-19")
    told = simulate(() => move_and_watch(kind))
    retry_if_unconfirmed(kind, told[0])
    expect_all_or_none(kind, told)
    expect calendars(kind.wedding()) == thrice(kind.before)
  })
}

test "a move goes through if the coordinator loses power at any moment and is soon back" {
  set_time_limit(120s)
  with_everyone(() => {
    kind = each_kind()
    delay = 1ms * each(0..40)
    (reply, _) = tasks.all(
      () => ask_coordinator(kind.request()),
      () => {
        wait(delay)
        power_loss()
      },
    )

    start([])
    retry_if_unconfirmed(kind, reply)
    expect ending("m1") == "COMMITTED {kind.plan}"
    expect calendars(kind.wedding()) == thrice(kind.after)
  })
}

test "of two weddings that want one date at once, at most one gets it, and no hold is left" {
  set_time_limit(120s)
  with_everyone(() => {
    kind = each(Kind.date_change, :reservation)
    for vendor in Vendor.all { _ = ask(vendor, "BOOK kim 2027-06-05") }
    simulate(only: [:slow], () => {
      _ = tasks.all(
        () => send("first planner", kind.request()),
        () => send("kim's planner", "MOVE m2 kim 2027-06-05 2027-06-19"),
      )
      wait(1s)
    })

    expect_all_or_none(kind, [])
    status = ending("m2")
    if status.starts_with("COMMITTED") {
      expect calendars("kim") == [moved, moved, moved]
      expect calendars(kind.wedding()) == thrice(kind.before)
    } else {
      expect status.starts_with("ABORTED")
      expect calendars("kim").all(shown => shown == "BOOKED 2027-06-05")
    }
  })
}

test "when a date change and a cancellation of one wedding race, the calendars follow the winner" {
  set_time_limit(120s)
  with_everyone(() => {
    simulate(only: [:slow], () => {
      _ = tasks.all(
        () => send("mover", "MOVE m1 {lee_plan}"),
        () => send("canceller", "CANCEL c1 lee 2027-06-12"),
      )
      wait(1s)
    })

    (change, cancellation) = (ending("m1"), ending("c1"))
    if change.starts_with("COMMITTED") {
      expect cancellation.starts_with("ABORTED") and calendars("lee") == thrice(moved)
    } else if cancellation.starts_with("COMMITTED") {
      expect change.starts_with("ABORTED") and calendars("lee") == thrice("CANCELLED")
    } else {
      expect change.starts_with("ABORTED") and cancellation.starts_with("ABORTED")
      expect calendars("lee") == thrice(unmoved)
    }
  })
}

test "a day that's held can't be closed, so its move still commits" {
  with_everyone(() => {
    kind = each(Kind.date_change, :reservation)
    host("venue").kill()
    _ = ask_coordinator(kind.request())
    wait(1s)
    expect ask(:band, close_tour) == "NO date_held"

    host("venue").start()
    expect ending("m1") == "COMMITTED {kind.plan}"
    expect ask(:band, close_tour) == "NO date_booked"
  })
}

test "when a closure and a move race for a day, just one of them gets it" {
  set_time_limit(120s)
  with_everyone(() => {
    kind = each(Kind.date_change, :reservation)
    delay = 1ms * each(0, 5, 20)
    (_, reply) = simulate(
      only: [:slow],
      () => tasks.all(
        () => send("planner", kind.request()),
        () => {
          wait(delay)
          ask(:band, close_tour)
        },
      ),
    )

    expect_all_or_none(kind, [])
    if reply == tour_closed {
      expect ending("m1") == "ABORTED {kind.plan} cause=band:date_closed"
    } else {
      expect reply == "NO date_held" or reply == "NO date_booked"
      expect ending("m1") == "COMMITTED {kind.plan}"
    }
  })
}

test "a reply that doesn't answer the message counts for nothing" {
  with_coordinator(() => {
    // The band's address leads to a second caterer.
    for (machine, vendor) in [("venue", "venue"), ("caterer", "caterer"), ("band", "caterer")] {
      host(machine).start_service("vendor {vendor} --listen 0.0.0.0:9000 --data data")
    }

    for vendor in Vendor.all { _ = ask(vendor, "BOOK lee 2027-06-12") }
    since = checkpoint()
    _ = ask_coordinator("MOVE m1 {lee_plan}")
    wait(1m)
    expect ask_coordinator("STATUS m1") == "ABORTING {lee_plan} cause=band:silent awaiting=band"
    expect calendars("lee") == [unmoved, unmoved, unmoved]
    expect since.was_logged("wrong_vendor")
  })
}

test "a vendor that wakes to find a PREPARE that's been called off is left with no hold" {
  with_everyone(() => {
    kind = each(Kind.date_change, :reservation)
    _ = ask(:caterer, "BOOK kim 2027-06-19")

    // After the short pause its YES still reaches the coordinator, and after the long one it
    // doesn't.
    host("band").pause(each(2s, 40s))
    _ = ask_coordinator(kind.request())
    expect ending("m1") == "ABORTED {kind.plan} cause=caterer:date_booked"
    expect calendars(kind.wedding()) == thrice(kind.before)
  })
}

test "a reservation or cancellation whose messages were held up doesn't undo a later one" {
  with_everyone(() => {
    (first, second, shown) =
      each(("RESERVE", "CANCEL", "CANCELLED"), ("CANCEL", "RESERVE", unmoved))

    // Every vendor misses the first request, and hears the second before that's tried again.
    partition(Vendor.all.map(vendor => host(vendor.name)))
    _ = ask_coordinator("{first} first lee 2027-06-12")
    wait(1s)
    heal_network()
    expect outcome_of("{second} second lee 2027-06-12").starts_with("COMMITTED")

    status = ending("first")
    expect status.starts_with("ABORTED") and status.ends_with(":already_moving")
    expect calendars("lee") == thrice(shown)
  })
}
