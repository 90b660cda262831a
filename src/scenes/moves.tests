// A move from its request to its outcome, with vendors who agree, refuse or stay silent.
import server/scenarios { heal_network, host, partition, power_loss, start, wait }
import /src/terms { Vendor }
import ./support/asking { ask, ask_coordinator, calendars, ending, send }
import ./support/samples { each_kind, holding, lee_plan, moved, thrice, unmoved }
import ./support/servers { with_coordinator, with_everyone }

with scenarios

// ## The coordinator by itself

test "a move's name starts one move, even after a power failure" {
  with_coordinator(() => {
    preparing = "PREPARING {lee_plan} awaiting=venue,caterer,band"
    expect send("before", "STATUS m1") == "ERR unknown_move"
    expect send("before", "MOVE m1 {lee_plan}") == preparing

    power_loss()
    start([])
    expect send("after", "MOVE m1 lee 2027-06-12 2027-06-26") == "ERR name_in_use"
    expect send("after", "MOVE m1 lee 2027-06-05 2027-06-19") == "ERR name_in_use"
    expect send("after", "MOVE m1 kim 2027-06-12 2027-06-19") == "ERR name_in_use"
    expect send("after", "MOVE m1 {lee_plan}") == preparing
    expect send("after", "STATUS m1") == preparing
    expect send("after", "MOVE m2 lee 2027-06-12 2027-06-12") == "ERR bad_request"
  })
}

test "a move that nobody answers is called off at its deadline, which a repeat doesn't extend" {
  with_coordinator(() => {
    _ = send("planner", "MOVE m1 {lee_plan}")
    wait(28s)
    expect send("planner", "MOVE m1 {lee_plan}").starts_with("PREPARING")
    wait(3s)
    expect send("planner", "STATUS m1")
      == "ABORTING {lee_plan} cause=venue:silent,caterer:silent,band:silent awaiting=venue,caterer,band"
  })
}

// ## The coordinator and its vendors

test "all three vendors move, and can move back" {
  with_everyone(() => {
    _ = ask_coordinator("MOVE m1 {lee_plan}")
    expect ending("m1") == "COMMITTED {lee_plan}"
    expect calendars("lee") == [moved, moved, moved]

    _ = ask_coordinator("MOVE m2 lee 2027-06-19 2027-06-12")
    expect ending("m2") == "COMMITTED lee 2027-06-19 2027-06-12"
    expect ask_coordinator("MOVE m1 {lee_plan}") == "COMMITTED {lee_plan}"
    wait(5s)
    expect calendars("lee") == [unmoved, unmoved, unmoved]
  })
}

test "if one vendor refuses, none moves and the others release the date" {
  with_everyone(() => {
    busy = each(Vendor.all)
    _ = ask(busy, "BOOK kim 2027-06-19")
    _ = ask_coordinator("MOVE m1 {lee_plan}")
    expect ending("m1") == "ABORTED {lee_plan} cause={busy.name}:date_booked"
    expect calendars("lee") == [unmoved, unmoved, unmoved]
    for vendor in Vendor.all {
      expect ask(vendor, "BOOK kim 2027-06-19") == "BOOKED 2027-06-19"
    }
  })
}

test "a vendor that's back before the deadline doesn't stop the move" {
  with_everyone(() => {
    host("band").kill()
    _ = ask_coordinator("MOVE m1 {lee_plan}")
    wait(20s)
    expect ask_coordinator("STATUS m1") == "PREPARING {lee_plan} awaiting=band"
    expect ask(:venue, "SHOW lee") == holding

    host("band").start()
    expect ending("m1") == "COMMITTED {lee_plan}"
  })
}

test "a vendor that's cut off for up to 24 seconds doesn't stop the move" {
  with_everyone(() => {
    partition([host("band")])
    _ = ask_coordinator("MOVE m1 {lee_plan}")
    wait(1s * each(1, 6, 12, 17, 24))
    heal_network()
    expect ending("m1") == "COMMITTED {lee_plan}"
  })
}

test "a silent vendor aborts the move, and the others don't wait for it to release their holds" {
  with_everyone(() => {
    kind = each_kind()
    partition([host("band")])
    _ = ask_coordinator(kind.request())
    wait(31s)
    expect ask_coordinator("STATUS m1") == "ABORTING {kind.plan} cause=band:silent awaiting=band"
    expect calendars(kind.wedding()) == thrice(kind.before)

    heal_network()
    expect ending("m1") == "ABORTED {kind.plan} cause=band:silent"
    expect calendars(kind.wedding()) == thrice(kind.before)
  })
}

test "a lone vendor that agreed is released at the deadline, even across a restart" {
  with_everyone(() => {
    kind = each_kind()
    lone = each(Vendor.all)
    partition(Vendor.all.filter(vendor => vendor != lone).map(vendor => host(vendor.name)))
    _ = ask_coordinator(kind.request())
    wait(10s)
    power_loss()
    start([])
    expect ask(lone, kind.show()) == kind.agreed

    wait(21s)
    expect ask(lone, kind.show()) == kind.before
  })
}
