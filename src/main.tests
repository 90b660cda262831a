// These tests run the real main on a simulated network, disk and clock.
import runtime
import tasks
import server/scenarios {
  HostProcess, checkpoint, day, heal_network, host, main_host, partition, power_loss,
  set_disk_fault, start, start_command, wait, write_bytes,
}
import ./scenes/support/asking {
  ask, ask_at, ask_coordinator, book_lee, calendars, ending, logged_messages, logged_word,
  outcome_of, send, status_becomes, ticket_of,
}
import ./scenes/support/links { Fate, Links }
import ./scenes/support/samples {
  Day, Kind, close_tour, each_doomed_kind, each_kind, holding, june, lee_plan, moved, thrice,
  tour_closed, unknown, unmoved,
}
import ./scenes/support/servers {
  second_coordinator, start_band_on, start_second_planner, vendor_addresses, with_band,
  with_coordinator, with_empty_calendars, with_empty_machine, with_everyone, with_links,
}
import ./scenes/support/troubles {
  abort_while_the_band_is_on_an_empty_folder, ask_for_crowd, behind_stuck_commits,
  expect_prompt_reservation, split_and_mend,
}

with scenarios
with Links = links.no_faults()

// Only this file can see `main`.
pub fn run_main(arguments: [Str], autostart: Bool = true, scene: fn()) {
  scenarios.run(main, autostart: autostart, settings: arguments, scene)
}

// ## A vendor by itself

test "a wedding has one date, a date has one wedding, and both survive a power failure" {
  with_band(() => {
    expect send("before", "SHOW lee") == "ERR unknown_wedding"
    expect send("before", "BOOK lee 2027-06-12") == "BOOKED 2027-06-12"

    power_loss()
    start([])
    expect send("after", "BOOK lee 2027-06-12") == "BOOKED 2027-06-12"
    expect send("after", "BOOK lee 2027-06-13") == "NO booked_on_other_date"
    expect send("after", "BOOK kim 2027-06-12") == "NO date_booked"
    expect send("after", "SHOW lee") == "BOOKED 2027-06-12"
    expect send("after", "SHOW kim") == "ERR unknown_wedding"
  })
}

test "when two weddings ask for one date at once, one gets it" {
  with_band(() => {
    replies = simulate(only: [], () => {
      tasks.map(["lee", "kim"], wedding => send(wedding, "BOOK {wedding} 2027-06-12"))
    })

    expect replies.sorted() == ["BOOKED 2027-06-12", "NO date_booked"]
  })
}

test "a booking that can't be saved isn't confirmed" {
  with_band(() => {
    set_disk_fault(:full)
    expect send("client", "BOOK lee 2027-06-12") == "ERR try_again"
    expect send("client", "SHOW lee") == "ERR unknown_wedding"

    set_disk_fault(:ok)
    expect send("client", "BOOK lee 2027-06-12") == "BOOKED 2027-06-12"
  })
}

test "a line that isn't a request closes the connection, and the lines after it aren't run" {
  with_band(() => {
    too_long = "a".repeat(2_000)
    for line in ["", "HELLO", "BOOK lee", "BOOK Lee 2027-06-12", "BOOK lee 2027-02-29", too_long] {
      reply = write_bytes("stranger {line.size}", "{line}\nBOOK lee 2027-06-12\n", 1s)
      expect reply.bytes() == "ERR bad_request\n"
      expect reply.is_closed()
    }

    expect send("client", "SHOW lee") == "ERR unknown_wedding"
  })
}

test "a hold outlasts a power failure and a year of silence" {
  with_band(() => {
    _ = send("before", "BOOK lee 2027-06-12")
    expect send("before", "PREPARE band t1 lee 2027-06-12 2027-06-19") == "YES"

    power_loss()
    start([])
    wait(day * 365, jumps: 10)
    expect send("after", "SHOW lee") == "BOOKED 2027-06-12 HOLDING 2027-06-19"
    expect send("after", "BOOK kim 2027-06-19") == "NO date_held"
    expect send("after", "COMMIT band t1") == "COMMITTED"
    expect send("after", "SHOW lee") == "BOOKED 2027-06-19"
  })
}

test "a reservation's hold outlasts a power failure, whether or not the wedding is booked there" {
  with_band(() => {
    (is_booked, shown) = each((false, "HOLDING 2027-06-12"), (true, "{unmoved} HOLDING 2027-06-12"))
    if is_booked { _ = send("before", "BOOK lee 2027-06-12") }
    expect send("before", "PREPARE_RESERVE band t1 lee 2027-06-12") == "YES"

    power_loss()
    start([])
    wait(day * 365, jumps: 10)
    expect send("after", "SHOW lee") == shown
    expect send("after", "COMMIT band t1") == "COMMITTED"
    expect send("after", "SHOW lee") == unmoved
  })
}

test "a cancellation outlasts a power failure, both before and after its commit" {
  with_band(() => {
    (is_booked, answer, shown) =
      each((true, "YES", "{unmoved} CANCELLING"), (false, "YES not_booked", "CANCELLING"))

    if is_booked { _ = send("before", "BOOK lee 2027-06-12") }
    expect send("before", "PREPARE_CANCEL band t1 lee 2027-06-12") == answer

    power_loss()
    start([])
    wait(day * 365, jumps: 10)
    expect send("during", "SHOW lee") == shown
    expect send("during", "COMMIT band t1") == "COMMITTED"

    power_loss()
    start([])
    expect send("after", "PREPARE_CANCEL band t1 lee 2027-06-12") == answer
    expect send("after", "BOOK lee 2027-06-12") == "NO cancelled"
    expect send("after", "SHOW lee") == "CANCELLED"
  })
}

test "an outcome that can't be saved isn't confirmed, and can be sent again" {
  with_band(() => {
    kind = each_kind()
    (request, reply, shown) = each(
      ("COMMIT band t1", "COMMITTED", kind.after),
      ("ABORT band t1", "ABORTED", kind.before),
      ("ABORT band unheard-of", "ABORTED", kind.agreed),
    )

    _ = send("before", "BOOK lee 2027-06-12")
    expect send("before", kind.prepare("t1")) == "YES"

    set_disk_fault(:full)
    expect send("before", request) == "ERR try_again"
    expect send("before", kind.show()) == kind.agreed

    set_disk_fault(:ok)
    expect send("before", request) == reply
    power_loss()
    start([])
    expect send("after", kind.show()) == shown
  })
}

test "a vendor doesn't answer for another" {
  with_band(() => {
    kind = each_kind()
    _ = send("client", "BOOK lee 2027-06-12")
    expect send("client", kind.prepare("t1").replace("band", "venue")) == "ERR wrong_vendor"
    expect send("client", kind.show()) == kind.before
  })
}

test "whatever fails, a vendor that said yes has the hold" {
  with_band(() => {
    kind = each_kind()
    _ = send("setup", "BOOK lee 2027-06-12")

    // A repeat mustn't be answered ahead of the first message's save.
    replies = simulate(() => {
      tasks.map_index(2, i => send("client {i}", kind.prepare("t1")))
    })

    power_loss()
    start([])
    shown = send("reader", kind.show())
    expect shown == kind.agreed or (shown == kind.before and not replies.has("YES"))
  })
}

test "a closure outlasts a power failure, and so does its reopening" {
  with_band(() => {
    expect send("before", close_tour) == tour_closed

    power_loss()
    start([])
    expect send("during", "BOOK kim 2027-06-26") == "NO date_closed"
    expect send("during", "PREPARE_RESERVE band t1 kim 2027-06-19") == "NO date_closed"
    expect send("during", "CLOSE tour 2027-06-19 2027-06-27") == "ERR name_in_use"
    expect send("during", close_tour) == tour_closed
    expect send("during", "REOPEN tour") == "REOPENED"

    power_loss()
    start([])
    expect send("after", close_tour) == "NO reopened"
    expect send("after", "BOOK kim 2027-06-26") == "BOOKED 2027-06-26"
    expect send("after", "REOPEN tour") == "REOPENED"
    expect send("after", "REOPEN kim") == "ERR unknown_closure"
  })
}

test "a closure or a reopening that can't be saved isn't confirmed" {
  with_band(() => {
    set_disk_fault(:full)
    expect send("client", close_tour) == "ERR try_again"
    set_disk_fault(:ok)
    expect send("client", "REOPEN tour") == "ERR unknown_closure"
    expect send("client", close_tour) == tour_closed

    set_disk_fault(:full)
    expect send("client", "REOPEN tour") == "ERR try_again"
    set_disk_fault(:ok)
    expect send("client", "BOOK kim 2027-06-19") == "NO date_closed"
  })
}

test "whatever fails, a closure that was confirmed is there, and none is there in part" {
  with_band(() => {
    replies = simulate(() => tasks.map_index(2, i => send("client {i}", close_tour)))

    power_loss()
    start([])
    bookings = [send("reader", "BOOK kim 2027-06-19"), send("reader", "BOOK roy 2027-06-26")]
    expect bookings == ["NO date_closed", "NO date_closed"]
      or (bookings == ["BOOKED 2027-06-19", "BOOKED 2027-06-26"] and not replies.has(tour_closed))
  })
}

test "whatever fails, a reopening that was confirmed stands, and leaves another closure alone" {
  with_band(() => {
    _ = send("setup", close_tour)
    _ = send("setup", "CLOSE studio 2027-06-26 2027-06-30")
    replies = simulate(() => tasks.map_index(2, i => send("client {i}", "REOPEN tour")))

    power_loss()
    start([])
    expect send("reader", "BOOK roy 2027-06-26") == "NO date_closed"
    booking = send("reader", "BOOK kim 2027-06-19")
    expect booking == "BOOKED 2027-06-19"
      or (booking == "NO date_closed" and not replies.has("REOPENED"))
  })
}

test "when a day is closed and booked at once, just one of them succeeds" {
  with_band(() => {
    requests = [close_tour, "BOOK kim 2027-06-26"]
    replies = simulate(only: [], () => tasks.map(requests, request => send(request, request)))
    expect replies == [tour_closed, "NO date_closed"]
      or replies == ["NO date_booked", "BOOKED 2027-06-26"]
  })
}

// ## Data folders

const coordinator_role = "coordinator {vendor_addresses}"

// Every role is started on the same folder.
fn start_as(role: Str) -> HostProcess {
  server = start_command("{role} --listen 127.0.0.1:8090 --data data")
  wait(1s)
  server
}

test "a vendor refuses another's folder, even an unused one, and leaves it as it was" {
  with_empty_machine(() => {
    is_used = each(true, false)
    _ = start_as("vendor venue")
    if is_used {
      expect send("before", "BOOK lee 2027-06-12") == "BOOKED 2027-06-12"
    }

    main_host().power_loss()

    band = start_as("vendor band")
    expect band.exit_code() == 2
    expect band.stderr().contains("it has the venue's calendar, not the band's")
    expect band.stdout() == ""

    _ = start_as("vendor venue")
    expect send("after", "SHOW lee")
      == if is_used { "BOOKED 2027-06-12" } else { "ERR unknown_wedding" }
  })
}

test "the coordinator refuses a vendor's folder, and a vendor refuses the coordinator's" {
  with_empty_machine(() => {
    (first, second, request, check) = each(
      ("vendor band", coordinator_role, "BOOK lee 2027-06-12", "SHOW lee"),
      (coordinator_role, "vendor band", "MOVE m1 {lee_plan}", "STATUS m1"),
    )

    _ = start_as(first)
    reply = send("before", request)
    main_host().power_loss()

    intruder = start_as(second)
    expect intruder.exit_code() == 2
    expect intruder.stdout() == ""

    _ = start_as(first)
    expect send("after", check) == reply
  })
}

test "a vendor can't take the folder of a coordinator that has had no move yet" {
  with_empty_machine(() => {
    _ = start_as(coordinator_role)
    main_host().power_loss()
    expect start_as("vendor band").exit_code() == 2

    _ = start_as(coordinator_role)
    expect send("planner", "STATUS m1") == "ERR unknown_move"
  })
}

test "from its first start, a folder opens for that server and for no other" {
  with_empty_machine(() => {
    roles = Vendor.all.map(vendor => "vendor {vendor.name}") + [coordinator_role]
    (first, second) = (each(roles), each(roles))
    _ = start_as(first)
    for role in [second, first] {
      main_host().power_loss()
      server = start_as(role)
      expect server.stdout().starts_with("listening") == (role == first)
      expect server.exit_code() == if role == first { none } else { some(2) }
    }
  })
}

test "a server takes its folder even when memory is short" {
  with_empty_machine(() => {
    runtime.simulate_memory_shortage(true)
    expect start_as(each("vendor band", coordinator_role)).stdout().starts_with("listening")
  })
}

// ## The coordinator

test "a move's name starts one move, even after a power failure" {
  with_coordinator(() => {
    preparing = "PREPARING {lee_plan} awaiting=venue,caterer,band"
    expect send("before", "STATUS m1") == "ERR unknown_move"
    expect send("before", "MOVE m1 {lee_plan}") == preparing

    power_loss()
    start([])
    expect send("after", "MOVE m1 lee 2027-06-12 2027-06-26") == "ERR name_in_use"
    expect send("after", "MOVE m1 lee 2027-06-05 2027-06-19") == "ERR name_in_use"
    expect send("after", "MOVE m1 kim 2027-06-12 2027-06-19") == "ERR name_in_use"
    expect send("after", "MOVE m1 {lee_plan}") == preparing
    expect send("after", "STATUS m1") == preparing
    expect send("after", "MOVE m2 lee 2027-06-12 2027-06-12") == "ERR bad_request"
  })
}

test "a move that nobody answers is called off at its deadline, which a repeat doesn't extend" {
  with_coordinator(() => {
    _ = send("planner", "MOVE m1 {lee_plan}")
    wait(28s)
    expect send("planner", "MOVE m1 {lee_plan}").starts_with("PREPARING")
    wait(3s)
    expect send("planner", "STATUS m1")
      == "ABORTING {lee_plan} cause=venue:silent,caterer:silent,band:silent awaiting=venue,caterer,band"
  })
}

// ## The coordinator and its vendors

test "all three vendors move, and can move back" {
  with_everyone(() => {
    _ = ask_coordinator("MOVE m1 {lee_plan}")
    expect ending("m1") == "COMMITTED {lee_plan}"
    expect calendars("lee") == [moved, moved, moved]

    _ = ask_coordinator("MOVE m2 lee 2027-06-19 2027-06-12")
    expect ending("m2") == "COMMITTED lee 2027-06-19 2027-06-12"
    expect ask_coordinator("MOVE m1 {lee_plan}") == "COMMITTED {lee_plan}"
    wait(5s)
    expect calendars("lee") == [unmoved, unmoved, unmoved]
  })
}

test "if one vendor refuses, none moves and the others release the date" {
  with_everyone(() => {
    busy = each(Vendor.all)
    _ = ask(busy, "BOOK kim 2027-06-19")
    _ = ask_coordinator("MOVE m1 {lee_plan}")
    expect ending("m1") == "ABORTED {lee_plan} cause={busy.name}:date_booked"
    expect calendars("lee") == [unmoved, unmoved, unmoved]
    for vendor in Vendor.all {
      expect ask(vendor, "BOOK kim 2027-06-19") == "BOOKED 2027-06-19"
    }
  })
}

test "a vendor that's back before the deadline doesn't stop the move" {
  with_everyone(() => {
    host("band").kill()
    _ = ask_coordinator("MOVE m1 {lee_plan}")
    wait(20s)
    expect ask_coordinator("STATUS m1") == "PREPARING {lee_plan} awaiting=band"
    expect ask(:venue, "SHOW lee") == holding

    host("band").start()
    expect ending("m1") == "COMMITTED {lee_plan}"
  })
}

test "a vendor that's cut off for up to 24 seconds doesn't stop the move" {
  with_everyone(() => {
    partition([host("band")])
    _ = ask_coordinator("MOVE m1 {lee_plan}")
    wait(1s * each(1, 6, 12, 17, 24))
    heal_network()
    expect ending("m1") == "COMMITTED {lee_plan}"
  })
}

test "a silent vendor aborts the move, and the others don't wait for it to release their holds" {
  with_everyone(() => {
    kind = each_kind()
    partition([host("band")])
    _ = ask_coordinator(kind.request())
    wait(31s)
    expect ask_coordinator("STATUS m1") == "ABORTING {kind.plan} cause=band:silent awaiting=band"
    expect calendars(kind.wedding()) == thrice(kind.before)

    heal_network()
    expect ending("m1") == "ABORTED {kind.plan} cause=band:silent"
    expect calendars(kind.wedding()) == thrice(kind.before)
  })
}

test "a lone vendor that agreed is released at the deadline, even across a restart" {
  with_everyone(() => {
    kind = each_kind()
    lone = each(Vendor.all)
    partition(Vendor.all.filter(vendor => vendor != lone).map(vendor => host(vendor.name)))
    _ = ask_coordinator(kind.request())
    wait(10s)
    power_loss()
    start([])
    expect ask(lone, kind.show()) == kind.agreed

    wait(21s)
    expect ask(lone, kind.show()) == kind.before
  })
}

// ## Reserving and cancelling

test "a reservation books a wedding with all three, and completes a half booking" {
  with_everyone(() => {
    for vendor in Vendor.all.first_items(each(0..=3)) { _ = ask(vendor, "BOOK kim 2027-07-03") }
    expect outcome_of("RESERVE r1 kim 2027-07-03") == "COMMITTED kim none 2027-07-03"
    expect calendars("kim") == thrice("BOOKED 2027-07-03")
    expect ask_coordinator("RESERVE r1 kim 2027-07-03") == "COMMITTED kim none 2027-07-03"
    expect ask_coordinator("MOVE r1 kim 2027-06-26 2027-07-03") == "ERR name_in_use"
  })
}

test "a reservation that one vendor refuses leaves the other two as they were" {
  with_everyone(() => {
    _ = ask(:venue, "BOOK kim 2027-07-03")
    _ = ask(:band, "BOOK gig 2027-07-03")
    expect outcome_of("RESERVE r1 kim 2027-07-03")
      == "ABORTED kim none 2027-07-03 cause=band:date_booked"
    expect calendars("kim") == ["BOOKED 2027-07-03", unknown, unknown]
    expect ask(:caterer, "BOOK roy 2027-07-03") == "BOOKED 2027-07-03"
  })
}

test "a cancellation clears a half booking, and frees whichever date each vendor had" {
  with_everyone(() => {
    _ = ask(:venue, "BOOK kim 2027-07-03")
    _ = ask(:caterer, "BOOK kim 2027-07-10")
    date = each("2027-07-03", "2027-07-10")
    expect outcome_of("CANCEL c1 kim {date}") == "COMMITTED kim {date} none"
    expect calendars("kim") == thrice("CANCELLED")
    expect ask(:venue, "BOOK roy 2027-07-03") == "BOOKED 2027-07-03"
    expect ask(:caterer, "BOOK roy 2027-07-10") == "BOOKED 2027-07-10"

    expect outcome_of("CANCEL c2 kim {date}") == "ABORTED kim {date} none cause=not_booked"
    expect calendars("kim") == thrice("CANCELLED")
  })
}

test "a cancelled wedding shows only what's awaited, and is cancelled again if that aborts" {
  with_everyone(() => {
    _ = outcome_of("CANCEL c1 lee 2027-06-12")
    (verb, shown) = each(("RESERVE", "HOLDING 2027-06-12"), ("CANCEL", "CANCELLING"))
    partition([host("band")])
    _ = ask_coordinator("{verb} m1 lee 2027-06-12")
    wait(1s)
    expect calendars("lee") == [shown, shown, "CANCELLED"]
    expect ask(:venue, "BOOK lee 2027-06-12") == "NO already_moving"

    wait(30s)
    heal_network()
    expect ending("m1").ends_with(" cause=band:silent")
    expect calendars("lee") == thrice("CANCELLED")
  })
}

// ## A planner's season
// These are three tickets' cases, which run in order on one set of servers.

fn reserve_and_move() {
  expect outcome_of("RESERVE r1 lee 2027-06-12") == "COMMITTED lee none 2027-06-12"
  expect calendars("lee") == thrice("BOOKED 2027-06-12")
  expect ask_coordinator("CANCEL r1 lee 2027-06-12") == "ERR name_in_use"
  expect outcome_of("MOVE m1 {lee_plan}") == "COMMITTED {lee_plan}"
}

fn reserve_a_taken_date() {
  expect ask(:band, "BOOK gig 2027-07-03") == "BOOKED 2027-07-03"
  expect outcome_of("RESERVE r2 kim 2027-07-03")
    == "ABORTED kim none 2027-07-03 cause=band:date_booked"
  expect calendars("kim") == thrice(unknown)
}

fn clear_up_a_half_booking() {
  expect ask(:venue, "BOOK kim 2027-07-03") == "BOOKED 2027-07-03"
  expect ask(:caterer, "BOOK kim 2027-07-10") == "BOOKED 2027-07-10"
  expect outcome_of("RESERVE r3 kim 2027-07-10")
    == "ABORTED kim none 2027-07-10 cause=venue:booked_on_other_date"
  expect ask(:caterer, "SHOW kim") == "BOOKED 2027-07-10"
  expect outcome_of("CANCEL c1 kim 2027-07-03") == "COMMITTED kim 2027-07-03 none"
  expect calendars("kim") == thrice("CANCELLED")
  expect ask(:band, "SHOW gig") == "BOOKED 2027-07-03"
}

fn book_a_cancelled_wedding_again() {
  expect ask(:venue, "BOOK kim 2027-07-03") == "NO cancelled"
  expect ask(:venue, "BOOK ito 2027-07-03") == "BOOKED 2027-07-03"
  status = outcome_of("MOVE m2 kim 2027-07-10 2027-07-17")
  expect Vendor.all.any(
    it => status == "ABORTED kim 2027-07-10 2027-07-17 cause={it.name}:cancelled"
  )
  expect outcome_of("RESERVE r4 kim 2027-07-10") == "COMMITTED kim none 2027-07-10"
  expect ask_coordinator("CANCEL c1 kim 2027-07-03") == "COMMITTED kim 2027-07-03 none"
  wait(5s)
  expect calendars("kim") == thrice("BOOKED 2027-07-10")
}

fn cancel_by_mistake() {
  expect outcome_of("CANCEL c2 lee 2027-06-12") == "ABORTED lee 2027-06-12 none cause=not_booked"
  expect calendars("lee") == thrice("BOOKED 2027-06-19")
  expect outcome_of("CANCEL c3 le 2027-06-19") == "ABORTED le 2027-06-19 none cause=not_booked"
  expect calendars("le") == thrice(unknown)
}

fn cancel_through_a_crash() {
  host("band").kill()
  _ = ask_coordinator("CANCEL c4 lee 2027-06-19")
  wait(1s)
  expect ask_coordinator("STATUS c4") == "PREPARING lee 2027-06-19 none awaiting=band"
  expect ask(:venue, "SHOW lee") == "BOOKED 2027-06-19 CANCELLING"
  expect ask(:venue, "BOOK roy 2027-06-19") == "NO date_booked"

  main_host().kill()
  start([])
  host("band").start()
  expect ending("c4") == "COMMITTED lee 2027-06-19 none"
  expect outcome_of("RESERVE r5 roy 2027-06-19") == "COMMITTED roy none 2027-06-19"
}

fn complete_a_half_booking() {
  expect ask(:venue, "BOOK ana 2027-08-07") == "BOOKED 2027-08-07"
  host("band").kill()
  _ = ask_coordinator("RESERVE r6 ana 2027-08-07")
  wait(1s)
  expect ask_coordinator("STATUS r6") == "PREPARING ana none 2027-08-07 awaiting=band"
  expect ask(:venue, "SHOW ana") == "BOOKED 2027-08-07 HOLDING 2027-08-07"
  expect ask(:caterer, "SHOW ana") == "HOLDING 2027-08-07"
  expect ask(:caterer, "BOOK ana 2027-08-07") == "NO already_moving"
  expect ask(:caterer, "BOOK joy 2027-08-07") == "NO date_held"

  host("band").start()
  expect ending("r6") == "COMMITTED ana none 2027-08-07"
  expect calendars("ana") == thrice("BOOKED 2027-08-07")
}

fn send_bad_requests() {
  for line in ["RESERVE r7 zoe 2027-02-29", "CANCEL c5 kim", "MOVE m3 kim 2027-07-10 none"] {
    expect ask_coordinator(line) == "ERR bad_request"
  }
}

fn play_season() {
  reserve_and_move()
  reserve_a_taken_date()
  clear_up_a_half_booking()
  book_a_cancelled_wedding_again()
  cancel_by_mistake()
  cancel_through_a_crash()
  complete_a_half_booking()
  send_bad_requests()
}

test "a planner reserves, moves and cancels weddings" { with_empty_calendars(() => play_season()) }

fn close_for_a_tour() {
  expect ask(:band, "CLOSE tour 2027-09-04 2027-09-18") == "CLOSED 2027-09-04 2027-09-18"
  expect ask(:band, "BOOK fay 2027-09-04") == "NO date_closed"
  expect ask(:band, "BOOK fay 2027-09-18") == "NO date_closed"
  expect ask(:band, "BOOK fay 2027-09-19") == "BOOKED 2027-09-19"
  expect ask(:band, "BOOK gus 2027-09-03") == "BOOKED 2027-09-03"
  expect ask(:venue, "BOOK hal 2027-09-04") == "BOOKED 2027-09-04"
}

fn ask_for_a_closed_day() {
  expect outcome_of("MOVE m4 roy 2027-06-19 2027-09-11")
    == "ABORTED roy 2027-06-19 2027-09-11 cause=band:date_closed"
  expect calendars("roy") == thrice("BOOKED 2027-06-19")
  expect outcome_of("RESERVE r8 zoe 2027-09-11")
    == "ABORTED zoe none 2027-09-11 cause=band:date_closed"
  expect ask(:band, "BOOK lee 2027-09-11") == "NO cancelled"
  expect ask(:band, "BOOK roy 2027-09-11") == "NO booked_on_other_date"
}

fn close_around_a_wedding() {
  expect ask(:caterer, "CLOSE rest 2027-08-01 2027-08-14") == "NO date_booked"
  expect ask(:caterer, "BOOK ivy 2027-08-14") == "BOOKED 2027-08-14"
  expect ask(:caterer, "CLOSE ana 2027-08-08 2027-08-13") == "CLOSED 2027-08-08 2027-08-13"
  expect ask(:caterer, "SHOW ana") == "BOOKED 2027-08-07"
}

fn reopen_one_of_two_closures() {
  expect ask(:band, "CLOSE tour 2027-09-04 2027-09-12") == "ERR name_in_use"
  expect ask(:band, "CLOSE studio 2027-09-11 2027-09-11") == "CLOSED 2027-09-11 2027-09-11"

  host("band").kill()
  host("band").start()
  expect ask(:band, "BOOK jo 2027-09-18") == "NO date_closed"
  expect ask(:band, "REOPEN tour") == "REOPENED"
  expect ask(:band, "BOOK jo 2027-09-18") == "BOOKED 2027-09-18"
  expect ask(:band, "BOOK kay 2027-09-11") == "NO date_closed"
}

fn move_to_a_reopened_day() {
  expect ask(:venue, "REOPEN studio") == "ERR unknown_closure"
  expect ask(:band, "REOPEN studio") == "REOPENED"
  expect outcome_of("MOVE m5 roy 2027-06-19 2027-09-11") == "COMMITTED roy 2027-06-19 2027-09-11"
  expect ask(:venue, "CLOSE tour 2027-06-19 2027-06-20") == "CLOSED 2027-06-19 2027-06-20"
}

fn close_a_leap_year_and_no_more() {
  expect ask(:venue, "CLOSE works 2028-01-01 2028-12-31") == "CLOSED 2028-01-01 2028-12-31"
  expect ask(:venue, "BOOK max 2028-02-29") == "NO date_closed"
  for days in ["2028-01-01 2029-01-01", "2027-10-02 2027-10-01", "2027-10-02"] {
    expect ask(:venue, "CLOSE x {days}") == "ERR bad_request"
  }

  expect ask_coordinator("CLOSE x 2027-10-01 2027-10-02") == "ERR bad_request"
}

fn close_and_reopen_days() {
  close_for_a_tour()
  ask_for_a_closed_day()
  close_around_a_wedding()
  reopen_one_of_two_closures()
  move_to_a_reopened_day()
  close_a_leap_year_and_no_more()
}

test "after that season, the vendors close and reopen days" {
  with_empty_calendars(() => {
    play_season()
    close_and_reopen_days()
  })
}

fn share_the_band() {
  start_second_planner()
  expect outcome_of("RESERVE s1 kim 2027-07-10", at: "second")
    == "ABORTED kim none 2027-07-10 cause=band:other_planner"
  expect ask_at("second-venue", "SHOW kim") == unknown
  expect outcome_of("RESERVE s2 kim-b 2027-07-10", at: "second")
    == "ABORTED kim-b none 2027-07-10 cause=band:date_booked"
  expect outcome_of("RESERVE s3 lee 2027-10-02", at: "second") == "COMMITTED lee none 2027-10-02"
  expect outcome_of("RESERVE s4 fay 2027-09-19", at: "second") == "COMMITTED fay none 2027-09-19"
  expect outcome_of("RESERVE r9 lee 2027-10-09")
    == "ABORTED lee none 2027-10-09 cause=band:other_planner"
}

fn keep_owners_through_a_crash() {
  for machine in [host("band"), host("second"), main_host()] { machine.kill() }
  for machine in ["band", "second"] { host(machine).start() }
  start([])
  for machine in ["second-venue", "second-caterer"] {
    expect ask_at(machine, "BOOK kim 2027-07-10") == "BOOKED 2027-07-10"
  }

  expect outcome_of("MOVE s5 kim 2027-07-10 2027-07-17", at: "second")
    == "ABORTED kim 2027-07-10 2027-07-17 cause=band:other_planner"
  expect outcome_of("CANCEL s6 kim 2027-07-10", at: "second")
    == "ABORTED kim 2027-07-10 none cause=band:other_planner"
  expect ask(:band, "SHOW kim") == "BOOKED 2027-07-10"
  expect outcome_of("RESERVE r10 kim 2027-07-10") == "COMMITTED kim none 2027-07-10"
  expect outcome_of("MOVE m6 kim 2027-07-10 2027-07-17") == "COMMITTED kim 2027-07-10 2027-07-17"
}

fn wait_for_a_slow_band() {
  Links.treat(:band, "", :slow(15s))
  expect outcome_of("RESERVE r12 pat 2027-10-16") == "COMMITTED pat none 2027-10-16"
  Links.treat(:band, "", :slow(29s))
  expect outcome_of("MOVE m7 pat 2027-10-16 2027-10-23") == "COMMITTED pat 2027-10-16 2027-10-23"

  Links.treat(:band, "", :pass)
  Links.treat_next(:band, "", :lose)
  _ = ask_coordinator("CANCEL c6 pat 2027-10-23")
  wait(9s)
  expect ask_coordinator("STATUS c6") == "COMMITTED pat 2027-10-23 none"
}

test "after those, a second planner shares the band, which is then misplaced, slow and stuck" {
  set_time_limit(120s)
  with_links(() => {
    play_season()
    close_and_reopen_days()
    share_the_band()
    keep_owners_through_a_crash()
    abort_while_the_band_is_on_an_empty_folder("r11", "zoe", "2027-09-04")
    wait_for_a_slow_band()
    split_and_mend("m8", "ana", "2027-08-07", "2027-10-30")
    behind_stuck_commits(300, :lose, () => expect_prompt_reservation("r13", "sam", "2027-11-06"))
  })
}

// ## Crashes and races

test "a vendor that agreed and was cut off for a month still learns the outcome" {
  with_everyone(() => {
    will_commit = each(true, false)
    kind = if will_commit { each_kind() } else { each_doomed_kind() }
    if not will_commit { _ = ask(:caterer, "BOOK kim 2027-06-19") }
    host("caterer").kill()
    _ = ask_coordinator(kind.request())
    wait(1s)
    partition([host("band")])
    host("caterer").start()
    wait(20s)

    power_loss()
    start([])
    wait(day * 30, jumps: 20)
    expect ask_coordinator("STATUS m1").ends_with(" awaiting=band")
    outcome = if will_commit { kind.after } else { kind.before }
    expect calendars(kind.wedding()) == [outcome, outcome, kind.agreed]

    heal_network()
    expect ending("m1").starts_with(if will_commit { "COMMITTED" } else { "ABORTED" })
    expect calendars(kind.wedding()) == [outcome, outcome, outcome]
  })
}

test "no vendor moves until the coordinator has saved its decision" {
  with_everyone(() => {
    kind = each_kind()
    host("band").kill()
    _ = ask_coordinator(kind.request())
    wait(1s)
    set_disk_fault(:slow(10s))
    host("band").start()
    wait(5s)
    expect ask_coordinator("STATUS m1") == "PREPARING {kind.plan} awaiting=band"
    expect calendars(kind.wedding()) == thrice(kind.agreed)

    // The decision to commit is lost, and the restart comes too late to make it again.
    power_loss()
    set_disk_fault(:ok)
    wait(1m)
    start([])
    expect ending("m1") == "ABORTED {kind.plan} cause=band:silent"
    expect calendars(kind.wedding()) == thrice(kind.before)
  })
}

// Checks that a move ends, with every calendar showing what the planner is told.
fn expect_all_or_none(kind: Kind, told: [Text]) {
  status = ending("m1")
  if status == "COMMITTED {kind.plan}" {
    expect calendars(kind.wedding()) == thrice(kind.after)
    expect not told.any(line => line.starts_with("ABORT"))
  } else {
    expect status.starts_with("ABORTED")
    expect calendars(kind.wedding()) == thrice(kind.before)
    expect not told.any(line => line.starts_with("COMMIT"))
  }
}

// Runs a move under faults, and returns what the planner was told meanwhile.
fn move_and_watch(kind: Kind) -> List<Text> {
  first = ask_coordinator(kind.request())
  wait(1s)
  [first, ask_coordinator("STATUS m1")]
}

// The planner sends a request again if it wasn't confirmed. One that was must still be known.
fn retry_if_unconfirmed(kind: Kind, first_reply: Str) {
  if not first_reply.contains(kind.plan) { _ = ask_coordinator(kind.request()) }
}

// These run many times, each with a different fault on one of the four machines: a crash, a power
// loss, a bad disk or a lost message, at each step in turn.
test "whatever fails, all move or none does" {
  set_time_limit(120s)
  with_everyone(() => {
    kind = each_kind()
    told = simulate(() => move_and_watch(kind))
    retry_if_unconfirmed(kind, told[0])
    expect_all_or_none(kind, told)
  })
}

test "whatever fails, none moves if one refuses" {
  set_time_limit(120s)
  with_everyone(() => {
    kind = each_doomed_kind()
    _ = ask(:caterer, "BOOK kim 2027-06-19")
    told = simulate(() => move_and_watch(kind))
    retry_if_unconfirmed(kind, told[0])
    expect_all_or_none(kind, told)
    expect calendars(kind.wedding()) == thrice(kind.before)
  })
}

test "a move goes through if the coordinator loses power at any moment and is soon back" {
  set_time_limit(120s)
  with_everyone(() => {
    kind = each_kind()
    delay = 1ms * each(0..40)
    (reply, _) = tasks.all(
      () => ask_coordinator(kind.request()),
      () => {
        wait(delay)
        power_loss()
      },
    )

    start([])
    retry_if_unconfirmed(kind, reply)
    expect ending("m1") == "COMMITTED {kind.plan}"
    expect calendars(kind.wedding()) == thrice(kind.after)
  })
}

test "of two weddings that want one date at once, at most one gets it, and no hold is left" {
  set_time_limit(120s)
  with_everyone(() => {
    kind = each(Kind.move, :reservation)
    for vendor in Vendor.all { _ = ask(vendor, "BOOK kim 2027-06-05") }
    simulate(only: [:slow], () => {
      _ = tasks.all(
        () => send("first planner", kind.request()),
        () => send("kim's planner", "MOVE m2 kim 2027-06-05 2027-06-19"),
      )
      wait(1s)
    })

    expect_all_or_none(kind, [])
    status = ending("m2")
    if status.starts_with("COMMITTED") {
      expect calendars("kim") == [moved, moved, moved]
      expect calendars(kind.wedding()) == thrice(kind.before)
    } else {
      expect status.starts_with("ABORTED")
      expect calendars("kim").all(shown => shown == "BOOKED 2027-06-05")
    }
  })
}

test "when a move and a cancellation of one wedding race, the calendars follow the one that wins" {
  set_time_limit(120s)
  with_everyone(() => {
    simulate(only: [:slow], () => {
      _ = tasks.all(
        () => send("mover", "MOVE m1 {lee_plan}"),
        () => send("canceller", "CANCEL c1 lee 2027-06-12"),
      )
      wait(1s)
    })

    (move, cancellation) = (ending("m1"), ending("c1"))
    if move.starts_with("COMMITTED") {
      expect cancellation.starts_with("ABORTED") and calendars("lee") == thrice(moved)
    } else if cancellation.starts_with("COMMITTED") {
      expect move.starts_with("ABORTED") and calendars("lee") == thrice("CANCELLED")
    } else {
      expect move.starts_with("ABORTED") and cancellation.starts_with("ABORTED")
      expect calendars("lee") == thrice(unmoved)
    }
  })
}

test "a day that's held can't be closed, so its move still commits" {
  with_everyone(() => {
    kind = each(Kind.move, :reservation)
    host("venue").kill()
    _ = ask_coordinator(kind.request())
    wait(1s)
    expect ask(:band, close_tour) == "NO date_held"

    host("venue").start()
    expect ending("m1") == "COMMITTED {kind.plan}"
    expect ask(:band, close_tour) == "NO date_booked"
  })
}

test "when a closure and a move race for a day, just one of them gets it" {
  set_time_limit(120s)
  with_everyone(() => {
    kind = each(Kind.move, :reservation)
    delay = 1ms * each(0, 5, 20)
    (_, reply) = simulate(
      only: [:slow],
      () => tasks.all(
        () => send("planner", kind.request()),
        () => {
          wait(delay)
          ask(:band, close_tour)
        },
      ),
    )

    expect_all_or_none(kind, [])
    if reply == tour_closed {
      expect ending("m1") == "ABORTED {kind.plan} cause=band:date_closed"
    } else {
      expect reply == "NO date_held" or reply == "NO date_booked"
      expect ending("m1") == "COMMITTED {kind.plan}"
    }
  })
}

test "a reply that doesn't answer the message counts for nothing" {
  with_coordinator(() => {
    // The band's address leads to a second caterer.
    for (machine, vendor) in [("venue", "venue"), ("caterer", "caterer"), ("band", "caterer")] {
      host(machine).start_service("vendor {vendor} --listen 0.0.0.0:9000 --data data")
    }

    for vendor in Vendor.all { _ = ask(vendor, "BOOK lee 2027-06-12") }
    since = checkpoint()
    _ = ask_coordinator("MOVE m1 {lee_plan}")
    wait(1m)
    expect ask_coordinator("STATUS m1") == "ABORTING {lee_plan} cause=band:silent awaiting=band"
    expect calendars("lee") == [unmoved, unmoved, unmoved]
    expect since.was_logged("wrong_vendor")
  })
}

test "a vendor that wakes to find a PREPARE that's been called off is left with no hold" {
  with_everyone(() => {
    kind = each(Kind.move, :reservation)
    _ = ask(:caterer, "BOOK kim 2027-06-19")

    // After the short pause its YES still reaches the coordinator, and after the long one it
    // doesn't.
    host("band").pause(each(2s, 40s))
    _ = ask_coordinator(kind.request())
    expect ending("m1") == "ABORTED {kind.plan} cause=caterer:date_booked"
    expect calendars(kind.wedding()) == thrice(kind.before)
  })
}

test "a reservation or cancellation whose messages were held up doesn't undo a later one" {
  with_everyone(() => {
    (first, second, shown) =
      each(("RESERVE", "CANCEL", "CANCELLED"), ("CANCEL", "RESERVE", unmoved))

    // Every vendor misses the first request, and hears the second before that's tried again.
    partition(Vendor.all.map(vendor => host(vendor.name)))
    _ = ask_coordinator("{first} first lee 2027-06-12")
    wait(1s)
    heal_network()
    expect outcome_of("{second} second lee 2027-06-12").starts_with("COMMITTED")

    status = ending("first")
    expect status.starts_with("ABORTED") and status.ends_with(":already_moving")
    expect calendars("lee") == thrice(shown)
  })
}

// ## Two planners who share the band

test "two planners' weddings of one name don't share the band" {
  with_empty_calendars(() => {
    start_second_planner()
    expect outcome_of("RESERVE r lee 2027-06-12") == "COMMITTED lee none 2027-06-12"
    expect outcome_of("RESERVE r lee 2027-06-12", at: "second")
      == "ABORTED lee none 2027-06-12 cause=band:other_planner"
    expect outcome_of("MOVE m {lee_plan}", at: "second").starts_with("ABORTED")
    expect calendars("lee") == thrice(unmoved)
  })
}

test "a coordinator on a new folder takes over a lost one's weddings, by the id in a vendor's log" {
  with_empty_calendars(() => {
    start_second_planner()
    expect outcome_of("RESERVE r lee 2027-06-12", at: "second").starts_with("COMMITTED")
    host("second").kill()

    since = checkpoint()
    host("stranger").start_service(second_coordinator)
    expect outcome_of("MOVE m {lee_plan}", at: "stranger").ends_with(":other_planner")
    id = logged_word(since, "band", "belongs to planner ")

    // A folder that has been started is its own planner's for good.
    host("stranger").kill()
    expect host("stranger").run_command("{second_coordinator} --take-over {id}").exit_code == 2

    host("heir").start_service("{second_coordinator} --take-over {id}")
    expect logged_word(since, "heir", "this coordinator is planner ") == id
    host("heir").power_loss()
    if each(true, false) {
      host("heir").start()
    } else {
      _ = host("heir").start_command(second_coordinator)
      wait(1s)
    }

    expect outcome_of("MOVE m {lee_plan}", at: "heir") == "COMMITTED {lee_plan}"
    expect outcome_of("CANCEL c lee 2027-06-19").ends_with(" cause=band:other_planner")
  })
}

test "when two planners reserve one name at once, just one of them gets the band" {
  set_time_limit(120s)
  with_empty_calendars(() => {
    start_second_planner()
    request = "RESERVE r lee 2027-06-12"
    simulate(only: [:slow], () => {
      _ = tasks.all(() => ask_coordinator(request), () => ask_coordinator(request, at: "second"))
      wait(1s)
    })

    statuses = [outcome_of(request), outcome_of(request, at: "second")]
    expect statuses.count(status => status.starts_with("COMMITTED")) == 1
    expect statuses.all(status => not status.starts_with("still"))
  })
}

type Planner = first | second

// A MOVE or a CANCEL gives the date that the band shows, so that only ownership can stop it there.
type Turn =
  | reserve(Planner, Day)
  | move(Planner, Day)
  | cancel(Planner)
  | book_everywhere(Day)
  | restart_everything

type Turns = List<Turn> where it.size <= 10

const machines: List<Text> = ["venue", "caterer", "band", "second-venue", "second-caterer"]

test "a wedding belongs to the planner who committed it, until it's cancelled" (turns: Turns) {
  set_time_limit(120s)
  with_empty_calendars(() => {
    start_second_planner()
    var owner: Planner? = none
    for i, turn in turns {
      shown = ask(:band, "SHOW lee")
      date = shown.strip_prefix("BOOKED ") else june(15)[..]
      (planner, request) = match turn {
        :reserve(by, wanted) => (by, "RESERVE m{i} lee {june(wanted)}")
        :move(by, wanted) if june(wanted) != date => (by, "MOVE m{i} lee {date} {june(wanted)}")
        :move(_, _) => continue
        :cancel(by) => (by, "CANCEL m{i} lee {date}")
        :book_everywhere(wanted) => {
          for machine in machines { _ = ask_at(machine, "BOOK lee {june(wanted)}") }
          continue
        }
        :restart_everything => {
          for machine in [main_host(), host("second"), host("band")] { machine.power_loss() }
          start([])
          for machine in ["second", "band"] { host(machine).start() }
          continue
        }
      }

      status = outcome_of(request, at: if planner is :first { none } else { "second" })
      if owner is some(someone) and someone != planner {
        expect status.starts_with("ABORTED") and ask(:band, "SHOW lee") == shown
        expect status.ends_with("cause=band:other_planner") or not status.contains("band:")
      } else {
        expect not status.contains("other_planner")
        if status.starts_with("COMMITTED") {
          owner = if turn is :cancel(_) { none } else { planner }
        }
      }
    }
  })
}

// ## Restored and lost folders

test "when a restore has split a wedding, the status says who contradicts it" {
  with_links(() => {
    book_lee()
    split_and_mend("m1", "lee", "2027-06-12", "2027-06-19")
  })
}

type Behavior = conflict | try_again | answer_something_else | hang_up | confirm
type Spell = behave(Vendor, Behavior) | coordinator_loses_power
type Spells = List<Spell> where it.size <= 6

fn tagged(tag: Str, vendors: Set<Vendor>) -> Text {
  names = Vendor.all.filter(vendor => vendors.has(vendor)).map(vendor => vendor.name)
  if names.is_empty() { "" } else { " {tag}={names.join(",")}" }
}

test "a status names just the awaited vendors whose latest reply was a conflict" (
  will_commit: Bool,
  spells: Spells,
) {
  set_time_limit(120s)
  with_links(() => {
    (verb, stage, end, plan) = if will_commit {
      ("RESERVE", "COMMITTING", "COMMITTED", "lee none 2027-06-12")
    } else {
      ("CANCEL", "ABORTING", "ABORTED", "lee 2027-06-12 none cause=not_booked")
    }

    for vendor in Vendor.all {
      Links.treat(vendor, "", :hang_up)
      Links.treat(vendor, "PREPARE", :pass)
    }

    _ = ask_coordinator("{verb} m1 lee 2027-06-12")
    var awaited = Set.of(Vendor.all), in_conflict = Set<Vendor>()
    for spell in spells {
      match spell {
        :behave(vendor, behavior) => {
          Links.treat(vendor, if will_commit { "COMMIT" } else { "ABORT" }, match behavior {
            :conflict => :answer("ERR conflict")
            :try_again => :answer("ERR try_again")
            :answer_something_else => :answer(if will_commit { "ABORTED" } else { "COMMITTED" })
            :hang_up => :hang_up
            :confirm => :pass
          })

          if behavior is :confirm { awaited.swap_remove(vendor) }
          if behavior is not :hang_up { in_conflict.swap_remove(vendor) }
          if behavior is :conflict and awaited.has(vendor) { in_conflict.add(vendor) }
          wait(7s)
        }
        :coordinator_loses_power => {
          wait(1s)
          power_loss()
          start([])
        }
      }

      expect ask_coordinator("STATUS m1")
        == "{if awaited.is_empty() { end } else { stage }} {plan}"
          + "{tagged("awaiting", awaited)}{tagged("conflict", in_conflict)}"
    }
  })
}

test "a band on an empty folder can't confirm the abort of a move that it had agreed to" {
  with_links(() => {
    _ = ask(:venue, "BOOK hal 2027-09-04")
    abort_while_the_band_is_on_an_empty_folder("r1", "zoe", "2027-09-04")
  })
}

// What the band may be started on by mistake. A late copy of the PREPARE may reach it there.
type WrongFolder = empty | with_same_bookings | with_date_taken | copy_from_before_the_move

// Has the band say yes to m1, and then run on a wrong folder until the move is stuck. Returns the
// PREPARE that it was sent.
fn get_stuck(kind: Kind, will_commit: Bool, folder: WrongFolder, gets_late_copy: Bool) -> Text {
  book_lee()
  if folder is :copy_from_before_the_move {
    host("band").edit_disk(disk => {
      for path, contents in copy disk.files {
        disk.files[path.replace("data/", "wrong/")] = contents
      }
    })
  }

  since = checkpoint()
  Links.treat(:venue, "", :hold_back)
  _ = ask_coordinator(kind.request())
  expect status_becomes("m1", "PREPARING {kind.plan} awaiting=venue")
  prepare = logged_messages(since, "PREPARE")[0]

  start_band_on("wrong")
  if folder is :with_same_bookings { _ = ask(:band, "BOOK lee 2027-06-12") }
  if folder is :with_date_taken { _ = ask(:band, "BOOK kim 2027-06-19") }
  if gets_late_copy { _ = ask(:band, prepare) }

  Links.treat(:venue, "", :pass)
  if not will_commit { Links.treat(:venue, "PREPARE", :answer("NO date_held")) }
  wait(40s)
  expect ask_coordinator("STATUS m1")
    == if will_commit {
      "COMMITTING {kind.plan} awaiting=band conflict=band"
    } else {
      "ABORTING {kind.plan} cause=venue:date_held awaiting=band conflict=band"
    }

  prepare
}

test "a move is over only once the calendar whose yes was counted has confirmed it" {
  set_time_limit(120s)
  with_links(() => {
    (kind, will_commit, folder) = (each_kind(), each(true, false), each(WrongFolder.all))
    _ = get_stuck(kind, will_commit, folder, gets_late_copy: each(false, true))

    start_band_on("data")
    expect ending("m1").starts_with(if will_commit { "COMMITTED" } else { "ABORTED" })
    expect calendars(kind.wedding()) == thrice(if will_commit { kind.after } else { kind.before })
  })
}

// README.md gives these steps.
test "if that calendar is gone for good, a person ends the move at its replacement" {
  set_time_limit(120s)
  with_links(() => {
    (kind, will_commit) = (each_kind(), each(true, false))
    prepare = get_stuck(kind, will_commit, :with_same_bookings, gets_late_copy: each(false, true))
    ticket = ticket_of(prepare)
    if will_commit {
      expect ask(:band, prepare).starts_with("YES")
      expect ask(:band, "COMMIT band {ticket}") == "COMMITTED"
    } else {
      expect ask(:band, "ABORT band {ticket}") == "ABORTED"
    }

    expect ending("m1").starts_with(if will_commit { "COMMITTED" } else { "ABORTED" })
    expect calendars(kind.wedding()) == thrice(if will_commit { kind.after } else { kind.before })
  })
}

// ## Moves that are stuck

test "a reservation commits within five seconds, behind 300 that the band rejects" {
  set_time_limit(120s)
  with_links(() => {
    loss = each(Fate.lose, :hang_up)
    behind_stuck_commits(300, loss, () => expect_prompt_reservation("r1", "sam", "2027-11-06"))
  })
}

test "whichever outcomes a vendor keeps rejecting, and however, a new move isn't held up" {
  set_time_limit(120s)
  with_links(() => {
    (request, outcome) = each(("RESERVE", "COMMIT"), ("CANCEL", "ABORT"))
    rejection = each("ERR conflict", "ERR try_again")
    since = checkpoint()
    Links.treat(:band, outcome, :answer(rejection))
    ask_for_crowd(request, 100)
    wait(10s)

    // From here on, it rejects only the crowd's.
    Links.treat(:band, outcome, :pass)
    for prepare in logged_messages(since, "PREPARE") {
      Links.treat(:band, "{outcome} band {ticket_of(prepare)}", :answer(rejection))
    }

    if each(false, true) {
      power_loss()
      start([])
    }

    expect_prompt_reservation("r1", "sam", "2027-11-06")
  })
}

test "however a vendor's outcomes are lost, it's still asked at once about a new move" {
  with_links(() => {
    Links.treat(:band, "COMMIT", each(Fate.lose, :hang_up))
    ask_for_crowd("RESERVE", 100)
    wait(1s * each(3, 40))
    _ = ask_coordinator("RESERVE r1 sam 2027-11-06")
    wait(1s)
    expect ask_coordinator("STATUS r1") == "COMMITTING sam none 2027-11-06 awaiting=band"
  })
}

// ## A slow link

test "a move commits if each of a vendor's replies takes anything under 30 seconds" {
  set_time_limit(120s)
  with_links(() => {
    book_lee()
    delay = 1s * each(1, 5, 6, 10, 14, 15, 20, 25, 29)
    Links.treat(:band, "", each(Fate.late(delay), :slow(delay)))
    _ = ask_coordinator("MOVE m1 {lee_plan}")
    wait(3m)
    expect ask_coordinator("STATUS m1") == "COMMITTED {lee_plan}"
    expect calendars("lee") == thrice(moved)
  })
}

type Seconds = Int where 0 <= it <= 35
type Mishap = yes_after(Seconds) | lost | hung_up | told_to_try_again
type Mishaps = List<Mishap> where it.size <= 8

fn Mishap.fate(self) -> Fate {
  match self {
    :yes_after(seconds) => :slow(1s * seconds)
    :lost => :lose
    :hung_up => :hang_up
    :told_to_try_again => :answer("ERR try_again")
  }
}

test "whatever becomes of a PREPARE's other copies, a yes that's back in time counts" (
  mishaps: Mishaps,
) {
  set_time_limit(120s)
  with_links(() => {
    for mishap in mishaps { Links.treat_next(:band, "PREPARE", mishap.fate()) }
    Links.treat(:band, "PREPARE", :lose)
    status = outcome_of("RESERVE r1 lee 2027-06-12")

    // A yes that comes within a moment of the deadline may go either way.
    copies = Links.arrivals("PREPARE_RESERVE band")
    yes_times = copies.filter_map(it => {
      if it.fate is :slow(delay) { it.at + delay - copies[0].at } else { none }
    })

    first_yes = yes_times.min() else 1h
    if first_yes < 29.9s { expect status == "COMMITTED lee none 2027-06-12" }
    if first_yes >= 30s {
      expect status == "ABORTED lee none 2027-06-12 cause=band:silent"
    }

    // Until then, the band never went much over five seconds without being asked.
    times = copies.map(it => it.at - copies[0].at) + [min(first_yes, 30s)]
    for i in 1..times.size { expect times[i] - times[i - 1] <= 5.5s }
  })
}

test "a message that's lost is sent again in five seconds, and after a hang-up much sooner" {
  with_links(() => {
    verb = each("PREPARE_RESERVE", "COMMIT")
    fates = each<List<Fate>>([:lose], [:hang_up], [:lose, :hang_up], [:hang_up, :lose])
    for fate in fates { Links.treat_next(:band, verb, fate) }
    expect outcome_of("RESERVE r1 lee 2027-06-12").starts_with("COMMITTED")

    copies = Links.arrivals("{verb} band")
    expect copies.size == fates.size + 1
    for i, fate in fates {
      expect copies[i + 1].at - copies[i].at <= if fate is :lose { 5.3s } else { 600ms }
    }
  })
}

test "a yes that's back in time counts, though a slow disk saves it after the deadline" {
  with_links(() => {
    Links.treat(:band, "PREPARE", :slow(28s))
    _ = ask_coordinator("RESERVE r1 lee 2027-06-12")
    wait(26s)
    set_disk_fault(:slow(6s))
    _ = write_bytes("another planner", "RESERVE r2 kim 2027-06-13\n", 100ms)
    wait(10s)
    set_disk_fault(:ok)
    expect ending("r1") == "COMMITTED lee none 2027-06-12"
  })
}

// ## When memory is short
// A simulated shortage is past the store's own limit too, so the log tells who refused.

test "a full vendor takes nothing new, but answers repeats and ends its holds" {
  with_band(() => {
    kind = each_kind()
    _ = send("client", "BOOK lee 2027-06-12")
    _ = send("client", kind.prepare("t1"))
    runtime.simulate_memory_shortage(true)

    (request, percent) = each(
      ("BOOK kim 2027-06-05", 50),
      ("CLOSE tour 2027-06-05 2027-06-06", 50),
      ("PREPARE band t2 kim 2027-06-05 2027-06-06", 50),
      ("PREPARE_RESERVE band t2 kim 2027-06-05", 50),
      ("PREPARE_CANCEL band t2 kim 2027-06-05", 50),
      ("ABORT band t2", 65),
    )
    since = checkpoint()
    expect send("client", request) == "ERR try_again"
    expect since.was_logged("over {percent}% full")

    expect send("client", "BOOK lee 2027-06-12") == unmoved
    expect send("client", kind.prepare("t1")) == "YES"
    (order, reply, shown) =
      each(("COMMIT", "COMMITTED", kind.after), ("ABORT", "ABORTED", kind.before))
    expect send("client", "{order} band t1") == reply
    expect send("client", kind.show()) == shown
  })
}

test "a full vendor answers a repeated CLOSE, and still reopens" {
  with_band(() => {
    _ = send("client", close_tour)
    runtime.simulate_memory_shortage(true)
    expect send("client", close_tour) == tour_closed
    expect send("client", "REOPEN tour") == "REOPENED"
    expect send("client", close_tour) == "NO reopened"
  })
}

test "a full coordinator takes no new move, but answers a repeat" {
  with_coordinator(() => {
    kind = each_kind()
    status = send("planner", kind.request())
    runtime.simulate_memory_shortage(true)

    since = checkpoint()
    expect send("planner", kind.request().replace("m1", "m2")) == "ERR try_again"
    expect since.was_logged("over 50% full")
    expect send("planner", kind.request()) == status
  })
}

// ## Many moves, one after another and overlapping

type Couple = lee | kim

type Event =
  | move(Couple, Day)
  | reserve(Couple, Day)
  | cancel(Couple)
  | vendor_loses_power(Vendor)
  | coordinator_loses_power
  | cut_off(Vendor)
  | reconnect
  | pause(is_past_deadline: Bool)

type Events = List<Event> where it.size <= 12

// Returns the date that the venue has the wedding on, or the word "none".
fn booked_date(couple: Couple) -> Text {
  shown = ask(:venue, "SHOW {couple.name}")
  if shown.words().list() is ["BOOKED", date, ..] { date } else { "none" }
}

// Returns how many moves were begun. A MOVE or a CANCEL gives the date that the venue shows, or a
// wrong one if it shows none.
fn play(events: [Event]) -> Int {
  var move_count = 0
  for event in events {
    match event {
      :move(couple, wanted) => {
        from = booked_date(couple).replace("none", june(12))
        if from == june(wanted) { continue }
        _ = ask_coordinator("MOVE m{move_count} {couple.name} {from} {june(wanted)}")
        move_count += 1
      }
      :reserve(couple, wanted) => {
        _ = ask_coordinator("RESERVE m{move_count} {couple.name} {june(wanted)}")
        move_count += 1
      }
      :cancel(couple) => {
        from = booked_date(couple).replace("none", june(12))
        _ = ask_coordinator("CANCEL m{move_count} {couple.name} {from}")
        move_count += 1
      }
      :vendor_loses_power(vendor) => {
        host(vendor.name).power_loss()
        host(vendor.name).start()
      }
      :coordinator_loses_power => {
        power_loss()
        start([])
      }
      :cut_off(vendor) => partition([host(vendor.name)])
      :reconnect => heal_network()
      :pause(is_past_deadline) => wait(if is_past_deadline { 31s } else { 2s })
    }
  }

  move_count
}

// Whether these moves, each once and in some order, take a wedding from one date to the other. A
// reservation may find it already on its date.
fn lead_from(date: Str, last_date: Str, moves: [(Text, Text)]) -> Bool {
  if moves.is_empty() { return date == last_date }
  for i, (from, to) in moves {
    can_be_next = from == date or (from == "none" and to == date)
    if can_be_next and lead_from(to, last_date, moves[..i] + moves[i + 1..]) { return true }
  }

  false
}

test "after any run of moves and failures, the calendars show just the moves that committed" (
  events: Events,
) {
  set_time_limit(120s)
  with_everyone(() => {
    for vendor in Vendor.all { _ = ask(vendor, "BOOK kim 2027-06-11") }
    move_count = play(events)
    heal_network()
    statuses = List.filled_by(move_count, i => ending("m{i}"))
    expect not statuses.any(status => status.starts_with("still"))

    for (couple, first_day) in [(Couple.lee, 12), (:kim, 11)] {
      date = booked_date(couple)
      expect calendars(couple.name)
        == thrice(if date == "none" { "CANCELLED" } else { "BOOKED {date}" })

      var committed = List<(Text, Text)>()
      for status in statuses {
        if status.words().list() is ["COMMITTED", wedding, from, to] and wedding == couple.name {
          committed.push((from, to))
        }
      }

      expect lead_from(june(first_day), date, committed)
    }

    lee_date = booked_date(:lee)
    expect lee_date == "none" or lee_date != booked_date(:kim)

    // Nothing that's left over stops the next move.
    last = if lee_date == "none" { "RESERVE last lee" } else { "MOVE last lee {lee_date}" }
    expect outcome_of("{last} 2027-06-19").starts_with("COMMITTED")
    expect calendars("lee") == [moved, moved, moved]
  })
}
