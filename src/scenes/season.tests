// A planner's season. These are the tickets' cases, which run in order on one set of servers.
import server/scenarios { checkpoint, host, main_host, start, wait }
import /src/terms { Vendor }
import ./support/asking {
  ask, ask_at, ask_coordinator, calendars, ending, logged_word, outcome_of, status_becomes,
}
import ./support/links { Links }
import ./support/samples { lee_plan, thrice, unknown }
import ./support/servers {
  second_coordinator, start_band_on, start_second_planner, with_empty_calendars, with_links,
}
import ./support/troubles {
  abort_while_the_band_is_on_an_empty_folder, behind_stuck_commits, expect_prompt_reservation,
  split_and_mend,
}

with scenarios
with Links = links.no_faults()

// ## Reservations, date changes and cancellations

fn reserve_and_move() {
  expect outcome_of("RESERVE r1 lee 2027-06-12") == "COMMITTED lee none 2027-06-12"
  expect calendars("lee") == thrice("BOOKED 2027-06-12")
  expect ask_coordinator("CANCEL r1 lee 2027-06-12") == "ERR name_in_use"
  expect outcome_of("MOVE m1 {lee_plan}") == "COMMITTED {lee_plan}"
}

fn reserve_a_taken_date() {
  expect ask(:band, "BOOK gig 2027-07-03") == "BOOKED 2027-07-03"
  expect outcome_of("RESERVE r2 kim 2027-07-03")
    == "ABORTED kim none 2027-07-03 cause=band:date_booked"
  expect calendars("kim") == thrice(unknown)
}

fn clear_up_a_half_booking() {
  expect ask(:venue, "BOOK kim 2027-07-03") == "BOOKED 2027-07-03"
  expect ask(:caterer, "BOOK kim 2027-07-10") == "BOOKED 2027-07-10"
  expect outcome_of("RESERVE r3 kim 2027-07-10")
    == "ABORTED kim none 2027-07-10 cause=venue:booked_on_other_date"
  expect ask(:caterer, "SHOW kim") == "BOOKED 2027-07-10"
  expect outcome_of("CANCEL c1 kim 2027-07-03") == "COMMITTED kim 2027-07-03 none"
  expect calendars("kim") == thrice("CANCELLED")
  expect ask(:band, "SHOW gig") == "BOOKED 2027-07-03"
}

fn book_a_cancelled_wedding_again() {
  expect ask(:venue, "BOOK kim 2027-07-03") == "NO cancelled"
  expect ask(:venue, "BOOK ito 2027-07-03") == "BOOKED 2027-07-03"
  status = outcome_of("MOVE m2 kim 2027-07-10 2027-07-17")
  expect Vendor.all.any(
    it => status == "ABORTED kim 2027-07-10 2027-07-17 cause={it.name}:cancelled"
  )
  expect outcome_of("RESERVE r4 kim 2027-07-10") == "COMMITTED kim none 2027-07-10"
  expect ask_coordinator("CANCEL c1 kim 2027-07-03") == "COMMITTED kim 2027-07-03 none"
  wait(5s)
  expect calendars("kim") == thrice("BOOKED 2027-07-10")
}

fn cancel_by_mistake() {
  expect outcome_of("CANCEL c2 lee 2027-06-12") == "ABORTED lee 2027-06-12 none cause=not_booked"
  expect calendars("lee") == thrice("BOOKED 2027-06-19")
  expect outcome_of("CANCEL c3 le 2027-06-19") == "ABORTED le 2027-06-19 none cause=not_booked"
  expect calendars("le") == thrice(unknown)
}

fn cancel_through_a_crash() {
  host("band").kill()
  _ = ask_coordinator("CANCEL c4 lee 2027-06-19")
  wait(1s)
  expect ask_coordinator("STATUS c4") == "PREPARING lee 2027-06-19 none awaiting=band"
  expect ask(:venue, "SHOW lee") == "BOOKED 2027-06-19 CANCELLING"
  expect ask(:venue, "BOOK roy 2027-06-19") == "NO date_booked"

  main_host().kill()
  start([])
  host("band").start()
  expect ending("c4") == "COMMITTED lee 2027-06-19 none"
  expect outcome_of("RESERVE r5 roy 2027-06-19") == "COMMITTED roy none 2027-06-19"
}

fn complete_a_half_booking() {
  expect ask(:venue, "BOOK ana 2027-08-07") == "BOOKED 2027-08-07"
  host("band").kill()
  _ = ask_coordinator("RESERVE r6 ana 2027-08-07")
  wait(1s)
  expect ask_coordinator("STATUS r6") == "PREPARING ana none 2027-08-07 awaiting=band"
  expect ask(:venue, "SHOW ana") == "BOOKED 2027-08-07 HOLDING 2027-08-07"
  expect ask(:caterer, "SHOW ana") == "HOLDING 2027-08-07"
  expect ask(:caterer, "BOOK ana 2027-08-07") == "NO already_moving"
  expect ask(:caterer, "BOOK joy 2027-08-07") == "NO date_held"

  host("band").start()
  expect ending("r6") == "COMMITTED ana none 2027-08-07"
  expect calendars("ana") == thrice("BOOKED 2027-08-07")
}

fn send_bad_requests() {
  for line in ["RESERVE r7 zoe 2027-02-29", "CANCEL c5 kim", "MOVE m3 kim 2027-07-10 none"] {
    expect ask_coordinator(line) == "ERR bad_request"
  }
}

fn play_season() {
  reserve_and_move()
  reserve_a_taken_date()
  clear_up_a_half_booking()
  book_a_cancelled_wedding_again()
  cancel_by_mistake()
  cancel_through_a_crash()
  complete_a_half_booking()
  send_bad_requests()
}

test "a planner reserves, moves and cancels weddings" { with_empty_calendars(() => play_season()) }

// ## Closures

fn close_for_a_tour() {
  expect ask(:band, "CLOSE tour 2027-09-04 2027-09-18") == "CLOSED 2027-09-04 2027-09-18"
  expect ask(:band, "BOOK fay 2027-09-04") == "NO date_closed"
  expect ask(:band, "BOOK fay 2027-09-18") == "NO date_closed"
  expect ask(:band, "BOOK fay 2027-09-19") == "BOOKED 2027-09-19"
  expect ask(:band, "BOOK gus 2027-09-03") == "BOOKED 2027-09-03"
  expect ask(:venue, "BOOK hal 2027-09-04") == "BOOKED 2027-09-04"
}

fn ask_for_a_closed_day() {
  expect outcome_of("MOVE m4 roy 2027-06-19 2027-09-11")
    == "ABORTED roy 2027-06-19 2027-09-11 cause=band:date_closed"
  expect calendars("roy") == thrice("BOOKED 2027-06-19")
  expect outcome_of("RESERVE r8 zoe 2027-09-11")
    == "ABORTED zoe none 2027-09-11 cause=band:date_closed"
  expect ask(:band, "BOOK lee 2027-09-11") == "NO cancelled"
  expect ask(:band, "BOOK roy 2027-09-11") == "NO booked_on_other_date"
}

fn close_around_a_wedding() {
  expect ask(:caterer, "CLOSE rest 2027-08-01 2027-08-14") == "NO date_booked"
  expect ask(:caterer, "BOOK ivy 2027-08-14") == "BOOKED 2027-08-14"
  expect ask(:caterer, "CLOSE ana 2027-08-08 2027-08-13") == "CLOSED 2027-08-08 2027-08-13"
  expect ask(:caterer, "SHOW ana") == "BOOKED 2027-08-07"
}

fn reopen_one_of_two_closures() {
  expect ask(:band, "CLOSE tour 2027-09-04 2027-09-12") == "ERR name_in_use"
  expect ask(:band, "CLOSE studio 2027-09-11 2027-09-11") == "CLOSED 2027-09-11 2027-09-11"

  host("band").kill()
  host("band").start()
  expect ask(:band, "BOOK jo 2027-09-18") == "NO date_closed"
  expect ask(:band, "REOPEN tour") == "REOPENED"
  expect ask(:band, "BOOK jo 2027-09-18") == "BOOKED 2027-09-18"
  expect ask(:band, "BOOK kay 2027-09-11") == "NO date_closed"
}

fn move_to_a_reopened_day() {
  expect ask(:venue, "REOPEN studio") == "ERR unknown_closure"
  expect ask(:band, "REOPEN studio") == "REOPENED"
  expect outcome_of("MOVE m5 roy 2027-06-19 2027-09-11") == "COMMITTED roy 2027-06-19 2027-09-11"
  expect ask(:venue, "CLOSE tour 2027-06-19 2027-06-20") == "CLOSED 2027-06-19 2027-06-20"
}

fn close_a_leap_year_and_no_more() {
  expect ask(:venue, "CLOSE works 2028-01-01 2028-12-31") == "CLOSED 2028-01-01 2028-12-31"
  expect ask(:venue, "BOOK max 2028-02-29") == "NO date_closed"
  for days in ["2028-01-01 2029-01-01", "2027-10-02 2027-10-01", "2027-10-02"] {
    expect ask(:venue, "CLOSE x {days}") == "ERR bad_request"
  }

  expect ask_coordinator("CLOSE x 2027-10-01 2027-10-02") == "ERR bad_request"
}

fn close_and_reopen_days() {
  close_for_a_tour()
  ask_for_a_closed_day()
  close_around_a_wedding()
  reopen_one_of_two_closures()
  move_to_a_reopened_day()
  close_a_leap_year_and_no_more()
}

test "after that season, the vendors close and reopen days" {
  with_empty_calendars(() => {
    play_season()
    close_and_reopen_days()
  })
}

// ## A shared, misplaced and slow band

fn share_the_band() {
  start_second_planner()
  expect outcome_of("RESERVE s1 kim 2027-07-10", at: "second")
    == "ABORTED kim none 2027-07-10 cause=band:other_planner"
  expect ask_at("second-venue", "SHOW kim") == unknown
  expect outcome_of("RESERVE s2 kim-b 2027-07-10", at: "second")
    == "ABORTED kim-b none 2027-07-10 cause=band:date_booked"
  expect outcome_of("RESERVE s3 lee 2027-10-02", at: "second") == "COMMITTED lee none 2027-10-02"
  expect outcome_of("RESERVE s4 fay 2027-09-19", at: "second") == "COMMITTED fay none 2027-09-19"
  expect outcome_of("RESERVE r9 lee 2027-10-09")
    == "ABORTED lee none 2027-10-09 cause=band:other_planner"
}

fn keep_planners_through_a_crash() {
  for machine in [host("band"), host("second"), main_host()] { machine.kill() }
  for machine in ["band", "second"] { host(machine).start() }
  start([])
  for machine in ["second-venue", "second-caterer"] {
    expect ask_at(machine, "BOOK kim 2027-07-10") == "BOOKED 2027-07-10"
  }

  expect outcome_of("MOVE s5 kim 2027-07-10 2027-07-17", at: "second")
    == "ABORTED kim 2027-07-10 2027-07-17 cause=band:other_planner"
  expect outcome_of("CANCEL s6 kim 2027-07-10", at: "second")
    == "ABORTED kim 2027-07-10 none cause=band:other_planner"
  expect ask(:band, "SHOW kim") == "BOOKED 2027-07-10"
  expect outcome_of("RESERVE r10 kim 2027-07-10") == "COMMITTED kim none 2027-07-10"
  expect outcome_of("MOVE m6 kim 2027-07-10 2027-07-17") == "COMMITTED kim 2027-07-10 2027-07-17"
}

fn wait_for_a_slow_band() {
  Links.treat(:band, "", :slow(15s))
  expect outcome_of("RESERVE r12 pat 2027-10-16") == "COMMITTED pat none 2027-10-16"
  Links.treat(:band, "", :slow(29s))
  expect outcome_of("MOVE m7 pat 2027-10-16 2027-10-23") == "COMMITTED pat 2027-10-16 2027-10-23"

  Links.treat(:band, "", :pass)
  Links.treat_next(:band, "", :lose)
  _ = ask_coordinator("CANCEL c6 pat 2027-10-23")
  wait(9s)
  expect ask_coordinator("STATUS c6") == "COMMITTED pat 2027-10-23 none"
}

fn share_and_trouble_the_band() {
  share_the_band()
  keep_planners_through_a_crash()
  abort_while_the_band_is_on_an_empty_folder("r11", "zoe", "2027-09-04")
  wait_for_a_slow_band()
  split_and_mend("m8", "ana", "2027-08-07", "2027-10-30")
  behind_stuck_commits(300, :lose, () => expect_prompt_reservation("r13", "sam", "2027-11-06"))
}

test "after those, a second planner shares the band, which is then misplaced, slow and stuck" {
  set_time_limit(120s)
  with_links(() => {
    play_season()
    close_and_reopen_days()
    share_and_trouble_the_band()
  })
}

// ## What those troubles left, and messages by hand

// Sam was reserved while the band was on an empty folder.
fn complete_what_the_band_missed() {
  main_host().kill()
  start([])
  expect ask_coordinator("STATUS m8")
    == "ABORTING ana 2027-08-07 2027-10-30 cause=band:silent"
      + " awaiting=venue,caterer conflict=venue,caterer"
  expect ask(:band, "SHOW sam") == unknown
  expect outcome_of("MOVE m9 sam 2027-11-06 2027-11-13")
    == "ABORTED sam 2027-11-06 2027-11-13 cause=band:unknown_wedding"
  expect outcome_of("RESERVE r14 sam 2027-11-06") == "COMMITTED sam none 2027-11-06"
  expect calendars("sam") == thrice("BOOKED 2027-11-06")
}

fn take_over_from_the_second_planner() {
  since = checkpoint()
  host("second").kill()
  host("spare").start_service(second_coordinator)
  status = outcome_of("CANCEL s7 lee 2027-10-02", at: "spare")
  refuser = Vendor.all.first_where(
    it => status == "ABORTED lee 2027-10-02 none cause={it.name}:other_planner"
  ) else panic("s7 ended {status}")

  machine = if refuser is :band { "band" } else { "second-{refuser.name}" }
  id = logged_word(since, machine, `"lee" belongs to planner `)
  host("spare").kill()
  expect host("spare").run_command("{second_coordinator} --take-over {id}").exit_code == 2

  host("heir").start_service("{second_coordinator} --take-over {id}")
  expect ask_coordinator("STATUS s3", at: "heir") == "ERR unknown_move"
  expect outcome_of("CANCEL s3 lee 2027-10-02", at: "heir") == "COMMITTED lee 2027-10-02 none"
  expect outcome_of("RESERVE r15 lee 2027-10-09") == "COMMITTED lee none 2027-10-09"
  expect outcome_of("RESERVE s8 lee 2027-10-09", at: "heir")
    == "ABORTED lee none 2027-10-09 cause=band:other_planner"
}

fn quote_a_receipt_by_hand() {
  prepare = "PREPARE_RESERVE band t1 una 2027-12-04 planner=p1"
  yes = ask(:band, prepare)
  receipt = yes.strip_prefix("YES receipt=") else panic("the band replied {yes}")
  start_band_on("data")
  expect ask(:band, prepare) == yes

  expect ask(:band, "COMMIT band t1 planner=p1 receipt=wrong") == "ERR conflict"
  expect ask(:band, "ABORT band t1 planner=p1 receipt=none") == "ERR conflict"
  expect ask(:band, "COMMIT band t1 receipt={receipt} planner=p1") == "ERR bad_request"
  expect ask(:band, "SHOW una") == "HOLDING 2027-12-04"
  expect ask(:band, "COMMIT band t1 planner=p1 receipt={receipt}") == "COMMITTED"
  expect ask(:band, "PREPARE_CANCEL band t2 una 2027-12-04") == "NO other_planner"
}

fn cancel_the_wrong_date_by_hand() {
  prepare = "PREPARE_CANCEL band t3 gus 2027-12-11"
  expect ask(:band, prepare) == "YES not_booked"
  expect ask(:band, "SHOW gus") == "BOOKED 2027-09-03 CANCELLING"
  expect ask(:band, "COMMIT band t3") == "COMMITTED"

  start_band_on("data")
  expect ask(:band, prepare) == "YES not_booked"
  expect ask(:band, "ABORT band t3") == "ERR conflict"
  expect ask(:band, "SHOW gus") == "CANCELLED"
}

fn close_a_day_that_is_being_left() {
  plan = "kim 2027-07-17 2027-07-24"
  Links.treat(:venue, "", :hold_back)
  _ = ask_coordinator("MOVE m10 {plan}")
  expect status_becomes("m10", "PREPARING {plan} awaiting=venue")
  expect ask(:band, "CLOSE rest 2027-07-24 2027-07-25") == "NO date_held"
  expect ask(:band, "CLOSE rest 2027-07-17 2027-07-24") == "NO date_booked"

  Links.treat(:venue, "", :pass)
  expect ending("m10") == "COMMITTED {plan}"
  expect ask(:band, "CLOSE rest 2027-07-17 2027-07-18") == "CLOSED 2027-07-17 2027-07-18"
}

// A refused BOOK isn't remembered, but an aborted move is.
fn repeat_refused_requests() {
  (book, reserve) = ("BOOK vi 2027-07-18", "RESERVE r16 wu 2027-07-17")
  aborted = "ABORTED wu none 2027-07-17 cause=band:date_closed"
  expect ask(:band, book) == "NO date_closed"
  expect outcome_of(reserve) == aborted
  expect ask(:band, "REOPEN rest") == "REOPENED"
  expect ask(:band, "CLOSE rest 2027-07-17 2027-07-18") == "NO reopened"

  expect ask(:band, book) == "BOOKED 2027-07-18"
  expect ask_coordinator(reserve) == aborted
}

test "after all that, a lost planner is taken over, and requests are sent by hand and again" {
  set_time_limit(120s)
  with_links(() => {
    play_season()
    close_and_reopen_days()
    share_and_trouble_the_band()
    complete_what_the_band_missed()
    take_over_from_the_second_planner()
    quote_a_receipt_by_hand()
    cancel_the_wrong_date_by_hand()
    close_a_day_that_is_being_left()
    repeat_refused_requests()
  })
}
