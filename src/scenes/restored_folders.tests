// Servers that are started on an old copy of their folder, or on the wrong one.
import server/scenarios { checkpoint, host, power_loss, start, wait }
import /src/terms { Vendor }
import ./support/asking {
  ask, ask_coordinator, book_lee, calendars, ending, logged_messages, status_becomes, ticket_of,
}
import ./support/links { Links }
import ./support/samples { Kind, each_kind, thrice }
import ./support/servers { start_band_on, with_links }
import ./support/troubles { abort_while_the_band_is_on_an_empty_folder, split_and_mend }

with scenarios
with Links = links.no_faults()

test "when a restore has split a wedding, the status says who contradicts it" {
  with_links(() => {
    book_lee()
    split_and_mend("m1", "lee", "2027-06-12", "2027-06-19")
  })
}

type Behavior = conflict | try_again | answer_something_else | hang_up | confirm
type Spell = behave(Vendor, Behavior) | coordinator_loses_power
type Spells = List<Spell> where it.size <= 6

fn tagged(tag: Str, vendors: Set<Vendor>) -> Text {
  names = Vendor.all.filter(vendor => vendors.has(vendor)).map(vendor => vendor.name)
  if names.is_empty() { "" } else { " {tag}={names.join(",")}" }
}

test "a status names just the awaited vendors whose latest reply was a conflict" (
  will_commit: Bool,
  spells: Spells,
) {
  set_time_limit(120s)
  with_links(() => {
    (verb, stage, end, plan) = if will_commit {
      ("RESERVE", "COMMITTING", "COMMITTED", "lee none 2027-06-12")
    } else {
      ("CANCEL", "ABORTING", "ABORTED", "lee 2027-06-12 none cause=not_booked")
    }

    for vendor in Vendor.all {
      Links.treat(vendor, "", :hang_up)
      Links.treat(vendor, "PREPARE", :pass)
    }

    _ = ask_coordinator("{verb} m1 lee 2027-06-12")
    var awaited = Set.of(Vendor.all), in_conflict = Set<Vendor>()
    for spell in spells {
      match spell {
        :behave(vendor, behavior) => {
          Links.treat(vendor, if will_commit { "COMMIT" } else { "ABORT" }, match behavior {
            :conflict => :answer("ERR conflict")
            :try_again => :answer("ERR try_again")
            :answer_something_else => :answer(if will_commit { "ABORTED" } else { "COMMITTED" })
            :hang_up => :hang_up
            :confirm => :pass
          })

          if behavior is :confirm { awaited.swap_remove(vendor) }
          if behavior is not :hang_up { in_conflict.swap_remove(vendor) }
          if behavior is :conflict and awaited.has(vendor) { in_conflict.add(vendor) }
          wait(7s)
        }
        :coordinator_loses_power => {
          wait(1s)
          power_loss()
          start([])
        }
      }

      expect ask_coordinator("STATUS m1")
        == "{if awaited.is_empty() { end } else { stage }} {plan}"
          + "{tagged("awaiting", awaited)}{tagged("conflict", in_conflict)}"
    }
  })
}

test "a band on an empty folder can't confirm the abort of a move that it had agreed to" {
  with_links(() => {
    _ = ask(:venue, "BOOK hal 2027-09-04")
    abort_while_the_band_is_on_an_empty_folder("r1", "zoe", "2027-09-04")
  })
}

// What the band may be started on by mistake. A late copy of the PREPARE may reach it there.
type WrongFolder = empty | with_same_bookings | with_date_taken | copy_from_before_the_move

// Has the band say yes to m1, and then run on a wrong folder until the move is stuck. Returns the
// PREPARE that it was sent.
fn get_stuck(kind: Kind, will_commit: Bool, folder: WrongFolder, gets_late_copy: Bool) -> Text {
  book_lee()
  if folder is :copy_from_before_the_move {
    host("band").edit_disk(disk => {
      for path, contents in copy disk.files {
        disk.files[path.replace("data/", "wrong/")] = contents
      }
    })
  }

  since = checkpoint()
  Links.treat(:venue, "", :hold_back)
  _ = ask_coordinator(kind.request())
  expect status_becomes("m1", "PREPARING {kind.plan} awaiting=venue")
  prepare = logged_messages(since, "PREPARE")[0]

  start_band_on("wrong")
  if folder is :with_same_bookings { _ = ask(:band, "BOOK lee 2027-06-12") }
  if folder is :with_date_taken { _ = ask(:band, "BOOK kim 2027-06-19") }
  if gets_late_copy { _ = ask(:band, prepare) }

  Links.treat(:venue, "", :pass)
  if not will_commit { Links.treat(:venue, "PREPARE", :answer("NO date_held")) }
  wait(40s)
  expect ask_coordinator("STATUS m1")
    == if will_commit {
      "COMMITTING {kind.plan} awaiting=band conflict=band"
    } else {
      "ABORTING {kind.plan} cause=venue:date_held awaiting=band conflict=band"
    }

  prepare
}

test "a move is over only once the calendar whose yes was counted has confirmed it" {
  set_time_limit(120s)
  with_links(() => {
    (kind, will_commit, folder) = (each_kind(), each(true, false), each(WrongFolder.all))
    _ = get_stuck(kind, will_commit, folder, gets_late_copy: each(false, true))

    start_band_on("data")
    expect ending("m1").starts_with(if will_commit { "COMMITTED" } else { "ABORTED" })
    expect calendars(kind.wedding()) == thrice(if will_commit { kind.after } else { kind.before })
  })
}

// README.md gives these steps.
test "if that calendar is gone for good, a person ends the move at its replacement" {
  set_time_limit(120s)
  with_links(() => {
    (kind, will_commit) = (each_kind(), each(true, false))
    prepare = get_stuck(kind, will_commit, :with_same_bookings, gets_late_copy: each(false, true))
    ticket = ticket_of(prepare)
    if will_commit {
      expect ask(:band, prepare).starts_with("YES")
      expect ask(:band, "COMMIT band {ticket}") == "COMMITTED"
    } else {
      expect ask(:band, "ABORT band {ticket}") == "ABORTED"
    }

    expect ending("m1").starts_with(if will_commit { "COMMITTED" } else { "ABORTED" })
    expect calendars(kind.wedding()) == thrice(if will_commit { kind.after } else { kind.before })
  })
}
