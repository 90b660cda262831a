// A vendor by itself: its bookings, holds and closures, through crashes and a bad disk.
import tasks
import server/scenarios { day, power_loss, set_disk_fault, start, wait, write_bytes }
import ./support/asking { send }
import ./support/samples { close_tour, each_kind, tour_closed, unmoved }
import ./support/servers { with_band }

with scenarios

// ## Bookings and holds

test "a wedding has one date, a date has one wedding, and both survive a power failure" {
  with_band(() => {
    expect send("before", "SHOW lee") == "ERR unknown_wedding"
    expect send("before", "BOOK lee 2027-06-12") == "BOOKED 2027-06-12"

    power_loss()
    start([])
    expect send("after", "BOOK lee 2027-06-12") == "BOOKED 2027-06-12"
    expect send("after", "BOOK lee 2027-06-13") == "NO booked_on_other_date"
    expect send("after", "BOOK kim 2027-06-12") == "NO date_booked"
    expect send("after", "SHOW lee") == "BOOKED 2027-06-12"
    expect send("after", "SHOW kim") == "ERR unknown_wedding"
  })
}

test "when two weddings ask for one date at once, one gets it" {
  with_band(() => {
    replies = simulate(only: [], () => {
      tasks.map(["lee", "kim"], wedding => send(wedding, "BOOK {wedding} 2027-06-12"))
    })

    expect replies.sorted() == ["BOOKED 2027-06-12", "NO date_booked"]
  })
}

test "a booking that can't be saved isn't confirmed" {
  with_band(() => {
    set_disk_fault(:full)
    expect send("client", "BOOK lee 2027-06-12") == "ERR try_again"
    expect send("client", "SHOW lee") == "ERR unknown_wedding"

    set_disk_fault(:ok)
    expect send("client", "BOOK lee 2027-06-12") == "BOOKED 2027-06-12"
  })
}

test "a line that isn't a request closes the connection, and the lines after it aren't run" {
  with_band(() => {
    too_long = "a".repeat(2_000)
    for line in ["", "HELLO", "BOOK lee", "BOOK Lee 2027-06-12", "BOOK lee 2027-02-29", too_long] {
      reply = write_bytes("stranger {line.size}", "{line}\nBOOK lee 2027-06-12\n", 1s)
      expect reply.bytes() == "ERR bad_request\n"
      expect reply.is_closed()
    }

    expect send("client", "SHOW lee") == "ERR unknown_wedding"
  })
}

test "the longest request is read whole" {
  with_band(() => {
    name = "a".repeat(64)
    line = "PREPARE caterer {name} {name} 2027-06-12 2027-06-19 planner={name} receipt={name}"
    expect line.size == 313
    expect send("client", line) == "ERR wrong_vendor"
  })
}

test "a hold outlasts a power failure and a year of silence" {
  with_band(() => {
    _ = send("before", "BOOK lee 2027-06-12")
    expect send("before", "PREPARE band t1 lee 2027-06-12 2027-06-19") == "YES"

    power_loss()
    start([])
    wait(day * 365, jumps: 10)
    expect send("after", "SHOW lee") == "BOOKED 2027-06-12 HOLDING 2027-06-19"
    expect send("after", "BOOK kim 2027-06-19") == "NO date_held"
    expect send("after", "COMMIT band t1") == "COMMITTED"
    expect send("after", "SHOW lee") == "BOOKED 2027-06-19"
  })
}

test "a reservation's hold outlasts a power failure, whether or not the wedding is booked there" {
  with_band(() => {
    (is_booked, shown) = each((false, "HOLDING 2027-06-12"), (true, "{unmoved} HOLDING 2027-06-12"))
    if is_booked { _ = send("before", "BOOK lee 2027-06-12") }
    expect send("before", "PREPARE_RESERVE band t1 lee 2027-06-12") == "YES"

    power_loss()
    start([])
    wait(day * 365, jumps: 10)
    expect send("after", "SHOW lee") == shown
    expect send("after", "COMMIT band t1") == "COMMITTED"
    expect send("after", "SHOW lee") == unmoved
  })
}

test "a cancellation outlasts a power failure, both before and after its commit" {
  with_band(() => {
    (is_booked, answer, shown) =
      each((true, "YES", "{unmoved} CANCELLING"), (false, "YES not_booked", "CANCELLING"))

    if is_booked { _ = send("before", "BOOK lee 2027-06-12") }
    expect send("before", "PREPARE_CANCEL band t1 lee 2027-06-12") == answer

    power_loss()
    start([])
    wait(day * 365, jumps: 10)
    expect send("during", "SHOW lee") == shown
    expect send("during", "COMMIT band t1") == "COMMITTED"

    power_loss()
    start([])
    expect send("after", "PREPARE_CANCEL band t1 lee 2027-06-12") == answer
    expect send("after", "BOOK lee 2027-06-12") == "NO cancelled"
    expect send("after", "SHOW lee") == "CANCELLED"
  })
}

test "an outcome that can't be saved isn't confirmed, and can be sent again" {
  with_band(() => {
    kind = each_kind()
    (request, reply, shown) = each(
      ("COMMIT band t1", "COMMITTED", kind.after),
      ("ABORT band t1", "ABORTED", kind.before),
      ("ABORT band unheard-of", "ABORTED", kind.agreed),
    )

    _ = send("before", "BOOK lee 2027-06-12")
    expect send("before", kind.prepare("t1")) == "YES"

    set_disk_fault(:full)
    expect send("before", request) == "ERR try_again"
    expect send("before", kind.show()) == kind.agreed

    set_disk_fault(:ok)
    expect send("before", request) == reply
    power_loss()
    start([])
    expect send("after", kind.show()) == shown
  })
}

test "a vendor doesn't answer for another" {
  with_band(() => {
    kind = each_kind()
    _ = send("client", "BOOK lee 2027-06-12")
    expect send("client", kind.prepare("t1").replace("band", "venue")) == "ERR wrong_vendor"
    expect send("client", kind.show()) == kind.before
  })
}

test "whatever fails, a vendor that said yes has the hold" {
  with_band(() => {
    kind = each_kind()
    _ = send("setup", "BOOK lee 2027-06-12")

    // A repeat mustn't be answered ahead of the first message's save.
    replies = simulate(() => {
      tasks.map_index(2, i => send("client {i}", kind.prepare("t1")))
    })

    power_loss()
    start([])
    shown = send("reader", kind.show())
    expect shown == kind.agreed or (shown == kind.before and not replies.has("YES"))
  })
}

// ## Closures

test "a closure outlasts a power failure, and so does its reopening" {
  with_band(() => {
    expect send("before", close_tour) == tour_closed

    power_loss()
    start([])
    expect send("during", "BOOK kim 2027-06-26") == "NO date_closed"
    expect send("during", "PREPARE_RESERVE band t1 kim 2027-06-19") == "NO date_closed"
    expect send("during", "CLOSE tour 2027-06-19 2027-06-27") == "ERR name_in_use"
    expect send("during", close_tour) == tour_closed
    expect send("during", "REOPEN tour") == "REOPENED"

    power_loss()
    start([])
    expect send("after", close_tour) == "NO reopened"
    expect send("after", "BOOK kim 2027-06-26") == "BOOKED 2027-06-26"
    expect send("after", "REOPEN tour") == "REOPENED"
    expect send("after", "REOPEN kim") == "ERR unknown_closure"
  })
}

test "a closure or a reopening that can't be saved isn't confirmed" {
  with_band(() => {
    set_disk_fault(:full)
    expect send("client", close_tour) == "ERR try_again"
    set_disk_fault(:ok)
    expect send("client", "REOPEN tour") == "ERR unknown_closure"
    expect send("client", close_tour) == tour_closed

    set_disk_fault(:full)
    expect send("client", "REOPEN tour") == "ERR try_again"
    set_disk_fault(:ok)
    expect send("client", "BOOK kim 2027-06-19") == "NO date_closed"
  })
}

test "whatever fails, a closure that was confirmed is there, and none is there in part" {
  with_band(() => {
    replies = simulate(() => tasks.map_index(2, i => send("client {i}", close_tour)))

    power_loss()
    start([])
    bookings = [send("reader", "BOOK kim 2027-06-19"), send("reader", "BOOK roy 2027-06-26")]
    expect bookings == ["NO date_closed", "NO date_closed"]
      or (bookings == ["BOOKED 2027-06-19", "BOOKED 2027-06-26"] and not replies.has(tour_closed))
  })
}

test "whatever fails, a reopening that was confirmed stands, and leaves another closure alone" {
  with_band(() => {
    _ = send("setup", close_tour)
    _ = send("setup", "CLOSE studio 2027-06-26 2027-06-30")
    replies = simulate(() => tasks.map_index(2, i => send("client {i}", "REOPEN tour")))

    power_loss()
    start([])
    expect send("reader", "BOOK roy 2027-06-26") == "NO date_closed"
    booking = send("reader", "BOOK kim 2027-06-19")
    expect booking == "BOOKED 2027-06-19"
      or (booking == "NO date_closed" and not replies.has("REOPENED"))
  })
}

test "when a day is closed and booked at once, just one of them succeeds" {
  with_band(() => {
    requests = [close_tour, "BOOK kim 2027-06-26"]
    replies = simulate(only: [], () => tasks.map(requests, request => send(request, request)))
    expect replies == [tour_closed, "NO date_closed"]
      or replies == ["NO date_booked", "BOOKED 2027-06-26"]
  })
}
