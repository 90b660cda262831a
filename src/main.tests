// These tests run the real main on a simulated network, disk and clock.
import tasks
import server/scenarios { day, power_loss, set_disk_fault, start, wait, write_bytes }

with scenarios

// Sends a request on the named connection, which stays open. Returns the reply, which is empty if
// there wasn't one.
fn send(connection: Str, request: Str) -> Text {
  write_bytes(connection, "{request}\n", 10s).bytes().utf8_lossy().trim_end()
}

// ## A vendor by itself

fn with_band(scene: fn()) {
  scenarios.run(
    main,
    settings: ["vendor", "band", "--listen", "127.0.0.1:8090", "--data", "data"],
    scene,
  )
}

test "a wedding has one date, a date has one wedding, and both survive a power failure" {
  with_band(() => {
    expect send("before", "SHOW lee") == "ERR unknown_wedding"
    expect send("before", "BOOK lee 2027-06-12") == "BOOKED 2027-06-12"

    power_loss()
    start([])
    expect send("after", "BOOK lee 2027-06-12") == "BOOKED 2027-06-12"
    expect send("after", "BOOK lee 2027-06-13") == "NO booked_on_other_date"
    expect send("after", "BOOK kim 2027-06-12") == "NO date_booked"
    expect send("after", "SHOW lee") == "BOOKED 2027-06-12"
    expect send("after", "SHOW kim") == "ERR unknown_wedding"
  })
}

test "when two weddings ask for one date at once, one gets it" {
  with_band(() => {
    replies = simulate(only: [], () => {
      tasks.map(["lee", "kim"], wedding => send(wedding, "BOOK {wedding} 2027-06-12"))
    })

    expect replies.sorted() == ["BOOKED 2027-06-12", "NO date_booked"]
  })
}

test "a booking that can't be saved isn't confirmed" {
  with_band(() => {
    set_disk_fault(:full)
    expect send("client", "BOOK lee 2027-06-12") == "ERR try_again"
    expect send("client", "SHOW lee") == "ERR unknown_wedding"

    set_disk_fault(:ok)
    expect send("client", "BOOK lee 2027-06-12") == "BOOKED 2027-06-12"
  })
}

test "a line that isn't a request closes the connection, and the lines after it aren't run" {
  with_band(() => {
    too_long = "a".repeat(2_000)
    for line in ["", "HELLO", "BOOK lee", "BOOK Lee 2027-06-12", "BOOK lee 2027-02-29", too_long] {
      reply = write_bytes("stranger {line.size}", "{line}\nBOOK lee 2027-06-12\n", 1s)
      expect reply.bytes() == "ERR bad_request\n"
      expect reply.is_closed()
    }

    expect send("client", "SHOW lee") == "ERR unknown_wedding"
  })
}

test "a hold outlasts a power failure and a year of silence" {
  with_band(() => {
    _ = send("before", "BOOK lee 2027-06-12")
    expect send("before", "PREPARE band t1 lee 2027-06-12 2027-06-19") == "YES"

    power_loss()
    start([])
    wait(day * 365, jumps: 10)
    expect send("after", "SHOW lee") == "BOOKED 2027-06-12 HOLDING 2027-06-19"
    expect send("after", "BOOK kim 2027-06-19") == "NO date_held"
    expect send("after", "COMMIT band t1") == "COMMITTED"
    expect send("after", "SHOW lee") == "BOOKED 2027-06-19"
  })
}

test "a vendor doesn't answer for another" {
  with_band(() => {
    _ = send("client", "BOOK lee 2027-06-12")
    expect send("client", "PREPARE venue t1 lee 2027-06-12 2027-06-19") == "ERR wrong_vendor"
    expect send("client", "SHOW lee") == "BOOKED 2027-06-12"
  })
}

test "whatever fails, a vendor that said yes has the hold" {
  with_band(() => {
    _ = send("setup", "BOOK lee 2027-06-12")

    // A repeat mustn't be answered ahead of the first message's save.
    replies = simulate(() => {
      tasks.map_index(2, i => send("client {i}", "PREPARE band t1 lee 2027-06-12 2027-06-19"))
    })

    power_loss()
    start([])
    shown = send("reader", "SHOW lee")
    expect shown == "BOOKED 2027-06-12 HOLDING 2027-06-19"
      or (shown == "BOOKED 2027-06-12" and not replies.has("YES"))
  })
}

// ## The coordinator

const lee_plan = "lee 2027-06-12 2027-06-19"

fn with_coordinator(scene: fn()) {
  scenarios.run(
    main,
    settings: ["coordinator", "--listen", "127.0.0.1:8090", "--data", "data"],
    scene,
  )
}

test "a move's name starts one move, even after a power failure" {
  with_coordinator(() => {
    preparing = "PREPARING {lee_plan} awaiting=venue,caterer,band"
    expect send("before", "STATUS m1") == "ERR unknown_move"
    expect send("before", "MOVE m1 {lee_plan}") == preparing

    power_loss()
    start([])
    expect send("after", "MOVE m1 lee 2027-06-12 2027-06-26") == "ERR name_in_use"
    expect send("after", "MOVE m1 {lee_plan}") == preparing
    expect send("after", "STATUS m1") == preparing
    expect send("after", "MOVE m2 lee 2027-06-12 2027-06-12") == "ERR bad_request"
  })
}

test "a move that nobody answers is called off at its deadline, which a repeat doesn't extend" {
  with_coordinator(() => {
    _ = send("planner", "MOVE m1 {lee_plan}")
    wait(28s)
    expect send("planner", "MOVE m1 {lee_plan}").starts_with("PREPARING")
    wait(3s)
    expect send("planner", "STATUS m1")
      == "ABORTING {lee_plan} cause=venue:silent,caterer:silent,band:silent awaiting=venue,caterer,band"
  })
}
