// Servers whose memory is full. A simulated shortage is past the store's own limit too, so the log
// tells who refused.
import runtime
import server/scenarios { checkpoint }
import ./support/asking { send }
import ./support/samples { close_tour, each_kind, tour_closed, unmoved }
import ./support/servers { with_band, with_coordinator }

with scenarios

test "a full vendor takes nothing new, but answers repeats and ends its holds" {
  with_band(() => {
    kind = each_kind()
    _ = send("client", "BOOK lee 2027-06-12")
    _ = send("client", kind.prepare("t1"))
    runtime.simulate_memory_shortage(true)

    (request, percent) = each(
      ("BOOK kim 2027-06-05", 50),
      ("CLOSE tour 2027-06-05 2027-06-06", 50),
      ("PREPARE band t2 kim 2027-06-05 2027-06-06", 50),
      ("PREPARE_RESERVE band t2 kim 2027-06-05", 50),
      ("PREPARE_CANCEL band t2 kim 2027-06-05", 50),
      ("ABORT band t2", 65),
    )
    since = checkpoint()
    expect send("client", request) == "ERR try_again"
    expect since.was_logged("over {percent}% full")

    expect send("client", "BOOK lee 2027-06-12") == unmoved
    expect send("client", kind.prepare("t1")) == "YES"
    (order, reply, shown) =
      each(("COMMIT", "COMMITTED", kind.after), ("ABORT", "ABORTED", kind.before))
    expect send("client", "{order} band t1") == reply
    expect send("client", kind.show()) == shown
  })
}

test "a full vendor answers a repeated CLOSE, and still reopens" {
  with_band(() => {
    _ = send("client", close_tour)
    runtime.simulate_memory_shortage(true)
    expect send("client", close_tour) == tour_closed
    expect send("client", "REOPEN tour") == "REOPENED"
    expect send("client", close_tour) == "NO reopened"
  })
}

test "a full coordinator takes no new move, but answers a repeat" {
  with_coordinator(() => {
    kind = each_kind()
    status = send("planner", kind.request())
    runtime.simulate_memory_shortage(true)

    since = checkpoint()
    expect send("planner", kind.request().replace("m1", "m2")) == "ERR try_again"
    expect since.was_logged("over 50% full")
    expect send("planner", kind.request()) == status
  })
}
