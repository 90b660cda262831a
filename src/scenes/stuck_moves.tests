// Moves that a vendor won't confirm, which mustn't hold up the others.
import server/scenarios { checkpoint, power_loss, start, wait }
import ./support/asking { ask_coordinator, logged_messages, ticket_of }
import ./support/links { Fate, Links }
import ./support/servers { with_links }
import ./support/troubles { ask_for_crowd, behind_stuck_commits, expect_prompt_reservation }

with scenarios
with Links = links.no_faults()

test "a reservation commits within five seconds, behind 300 that the band rejects" {
  set_time_limit(120s)
  with_links(() => {
    loss = each(Fate.lose, :hang_up)
    behind_stuck_commits(300, loss, () => expect_prompt_reservation("r1", "sam", "2027-11-06"))
  })
}

test "whichever outcomes a vendor keeps rejecting, and however, a new move isn't held up" {
  set_time_limit(120s)
  with_links(() => {
    (request, outcome) = each(("RESERVE", "COMMIT"), ("CANCEL", "ABORT"))
    rejection = each("ERR conflict", "ERR try_again")
    since = checkpoint()
    Links.treat(:band, outcome, :answer(rejection))
    ask_for_crowd(request, 100)
    wait(10s)

    // From here on, it rejects only the crowd's.
    Links.treat(:band, outcome, :pass)
    for prepare in logged_messages(since, "PREPARE") {
      Links.treat(:band, "{outcome} band {ticket_of(prepare)}", :answer(rejection))
    }

    if each(false, true) {
      power_loss()
      start([])
    }

    expect_prompt_reservation("r1", "sam", "2027-11-06")
  })
}

test "however a vendor's outcomes are lost, it's still asked at once about a new move" {
  with_links(() => {
    Links.treat(:band, "COMMIT", each(Fate.lose, :hang_up))
    ask_for_crowd("RESERVE", 100)
    wait(1s * each(3, 40))
    _ = ask_coordinator("RESERVE r1 sam 2027-11-06")
    wait(1s)
    expect ask_coordinator("STATUS r1") == "COMMITTING sam none 2027-11-06 awaiting=band"
  })
}
