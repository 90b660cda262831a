// What RESERVE and CANCEL do to half bookings and cancelled weddings.
import server/scenarios { heal_network, host, partition, wait }
import /src/terms { Vendor }
import ./support/asking { ask, ask_coordinator, calendars, ending, outcome_of }
import ./support/samples { thrice, unknown }
import ./support/servers { with_everyone }

with scenarios

test "a reservation books a wedding with all three, and completes a half booking" {
  with_everyone(() => {
    for vendor in Vendor.all.first_items(each(0..=3)) { _ = ask(vendor, "BOOK kim 2027-07-03") }
    expect outcome_of("RESERVE r1 kim 2027-07-03") == "COMMITTED kim none 2027-07-03"
    expect calendars("kim") == thrice("BOOKED 2027-07-03")
    expect ask_coordinator("RESERVE r1 kim 2027-07-03") == "COMMITTED kim none 2027-07-03"
    expect ask_coordinator("MOVE r1 kim 2027-06-26 2027-07-03") == "ERR name_in_use"
  })
}

test "a reservation that one vendor refuses leaves the other two as they were" {
  with_everyone(() => {
    _ = ask(:venue, "BOOK kim 2027-07-03")
    _ = ask(:band, "BOOK gig 2027-07-03")
    expect outcome_of("RESERVE r1 kim 2027-07-03")
      == "ABORTED kim none 2027-07-03 cause=band:date_booked"
    expect calendars("kim") == ["BOOKED 2027-07-03", unknown, unknown]
    expect ask(:caterer, "BOOK roy 2027-07-03") == "BOOKED 2027-07-03"
  })
}

test "a cancellation clears a half booking, and frees whichever date each vendor had" {
  with_everyone(() => {
    _ = ask(:venue, "BOOK kim 2027-07-03")
    _ = ask(:caterer, "BOOK kim 2027-07-10")
    date = each("2027-07-03", "2027-07-10")
    expect outcome_of("CANCEL c1 kim {date}") == "COMMITTED kim {date} none"
    expect calendars("kim") == thrice("CANCELLED")
    expect ask(:venue, "BOOK roy 2027-07-03") == "BOOKED 2027-07-03"
    expect ask(:caterer, "BOOK roy 2027-07-10") == "BOOKED 2027-07-10"

    expect outcome_of("CANCEL c2 kim {date}") == "ABORTED kim {date} none cause=not_booked"
    expect calendars("kim") == thrice("CANCELLED")
  })
}

test "a cancelled wedding shows only what's awaited, and is cancelled again if that aborts" {
  with_everyone(() => {
    _ = outcome_of("CANCEL c1 lee 2027-06-12")
    (verb, shown) = each(("RESERVE", "HOLDING 2027-06-12"), ("CANCEL", "CANCELLING"))
    partition([host("band")])
    _ = ask_coordinator("{verb} m1 lee 2027-06-12")
    wait(1s)
    expect calendars("lee") == [shown, shown, "CANCELLED"]
    expect ask(:venue, "BOOK lee 2027-06-12") == "NO already_moving"

    wait(30s)
    heal_network()
    expect ending("m1").ends_with(" cause=band:silent")
    expect calendars("lee") == thrice("CANCELLED")
  })
}
