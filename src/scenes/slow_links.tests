// Replies that come late, and messages that have to be sent again.
import server/scenarios { set_disk_fault, wait, write_bytes }
import ./support/asking { ask_coordinator, book_lee, calendars, ending, outcome_of }
import ./support/links { Fate, Links }
import ./support/samples { lee_plan, moved, thrice }
import ./support/servers { with_links }

with scenarios
with Links = links.no_faults()

test "a move commits if each of a vendor's replies takes anything under 30 seconds" {
  set_time_limit(120s)
  with_links(() => {
    book_lee()
    delay = 1s * each(1, 5, 6, 10, 14, 15, 20, 25, 29)
    Links.treat(:band, "", each(Fate.late(delay), :slow(delay)))
    _ = ask_coordinator("MOVE m1 {lee_plan}")
    wait(3m)
    expect ask_coordinator("STATUS m1") == "COMMITTED {lee_plan}"
    expect calendars("lee") == thrice(moved)
  })
}

type Seconds = Int where 0 <= it <= 35
type Mishap = yes_after(Seconds) | lost | hung_up | told_to_try_again
type Mishaps = List<Mishap> where it.size <= 8

fn Mishap.fate(self) -> Fate {
  match self {
    :yes_after(seconds) => :slow(1s * seconds)
    :lost => :lose
    :hung_up => :hang_up
    :told_to_try_again => :answer("ERR try_again")
  }
}

test "whatever becomes of a PREPARE's other copies, a yes that's back in time counts" (
  mishaps: Mishaps,
) {
  set_time_limit(120s)
  with_links(() => {
    for mishap in mishaps { Links.treat_next(:band, "PREPARE", mishap.fate()) }
    Links.treat(:band, "PREPARE", :lose)
    status = outcome_of("RESERVE r1 lee 2027-06-12")

    // A yes that comes within a moment of the deadline may go either way.
    copies = Links.arrivals("PREPARE_RESERVE band")
    yes_times = copies.filter_map(it => {
      if it.fate is :slow(delay) { it.at + delay - copies[0].at } else { none }
    })

    first_yes = yes_times.min() else 1h
    if first_yes < 29.9s { expect status == "COMMITTED lee none 2027-06-12" }
    if first_yes >= 30s {
      expect status == "ABORTED lee none 2027-06-12 cause=band:silent"
    }

    // Until then, the band never went much over five seconds without being asked.
    times = copies.map(it => it.at - copies[0].at) + [min(first_yes, 30s)]
    for i in 1..times.size { expect times[i] - times[i - 1] <= 5.5s }
  })
}

test "a message that's lost is sent again in five seconds, and after a hang-up much sooner" {
  with_links(() => {
    verb = each("PREPARE_RESERVE", "COMMIT")
    fates = each<List<Fate>>([:lose], [:hang_up], [:lose, :hang_up], [:hang_up, :lose])
    for fate in fates { Links.treat_next(:band, verb, fate) }
    expect outcome_of("RESERVE r1 lee 2027-06-12").starts_with("COMMITTED")

    copies = Links.arrivals("{verb} band")
    expect copies.size == fates.size + 1
    for i, fate in fates {
      expect copies[i + 1].at - copies[i].at <= if fate is :lose { 5.3s } else { 600ms }
    }
  })
}

test "a yes that's back in time counts, though a slow disk saves it after the deadline" {
  with_links(() => {
    Links.treat(:band, "PREPARE", :slow(28s))
    _ = ask_coordinator("RESERVE r1 lee 2027-06-12")
    wait(26s)
    set_disk_fault(:slow(6s))
    _ = write_bytes("another planner", "RESERVE r2 kim 2027-06-13\n", 100ms)
    wait(10s)
    set_disk_fault(:ok)
    expect ending("r1") == "COMMITTED lee none 2027-06-12"
  })
}
