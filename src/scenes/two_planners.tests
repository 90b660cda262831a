// Two planners who share the band.
import tasks
import server/scenarios { checkpoint, host, main_host, start, wait }
import ./support/asking { ask, ask_at, ask_coordinator, calendars, logged_word, outcome_of }
import ./support/samples { Day, june, lee_plan, thrice, unmoved }
import ./support/servers { second_coordinator, start_second_planner, with_empty_calendars }

with scenarios

test "two planners' weddings of one name don't share the band" {
  with_empty_calendars(() => {
    start_second_planner()
    expect outcome_of("RESERVE r lee 2027-06-12") == "COMMITTED lee none 2027-06-12"
    expect outcome_of("RESERVE r lee 2027-06-12", at: "second")
      == "ABORTED lee none 2027-06-12 cause=band:other_planner"
    expect outcome_of("MOVE m {lee_plan}", at: "second").starts_with("ABORTED")
    expect calendars("lee") == thrice(unmoved)
  })
}

test "a coordinator on a new folder takes over a lost one's weddings, by the id in a vendor's log" {
  with_empty_calendars(() => {
    start_second_planner()
    expect outcome_of("RESERVE r lee 2027-06-12", at: "second").starts_with("COMMITTED")
    host("second").kill()

    since = checkpoint()
    host("stranger").start_service(second_coordinator)
    expect outcome_of("MOVE m {lee_plan}", at: "stranger").ends_with(":other_planner")
    id = logged_word(since, "band", "belongs to planner ")

    // A folder that has been started is its own planner's for good.
    host("stranger").kill()
    expect host("stranger").run_command("{second_coordinator} --take-over {id}").exit_code == 2

    host("heir").start_service("{second_coordinator} --take-over {id}")
    expect logged_word(since, "heir", "this coordinator is planner ") == id
    host("heir").power_loss()
    if each(true, false) {
      host("heir").start()
    } else {
      _ = host("heir").start_command(second_coordinator)
      wait(1s)
    }

    expect outcome_of("MOVE m {lee_plan}", at: "heir") == "COMMITTED {lee_plan}"
    expect outcome_of("CANCEL c lee 2027-06-19").ends_with(" cause=band:other_planner")
  })
}

test "when two planners reserve one name at once, just one of them gets the band" {
  set_time_limit(120s)
  with_empty_calendars(() => {
    start_second_planner()
    request = "RESERVE r lee 2027-06-12"
    simulate(only: [:slow], () => {
      _ = tasks.all(() => ask_coordinator(request), () => ask_coordinator(request, at: "second"))
      wait(1s)
    })

    statuses = [outcome_of(request), outcome_of(request, at: "second")]
    expect statuses.count(status => status.starts_with("COMMITTED")) == 1
    expect statuses.all(status => not status.starts_with("still"))
  })
}

type Planner = first | second

// A MOVE or a CANCEL gives the date that the band shows, so that only ownership can stop it there.
type Turn =
  | reserve(Planner, Day)
  | change_date(Planner, Day)
  | cancel(Planner)
  | book_everywhere(Day)
  | restart_everything

type Turns = List<Turn> where it.size <= 10

const machines: List<Text> = ["venue", "caterer", "band", "second-venue", "second-caterer"]

test "a wedding belongs to the planner who committed it, until it's cancelled" (turns: Turns) {
  set_time_limit(120s)
  with_empty_calendars(() => {
    start_second_planner()
    var belongs_to: Planner? = none
    for i, turn in turns {
      shown = ask(:band, "SHOW lee")
      date = shown.strip_prefix("BOOKED ") else june(15)[..]
      (planner, request) = match turn {
        :reserve(by, wanted) => (by, "RESERVE m{i} lee {june(wanted)}")
        :change_date(by, wanted) if june(wanted) != date =>
          (by, "MOVE m{i} lee {date} {june(wanted)}")
        :change_date(_, _) => continue
        :cancel(by) => (by, "CANCEL m{i} lee {date}")
        :book_everywhere(wanted) => {
          for machine in machines { _ = ask_at(machine, "BOOK lee {june(wanted)}") }
          continue
        }
        :restart_everything => {
          for machine in [main_host(), host("second"), host("band")] { machine.power_loss() }
          start([])
          for machine in ["second", "band"] { host(machine).start() }
          continue
        }
      }

      status = outcome_of(request, at: if planner is :first { none } else { "second" })
      if belongs_to is some(someone) and someone != planner {
        expect status.starts_with("ABORTED") and ask(:band, "SHOW lee") == shown
        expect status.ends_with("cause=band:other_planner") or not status.contains("band:")
      } else {
        expect not status.contains("other_planner")
        if status.starts_with("COMMITTED") {
          belongs_to = if turn is :cancel(_) { none } else { planner }
        }
      }
    }
  })
}
