// Which server may start on which folder.
import runtime
import server/scenarios { HostProcess, main_host, start_command, wait }
import /src/terms { Vendor }
import ./support/asking { send }
import ./support/samples { lee_plan }
import ./support/servers { vendor_addresses, with_empty_machine }

with scenarios

const coordinator_role = "coordinator {vendor_addresses}"

// Every role is started on the same folder.
fn start_as(role: Str) -> HostProcess {
  server = start_command("{role} --listen 127.0.0.1:8090 --data data")
  wait(1s)
  server
}

test "a vendor refuses another's folder, even an unused one, and leaves it as it was" {
  with_empty_machine(() => {
    is_used = each(true, false)
    _ = start_as("vendor venue")
    if is_used {
      expect send("before", "BOOK lee 2027-06-12") == "BOOKED 2027-06-12"
    }

    main_host().power_loss()

    band = start_as("vendor band")
    expect band.exit_code() == 2
    expect band.stderr().contains("it has the venue's calendar, not the band's")
    expect band.stdout() == ""

    _ = start_as("vendor venue")
    expect send("after", "SHOW lee")
      == if is_used { "BOOKED 2027-06-12" } else { "ERR unknown_wedding" }
  })
}

test "the coordinator refuses a vendor's folder, and a vendor refuses the coordinator's" {
  with_empty_machine(() => {
    (first, second, request, check) = each(
      ("vendor band", coordinator_role, "BOOK lee 2027-06-12", "SHOW lee"),
      (coordinator_role, "vendor band", "MOVE m1 {lee_plan}", "STATUS m1"),
    )

    _ = start_as(first)
    reply = send("before", request)
    main_host().power_loss()

    intruder = start_as(second)
    expect intruder.exit_code() == 2
    expect intruder.stdout() == ""

    _ = start_as(first)
    expect send("after", check) == reply
  })
}

test "a vendor can't take the folder of a coordinator that has had no move yet" {
  with_empty_machine(() => {
    _ = start_as(coordinator_role)
    main_host().power_loss()
    expect start_as("vendor band").exit_code() == 2

    _ = start_as(coordinator_role)
    expect send("planner", "STATUS m1") == "ERR unknown_move"
  })
}

test "from its first start, a folder opens for that server and for no other" {
  with_empty_machine(() => {
    roles = Vendor.all.map(vendor => "vendor {vendor.name}") + [coordinator_role]
    (first, second) = (each(roles), each(roles))
    _ = start_as(first)
    for role in [second, first] {
      main_host().power_loss()
      server = start_as(role)
      expect server.stdout().starts_with("listening") == (role == first)
      expect server.exit_code() == if role == first { none } else { some(2) }
    }
  })
}

test "a server takes its folder even when memory is short" {
  with_empty_machine(() => {
    runtime.simulate_memory_shortage(true)
    expect start_as(each("vendor band", coordinator_role)).stdout().starts_with("listening")
  })
}
