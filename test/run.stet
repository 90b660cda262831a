// Runs four real servers, and kills the coordinator again and again while a thousand weddings, all
// with the longest names, compete for new dates. Then it checks every calendar.
//
// The test runner sets PROGRAM, and a free PORT. The vendors use the next three.
import exec
import net
import settings
import tasks
import time { Date }
import server/listener

const vendors: List<Text> = ["venue", "caterer", "band"]
const wedding_count = 1_000
const moves_between_kills = 100

fn port_of(server: Str) -> net.Port {
  first = settings.port("PORT") else panic("PORT isn't set")
  offset = if vendors.find_where(name => name == server) is some(at) { at + 1 } else { 0 }
  net.Port.of(Int(first) + offset) else panic("PORT is too high")
}

fn start(server: Str) -> exec.Child {
  var arguments: List<Text> = ["--listen", "127.0.0.1:{port_of(server)}", "--data", server]
  if server == "coordinator" {
    arguments.push("coordinator")
    for vendor in vendors { arguments.push("--{vendor}=127.0.0.1:{port_of(vendor)}") }
  } else {
    arguments.append(["vendor", server])
  }

  program = Env.get("PROGRAM") else panic("PROGRAM isn't set")
  :started(child) = exec.start(exec.any_program(program, arguments), exec.Start { output: :pipe })
    else panic("the {server} didn't start")
  if Exec.stream(child, :output)?.next() is none { panic("the {server} didn't listen") }
  child
}

// Sends the requests over many connections at once, and returns their replies in order.
fn ask_all(server: Str, requests: [Text]) -> List<Text> {
  tasks.map(requests, max_tasks: 50, request => {
    socket = net.connect("127.0.0.1", port_of(server))
    var connection = listener.wrap_outgoing(socket.id(), 30s)
    connection.send("{request}\n")
    connection.read_line(1_024).utf8_lossy()
  })
}

fn name(wedding: Int) -> Text { wedding.zero_pad(64) }

fn date(offset: Int) -> Date {
  Date { year: 2030, month: 1, day: 1 }.plus_days(offset) else panic("the date is too far off")
}

fn old_date(wedding: Int) -> Date { date(wedding) }

// Of every four weddings, the last two want the same date.
fn new_date(wedding: Int) -> Date { date(wedding_count + wedding - Int(wedding % 4 == 3)) }

fn for_each_wedding(request: fn(Int) -> Text) -> List<Text> {
  List.filled_by(wedding_count, wedding => request(wedding))
}

// Waits for every move to be over, and returns whether each one committed.
fn outcomes() -> List<Bool> {
  for _ in 0..60 {
    statuses = ask_all("coordinator", for_each_wedding(wedding => "STATUS {name(wedding)}"))
    if statuses.all(status => status.starts_with("COMMITTED") or status.starts_with("ABORTED")) {
      return statuses.map(status => status.starts_with("COMMITTED"))
    }

    _ = tasks.sleep(1s)
  }

  panic("some moves never ended")
}

fn main() {
  var servers = vendors.map(vendor => start(vendor))
  for vendor in vendors {
    _ = ask_all(vendor, for_each_wedding(wedding => "BOOK {name(wedding)} {old_date(wedding)}"))
  }

  moves = for_each_wedding(it => "MOVE {name(it)} {name(it)} {old_date(it)} {new_date(it)}")
  for batch in moves.chunks(moves_between_kills) {
    coordinator = start("coordinator")
    _ = ask_all("coordinator", batch)
    _ = exec.stop(coordinator, :kill, 10s)
  }

  servers.push(start("coordinator"))
  has_moved = outcomes()
  for wedding in 0..wedding_count by 4 {
    if not (has_moved[wedding] and has_moved[wedding + 1]) { panic("a free date was refused") }
    if has_moved[wedding + 2] and has_moved[wedding + 3] { panic("two weddings got one date") }
  }

  expected =
    for_each_wedding(it => "BOOKED {if has_moved[it] { new_date(it) } else { old_date(it) }}")
  for vendor in vendors {
    shown = ask_all(vendor, for_each_wedding(wedding => "SHOW {name(wedding)}"))
    if shown != expected {
      panic("the {vendor}'s calendar isn't what the planner was told")
    }
  }

  for server in take servers {
    if exec.stop(server, :term, 10s) is not :exited(0) { panic("a server didn't stop cleanly") }
  }
}
