// Starts and calls the built program, for the scripts. The test runner sets PROGRAM, and a free
// PORT for the coordinator. The vendors use the next three.
import exec
import io
import net
import settings
import system
import tasks
import server/listener

pub const vendors: List<Text> = ["venue", "caterer", "band"]

fn port_of(server: Str) -> net.Port {
  first = settings.port("PORT") else panic("PORT isn't set")
  offset = if vendors.find_where(name => name == server) is some(at) { at + 1 } else { 0 }
  net.Port.of(Int(first) + offset) else panic("PORT is too high")
}

// A server's folder has its own name, unless another is given.
pub fn start(server: Str, memory: system.Setting = "1G", folder: Str? = none) -> exec.Child {
  var arguments: List<Text> = [
    "--listen",
    "127.0.0.1:{port_of(server)}",
    "--data",
    folder else server,
  ]
  if server == "coordinator" {
    arguments.push("coordinator")
    for vendor in vendors { arguments.push("--{vendor}=127.0.0.1:{port_of(vendor)}") }
  } else {
    arguments.append(["vendor", server])
  }

  program = Env.get("PROGRAM") else panic("PROGRAM isn't set")
  options = exec.Start {
    output: :pipe,
    settings: [exec.EnvVar { name: "STET_MEMORY", value: memory }],
  }

  :started(child) = exec.start(exec.any_program(program, arguments), options)
    else panic("the {server} didn't start")
  if Exec.stream(child, :output)?.next() is none { panic("the {server} didn't listen") }
  child
}

// A server that calls itself full in 40 MB must have room to spare, since the same data takes more
// memory at some times than at others. If it has, it can still finish its moves in a tenth less.
pub fn restart_with_less_memory(
  take running: exec.Child,
  server: Str,
  memory: system.Setting = "36M",
) -> exec.Child {
  _ = exec.stop(running, :kill, 10s)
  start(server, memory)
}

// Gives away the date that `doomed_request` asks for.
pub fn fill_band_date() {
  band = start("band")
  _ = ask_all("band", ["BOOK gig 2027-06-19"])
  stop_all([band])
}

// Returns a request of each kind in turn, which has to abort. The wedding has the same name.
pub fn doomed_request(number: Int, name: Str) -> Text {
  match number % 3 {
    0 => "MOVE {name} {name} 2027-06-12 2027-06-19"
    1 => "RESERVE {name} {name} 2027-06-19"
    else => "CANCEL {name} {name} 2027-06-12"
  }
}

// Sends the requests over up to 20 connections at once, and returns their replies in order.
pub fn ask_all(server: Str, requests: [Text]) -> List<Text> {
  shares = requests.chunks(requests.size / 20 + 1).map(share => copy share)
  tasks.map(shares, share => ask_in_turn(server, share)).flat_map(replies => replies)
}

fn ask_in_turn(server: Str, requests: [Text]) -> List<Text> {
  socket = net.connect("127.0.0.1", port_of(server))
  var connection = listener.wrap_outgoing(socket.id(), 30s), replies = List<Text>()
  for request in requests {
    connection.send("{request}\n")
    replies.push(connection.read_line(1_024).utf8_lossy())
  }

  replies
}

// Each is named for its server, and has had the unused space at its end cut off.
pub fn restore_journals(journals: [(Str, [u8])]) {
  for (name, contents) in journals {
    (server, file) = name.cut('-')
    io.make_folders("./{server}")
    io.save("./{server}/{file else panic("a journal's name has a hyphen")}", contents)
  }
}

// Sends a request for each item, and panics at the first reply that isn't the expected one.
pub fn check_each<T>(server: Str, items: [T], request: fn(T) -> Text, expected: fn(T) -> Text) {
  requests = items.map(item => request(item))
  for i, reply in ask_all(server, requests) {
    if reply != expected(items[i]) { panic("at the {server}, {requests[i]} got {reply}") }
  }
}

pub fn check(server: Str, request: Text, expected: Str) {
  check_each(server, [request], it => it, _ => expected)
}

pub fn check_calendars(wedding: Str, expected: Str) {
  for vendor in vendors { check(vendor, "SHOW {wedding}", expected) }
}

// Asks the coordinator until every reply is as expected, and returns those replies.
pub fn await_replies(requests: [Text], is_expected: fn(Str) -> Bool) -> ignorable List<Text> {
  for _ in 0..60 {
    replies = ask_all("coordinator", requests)
    if replies.all(reply => is_expected(reply)) { return replies }
    _ = tasks.sleep(1s)
  }

  panic("some moves never got there")
}

// Waits for these moves to be over, and returns whether each one committed.
pub fn outcomes(moves: [Text]) -> List<Bool> {
  statuses = await_replies(
    moves.map(move => "STATUS {move}"),
    status => status.starts_with("COMMITTED") or status.starts_with("ABORTED"),
  )

  statuses.map(status => status.starts_with("COMMITTED"))
}

pub fn stop_all(take servers: List<exec.Child>) {
  for server in take servers {
    if exec.stop(server, :term, 10s) is not :exited(0) { panic("a server didn't stop cleanly") }
  }
}
