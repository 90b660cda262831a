// Sends the servers requests, and reads their replies and their logs.
import net
import server/listener
import server/scenarios {
  Checkpoint, becomes_true, checkpoint, host, wait, write_bytes, write_bytes_until,
}
import /src/terms { Vendor }
import ./samples { unmoved }

// Sends a request on the named connection, which stays open. Returns the reply, which is empty if
// there wasn't one.
pub fn send(connection: Str, request: Str) -> Text {
  write_bytes(connection, "{request}\n", 10s).bytes().utf8_lossy().trim_end()
}

pub fn ask(vendor: Vendor, request: Str) -> Text { ask_at(vendor.name, request) }

// Sends a request from the server's own machine, so that a partition doesn't stop it.
pub fn ask_at(machine: Str, request: Str) -> Text {
  host(machine).run_function(() => {
    socket = net.connect("127.0.0.1", 9000) catch _ { return "no connection" }
    var connection = listener.wrap_outgoing(socket.id(), 5s)
    {
      connection.send("{request}\n")
      connection.read_line(200).utf8_lossy()
    } catch _ {
      "no reply"
    }
  })
}

pub fn calendars(wedding: Str) -> List<Text> {
  Vendor.all.map(vendor => ask(vendor, "SHOW {wedding}"))
}

pub fn book_lee() {
  for vendor in Vendor.all { expect ask(vendor, "BOOK lee 2027-06-12") == unmoved }
}

// ## Coordinators

// `at` is the machine of another coordinator than the main one. Each request has a new connection,
// since the coordinator may have restarted since the last.
pub fn ask_coordinator(request: Str, at: Str? = none) -> Text {
  if at is some(machine) { ask_at(machine, request) } else { send("at {checkpoint().at}", request) }
}

// Sends the requests in one write, and returns their replies.
pub fn ask_coordinator_all(requests: [Text]) -> List<Text> {
  text = requests.map(request => "{request}\n").join("")
  reply = write_bytes_until("at {checkpoint().at}", text, 1m, it => {
    it.bytes().count(byte => byte == '\n') == requests.size
  })

  reply.bytes().utf8_lossy().lines().map(line => copy line)
}

// Waits for a move to be over, and returns its status.
pub fn ending(name: Str, at: Str? = none) -> Text {
  for _ in 0..60 {
    status = ask_coordinator("STATUS {name}", at)
    if status.starts_with("COMMITTED") or status.starts_with("ABORTED") { return status }
    wait(1s)
  }

  "still {ask_coordinator("STATUS {name}", at)}"
}

// Sends the planner's request, and returns its final status.
pub fn outcome_of(request: Str, at: Str? = none) -> Text {
  _ = ask_coordinator(request, at)
  ending(request.words().get(1) else panic("a request has a name"), at)
}

pub fn status_becomes(name: Str, expected: Str) -> Bool {
  becomes_true(10s, () => ask_coordinator("STATUS {name}") == expected)
}

// ## Logs

// Returns the word that follows `label` in the first line of a machine's log that has it.
pub fn logged_word(since: Checkpoint, machine: Str, label: Str) -> Text {
  for line in since.log_lines(on: host(machine)) {
    if line.cut_text(label).1?.words().first() is some(word) { return word.trim_chars("\"") }
  }

  panic("{machine} didn't log {label}")
}

// Returns the messages of this kind that the band has answered.
pub fn logged_messages(since: Checkpoint, verb: Str) -> List<Text> {
  quoted = since.log_lines(on: host("band")).map(line => copy (line.split('"').get(1) else ""))
  quoted.filter(message => message.starts_with(verb))
}

pub fn ticket_of(message: Str) -> Text {
  message.words().get(2) else panic("a message has a ticket")
}
