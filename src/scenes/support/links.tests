// A relay between the coordinator and each vendor, with which a test decides what becomes of every
// message.
import net
import tasks
import server/listener
import server/scenarios { host }
import /src/terms { Vendor }

pub type Fate =
  | pass
  | late(Duration)  // The message takes this long to arrive, even if its sender has hung up.
  | slow(Duration)  // It arrives at once, and the reply takes this long.
  | hold_back       // It waits until another fate is set for it.
  | lose            // It never arrives, and its connection stays open.
  | hang_up         // It never arrives, and its connection is closed.
  | answer(Text)    // It never arrives, and the relay gives this reply.

pub shared port Links = Fates { treat, treat_next, arrive, standing_fate, arrivals }

data Rule { vendor: Vendor, prefix: Text, fate: Fate }

pub data Arrival { at: Moment, line: Text, fate: Fate }

pub type Fates { rules: List<Rule> = [], next: List<Rule> = [], arrived: List<Arrival> = [] }

pub fn no_faults() -> Fates { Fates {} }

// Sets the fate of a vendor's messages that begin with `prefix`, from now on.
pub fn Fates.treat(edit self, vendor: Vendor, prefix: Str, fate: Fate) {
  @rules.push(Rule { vendor, prefix, fate })
}

// The same for just one message. Several calls take turns.
pub fn Fates.treat_next(edit self, vendor: Vendor, prefix: Str, fate: Fate) {
  @next.push(Rule { vendor, prefix, fate })
}

pub fn Fates.arrive(edit self, vendor: Vendor, line: Str, now: Moment) -> Fate {
  next = @next.find_where(rule => rule.covers(vendor, line))
  fate = if next is some(at) { @next.remove(at).fate } else { @standing_fate(vendor, line) }
  @arrived.push(Arrival { at: now, line, fate })
  fate
}

// Returns the messages with this prefix that have reached the relay.
pub fn Fates.arrivals(self, prefix: Str) -> List<Arrival> {
  @arrived.filter(arrival => arrival.line.starts_with(prefix))
}

pub fn Fates.standing_fate(self, vendor: Vendor, line: Str) -> Fate {
  @rules.last_where(rule => rule.covers(vendor, line))?.fate else :pass
}

fn Rule.covers(self, vendor: Vendor, line: Str) -> Bool {
  vendor == @vendor and line.starts_with(@prefix)
}

// The coordinator's options, for it to go through the relay.
pub const addresses = "--venue relay:9000 --caterer relay:9001 --band relay:9002"

pub fn relay_during(scene: fn()) {
  tasks.cancel_when(scene, () => tasks.each_index(3, i => relay_to(Vendor.all[i])))
}

fn relay_to(vendor: Vendor) {
  host("relay").run_function(() => {
    door = net.listen("0.0.0.0", net.Port(9000 + Int(vendor))) catch e { panic("{e}") }
    tasks.workers(
      max_tasks: tasks.unlimited,
      () => if Net.accept(door) is :ok(socket) { :ok(socket) } else { :done },
      socket => relay_message(socket, vendor) catch _ {},
    )
  })
}

fn relay_message(socket: net.Conn, vendor: Vendor) {
  var caller = listener.wrap_outgoing(socket.id(), forever)
  line = caller.read_line(1_024).utf8_lossy()
  var fate = Links.arrive(vendor, line, Clock.now())
  while fate is :hold_back and tasks.sleep(250ms) is :woke {
    fate = Links.standing_fate(vendor, line)
  }

  if fate is :late(delay) { _ = tasks.sleep(delay) }
  reply = match fate {
    :pass | :late(_) | :slow(_) => forward(vendor, line)
    :answer(text) => text
    :lose => caller.read_line(1_024).utf8_lossy()  // This fails when the caller gives up.
    :hang_up | :hold_back => return
  }

  if fate is :slow(delay) { _ = tasks.sleep(delay) }
  caller.send("{reply}\n")
  caller.flush()
}

fn forward(vendor: Vendor, line: Str) -> Text {
  socket = net.connect(vendor_host(vendor), 9000)
  var connection = listener.wrap_outgoing(socket.id(), forever)
  connection.send("{line}\n")
  connection.read_line(1_024).utf8_lossy()
}

fn vendor_host(vendor: Vendor) -> net.Host {
  match vendor {
    :venue => "venue"
    :caterer => "caterer"
    :band => "band"
  }
}
