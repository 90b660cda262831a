// Both ends of a connection, on which a request is one line and so is its reply.
import error
import net
import settings
import tasks
import server/listener

// The longest request, a PREPARE with four names of 64 characters, is 313 bytes.
const max_line_size = 1_024

const options: listener.Options = listener.Options {
  idle_timeout: 5m,
  request_read_timeout: 30s,
  shutdown_timeout: 4s,
}

// `respond` returns the reply to a line's words, or none if they aren't a request. It fails if a
// change couldn't be saved.
pub fn serve(
  address: net.Address,
  respond: concurrent fn([Str]) -> Text? fails error.Error,
  background: concurrent fn() = listener.no_background,
) {
  has_listened = listener.serve(
    address.host,
    address.port,
    options,
    port => Console.line("listening on {address.line_with_port(port)}"),
    connection => handle_connection(edit connection, respond),
    send_goodbye,
    background,
  )
  if not has_listened { tasks.quit(1) }
}

fn handle_connection(
  edit connection: listener.Connection,
  respond: fn([Str]) -> Text? fails error.Error,
) {
  loop {
    connection.mark_idle()  // A shutdown doesn't wait for a connection that is between requests.
    line = connection.read_line(max_line_size).utf8_lossy()
    reply = respond(line.words().list()) catch e {
      Log.line("can't save a change: {e}")
      connection.send("ERR try_again\n")
      continue
    }

    // The client may be speaking another protocol, so its later lines mustn't run as requests.
    connection.send("{reply else return connection.send("ERR bad_request\n")}\n")
  }
}

fn send_goodbye(socket: net.Conn, reason: listener.EndReason) {
  match reason {
    :full => _ = Net.write(socket, "ERR try_again\n")
    :too_long => _ = Net.write(socket, "ERR bad_request\n")
    :draining | :idle | :stopped(_) | :closed | :aborted => {}
  }
}

// Returns another server's reply. The caller sets the time limit. Each request has a connection of
// its own, so a late reply can't be taken for a later request's.
pub fn ask(peer: settings.Peer, request: Str) -> Text {
  socket = net.connect(peer.host, peer.port)
  var connection = listener.wrap_outgoing(socket.id(), forever)
  {
    connection.send("{request}\n")
    connection.read_line(max_line_size).utf8_lossy()
  } catch reason {
    fail error.other("no reply from {peer.host}:{peer.port}: {reason}")
  }
}
