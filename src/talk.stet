// Handles one connection: it signs the caller in, and then sends one reply for each line.
import net
import shared_state
import server/listener
import ./callers { Caller, Callers }
import ./protocol { Request }
import ./refusal { Refusal }
import ./survey { Shared }

const max_hello_size = 1 << 10
const max_line_size = 32 << 10

pub const options: listener.Options = listener.Options { shutdown_timeout: 4s }

pub fn handle_connection(edit connection: listener.Connection, known: Callers) {
  caller = sign_in(edit connection, known) else return connection.send("ERR denied\n")
  connection.send("OK\n")
  loop {
    connection.mark_idle()  // A shutdown doesn't wait for a connection that is between requests.
    line = connection.read_line(max_line_size).utf8_lossy()
    reply = respond(caller, protocol.parse(line)) catch Refusal(reason) {
      // The client may be speaking another protocol, so its later lines mustn't run as commands.
      if reason is :unknown { return connection.send("ERR unknown\n") }
      "ERR {reason.name}"
    }

    connection.send("{reply}\n")
  }
}

fn sign_in(edit connection: listener.Connection, known: Callers) -> Caller? {
  connection.mark_idle()
  hello = try protocol.parse_hello(connection.read_line(max_hello_size).utf8_lossy())
  known.identify(connection.socket, hello.role, hello.token)
}

fn respond(caller: Caller, request: Request) -> Text {
  match (caller, request) {
    (:region(region), :snapshot(name, size)) => {
      shared_state.change(Shared, (state, _) => state.fix_snapshot(region, name, size))
      "OK"
    }
    else => fail Refusal.denied
  }
}

// The listener calls this whenever a connection ends, unless handle_connection returned normally.
pub fn send_goodbye(socket: net.Conn, reason: listener.EndReason) {
  match reason {
    :full => _ = Net.write(socket, "ERR busy\n")
    :too_long => _ = Net.write(socket, "ERR too_long\n")
    :draining | :idle | :stopped(_) | :closed | :aborted => {}
  }
}
