// Handles one connection: it reads each line, carries it out, and sends the reply.
import net
import server/listener
import ./protocol
import ./state { database }

const max_line_size = 1_024

pub const options: listener.Options = listener.Options {
  request_read_timeout: 30s,
  shutdown_timeout: 4s,
  files_per_connection: 0,
}

pub fn handle_connection(edit connection: listener.Connection) {
  loop {
    connection.mark_idle()  // A shutdown doesn't wait for a connection that is between requests.
    line = connection.read_line(max_line_size)
    reply = respond(protocol.parse(line)) catch reason {
      // The client may be speaking another protocol, so its later lines mustn't run as commands.
      if reason is :unknown_command { return connection.send("ERR {reason.name}\n") }
      "ERR {reason.name}"
    }

    connection.send("{reply}\n")
  }
}

fn respond(request: protocol.Request) -> Text {
  match request {
    :total(apprentice) => "OK {database.state().ledger.earned_by(apprentice).sum(row => row.1)}"
  }
}

pub fn send_goodbye(socket: net.Conn, reason: listener.EndReason) {
  match reason {
    :full => _ = Net.write(socket, "ERR full\n")
    :too_long => _ = Net.write(socket, "ERR too_long\n")
    :draining | :idle | :stopped(_) | :closed | :aborted => {}
  }
}
