// Handles one connection: it reads each line, runs it as one change, and sends the reply.
import net
import shared_state
import server/listener
import ./commands
import ./protocol
import ./refusal { Refusal }
import ./state { Shared }

const max_line_size = 1_024

pub const options: listener.Options = listener.Options {
  idle_timeout: 2h,  // A client may be silent for the whole of a cycle.
  request_read_timeout: 30s,
  shutdown_timeout: 4s,
}

pub fn handle_connection(edit connection: listener.Connection) {
  loop {
    connection.mark_idle()  // A shutdown doesn't wait for a connection that is between requests.
    line = connection.read_line(max_line_size)
    reply = respond(edit connection, line) catch Refusal(reason) {
      // The client may be speaking another protocol, so its later lines mustn't run as commands.
      if reason is :unknown_command { return connection.send("ERR unknown_command\n") }
      "ERR {reason.name}"
    }

    connection.send("{reply}\n")
  }
}

fn respond(edit connection: listener.Connection, line: [u8]) -> Text {
  command = protocol.parse(line)
  if command is :recall(number) { connection.reserve_memory(memory_to_recall(number)) }
  shared_state.change(Shared, (state, _) => commands.run(edit state, command))
}

// A recall can be 12 MB, so its memory is reserved before it's built. It never grows during that
// wait. The reply is copied twice on its way out, which makes three in all.
fn memory_to_recall(number: Int) -> Int {
  3 * shared_state.read(Shared, state => state.max_recall_size(number))
}

pub fn send_goodbye(socket: net.Conn, reason: listener.EndReason) {
  match reason {
    :full => _ = Net.write(socket, "ERR server_full\n")
    :too_long => _ = Net.write(socket, "ERR line_too_long\n")
    :draining | :idle | :stopped(_) | :closed | :aborted => {}
  }
}
