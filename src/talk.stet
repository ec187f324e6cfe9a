// Handles one connection: it reads each call, and sends the replies.
import net
import tasks
import server/listener
import ./protocol { max_line_size, problem }
import ./session { Session }

pub const options: listener.Options = listener.Options {
  idle_timeout: 30m,  // A consultant may study one answer for a while before the next call.
  request_read_timeout: 60s,
  shutdown_timeout: 4s,
  files_per_connection: 0,
  memory_per_connection: 1 << 20,
  limits: tasks.Limits { cpu: :per_slice(10s), memory: 64 << 20 },
}

pub fn handle_connection(edit connection: listener.Connection) {
  converse(edit connection) catch session.Canceled(_) { fail listener.EndReason.aborted }
}

fn converse(edit connection: listener.Connection) {
  var client = Session.new()
  loop {
    connection.mark_idle()  // A shutdown doesn't wait for a connection that is between calls.
    line = connection.read_line(max_line_size)

    // A bad line closes the connection. Otherwise the calls behind a refused site would be answered
    // for the site before it.
    call = protocol.parse_call(line) catch e { return connection.send(problem("{e}").line()) }
    connection.send(client.answer(call).line())
    while client.is_streaming() { send_splits(edit connection, edit client) }
  }
}

// Sending waits for a client that reads slowly, so a map is never worked out far ahead of it.
fn send_splits(edit connection: listener.Connection, edit client: Session) {
  connection.flush()
  connection.send(client.sharpen().map(reply => reply.line()).join(""))
}

// The listener calls this whenever a connection ends, unless handle_connection returned normally.
pub fn send_goodbye(socket: net.Conn, reason: listener.EndReason) {
  message: Text = match reason {
    :full => "the server is full"
    :draining => "the server is shutting down"
    :idle => "the connection timed out"
    :too_long => "a line can have at most {max_line_size} bytes"
    :stopped(_) | :closed | :aborted => return
  }

  _ = Net.write(socket, problem(message).line())
}
