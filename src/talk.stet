// Handles one connection: it reads each call, and sends the replies.
import net
import tasks
import server/listener
import ./protocol { Call, max_line_size, problem }
import ./session { Session }

pub const options: listener.Options = listener.Options {
  idle_timeout: 30m,  // A consultant may study one answer for a while before the next call.
  request_read_timeout: 60s,
  shutdown_timeout: 4s,
  files_per_connection: 0,
  memory_per_connection: 1 << 20,

  // The slowest coarse map takes about 4 s, on a helper thread.
  limits: tasks.Limits { cpu: :per_slice(60s), memory: 64 << 20 },
}

pub fn handle_connection(edit connection: listener.Connection) {
  converse(edit connection) catch session.Canceled(_) { fail listener.EndReason.aborted }
}

fn converse(edit connection: listener.Connection) {
  // Nothing else changes the session, or adds to what its client reads.
  claim never uses Session.answer except [answer_call]
  claim never uses Session.sharpen except [send_splits]
  claim never uses listener.Connection.send except [answer_call, send_splits, refuse]

  // A client's copy of a map never has a gap, since no reply follows a send that failed.
  claim before listener.Connection.send(_, _) { listener.Connection.send never failed }
  claim before answer_call(_, _, call) {
    last protocol.parse_call returned parsed and parsed == call
  }

  // `send` may hold a reply back, and none is ever left waiting for later work.
  claim before Session.answer(_, _) { is_all_flushed() }
  claim before Session.sharpen(_) { is_all_flushed() }

  var client = Session.new()
  loop {
    line = next_line(edit connection, edit client)

    // A bad line closes the connection. Otherwise the calls behind a refused site would be answered
    // for the site before it.
    call = protocol.parse_call(line) catch e { return refuse(edit connection, "{e}") }
    answer_call(edit connection, edit client, call)
  }
}

spec fn is_all_flushed() -> Bool {
  after listener.Connection.send(_, _) returned _ { listener.Connection.flush returned _ }
}

fn refuse(edit connection: listener.Connection, message: Str) {
  connection.send(problem(message).line())
}

fn answer_call(edit connection: listener.Connection, edit client: Session, take call: Call) {
  // It sends the session's reply to this call, and nothing else.
  claim before Session.answer(_, asked) { asked == old call }
  claim before listener.Connection.send(_, bytes) {
    last Session.answer returned reply and bytes == reply.line().bytes
  }

  claim if succeeds {
    Session.answer.calls.size == 1
      and listener.Connection.send.calls.size == 1
      and listener.Connection.send never failed
      and is_all_flushed()
  }

  connection.send(client.answer(call).line())
  connection.flush()
}

// Waits for the next call, and streams the client's map in the meantime.
fn next_line(edit connection: listener.Connection, edit client: Session) -> List<u8> {
  connection.idle_timeout = forever  // A client that's only listening to its map isn't idle.
  while client.is_streaming() {
    arrived = poll_line(edit connection) catch :closed {
      // It may have closed just its sending side, as a script does after its last call.
      while client.is_streaming() { send_splits(edit connection, edit client) }
      end_cleanly(edit connection, :closed)
    }

    if arrived is some(line) { return line }
    send_splits(edit connection, edit client)
  }

  connection.idle_timeout = options.idle_timeout
  connection.mark_idle()  // A shutdown doesn't wait for a connection that is between calls.
  connection.read_line(max_line_size)
}

// Returns a line if all of it has arrived, and doesn't wait for one.
fn poll_line(edit connection: listener.Connection) -> List<u8>? {
  unused = tasks.Notify.new()

  // read_line_or doesn't read the socket when its test is already true, and nor does a wait of 0s.
  _ = connection.wait_for_more_input_or(unused, 50us, () => false)
  connection.read_line_or(max_line_size, unused, () => true)
}

// Sending waits for a client that reads slowly, so a map is never worked out far ahead of it.
fn send_splits(edit connection: listener.Connection, edit client: Session) {
  // It sends all of the session's next replies, and nothing else.
  claim before listener.Connection.send(_, bytes) {
    last Session.sharpen returned replies and bytes == protocol.lines(replies).bytes
  }

  claim if succeeds {
    Session.sharpen.calls.size == 1
      and listener.Connection.send.calls.size == 1
      and listener.Connection.send never failed
      and is_all_flushed()
  }

  if listener.is_draining() { end_cleanly(edit connection, :draining) }
  connection.send(protocol.lines(client.sharpen()))
  connection.flush()
}

// A failure straight after a send would reset the connection, and lose what the client hasn't read.
fn end_cleanly(edit connection: listener.Connection, reason: listener.EndReason) -> never {
  connection.mark_idle()
  fail reason
}

// The listener calls this whenever a connection ends, unless handle_connection returned normally.
pub fn send_goodbye(socket: net.Conn, reason: listener.EndReason) {
  message: Text = match reason {
    :full => "the server is full"
    :draining => "the server is shutting down"
    :idle => "the connection timed out"
    :too_long => "a line can have at most {max_line_size} bytes"
    :stopped(_) | :closed | :aborted => return
  }

  _ = Net.write(socket, problem(message).line())
}
