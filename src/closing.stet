// Ends a connection so that its client can still read all that it was sent.
import net
import tasks
import server/listener
import ./limits
import ./protocol { max_line_size, problem }

// A client that has closed its sending side may still be reading. Once the socket is closed, the
// system only waits a few minutes for it, so this waits as long as a write would.
pub fn finish_sending(socket: net.ConnId) {
  var left = Net.unacked_bytes(socket), last_read = Clock.monotonic()
  if left == 0 { return }

  Net.shutdown(socket)
  loop {
    still_left = Net.unacked_bytes(socket)
    if still_left == 0 or Net.peek(socket) is :broken or listener.is_draining() { return }
    if still_left < left { (left, last_read) = (still_left, Clock.monotonic()) }
    silence = Clock.monotonic() - last_read
    if silence > limits.listening.write_timeout { fail listener.EndReason.aborted }

    // There's no event to wait for, so it polls. A quick reader's place is free within 1 ms, and as
    // a silence goes on, the checks slow down to about two a second.
    if tasks.sleep(1ms + silence / 1000) is not :woke { return }
  }
}

// The listener calls this whenever a connection ends, unless handle_connection returned normally.
pub fn send_goodbye(socket: net.Conn, reason: listener.EndReason) {
  message: Text = match reason {
    :full => "the server is full"
    :draining => "the server is shutting down"
    :idle => "the connection timed out"
    :too_long => "a line can have at most {max_line_size} bytes"
    :stopped(_) | :closed | :aborted => return
  }

  _ = Net.write(socket, problem(message).line())
  if reason is :full { discard_calls(socket) }
}

// A client that's turned away may not have sent its first call yet. If the socket were closed by
// then, the client would be reset as it sent, and might never read why.
fn discard_calls(socket: net.Conn) {
  Net.shutdown(socket)
  var input = List<u8>()
  tasks.limit_waits(500ms, () => {
    while Net.read(socket, edit input, 16 << 10) is :ok(_) { input.clear() }
  })
}
