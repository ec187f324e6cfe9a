// Handles one connection: it reads each call, and sends the replies.
import net
import tasks
import server/listener
import ./lines
import ./noise_map { Batch, Split }
import ./protocol { max_line_size, problem }
import ./session { Session }

pub const options: listener.Options = listener.Options {
  idle_timeout: 30m,  // A consultant may study one answer for a while before the next call.
  request_read_timeout: 60s,

  // A client's system reports its reading in steps of up to about 360 KB, and at 2 lines a second
  // one of those takes nearly this long.
  write_timeout: 9m,
  shutdown_timeout: 4s,
  files_per_connection: 0,

  // The heaviest calls take up to about 3.7 MB, without their map's room. test/heavy.py tries them.
  memory_per_connection: 4 << 20,
  evict_when_full: :never,

  // The slowest coarse map takes about 30 s, on a helper thread.
  limits: tasks.Limits { cpu: :per_slice(5m), memory: 64 << 20 },
}

// A line that isn't a call closes the connection. Otherwise the calls behind a refused site would
// be answered for the site before it.
data BadLine { message: Text }

pub fn handle_connection(edit connection: listener.Connection) {
  converse(edit connection) catch e {
    match e {
      BadLine(bad) => connection.send(problem(bad.message).line())
      session.Canceled(_) => fail listener.EndReason.draining  // Only a shutdown cancels work.
      listener.EndReason(reason) => {
        if reason is :closed { finish_sending(connection.socket) }
        fail reason
      }
    }
  }
}

// A client that has closed its sending side may still be reading. Once the socket is closed, the
// system only waits a few minutes for it, so this waits as long as a write would.
fn finish_sending(socket: net.ConnId) {
  var left = Net.unacked_bytes(socket), last_read = Clock.monotonic()
  if left == 0 { return }

  Net.shutdown(socket)
  loop {
    still_left = Net.unacked_bytes(socket)
    if still_left == 0 or Net.peek(socket) is :broken or listener.is_draining() { return }
    if still_left < left { (left, last_read) = (still_left, Clock.monotonic()) }
    silence = Clock.monotonic() - last_read
    if silence > options.write_timeout { fail listener.EndReason.aborted }
    if tasks.sleep(1ms + silence / 1000) is not :woke { return }
  }
}

fn converse(edit connection: listener.Connection) {
  // Nothing else changes the session, or adds to what its client reads.
  claim never uses Session.answer except [answer_line]
  claim never uses Session.sharpen except [send_splits]
  claim never uses listener.Connection.send except [answer_line, send_splits]

  // A client's copy of a map never has a gap, since no reply follows a send that failed.
  claim before listener.Connection.send(_, _) { listener.Connection.send never failed }

  // `send` may hold a reply back, and none is ever left waiting for later work.
  claim before Session.answer(_, _) { is_all_flushed() }
  claim before Session.sharpen(_, _) { is_all_flushed() }

  var client = Session.new()
  connection.mark_idle()
  loop {
    if client.next_batch() is some(batch) {
      stream(edit connection, edit client, batch)
    } else {
      connection.idle_timeout = options.idle_timeout
      line = lines.next_call(edit connection)
      answer_line(edit connection, edit client, line)
    }
  }
}

spec fn is_all_flushed() -> Bool {
  after listener.Connection.send(_, _) returned _ { listener.Connection.flush returned _ }
}

fn answer_line(edit connection: listener.Connection, edit client: Session, line: [u8]) {
  // It sends the session's reply to this line's call, and nothing else.
  claim before Session.answer(_, call) {
    last protocol.parse_call(line) returned parsed and parsed == call
  }

  claim before listener.Connection.send(_, bytes) {
    last Session.answer returned reply and bytes == reply.line().bytes
  }

  claim if succeeds {
    Session.answer.calls.size == 1
      and listener.Connection.send.calls.size == 1
      and listener.Connection.send never failed
      and is_all_flushed()
  }

  claim if old client.map is not none {
    client.map is none or identical(client.map, old client.map)
  }

  call = protocol.parse_call(line) catch e { fail BadLine { message: "{e}" } }
  send_now(edit connection, client.answer(call).line())
}

// Sends one batch of the map. It may have to wait behind other clients' slow calls, so this
// client's calls are answered in the meantime.
fn stream(edit connection: listener.Connection, edit client: Session, batch: Batch) {
  proved require client.map is some(map) and batch.is_for(map)

  if listener.is_draining() { fail listener.EndReason.draining }
  connection.idle_timeout = forever  // A client that's only listening to its map isn't idle.
  ready = tasks.Notify.new()
  (_, splits) = ready.watch(
    watch => tasks.all(
      () => answer_until(edit connection, edit client, ready, watch),
      () => {
        splits = session.work_out(batch) catch session.Canceled(_) { return none }
        ready.wake_all()
        some(splits)
      },
    )
  )

  if client.is_streaming() {
    send_splits(edit connection, edit client, splits else fail session.Canceled {})
  }
}

// Answers calls until the batch is ready, or cancels it if the map is stopped.
fn answer_until(
  edit connection: listener.Connection,
  edit client: Session,
  ready: tasks.Notify,
  watch: tasks.Watch,
) {
  proved require client.is_streaming()
  claim before Session.answer(_, _) { is_all_flushed() }
  claim if succeeds { listener.Connection.send never failed and is_all_flushed() }
  claim client.map is none or identical(client.map, old client.map)

  loop {
    invariant identical(client.map, old client.map)
    invariant listener.Connection.send never failed and is_all_flushed()

    line = lines.next_call_before(edit connection, ready, watch) else return
    answer_line(edit connection, edit client, line)
    if not client.is_streaming() { return tasks.cancel_siblings() }
    if watch.was_woken() { return }  // A flood of calls doesn't hold up the map.
  }
}

// Sending waits for a client that reads slowly, so a map is never worked out far ahead of it.
fn send_splits(
  edit connection: listener.Connection,
  edit client: Session,
  take splits: List<Split>,
) {
  proved require if client.map is some(map) {
    every split in splits { split.is_true_of(map.layout, map.plan.listener_height()) }
  }

  // It sends all of the session's next replies, and nothing else.
  claim before listener.Connection.send(_, bytes) {
    last Session.sharpen returned replies and bytes == protocol.lines(replies).bytes
  }

  claim if succeeds {
    Session.sharpen.calls.size == 1
      and listener.Connection.send.calls.size == 1
      and listener.Connection.send never failed
      and is_all_flushed()
  }

  send_now(edit connection, protocol.lines(client.sharpen(splits)))
}

fn send_now(edit connection: listener.Connection, text: Str) {
  connection.send(text)
  connection.flush()
  connection.mark_idle()  // Between replies, a shutdown can say goodbye, and needn't wait.
}

// The listener calls this whenever a connection ends, unless handle_connection returned normally.
pub fn send_goodbye(socket: net.Conn, reason: listener.EndReason) {
  message: Text = match reason {
    :full => "the server is full"
    :draining => "the server is shutting down"
    :idle => "the connection timed out"
    :too_long => "a line can have at most {max_line_size} bytes"
    :stopped(_) | :closed | :aborted => return
  }

  _ = Net.write(socket, problem(message).line())
  if reason is :full { discard_calls(socket) }
}

// A client that's turned away may not have sent its first call yet. If the socket were closed by
// then, the client would be reset as it sent, and might never read why.
fn discard_calls(socket: net.Conn) {
  Net.shutdown(socket)
  var input = List<u8>()
  tasks.limit_waits(500ms, () => {
    while Net.read(socket, edit input, 16 << 10) is :ok(_) { input.clear() }
  })
}
