// Handles one connection: it reads each call, and sends the replies.
import tasks
import server/listener
import ./closing
import ./limits
import ./lines
import ./noise_map { Batch, Split }
import ./protocol { problem }
import ./session { Session }

// A line that isn't a call closes the connection. Otherwise the calls behind a refused site would
// be answered for the site before it.
data BadLine { message: Text }

pub fn handle_connection(edit connection: listener.Connection) {
  converse(edit connection) catch e {
    match e {
      BadLine(bad) => connection.send(problem(bad.message).line())
      session.Canceled(_) => fail listener.EndReason.draining  // Only a shutdown cancels work.
      listener.EndReason(reason) => {
        if reason is :closed { closing.finish_sending(connection.socket) }
        fail reason
      }
    }
  }
}

fn converse(edit connection: listener.Connection) {
  // Nothing else changes the session, or adds to what its client reads.
  claim never uses Session.answer except [answer_line]
  claim never uses Session.sharpen except [send_splits]
  claim never uses listener.Connection.send except [answer_line, send_splits]

  // A client's copy of a map never has a gap, since no reply follows a send that failed.
  claim before listener.Connection.send(_, _) { listener.Connection.send never failed }

  // `send` may hold a reply back, and none is ever left waiting for later work.
  claim before Session.answer(_, _) { is_all_flushed() }
  claim before Session.sharpen(_, _) { is_all_flushed() }

  var client = Session.new()
  connection.mark_idle()
  loop {
    if client.next_batch() is some(batch) {
      stream(edit connection, edit client, batch)
    } else {
      connection.idle_timeout = limits.listening.idle_timeout
      line = lines.next_call(edit connection)
      answer_line(edit connection, edit client, line)
    }
  }
}

spec fn is_all_flushed() -> Bool {
  after listener.Connection.send(_, _) returned _ { listener.Connection.flush returned _ }
}

fn answer_line(edit connection: listener.Connection, edit client: Session, line: [u8]) {
  // It sends the session's reply to this line's call, and nothing else.
  claim before Session.answer(_, call) {
    last protocol.parse_call(line) returned parsed and parsed == call
  }

  claim before listener.Connection.send(_, bytes) {
    last Session.answer returned reply and bytes == reply.line().bytes
  }

  claim if succeeds {
    Session.answer.calls.size == 1
      and listener.Connection.send.calls.size == 1
      and listener.Connection.send never failed
      and is_all_flushed()
  }

  claim if old client.map is not none {
    client.map is none or identical(client.map, old client.map)
  }

  call = protocol.parse_call(line) catch e { fail BadLine { message: "{e}" } }
  send_now(edit connection, client.answer(call).line())
}

// Sends one batch of the map. It may have to wait behind other clients' slow calls, so this
// client's calls are answered in the meantime.
fn stream(edit connection: listener.Connection, edit client: Session, batch: Batch) {
  proved require client.map is some(map) and batch.is_for(map)

  if listener.is_draining() { fail listener.EndReason.draining }
  connection.idle_timeout = forever  // A client that's only listening to its map isn't idle.
  ready = tasks.Notify.new()
  (_, splits) = ready.watch(
    watch => tasks.all(
      () => answer_until(edit connection, edit client, ready, watch),
      () => {
        splits = session.work_out(batch) catch session.Canceled(_) { return none }
        ready.wake_all()
        some(splits)
      },
    )
  )

  if client.is_streaming() {
    send_splits(edit connection, edit client, splits else fail session.Canceled {})
  }
}

// Answers calls until the batch is ready, or cancels it if the map is stopped.
fn answer_until(
  edit connection: listener.Connection,
  edit client: Session,
  ready: tasks.Notify,
  watch: tasks.Watch,
) {
  proved require client.is_streaming()
  claim before Session.answer(_, _) { is_all_flushed() }
  claim if succeeds { listener.Connection.send never failed and is_all_flushed() }
  claim client.map is none or identical(client.map, old client.map)

  loop {
    invariant identical(client.map, old client.map)
    invariant listener.Connection.send never failed and is_all_flushed()

    line = lines.next_call_before(edit connection, ready, watch) else return
    answer_line(edit connection, edit client, line)
    if not client.is_streaming() { return tasks.cancel_siblings() }
    if watch.was_woken() { return }  // A flood of calls doesn't hold up the map.
  }
}

// Sending waits for a client that reads slowly, so a map is never worked out far ahead of it.
fn send_splits(
  edit connection: listener.Connection,
  edit client: Session,
  take splits: List<Split>,
) {
  proved require if client.map is some(map) {
    every split in splits { split.is_true_of(map.layout, map.plan.listener_height()) }
  }

  // It sends all of the session's next replies, and nothing else.
  claim before listener.Connection.send(_, bytes) {
    last Session.sharpen returned replies and bytes == protocol.lines(replies).bytes
  }

  claim if succeeds {
    Session.sharpen.calls.size == 1
      and listener.Connection.send.calls.size == 1
      and listener.Connection.send never failed
      and is_all_flushed()
  }

  send_now(edit connection, protocol.lines(client.sharpen(splits)))
}

fn send_now(edit connection: listener.Connection, text: Str) {
  connection.send(text)
  connection.flush()
  connection.mark_idle()  // Between replies, a shutdown can say goodbye, and needn't wait.
}
