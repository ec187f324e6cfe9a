// Reads the lines that hold a client's calls. Blank lines never get past this module.
import tasks
import server/listener
import ./protocol { max_line_size }

// Fails with :closed once the client has sent all that it will.
pub fn next_call(edit connection: listener.Connection) -> List<u8> {
  first_call(edit connection, client => some(client.read_line(max_line_size)), () => false)
    else fail listener.EndReason.closed
}

// Returns none once the watch is woken, unless all of a call has arrived. It also does if the
// client has sent all that it will.
pub fn next_call_before(
  edit connection: listener.Connection,
  ready: tasks.Notify,
  watch: tasks.Watch,
) -> List<u8>? {
  first_call(
    edit connection,
    client => line_before(edit client, ready, watch),
    () => watch.was_woken(),
  )
}

fn line_before(
  edit connection: listener.Connection,
  ready: tasks.Notify,
  watch: tasks.Watch,
) -> List<u8>? {
  // read_line_or may not read the socket when its test is already true, and nor does a wait of 0s.
  // A line that's overdue is only noticed by a wait of at least 1ms, which a batch may not last.
  pause = if connection.buffered_size() == 0 { 50us } else { 1ms }
  _ = connection.wait_for_more_input_or(ready, pause, () => false)
  connection.read_line_or(max_line_size, ready, () => watch.was_woken())
}

// Returns the first line that isn't blank, or none if `read_line` or the input ends before one.
// Once `is_time_up`, it only looks at lines that have arrived, so a flood of blank ones holds up no
// map.
fn first_call(
  edit connection: listener.Connection,
  read_line: fn(edit listener.Connection) -> List<u8>? fails listener.EndReason,
  is_time_up: fn() -> Bool,
) -> List<u8>? {
  var is_flood = false
  loop {
    line = try (read_line(edit connection) catch :closed { last_line(edit connection) })

    // A line takes with it the blank ones that have arrived behind it, since reading each is slow.
    connection.skip(blank_lines_size(connection.buffered()))
    if not is_blank(line) { return line }
    connection.mark_idle()  // The next line has its own time to arrive.

    // Without a pause, a flood of blank lines would keep the core for 1 ms at a time.
    if is_flood { _ = tasks.sleep(50us) }
    is_flood = true
    if is_time_up() and not connection.buffered().has('\n') { return none }
  }
}

// A client may close just its sending side, as a script does, with no newline after its last call.
fn last_line(edit connection: listener.Connection) -> List<u8>? {
  if connection.buffered_size() == 0 { none } else { connection.read_some(max_line_size) }
}

const blank = ascii_set(" \t\r\n")

fn is_blank(line: [u8]) -> Bool { line.skip(0, blank) == line.size }

// Returns how many bytes of whole blank lines the input starts with.
fn blank_lines_size(input: [u8]) -> Size {
  ahead = input.first_items(max_line_size)  // A longer line is left to be refused.
  end = ahead[..ahead.skip(0, blank)].find_last('\n') else return 0
  end + 1
}
