// How long the server waits for a client to send or to read, and how it shuts down.
import tasks
import server/scenarios { checkpoint, send_sigterm, wait, write_bytes, write_bytes_until }
import ../main { with_server }
import ./calls { cottage_call, large_map, quarry, small_map, stop_call }
import ./client { call, call_until, lines_of_kind, start_large_map }

const timed_out = `{"reply":"error","message":"the connection timed out"}` + "\n"

// No scene reads enough of it to reach its end.
const endless_map =
  `{"call":"map","x":-512,"y":-512,"columns":2,"rows":2,"side":512,"finest":1,"margin":160}`

// The listener's guide says that a client's system may take in about this many bytes at a time.
const largest_intake = 360_000

// This many bytes are in a split whose numbers all have the fewest digits.
const shortest_split = 339

type IntakeLines = Int where 1 <= it <= largest_intake / shortest_split
type Pace = Int where 2 <= it <= 8  // lines a second

// A client's system takes in some lines of the map, and no more until the client has read them all.
// So for as long as that takes, the server sees it read nothing.
fn expect_whole_map(lines_in_intake: Int, lines_a_second: Int) {
  whole = call("quick", "{quarry}\n{large_map}")
  start_large_map("slow")
  wait(1s * lines_in_intake / lines_a_second)
  expect call_until("slow", "", "map_end").trim() == whole
}

test "a connection is closed after 30 minutes of silence" with scenarios {
  with_server(() => {
    _ = call("a", "{quarry}\n{small_map}")
    wait(29m)
    expect call("a", cottage_call).contains(`"level":62.02`)
    wait(31m)
    reply = write_bytes("a", "", 1s)
    expect reply.is_closed() and reply.bytes().contains("the connection timed out")
  })
}

test "a line has a minute to arrive, even if more of it keeps coming" with scenarios {
  more = each("", " ")
  with_server(() => {
    _ = call("a", quarry)
    _ = write_bytes("a", `{"call":"ho`, 0s)
    for _ in 0..59 {
      reply = write_bytes("a", more, 1s)
      expect reply.bytes().is_empty() and not reply.is_closed()
    }

    reply = write_bytes_until("a", "", 1.5s, _ => false)
    expect reply.is_closed() and reply.bytes() == timed_out.bytes
  })
}

test "a blank line has a minute to arrive, and each has its own" with scenarios {
  piece = each("\n ", "\n\n ")
  with_server(() => {
    _ = call("a", "{quarry}\n")
    wait(29m)
    for _ in 0..3 {
      reply = write_bytes("a", piece, 1s)
      expect reply.bytes().is_empty() and not reply.is_closed()
      wait(50s)
    }

    reply = write_bytes_until("a", "", 10s, _ => false)
    expect reply.is_closed() and reply.bytes() == timed_out.bytes
  })
}

test "each blank line has its own minute while a map streams, too" with scenarios {
  piece = each("\n", "\n ", "\n\n ")
  with_server(() => {
    _ = write_bytes_until("a", "{quarry}\n{endless_map}\n", 0s, _ => true)
    for _ in 0..4 {
      wait(40s)
      reply = write_bytes_until("a", piece, 0s, _ => true)
      expect reply.bytes().contains("split") and not reply.bytes().contains("error")
    }

    expect call_until("a", "{stop_call}\n", "map_end").contains("stopped")
  })
}

test "a line has a minute to arrive while a map streams, too" with scenarios {
  with_server(() => {
    _ = call("a", quarry)
    _ = write_bytes_until("a", "{endless_map}\n" + `{"call":"ho`, 0s, _ => true)
    began = Clock.monotonic()

    // The client reads a little at a time, so that its map is still streaming.
    for time in [30s, 59s] {
      wait(began + time - Clock.monotonic())
      reply = write_bytes_until("a", "", 0s, _ => true)
      expect reply.bytes().contains("split") and not reply.is_closed()
      expect not reply.bytes().contains("error")
    }

    wait(began + 60.5s - Clock.monotonic())
    reply = write_bytes_until("a", "", 5s, _ => false)
    expect reply.is_closed() and reply.bytes().ends_with("]}\n{timed_out}")
    expect not reply.bytes().contains("map_end")
  })
}

test "a client may stop reading its map for up to 9 minutes" with scenarios {
  with_server(() => {
    start_large_map("slow")
    start_large_map("gone")
    wait(8m + 50s)
    expect call_until("slow", "", "map_end").contains("complete")
    wait(15s)
    reply = write_bytes_until("gone", "", 5s, _ => false)
    expect reply.is_closed() and not reply.bytes().contains("map_end")
  })
}

test "a client that reads 2 lines a second gets its whole map" with scenarios {
  with_server(() => expect_whole_map(lines_in_intake: 334, lines_a_second: 2))
}

test "a slow reader gets its whole map, however much its system takes in at a time" (
  intake: IntakeLines,
  pace: Pace,
) with scenarios {
  with_server(() => expect_whole_map(intake, pace))
}

test "a shutdown ends a map between lines, and doesn't call it complete" with scenarios {
  with_server(() => {
    start_large_map("a")
    (_, stream) = tasks.all(() => send_sigterm(), () => call_until("a", "", "shutting down"))
    expect stream.ends_with(
      "]}\n" + `{"reply":"error","message":"the server is shutting down"}` + "\n"
    )
    expect lines_of_kind(stream, "map_end").is_empty()
  })
}

test "a shutdown doesn't wait for an idle client" with scenarios {
  last = each("", "\n")
  with_server(() => {
    _ = call("a", quarry)
    _ = write_bytes("a", last, 1s)
    since = checkpoint()
    send_sigterm()
    expect since.exit_codes() == [0]
    elapsed_ms = checkpoint().at - since.at
    expect elapsed_ms < 1000
  })
}
