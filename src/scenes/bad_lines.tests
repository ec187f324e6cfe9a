// Lines that aren't calls, which are refused unless they're blank.
import server/scenarios { write_bytes }
import ../main { with_server }
import ./calls { cottage, cottage_call, large_map, quarry, schedule_call, small_map, stop_call }
import ./client { call, refusal }

table Line | text: Str {
  site     | quarry
  home     | cottage_call
  map      | small_map
  stop     | stop_call
  schedule | schedule_call([cottage])
}

table Filler | text: Str {
  space      | " "
  tab        | "\t"
  carriage   | "\r"
  newline    | "\n"
}

fn blank_lines(fillers: [Filler]) -> Text { fillers.map(filler => filler.text).join("") + "\n" }

test "a line that isn't a call closes the connection" with scenarios {
  with_server(() => {
    expect refusal("hello").starts_with(`{"reply":"error",`)
    expect refusal(`{"call":"dance"}`).starts_with(`{"reply":"error",`)
    expect refusal(" ".repeat(300_000)).contains("at most 262144 bytes")
    for line in ["x", " x", "\u{b}", "\u{c}", "\u{a0}"] {
      expect refusal("\n{line}").starts_with(`{"reply":"error",`)
    }
  })
}

test "a blank line gets no reply, and doesn't end a map" with scenarios {
  blank = each("", " \t\r")
  with_server(() => {
    plain = call("plain", "{quarry}\n{cottage_call}\n{large_map}")
    expect call("a", blank) == ""
    expect call("a", "{quarry}\n{blank}\n{cottage_call}\n{large_map}\n{blank}") == plain
    expect call("a", cottage_call).contains(`"level":62.02`)
  })
}

test "blank lines between calls change no reply" (
  first: List<Filler>,
  lines: List<(Line, List<Filler>?)>,
) with scenarios {
  var plain = "{quarry}\n", padded = blank_lines(first) + plain
  for (line, gap) in lines.first_items(8) {
    plain += "{line.text}\n"
    padded += "{line.text}\n" + (gap.map(fillers => blank_lines(fillers)) else "")
  }

  with_server(() => {
    reply = write_bytes("padded", padded, 1s)
    expect reply.bytes().utf8_lossy() == write_bytes("plain", plain, 1s).bytes().utf8_lossy()
    expect not reply.is_closed()
  })
}

test "a blank line may be as long as any other, and no longer" with scenarios {
  before = each("", large_map)
  with_server(() => {
    longest = " ".repeat(262_144)
    expect call("a", "{quarry}\n{before}\n{longest}\n{cottage_call}").contains(`"level":62.02`)
    expect refusal("{quarry}\n{before}\n\n{longest} ").contains("at most 262144 bytes")
  })
}

test "a web page's request gets no reply, even with a call in it" with scenarios {
  with_server(() => {
    expect refusal("POST / HTTP/1.1\r\nhost: localhost\r\n\r\n{quarry}") == ""
  })
}
