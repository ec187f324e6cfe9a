// Streaming a map, and other calls in the middle of one.
import tasks
import server/scenarios
import ../main { with_server }
import ./calls { cottage_call, large_map, quarry, small_map, stop_call }
import ./client { call, call_until, lines_of_kind, refusal, start_large_map }
import ./fields { with_field }

test "a map starts coarse, and only splits the square that's near the limit" with scenarios {
  with_server(() => {
    expect call("a", small_map).contains("send a site first")
    _ = call("a", quarry)
    [coarse, split, end] = call("a", small_map).lines() else panic("there should be three lines")
    expect coarse
      == [
        `{"reply":"map","limit":55.00,"squares":[`,
        `{"square":{"x":-64,"y":-600,"side":128},"level":52.34,"low":50.84,"high":53.76},`,
        `{"square":{"x":-64,"y":-472,"side":128},"level":55.18,"low":53.66,"high":56.60}]}`,
      ].join("")
    expect split
      == [
        `{"reply":"split","square":{"x":-64,"y":-472,"side":128},"into":[`,
        `{"square":{"x":-64,"y":-472,"side":64},"level":54.44,"low":53.66,"high":55.18},`,
        `{"square":{"x":0,"y":-472,"side":64},"level":54.44,"low":53.66,"high":55.18},`,
        `{"square":{"x":-64,"y":-408,"side":64},"level":55.86,"low":55.07,"high":56.60},`,
        `{"square":{"x":0,"y":-408,"side":64},"level":55.86,"low":55.07,"high":56.60}]}`,
      ].join("")
    expect end == `{"reply":"map_end","reason":"complete","squares":5}`
  })
}

test "a home is answered in the middle of a map, just as it is without one" with scenarios {
  with_server(() => {
    _ = call("other", quarry)
    alone = call("other", cottage_call)

    start_large_map("a")
    expect call("other", cottage_call) == alone
    stream = call_until("a", "{cottage_call}\n", "complete")
    expect lines_of_kind(stream, "home") == [alone]
    expect lines_of_kind(stream.cut_text(alone).1 else "", "split").size > 100
  })
}

test "a map keeps its site when another is sent, and a home doesn't" with scenarios {
  with_server(() => {
    undisturbed = call("other", "{quarry}\n{large_map}")
    louder = with_field(quarry, "sources[1].power", "120")
    start_large_map("a")
    stream = call_until("a", "{louder}\n{cottage_call}\n", "complete")
    expect lines_of_kind(stream, "split") == lines_of_kind(undisturbed, "split")
    expect lines_of_kind(stream, "home")[0].contains(`"level":72.01`)
  })
}

test "one map streams at a time, until it's stopped" with scenarios {
  with_server(() => {
    start_large_map("a")
    stream = call("a", "{small_map}\n{stop_call}")
    expect lines_of_kind(stream, "error")[0].contains("a map is still streaming")
    squares = 4 + 3 * lines_of_kind(stream, "split").size
    expect stream.ends_with(`{"reply":"map_end","reason":"stopped","squares":` + "{squares}}")

    expect call("a", stop_call) == `{"reply":"error","message":"no map is streaming"}`
    expect call("a", small_map).ends_with(`"reason":"complete","squares":5}`)
  })
}

test "half of a call doesn't hold up a map" with scenarios {
  with_server(() => {
    start_large_map("a")
    expect call_until("a", cottage_call[..20], "complete").contains("complete")
    expect call("a", cottage_call[20..]).contains(`"level":62.02`)
  })
}

test "clients that stream at once each get the whole map" with scenarios {
  with_server(() => {
    alone = call("alone", "{quarry}\n{small_map}")
    streams =
      simulate(only: [], () => tasks.map_index(3, i => call("client-{i}", "{quarry}\n{small_map}")))
    expect streams.all(stream => stream == alone)
  })
}

test "a bad map is refused with the reason" with scenarios {
  with_server(() => {
    for (path, value, reason) in [
      ("finest", "48", "a power of two"),
      ("finest", "256", "a power of two"),
      ("side", "192", "a power of two"),
      ("finest", "0", "finest"),
      ("columns", "33", "columns"),
      ("x", "9999873", "reaches past"),
      ("max_squares", "1", "more coarse squares than max_squares"),
    ] {
      expect refusal(with_field(small_map, path, value)).contains(reason)
    }
  })
}
