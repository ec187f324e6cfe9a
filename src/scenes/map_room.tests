// Maps on a server that has little room for them.
import tasks
import server/scenarios { wait, write_bytes_until }
import ../main { with_room_for }
import ./calls { cottage_call, quarry, small_map, stop_call }
import ./client { call, call_until, lines_of_kind }
import ./fields { with_field }

// All of its squares are split, so it needs room for 2,048.
const full_map =
  `{"call":"map","x":-512,"y":-512,"columns":2,"rows":2,"side":512,"finest":16,"margin":160}`

const full_end = `{"reply":"map_end","reason":"complete","squares":4096}`

fn ends_for_memory(stream: Str) -> Bool {
  squares = 4 + 3 * lines_of_kind(stream, "split").size
  stream.ends_with(`{"reply":"map_end","reason":"memory","squares":` + "{squares}}")
}

test "a map that there's no room for is refused, and its client keeps its site" with scenarios {
  with_room_for(4, () => {
    _ = call("a", quarry)
    expect call("a", with_field(small_map, "columns", "3"))
      == `{"reply":"error","message":"the server is short of memory, so ask for this map later"}`
    expect call("a", stop_call).contains("no map is streaming")
    expect call("a", cottage_call).contains(`"level":62.02`)
    expect call("a", small_map).ends_with(`"reason":"complete","squares":5}`)
  })
}

test "a map that outgrows its room ends, and gives the room back" with scenarios {
  with_room_for(1024, () => {
    _ = call("a", quarry)
    stream = call("a", full_map)
    expect ends_for_memory(stream) and lines_of_kind(stream, "split").size > 100
    expect call("a", cottage_call).contains(`"level":62.02`)
    expect call("b", "{quarry}\n{full_map}").ends_with(stream)
    expect call("a", full_map) == stream
  })
}

type Parting = finishes | stops | sends_a_bad_line | disconnects | never_reads

test "a map's room is free for others, however it ends" with scenarios {
  parting = each(Parting.all)
  with_room_for(2048, () => {
    _ = write_bytes_until("a", "{quarry}\n{full_map}\n", 0s, _ => true)
    wait(1s)
    expect ends_for_memory(call("b", "{quarry}\n{full_map}"))

    match parting {
      :finishes => expect call_until("a", "", "map_end").contains(full_end)
      :stops => expect call("a", stop_call).contains("stopped")
      :sends_a_bad_line => expect call("a", "hello").contains("error")
      :disconnects => scenarios.close("a")
      :never_reads => wait(9m)
    }

    wait(1s)
    expect call("b", full_map).ends_with(full_end)
  })
}

test "of maps that compete for room, one is whole and the rest are told" with scenarios {
  plan = with_field(full_map, "finest", "128")
  end = with_field(full_end, "squares", "64")
  with_room_for(64, () => {
    streams =
      simulate(only: [], () => tasks.map_index(3, i => call("client-{i}", "{quarry}\n{plan}")))
    expect streams.any(stream => stream.ends_with(end))
    for stream in streams {
      expect stream.ends_with(end) or ends_for_memory(stream) or stream.contains("short of memory")
    }
  })
}
