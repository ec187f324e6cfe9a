// Asking how tall a wall has to be.
import server/scenarios
import ../main { with_server }
import ./calls {
  farm, home, home_call, machine, mill, path_site, raise_call, wall_at, with_barrier_rows,
}
import ./client { call, call_on, farm_behind, refusal }
import ./fields { with_field, without_field }
import ./replies { assessed, error_line, no_raise, raised_to }

test "a raise gives the least height, and leaves the site as it was" with scenarios {
  with_server(() => {
    expect call("a", raise_call([farm])).contains("send a site first")
    before = farm_behind([wall_at(20, "3")])
    expect call("a", raise_call([farm])) == raised_to("5.08", [assessed("farm", "44.99")])
    expect call("a", home_call(farm)) == before
  })
}

test "a raise goes from the wall's own height up to max_height" with scenarios {
  with_server(() => {
    _ = call("a", path_site([wall_at(5, "4")]))
    for max_height in ["8", "4"] {
      expect call("a", raise_call([farm], max_height))
        == raised_to("4.00", [assessed("farm", "44.43")])
    }

    _ = call("a", path_site([wall_at(200, "3")]))
    expect call("a", raise_call([farm])) == no_raise([assessed("farm", "45.02", "exceeds")])
    expect call("a", raise_call([farm], "8.01")) == raised_to("8.01", [assessed("farm", "45.00")])
  })
}

test "a raise works with barrier losses, with or without heights" with scenarios {
  layout = with_barrier_rows(path_site([wall_at(20, "3")]))
  reply = raised_to("4.40", [assessed("farm", "45.00")])
  with_server(() => {
    line = raise_call([farm])
    expect call_on(layout, line) == reply
    expect call_on(
      without_field(layout, "sources[0].height"),
      without_field(line, "homes[0].height"),
    ) == reply
  })
}

test "a raise lifts each lower piece that has the name, and no other" with scenarios {
  (west, east) = (wall_at(20, "3", east: 5), wall_at(20, "3", west: 5))
  with_server(() => {
    line = raise_call([farm, mill])
    expect call_on(path_site([west, east]), line)
      == raised_to("5.35", [assessed("farm", "44.50"), assessed("mill", "45.00")])
    expect call_on(path_site([west, wall_at(20, "7", west: 5)]), line)
      == raised_to("5.08", [assessed("farm", "44.99"), assessed("mill", "41.75")])
    expect call_on(path_site([west, with_field(east, "name", `"fence"`)]), line)
      == no_raise([assessed("farm", "40.02"), assessed("mill", "50.70", "exceeds")])
  })
}

test "a wall's pieces needn't touch, and a source may share its name" with scenarios {
  unnamed = with_field(wall_at(100, "1"), "name", "null")
  layout = path_site([wall_at(20, "3"), wall_at(-10, "3"), unnamed], [machine("bund", power: 116)])
  with_server(() => {
    expect call_on(layout, raise_call([farm, home("inn", 0, -400, height: "1.5")]))
      == raised_to("5.08", [assessed("farm", "44.99"), assessed("inn", "42.98")])
  })
}

test "a raise that doesn't fit the site gets an error, and keeps its connection" with scenarios {
  with_server(() => {
    usual = farm_behind([wall_at(5, "4")])
    for (line, message) in [
      (with_field(raise_call([farm]), "barrier", `"fence"`), `no barrier is named \"fence\"`),
      (raise_call([farm], "3.99"), "max_height is below the wall's lowest piece, at 4.00 m"),
    ] {
      expect call("a", line) == error_line(message)
      expect call("a", home_call(farm)) == usual
    }
  })
}

test "a raise that's out of range closes the connection" with scenarios {
  with_server(() => {
    expect refusal(raise_call([])).contains("needs 1 to 500 homes")
    expect refusal(raise_call(List.filled(501, farm))).contains("needs 1 to 500 homes")
    expect refusal(raise_call([farm], "10000.01")).contains("max_height")
    expect refusal(raise_call([farm], "-0.01")).contains("max_height")
    expect refusal(with_field(raise_call([farm]), "barrier", `""`)).contains("barrier")
  })
}
