// These tests run the real main on a simulated network and clock.
import tasks
import server/scenarios { checkpoint, send_sigterm, wait, write_bytes, write_bytes_until }
import ./scenes/calls {
  cottage, cottage_call, home_call, large_map, quarry, schedule_call, small_map, stop_call,
}
import ./scenes/client { call, call_on, call_until, lines_of_kind, refusal, start_large_map }

pub fn with_server(scenario: fn()) {
  scenarios.run(main, settings: ["--listen", "127.0.0.1:8090"], scenario)
}

// The server has room for this many squares that are waiting to be split.
pub fn with_room_for(squares: Size, scenario: fn()) {
  scenarios.run(
    () => {
      with Room = Ledger.new(squares) { serve() }
      0
    },
    settings: ["--listen", "127.0.0.1:8090"],
    scenario,
  )
}

fn with_height(line: Str, height: Str) -> Text {
  line
    .replace(`"at"`, `"height":` + height + `,"at"`)
    .replace(`"rows"`, `"height":` + height + `,"rows"`)
}

fn wall_at(y: Int, height: Str, west: Int = -300, east: Int = 300) -> Text {
  `{"name":"bund","from":{"x":WEST,"y":Y},"to":{"x":EAST,"y":Y},"height":TOP}`
    .replace("WEST", "{west}")
    .replace("EAST", "{east}")
    .replace("Y", "{y}")
    .replace("TOP", height)
}

const path_rows = `"path":[{"m":0,"db":5},{"m":0.1,"db":10},{"m":0.5,"db":15},{"m":2,"db":20}]`
const barrier_rows = `"barrier":[{"m":2,"db":5},{"m":6,"db":15}]`

fn path_site(walls: [Text]) -> Text {
  [
    `{"call":"site","limit":45,"period":10,`,
    `"sources":[{"name":"crusher","at":{"x":0,"y":0},"height":2.5,"power":116,"hours":10}],`,
    `"barriers":[WALLS],"losses":{"distance":[`,
    `{"m":10,"db":28},{"m":100,"db":48},{"m":400,"db":60},{"m":1000,"db":68}],`,
    path_rows,
    `}}`,
  ].join("").replace("WALLS", walls.join(","))
}

const far_farm: Text = `{"name":"farm","at":{"x":0,"y":400},"height":1.5}`
const mill: Text = `{"name":"mill","at":{"x":240,"y":320},"height":1.5}`
const bedroom: Text = `{"name":"bedroom","at":{"x":0,"y":400},"height":4.5}`
const barn: Text = `{"name":"barn","at":{"x":9,"y":400}}`

// The reply for a home that's 400 m from the crusher.
fn reads(name: Str, level: Str, verdict: Str, loss: Str, difference: Str, barrier: Str) -> Text {
  [
    `{"reply":"home","name":"`,
    name,
    `","level":`,
    level,
    `,"limit":45.00,"verdict":"`,
    verdict,
    `","contributions":[{"source":"crusher","level":`,
    level,
    `,"distance":400.00,"distance_loss":60.00,"barrier_loss":`,
    loss,
    `,"path_difference":`,
    difference,
    `,"barrier":`,
    barrier,
    `}]}`,
  ].join("")
}

// Sends a site with these walls, and returns the farm's reply.
fn farm_behind(walls: [Text]) -> Text { call_on(path_site(walls), home_call(far_farm)) }

const yard_map = `{"call":"map","x":-8,"y":392,"columns":1,"rows":1,"side":16,"finest":16}`

fn raise_for(homes: [Text], max_height: Str = "8") -> Text {
  `{"call":"raise","barrier":"bund","max_height":MAX,"homes":[HOMES]}`
    .replace("MAX", max_height)
    .replace("HOMES", homes.join(","))
}

fn assessed(name: Str, level: Str, verdict: Str = "meets") -> Text {
  [`{"name":"`, name, `","level":`, level, `,"verdict":"`, verdict, `"}`].join("")
}

fn raised_to(height: Str, homes: [Text]) -> Text {
  `{"reply":"raise","limit":45.00,"height":` + height + `,"homes":[` + homes.join(",") + "]}"
}

fn no_raise(homes: [Text]) -> Text {
  `{"reply":"no_raise","limit":45.00,"homes":[` + homes.join(",") + "]}"
}

test "a raise gives the least height, and leaves the site as it was" with scenarios {
  with_server(() => {
    expect call("a", raise_for([far_farm])).contains("send a site first")
    before = farm_behind([wall_at(20, "3")])
    expect call("a", raise_for([far_farm])) == raised_to("5.08", [assessed("farm", "44.99")])
    expect call("a", home_call(far_farm)) == before
  })
}

test "a raise goes from the wall's own height up to max_height" with scenarios {
  with_server(() => {
    _ = call("a", path_site([wall_at(5, "4")]))
    for max_height in ["8", "4"] {
      expect call("a", raise_for([far_farm], max_height))
        == raised_to("4.00", [assessed("farm", "44.43")])
    }

    _ = call("a", path_site([wall_at(200, "3")]))
    expect call("a", raise_for([far_farm])) == no_raise([assessed("farm", "45.02", "exceeds")])
    expect call("a", raise_for([far_farm], "8.01"))
      == raised_to("8.01", [assessed("farm", "45.00")])
  })
}

test "a raise works with barrier losses, with or without heights" with scenarios {
  layout = path_site([wall_at(20, "3")]).replace(path_rows, barrier_rows)
  reply = raised_to("4.40", [assessed("farm", "45.00")])
  with_server(() => {
    line = raise_for([far_farm])
    expect call_on(layout, line) == reply
    expect call_on(layout.replace(`,"height":2.5`, ""), line.replace(`,"height":1.5`, "")) == reply
  })
}

test "a raise lifts each lower piece that has the name, and no other" with scenarios {
  (west, east) = (wall_at(20, "3", east: 5), wall_at(20, "3", west: 5))
  with_server(() => {
    line = raise_for([far_farm, mill])
    expect call_on(path_site([west, east]), line)
      == raised_to("5.35", [assessed("farm", "44.50"), assessed("mill", "45.00")])
    expect call_on(path_site([west, wall_at(20, "7", west: 5)]), line)
      == raised_to("5.08", [assessed("farm", "44.99"), assessed("mill", "41.75")])
    expect call_on(path_site([west, east.replace("bund", "fence")]), line)
      == no_raise([assessed("farm", "40.02"), assessed("mill", "50.70", "exceeds")])
  })
}

test "a raise that doesn't fit the site gets an error, and keeps its connection" with scenarios {
  with_server(() => {
    usual = farm_behind([wall_at(5, "4")])
    for (line, message) in [
      (raise_for([far_farm]).replace("bund", "fence"), `no barrier is named \"fence\"`),
      (raise_for([far_farm], "3.99"), "max_height is below the wall's lowest piece, at 4.00 m"),
    ] {
      expect call("a", line) == `{"reply":"error","message":"` + message + `"}`
      expect call("a", home_call(far_farm)) == usual
    }
  })
}

test "a raise that's out of range closes the connection" with scenarios {
  with_server(() => {
    expect refusal(raise_for([])).contains("needs 1 to 500 homes")
    expect refusal(raise_for(List.filled(501, far_farm))).contains("needs 1 to 500 homes")
    expect refusal(raise_for([far_farm], "10000.01")).contains("max_height")
    expect refusal(raise_for([far_farm], "-0.01")).contains("max_height")
    expect refusal(raise_for([far_farm]).replace("bund", "")).contains("barrier")
  })
}

const screen = `{"from":{"x":-10,"y":5},"to":{"x":10,"y":5},"above":1.5}`

fn screen_with(top: Str) -> Text { screen.replace(`"above":1.5`, top) }

fn screen_of(above: Str) -> Text { screen_with(`"above":` + above) }

fn screened_site(walls: [Text] = [], own: Str = screen, at: Str = `"x":0,"y":0`) -> Text {
  path_site(walls).replace(`"at":{"x":0,"y":0}`, `"at":{` + at + `},"screen":` + own)
}

fn with_barrier_rows(top: Str, walls: [Text] = []) -> Text {
  screened_site(walls, screen_with(top)).replace(path_rows, barrier_rows)
}

fn home_at(name: Str, x: Int, y: Int) -> Text {
  home_call(far_farm).replace("farm", name).replace(`"x":0,"y":400`, "\"x\":{x},\"y\":{y}")
}

fn unscreened(name: Str) -> Text { reads(name, "56.00", "exceeds", "0.00", "null", "null") }

fn behind_screen(name: Str) -> Text { reads(name, "44.43", "meets", "11.57", "0.226", "null") }

test "a machine's screen shelters the homes behind it" with scenarios {
  with_server(() => {
    expect call("a", screened_site()) == `{"reply":"site","sources":1,"barriers":0}`
    expect call("a", home_call(far_farm)) == behind_screen("farm")
    expect call("a", home_call(mill)) == reads("mill", "44.95", "meets", "11.05", "0.184", "null")
    expect call("a", home_at("inn", 400, 0)) == unscreened("inn")
    for own in [screen_of("-0.5"), "null"] {
      expect call_on(screened_site(own: own), home_call(far_farm)) == unscreened("farm")
    }
  })
}

test "a screen moves with its machine" with scenarios {
  with_server(() => {
    _ = call("a", screened_site(at: `"x":100,"y":200`))
    expect call("a", home_at("north", 100, 600)) == behind_screen("north")
    expect call("a", home_at("south", 100, -200)) == unscreened("south")
  })
}

test "with path losses, a screen's top goes up and down with its machine" with scenarios {
  with_server(() => {
    for (crusher, above, home, level, difference) in [
      ("22.5", "0.5", "21.5", "49.70", "0.026"),
      ("2.5", "0.5", "21.5", "50.70", "0.006"),
      ("2.5", "1.5", "1.5", "44.43", "0.226"),
      ("102.5", "1.5", "101.5", "44.43", "0.226"),
      ("22.5", "0", "1.5", "50.70", "0.006"),
      ("22.5", "-0.26", "1.5", "51.00", "0.000"),
      ("22.5", "-0.27", "1.5", "56.00", "null"),
    ] {
      layout = screened_site(own: screen_of(above)).replace("2.5", crusher)
      expect call("a", layout) == `{"reply":"site","sources":1,"barriers":0}`
      reply = call("a", home_call(far_farm).replace("1.5", home))
      expect reply.contains(`"farm","level":` + level)
      expect reply.contains(`"path_difference":` + difference)
    }
  })
}

test "with path losses, a screen's top can't be given from the datum" with scenarios {
  with_server(() => {
    for top in [`"height":4`, `"height":4,"above":1.5`, `"height":4,"above":null`] {
      expect refusal(screened_site(own: screen_with(top))).contains("`above`")
    }
  })
}

test "a screen's top may be wherever a barrier's may, and a null is left out" with scenarios {
  with_server(() => {
    for (layout, level) in [
      (screened_site(own: screen_with(`"above":-2.49,"height":null`)), "56.00"),
      (screened_site(own: screen_of("999997.5")), "36.00"),
      (screened_site(own: screen_of("-9999.99")).replace("2.5", "10000"), "56.00"),
      (with_barrier_rows(`"height":4,"above":null`), "46.00"),
    ] {
      expect call_on(layout, home_call(far_farm)).contains(`"farm","level":` + level)
    }
  })
}

test "the greatest path difference counts, and of equals a listed barrier" with scenarios {
  with_server(() => {
    for (y, reply) in [
      (150, behind_screen("farm")),
      (395, reads("farm", "40.70", "meets", "15.30", "0.591", "0")),
      (5, reads("farm", "44.43", "meets", "11.57", "0.226", "0")),
    ] {
      expect call("a", screened_site([wall_at(y, "4")]))
        == `{"reply":"site","sources":1,"barriers":1}`
      expect call("a", home_call(far_farm)) == reply
    }
  })
}

test "with barrier losses, the taller of a screen and a wall counts" with scenarios {
  with_server(() => {
    for (wall, level, verdict, loss) in [
      (Text(""), "46.00", "exceeds", "10.00"),
      (wall_at(200, "3"), "46.00", "exceeds", "10.00"),
      (wall_at(200, "5"), "43.50", "meets", "12.50"),
    ] {
      expect call_on(with_barrier_rows(`"height":4`, [wall]), home_call(far_farm))
        == reads("farm", level, verdict, loss, "", "").replace(`,"path_difference":,"barrier":`, "")
    }
  })
}

test "a schedule counts a screen" with scenarios {
  with_server(() => {
    expect call_on(screened_site(own: screen_of("0.5")), home_call(far_farm))
      .contains(`"name":"farm","level":49.70`)
    expect call("a", schedule_call([far_farm]))
      == [
        `{"reply":"schedule","limit":45.00,"sources":[{"name":"crusher","hours":3.25,"cut":6.75}],`,
        `"homes":[{"name":"farm","level":44.82,"verdict":"meets"}]}`,
      ].join("")
  })
}

test "a raise counts a screen, and never changes it" with scenarios {
  bund = wall_at(20, "3")
  with_server(() => {
    expect call_on(screened_site([bund]), raise_for([far_farm]))
      == raised_to("3.00", [assessed("farm", "44.43")])
    expect call_on(screened_site([bund], screen_of("0.5")), raise_for([far_farm]))
      == raised_to("5.08", [assessed("farm", "44.99")])
    expect call("a", raise_for([far_farm]).replace("bund", "crusher"))
      .contains("no barrier is named")
  })
}

test "a map counts a screen" with scenarios {
  with_server(() => {
    reply = call_on(screened_site(), with_height(yard_map, "1.5"))
    expect reply.contains(`"level":44.43,"low":44.22,"high":44.85`)
  })
}

test "a screen isn't one of the 500 barriers, and may reach the edge of the world" with scenarios {
  with_server(() => {
    expect call("a", screened_site(List.filled(500, wall_at(150, "4"))))
      == `{"reply":"site","sources":1,"barriers":500}`
    expect call("a", home_call(far_farm)) == behind_screen("farm")

    _ = call("a", screened_site(at: `"x":9999990,"y":0`))
    expect call("a", home_at("farm", 9_999_990, 400)) == behind_screen("farm")

    across = `{"from":{"x":0,"y":5},"to":{"x":-20000000,"y":5},"above":1.5}`
    _ = call("a", screened_site(own: across, at: `"x":10000000,"y":0`))
    expect call("a", home_at("farm", 10_000_000, 400)) == behind_screen("farm")
  })
}

test "a bad screen is refused with the reason, and closes the connection" with scenarios {
  with_server(() => {
    for (line, reason) in [
      (screened_site(own: screen.replace("-10", "10")), "two different ends"),
      (screened_site(own: screen_of("-2.5")), "a height above 0"),
      (screened_site(own: screen_of("999997.51")), "at most 1,000,000"),
      (screened_site(own: screen_of("92233720368547758")), "screen.above"),
      (screened_site(own: screen.replace(`,"above":1.5`, "")), "just one of"),
      (screened_site(own: screen_with(`"height":null,"above":null`)), "just one of"),
      (with_barrier_rows(`"height":0`), "a height above 0"),
      (with_barrier_rows(`"above":1.5`), "`height` in place of `above`"),
      (with_barrier_rows(`"height":4,"above":1.5`), "just one of"),
      (screened_site(own: screen.replace(`"from"`, `"name":"bund","from"`)), "isn't allowed"),
      (screened_site().replace(",{path_rows}", ""), "has a screen, but no losses for it"),
      (screened_site(at: `"x":9999990.01,"y":0`), "reaches past 10,000 km"),
      (screened_site(at: `"x":-9999990.01,"y":0`), "reaches past 10,000 km"),
      (screened_site(at: `"x":0,"y":9999995.01`), "reaches past 10,000 km"),
      (screened_site(own: screen.replace("-10", "-92233720368547758")), "screen.from.x"),
    ] {
      expect refusal(line).contains(reason)
    }
  })
}
