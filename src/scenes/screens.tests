// Machines that have screens of their own.
import server/scenarios
import ../main { with_server }
import ./calls {
  crusher, farm, home_call, machine, mill, path_site, point, raise_call, schedule_call, screen,
  wall_at, with_barrier_rows, yard_map,
}
import ./client { call, call_on, refusal }
import ./fields { with_field, without_field }
import ./replies {
  Report, assessed, behind_wall_at_395, behind_wall_at_5, mill_behind_wall_at_5, raised_to,
  unscreened,
}

// On the crusher, it stands just as a 4 m wall at y = 5 does.
const usual_screen: Text = screen(above: "1.5")
const behind_screen: Report = Report { ..behind_wall_at_5, barrier: "null" }

// `own` is the crusher's screen.
fn screened_site(walls: [Text] = [], own: Str = usual_screen) -> Text {
  path_site(walls, [with_field(crusher, "screen", own)])
}

fn with_crusher_at(layout: Str, x: Int, y: Int) -> Text {
  with_field(layout, "sources[0].at", point(x, y))
}

fn with_crusher_height(layout: Str, height: Str) -> Text {
  with_field(layout, "sources[0].height", height)
}

fn farm_call_at(x: Int, y: Int) -> Text { with_field(home_call(farm), "at", point(x, y)) }

test "a machine's screen shelters the homes behind it" with scenarios {
  with_server(() => {
    expect call("a", screened_site()) == `{"reply":"site","sources":1,"barriers":0}`
    expect call("a", home_call(farm)) == behind_screen.line()
    expect call("a", home_call(mill)) == Report { ..mill_behind_wall_at_5, barrier: "null" }.line()
    expect call("a", farm_call_at(400, 0)) == unscreened.line()
    for own in [screen(above: "-0.5"), "null"] {
      expect call_on(screened_site(own: own), home_call(farm)) == unscreened.line()
    }
  })
}

test "a screen moves with its machine" with scenarios {
  with_server(() => {
    _ = call("a", with_crusher_at(screened_site(), 100, 200))
    expect call("a", farm_call_at(100, 600)) == behind_screen.line()
    expect call("a", farm_call_at(100, -200)) == unscreened.line()
  })
}

test "with path losses, a screen's top goes up and down with its machine" with scenarios {
  with_server(() => {
    for (crusher_height, above, farm_height, level, difference) in [
      ("22.5", "0.5", "21.5", "49.70", "0.026"),
      ("2.5", "0.5", "21.5", "50.70", "0.006"),
      ("2.5", "1.5", "1.5", "44.43", "0.226"),
      ("102.5", "1.5", "101.5", "44.43", "0.226"),
      ("22.5", "0", "1.5", "50.70", "0.006"),
      ("22.5", "-0.26", "1.5", "51.00", "0.000"),
      ("22.5", "-0.27", "1.5", "56.00", "null"),
    ] {
      layout = with_crusher_height(screened_site(own: screen(above: above)), crusher_height)
      expect call("a", layout) == `{"reply":"site","sources":1,"barriers":0}`
      reply = call("a", with_field(home_call(farm), "height", farm_height))
      expect reply.contains(`"farm","level":` + level)
      expect reply.contains(`"path_difference":` + difference)
    }
  })
}

test "with path losses, a screen's top can't be given from the datum" with scenarios {
  with_server(() => {
    for own in [
      screen(height: "4"),
      screen(above: "1.5", height: "4"),
      screen(above: "null", height: "4"),
    ] {
      expect refusal(screened_site(own: own)).contains("`above`")
    }
  })
}

test "a screen's top may be wherever a barrier's may, and a null is left out" with scenarios {
  with_server(() => {
    for (layout, level) in [
      (screened_site(own: screen(above: "-2.49", height: "null")), "56.00"),
      (screened_site(own: screen(above: "999997.5")), "36.00"),
      (with_crusher_height(screened_site(own: screen(above: "-9999.99")), "10000"), "56.00"),
      (with_barrier_rows(screened_site(own: screen(above: "null", height: "4"))), "46.00"),
    ] {
      expect call_on(layout, home_call(farm)).contains(`"farm","level":` + level)
    }
  })
}

test "the greatest path difference counts, and of equals a listed barrier" with scenarios {
  with_server(() => {
    for (y, report) in [(150, behind_screen), (395, behind_wall_at_395), (5, behind_wall_at_5)] {
      expect call("a", screened_site([wall_at(y, "4")]))
        == `{"reply":"site","sources":1,"barriers":1}`
      expect call("a", home_call(farm)) == report.line()
    }
  })
}

test "with barrier losses, the taller of a screen and a wall counts" with scenarios {
  by_screen = Report { level: "46.00", verdict: "exceeds", barrier_loss: "10.00" }
  by_wall = Report { level: "43.50", verdict: "meets", barrier_loss: "12.50" }
  cases: List<(List<Text>, Report)> = [
    ([], by_screen),
    ([wall_at(200, "3")], by_screen),
    ([wall_at(200, "5")], by_wall),
  ]
  with_server(() => {
    for (walls, report) in cases {
      layout = with_barrier_rows(screened_site(walls, screen(height: "4")))
      expect call_on(layout, home_call(farm)) == report.line()
    }
  })
}

test "a schedule counts a screen" with scenarios {
  with_server(() => {
    expect call_on(screened_site(own: screen(above: "0.5")), home_call(farm))
      .contains(`"name":"farm","level":49.70`)
    expect call("a", schedule_call([farm]))
      == [
        `{"reply":"schedule","limit":45.00,"sources":[{"name":"crusher","hours":3.25,"cut":6.75}],`,
        `"homes":[{"name":"farm","level":44.82,"verdict":"meets"}]}`,
      ].join("")
  })
}

test "one reply can have a screen that counts and a wall that does" with scenarios {
  sources = [
    with_field(crusher, "screen", usual_screen),
    machine("loader", power: 106, x: 2),
    with_field(machine("pump", power: 100, x: -2), "screen", screen(above: "-1")),
  ]

  with_server(() => {
    expect call_on(path_site([wall_at(-20, "6"), wall_at(150, "4")], sources), home_call(farm))
      == [
        `{"reply":"home","name":"farm","level":46.08,"limit":45.00,"verdict":"exceeds",`,
        `"contributions":[`,
        `{"source":"crusher","level":44.43,"distance":400.00,"distance_loss":60.00,`,
        `"barrier_loss":11.57,"path_difference":0.226,"barrier":null},`,
        `{"source":"loader","level":40.10,"distance":400.00,"distance_loss":60.00,`,
        `"barrier_loss":5.90,"path_difference":0.018,"barrier":1},`,
        `{"source":"pump","level":34.10,"distance":400.00,"distance_loss":60.00,`,
        `"barrier_loss":5.90,"path_difference":0.018,"barrier":1}]}`,
      ].join("")
    expect call("a", schedule_call([farm]))
      == [
        `{"reply":"schedule","limit":45.00,"sources":[{"name":"crusher","hours":6.75,"cut":3.25},`,
        `{"name":"loader","hours":10.00,"cut":0.00},{"name":"pump","hours":10.00,"cut":0.00}],`,
        `"homes":[{"name":"farm","level":44.99,"verdict":"meets"}]}`,
      ].join("")
  })
}

test "a raise counts a screen, and never changes it" with scenarios {
  bund = wall_at(20, "3")
  with_server(() => {
    expect call_on(screened_site([bund]), raise_call([farm]))
      == raised_to("3.00", [assessed("farm", "44.43")])
    expect call_on(screened_site([bund], screen(above: "0.5")), raise_call([farm]))
      == raised_to("5.08", [assessed("farm", "44.99")])
    expect call("a", with_field(raise_call([farm]), "barrier", `"crusher"`))
      .contains("no barrier is named")
  })
}

test "a map counts a screen" with scenarios {
  with_server(() => {
    reply = call_on(screened_site(), with_field(yard_map, "height", "1.5"))
    expect reply.contains(`"level":44.43,"low":44.22,"high":44.85`)
  })
}

test "a screen isn't one of the 500 barriers, and may reach the edge of the world" with scenarios {
  with_server(() => {
    expect call("a", screened_site(List.filled(500, wall_at(150, "4"))))
      == `{"reply":"site","sources":1,"barriers":500}`
    expect call("a", home_call(farm)) == behind_screen.line()

    _ = call("a", with_crusher_at(screened_site(), 9_999_990, 0))
    expect call("a", farm_call_at(9_999_990, 400)) == behind_screen.line()

    across = `{"from":{"x":0,"y":5},"to":{"x":-20000000,"y":5},"above":1.5}`
    _ = call("a", with_crusher_at(screened_site(own: across), 10_000_000, 0))
    expect call("a", farm_call_at(10_000_000, 400)) == behind_screen.line()
  })
}

test "a bad screen is refused with the reason, and closes the connection" with scenarios {
  usual = screened_site()
  with_server(() => {
    for (line, reason) in [
      (with_field(usual, "sources[0].screen.from.x", "10"), "two different ends"),
      (screened_site(own: screen(above: "-2.5")), "a height above 0"),
      (screened_site(own: screen(above: "999997.51")), "at most 1,000,000"),
      (screened_site(own: screen(above: "92233720368547758")), "screen.above"),
      (screened_site(own: screen()), "just one of"),
      (screened_site(own: screen(above: "null", height: "null")), "just one of"),
      (with_barrier_rows(screened_site(own: screen(height: "0"))), "a height above 0"),
      (with_barrier_rows(usual), "`height` in place of `above`"),
      (with_barrier_rows(screened_site(own: screen(above: "1.5", height: "4"))), "just one of"),
      (with_field(usual, "sources[0].screen.name", `"bund"`), "isn't allowed"),
      (without_field(usual, "losses.path"), "has a screen, but no losses for it"),
      (with_field(usual, "sources[0].at.x", "9999990.01"), "reaches past 10,000 km"),
      (with_field(usual, "sources[0].at.x", "-9999990.01"), "reaches past 10,000 km"),
      (with_field(usual, "sources[0].at.y", "9999995.01"), "reaches past 10,000 km"),
      (with_field(usual, "sources[0].screen.from.x", "-92233720368547758"), "screen.from.x"),
    ] {
      expect refusal(line).contains(reason)
    }
  })
}
