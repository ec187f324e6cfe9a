// Sites whose walls screen by path difference.
import server/scenarios
import ../main { with_server }
import ./calls {
  barrier_rows, crusher, farm, home, home_call, mill, path_site, quarry, raise_call, schedule_call,
  wall_at, with_barrier_rows, yard_map,
}
import ./client { call, call_on, farm_behind, refusal }
import ./fields { with_field, without_field }
import ./replies {
  Report, behind_wall_at_150, behind_wall_at_395, behind_wall_at_5, error_line,
  mill_behind_wall_at_5, unscreened,
}

test "with path losses, it matters where a wall stands, and not where the datum is" with scenarios {
  with_server(() => {
    for (y, neighbor, report) in [
      (5, farm, behind_wall_at_5),
      (150, farm, behind_wall_at_150),
      (395, farm, behind_wall_at_395),
      (5, mill, mill_behind_wall_at_5),
    ] {
      expect call_on(path_site([wall_at(y, "4")]), home_call(neighbor)) == report.line()
      lifted = path_site([wall_at(y, "104")], [with_field(crusher, "height", "102.5")])
      expect call_on(lifted, with_field(home_call(neighbor), "height", "101.5")) == report.line()
    }
  })
}

test "a wall screens if its top reaches the line of sight" with scenarios {
  grazed = Report {
    level: "51.00",
    verdict: "exceeds",
    barrier_loss: "5.00",
    path_difference: "0.000",
    barrier: "0",
  }

  with_server(() => {
    expect farm_behind([wall_at(200, "2")]) == grazed.line()
    expect farm_behind([wall_at(200, "1.99")]) == unscreened.line()
  })
}

test "a contribution says which wall counts" with scenarios {
  with_server(() => {
    expect farm_behind([wall_at(200, "6"), wall_at(5, "4")])
      == Report { ..behind_wall_at_5, barrier: "1" }.line()
    expect farm_behind([wall_at(5, "4", east: 0), wall_at(5, "4", west: 0)])
      == behind_wall_at_5.line()
  })
}

test "homes, schedules and maps all see over a wall from upstairs" with scenarios {
  bedroom = home("bedroom", 0, 400, height: "4.5")
  with_server(() => {
    _ = call("a", path_site([wall_at(395, "4")]))
    expect call("a", home_call(bedroom)) == Report { ..unscreened, name: "bedroom" }.line()
    expect call("a", schedule_call([farm, bedroom]))
      == [
        `{"reply":"schedule","limit":45.00,"sources":[{"name":"crusher","hours":0.75,"cut":9.25}],`,
        `"homes":[{"name":"farm","level":29.46,"verdict":"meets"},`,
        `{"name":"bedroom","level":44.76,"verdict":"meets"}]}`,
      ].join("")
    expect call("a", with_field(home_call(farm), "at.y", "395.01")).contains(`"level":36.20`)
    expect call("a", with_field(yard_map, "height", "1.5"))
      .contains(`"level":40.70,"low":35.90,"high":56.32`)
    expect call("a", with_field(yard_map, "height", "4.5"))
      .contains(`"level":56.00,"low":55.90,"high":56.32`)
  })
}

test "with path losses, a call that lacks a height gets an error, and keeps its connection"
    with scenarios {
  barn = home("barn", 9, 400)
  with_server(() => {
    usual = farm_behind([wall_at(5, "4")])
    for (line, what) in [
      (home_call(barn), `the home \"barn\"`),
      (schedule_call([farm, barn]), `the home \"barn\"`),
      (raise_call([farm, barn]), `the home \"barn\"`),
      (Text(yard_map), "a map"),
    ] {
      expect call("a", line) == error_line("{what} needs a height, since the site has path losses")
      expect call("a", home_call(farm)) == usual
    }
  })
}

test "a site with path losses needs its sources' heights, and no barrier losses" with scenarios {
  layout = path_site([wall_at(5, "4")])
  with_server(() => {
    expect refusal(with_field(layout, "losses.barrier", barrier_rows)).contains("rows in both")
    expect refusal(without_field(layout, "sources[0].height")).contains("a source with no height")
    expect call("a", with_field(layout, "losses.barrier", "[]")).contains(`"reply":"site"`)
    expect call("a", with_field(quarry, "losses.path", "[]")).contains(`"reply":"site"`)
  })
}

test "a null height is a missing one" with scenarios {
  no_height = with_field(path_site(), "sources[0].height", "null")
  with_server(() => {
    _ = call("a", path_site())
    for line in [without_field(home_call(farm), "height"), yard_map] {
      missing = call("a", line)
      expect missing.contains("needs a height")
      expect call("a", with_field(line, "height", "null")) == missing
      expect call("a", home_call(farm)) == unscreened.line()
    }

    expect refusal(no_height).contains("has path losses, and a source with no height")
    expect call("a", with_barrier_rows(no_height)) == `{"reply":"site","sources":1,"barriers":0}`
    expect call("a", with_field(home_call(farm), "height", "null"))
      == Report { level: "56.00", verdict: "exceeds", barrier_loss: "0.00" }.line()
  })
}

test "a path difference of exactly 2 m reads as that, in every call" with scenarios {
  wall = `{"name":"bund","from":{"x":7,"y":9},"to":{"x":9,"y":7},"height":12}`
  layout = with_field(path_site([wall], [with_field(crusher, "height", "8")]), "limit", "60.8")
  neighbor = home("h", 30, 30, height: "1")
  with_server(() => {
    reply = call_on(layout, home_call(neighbor))
    expect reply.contains(`"level":60.80,"limit":60.80,"verdict":"meets"`)
    expect reply.contains(`"barrier_loss":20.00,"path_difference":2.000`)
    expect call("a", schedule_call([neighbor])).contains(`"hours":10.00,"cut":0.00`)

    _ = call("a", with_field(layout, "barriers[0].height", "10"))
    for max_height in ["12", "13"] {
      expect call("a", raise_call([neighbor], max_height)).contains(`"height":12.00`)
    }

    farther = `[{"from":{"x":9,"y":11},"to":{"x":11,"y":9},"height":10}]`
    _ = call("a", with_field(with_field(layout, "sources[0].height", "5"), "barriers", farther))
    other = call("a", home_call(home("h", 24, 24, height: "3")))
    expect other.contains(`"h","level":62.68`) and other.contains(`"path_difference":2.000`)
  })
}
