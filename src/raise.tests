import ./losses { Losses, Row }
import ./samples { LowHeight, Sketch, Spot, at, site_of }
import ./site { Source }
import ./units { Decibels }

fn plain_levels(layout: Site, homes: [Home], height: Height) -> List<Decibels> {
  var walls = layout.barriers
  for edit wall in walls {
    if wall.name == "bund" and wall.height < height { wall = Barrier { ..wall, height } }
  }

  changed = Site { ..layout, barriers: walls }
  homes.map(home => level_at(changed, home.position()))
}

// The homes are beyond a bent wall, and the limit is what they hear when it has the `aim` height.
// So most answers are somewhere between the lowest piece and max_height.
test "the height is the first that works, if every centimeter is tried" (
  sketch: Sketch,
  spots: [Spot; 3],
  aim: LowHeight,
  max_height: LowHeight,
) {
  drawn = Sketch {
    ..sketch,
    machines: sketch.machines.first_items(3),
    walls: sketch.walls.first_items(2),
  }.site()

  walled = Site {
    ..drawn,
    barriers: drawn.barriers + [
      Barrier { name: "bund", from: at(-400, 180), to: at(0, 200), height: 3 },
      Barrier { name: "bund", from: at(0, 200), to: at(400, 180), height: 0.5 },
    ],
  }

  homes = spots.map(spot => Home {
    name: "home",
    at: at(spot.point().x, spot.point().y + 370),
    height: sketch.height,
  })

  limit = plain_levels(walled, homes, aim).max() else panic("there are three")
  layout = Site { ..walled, limit: min(limit, 160) }
  outcome = find(layout, Request { barrier: "bund", max_height, homes })
  for centimeters in 50..=max_height.units {
    levels = plain_levels(layout, homes, Meters.units(centimeters))
    if levels.all(level => level <= layout.limit) {
      expect outcome is :found(height, given)
        and height.units == centimeters
        and given.map(home => home.level) == levels
      return
    }
  }

  if max_height < 0.5 {
    expect outcome == :already_taller(0.5)
  } else {
    expect outcome is :impossible(given)
      and given.map(home => home.level) == plain_levels(layout, homes, max_height)
  }
}

test "a wall can be raised through the whole range of heights" {
  crusher = Source { name: "crusher", at: at(0, 0), height: 10_000, power: 108, hours: 10 }
  flat = site_of([crusher], [Barrier { name: "bund", from: at(-9, 5), to: at(9, 5), height: 0.01 }])
  layout = Site {
    ..flat,
    losses: Losses { distance: flat.losses.distance, path: [Row { m: 0, db: 5 }] },
  }

  request = Request {
    barrier: "bund",
    max_height: 10_000,
    homes: [Home { name: "farm", at: at(0, 100), height: 10_000 }],
  }

  expect find(layout, request)
    == :found(10_000, [Assessment { name: "farm", level: 55, verdict: :meets }])
  expect find(layout, Request { ..request, max_height: 9999.99 }) is :impossible(_)
  expect find(layout, Request { ..request, barrier: "crusher" }) == :no_such_wall
}
