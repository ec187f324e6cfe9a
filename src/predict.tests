import ./losses { Row }
import ./samples { Sketch, Spot, at, on_ground, screen_top, site_of, with_screen_listed }
import ./screens { Screen, Top }
import ./units { Offset }

fn verdict_for(power: Level) -> Verdict {
  layout = site_of([Source { name: "crusher", at: at(0, 0), power, hours: 10 }])
  assess(layout, Home { name: "farm", at: at(60, 80) }).verdict
}

expect verdict_for(103) == :meets  // 48 dB is lost in 100 m, which leaves exactly the limit.
expect verdict_for(103.01) == :exceeds
expect level_at(site_of([]), on_ground(0, 0)) == 0

test "the farthest corners of the world are in range" {
  layout = site_of([Source { name: "a", at: at(-10_000_000, -10_000_000), power: 160, hours: 10 }])
  expect level_at(layout, on_ground(10_000_000, 10_000_000)) == 92
  expect level_at(layout, on_ground(-10_000_000, -10_000_000)) == 160
}

test "contributions are loudest first, and add up to the level" (sketch: Sketch, spot: Spot) {
  layout = sketch.site()
  parts = contributions(layout, sketch.listener(spot.point()))
  expect parts.map(part => part.source).sorted() == layout.sources.map(s => s.name).sorted()
  expect parts.map(part => -part.level).is_sorted()

  // A part that reads as 0 dB may be anything from that down to silence.
  level = F64(level_at(layout, sketch.listener(spot.point())))
  expect added_up(parts.filter(part => part.level > 0)) - 0.011 < level < added_up(parts) + 0.011
}

fn added_up(parts: [Contribution]) -> F64 {
  10.0 * max(parts.sum(part => F64(10).pow(F64(part.level) / 10.0)), 1.0).log10()
}

// A list of losses as README.md describes it, in floats.
fn plain_loss(rows: [Row], meters: F64) -> F64 {
  var m = 0.0, db = 0.0
  for row in rows {
    if meters < F64(row.m) {
      return db + (F64(row.db) - db) * (meters - m) / (F64(row.m) - m)
    }

    (m, db) = (F64(row.m), F64(row.db))
  }

  db
}

fn plain_barrier_loss(layout: Site, source: Source, listener: Position) -> F64 {
  walls = with_screen_listed(layout, source).barriers
  if layout.losses.path.is_empty() {
    height = F64(screening_height(walls, source.at, listener.at))
    return if height == 0.0 { 0.0 } else { plain_loss(layout.losses.barrier, height) }
  }

  from = Position { at: source.at, height: source.height else panic("path losses need it") }
  differences = walls.filter_map(wall => longest_detour([wall], from, listener)?.difference)
  plain_loss(layout.losses.path, F64(differences.max() else return 0.0))
}

// `round` is applied to each distance and each loss.
fn plain_level(layout: Site, sources: [Source], listener: Position, round: fn(F64) -> F64) -> F64 {
  var total = 0.0
  for source in sources {
    distance = round(F64(source.at.x - listener.at.x).hypot(F64(source.at.y - listener.at.y)))
    wall_loss = plain_barrier_loss(layout, source, listener)
    loss = round(plain_loss(layout.losses.distance, distance)) + round(wall_loss)
    share = F64(source.hours) / F64(layout.period)
    total += F64(10).pow((F64(source.power) - loss) / 10.0) * share
  }

  10.0 * max(total, 1.0).log10()
}

fn to_hundredths(x: F64) -> F64 { (x * 100.0 + 0.0000001).floor() / 100.0 }

fn expect_formula(level: Decibels, layout: Site, sources: [Source], listener: Position) {
  expect F64(level) > plain_level(layout, sources, listener, x => x) - 0.00001
  rounding = F64(level) - plain_level(layout, sources, listener, to_hundredths)
  expect -0.00001 < rounding < 0.01001
}

test "a level is never below the formula in floats, or far above it" (sketch: Sketch, spot: Spot) {
  layout = sketch.site()
  listener = sketch.listener(sketch.place(spot))
  expect_formula(level_at(layout, listener), layout, layout.sources, listener)
}

test "a contribution is the formula for its source alone" (sketch: Sketch, spot: Spot) {
  layout = sketch.site()
  listener = sketch.listener(sketch.place(spot))
  for part in contributions(layout, listener) {
    expect_formula(part.level, layout, layout.sources.filter(s => s.name == part.source), listener)
  }
}

test "adding a wall, or making one taller, never raises a level" (sketch: Sketch, spot: Spot) {
  layout = sketch.site()
  listener = sketch.listener(sketch.place(spot))
  level = level_at(layout, listener)
  for i, wall in layout.barriers {
    var walls = layout.barriers
    for height in [wall.height + 0.01, wall.height + 1, 1_000_000] {
      walls[i] = Barrier { ..wall, height }
      expect level_at(Site { ..layout, barriers: walls }, listener) <= level
    }

    walls.remove(i)
    expect level_at(Site { ..layout, barriers: walls }, listener) >= level
  }
}

test "a screen does for its machine what the last barrier would" (sketch: Sketch, spot: Spot) {
  layout = sketch.site()
  listener = sketch.listener(sketch.place(spot))
  parts = contributions(layout, listener)
  for source in layout.sources {
    var part = copy contributions(with_screen_listed(layout, source), listener)[0]
    if part.barrier == some(some(layout.barriers.size)) { part.barrier = some(none) }
    expect parts.has(part)
  }
}

test "adding a screen, or making one taller, never raises a level" (sketch: Sketch, spot: Spot) {
  layout = sketch.site()
  listener = sketch.listener(sketch.place(spot))
  level = level_at(layout, listener)
  for i, source in layout.sources {
    screen = source.screen else continue
    var sources = layout.sources
    for more in [0.01, 1, 1_000_000 - screen_top(source)] {
      top: Top = match screen.top {
        :height(was) => :height(was + more)
        :above(was) => :above(was + more)
      }

      sources[i] = Source { ..source, screen: Screen { ..screen, top } }
      expect level_at(Site { ..layout, sources }, listener) <= level
    }

    sources[i] = Source { ..source, screen: none }
    expect level_at(Site { ..layout, sources }, listener) >= level
  }
}

test "a quiet machine's screen doesn't lower the level from a loud one behind it" {
  crusher = Source { name: "crusher", at: at(0, 0), power: 116, hours: 10 }
  screen = Screen { from: Offset { x: -10, y: 5 }, to: Offset { x: 10, y: 5 }, top: :height(4) }

  pump = Source { name: "pump", at: at(1, 0), power: 80, hours: 10, screen }
  farm = on_ground(0, 100)
  expect level_at(site_of([crusher]), farm) == 68
  expect level_at(site_of([crusher, pump]), farm) == 68.01
  expect contributions(site_of([crusher, pump]), farm).map(part => part.barrier_loss) == [0, 10]
}
