import ./samples { Sketch, Spot, at, site_of }

fn verdict_for(power: Level) -> Verdict {
  layout = site_of([Source { name: "crusher", at: at(0, 0), power, hours: 10 }])
  assess(layout, Home { name: "farm", at: at(60, 80) }).verdict
}

expect verdict_for(103) == :meets  // 48 dB is lost in 100 m, which leaves exactly the limit.
expect verdict_for(103.01) == :exceeds
expect level_at(site_of([]), at(0, 0)) == 0

test "the farthest corners of the world are in range" {
  layout = site_of([Source { name: "a", at: at(-10_000_000, -10_000_000), power: 160, hours: 10 }])
  expect level_at(layout, at(10_000_000, 10_000_000)) == 92
  expect level_at(layout, at(-10_000_000, -10_000_000)) == 160
}

test "contributions are loudest first, and add up to the level" (sketch: Sketch, spot: Spot) {
  layout = sketch.site()
  parts = contributions(layout, spot.point())
  expect parts.map(part => part.source).sorted() == layout.sources.map(s => s.name).sorted()
  expect parts.map(part => -part.level).is_sorted()

  // A part that reads as 0 dB may be anything from that down to silence.
  level = F64(level_at(layout, spot.point()))
  expect added_up(parts.filter(part => part.level > 0)) - 0.011 < level < added_up(parts) + 0.011
}

fn added_up(parts: [Contribution]) -> F64 {
  10.0 * max(parts.sum(part => F64(10).pow(F64(part.level) / 10.0)), 1.0).log10()
}

// The samples' table of losses, written out in floats.
fn plain_distance_loss(meters: F64) -> F64 {
  if meters < 10.0 { return 2.8 * meters }
  if meters < 100.0 { return 28.0 + (meters - 10.0) * 20.0 / 90.0 }
  48.0 + (meters - 100.0) * 20.0 / 900.0
}

test "a level is never below the formula in floats, or far above it" (sketch: Sketch, spot: Spot) {
  layout = sketch.site()
  point = spot.point()
  var total = 0.0
  for source in layout.sources {
    loss = plain_distance_loss(F64(source.at.x - point.x).hypot(F64(source.at.y - point.y)))
    wall_loss = 2.5 * F64(screening_height(layout.barriers, source.at, point))
    heard = F64(source.power) - loss - wall_loss
    total += F64(10).pow(heard / 10.0) * F64(source.hours) / 10.0
  }

  rounding = F64(level_at(layout, point)) - 10.0 * max(total, 1.0).log10()
  expect -0.00001 < rounding < 0.025
}
