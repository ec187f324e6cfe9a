import ./predict { level_at }
import ./samples { Sketch, at, site_of }
import ./site { Source }

// Its level reaches the limit 100 m away.
const crusher: Source = Source { name: "crusher", at: at(0, 0), power: 103, hours: 10 }

const around_origin: Plan = Plan { x: -150, y: -130, columns: 3, rows: 2, side: 128, finest: 16 }

// Keeps a client's copy of the map, which it passes to `look` at every stage.
fn sharpen(layout: Site, plan: Plan, look: fn([Reading])) -> (List<Reading>, Ending) {
  (started, coarse) = start(layout, plan)
  var map = started, shown = coarse
  loop {
    look(shown)
    expect map.square_count == shown.size
    if map.ending() is some(ending) { return (shown, ending) }

    for split in map.next_batch(5).splits() {
      shown.remove(shown.find_where(r => r.square == split.square) else panic("it isn't current"))
      shown.extend(split.into)
      map.apply(split)
    }
  }
}

fn expect_exact_cover(plan: Plan, shown: [Reading]) {
  var cells = Set<(Int, Int)>()
  for Reading { square, .. } in shown {
    for x in square.x..square.x + square.side by plan.finest {
      for y in square.y..square.y + square.side by plan.finest {
        expect plan.x <= x < plan.x + plan.columns * plan.side
        expect plan.y <= y < plan.y + plan.rows * plan.side
        expect cells.add((x, y))
      }
    }
  }

  expect cells.size == plan.columns * plan.rows * (plan.side / plan.finest).pow(2)
}

test "every stage covers the map once, and no coarse square is near the limit" (sketch: Sketch) {
  layout = sketch.site()
  plan = Plan { ..around_origin, finest: 32, height: sketch.height }
  (shown, ending) = sharpen(layout, plan, stage => expect_exact_cover(plan, stage))
  expect ending == :complete
  for Reading { square, .. } in shown {
    if square.side == plan.finest { continue }
    levels = square.corners().map(corner => level_at(layout, sketch.listener(corner)))
    expect levels.all(level => level < layout.limit - 1)
      or levels.all(level => level > layout.limit + 1)
  }
}

test "around one machine, detail is a thin ring" {
  plan = Plan { ..around_origin, finest: 1, margin: 0 }
  (shown, _) = sharpen(site_of([crusher]), plan, _ => {})
  finest = shown.filter(reading => reading.square.side == 1)

  // The level reads 55.00 from 100 m to 100.44 m, and 508 squares of 2 m touch that ring.
  expect finest.size == 4 * 508
  for reading in finest {
    expect 97 < reading.square.center().distance_to(at(0, 0)) < 103
  }
}

test "a quiet site stays coarse" {
  (shown, ending) = sharpen(site_of([Source { ..crusher, power: 50 }]), around_origin, _ => {})
  expect (shown.size, ending) == (6, :complete)
}

test "a map stops at its quota, with its largest squares split first" {
  plan = Plan { ..around_origin, margin: 100, max_squares: each(24, 25, 26) }
  (shown, ending) = sharpen(site_of([crusher]), plan, stage => expect_exact_cover(plan, stage))
  expect (shown.size, ending) == (24, :max_squares)
  expect shown.all(reading => reading.square.side == 64)
}

test "a map can be as large as the world" {
  plan = Plan {
    x: -world_edge,
    y: -world_edge,
    columns: 1,
    rows: 1,
    side: 20_000_000,
    finest: 78_125,
  }

  (shown, ending) = sharpen(site_of([crusher]), plan, _ => {})
  expect ending == :complete and shown.any(reading => reading.square.side == 78_125)
}
