import random
import ./samples { LowHeight, Spot, Wall, at }
import ./units { Coordinate, Meters }

const crusher: Position = Position { at: at(0, 0), height: 2.5 }
const farm: Position = Position { at: at(0, 400), height: 1.5 }

fn bund(y: Coordinate, height: Length) -> Barrier {
  Barrier { from: at(-300, y), to: at(300, y), height }
}

fn over(wall: Barrier, source: Position = crusher, listener: Position = farm) -> PathDifference? {
  longest_detour([wall], source, listener)?.difference
}

expect over(bund(5, 4)) == 0.226
expect over(bund(150, 4)) == 0.018
expect over(bund(395, 4)) == 0.591
expect over(bund(369, 5.32)) == 0.243  // 2.3 nanometers short of 0.244
expect over(bund(200, 2)) == 0         // on the line of sight
expect over(bund(200, 1.99)) is none
expect over(bund(0, 4)) is none
expect over(bund(400, 4)) is none

test "the greatest path difference counts, and of equals the first" {
  expect longest_detour([bund(200, 6), bund(5, 4)], crusher, farm)?.wall == 1
  expect longest_detour([bund(5, 4), bund(200, 6)], crusher, farm)?.wall == 0
  expect longest_detour([bund(200, 1), bund(200, 2), bund(200, 2.1)], crusher, farm)?.wall == 1
}

test "a path can span the world" {
  wall = Barrier {
    from: at(-10_000_000, 10_000_000),
    to: at(10_000_000, -10_000_000),
    height: 1_000_000,
  }

  source = Position { at: at(-10_000_000, -10_000_000), height: 0 }
  listener = Position { at: at(10_000_000, 10_000_000), height: 0 }
  expect over(wall, source, listener) == 70_622.510  // 2 * (√201 - √200) million
}

// The path difference as README.md describes it, in floats, for a wall that's in the way.
fn expect_formula(wall: Barrier, source: Position, listener: Position) {
  if not wall.is_in_the_way(source.at, listener.at) {
    expect over(wall, source, listener) is none
    return
  }

  (path_x, path_y) = (F64(listener.at.x - source.at.x), F64(listener.at.y - source.at.y))
  (wall_x, wall_y) = (F64(wall.to.x - wall.from.x), F64(wall.to.y - wall.from.y))
  (gap_x, gap_y) = (F64(wall.from.x - source.at.x), F64(wall.from.y - source.at.y))
  along = (gap_x * wall_y - gap_y * wall_x) / (path_x * wall_y - path_y * wall_x)
  (start, top, end) = (F64(source.height), F64(wall.height), F64(listener.height))
  clearance = top - (start + along * (end - start))
  difference = over(wall, source, listener) else {
    expect clearance < 0.000_000_001
    return
  }

  run = path_x.hypot(path_y)
  plain = (along * run).hypot(top - start)
    + ((1.0 - along) * run).hypot(top - end)
    - run.hypot(end - start)
  expect clearance > -0.000_000_001
  expect -0.000_001 < plain - F64(difference) < 0.001_001
}

test "a path difference agrees with floats on a small site" (
  wall: Wall,
  from: (Spot, LowHeight),
  to: (Spot, LowHeight),
) {
  expect_formula(
    wall.barrier() else return,
    Position { at: from.0.point(), height: from.1 },
    Position { at: to.0.point(), height: to.1 },
  )
}

test "a path difference agrees with floats anywhere in the world" (seed: u64) {
  var rng = random.new(seed)
  for digits in 1..=9 {
    reach = 10.pow(digits)
    [source, listener, from, to] =
      List.filled_by(4, _ => anywhere(edit rng, reach)) else panic("there are four")
    if from.at == to.at { continue }
    expect_formula(
      Barrier { from: from.at, to: to.at, height: from.height + to.height + 0.01 },
      source,
      listener,
    )
  }
}

fn anywhere(edit rng: random.Rng, centimeters: Int) -> Position {
  x = Meters.units(rng.between(-centimeters, centimeters))
  y = Meters.units(rng.between(-centimeters, centimeters))
  Position { at: at(x, y), height: Meters.units(rng.between(0, min(centimeters, 1_000_000))) }
}

// A slope that's a whole number of units long, over some strides in plan.
data Leg { strides: Int, rise: Int, length: Int }

fn whole_leg(stride_squared: Int, strides: Int, rise: Int) -> Leg? {
  square = stride_squared * strides * strides + rise * rise
  length = square.isqrt()
  if length * length == square { Leg { strides, rise, length } } else { none }
}

type StrideLength = Int where 1 <= it <= 4
type Unit = Meters where 0.01 <= it <= 100

// The lengths in plan are seldom whole, so the answer doesn't come from exact parts.
test "a whole number of millimeters reads as itself" (
  east: StrideLength,
  north: StrideLength,
  unit: Unit,
) {
  stride_squared = east * east + north * north
  var legs = List<Leg>()
  for strides in 1..=40 {
    for rise in -40..=40 {
      legs.push(whole_leg(stride_squared, strides, rise) else continue)
    }
  }

  top = unit * 41
  for up in legs {
    for down in legs {
      // The wall doesn't screen.
      if up.rise * down.strides + down.rise * up.strides < 0 { continue }
      direct =
        whole_leg(stride_squared, up.strides + down.strides, up.rise - down.rise) else continue
      (x, y) = (unit * east, unit * north)
      expect over(
        bund(0, top),
        Position { at: at(x * -up.strides, y * -up.strides), height: top - unit * up.rise },
        Position { at: at(x * down.strides, y * down.strides), height: top - unit * down.rise },
      ) == units.to_fine(unit * (up.length + down.length - direct.length))
    }
  }
}

fn range_in(
  walls: [Barrier],
  square: Square,
  height: Height,
) -> (PathDifference?, PathDifference?) {
  (
    least_difference(walls, crusher, square, height),
    greatest_difference(walls, crusher, square, height),
  )
}

test "a small square has a narrow range, even behind a joint" {
  square = Square { x: -1, y: 399, side: 2 }
  pieces = [Barrier { ..bund(5, 4), to: at(0, 5) }, Barrier { ..bund(5, 4), from: at(0, 5) }]
  expect range_in([bund(5, 4)], square, 1.5) == (0.225, 0.227)
  expect range_in(pieces, square, 1.5) == (0.225, 0.227)
  expect range_in(pieces[..1], square, 1.5) == (none, 0.227)
}

test "a square that looks over a wall isn't screened by it" {
  square = Square { x: -1, y: 399, side: 2 }
  expect range_in([bund(395, 4)], square, 4.5) == (none, none)
  expect range_in([bund(200, 2)], square, 1.5) == (none, 0)
}

test "every path difference in a square is within its range" (
  sketches: List<Wall>,
  from: (Spot, LowHeight),
  corner: Spot,
  height: LowHeight,
) {
  walls = sketches.filter_map(wall => wall.barrier())
  source = Position { at: from.0.point(), height: from.1 }
  for side in [5, 60] {
    square = Square { x: corner.east * 20, y: corner.north * 20, side }
    least = least_difference(walls, source, square, height)?.units else -1
    greatest = greatest_difference(walls, source, square, height)?.units else -1
    for x in square.x..=square.x + side by side / 5 {
      for y in square.y..=square.y + side by side / 5 {
        detour = longest_detour(walls, source, Position { at: at(Meters(x), Meters(y)), height })
        expect least <= (detour?.difference.units else -1) <= greatest
      }
    }
  }
}
