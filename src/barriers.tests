import ./samples { Spot, Wall, WallHeight, at }
import ./squares { Square }
import ./units { Meters }

const north_wall: Barrier = Barrier { from: at(-10, 10), to: at(10, 10), height: 3 }

fn from_origin(walls: [Barrier], listener: Point) -> Length {
  screening_height(walls, at(0, 0), listener)
}

expect from_origin([north_wall], at(0, 20)) == 3
expect from_origin([north_wall], at(20, 20)) == 3  // through its end
expect from_origin([north_wall], at(20.01, 20)) == 0
expect from_origin([north_wall], at(0, 10)) == 0  // on top of it
expect from_origin([north_wall], at(0, 9.99)) == 0
expect from_origin([north_wall], at(0, -20)) == 0
expect screening_height([north_wall], at(-20, 10), at(20, 10)) == 0  // along it

test "only the tallest wall in the way counts" {
  taller = Barrier { from: at(-10, 15), to: at(10, 15), height: 5 }
  expect from_origin([north_wall, taller], at(0, 20)) == 5
  expect from_origin([taller, north_wall], at(0, 20)) == 5
  expect from_origin([north_wall, taller], at(0, 12)) == 3
}

test "a wall can span the world" {
  wall = Barrier { from: at(-10_000_000, 10_000_000), to: at(10_000_000, -10_000_000), height: 3 }
  expect screening_height([wall], at(-10_000_000, -10_000_000), at(10_000_000, 10_000_000)) == 3
}

test "screening agrees with solving for where the lines cross" (wall: Wall, a: Spot, b: Spot) {
  barrier = wall.barrier() else return
  (path_x, path_y) = (b.east - a.east, b.north - a.north)
  (wall_x, wall_y) = (wall.to.east - wall.from.east, wall.to.north - wall.from.north)
  (gap_x, gap_y) = (wall.from.east - a.east, wall.from.north - a.north)

  // Parallel lines give an infinity or a NaN, which is in neither range.
  determinant = F64(path_x * wall_y - path_y * wall_x)
  along_path = F64(gap_x * wall_y - gap_y * wall_x) / determinant
  along_wall = F64(gap_x * path_y - gap_y * path_x) / determinant
  crosses = 0.0 < along_path < 1.0 and 0.0 <= along_wall <= 1.0
  expect barrier.is_in_the_way(a.point(), b.point()) == crosses
}

fn least_behind(walls: [Barrier]) -> Length {
  least_screening(walls, at(0, 0), Square { x: -5, y: 30, side: 10 }.corners())
}

test "walls that meet hide a square together, but not if there's a gap between them" {
  west = Barrier { from: at(-10, 10), to: at(0, 12), height: 3 }
  east = Barrier { from: at(10, 10), to: at(0, 12), height: 4 }
  expect least_behind([west, east]) == 3
  expect least_behind([east, west]) == 3
  expect least_behind([west]) == 0
  expect least_behind([east]) == 0
  expect least_behind([west, Barrier { ..east, to: at(0.01, 12) }]) == 0
  expect least_behind([west, east, Barrier { from: at(-9, 20), to: at(1, 20), height: 9 }]) == 4
}

test "the screening in a square behind a bent wall is within its range" (
  joints: List<(Spot, WallHeight)>,
  others: List<Wall>,
  source: Spot,
  corner: Spot,
) {
  var walls = others.filter_map(wall => wall.barrier())
  for i in 1..joints.size {
    wall = Wall { from: joints[i - 1].0, to: joints[i].0, height: joints[i].1 }
    if wall.barrier() is some(barrier) { walls.push(barrier) }
  }

  square = Square { x: corner.east * 40, y: corner.north * 40, side: 120 }
  least = least_screening(walls, source.point(), square.corners())
  greatest = greatest_screening(walls, source.point(), square.corners())
  for x in square.x..=square.x + 120 by 10 {
    for y in square.y..=square.y + 120 by 10 {
      expect least <= screening_height(walls, source.point(), at(Meters(x), Meters(y))) <= greatest
    }
  }
}
