import ./samples { Spot, Wall, at }

const north_wall: Barrier = Barrier { from: at(-10, 10), to: at(10, 10), height: 3 }

fn from_origin(walls: [Barrier], listener: Point) -> Length {
  screening_height(walls, at(0, 0), listener)
}

expect from_origin([north_wall], at(0, 20)) == 3
expect from_origin([north_wall], at(20, 20)) == 3  // through its end
expect from_origin([north_wall], at(20.01, 20)) == 0
expect from_origin([north_wall], at(0, 10)) == 0  // on top of it
expect from_origin([north_wall], at(0, 9.99)) == 0
expect from_origin([north_wall], at(0, -20)) == 0
expect screening_height([north_wall], at(-20, 10), at(20, 10)) == 0  // along it

test "only the tallest wall in the way counts" {
  taller = Barrier { from: at(-10, 15), to: at(10, 15), height: 5 }
  expect from_origin([north_wall, taller], at(0, 20)) == 5
  expect from_origin([taller, north_wall], at(0, 20)) == 5
  expect from_origin([north_wall, taller], at(0, 12)) == 3
}

test "a wall can span the world" {
  wall = Barrier { from: at(-10_000_000, 10_000_000), to: at(10_000_000, -10_000_000), height: 3 }
  expect screening_height([wall], at(-10_000_000, -10_000_000), at(10_000_000, 10_000_000)) == 3
}

test "screening agrees with solving for where the lines cross" (wall: Wall, a: Spot, b: Spot) {
  barrier = wall.barrier() else return
  (path_x, path_y) = (b.east - a.east, b.north - a.north)
  (wall_x, wall_y) = (wall.to.east - wall.from.east, wall.to.north - wall.from.north)
  (gap_x, gap_y) = (wall.from.east - a.east, wall.from.north - a.north)

  // Parallel lines give an infinity or a NaN, which is in neither range.
  determinant = F64(path_x * wall_y - path_y * wall_x)
  along_path = F64(gap_x * wall_y - gap_y * wall_x) / determinant
  along_wall = F64(gap_x * path_y - gap_y * path_x) / determinant
  crosses = 0.0 < along_path < 1.0 and 0.0 <= along_wall <= 1.0
  expect barrier.screens(a.point(), b.point()) == crosses
}
