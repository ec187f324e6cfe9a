// The squares that a map is made of.
import ./units { Meters, Point }

pub const world_edge = 10_000_000

pub type GridLine = Int where -world_edge <= it <= world_edge
pub type Side = Int where 1 <= it <= 2 * world_edge

// It's in whole meters, and (x, y) is its southwest corner.
pub data Square { x: GridLine, y: GridLine, side: Side }
  where x + side <= world_edge, y + side <= world_edge

pub fn Square.center(self) -> Point {
  claim result.x.units == 100 * @x + 50 * @side, result.y.units == 100 * @y + 50 * @side

  half = Meters(@side).div(2, :down)
  Point { x: Meters(@x) + half, y: Meters(@y) + half }
}

pub fn Square.corners(self) -> [Point; 4] {
  (west, east) = (Meters(@x), Meters(@x + @side))
  (south, north) = (Meters(@y), Meters(@y + @side))
  [
    Point { x: west, y: south },
    Point { x: east, y: south },
    Point { x: west, y: north },
    Point { x: east, y: north },
  ]
}

pub fn Square.nearest_to(self, point: Point) -> Point {
  Point {
    x: point.x.clamp(Meters(@x), Meters(@x + @side)),
    y: point.y.clamp(Meters(@y), Meters(@y + @side)),
  }
}

pub fn Square.farthest_from(self, point: Point) -> Point {
  center = @center()
  Point {
    x: Meters(if point.x < center.x { @x + @side } else { @x }),
    y: Meters(if point.y < center.y { @y + @side } else { @y }),
  }
}

// Whether the point is inside it, or on its edge.
pub spec fn Square.holds(self, point: Point) -> Bool {
  100 * @x <= point.x.units <= 100 * (@x + @side)
    and 100 * @y <= point.y.units <= 100 * (@y + @side)
}

pub proof fn distance_is_in_range(square: Square, from: Point, point: Point) {
  require square.holds(point)
  claim from.distance_to(square.nearest_to(from)) <= from.distance_to(point)
  claim from.distance_to(point) <= from.distance_to(square.farthest_from(from))

  units.nearer_is_shorter(from, square.nearest_to(from), point)
  units.nearer_is_shorter(from, point, square.farthest_from(from))
}

// Whether it holds the square meter whose southwest corner is (x, y).
pub spec fn Square.covers(self, x: Int, y: Int) -> Bool {
  @x <= x < @x + @side and @y <= y < @y + @side
}

pub fn Square.quarters(self) -> List<Square> {
  require @side % 2 == 0
  claim every x: Int {
    every y: Int {
      result.count(square => square.covers(x, y)) == if @covers(x, y) { 1 } else { 0 }
    }
  }

  side = @side / 2
  [
    Square { x: @x, y: @y, side },
    Square { x: @x + side, y: @y, side },
    Square { x: @x, y: @y + side, side },
    Square { x: @x + side, y: @y + side, side },
  ]
}
