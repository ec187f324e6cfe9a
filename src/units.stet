// The quantities that clients send. Each is exact to two decimal places, so no answer depends on
// the order in which floats were added.
import json { Json }

pub type Decibels = Decimal(2)
pub type Meters = Decimal(2)
pub type Hours = Decimal(2)

// Path differences have a third place.
pub type FineMeters = Decimal(3)

pub fn to_fine(length: Meters) -> FineMeters { FineMeters.units(length.units * 10) }

pub type Length = Meters where 0 <= it <= 1_000_000

// Wide enough for national grid and UTM coordinates.
pub type Coordinate = Meters where -10_000_000 <= it <= 10_000_000

pub data Point is Json { x: Coordinate, y: Coordinate }

// It reaches from any coordinate to any other.
pub type AxisOffset = Meters where -20_000_000 <= it <= 20_000_000

pub data Offset is Json { x: AxisOffset, y: AxisOffset }

pub fn Point.can_move_by(self, offset: Offset) -> Bool {
  Coordinate.of(@x + offset.x) is not none and Coordinate.of(@y + offset.y) is not none
}

pub fn Point.moved_by(self, offset: Offset) -> Point {
  require @can_move_by(offset)

  Point { x: @x + offset.x, y: @y + offset.y }
}

// It's above a datum that the client chooses.
pub type Height = Meters where 0 <= it <= 10_000

// Where a source or a listener is.
pub data Position { at: Point, height: Height }

pub spec fn Position.is_lifted(self, other: Position, lift: Meters) -> Bool {
  @at == other.at and @height.units == other.height.units + lift.units
}

// It's rounded down to a centimeter.
pub fn Point.distance_to(self, other: Point) -> Meters {
  claim 0 <= result <= 30_000_000
  claim result.units * result.units <= @squared_distance_to(other)
  claim @squared_distance_to(other) < (result.units + 1) * (result.units + 1)

  east = (other.x - @x).units
  north = (other.y - @y).units
  Meters.units((east * east + north * north).isqrt())
}

// It's in square centimeters.
pub spec fn Point.squared_distance_to(self, other: Point) -> Int {
  east = other.x.units - @x.units
  north = other.y.units - @y.units
  east * east + north * north
}

pub proof fn nearer_is_shorter(from: Point, near: Point, far: Point) {
  require (near.x - from.x).abs() <= (far.x - from.x).abs()
  require (near.y - from.y).abs() <= (far.y - from.y).abs()
  claim from.distance_to(near) <= from.distance_to(far)
}
