// Works out how much farther sound has to go over a wall than straight through it.
part proofs/paths

import ./barriers { Barrier, ScaledDistance }
import ./squares { Square }
import ./triangles { Rise, Run, angstroms, excess, hypotenuse, per_millimeter }
import ./units { FineMeters, Height, Length, Meters, Point, Position }

pub type PathDifference = FineMeters where it >= 0

// Where a wall cuts the line from a source to a listener, as the ratio of their distances from it.
data Cut { before: ScaledDistance, beyond: ScaledDistance } where before > 0

// Returns the part of a run that's on the source's side of the wall.
fn Cut.part_before(self, run: Run) -> Run {
  claim result <= run
  claim result * (@before + @beyond) <= run * @before < (result + 1) * (@before + @beyond)

  Int(i128(run) * @before / (i128(@before) + @beyond))
}

fn Cut.part_beyond(self, run: Run) -> Run { run - @part_before(run) }

// The heights along a path.
data Profile { source: Height, top: Length, listener: Height }

// Whether the top is at or above the line of sight. It's exact.
fn Profile.is_blocked(self, cut: Cut) -> Bool {
  i128((@top - @source).units) * cut.beyond + i128((@top - @listener).units) * cut.before >= 0
}

// Returns how much longer the path over the top is than the ground that it covers.
fn Profile.excess_over_top(self, before: Run, beyond: Run) -> Int {
  excess(before, angstroms(@top - @source)) + excess(beyond, angstroms(@top - @listener))
}

fn run_between(from: Point, to: Point) -> Run {
  hypotenuse(angstroms(to.x - from.x), angstroms(to.y - from.y))
}

// The lengths are each rounded down, so a difference can come out a few angstroms short. Without
// this many more, one that's a whole number of millimeters could lose the last of them.
const allowance = 10

fn rounded(difference: Int) -> PathDifference {
  PathDifference.units(max(difference + allowance, 0) / per_millimeter)
}

// The straight line from a source to a listener, with the lengths that all walls share.
data Sightline { source: Position, listener: Position, run: Run, excess: Run }

fn Sightline.new(source: Position, listener: Position) -> Sightline {
  run = run_between(source.at, listener.at)
  Sightline {
    source,
    listener,
    run,
    excess: excess(run, angstroms(listener.height - source.height)),
  }
}

fn Sightline.profile(self, wall: Barrier) -> Profile {
  Profile { source: @source.height, top: wall.height, listener: @listener.height }
}

// Returns none if the wall doesn't screen.
fn Sightline.difference_over(self, wall: Barrier) -> PathDifference? {
  claim never panics

  if not wall.is_in_the_way(@source.at, @listener.at) { return none }

  cut = Cut {
    before: wall.scaled_distance_to(@source.at),
    beyond: wall.scaled_distance_to(@listener.at),
  }

  profile = @profile(wall)
  if not profile.is_blocked(cut) { return none }
  rounded(profile.excess_over_top(cut.part_before(@run), cut.part_beyond(@run)) - @excess)
}

spec fn difference_over(wall: Barrier, source: Position, listener: Position) -> PathDifference? {
  Sightline.new(source, listener).difference_over(wall)
}

// None, which is no screening at all, is less than any path difference.
pub spec fn is_at_most(less: PathDifference?, more: PathDifference?) -> Bool {
  if less is some(small) { more is some(large) and small <= large } else { true }
}

// The wall that counts, by its position among those that were searched. For a machine's walls that
// may be past the end of the listed barriers, and then it's the machine's screen.
pub data Detour { wall: Size, difference: PathDifference }

// Returns the first of the walls with the greatest path difference, or none if no wall screens.
pub fn longest_detour(walls: [Barrier], source: Position, listener: Position) -> Detour? {
  claim every wall in walls {
    is_at_most(difference_over(wall, source, listener), result?.difference)
  }

  claim if result is some(detour) {
    detour.wall < walls.size
      and difference_over(walls[detour.wall], source, listener) == detour.difference
      and every i in 0..detour.wall {
        not is_at_most(detour.difference, difference_over(walls[i], source, listener))
      }
  }

  line = Sightline.new(source, listener)
  var best: Detour? = none
  for i, wall in walls {
    difference = line.difference_over(wall) else continue
    if best is some(detour) and detour.difference >= difference { continue }
    best = Detour { wall: i, difference }
  }

  best
}

// The lines from a source to every point of a square. A slope's excess only shrinks as its run
// grows, so the shortest and the longest that each leg could be give a range of path differences.
data Fan { corners: [Point; 4], shortest: Sightline, longest: Sightline }

fn Fan.new(source: Position, square: Square, height: Height) -> Fan {
  Fan {
    corners: square.corners(),
    shortest: Sightline.new(source, Position { at: square.nearest_to(source.at), height }),
    longest: Sightline.new(source, Position { at: square.farthest_from(source.at), height }),
  }
}

// Returns the earliest and the latest that the wall could cut any of the lines, or none if the
// source stands on its line.
fn Fan.cuts(self, wall: Barrier) -> (Cut, Cut)? {
  before = wall.scaled_distance_to(@shortest.source.at)
  if before == 0 { return none }
  (least, greatest) = wall.scaled_distances_beyond(@shortest.source.at, @corners)
  (Cut { before, beyond: greatest }, Cut { before, beyond: least })
}

// Returns none if the wall screens no part of the square.
fn Fan.greatest_over(self, wall: Barrier) -> PathDifference? {
  claim never panics

  if not wall.may_screen(@shortest.source.at, @corners) { return none }

  (early, late) = try @cuts(wall)
  profile = @shortest.profile(wall)
  if not (profile.is_blocked(early) or profile.is_blocked(late)) { return none }
  run = @shortest.run
  rounded(profile.excess_over_top(early.part_before(run), late.part_beyond(run)) - @longest.excess)
}

// Returns none unless the wall screens wherever it's in the way.
fn Fan.least_over(self, wall: Barrier) -> PathDifference? {
  claim never panics

  (early, late) = try @cuts(wall)
  profile = @shortest.profile(wall)
  if not (profile.is_blocked(early) and profile.is_blocked(late)) { return none }
  run = @longest.run
  rounded(profile.excess_over_top(late.part_before(run), early.part_beyond(run)) - @shortest.excess)
}

// Returns a path difference that's at least that of every point of the square, at this height.
pub fn greatest_difference(
  walls: [Barrier],
  source: Position,
  square: Square,
  height: Height,
) -> PathDifference? {
  claim every wall in walls {
    is_at_most(Fan.new(source, square, height).greatest_over(wall), result)
  }

  fan = Fan.new(source, square, height)
  var greatest: PathDifference? = none
  for wall in walls {
    difference = fan.greatest_over(wall) else continue
    greatest = max(difference, greatest else difference)
  }

  greatest
}

// Returns a path difference that's at most that of every point of the square, at this height, or
// none if any of them may be unscreened.
pub fn least_difference(
  walls: [Barrier],
  source: Position,
  square: Square,
  height: Height,
) -> PathDifference? {
  claim every point: Point {
    if result is not none and barriers.is_within(point, square.corners()) {
      any wall in walls {
        wall.is_in_the_way(source.at, point)
          and is_at_most(result, Fan.new(source, square, height).least_over(wall))
      }
    }
  }

  fan = Fan.new(source, square, height)
  least =
    try barriers.least_rating(walls, source.at, fan.corners, wall => fan.least_over(wall)?.units)
  PathDifference.units(least)
}
