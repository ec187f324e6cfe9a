// Finds the screening walls that stand between a source and a listener.
part proofs/barriers

import json { Json }
import ./site { Name }
import ./units { Length, Meters, Point, Position }

// A straight wall. A bent one is several of these that share their ends, and any name.
pub data Barrier is Json { from: Point, to: Point, height: Length, name: Name? = none }
  where from != to, "needs two different ends", height > 0, "needs a height above 0"

// Whether it stands in the same place, and is at least as tall.
pub spec fn Barrier.covers(self, other: Barrier) -> Bool {
  @from == other.from and @to == other.to and @height >= other.height
}

// Whether `more` can be had from `less` by adding walls, making them taller, or both.
pub spec fn cover_all(more: [Barrier], less: [Barrier]) -> Bool {
  every low in less {
    any tall in more { tall.covers(low) }
  }
}

// Whether these are the same walls, with each top this much higher.
pub spec fn are_lifted(lifted: [Barrier], walls: [Barrier], lift: Meters) -> Bool {
  lifted.size == walls.size and every i, wall in walls {
    lifted[i].from == wall.from
      and lifted[i].to == wall.to
      and lifted[i].height.units == wall.height.units + lift.units
  }
}

// A proof's lists may be of any size, but the code that a lemma is about can only be given one that
// Stet could hold. It rules out no real site.
pub spec fn fit_in_a_list(walls: [Barrier]) -> Bool { walls.size <= Size.max_items() }

// Twice the area of the triangle, which is negative if it runs clockwise.
spec fn sweep(eye: Point, a: Point, b: Point) -> Int {
  opaque

  (a.x.units - eye.x.units) * (b.y.units - eye.y.units)
    - (a.y.units - eye.y.units) * (b.x.units - eye.x.units)
}

fn twice_area(eye: Point, a: Point, b: Point) -> Int {
  claim result == sweep(eye, a, b)

  (a.x - eye.x).units * (b.y - eye.y).units - (a.y - eye.y).units * (b.x - eye.x).units
}

// Seen from the eye, this is 1 if `b` is to the left of `a`, -1 if it's to the right, and 0 if the
// three are in line. It's exact.
fn turn(eye: Point, a: Point, b: Point) -> Int {
  claim result == if sweep(eye, a, b) > 0 { 1 } else if sweep(eye, a, b) < 0 { -1 } else { 0 }

  twice_area(eye, a, b).sign()
}

// Something that stands on the wall's own line is on neither side of it.
fn Barrier.separates(self, source: Point, listener: Point) -> Bool {
  turn(@from, @to, source) * turn(@from, @to, listener) < 0
}

// A wall includes its ends, so that no sound leaks through a joint.
pub fn Barrier.is_in_the_way(self, source: Point, listener: Point) -> Bool {
  @separates(source, listener) and turn(source, listener, @from) * turn(source, listener, @to) <= 0
}

// A distance from a wall's line, times the wall's length, which keeps it a whole number.
pub type ScaledDistance = Int where it >= 0

pub fn Barrier.scaled_distance_to(self, point: Point) -> ScaledDistance {
  twice_area(@from, @to, point).abs()
}

// Returns the height of the tallest wall in the way, or 0 if the view is clear.
pub fn screening_height(walls: [Barrier], source: Point, listener: Point) -> Length {
  claim every wall in walls {
    if wall.is_in_the_way(source, listener) { wall.height <= result }
  }

  claim result == 0 or any wall in walls {
    wall.is_in_the_way(source, listener) and wall.height == result
  }

  var tallest: Length = 0
  for wall in walls {
    if wall.height > tallest and wall.is_in_the_way(source, listener) { tallest = wall.height }
  }

  tallest
}

// Whether these are a square's corners, in their usual order, and the point is in it or on its
// edge.
pub spec fn is_within(point: Point, corners: [Point; 4]) -> Bool {
  corners[0].x == corners[2].x <= point.x <= corners[1].x == corners[3].x
    and corners[0].y == corners[1].y <= point.y <= corners[2].y == corners[3].y
}

// Returns a height that's at least the screening at every point of the square with these corners.
pub fn greatest_screening(walls: [Barrier], source: Point, corners: [Point; 4]) -> Length {
  claim every point: Point {
    if is_within(point, corners) { screening_height(walls, source, point) <= result }
  }

  var tallest: Length = 0
  for wall in walls {
    if wall.height > tallest and wall.may_screen(source, corners) { tallest = wall.height }
  }

  prove every wall in walls {
    every point: Point {
      if is_within(point, corners) and wall.is_in_the_way(source, point) { wall.height <= tallest }
    }
  } by {
    no_shadow_is_missed(wall, source, corners, point)
  }

  tallest
}

// A wall's shadow has three straight edges. A square misses it if it's all outside one of them.
pub fn Barrier.may_screen(self, source: Point, corners: [Point; 4]) -> Bool {
  if not corners.any(corner => @separates(source, corner)) { return false }

  (right, left) = @ends_seen_from(source)
  corners.any(corner => turn(source, right, corner) >= 0)
    and corners.any(corner => turn(source, left, corner) <= 0)
}

// Returns the least and the greatest scaled distance of the part of the square that's beyond the
// wall.
pub fn Barrier.scaled_distances_beyond(
  self,
  source: Point,
  corners: [Point; 4],
) -> (ScaledDistance, ScaledDistance) {
  (a, b) = (twice_area(@from, @to, corners[0]), twice_area(@from, @to, corners[1]))
  (c, d) = (twice_area(@from, @to, corners[2]), twice_area(@from, @to, corners[3]))
  (low, high) = (min(min(a, b), min(c, d)), max(max(a, b), max(c, d)))
  (least, greatest) = if turn(@from, @to, source) < 0 { (low, high) } else { (-high, -low) }
  (max(least, 0), max(greatest, 0))
}

// Returns the right end, and then the left one.
fn Barrier.ends_seen_from(self, source: Point) -> (Point, Point) {
  if turn(source, @from, @to) > 0 { (@from, @to) } else { (@to, @from) }
}

// The directions from a source in which a wall hides a square, each given by a point on its ray.
type Arc { right: Point, left: Point, rating: Int, wall: ProofOnly<Barrier> }

// Returns a height that's at most the screening at every point of the square with these corners.
pub fn least_screening(walls: [Barrier], source: Point, corners: [Point; 4]) -> Length {
  claim every point: Point {
    if is_within(point, corners) { result <= screening_height(walls, source, point) }
  }

  Meters.units(least_rating(walls, source, corners, wall => some(wall.height.units)) else 0)
}

// Returns a rating such that every point of the square is behind a wall with at least that rating.
// Walls that `rate` gives none for are left out.
pub fn least_rating(
  walls: [Barrier],
  source: Point,
  corners: [Point; 4],
  rate: pure fn(Barrier) -> Int?,
) -> Int? {
  claim if result is some(least) {
    every point: Point {
      if is_within(point, corners) {
        any wall in walls {
          wall.is_in_the_way(source, point) and rate(wall) is some(rating) and rating >= least
        }
      }
    }
  }

  (right, left) = edges_seen_from(source, corners)
  lowest_on_skyline(
    arcs_in_front(walls, source, corners, right, rate),
    source,
    corners,
    right,
    left,
  )
}

// Several walls may share the job, as those of a bent wall do, so this sweeps across the square
// from right to left as the source sees it, and finds the lowest point of their skyline.
fn lowest_on_skyline(
  arcs: [Arc],
  source: Point,
  corners: [Point; 4],
  right: Point,
  left: Point,
) -> Int? {
  spec view = View { arcs, source, corners, right, left }
  proved require every arc in arcs { view.has_arc(arc) }
  claim if result is some(least) {
    every point: Point {
      if is_within(point, corners) { view.is_screened(point, least) }
    }
  }

  var direction = right, reached = 0, lowest: Int? = none
  var in_the_way = List<Arc>()
  loop {
    // The direction stays between the square's edges, each arc that's in the way has begun by then,
    // and all that's been swept is screened by `lowest`.
    invariant view.includes(direction)
    invariant every arc in in_the_way {
      view.has_arc(arc) and sweep(source, arc.right, direction) >= 0
    }

    invariant if lowest is some(rating) {
      view.is_screened_before(direction, rating)
    } else {
      direction == right
    }

    while arcs.get(reached) is some(arc) and turn(source, arc.right, direction) >= 0 {
      in_the_way.push(arc)
      reached += 1
    }

    in_the_way.retain(arc => turn(source, direction, arc.left) > 0)
    best = try in_the_way.max_by(arc => arc.rating)
    rating = min(best.rating, lowest else best.rating)
    proof arc_screens_its_stretch(view, best, direction, rating)
    if turn(source, left, best.left) >= 0 { return rating }
    prove every arc in in_the_way { sweep(source, arc.right, best.left) >= 0 } by {
      arc_stays_begun(view, arc, direction, best.left)
    }

    lowest = rating
    direction = best.left
  }
}

// Returns the corner that's furthest to the right, and then the one that's furthest to the left.
fn edges_seen_from(source: Point, corners: [Point; 4]) -> (Point, Point) {
  claim are_edges(result.0, result.1, source, corners)

  var right = corners[0], left = corners[0]
  for at, corner in corners {
    invariant corners.has(right) and corners.has(left)
    invariant if have_an_order(source, corners) {
      (at > 0 or (right == corners[0] and left == corners[0])) and every i in 0..at {
        sweep(source, right, corners[i]) >= 0 and sweep(source, corners[i], left) >= 0
      }
    }

    if turn(source, right, corner) < 0 { right = corner }
    if turn(source, left, corner) > 0 { left = corner }
  }

  (right, left)
}

// Returns the arcs of the walls that the whole square lies beyond, in order of their right ends.
// Those are cut off at the square's own right edge, which keeps them within half a turn of each
// other, where `turn` can order them.
fn arcs_in_front(
  walls: [Barrier],
  source: Point,
  corners: [Point; 4],
  edge: Point,
  rate: pure fn(Barrier) -> Int?,
) -> List<Arc> {
  claim every arc in result {
    arc.is_in_front(source, corners, edge) and walls.has(arc.wall) and rate(arc.wall) == arc.rating
  }

  var arcs = List<Arc>()
  for wall in walls {
    if corners.all(corner => wall.separates(source, corner)) and wall.may_screen(source, corners) {
      rating = rate(wall) else continue
      (right, left) = wall.ends_seen_from(source)
      start = if turn(source, edge, right) > 0 { right } else { edge }
      arcs.push(Arc { right: start, left, rating, wall: proof_only(wall) })
    }
  }

  arcs.sort_with((a, b) => turn(source, a.right, b.right) > 0)
  arcs
}
