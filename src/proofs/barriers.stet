// Why the screening at every point of a square is within the range that its corners give.
part of barriers

// How far a point is to the left of a line changes steadily across a square, so it's greatest at
// one corner and least at another.
proof fn corners_are_extreme(eye: Point, a: Point, corners: [Point; 4], point: Point) {
  require is_within(point, corners)
  claim any corner in corners { sweep(eye, a, corner) >= sweep(eye, a, point) }
  claim any corner in corners { sweep(eye, a, corner) <= sweep(eye, a, point) }

  i = (if a.y < eye.y { 1 } else { 0 }) + (if a.x > eye.x { 2 } else { 0 })
  prove sweep(eye, a, corners[i]) >= sweep(eye, a, point)
}

// A wall's shadow is what lies beyond it, and between the rays through its ends.
proof fn shadow_is_between_ends(wall: Barrier, source: Point, point: Point) {
  require wall.separates(source, point)
  claim wall.is_in_the_way(source, point)
    == (sweep(source, wall.ends_seen_from(source).0, point) >= 0
      and sweep(source, wall.ends_seen_from(source).1, point) <= 0)
}

pub proof fn no_shadow_is_missed(wall: Barrier, source: Point, corners: [Point; 4], point: Point) {
  require is_within(point, corners), wall.is_in_the_way(source, point)
  claim wall.may_screen(source, corners)

  (right, left) = wall.ends_seen_from(source)
  shadow_is_between_ends(wall, source, point)
  corners_are_extreme(wall.from, wall.to, corners, point)
  corners_are_extreme(source, right, corners, point)
  corners_are_extreme(source, left, corners, point)
}

pub proof fn scaled_distance_is_in_range(
  wall: Barrier,
  source: Point,
  corners: [Point; 4],
  point: Point,
) {
  require is_within(point, corners), wall.is_in_the_way(source, point)
  claim wall.scaled_distances_beyond(source, corners).0
    <= wall.scaled_distance_to(point)
    <= wall.scaled_distances_beyond(source, corners).1

  corners_are_extreme(wall.from, wall.to, corners, point)
}

// The rest is about the sweep in `lowest_on_skyline`. Directions only have an order while they're
// within half a turn of each other, as those that face one wall are.

proof fn sweep_reverses(eye: Point, a: Point, b: Point) {
  about sweep(eye, a, b)
  claim sweep(eye, a, b) == -sweep(eye, b, a)
}

// How far the point is from the source, in the direction that's square on to the wall. It's scaled
// by the wall's length.
spec fn Barrier.depth(self, source: Point, point: Point) -> Int {
  (right, left) = @ends_seen_from(source)
  sweep(source, right, point) - sweep(source, left, point)
}

spec fn Barrier.faces(self, source: Point, point: Point) -> Bool { @depth(source, point) > 0 }

proof fn wall_faces_what_it_separates(wall: Barrier, source: Point, point: Point) {
  require wall.separates(source, point)
  claim wall.faces(source, point)
  claim wall.faces(source, wall.from) and wall.faces(source, wall.to)
}

proof fn sweeps_add_up(wall: Barrier, source: Point, a: Point, b: Point, c: Point) {
  claim wall.depth(source, b) * sweep(source, a, c)
    == wall.depth(source, a) * sweep(source, b, c) + wall.depth(source, c) * sweep(source, a, b)
}

proof fn order_carries_over(wall: Barrier, source: Point, a: Point, b: Point, c: Point) {
  require wall.faces(source, a), wall.faces(source, b), wall.faces(source, c)
  claim if sweep(source, a, b) >= 0 and sweep(source, b, c) >= 0 { sweep(source, a, c) >= 0 }
  claim if sweep(source, a, b) >= 0 and sweep(source, b, c) > 0 { sweep(source, a, c) > 0 }

  sweeps_add_up(wall, source, a, b, c)
}

spec fn have_an_order(source: Point, corners: [Point; 4]) -> Bool {
  every a in corners {
    every b in corners {
      every c in corners {
        if sweep(source, a, b) >= 0 and sweep(source, b, c) >= 0 { sweep(source, a, c) >= 0 }
      }
    }
  }
}

// A source that's inside a square sees no edges, but then no wall is in front of the square either.
spec fn are_edges(right: Point, left: Point, source: Point, corners: [Point; 4]) -> Bool {
  corners.has(right)
    and corners.has(left)
    and if have_an_order(source, corners) {
      every corner in corners {
        sweep(source, right, corner) >= 0 and sweep(source, corner, left) >= 0
      }
    }
}

spec fn Arc.is_in_front(self, source: Point, corners: [Point; 4], edge: Point) -> Bool {
  (right, left) = @wall.ends_seen_from(source)
  corners.all(corner => @wall.separates(source, corner))
    and @right == (if sweep(source, edge, right) > 0 { right } else { edge })
    and @left == left
}

// A square as a source sees it.
spec data View { arcs: List<Arc>, source: Point, corners: [Point; 4], right: Point, left: Point }

spec fn View.has_arc(self, arc: Arc) -> Bool {
  @arcs.has(arc)
    and are_edges(@right, @left, @source, @corners)
    and arc.is_in_front(@source, @corners, @right)
}

// Whether the sweep may stop in this direction.
spec fn View.includes(self, direction: Point) -> Bool {
  direction == @right
    or (sweep(@source, @right, direction) > 0 and sweep(@source, direction, @left) > 0)
}

spec fn View.is_screened(self, point: Point, rating: Int) -> Bool {
  any arc in @arcs {
    arc.wall.is_in_the_way(@source, point) and arc.rating >= rating
  }
}

// Whether this rating or more screens all of the square that's to the right of the direction.
spec fn View.is_screened_before(self, direction: Point, rating: Int) -> Bool {
  every point: Point {
    if is_within(point, @corners) and sweep(@source, direction, point) < 0 {
      @is_screened(point, rating)
    }
  }
}

proof fn square_is_between_edges(view: View, arc: Arc) {
  require view.has_arc(arc)
  claim every corner in view.corners {
    sweep(view.source, view.right, corner) >= 0 and sweep(view.source, corner, view.left) >= 0
  }

  prove every corner in view.corners { arc.wall.faces(view.source, corner) } by {
    wall_faces_what_it_separates(arc.wall, view.source, corner)
  }

  prove every a in view.corners {
    every b in view.corners {
      every c in view.corners {
        if sweep(view.source, a, b) >= 0 and sweep(view.source, b, c) >= 0 {
          sweep(view.source, a, c) >= 0
        }
      }
    }
  } by {
    order_carries_over(arc.wall, view.source, a, b, c)
  }
}

proof fn wall_faces_the_sweep(view: View, arc: Arc, direction: Point) {
  require view.has_arc(arc), view.includes(direction)
  claim arc.wall.faces(view.source, direction)
  claim arc.wall.faces(view.source, view.right) and arc.wall.faces(view.source, view.left)
  claim arc.wall.faces(view.source, arc.right) and arc.wall.faces(view.source, arc.left)

  square_is_between_edges(view, arc)
  wall_faces_what_it_separates(arc.wall, view.source, view.right)
  wall_faces_what_it_separates(arc.wall, view.source, view.left)
  sweeps_add_up(arc.wall, view.source, view.right, direction, view.left)
}

proof fn arc_stays_begun(view: View, arc: Arc, direction: Point, next: Point) {
  require view.has_arc(arc), view.includes(direction), view.includes(next)
  require sweep(view.source, arc.right, direction) >= 0, sweep(view.source, direction, next) > 0
  claim sweep(view.source, arc.right, next) >= 0

  wall_faces_the_sweep(view, arc, direction)
  wall_faces_the_sweep(view, arc, next)
  order_carries_over(arc.wall, view.source, arc.right, direction, next)
}

proof fn point_is_behind_arc(view: View, arc: Arc, point: Point) {
  require view.has_arc(arc), is_within(point, view.corners)
  claim arc.wall.separates(view.source, point), arc.wall.faces(view.source, point)
  claim sweep(view.source, view.right, point) >= 0, sweep(view.source, point, view.left) >= 0

  square_is_between_edges(view, arc)
  corners_are_extreme(arc.wall.from, arc.wall.to, view.corners, point)
  corners_are_extreme(view.source, view.right, view.corners, point)
  corners_are_extreme(view.source, view.left, view.corners, point)
  wall_faces_what_it_separates(arc.wall, view.source, point)
}

proof fn arc_screens_point(view: View, arc: Arc, direction: Point, point: Point) {
  require view.has_arc(arc), view.includes(direction), is_within(point, view.corners)
  require sweep(view.source, arc.right, direction) >= 0
  claim sweep(view.source, view.right, point) >= 0
  claim if sweep(view.source, direction, point) >= 0
      and (sweep(view.source, point, arc.left) >= 0
        or sweep(view.source, view.left, arc.left) >= 0) {
    view.is_screened(point, arc.rating)
  }

  View { source, right, left, .. } = view
  point_is_behind_arc(view, arc, point)
  wall_faces_the_sweep(view, arc, direction)
  order_carries_over(arc.wall, source, arc.right, direction, point)
  order_carries_over(arc.wall, source, arc.wall.ends_seen_from(source).0, right, point)
  order_carries_over(arc.wall, source, point, left, arc.left)
}

// One step of the sweep, from a direction to the left end of an arc that's in the way there.
proof fn arc_screens_its_stretch(view: View, arc: Arc, direction: Point, rating: Int) {
  require view.has_arc(arc), view.includes(direction), rating <= arc.rating
  require sweep(view.source, arc.right, direction) >= 0, sweep(view.source, direction, arc.left) > 0
  require direction == view.right or view.is_screened_before(direction, rating)
  claim if sweep(view.source, view.left, arc.left) >= 0 {
    every point: Point {
      if is_within(point, view.corners) { view.is_screened(point, rating) }
    }
  } else {
    view.includes(arc.left) and view.is_screened_before(arc.left, rating)
  }

  wall_faces_the_sweep(view, arc, direction)
  order_carries_over(arc.wall, view.source, view.right, direction, arc.left)
  prove every point: Point {
    if is_within(point, view.corners)
        and (sweep(view.source, point, arc.left) >= 0
          or sweep(view.source, view.left, arc.left) >= 0) {
      view.is_screened(point, rating)
    }
  } by {
    arc_screens_point(view, arc, direction, point)
  }
}
