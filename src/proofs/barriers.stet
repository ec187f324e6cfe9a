// Why the screening at every point of a square is within the range that its corners give.
part of barriers

// How far a point is to the left of a line changes steadily across a square, so it's greatest at
// one corner and least at another.
proof fn corners_are_extreme(eye: Point, a: Point, corners: [Point; 4], point: Point) {
  require is_within(point, corners)
  claim any corner in corners { sweep(eye, a, corner) >= sweep(eye, a, point) }
  claim any corner in corners { sweep(eye, a, corner) <= sweep(eye, a, point) }

  i = (if a.y < eye.y { 1 } else { 0 }) + (if a.x > eye.x { 2 } else { 0 })
  prove sweep(eye, a, corners[i]) >= sweep(eye, a, point)
  prove sweep(eye, a, corners[3 - i]) <= sweep(eye, a, point)
}

// A wall's shadow is what lies beyond it, and between the rays through its ends.
proof fn shadow_is_between_ends(wall: Barrier, source: Point, point: Point) {
  require wall.separates(source, point)
  claim wall.screens(source, point)
    == (sweep(source, wall.ends_seen_from(source).0, point) >= 0
      and sweep(source, wall.ends_seen_from(source).1, point) <= 0)

  prove sweep(source, point, wall.from) == -sweep(source, wall.from, point)
  prove sweep(source, point, wall.to) == -sweep(source, wall.to, point)
  prove sweep(wall.from, wall.to, source) == sweep(source, wall.from, wall.to)
  prove sweep(wall.from, wall.to, point)
    == sweep(source, wall.from, wall.to)
      + sweep(source, wall.to, point)
      - sweep(source, wall.from, point)
}

proof fn no_shadow_is_missed(wall: Barrier, source: Point, corners: [Point; 4], point: Point) {
  require is_within(point, corners), wall.screens(source, point)
  claim wall.may_screen(source, corners)

  (right, left) = wall.ends_seen_from(source)
  shadow_is_between_ends(wall, source, point)
  corners_are_extreme(wall.from, wall.to, corners, point)
  corners_are_extreme(source, right, corners, point)
  corners_are_extreme(source, left, corners, point)
}
