// Why a taller wall never has a smaller path difference, why the datum doesn't matter, and why a
// square's range holds them all.
part of paths

// The length from the source up to a top, and down to the listener.
spec fn length_over(before: Run, beyond: Run, rise: Rise, fall: Rise) -> Int {
  hypotenuse(before, rise) + hypotenuse(beyond, fall)
}

// A top that's on the line of sight adds nothing but rounding.
proof fn grazing_path_is_direct(cut: Cut, run: Run, slope: Rise, rise: Rise, fall: Rise) {
  require triangles.is_share(rise, slope, cut.before, cut.before + cut.beyond), fall == rise - slope
  claim length_over(cut.part_before(run), cut.part_beyond(run), rise, fall)
    <= hypotenuse(run, slope) + 5

  whole = cut.before + cut.beyond
  triangles.part_of_line(cut.part_before(run), rise, run, slope, cut.before, whole)
  triangles.part_of_line(cut.part_beyond(run), fall, run, -slope, cut.beyond, whole)
  triangles.longer_sides_are_no_shorter(run, -slope, run, slope)
}

// A length that's convex but for rounding can only dip where it has hardly grown yet.
proof fn dip_is_near_start(first: Int, middle: Int, last: Int, climb: Int, step: Int) {
  require 0 <= climb <= 1_000_000 * step, step > 0
  require (climb + step) * middle <= step * (first + 2) + climb * (last + 2)
  claim middle <= last or middle <= first + 1_000_002
}

// While a top is below one end of the path, raising it shortens one leg and lengthens the other, so
// rounding could lose an angstrom. But that only happens within a millimeter of the direct length.
proof fn higher_top_is_no_shorter(profile: Profile, top: Length, cut: Cut, run: Run) {
  require profile.is_blocked(cut), profile.top < top

  spec before = cut.part_before(run)
  spec beyond = cut.part_beyond(run)
  spec was = profile.excess_over_top(before, beyond)
  claim was <= Profile { ..profile, top }.excess_over_top(before, beyond)
    or was - excess(run, angstroms(profile.listener - profile.source)) + allowance < per_millimeter

  (rise, fall) =
    (angstroms(profile.top - profile.source), angstroms(profile.top - profile.listener))
  (new_rise, new_fall) = (angstroms(top - profile.source), angstroms(top - profile.listener))
  if rise >= 0 and fall >= 0 {
    triangles.longer_sides_are_no_shorter(before, rise, before, new_rise)
    triangles.longer_sides_are_no_shorter(beyond, fall, beyond, new_fall)
  } else {
    slope = angstroms(profile.listener - profile.source)
    sight = (slope * cut.before).floor_div(cut.before + cut.beyond)
    grazing_path_is_direct(cut, run, slope, sight, sight - slope)
    triangles.hypotenuse_is_convex(before, sight, rise, new_rise)
    triangles.hypotenuse_is_convex(beyond, sight - slope, fall, new_fall)
    dip_is_near_start(
      length_over(before, beyond, sight, sight - slope),
      length_over(before, beyond, rise, fall),
      length_over(before, beyond, new_rise, new_fall),
      rise - sight,
      new_rise - rise,
    )
  }
}

proof fn taller_wall_screens_no_less(
  source: Position,
  listener: Position,
  low: Barrier,
  tall: Barrier,
) {
  require tall.covers(low)
  claim is_at_most(difference_over(low, source, listener), difference_over(tall, source, listener))

  line = Sightline.new(source, listener)
  if line.difference_over(low) is not none and low.height < tall.height {
    cut = Cut {
      before: low.scaled_distance_to(source.at),
      beyond: low.scaled_distance_to(listener.at),
    }

    higher_top_is_no_shorter(line.profile(low), tall.height, cut, line.run)
  }
}

pub proof fn more_wall_screens_no_less(
  less: [Barrier],
  more: [Barrier],
  source: Position,
  listener: Position,
) {
  require barriers.cover_all(more, less), barriers.fit_in_a_list(less), barriers.fit_in_a_list(more)
  claim is_at_most(
    longest_detour(less, source, listener)?.difference,
    longest_detour(more, source, listener)?.difference,
  )

  if longest_detour(less, source, listener) is some(detour)
      and more.first_where(wall => wall.covers(less[detour.wall])) is some(tall) {
    taller_wall_screens_no_less(source, listener, less[detour.wall], tall)
  }
}

// Each path is a source and a listener.
pub proof fn datum_changes_no_detour(
  walls: [Barrier],
  lifted: [Barrier],
  lift: Meters,
  path: (Position, Position),
  moved: (Position, Position),
) {
  require barriers.are_lifted(lifted, walls, lift), barriers.fit_in_a_list(walls)
  require moved.0.is_lifted(path.0, lift), moved.1.is_lifted(path.1, lift)
  claim longest_detour(lifted, moved.0, moved.1)?.difference
    == longest_detour(walls, path.0, path.1)?.difference

  prove every i, wall in walls {
    difference_over(lifted[i], moved.0, moved.1) == difference_over(wall, path.0, path.1)
  }
}

// The rest is about a square's range.

proof fn nearer_has_shorter_run(from: Point, near: Point, far: Point) {
  require (near.x - from.x).abs() <= (far.x - from.x).abs()
  require (near.y - from.y).abs() <= (far.y - from.y).abs()
  claim run_between(from, near) <= run_between(from, far)

  triangles.longer_sides_are_no_shorter(
    angstroms(near.x - from.x),
    angstroms(near.y - from.y),
    angstroms(far.x - from.x),
    angstroms(far.y - from.y),
  )
}

proof fn run_is_in_range(square: Square, from: Point, point: Point) {
  require square.holds(point)
  claim run_between(from, square.nearest_to(from))
    <= run_between(from, point)
    <= run_between(from, square.farthest_from(from))

  nearer_has_shorter_run(from, square.nearest_to(from), point)
  nearer_has_shorter_run(from, point, square.farthest_from(from))
}

proof fn longer_run_has_longer_parts(cut: Cut, short: Run, long: Run) {
  require short <= long
  claim cut.part_before(short) <= cut.part_before(long)
  claim cut.part_beyond(short) <= cut.part_beyond(long)
}

spec fn Cut.is_no_later(self, other: Cut) -> Bool {
  @before == other.before and @beyond >= other.beyond
}

proof fn blocking_is_between(profile: Profile, early: Cut, cut: Cut, late: Cut) {
  require early.is_no_later(cut), cut.is_no_later(late)
  claim if profile.is_blocked(early) and profile.is_blocked(late) { profile.is_blocked(cut) }
  claim if profile.is_blocked(cut) { profile.is_blocked(early) or profile.is_blocked(late) }
}

proof fn excess_is_between(
  profile: Profile,
  early: Cut,
  cut: Cut,
  late: Cut,
  short: Run,
  run: Run,
  long: Run,
) {
  require early.is_no_later(cut), cut.is_no_later(late), short <= run <= long
  claim profile.excess_over_top(late.part_before(long), early.part_beyond(long))
    <= profile.excess_over_top(cut.part_before(run), cut.part_beyond(run))
    <= profile.excess_over_top(early.part_before(short), late.part_beyond(short))

  longer_run_has_longer_parts(cut, short, run)
  (rise, fall) =
    (angstroms(profile.top - profile.source), angstroms(profile.top - profile.listener))
  triangles.excess_shrinks(early.part_before(short), cut.part_before(run), rise)
  triangles.excess_shrinks(cut.part_before(run), late.part_before(long), rise)
  triangles.excess_shrinks(late.part_beyond(short), cut.part_beyond(run), fall)
  triangles.excess_shrinks(cut.part_beyond(run), early.part_beyond(long), fall)
}

proof fn wall_is_in_range(wall: Barrier, source: Position, square: Square, listener: Position) {
  require square.holds(listener.at), wall.is_in_the_way(source.at, listener.at)

  spec fan = Fan.new(source, square, listener.height)
  claim is_at_most(fan.least_over(wall), difference_over(wall, source, listener))
  claim is_at_most(difference_over(wall, source, listener), fan.greatest_over(wall))

  line = Sightline.new(source, listener)
  cut = Cut {
    before: wall.scaled_distance_to(source.at),
    beyond: wall.scaled_distance_to(listener.at),
  }

  slope = angstroms(listener.height - source.height)
  prove barriers.is_within(listener.at, fan.corners)
  barriers.no_shadow_is_missed(wall, source.at, fan.corners, listener.at)
  barriers.scaled_distance_is_in_range(wall, source.at, fan.corners, listener.at)
  run_is_in_range(square, source.at, listener.at)
  triangles.excess_shrinks(fan.shortest.run, line.run, slope)
  triangles.excess_shrinks(line.run, fan.longest.run, slope)
  if fan.cuts(wall) is some((early, late)) {
    blocking_is_between(line.profile(wall), early, cut, late)
    excess_is_between(
      line.profile(wall),
      early,
      cut,
      late,
      fan.shortest.run,
      line.run,
      fan.longest.run,
    )
  }
}

pub proof fn difference_is_in_range(
  walls: [Barrier],
  source: Position,
  square: Square,
  listener: Position,
) {
  require square.holds(listener.at), barriers.fit_in_a_list(walls)

  spec difference = longest_detour(walls, source, listener)?.difference
  claim is_at_most(least_difference(walls, source, square, listener.height), difference)
  claim is_at_most(difference, greatest_difference(walls, source, square, listener.height))

  fan = Fan.new(source, square, listener.height)
  prove every wall in walls {
    if wall.is_in_the_way(source.at, listener.at) {
      is_at_most(fan.least_over(wall), difference_over(wall, source, listener))
        and is_at_most(difference_over(wall, source, listener), fan.greatest_over(wall))
    }
  } by {
    wall_is_in_range(wall, source, square, listener)
  }
}
