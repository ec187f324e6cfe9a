// Finds the least height at which a wall brings every home within the limit.
import random
import ./barriers { Barrier }
import ./predict { Assessment, all_meet, are_for, assess_all, level_at }
import ./site { Home, Name, Site }
import ./units { Height, Length, Meters }

// The wall is all of the barriers that have this name.
pub data Request { barrier: Name, max_height: Height, homes: List<Home> }
  where 1 <= homes.size <= 500, "needs 1 to 500 homes"

pub type Outcome =
  | found(height: Height, homes: List<Assessment>)
  | impossible(homes: List<Assessment>)  // at max_height
  | no_such_wall
  | already_taller(lowest: Length)  // than max_height

// Whether `changed` is the same site, but with the wall's lower pieces brought up to this height.
spec fn is_raised(changed: Site, layout: Site, name: Name, height: Height) -> Bool {
  changed.limit == layout.limit
    and changed.period == layout.period
    and changed.sources == layout.sources
    and changed.losses == layout.losses
    and changed.barriers.size == layout.barriers.size
    and every i, wall in layout.barriers {
      new = changed.barriers[i]
      new.from == wall.from
        and new.to == wall.to
        and new.height
          == if wall.name == name and wall.height < height { height } else { wall.height }
    }
}

// Whether the height is from the wall's lowest piece's up to max_height.
pub spec fn Request.allows(self, layout: Site, height: Height) -> Bool {
  height <= @max_height
    and any wall in layout.barriers { wall.name == @barrier and wall.height <= height }
}

// Whether these are the homes, in order, with the wall at this height.
spec fn Request.gives(self, layout: Site, height: Height, assessments: [Assessment]) -> Bool {
  opaque

  any changed: Site {
    is_raised(changed, layout, @barrier, height) and are_for(assessments, changed, @homes)
  }
}

// Whether a home is over the limit with the wall at this height.
spec fn Request.falls_short(self, layout: Site, height: Height) -> Bool {
  opaque

  every changed: Site {
    if is_raised(changed, layout, @barrier, height) {
      any home in @homes { level_at(changed, home.position()) > layout.limit }
    }
  }
}

// Every home meets the limit at this height, and at no lower one that's allowed.
pub spec fn Request.is_met_by(
  self,
  layout: Site,
  height: Height,
  assessments: [Assessment],
) -> Bool {
  opaque

  @allows(layout, height)
    and @gives(layout, height, assessments)
    and assessments.all(home => home.level <= layout.limit)
    and every lower: Height {
      if @allows(layout, lower) and lower < height { @falls_short(layout, lower) }
    }
}

// No height that's allowed will do, and these are the homes at max_height.
pub spec fn Request.is_impossible(self, layout: Site, assessments: [Assessment]) -> Bool {
  opaque

  @allows(layout, @max_height)
    and @gives(layout, @max_height, assessments)
    and every height: Height {
      if @allows(layout, height) { @falls_short(layout, height) }
    }
}

pub fn find(layout: Site, request: Request) -> Outcome {
  claim match result {
    :found(height, assessments) => request.is_met_by(layout, height, assessments)
    :impossible(assessments) => request.is_impossible(layout, assessments)
    :no_such_wall | :already_taller(_) => not request.allows(layout, request.max_height)
  }

  lowest = lowest_piece(layout.barriers, request.barrier) else return :no_such_wall
  if lowest > request.max_height { return :already_taller(lowest) }

  // A taller wall never undoes an earlier home, so only a home that needs more than all of those
  // before it costs a search. Few do once they're shuffled, however they were listed.
  var homes = copy request.homes, rng = random.new(0)
  rng.shuffle(edit homes)
  var height: Height = lowest
  for done, home in homes {
    invariant height == request.max_height
      or every i in 0..done { meets(layout, request.barrier, height, homes[i]) }
    invariant height == lowest
      or any other in request.homes { not meets(layout, request.barrier, height - 0.01, other) }

    needed = least_height(layout, request, home, height)
    prove every i in 0..done {
      if meets(layout, request.barrier, height, homes[i]) {
        meets(layout, request.barrier, needed, homes[i])
      }
    } by {
      taller_still_meets(layout, request.barrier, height, needed, homes[i])
    }

    height = needed
  }

  proof if height > lowest { lower_falls_short(layout, request, height - 0.01) }

  assessments = assess_all(raised(layout, request.barrier, height), request.homes)
  if all_meet(assessments) { return :found(height, assessments) }
  prove height == request.max_height  // Only there does a search leave a home over the limit.
  proof lower_falls_short(layout, request, height)
  :impossible(assessments)
}

fn lowest_piece(walls: [Barrier], name: Name) -> Length? {
  claim every wall in walls {
    if wall.name == name { result is some(lowest) and lowest <= wall.height }
  }

  claim if result is some(lowest) {
    any wall in walls { wall.name == name and wall.height == lowest }
  }

  walls.filter(wall => wall.name == name).map(wall => wall.height).min()
}

// Returns the least height from `start` up at which the home meets the limit, or else max_height.
fn least_height(layout: Site, request: Request, home: Home, start: Height) -> Height {
  require start <= request.max_height
  claim start <= result <= request.max_height
  claim result == request.max_height or meets(layout, request.barrier, result, home)
  claim result == start or not meets(layout, request.barrier, result - 0.01, home)

  var low = start, high = request.max_height, tried = start
  while low < high {
    invariant start <= low <= tried <= high <= request.max_height and (low == high or tried < high)

    // The answer stays between low and high.
    invariant (high == request.max_height or meets(layout, request.barrier, high, home))
      and (low == start or not meets(layout, request.barrier, low - 0.01, home))

    if meets(layout, request.barrier, tried, home) { high = tried } else { low = tried + 0.01 }

    tried = Meters.units((low + high).units / 2)
  }

  low
}

fn meets(layout: Site, name: Name, height: Height, home: Home) -> Bool {
  level_at(raised(layout, name, height), home.position()) <= layout.limit
}

fn raised(layout: Site, name: Name, height: Height) -> Site {
  claim never panics
  claim is_raised(result, layout, name, height)

  walls = layout.barriers.map(wall => {
    if wall.name == name { Barrier { ..wall, height: max(wall.height, height) } } else { wall }
  })

  Site { ..layout, barriers: walls }
}

proof fn taller_is_quieter(
  layout: Site,
  name: Name,
  low: Height,
  tall: Height,
  lower: Site,
  home: Home,
) {
  require low <= tall, is_raised(lower, layout, name, low)
  claim level_at(raised(layout, name, tall), home.position()) <= level_at(lower, home.position())

  taller = raised(layout, name, tall)
  predict.more_wall_never_raises_a_level(lower, taller, home.position())
}

proof fn taller_still_meets(layout: Site, name: Name, low: Height, tall: Height, home: Home) {
  require low <= tall, meets(layout, name, low, home)
  claim meets(layout, name, tall, home)

  taller_is_quieter(layout, name, low, tall, raised(layout, name, low), home)
}

proof fn lower_falls_short(layout: Site, request: Request, height: Height) {
  require any home in request.homes { not meets(layout, request.barrier, height, home) }
  claim every lower: Height {
    if lower <= height { request.falls_short(layout, lower) }
  }

  prove every lower: Height {
    every changed: Site {
      every home in request.homes {
        if lower <= height and is_raised(changed, layout, request.barrier, lower) {
          level_at(raised(layout, request.barrier, height), home.position())
            <= level_at(changed, home.position())
        }
      }
    }
  } by {
    taller_is_quieter(layout, request.barrier, lower, height, changed, home)
  }
}
