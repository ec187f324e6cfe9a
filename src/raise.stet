// Finds the least height at which a wall brings every home within the limit.
import random
import ./barriers { Barrier }
import ./predict { Assessment, all_meet, are_for, assess_all, level_at }
import ./site { Home, Name, Site }
import ./units { Height, Length, Meters }

// The wall is all of the barriers that have this name.
pub data Request { barrier: Name, max_height: Height, homes: List<Home> }
  where 1 <= homes.size <= 500, "needs 1 to 500 homes"

pub type Outcome =
  | found(height: Height, homes: List<Assessment>)
  | impossible(homes: List<Assessment>)  // at max_height
  | no_such_wall
  | already_taller(lowest: Length)  // than max_height

// Whether `changed` is the same site, but with the wall's lower pieces brought up to this height.
spec fn is_raised(changed: Site, layout: Site, name: Name, height: Height) -> Bool {
  changed.limit == layout.limit
    and changed.period == layout.period
    and changed.sources == layout.sources
    and changed.losses == layout.losses
    and changed.barriers.size == layout.barriers.size
    and every i, wall in layout.barriers {
      new = changed.barriers[i]
      new.from == wall.from
        and new.to == wall.to
        and new.height
          == if wall.name == name and wall.height < height { height } else { wall.height }
    }
}

// Whether the height is from the wall's lowest piece's up to max_height.
pub spec fn Request.allows(self, layout: Site, height: Height) -> Bool {
  height <= @max_height
    and any wall in layout.barriers { wall.name == @barrier and wall.height <= height }
}

// Whether these are the homes, in order, with the wall at this height.
spec fn Request.gives(self, layout: Site, height: Height, assessments: [Assessment]) -> Bool {
  opaque

  any changed: Site {
    is_raised(changed, layout, @barrier, height) and are_for(assessments, changed, @homes)
  }
}

// Whether a home is over the limit with the wall at this height.
spec fn Request.falls_short(self, layout: Site, height: Height) -> Bool {
  opaque

  every changed: Site {
    if is_raised(changed, layout, @barrier, height) {
      any home in @homes { level_at(changed, home.position()) > layout.limit }
    }
  }
}

// Every home meets the limit at this height, and at no lower one that's allowed.
pub spec fn Request.is_met_by(
  self,
  layout: Site,
  height: Height,
  assessments: [Assessment],
) -> Bool {
  opaque

  @allows(layout, height)
    and @gives(layout, height, assessments)
    and assessments.all(home => home.level <= layout.limit)
    and every lower: Height {
      if @allows(layout, lower) and lower < height { @falls_short(layout, lower) }
    }
}

// No height that's allowed will do, and these are the homes at max_height.
pub spec fn Request.is_impossible(self, layout: Site, assessments: [Assessment]) -> Bool {
  opaque

  @allows(layout, @max_height)
    and @gives(layout, @max_height, assessments)
    and every height: Height {
      if @allows(layout, height) { @falls_short(layout, height) }
    }
}

pub fn find(layout: Site, request: Request) -> Outcome {
  claim match result {
    :found(height, assessments) => request.is_met_by(layout, height, assessments)
    :impossible(assessments) => request.is_impossible(layout, assessments)
    :no_such_wall | :already_taller(_) => not request.allows(layout, request.max_height)
  }

  lowest = lowest_piece(layout.barriers, request.barrier) else return :no_such_wall
  if lowest > request.max_height { return :already_taller(lowest) }

  // A taller wall never undoes an earlier home, so only a home that needs more than all of those
  // before it costs a search. Few do once they're shuffled, however they were listed.
  var homes = copy request.homes, rng = random.new(0)
  rng.shuffle(edit homes)
  var height: Height = lowest
  for home in homes { height = least_height(layout, request, home, height) }

  assessments = assess_all(raised(layout, request.barrier, height), request.homes)
  if all_meet(assessments) { :found(height, assessments) } else { :impossible(assessments) }
}

fn lowest_piece(walls: [Barrier], name: Name) -> Length? {
  walls.filter(wall => wall.name == name).map(wall => wall.height).min()
}

// Returns the least height from `start` up at which the home meets the limit, or else max_height.
fn least_height(layout: Site, request: Request, home: Home, start: Height) -> Height {
  require start <= request.max_height

  var low = start, high = request.max_height, tried = start
  while low < high {
    if level_at(raised(layout, request.barrier, tried), home.position()) <= layout.limit {
      high = tried
    } else {
      low = tried + 0.01
    }

    tried = Meters.units((low + high).units / 2)
  }

  low
}

fn raised(layout: Site, name: Name, height: Height) -> Site {
  claim is_raised(result, layout, name, height)

  walls = layout.barriers.map(wall => {
    if wall.name == name { Barrier { ..wall, height: max(wall.height, height) } } else { wall }
  })

  Site { ..layout, barriers: walls }
}
