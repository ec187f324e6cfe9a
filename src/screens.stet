// A machine's own screen. To the geometry it's one more wall, so all that's special about it is
// here: how its top is given, where it stands, and its place among the listed barriers.
import json { Json }
import ./barriers { Barrier }
import ./losses { Losses }
import ./units { Height, Length, Meters, Offset, Point, Position }

// It reaches from any machine's height to any barrier's.
pub type Above = Meters where -10_000 <= it <= 1_000_000

pub type Top =
  | height(Length)  // how tall it is, for barrier rows
  | above(Above)    // how far it is above the machine, for path rows

// Returns the height of a barrier with this top.
fn Top.on(self, machine: Height) -> Meters {
  match self {
    :height(height) => height
    :above(above) => machine + above
  }
}

pub fn Top.is_in_range(self, machine: Height) -> Bool {
  Length.of(@on(machine)) is some(top) and top > 0
}

// Whether it's given in the way that these rows need.
pub fn Top.suits(self, site_losses: Losses) -> Bool {
  match self {
    :height(_) => not site_losses.is_by_path()
    :above(_) => site_losses.is_by_path()
  }
}

// A barrier that moves with a machine. Its ends are measured from the machine.
pub data Screen { from: Offset, to: Offset, top: Top } where from != to

// A client sends the top as one of two fields.
pub data SentScreen is Json {
  from: Offset,
  to: Offset,
  height: Length? = none,
  above: Above? = none,
} where from != to, "needs two different ends", height != some(0), "needs a height above 0"

pub Screen is StandIn {
  rejection = "needs just one of `above`, for path losses, and `height`, for barrier losses"

  fn from_stand_in(take sent: SentScreen) -> Screen? {
    top: Top = match (sent.height, sent.above) {
      (some(height), none) => :height(height)
      (none, some(above)) => :above(above)
      else => return none
    }

    Screen { from: sent.from, to: sent.to, top }
  }

  fn stand_in(self) -> SentScreen {
    match @top {
      :height(height) => SentScreen { from: @from, to: @to, height }
      :above(above) => SentScreen { from: @from, to: @to, above }
    }
  }
}

pub fn Screen.fits_at(self, machine: Point) -> Bool {
  machine.can_move_by(@from) and machine.can_move_by(@to)
}

pub fn Screen.placed_at(self, machine: Position) -> Barrier {
  require @fits_at(machine.at), @top.is_in_range(machine.height)

  Barrier {
    from: machine.at.moved_by(@from),
    to: machine.at.moved_by(@to),
    height: @top.on(machine.height),
  }
}

// Whether it has the same ends, and its top is given in the same way and is no lower.
pub spec fn Screen.covers(self, other: Screen) -> Bool {
  @from == other.from and @to == other.to and match other.top {
    :height(was) => @top is :height(now) and now >= was
    :above(was) => @top is :above(now) and now >= was
  }
}

// The walls that may screen one machine: the listed barriers, and then its own screen. Other
// machines' screens don't count, or adding a source could lower a level.
pub type Walls = listed([Barrier]) | with_screen(List<Barrier>)

pub inline fn Walls.new(listed: [Barrier], screen: Screen?, machine: Position) -> Walls {
  from listed
  proved require if screen is some(own) {
    own.fits_at(machine.at) and own.top.is_in_range(machine.height)
  }

  claim result.all().size == listed.size + if screen is none { 0 } else { 1 }
  claim every i, wall in listed {
    result.all()[i].covers(wall) and wall.covers(result.all()[i])
  }

  claim if screen is some(own) {
    result.all()[listed.size] == own.placed_at(machine)
  } else {
    result.all() == listed
  }

  // Only a machine that has a screen pays for a copy of the list.
  own = screen else return :listed(listed)

  // Names don't screen anything, and copying them would take longer than the geometry does.
  var walls = listed.map(wall => Barrier { from: wall.from, to: wall.to, height: wall.height })
  walls.push(own.placed_at(machine))
  :with_screen(walls)
}

pub inline fn Walls.all(self) -> [Barrier] {
  match self {
    :listed(walls) => walls
    :with_screen(walls) => walls
  }
}

// Given a wall's position in `Walls.all`, returns its position among the listed barriers. Returns
// none if it's past their end, since that wall is the screen.
pub fn position_in_list(listed: [Barrier], wall: Size) -> Size? {
  if wall < listed.size { wall } else { none }
}
