// Sites for the tests to share.
import random
import ./barriers { Barrier }
import ./losses { Losses, Row }
import ./screens { Screen }
import ./site { Level, Period, Site, Source }
import ./units { Decibels, Height, Hours, Meters, Offset, Point, Position }

// A small grid, so that generated things often coincide or line up.
pub type GridIndex = Int where -8 <= it <= 8
pub data Spot { east: GridIndex, north: GridIndex }

pub fn Spot.point(self) -> Point { Point { x: Meters(@east * 20), y: Meters(@north * 20) } }

// Some are below the walls' tops, and some look over them.
pub type LowHeight = Height where it <= 8

pub type Loudness = Int where 0 <= it <= 30
pub type Percent = Int where 0 <= it <= 100

// Its power is set from the site's limit, and its hours from the period, so that any site has
// places near its limit.
pub data Machine {
  spot: Spot,
  height: LowHeight,
  loudness: Loudness,
  working: Percent,
  spare: Percent,
  screen: Wall?,
}

pub type WallHeight = Int where 1 <= it <= 6
pub data Wall { from: Spot, to: Spot, height: WallHeight }

pub fn Wall.barrier(self) -> Barrier? {
  if @from == @to { return none }
  Barrier { from: @from.point(), to: @to.point(), height: Meters(@height) }
}

// A generated site.
pub data Sketch {
  limit: Level,
  period: Period,
  machines: List<Machine>,
  walls: List<Wall>,
  height: LowHeight,  // of its listeners
  is_by_path: Bool,
  losses_seed: u16?,   // With one, the site has a table of its own.
  scatter_seed: u16?,  // With one, things are moved off the grid, to any centimeter.
}

pub fn Sketch.site(self) -> Site {
  var sources = List<Source>()
  for i, machine in @machines.first_items(12) {
    sources.push(Source {
      name: "machine {i}",
      at: @place(machine.spot),
      height: machine.height,
      power: min(@limit + Decibels(30 + machine.loudness), 160),
      hours: @share_of_period(machine.working),
      min_hours: @share_of_period(max(machine.working - machine.spare, 0)),
      screen: if machine.screen is some(wall) { @screen(wall, machine.height) } else { none },
    })
  }

  walls = @walls.first_items(12).filter_map(wall => {
    barrier = try wall.barrier()
    Barrier { ..barrier, from: @place(wall.from), to: @place(wall.to) }
  })

  losses = @losses_seed.map(seed => own_losses(seed, @is_by_path)) else usual_losses(@is_by_path)
  Site { limit: @limit, period: @period, sources, barriers: walls, losses }
}

fn Sketch.screen(self, wall: Wall, machine: Height) -> Screen? {
  barrier = try wall.barrier()
  (from, to) = (@place(wall.from), @place(wall.to))
  Screen {
    from: Offset { x: from.x, y: from.y },
    to: Offset { x: to.x, y: to.y },
    top: if @is_by_path { :above(barrier.height - machine) } else { :height(barrier.height) },
  }
}

pub fn screen_top(source: Source) -> Meters {
  screen = source.screen else panic("it needs a screen")
  match screen.top {
    :height(height) => height
    :above(above) => source.position().height + above
  }
}

// The site with this source alone, and its screen listed as the last barrier, as a client used to.
pub fn with_screen_listed(layout: Site, source: Source) -> Site {
  screen = source.screen else return Site { ..layout, sources: [source] }
  wall = Barrier {
    from: at(source.at.x + screen.from.x, source.at.y + screen.from.y),
    to: at(source.at.x + screen.to.x, source.at.y + screen.to.y),
    height: screen_top(source),
  }

  Site {
    ..layout,
    sources: [Source { ..source, screen: none }],
    barriers: layout.barriers + [wall],
  }
}

// A spot always moves to the same place, so walls that shared an end still do.
pub fn Sketch.place(self, spot: Spot) -> Point {
  seed = @scatter_seed else return spot.point()
  var rng = random.new(u64(Int(seed) * 400 + (spot.east + 8) * 20 + spot.north + 8))
  Point {
    x: spot.point().x + Meters.units(rng.below(2000)),
    y: spot.point().y + Meters.units(rng.below(2000)),
  }
}

pub fn Sketch.listener(self, point: Point) -> Position { Position { at: point, height: @height } }

fn Sketch.share_of_period(self, share: Percent) -> Hours {
  Hours.units((@period.units * share).ceil_div(100))
}

fn own_losses(seed: u16, is_by_path: Bool) -> Losses {
  var rng = random.new(seed)
  distance = rising_rows(edit rng, 150, 30)
  if is_by_path {
    return Losses { distance, path: rising_rows(edit rng, 0.3, 8) }
  }

  Losses { distance, barrier: rising_rows(edit rng, 4, 8) }
}

// Some curves have a row at 0 m, and some have level stretches.
fn rising_rows(edit rng: random.Rng, longest_run: Meters, steepest_rise: Decibels) -> List<Row> {
  var rows = List<Row>(), row = Row { m: 0, db: 0 }
  for i in 0..rng.between(1, 6) {
    run = if i == 0 and rng.chance(0.25) { 0 } else { rng.between(1, longest_run.units) }
    rise = if rng.chance(0.15) { 0 } else { rng.between(1, steepest_rise.units) }
    row = Row { m: row.m + Meters.units(run), db: row.db + Decibels.units(rise) }
    rows.push(row)
  }

  rows
}

fn usual_losses(is_by_path: Bool) -> Losses {
  distance: List<Row> = [Row { m: 10, db: 28 }, Row { m: 100, db: 48 }, Row { m: 1000, db: 68 }]
  if is_by_path {
    Losses { distance, path: [Row { m: 0, db: 5 }, Row { m: 0.1, db: 10 }, Row { m: 2, db: 20 }] }
  } else {
    Losses { distance, barrier: [Row { m: 2, db: 5 }, Row { m: 6, db: 15 }] }
  }
}

pub fn site_of(sources: [Source], walls: [Barrier] = []) -> Site {
  Site { limit: 55, period: 10, sources, barriers: walls, losses: usual_losses(is_by_path: false) }
}

pub fn at(x: Meters, y: Meters) -> Point { Point { x, y } }

pub fn on_ground(x: Meters, y: Meters) -> Position { Position { at: at(x, y), height: 0 } }
