// Sites for the tests to share.
import ./barriers { Barrier }
import ./losses { Losses, Row }
import ./site { Site, Source }
import ./units { Decibels, Hours, Meters, Point }

// A small grid, so that generated things often coincide or line up.
pub type Step = Int where -8 <= it <= 8
pub data Spot { east: Step, north: Step }

pub fn Spot.point(self) -> Point { Point { x: Meters(@east * 20), y: Meters(@north * 20) } }

pub type Loudness = Int where 0 <= it <= 30
pub type Tenths = Int where 0 <= it <= 100
pub data Machine { spot: Spot, loudness: Loudness, tenths_of_hours: Tenths, spare_tenths: Tenths }

pub type Height = Int where 1 <= it <= 6
pub data Wall { from: Spot, to: Spot, height: Height }

pub fn Wall.barrier(self) -> Barrier? {
  if @from == @to { return none }
  Barrier { from: @from.point(), to: @to.point(), height: Meters(@height) }
}

// A generated site.
pub data Sketch { machines: List<Machine>, walls: List<Wall> }

pub fn Sketch.site(self) -> Site {
  var sources = List<Source>()
  for i, machine in @machines.first_items(12) {
    sources.push(Source {
      name: "machine {i}",
      at: machine.spot.point(),
      power: Decibels(85 + machine.loudness),
      hours: Hours.units(machine.tenths_of_hours * 10),
      min_hours: Hours.units(max(machine.tenths_of_hours - machine.spare_tenths, 0) * 10),
    })
  }

  site_of(sources, @walls.first_items(12).filter_map(wall => wall.barrier()))
}

pub fn site_of(sources: [Source], walls: [Barrier] = []) -> Site {
  distance = [Row { m: 10, db: 28 }, Row { m: 100, db: 48 }, Row { m: 1000, db: 68 }]
  barrier = [Row { m: 2, db: 5 }, Row { m: 6, db: 15 }]
  Site { limit: 55, period: 10, sources, barriers: walls, losses: Losses { distance, barrier } }
}

pub fn at(x: Meters, y: Meters) -> Point { Point { x, y } }
