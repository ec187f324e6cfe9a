// A map that's being sharpened. It starts as a grid of coarse squares, and those that are near the
// limit are split into quarters, largest first.
import json { Json }
import ./predict { level_at }
import ./site { Level, Site }
import ./squares { GridLine, Side, Square, world_edge }
import ./survey { Reading, read_square }
import ./units { Height, Point, Position }

const most_squares = 250_000

pub type GridSize = Int where 1 <= it <= 32
pub type Quota = Int where 1 <= it <= most_squares

// The map that a client asks for. (x, y) is its southwest corner.
pub data Plan is Json {
  x: GridLine,
  y: GridLine,
  columns: GridSize,
  rows: GridSize,
  side: Side,         // of a coarse square
  finest: Side,       // the side of the smallest squares
  margin: Level = 1,  // how close to the limit a level has to be to get more detail
  max_squares: Quota = most_squares,
  height: Height? = none,  // of its listeners
}
  where x + columns * side <= world_edge and y + rows * side <= world_edge,
    "reaches past 10,000 km",
    side % finest == 0 and u64(side / finest).count_ones() == 1,
    "needs a side that's finest times a power of two",
    columns * rows <= max_squares, "has more coarse squares than max_squares"

pub fn Plan.listener_height(self) -> Height { site.height_or_any(@height) }

pub spec fn Plan.covers(self, x: Int, y: Int) -> Bool {
  @x <= x < @x + @columns * @side and @y <= y < @y + @rows * @side
}

pub spec fn times_covered(readings: [Reading], x: Int, y: Int) -> Int {
  readings.count(reading => reading.square.covers(x, y))
}

// Every square meter of the plan is in exactly one of the squares, and nothing else is in any.
spec fn covers_exactly_once(readings: [Reading], plan: Plan) -> Bool {
  every x: Int {
    every y: Int {
      times_covered(readings, x, y) == if plan.covers(x, y) { 1 } else { 0 }
    }
  }
}

// The squares cover the plan exactly once, and each has the site's levels.
pub spec fn is_map_of(readings: [Reading], layout: Site, plan: Plan) -> Bool {
  opaque

  covers_exactly_once(readings, plan)
    and every reading in readings { reading.is_true_of(layout, plan.listener_height()) }
}

// Any point whose own level is within the margin of the limit is only in squares of the finest
// size.
pub spec fn hides_nothing_near(readings: [Reading], layout: Site, plan: Plan) -> Bool {
  opaque

  every reading in readings {
    every point: Point {
      level = level_at(layout, Position { at: point, height: plan.listener_height() })
      if reading.square.holds(point)
          and layout.limit - plan.margin <= level <= layout.limit + plan.margin {
        reading.square.side <= plan.finest
      }
    }
  }
}

fn Plan.coarse_squares(self) -> List<Square> {
  claim result.size == @columns * @rows
  claim every x: Int {
    every y: Int {
      result.count(square => square.covers(x, y)) == if @covers(x, y) { 1 } else { 0 }
    }
  }

  var grid = List<Square>()
  for row in 0..@rows {
    for column in 0..@columns {
      invariant every x: Int {
        every y: Int {
          grid.count(square => square.covers(x, y))
            == if @is_before(x, y, row, column) { 1 } else { 0 }
        }
      }

      grid.push(Square { x: @x + column * @side, y: @y + row * @side, side: @side })
    }
  }

  grid
}

// Whether (x, y) is in a coarse square that comes before the one at this row and column.
spec fn Plan.is_before(self, x: Int, y: Int, row: Int, column: Int) -> Bool {
  south = @y + row * @side
  @covers(x, y) and (y < south or (y < south + @side and x < @x + column * @side))
}

fn Plan.needs_detail(self, reading: Reading, limit: Level) -> Bool {
  reading.square.side > @finest and reading.is_near(limit, @margin)
}

// A step of the map, which replaces one square with its quarters.
pub data Split { square: Square, into: List<Reading> }
  where square.side % 2 == 0, into.map(reading => reading.square) == square.quarters()

pub spec fn Split.is_true_of(self, layout: Site, height: Height) -> Bool {
  opaque

  every reading in @into { reading.is_true_of(layout, height) }
}

// What a client does with a split. If it didn't have the square, it would be left with an overlap.
pub spec fn Split.applied_to(self, shown: [Reading]) -> [Reading] {
  opaque

  at = shown.find_where(reading => reading.square == @square) else return shown + @into
  shown.without(at) + @into
}

// The current squares. The server only keeps those that are waiting to be split, largest first, and
// only the client keeps their levels.
type Frontier {
  waiting: Deque<Square> = Deque(),
  waiting_readings: ProofOnly<List<Reading>> = proof_only([]),
  settled_readings: ProofOnly<List<Reading>> = proof_only([]),  // those that need no split
}
  claim @waiting.size == @waiting_readings.size,
    every i in 0..@waiting.size { @waiting[i] == @waiting_readings[i].square }

spec fn Frontier.all(self) -> [Reading] { @settled_readings + @waiting_readings }

// Detail is added wherever it's needed, and nowhere else.
spec fn Frontier.is_sorted_out(self, plan: Plan, limit: Level) -> Bool {
  @waiting_readings.all(reading => plan.needs_detail(reading, limit))
    and @settled_readings.all(reading => not plan.needs_detail(reading, limit))
}

fn Frontier.add(edit self, readings: [Reading], plan: Plan, limit: Level) {
  claim is_permutation(@all(), (old self).all() + readings)
  claim if (old self).is_sorted_out(plan, limit) { @is_sorted_out(plan, limit) }
  claim @waiting_readings.size <= old @waiting_readings.size + readings.size

  for at, reading in readings {
    invariant is_permutation(@all(), (old self).all() + readings[..at])

    if plan.needs_detail(reading, limit) {
      @waiting.push_back(reading.square)
      @waiting_readings = proof_only(@waiting_readings + [reading])
    } else {
      @settled_readings = proof_only(@settled_readings + [reading])
    }
  }
}

fn Frontier.remove_first(edit self) {
  require @waiting.size > 0

  @waiting.pop_front()
  @waiting_readings = proof_only(@waiting_readings[1..])
}

pub type NoiseMap {
  pub readonly layout: Site,
  pub readonly plan: Plan,
  pub readonly square_count: Int,
  current: Frontier,
  pub readonly shown: ProofOnly<List<Reading>>,  // a client's copy of the current squares
}
  claim is_map_of(@shown, @layout, @plan)
  claim is_permutation(@shown, @current.all()), @square_count == @shown.size
  claim @current.is_sorted_out(@plan, @layout.limit)

// Returns a new map, and its coarse squares.
pub fn start(layout: Site, plan: Plan) -> (NoiseMap, List<Reading>) {
  claim result.0.layout == layout, result.0.plan == plan, result.0.shown == result.1
  claim result.0.waiting_count() <= plan.columns * plan.rows

  grid = plan.coarse_squares()
  coarse = grid.map(square => read_square(layout, square, plan.listener_height()))
  var current = Frontier {}
  current.add(coarse, plan, layout.limit)
  proof readings_cover_as_their_squares(coarse, grid)
  (NoiseMap { layout, plan, square_count: coarse.size, current, shown: proof_only(coarse) }, coarse)
}

// The next squares to split. It has its own copy of the site, so that it can be worked out while
// the connection goes on with other calls.
pub data Batch { layout: Site, height: Height, squares: List<Square> }

pub spec fn Batch.is_for(self, map: NoiseMap) -> Bool {
  @layout == map.layout and @height == map.plan.listener_height()
}

// Returns at most `count` squares. Pass their splits to `apply` in order.
pub fn NoiseMap.next_batch(self, count: Size) -> Batch {
  claim result.is_for(self)

  squares = List.filled_by(min(count, @splits_ready()), i => @current.waiting[i])
  Batch { layout: @layout, height: @plan.listener_height(), squares }
}

// This is the slow part of a map.
pub fn Batch.splits(self) -> List<Split> {
  claim every split in result { split.is_true_of(@layout, @height) }

  @squares.map(square => Split {
    square,
    into: square.quarters().map(quarter => read_square(@layout, quarter, @height)),
  })
}

// Returns a number of splits that takes about 10 ms, so that a crowded site streams smoothly too.
pub fn NoiseMap.batch_size(self) -> Size {
  work_per_square = (@layout.sources.size + 1) * (@layout.barriers.size + 10)
  (100_000 / work_per_square).clamp(1, 100)
}

// These are the only squares that the server keeps.
pub fn NoiseMap.waiting_count(self) -> Size { @current.waiting.size }

fn NoiseMap.splits_ready(self) -> Int {
  min(@current.waiting.size, (@plan.max_squares - @square_count) / 3)
}

pub fn NoiseMap.apply(edit self, split: Split) {
  require @current.waiting.size > 0, @current.waiting[0] == split.square
  proved require split.is_true_of(@layout, @plan.listener_height())
  claim @layout == old @layout, @plan == old @plan, @shown == split.applied_to(old @shown)
  claim @waiting_count() <= (old self).waiting_count() + 3

  spec before = @shown
  spec parent = @current.waiting_readings[0]
  proof splitting_keeps_the_map(before, parent, split, @layout, @plan)
  @current.remove_first()
  @current.add(split.into, @plan, @layout.limit)
  @square_count += 3
  @shown = proof_only(split.applied_to(before))
}

pub type Ending = complete | max_squares | stopped | memory

// Returns none while there's more to split.
pub fn NoiseMap.ending(self) -> Ending? {
  claim result != some(:stopped), result != some(:memory)
  claim (result is some(:complete))
    == every reading in @shown { not @plan.needs_detail(reading, @layout.limit) }
  claim if result is some(:complete) { hides_nothing_near(@shown, @layout, @plan) }
  claim if result is some(:max_squares) { @shown.size + 3 > @plan.max_squares }

  if @current.waiting.is_empty() {
    :complete
  } else if @splits_ready() == 0 {
    :max_squares
  } else {
    none
  }
}

// The rest are lemmas for the claim that the squares cover the map exactly once.

proof fn readings_cover_as_their_squares(readings: [Reading], grid: [Square]) {
  require readings.size == grid.size, every i in 0..grid.size { readings[i].square == grid[i] }
  claim every x: Int {
    every y: Int {
      times_covered(readings, x, y) == grid.count(square => square.covers(x, y))
    }
  }

  if grid.size > 0 {
    readings_cover_as_their_squares(readings[..grid.size - 1], grid[..grid.size - 1])
  }
}

proof fn splitting_keeps_the_map(
  shown: [Reading],
  parent: Reading,
  split: Split,
  layout: Site,
  plan: Plan,
) {
  require is_map_of(shown, layout, plan), split.is_true_of(layout, plan.listener_height())
  require shown.has(parent), parent.square == split.square
  claim is_permutation(split.applied_to(shown) + [parent], shown + split.into)
  claim is_map_of(split.applied_to(shown), layout, plan), split.into.size == 4

  // No other reading has the parent's square, since its corner is only covered once.
  at = shown.find_where(reading => reading.square == split.square) else 0
  prove times_covered(shown.without(at), split.square.x, split.square.y) == 0
  prove shown[at] == parent
  after = split.applied_to(shown)
  prove after == shown.without(at) + split.into
  readings_cover_as_their_squares(split.into, split.square.quarters())
}
