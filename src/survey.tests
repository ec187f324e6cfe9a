import ./barriers { Barrier }
import ./samples { Sketch, Spot, at, site_of, with_screen_listed }
import ./screens { Screen }
import ./units { Meters, Offset }

const crusher: Source = Source { name: "crusher", at: at(0, 0), power: 110, hours: 10 }

fn levels(layout: Site, square: Square, height: Height = 0) -> [Decibels; 3] {
  reading = read_square(layout, square, height)
  [reading.low, reading.level, reading.high]
}

test "a machine in a corner is seen, though the center is quiet" {
  reading = read_square(site_of([crusher]), Square { x: -1, y: -1, side: 2000 }, 0)
  expect (reading.level, reading.high) == (42, 110)
  expect reading.is_near(55, 0)
}

test "a square that's all in a shadow, or all outside it, has a narrow range" {
  layout = site_of([crusher], [Barrier { from: at(-50, 50), to: at(50, 50), height: 4 }])
  expect levels(layout, Square { x: -5, y: 100, side: 10 }) == [51.78, 51.89, 52]
  expect levels(layout, Square { x: -5, y: -110, side: 10 }) == [61.78, 61.89, 62]
  expect levels(layout, Square { x: 100, y: -5, side: 10 }) == [61.78, 61.89, 62]
}

test "a screen and a wall that meet hide a square together" {
  screen = Screen { from: Offset { x: -50, y: 50 }, to: Offset { x: 0, y: 50 }, top: :height(4) }

  wall = Barrier { from: at(0, 50), to: at(50, 50), height: 4 }
  layout = site_of([Source { ..crusher, screen }], [wall])
  expect levels(layout, Square { x: -5, y: 100, side: 10 }) == [51.78, 51.89, 52]
}

test "near means within the margin, on either side of the limit" {
  reading = Reading { square: Square { x: 0, y: 0, side: 1 }, level: 51, low: 50, high: 52 }
  expect reading.is_near(49, 1) and reading.is_near(51, 0) and reading.is_near(53, 1)
  expect not reading.is_near(48.99, 1) and not reading.is_near(53.01, 1)
}

type SideInFives = Int where 1 <= it <= 40  // a square's side, in units of 5 m

test "every point of a square is within its range" (
  sketch: Sketch,
  corner: Spot,
  fives: SideInFives,
) {
  layout = sketch.site()
  square = Square { x: corner.east * 20, y: corner.north * 20, side: fives * 5 }
  reading = read_square(layout, square, sketch.height)
  for i in 0..=10 {
    for j in 0..=10 {
      step = Meters(square.side).div(10, :down)
      point = at(Meters(square.x) + step * i, Meters(square.y) + step * j)
      expect reading.low <= predict.level_at(layout, sketch.listener(point)) <= reading.high
    }
  }
}

// A range that's too wide is still true, but it spends a map's squares far from the limit.
test "in the open, a machine's range is just that of the square's points" (
  sketch: Sketch,
  corner: Spot,
  fives: SideInFives,
) {
  whole = sketch.site()
  square = Square { x: corner.east * 20, y: corner.north * 20, side: fives * 5 }
  for source in whole.sources {
    layout = Site { ..whole, sources: [Source { ..source, screen: none }], barriers: [] }
    points = [square.nearest_to(source.at)] + square.corners().map(point => point)
    heard = points.map(point => predict.level_at(layout, sketch.listener(point)))
    reading = read_square(layout, square, sketch.height)
    expect heard.min() == reading.low and heard.max() == reading.high
  }
}

test "a screen gives a square the range that a barrier would" (
  sketch: Sketch,
  corner: Spot,
  fives: SideInFives,
) {
  layout = sketch.site()
  square = Square { x: corner.east * 20, y: corner.north * 20, side: fives * 5 }
  for source in layout.sources {
    expect levels(Site { ..layout, sources: [source] }, square, sketch.height)
      == levels(with_screen_listed(layout, source), square, sketch.height)
  }
}

test "adding a source never lowers a square's level or its range" (sketch: Sketch, corner: Spot) {
  layout = sketch.site()
  square = Square { x: corner.east * 20, y: corner.north * 20, side: 50 }
  after = levels(layout, square, sketch.height)
  for added in 0..layout.sources.size {
    var others = layout.sources
    others.remove(added)
    before = levels(Site { ..layout, sources: others }, square, sketch.height)
    for i in 0..3 { expect before[i] <= after[i] }
  }
}
