// Finds the screening walls that stand between a source and a listener.
import json { Json }
import ./units { Length, Point }

// A straight wall. A bent one is several of these that share their ends.
pub data Barrier is Json { from: Point, to: Point, height: Length }
  where from != to, "needs two different ends", height > 0, "needs a height above 0"

// Seen from the eye, this is 1 if `b` is to the left of `a`, -1 if it's to the right, and 0 if the
// three are in line. It's exact.
fn turn(eye: Point, a: Point, b: Point) -> Int {
  ((a.x - eye.x).units * (b.y - eye.y).units - (a.y - eye.y).units * (b.x - eye.x).units).sign()
}

// Something that stands on the wall's own line is on neither side of it.
fn Barrier.separates(self, source: Point, listener: Point) -> Bool {
  turn(@from, @to, source) * turn(@from, @to, listener) < 0
}

// A wall includes its ends, so that no sound leaks through a joint.
fn Barrier.screens(self, source: Point, listener: Point) -> Bool {
  @separates(source, listener) and turn(source, listener, @from) * turn(source, listener, @to) <= 0
}

// Returns the height of the tallest wall in the way, or 0 if the view is clear.
pub fn screening_height(walls: [Barrier], source: Point, listener: Point) -> Length {
  var tallest: Length = 0
  for wall in walls {
    if wall.height > tallest and wall.screens(source, listener) { tallest = wall.height }
  }

  tallest
}
