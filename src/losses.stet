// The client's table of sound losses.
import json { Json }
import ./paths { PathDifference }
import ./units { Decibels, FineMeters, Length, to_fine }

pub type Loss = Decibels where 0 <= it <= 200

pub data Row is Json { m: Length, db: Loss }

// A loss that grows with a length, in straight lines between its rows.
pub type Curve = List<Row>
  where it.size <= 200, "can have at most 200 rows",
    is_rising(it), "needs rows in which m rises and db never falls"

pub data Losses is Json {
  distance: Curve,
  barrier: Curve = [],  // by the height of the wall in the way
  path: Curve = [],     // by the path difference over it
}
  where not distance.is_empty(), "needs at least one row for distance",
    barrier.is_empty() or path.is_empty(), "can't have rows in both barrier and path"

pub fn Losses.is_by_path(self) -> Bool { not @path.is_empty() }

pub fn Losses.has_rows_for_walls(self) -> Bool { not @barrier.is_empty() or @is_by_path() }

fn is_rising(rows: [Row]) -> Bool {
  every i in 1..rows.size { rows[i - 1].m < rows[i].m and rows[i - 1].db <= rows[i].db }
}

// A curve starts from no loss at 0 m, stays level after its last row, and is rounded down. None of
// those can credit a site with more loss than its table gives.
pub fn loss_at(curve: Curve, length: FineMeters) -> Loss {
  require length >= 0

  next = curve.partition_point(row => to_fine(row.m) <= length)
  before = if next == 0 { Row { m: 0, db: 0 } } else { curve[next - 1] }
  after = curve.get(next) else return before.db
  (start, end) = (to_fine(before.m), to_fine(after.m))
  rise = (after.db - before.db).units * (length - start).units / (end - start).units
  before.db + Decibels.units(rise)
}

// A height of 0 means that no wall is in the way.
pub fn Losses.from_barrier_rows(self, height: Length) -> Loss {
  if height == 0 { 0 } else { loss_at(@barrier, to_fine(height)) }
}

// None means that no wall screens.
pub fn Losses.from_path_rows(self, difference: PathDifference?) -> Loss {
  loss_at(@path, difference else return 0)
}

pub proof fn longer_never_loses_less(curve: Curve, shorter: FineMeters, longer: FineMeters) {
  require 0 <= shorter <= longer
  claim loss_at(curve, shorter) <= loss_at(curve, longer)

  rows_rise(curve)
}

pub proof fn taller_never_loses_less(site_losses: Losses, low: Length, tall: Length) {
  require low <= tall
  claim site_losses.from_barrier_rows(low) <= site_losses.from_barrier_rows(tall)

  longer_never_loses_less(site_losses.barrier, to_fine(low), to_fine(tall))
}

pub proof fn longer_path_never_loses_less(
  site_losses: Losses,
  less: PathDifference?,
  more: PathDifference?,
) {
  require paths.is_at_most(less, more)
  claim site_losses.from_path_rows(less) <= site_losses.from_path_rows(more)

  if less is some(short) and more is some(long) {
    longer_never_loses_less(site_losses.path, short, long)
  }
}

proof fn rows_rise(curve: Curve) {
  claim every j in 0..curve.size {
    every i in 0..j { curve[i].m < curve[j].m and curve[i].db <= curve[j].db }
  }
}
