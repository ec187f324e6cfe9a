// Works out the range of levels in a square. A sample from its center could miss a machine in its
// corner or a gap between two walls, so the range covers every point, including the edges.
import ./barriers
import ./energy
import ./losses
import ./predict
import ./site { Level, Site, Source }
import ./squares { Square }
import ./units { Decibels, Height, Length, Meters, Point, Position }

pub data Reading {
  square: Square,
  level: Decibels,  // at the center
  low: Decibels,    // Nowhere in the square is quieter than this,
  high: Decibels,   // or louder than this.
}

// Whether its numbers are the site's for listeners at this height, as described above.
pub spec fn Reading.is_true_of(self, layout: Site, height: Height) -> Bool {
  opaque

  @level == predict.level_at(layout, Position { at: @square.center(), height })
    and every point: Point {
      if @square.holds(point) {
        @low <= predict.level_at(layout, Position { at: point, height }) <= @high
      }
    }
}

pub fn read_square(layout: Site, square: Square, height: Height) -> Reading {
  claim result.square == square, result.is_true_of(layout, height)

  corners = square.corners()
  var least: i128 = 0, most: i128 = 0
  for i, source in layout.sources {
    invariant every point: Point {
      if square.holds(point) {
        least
          <= layout.sources[..i].sum(
            each => predict.dose_at(layout.losses, layout.barriers, each, Position {
              at: point,
              height,
            })
          )
          <= most
      }
    }

    farthest = source.at.distance_to(square.farthest_from(source.at))
    tallest = barriers.greatest_screening(layout.barriers, source.at, corners)
    least += dose_behind(layout, source, farthest, tallest)

    nearest = source.at.distance_to(square.nearest_to(source.at))
    lowest = barriers.least_screening(layout.barriers, source.at, corners)
    most += dose_behind(layout, source, nearest, lowest)

    prove every point: Point {
      if square.holds(point) {
        dose_behind(layout, source, farthest, tallest)
          <= predict.dose_at(layout.losses, layout.barriers, source, Position { at: point, height })
          <= dose_behind(layout, source, nearest, lowest)
      }
    } by {
      distance = source.at.distance_to(point)
      wall = barriers.screening_height(layout.barriers, source.at, point)
      prove barriers.is_within(point, corners)
      squares.distance_is_in_range(square, source.at, point)
      farther_and_taller_is_quieter(layout, source, nearest, lowest, distance, wall)
      farther_and_taller_is_quieter(layout, source, distance, wall, farthest, tallest)
    }
  }

  Reading {
    square,
    level: predict.level_at(layout, Position { at: square.center(), height }),
    low: energy.average_level(least, layout.period),
    high: energy.average_level(most, layout.period),
  }
}

fn dose_behind(layout: Site, source: Source, distance: Meters, height: Length) -> energy.Dose {
  predict.Route.new(layout.losses, distance, height).dose_from(source)
}

proof fn farther_and_taller_is_quieter(
  layout: Site,
  source: Source,
  near: Meters,
  low: Length,
  far: Meters,
  tall: Length,
) {
  require 0 <= near <= far, low <= tall
  claim dose_behind(layout, source, far, tall) <= dose_behind(layout, source, near, low)

  losses.longer_never_loses_less(layout.losses.distance, near, far)
  losses.longer_never_loses_less(layout.losses.barrier, low, tall)
  predict.more_loss_gives_less_dose(
    source,
    predict.Route.new(layout.losses, near, low),
    predict.Route.new(layout.losses, far, tall),
  )
}

// Returns whether the square may have a level that's within the margin of the limit.
pub fn Reading.is_near(self, limit: Level, margin: Level) -> Bool {
  claim if @low <= @high {
    result == any level: Decibels {
      @low <= level <= @high and limit - margin <= level <= limit + margin
    }
  }

  @low <= limit + margin and @high >= limit - margin
}
