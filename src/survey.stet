// Works out the range of levels in a square. A sample from its center could miss a machine in its
// corner or a gap between two walls, so the range covers every point, including the edges.
import ./barriers
import ./energy { Dose }
import ./losses { Loss }
import ./paths
import ./predict { Route }
import ./site { Level, Site, Source }
import ./squares { Square }
import ./units { Decibels, Height, Point, Position, to_fine }

pub data Reading {
  square: Square,
  level: Decibels,  // at the center
  low: Decibels,    // Nowhere in the square is quieter than this,
  high: Decibels,   // or louder than this.
}

// Whether its numbers are the site's for listeners at this height, as described above.
pub spec fn Reading.is_true_of(self, layout: Site, height: Height) -> Bool {
  opaque

  @level == predict.level_at(layout, Position { at: @square.center(), height })
    and every point: Point {
      if @square.holds(point) {
        @low <= predict.level_at(layout, Position { at: point, height }) <= @high
      }
    }
}

pub fn read_square(layout: Site, square: Square, height: Height) -> Reading {
  claim result.square == square, result.is_true_of(layout, height)

  var least: i128 = 0, most: i128 = 0
  for i, source in layout.sources {
    invariant every point: Point {
      if square.holds(point) {
        least
          <= layout.sources[..i].sum(
            each => predict.dose_at(layout.losses, layout.barriers, each, Position {
              at: point,
              height,
            })
          )
          <= most
      }
    }

    (quietest, loudest) = dose_range(layout, source, square, height)
    least += quietest
    most += loudest
  }

  Reading {
    square,
    level: predict.level_at(layout, Position { at: square.center(), height }),
    low: energy.average_level(least, layout.period),
    high: energy.average_level(most, layout.period),
  }
}

// Returns the least and the most that any point of the square could get from the source.
fn dose_range(layout: Site, source: Source, square: Square, height: Height) -> (Dose, Dose) {
  claim every point: Point {
    if square.holds(point) {
      result.0
        <= predict.dose_at(layout.losses, layout.barriers, source, Position { at: point, height })
        <= result.1
    }
  }

  (least_loss, greatest_loss) = barrier_loss_range(layout, source.position(), square, height)
  clearest =
    Route.new(layout.losses, source.at.distance_to(square.nearest_to(source.at)), least_loss)
  faintest =
    Route.new(layout.losses, source.at.distance_to(square.farthest_from(source.at)), greatest_loss)

  prove every point: Point {
    if square.holds(point) {
      faintest.dose_from(source)
        <= predict.dose_at(layout.losses, layout.barriers, source, Position { at: point, height })
        <= clearest.dose_from(source)
    }
  } by {
    way = predict.route(layout.losses, layout.barriers, source.position(), Position {
      at: point,
      height,
    })

    squares.distance_is_in_range(square, source.at, point)
    losses.longer_never_loses_less(
      layout.losses.distance,
      to_fine(clearest.distance),
      to_fine(way.distance),
    )
    losses.longer_never_loses_less(
      layout.losses.distance,
      to_fine(way.distance),
      to_fine(faintest.distance),
    )
    predict.more_loss_gives_less_dose(source, clearest, way)
    predict.more_loss_gives_less_dose(source, way, faintest)
  }

  (faintest.dose_from(source), clearest.dose_from(source))
}

fn barrier_loss_range(
  layout: Site,
  source: Position,
  square: Square,
  height: Height,
) -> (Loss, Loss) {
  claim every point: Point {
    if square.holds(point) {
      way = predict.route(layout.losses, layout.barriers, source, Position { at: point, height })
      result.0 <= way.barrier_loss <= result.1
    }
  }

  if layout.losses.is_by_path() {
    least = paths.least_difference(layout.barriers, source, square, height)
    greatest = paths.greatest_difference(layout.barriers, source, square, height)
    (layout.losses.over_wall(least), layout.losses.over_wall(greatest))
  } else {
    corners = square.corners()
    lowest = barriers.least_screening(layout.barriers, source.at, corners)
    tallest = barriers.greatest_screening(layout.barriers, source.at, corners)
    (layout.losses.behind_wall(lowest), layout.losses.behind_wall(tallest))
  }
}

// Returns whether the square may have a level that's within the margin of the limit.
pub fn Reading.is_near(self, limit: Level, margin: Level) -> Bool {
  claim if @low <= @high {
    result == any level: Decibels {
      @low <= level <= @high and limit - margin <= level <= limit + margin
    }
  }

  @low <= limit + margin and @high >= limit - margin
}
