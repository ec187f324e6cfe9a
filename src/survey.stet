// Works out the range of levels in a square. A sample from its center could miss a machine in its
// corner or a gap between two walls, so the range covers every point, including the edges.
import ./barriers { Barrier }
import ./energy
import ./losses { Loss, Losses }
import ./paths
import ./predict { Route }
import ./site { Level, Site, Source }
import ./squares { Square }
import ./units { Decibels, Height, Point, Position, to_fine }

pub data Reading {
  square: Square,
  level: Decibels,  // at the center
  low: Decibels,    // Nowhere in the square is quieter than this,
  high: Decibels,   // or louder than this.
}

// Whether its numbers are the site's for listeners at this height, as described above.
pub spec fn Reading.is_true_of(self, layout: Site, height: Height) -> Bool {
  opaque

  @level == predict.level_at(layout, Position { at: @square.center(), height })
    and every point: Point {
      if @square.holds(point) {
        @low <= predict.level_at(layout, Position { at: point, height }) <= @high
      }
    }
}

pub fn read_square(layout: Site, square: Square, height: Height) -> Reading {
  claim result.square == square, result.is_true_of(layout, height)

  var least: i128 = 0, most: i128 = 0
  for i, source in layout.sources {
    invariant every point: Point {
      if square.holds(point) {
        least
          <= layout.sources[..i].sum(
            each => predict.dose_at(layout.losses, layout.barriers, each, Position {
              at: point,
              height,
            })
          )
          <= most
      }
    }

    (clearest, faintest) = route_range(layout, source, square, height)
    (quietest, loudest) = (faintest.dose_from(source), clearest.dose_from(source))
    least += quietest
    most += loudest

    prove every point: Point {
      if square.holds(point) {
        quietest
          <= predict.dose_at(layout.losses, layout.barriers, source, Position { at: point, height })
          <= loudest
      }
    } by {
      dose_is_in_range(layout, source, square, Position { at: point, height })
    }
  }

  Reading {
    square,
    level: predict.level_at(layout, Position { at: square.center(), height }),
    low: energy.average_level(least, layout.period),
    high: energy.average_level(most, layout.period),
  }
}

// Returns a route that loses no more than the one to any point of the square, and then a route that
// loses no less.
fn route_range(layout: Site, source: Source, square: Square, height: Height) -> (Route, Route) {
  nearest = source.at.distance_to(square.nearest_to(source.at))
  farthest = source.at.distance_to(square.farthest_from(source.at))
  walls = source.walls(layout.barriers)
  (least, greatest) =
    barrier_loss_range(layout.losses, walls.all(), source.position(), square, height)
  (Route.new(layout.losses, nearest, least), Route.new(layout.losses, farthest, greatest))
}

fn barrier_loss_range(
  site_losses: Losses,
  walls: [Barrier],
  source: Position,
  square: Square,
  height: Height,
) -> (Loss, Loss) {
  if site_losses.is_by_path() {
    least = paths.least_difference(walls, source, square, height)
    greatest = paths.greatest_difference(walls, source, square, height)
    (site_losses.from_path_rows(least), site_losses.from_path_rows(greatest))
  } else {
    corners = square.corners()
    lowest = barriers.least_screening(walls, source.at, corners)
    tallest = barriers.greatest_screening(walls, source.at, corners)
    (site_losses.from_barrier_rows(lowest), site_losses.from_barrier_rows(tallest))
  }
}

proof fn barrier_loss_is_in_range(
  site_losses: Losses,
  walls: [Barrier],
  source: Position,
  square: Square,
  listener: Position,
) {
  require square.holds(listener.at)

  claim if barrier_loss_range(site_losses, walls, source, square, listener.height) returns range {
    range.0 <= predict.route_past(site_losses, walls, source, listener).barrier_loss <= range.1
  }

  if site_losses.is_by_path() {
    difference = paths.longest_detour(walls, source, listener)?.difference
    least = paths.least_difference(walls, source, square, listener.height)
    greatest = paths.greatest_difference(walls, source, square, listener.height)
    paths.difference_is_in_range(walls, source, square, listener)
    losses.longer_path_never_loses_less(site_losses, least, difference)
    losses.longer_path_never_loses_less(site_losses, difference, greatest)  // the other end
  } else {
    height = barriers.screening_height(walls, source.at, listener.at)
    lowest = barriers.least_screening(walls, source.at, square.corners())
    tallest = barriers.greatest_screening(walls, source.at, square.corners())
    losses.taller_never_loses_less(site_losses, lowest, height)
    losses.taller_never_loses_less(site_losses, height, tallest)
  }
}

proof fn dose_is_in_range(layout: Site, source: Source, square: Square, listener: Position) {
  require square.holds(listener.at)

  claim if route_range(layout, source, square, listener.height) returns range {
    range.1.dose_from(source)
      <= predict.dose_at(layout.losses, layout.barriers, source, listener)
      <= range.0.dose_from(source)
  }

  (clearest, faintest) = route_range(layout, source, square, listener.height)
  way = predict.route(layout.losses, layout.barriers, source, listener)
  curve = layout.losses.distance
  barrier_loss_is_in_range(
    layout.losses,
    source.walls(layout.barriers).all(),
    source.position(),
    square,
    listener,
  )
  squares.distance_is_in_range(square, source.at, listener.at)
  losses.longer_never_loses_less(curve, to_fine(clearest.distance), to_fine(way.distance))
  losses.longer_never_loses_less(curve, to_fine(way.distance), to_fine(faintest.distance))
  predict.more_loss_gives_less_dose(source, clearest, way)
  predict.more_loss_gives_less_dose(source, way, faintest)
}

// Returns whether the square may have a level that's within the margin of the limit.
pub fn Reading.is_near(self, limit: Level, margin: Level) -> Bool {
  claim if @low <= @high {
    result == any level: Decibels {
      @low <= level <= @high and limit - margin <= level <= limit + margin
    }
  }

  @low <= limit + margin and @high >= limit - margin
}
