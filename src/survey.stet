// Works out the range of levels in a square. A sample from its center could miss a machine in its
// corner or a gap between two walls, so the range covers every point, including the edges.
import ./barriers
import ./energy
import ./predict
import ./site { Level, Site, Source }
import ./squares { Square }
import ./units { Decibels, Length, Meters }

pub data Reading {
  square: Square,
  level: Decibels,  // at the center
  low: Decibels,    // Nowhere in the square is quieter than this,
  high: Decibels,   // or louder than this.
}

pub fn read_square(layout: Site, square: Square) -> Reading {
  claim result.square == square, result.level == predict.level_at(layout, square.center())

  corners = square.corners()
  var least: i128 = 0, most: i128 = 0
  for source in layout.sources {
    farthest = source.at.distance_to(square.farthest_from(source.at))
    tallest = barriers.greatest_screening(layout.barriers, source.at, corners)
    least += dose_behind(layout, source, farthest, tallest)

    nearest = source.at.distance_to(square.nearest_to(source.at))
    lowest = barriers.least_screening(layout.barriers, source.at, corners)
    most += dose_behind(layout, source, nearest, lowest)
  }

  Reading {
    square,
    level: predict.level_at(layout, square.center()),
    low: energy.average_level(least, layout.period),
    high: energy.average_level(most, layout.period),
  }
}

fn dose_behind(layout: Site, source: Source, distance: Meters, height: Length) -> energy.Dose {
  predict.Route.new(layout.losses, distance, height).dose_from(source)
}

// Returns whether the square may have a level that's within the margin of the limit.
pub fn Reading.is_near(self, limit: Level, margin: Level) -> Bool {
  @low <= limit + margin and @high >= limit - margin
}
