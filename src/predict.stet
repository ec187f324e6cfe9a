// Predicts the level at one point.
part proofs/predict

import ./barriers { Barrier, screening_height }
import ./energy { Dose }
import ./losses { Loss, Losses, loss_at }
import ./paths { PathDifference, Detour, longest_detour }
import ./screens { position_in_list }
import ./site { Home, Level, Name, Site, Source }
import ./units { Decibels, Meters, Position, to_fine }

// What a sound loses on its way from a source to a point.
pub data Route {
  distance: Meters,
  distance_loss: Loss,
  barrier_loss: Loss,
  detour: Detour?,  // only where losses go by path difference
}

pub fn Route.new(
  site_losses: Losses,
  distance: Meters,
  barrier_loss: Loss,
  detour: Detour? = none,
) -> Route {
  require distance >= 0

  distance_loss = loss_at(site_losses.distance, to_fine(distance))
  Route { distance, distance_loss, barrier_loss, detour }
}

pub fn route(site_losses: Losses, listed: [Barrier], source: Source, to: Position) -> Route {
  route_past(site_losses, source.walls(listed).all(), source.position(), to)
}

pub fn route_past(site_losses: Losses, walls: [Barrier], from: Position, to: Position) -> Route {
  distance = from.at.distance_to(to.at)
  if site_losses.is_by_path() {
    detour = longest_detour(walls, from, to)
    Route.new(site_losses, distance, site_losses.from_path_rows(detour?.difference), detour)
  } else {
    Route.new(
      site_losses,
      distance,
      site_losses.from_barrier_rows(screening_height(walls, from.at, to.at)),
    )
  }
}

// Returns the level at the end of this route while the source is running.
fn Route.level_from(self, source: Source) -> Decibels {
  source.power - @distance_loss - @barrier_loss
}

pub fn Route.dose_from(self, source: Source) -> Dose {
  energy.dose(energy.at_level(@level_from(source)), source.hours)
}

pub fn dose_at(site_losses: Losses, walls: [Barrier], source: Source, listener: Position) -> Dose {
  route(site_losses, walls, source, listener).dose_from(source)
}

// Returns the energy that reaches the listener from each source while it's running.
pub fn running_energies(layout: Site, listener: Position) -> List<energy.Index> {
  layout.sources.map(source => {
    energy.index_of(route(layout.losses, layout.barriers, source, listener).level_from(source))
  })
}

pub fn total_dose(layout: Site, listener: Position) -> i128 {
  claim never panics
  claim result
    == layout.sources.sum(source => dose_at(layout.losses, layout.barriers, source, listener))

  var total: i128 = 0
  for i, source in layout.sources {
    invariant 0 <= total <= i * (1 << 116)  // A plain `sum` can't be proved not to overflow.

    total += dose_at(layout.losses, layout.barriers, source, listener)
  }

  total
}

// Returns the level of all the sources together, averaged over the site's period.
pub fn level_at(layout: Site, listener: Position) -> Decibels {
  claim never panics
  claim terminates

  proof total_is_on_scale(layout, listener)
  energy.average_level(total_dose(layout, listener), layout.period)
}

pub type Verdict = meets | exceeds

pub data Assessment { name: Name, level: Decibels, verdict: Verdict }

// Whether it has the level at the home's own position, and the verdict for that level.
pub spec fn Assessment.is_for(self, layout: Site, home: Home) -> Bool {
  @name == home.name
    and @level == level_at(layout, home.position())
    and (@verdict is :meets) == (@level <= layout.limit)
}

pub fn assess(layout: Site, home: Home) -> Assessment {
  claim result.is_for(layout, home)

  level = level_at(layout, home.position())
  Assessment {
    name: home.name,
    level,
    verdict: if level <= layout.limit { :meets } else { :exceeds },
  }
}

// Whether every home is assessed, in order.
pub spec fn are_for(assessments: [Assessment], layout: Site, homes: [Home]) -> Bool {
  assessments.size == homes.size and every i, home in homes { assessments[i].is_for(layout, home) }
}

pub fn assess_all(layout: Site, homes: [Home]) -> List<Assessment> {
  claim are_for(result, layout, homes)

  homes.map(home => assess(layout, home))
}

pub fn all_meet(assessments: [Assessment]) -> Bool {
  assessments.all(home => home.verdict is :meets)
}

pub data Contribution {
  source: Name,
  level: Decibels,  // what the listener would hear from this source alone
  distance: Meters,
  distance_loss: Loss,
  barrier_loss: Loss,

  // These are left out unless losses go by path difference, and then they're null if no wall
  // screens. The barrier is also null if it's the source's own screen that counts.
  path_difference: PathDifference??,
  barrier: Size??,
}

// Returns every source's contribution, loudest first.
pub fn contributions(layout: Site, listener: Position) -> List<Contribution> {
  is_by_path = layout.losses.is_by_path()
  parts = layout.sources.map(source => {
    way = route(layout.losses, layout.barriers, source, listener)
    listed = if way.detour is some(detour) {
      position_in_list(layout.barriers, detour.wall)
    } else {
      none
    }

    Contribution {
      source: source.name,
      level: energy.average_level(way.dose_from(source), layout.period),
      distance: way.distance,
      distance_loss: way.distance_loss,
      barrier_loss: way.barrier_loss,
      path_difference: if is_by_path { some(way.detour?.difference) } else { none },
      barrier: if is_by_path { some(listed) } else { none },
    }
  })

  parts.sorted_by(part => -part.level)
}
