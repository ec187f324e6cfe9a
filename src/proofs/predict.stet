// Why every site has a level, and how that changes with its sources, walls, screens, datum and
// hours.
part of predict

pub proof fn more_loss_gives_less_dose(source: Source, clear: Route, lossy: Route) {
  require clear.distance_loss <= lossy.distance_loss, clear.barrier_loss <= lossy.barrier_loss
  claim lossy.dose_from(source) <= clear.dose_from(source)
}

// If each source gives no more than its counterpart, nor do they all together.
proof fn doses_add_up(
  site_losses: Losses,
  walls: [Barrier],
  quieter: [Source],
  louder: [Source],
  listener: Position,
) {
  require quieter.size == louder.size, walls.size <= site.max_barriers
  require every i, source in louder {
    dose_at(site_losses, walls, quieter[i], listener)
      <= dose_at(site_losses, walls, source, listener)
  }

  claim quieter.sum(source => dose_at(site_losses, walls, source, listener))
    <= louder.sum(source => dose_at(site_losses, walls, source, listener))

  if louder.size > 0 {
    last = louder.size - 1
    doses_add_up(site_losses, walls, quieter[..last], louder[..last], listener)
  }
}

pub proof fn total_is_on_scale(layout: Site, listener: Position) {
  claim energy.is_on_scale(total_dose(layout, listener), layout.period)

  most = energy.dose(energy.at_level(site.max_level), layout.period)
  prove every source in layout.sources {
    dose_at(layout.losses, layout.barriers, source, listener) <= most
  } by {
    way = route(layout.losses, layout.barriers, source, listener)
    energy.louder_is_more_energy(
      source.power - way.distance_loss - way.barrier_loss,
      site.max_level,
    )
  }

  doses = layout.sources.map(source => dose_at(layout.losses, layout.barriers, source, listener))
  sum_bounds(doses, dose => dose, 0, most)

  // This is where the limits on sources and their power meet the top of the scale.
  energy.loudest_site_fits(total_dose(layout, listener), layout.period)
}

// This is proved for a source that's added anywhere in the list.
pub proof fn adding_a_source_never_lowers_a_level(
  before: Site,
  after: Site,
  added: Size,
  listener: Position,
) {
  require added < after.sources.size, before.sources == after.sources.without(added)
  require before.period == after.period, before.losses == after.losses
  require before.barriers == after.barriers
  claim level_at(before, listener) <= level_at(after, listener)

  // The new total is the old one plus the added source's dose.
  sum_without(
    after.sources,
    added,
    source => dose_at(after.losses, after.barriers, source, listener),
  )
  energy.more_dose_is_never_quieter(
    total_dose(before, listener),
    total_dose(after, listener),
    after.period,
  )
}

pub proof fn more_wall_never_raises_a_level(before: Site, after: Site, listener: Position) {
  require barriers.cover_all(after.barriers, before.barriers)
  require before.period == after.period, before.losses == after.losses
  require before.sources == after.sources
  claim level_at(after, listener) <= level_at(before, listener)

  prove every source in after.sources {
    dose_at(after.losses, after.barriers, source, listener)
      <= dose_at(before.losses, before.barriers, source, listener)
  } by {
    more_wall_gives_less_dose(before, after, source, listener)
  }

  energy.more_dose_is_never_quieter(
    total_dose(after, listener),
    total_dose(before, listener),
    after.period,
  )
}

proof fn more_wall_gives_less_dose(before: Site, after: Site, source: Source, listener: Position) {
  require barriers.cover_all(after.barriers, before.barriers), before.losses == after.losses
  claim dose_at(after.losses, after.barriers, source, listener)
    <= dose_at(before.losses, before.barriers, source, listener)

  (less, more) = (source.walls(before.barriers).all(), source.walls(after.barriers).all())
  more_wall_loses_no_less(after.losses, less, more, source.position(), listener)
  more_loss_gives_less_dose(
    source,
    route(before.losses, before.barriers, source, listener),
    route(after.losses, after.barriers, source, listener),
  )
}

proof fn more_wall_loses_no_less(
  site_losses: Losses,
  less: [Barrier],
  more: [Barrier],
  from: Position,
  to: Position,
) {
  require barriers.cover_all(more, less), barriers.fit_in_a_list(less), barriers.fit_in_a_list(more)
  claim route_past(site_losses, less, from, to).barrier_loss
    <= route_past(site_losses, more, from, to).barrier_loss

  paths.more_wall_screens_no_less(less, more, from, to)
  losses.longer_path_never_loses_less(
    site_losses,
    longest_detour(less, from, to)?.difference,
    longest_detour(more, from, to)?.difference,
  )
  losses.taller_never_loses_less(
    site_losses,
    screening_height(less, from.at, to.at),
    screening_height(more, from.at, to.at),
  )
}

// This is proved for any number of the machines at once.
pub proof fn more_screen_never_raises_a_level(before: Site, after: Site, listener: Position) {
  require after.sources.size == before.sources.size
  require every i, source in before.sources { after.sources[i].is_no_less_screened(source) }
  require before.period == after.period, before.losses == after.losses
  require before.barriers == after.barriers
  claim level_at(after, listener) <= level_at(before, listener)

  prove every i, source in before.sources {
    dose_at(after.losses, after.barriers, after.sources[i], listener)
      <= dose_at(after.losses, after.barriers, source, listener)
  } by {
    more_screen_gives_less_dose(after, source, after.sources[i], listener)
  }

  doses_add_up(after.losses, after.barriers, after.sources, before.sources, listener)
  energy.more_dose_is_never_quieter(
    total_dose(after, listener),
    total_dose(before, listener),
    after.period,
  )
}

proof fn more_screen_gives_less_dose(
  layout: Site,
  before: Source,
  after: Source,
  listener: Position,
) {
  require after.is_no_less_screened(before)
  claim dose_at(layout.losses, layout.barriers, after, listener)
    <= dose_at(layout.losses, layout.barriers, before, listener)

  (less, more) = (before.walls(layout.barriers).all(), after.walls(layout.barriers).all())
  more_wall_loses_no_less(layout.losses, less, more, before.position(), listener)
  more_loss_gives_less_dose(
    before,
    route(layout.losses, layout.barriers, before, listener),
    route(layout.losses, layout.barriers, after, listener),
  )
}

// Nothing has a height of its own that's left behind when the sources, the listed barriers and the
// listener all go up or down together.
pub proof fn datum_changes_no_level(
  before: Site,
  after: Site,
  lift: Meters,
  listener: Position,
  lifted: Position,
) {
  require before.losses.is_by_path(), before.losses == after.losses, before.period == after.period
  require after.sources.size == before.sources.size
  require every i, source in before.sources { after.sources[i].is_lifted(source, lift) }
  require barriers.are_lifted(after.barriers, before.barriers, lift)
  require lifted.is_lifted(listener, lift)
  claim level_at(after, lifted) == level_at(before, listener)

  prove every i, source in before.sources {
    dose_at(after.losses, after.barriers, after.sources[i], lifted)
      == dose_at(before.losses, before.barriers, source, listener)
  } by {
    datum_changes_no_dose(before, after, lift, source, after.sources[i], listener, lifted)
  }

  prove after.sources.map(source => dose_at(after.losses, after.barriers, source, lifted))
    == before.sources.map(source => dose_at(before.losses, before.barriers, source, listener))
}

proof fn datum_changes_no_dose(
  before: Site,
  after: Site,
  lift: Meters,
  source: Source,
  moved: Source,
  listener: Position,
  lifted: Position,
) {
  require before.losses.is_by_path(), before.losses == after.losses
  require before.sources.has(source), moved.is_lifted(source, lift)
  require barriers.are_lifted(after.barriers, before.barriers, lift)
  require lifted.is_lifted(listener, lift)
  claim dose_at(after.losses, after.barriers, moved, lifted)
    == dose_at(before.losses, before.barriers, source, listener)

  paths.datum_changes_no_detour(
    source.walls(before.barriers).all(),
    moved.walls(after.barriers).all(),
    lift,
    (source.position(), listener),
    (moved.position(), lifted),
  )
}

// Whether these are the same machines, each running no longer in `shorter` than in `longer`.
pub spec fn run_no_longer(shorter: [Source], longer: [Source]) -> Bool {
  shorter.size == longer.size and every i in 0..longer.size {
    shorter[i].position() == longer[i].position()
      and shorter[i].screen == longer[i].screen
      and shorter[i].power == longer[i].power
      and shorter[i].hours <= longer[i].hours
  }
}

pub proof fn shorter_hours_never_raise_a_level(shorter: Site, longer: Site, listener: Position) {
  require run_no_longer(shorter.sources, longer.sources)
  require shorter.period == longer.period, shorter.losses == longer.losses
  require shorter.barriers == longer.barriers
  claim level_at(shorter, listener) <= level_at(longer, listener)

  prove every i, source in longer.sources {
    dose_at(longer.losses, longer.barriers, shorter.sources[i], listener)
      <= dose_at(longer.losses, longer.barriers, source, listener)
  }

  doses_add_up(longer.losses, longer.barriers, shorter.sources, longer.sources, listener)
  energy.more_dose_is_never_quieter(
    total_dose(shorter, listener),
    total_dose(longer, listener),
    longer.period,
  )
}
