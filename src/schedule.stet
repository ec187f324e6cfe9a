// Looks for shorter working hours that bring every home within the limit.
import ./energy
import ./predict { Assessment, all_meet, are_for, assess_all, level_at }
import ./site { Home, Period, Site, Source, WorkingHours }
import ./units { Hours }

// Hours that are cut become a multiple of this, or else the source's minimum.
fn step_for(period: Period) -> Hours {
  if period <= 1 { 0.01 } else if period < 8 { 0.05 } else { 0.25 }
}

pub type Outcome =
  | found(layout: Site, homes: List<Assessment>)  // the site with its new hours
  | impossible(homes: List<Assessment>)           // with every source at its minimum

// Whether `changed` is the same site, but for hours between each source's minimum and its own.
pub spec fn is_schedule_for(changed: Site, layout: Site) -> Bool {
  changed.limit == layout.limit
    and changed.period == layout.period
    and changed.barriers == layout.barriers
    and changed.losses == layout.losses
    and changed.sources.size == layout.sources.size
    and every i, source in layout.sources {
      new = changed.sources[i]
      new.name == source.name
        and new.at == source.at
        and new.height == source.height
        and new.screen == source.screen
        and new.power == source.power
        and source.min_hours <= new.hours <= source.hours
    }
}

// Whether any hours that the sources may have would leave a home over the limit.
pub spec fn has_no_schedule(layout: Site, homes: [Home]) -> Bool {
  opaque

  every other: Site {
    if is_schedule_for(other, layout) {
      any home in homes { level_at(other, home.position()) > layout.limit }
    }
  }
}

pub spec fn is_at_minimums(changed: Site, layout: Site) -> Bool {
  is_schedule_for(changed, layout)
    and every i, source in layout.sources { changed.sources[i].hours == source.min_hours }
}

pub fn find(layout: Site, homes: [Home]) -> Outcome {
  claim if result is :found(changed, assessments) {
    is_schedule_for(changed, layout)
      and are_for(assessments, changed, homes)
      and every home in homes { level_at(changed, home.position()) <= layout.limit }
  }

  claim if result is :impossible(assessments) {
    has_no_schedule(layout, homes) and any least: Site {
      is_at_minimums(least, layout) and are_for(assessments, least, homes)
    }
  }

  quietest = at_minimums(layout)
  at_least = assess_all(quietest, homes)
  if not all_meet(at_least) {
    proof no_schedule_is_missed(layout, homes, quietest)
    return :impossible(at_least)
  }

  // The search keeps running totals of its own, so its answer is checked as a home call would be.
  changed = with_hours(layout, search(layout, homes))
  assessments = assess_all(changed, homes)
  if not all_meet(assessments) { panic("the search left a home over the limit") }
  :found(changed, assessments)
}

// If the minimums leave a home over the limit, so does any other schedule.
proof fn no_schedule_is_missed(layout: Site, homes: [Home], quietest: Site) {
  require is_at_minimums(quietest, layout)
  require any home in homes { level_at(quietest, home.position()) > layout.limit }
  claim has_no_schedule(layout, homes)

  prove every other: Site {
    every home in homes {
      if is_schedule_for(other, layout) {
        level_at(quietest, home.position()) <= level_at(other, home.position())
      }
    }
  } by {
    predict.shorter_hours_never_raise_a_level(quietest, other, home.position())
  }
}

fn at_minimums(layout: Site) -> Site {
  with_hours(layout, layout.sources.map(source => source.min_hours))
}

fn with_hours(layout: Site, hours: [WorkingHours]) -> Site {
  require hours.size == layout.sources.size
  require every i, source in layout.sources { source.min_hours <= hours[i] <= source.hours }
  claim is_schedule_for(result, layout)
  claim every i in 0..hours.size { result.sources[i].hours == hours[i] }

  Site {
    ..layout,
    sources: List.filled_by(hours.size, i => Source { ..layout.sources[i], hours: hours[i] }),
  }
}

// What one home hears.
type Listener {
  energies: List<energy.Index>,  // from each source, while it runs
  dose: i128,                    // from all of them, with the hours that are being tried
}

type Trial { hours: List<WorkingHours>, listeners: List<Listener>, allowed_dose: i128 }

fn Trial.new(layout: Site, homes: [Home]) -> Trial {
  listeners = homes.map(home => Listener {
    energies: predict.running_energies(layout, home.position()),
    dose: predict.total_dose(layout, home.position()),
  })

  allowed_dose = energy.dose(energy.at_level(layout.limit), layout.period)
  Trial { hours: layout.sources.map(source => source.hours), listeners, allowed_dose }
}

fn Trial.set_hours(edit self, source: Size, hours: WorkingHours) {
  change = (hours - @hours[source]).units
  for edit listener in @listeners {
    listener.dose += energy.at_index(listener.energies[source]) * change
  }

  @hours[source] = hours
}

// Returns the home that's furthest over the limit, if any is.
fn Trial.worst_home(self) -> Size? {
  worst = try @listeners.find_max_by(listener => listener.dose)
  if @listeners[worst].dose > @allowed_dose { worst } else { none }
}

// Returns the home's loudest contributor, of those that can still be cut.
fn Trial.loudest_to_cut(self, home: Size, sources: [Source]) -> Size? {
  var loudest: Size? = none, greatest: i128 = 0
  for i, source in sources {
    dose = energy.dose(energy.at_index(@listeners[home].energies[i]), @hours[i])
    if @hours[i] > source.min_hours and dose > greatest {
      loudest = i
      greatest = dose
    }
  }

  loudest
}

// Every home has to meet the limit when the sources are at their minimums.
fn search(layout: Site, homes: [Home]) -> List<WorkingHours> {
  step = step_for(layout.period)
  var trial = Trial.new(layout, homes)
  while trial.worst_home() is some(home) {
    i = trial.loudest_to_cut(home, layout.sources) else panic("the minimums meet the limit")
    shorter = step * (trial.hours[i].units.ceil_div(step.units) - 1)
    trial.set_hours(i, max(shorter, layout.sources[i].min_hours))
  }

  // A later cut can make an earlier one needless, so give back what there's room for.
  for i, source in layout.sources {
    while trial.hours[i] < source.hours {
      kept = trial.hours[i]
      trial.set_hours(i, min(step * (kept.units / step.units + 1), source.hours))
      if trial.worst_home() is not none {
        trial.set_hours(i, kept)
        break
      }
    }
  }

  trial.hours
}
