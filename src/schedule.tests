import ./samples { Sketch, Spot, at, site_of }
import ./units { Decibels }

// Each is 100 m from the farm, where 48 dB has been lost.
const crusher: Source = Source { name: "crusher", at: at(0, 100), power: 106, hours: 10 }
const pump: Source = Source { name: "pump", at: at(0, -100), power: 90, hours: 9.9 }
const farm: Home = Home { name: "farm", at: at(0, 0) }

fn hours_for(sources: [Source], homes: [Home] = [farm]) -> List<Hours>? {
  hours_on(site_of(sources), homes)
}

fn hours_on(layout: Site, homes: [Home] = [farm]) -> List<Hours>? {
  :found(changed, _) = find(layout, homes) else return none
  changed.sources.map(source => Hours(source.hours))
}

expect hours_for([]) == []
expect hours_for([pump]) == [9.9]
expect hours_for([crusher], []) == [10]
expect hours_for([crusher]) == [5]  // It's 3 dB over, and half the time is 3.01 dB less.
expect hours_for([pump, crusher]) == [9.9, 4.75]
expect hours_for([Source { ..crusher, power: 160 }]) == [0]
expect hours_for([Source { ..crusher, min_hours: 5.01 }]) == [5.01]
expect hours_for([Source { ..crusher, min_hours: 5.02 }]) is none

test "a quieter machine is cut once the loudest is at its minimum" {
  expect hours_for([pump, Source { ..crusher, min_hours: 4.9 }]) == [4.25, 4.9]
}

test "machines that are equally loud share the cut" {
  expect hours_for([crusher, Source { ..crusher, name: "twin" }]) == [2.5, 2.5]
}

test "hours are cut to the site's own limit and period" {
  layout = Site { ..site_of([Source { ..crusher, power: 111, hours: 1 }]), limit: 60, period: 1 }
  expect hours_on(layout) == [0.5]
  expect hours_on(Site { ..layout, limit: 63 }) == [1]
  expect hours_on(Site { ..layout, limit: 50 }) == [0.05]
  expect hours_on(Site { ..layout, limit: 50, period: 16 }) == [0.75]
}

// Returns each source's hours, and the farm's level with them.
fn offer(period: Period, sources: [Source]) -> (List<Hours>, Decibels)? {
  layout = Site { ..site_of([]), period, sources }
  :found(changed, [home]) = find(layout, [farm]) else return none
  (changed.sources.map(source => Hours(source.hours)), home.level)
}

test "a period of up to an hour is cut in hundredths" {
  expect offer(0.25, [Source { ..crusher, power: 103.1, hours: 0.25 }]) == ([0.24], 54.93)
  expect offer(1, [Source { ..crusher, power: 110, hours: 1 }]) == ([0.19], 54.79)

  needed = Source { ..crusher, power: 110, hours: 1, min_hours: 0.2 }
  expect find(Site { ..site_of([needed]), period: 1 }, [farm])
    == :impossible([Assessment { name: "farm", level: 55.02, verdict: :exceeds }])
}

test "a period of over an hour is cut in twentieths, and in quarters from 8 hours" {
  expect offer(1.01, [Source { ..crusher, power: 108, hours: 1 }]) == ([0.3], 54.73)
  expect offer(7.99, [Source { ..crusher, power: 110, hours: 7.99 }]) == ([1.55], 54.88)
  expect offer(8, [Source { ..crusher, power: 110, hours: 8 }]) == ([1.5], 54.74)
}

test "a minimum needn't be a multiple of the step" {
  sources = [
    Source { ..crusher, hours: 4, min_hours: 1.57 },
    Source { ..pump, power: 100, hours: 4 },
  ]

  expect offer(4, sources) == ([1.57, 1.7], 54.99)
}

type ShortPeriod = Hours where 0 < it <= 1
type MiddlingPeriod = Hours where 1 < it < 8
type LongPeriod = Hours where 8 <= it <= 24

// A period of each kind is drawn as often as the others, and says which step it should get.
type DrawnPeriod = short(ShortPeriod) | middling(MiddlingPeriod) | long(LongPeriod)

fn DrawnPeriod.period_and_step(self) -> (Period, Hours) {
  match self {
    :short(period) => (period, 0.01)
    :middling(period) => (period, 0.05)
    :long(period) => (period, 0.25)
  }
}

test "a schedule meets the limit, and no machine has room for its next step" (
  sketch: Sketch,
  drawn: DrawnPeriod,
  spots: List<Spot>,
) {
  (period, stride) = drawn.period_and_step()
  layout = Sketch { ..sketch, period }.site()
  homes =
    spots.first_items(6).map(spot => Home { name: "home", at: spot.point(), height: sketch.height })
  :found(changed, assessments) = find(layout, homes) else {
    expect not meets_limit(layout, layout.sources.map(source => source.min_hours), homes)
    return
  }

  hours = changed.sources.map(source => source.hours)
  expect meets_limit(layout, hours, homes)
  expect assessments.map(home => home.level)
    == homes.map(home => level_at(changed, home.position()))
  for i, source in layout.sources {
    if hours[i] == source.hours { continue }
    expect hours[i] == source.min_hours or hours[i] % stride == 0
    var longer = copy hours
    longer[i] =
      choices(source, stride).first_where(time => time > hours[i]) else panic("it was cut")
    expect not meets_limit(layout, longer, homes)
  }
}

fn meets_limit(layout: Site, hours: [WorkingHours], homes: [Home]) -> Bool {
  homes.all(home => level_at(with_hours(layout, hours), home.position()) <= layout.limit)
}

// The search as README.md describes it, with every total worked out afresh. Ties go to the first.
fn plain_search(layout: Site, homes: [Home], stride: Hours) -> List<WorkingHours> {
  var hours = layout.sources.map(source => source.hours)
  while not meets_limit(layout, hours, homes) {
    tried = with_hours(layout, hours)
    worst = homes.sorted_by(home => -predict.total_dose(tried, home.position()))[0]
    ranked = List
      .filled_by(hours.size, i => i)
      .filter(i => hours[i] > layout.sources[i].min_hours)
      .sorted_by(
        i => -predict.total_dose(Site { ..tried, sources: [tried.sources[i]] }, worst.position())
      )
    loudest = ranked[0]
    hours[loudest] = choices(layout.sources[loudest], stride)
        .last_where(time => time < hours[loudest])
      else panic("it's above its minimum")
  }

  for i, source in layout.sources {
    for time in choices(source, stride) {
      var longer = copy hours
      longer[i] = time
      if time > hours[i] and meets_limit(layout, longer, homes) { hours = longer }
    }
  }

  hours
}

// The hours that a schedule may give a source, shortest first.
fn choices(source: Source, stride: Hours) -> List<WorkingHours> {
  var times: List<WorkingHours> = [source.min_hours]
  for hundredths in 0..source.hours.units by stride.units {
    if hundredths > source.min_hours.units { times.push(Hours.units(hundredths)) }
  }

  times + [source.hours]
}

test "the search cuts the loudest contributor at the worst home" (
  sketch: Sketch,
  drawn: DrawnPeriod,
  spots: [Spot; 3],
) {
  (period, stride) = drawn.period_and_step()
  layout = Sketch { ..sketch, period, machines: sketch.machines.first_items(4) }.site()
  homes = spots.map(spot => Home { name: "home", at: spot.point(), height: sketch.height })
  :found(changed, _) = find(layout, homes) else return
  expect changed.sources.map(source => source.hours) == plain_search(layout, homes, stride)
}

type Excess = Decibels where 0 <= it <= 30

// This one knows nothing of steps.
test "a machine is never cut by much more than it has to be" (drawn: DrawnPeriod, excess: Excess) {
  period = drawn.period_and_step().0
  layout = Site {
    ..site_of([]),
    period,
    sources: [Source { ..crusher, power: 103 + excess, hours: period }],
  }

  [given] = hours_on(layout) else panic("shutting it down would do")
  for hundredths in 0..=period.units {
    time = Hours.units(hundredths)
    if meets_limit(layout, [time], [farm]) { expect (time - given) * 20 < period }
  }
}
