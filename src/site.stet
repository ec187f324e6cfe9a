// A proposed layout, as a client describes it. These types refuse anything out of range as it's
// read.
import json { Json }
import ./barriers { Barrier }
import ./losses { Losses }
import ./screens { Screen, Walls }
import ./units { Decibels, Height, Hours, Meters, Point, Position }

pub const max_sources = 200
pub const max_barriers = 500
pub const max_level: Decibels = 160

pub type Name = Text where 1 <= it.size <= 100
pub type Level = Decibels where 0 <= it <= max_level
pub type WorkingHours = Hours where 0 <= it <= 24
pub type Period = Hours where 0 < it <= 24

pub data Source is Json {
  name: Name,
  at: Point,
  height: Height? = none,
  power: Level,                 // its sound power level while it runs
  hours: WorkingHours,          // how long it runs in each period
  min_hours: WorkingHours = 0,  // the least that a schedule may leave it
  screen: Screen? = none,
}
  where min_hours <= hours, "has more min_hours than hours",
    screen is not some(own) or own.fits_at(at), "has a screen that reaches past 10,000 km",
    screen is not some(own) or own.top.is_in_range(height_or_any(height)),
    "has a screen whose top isn't at a height above 0 and at most 1,000,000"

pub data Site is Json {
  limit: Level,
  period: Period,  // the time over which levels are averaged
  sources: List<Source>,
  barriers: List<Barrier> = [],
  losses: Losses,
}
  where sources.size <= max_sources, "can have at most 200 sources",
    barriers.size <= max_barriers, "can have at most 500 barriers",
    barriers.is_empty() or losses.has_rows_for_walls(), "has barriers, but no losses for them",
    sources.all(source => source.screen is none) or losses.has_rows_for_walls(),
    "has a screen, but no losses for it",
    sources.all(source => not is_missing(source.height, losses)),
    "has path losses, and a source with no height",
    sources.all(source => source.hours <= period), "has a source that runs longer than the period",
    has_distinct_names(sources), "has two sources with the same name",
    not losses.is_by_path() or screens_suit(sources, losses),
    "has path losses, so a screen needs `above` in place of `height`",
    losses.is_by_path() or screens_suit(sources, losses),
    "has barrier losses, so a screen needs `height` in place of `above`"

pub data Home is Json { name: Name, at: Point, height: Height? = none }

pub fn is_missing(height: Height?, site_losses: Losses) -> Bool {
  height is none and site_losses.is_by_path()
}

// A height may only be left out where heights change nothing, so any will do in its place.
pub fn height_or_any(height: Height?) -> Height { height else 0 }

pub fn Source.position(self) -> Position { Position { at: @at, height: height_or_any(@height) } }
pub fn Home.position(self) -> Position { Position { at: @at, height: height_or_any(@height) } }

// Whether it's the same machine, but that it may have gained a screen, or a taller one.
pub spec fn Source.is_no_less_screened(self, other: Source) -> Bool {
  self == Source { ..other, screen: @screen }
    and if other.screen is some(low) { @screen is some(tall) and tall.covers(low) }
}

// Whether it's the same machine, but this much higher.
pub spec fn Source.is_lifted(self, other: Source, lift: Meters) -> Bool {
  self == Source { ..other, height: @height } and @position().is_lifted(other.position(), lift)
}

pub inline fn Source.walls(self, listed: [Barrier]) -> Walls {
  Walls.new(listed, @screen, @position())
}

fn screens_suit(sources: [Source], site_losses: Losses) -> Bool {
  sources.all(source => source.screen is not some(own) or own.top.suits(site_losses))
}

fn has_distinct_names(sources: [Source]) -> Bool {
  Set.of(sources.map(source => source.name)).size == sources.size
}
