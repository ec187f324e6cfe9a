// Converts between decibels and energy. Sounds are added as whole numbers of energy, so a total is
// exact and doesn't depend on the order of its parts.
import ./site { max_level, max_sources }
import ./units { Decibels, Hours }

// The scale has an entry for each hundredth of a decibel. Its top leaves room for the most sources
// that a site can have, all at the greatest power.
const quietest: Decibels = -60
const loudest: Decibels = 190

// 2^104 is over 10^31, which is the top of the scale.
pub type Energy = i128 where 0 < it <= 1 << 104

const scale_size = (loudest - quietest).units + 1

type Scale { energies: List<Energy> } where energies.size == scale_size, energies.is_sorted()

// The energy of each entry, which is a million at the bottom and ten times more for each 10 dB.
const scale: Scale = Scale { energies: List.filled_by(scale_size, index => energy_for(index)) }

fn energy_for(index: Int) -> Energy {
  digits =
    F64(10).pow(6.0 + F64(index % 1000) / 1000.0).round().to_int() else panic("it has 7 digits")
  var energy = i128(digits)
  for _ in 0..index / 1000 { energy *= 10 }
  energy
}

// A place on the scale. It stands for an energy in an eighth of the memory.
pub type Index = u16 where it < scale_size

// A sound that's below the scale counts as its bottom, which is too faint to change any level.
pub fn index_of(level: Decibels) -> Index {
  require level <= loudest

  if level < quietest { 0 } else { u16((level - quietest).units) }
}

pub fn at_index(index: Index) -> Energy { scale.energies[index] }

pub fn at_level(level: Decibels) -> Energy {
  require level <= loudest

  at_index(index_of(level))
}

// An energy times the hundredths of an hour that it lasts.
pub type Dose = i128 where 0 <= it <= 1 << 116

pub fn dose(energy: Energy, time: Hours) -> Dose {
  require 0 <= time <= 24

  energy * time.units
}

// Returns the steady level that gives this dose over the period. It's rounded up, so that a level
// which reads as the limit never exceeds it. Silence, and anything else below 0 dB, reads as 0 dB.
pub fn average_level(total: i128, period: Hours) -> Decibels {
  require 0 < period <= 24, total <= dose(at_level(loudest), period)
  claim 0 <= result <= loudest
  claim every level: Decibels {
    if 0 <= level <= loudest {
      (result <= level) == (total <= dose(at_level(level), period))
    }
  }

  index = scale.first_to_reach(total, period)
  Decibels.units(max(index + quietest.units, 0))
}

fn Scale.first_to_reach(self, total: i128, period: Hours) -> Int {
  require 0 < period <= 24
  claim 0 <= result <= scale_size
  claim every index in 0..scale_size {
    (result <= index) == (total <= dose(@energies[index], period))
  }

  @energies.partition_point(energy => dose(energy, period) < total)
}

pub proof fn more_dose_is_never_quieter(less: i128, more: i128, period: Hours) {
  require 0 < period <= 24, less <= more
  claim if more <= dose(at_level(loudest), period) {
    average_level(less, period) <= average_level(more, period)
  }
}

pub proof fn louder_is_more_energy(quieter: Decibels, louder: Decibels) {
  require quieter <= louder <= loudest
  claim at_level(quieter) <= at_level(louder)
}

const has_headroom: Bool = max_sources * at_level(max_level) <= at_level(loudest)

// The most sources that a site can have, all at the greatest power, are still on the scale.
pub proof fn loudest_site_fits(total: i128, period: Hours) {
  require 0 < period <= 24, total <= max_sources * dose(at_level(max_level), period)
  claim is_on_scale(total, period)

  prove has_headroom
}

pub spec fn is_on_scale(total: Int, period: Hours) -> Bool {
  0 < period <= 24 and total <= dose(at_level(loudest), period)
}
