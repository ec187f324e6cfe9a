// Right triangles in whole angstroms. A path difference is a small gap between long lengths, so it
// needs a fine unit, and whole numbers let its rules be proved, rounding and all.
part proofs/triangles

import ./units { Meters }

pub const per_millimeter = 10_000_000

// The world's diagonal fits in this.
const longest = 30_000_000_000 * per_millimeter

pub type Run = Int where 0 <= it <= longest
pub type Rise = Int where -longest <= it <= longest

pub fn angstroms(length: Meters) -> Rise {
  require -30_000_000 <= length <= 30_000_000

  length.units * 10 * per_millimeter
}

// It's rounded down.
pub fn hypotenuse(a: Rise, b: Rise) -> Int {
  claim never panics
  claim terminates
  claim 0 <= result <= 2 * longest
  claim result * result <= a * a + b * b < (result + 1) * (result + 1)

  // Floats give a guess, and the loops make it exact. Past a float's 53 bits, a step of Newton's
  // method keeps them short.
  square = i128(a) * a + i128(b) * b
  var side = (F64(a) * F64(a) + F64(b) * F64(b)).sqrt().to_int_clamped(0, 2 * longest)
  if side > 1 << 53 { side = Int(min((side + square / side) / 2, 2 * longest)) }
  while i128(side) * side > square { side -= 1 }
  while i128(side + 1) * (side + 1) <= square { side += 1 }
  side
}

// Returns how much longer a slope is than the ground that it covers.
pub fn excess(run: Run, rise: Rise) -> Run {
  claim never panics

  hypotenuse(run, rise) - run
}
