// How hypotenuses change with their sides, though each is rounded down.
part of triangles

pub proof fn longer_sides_are_no_shorter(a: Rise, b: Rise, long_a: Rise, long_b: Rise) {
  require a.abs() <= long_a.abs(), b.abs() <= long_b.abs()
  claim hypotenuse(a, b) <= hypotenuse(long_a, long_b)
}

pub proof fn excess_shrinks(short: Run, long: Run, rise: Rise) {
  require short <= long
  claim 0 <= excess(long, rise) <= excess(short, rise)
}

// Whether the vector (x, y) is at most this long.
spec fn fits(x: Int, y: Int, length: Int) -> Bool {
  opaque

  length >= 0 and x * x + y * y <= length * length
}

proof fn squares_keep_order(a: Int, b: Int) {
  require b >= 0, a * a <= b * b
  claim a <= b
}

// The triangle inequality, by way of Cauchy and Schwarz's.
proof fn sum_fits(x: Int, y: Int, r: Int, u: Int, v: Int, s: Int) {
  require fits(x, y, r), fits(u, v, s)
  claim fits(x + u, y + v, r + s)

  (dot, cross) = (x * u + y * v, x * v - y * u)

  // This is Lagrange's identity.
  prove dot * dot + cross * cross == (x * x + y * y) * (u * u + v * v)
  product_grows(x * x + y * y, u * u + v * v, r * r, s * s)
  prove cross * cross >= 0
  squares_keep_order(dot, r * s)
}

proof fn scaled_hypotenuse(run: Run, rise: Rise, times: Int, length: Int) {
  require times >= 0, fits(times * run, times * rise, length)
  claim times * hypotenuse(run, rise) <= length

  side = hypotenuse(run, rise)
  mul_monotonic(side * side, run * run + rise * rise, times * times)
}

proof fn hypotenuse_fits(run: Run, rise: Rise, times: Int) {
  require times >= 0
  claim fits(times * run, times * rise, times * (hypotenuse(run, rise) + 1))
}

// Whether `part` is within 1 of this fraction of the whole.
pub spec fn is_share(part: Int, whole: Int, above: Int, below: Int) -> Bool {
  0 <= above and 0 < below and -below <= below * part - above * whole <= below
}

// A part of a straight line has its share of the length.
pub proof fn part_of_line(
  run: Run,
  rise: Rise,
  whole_run: Run,
  whole_rise: Rise,
  above: Int,
  below: Int,
) {
  require is_share(run, whole_run, above, below), is_share(rise, whole_rise, above, below)
  claim below * hypotenuse(run, rise) <= above * (hypotenuse(whole_run, whole_rise) + 1) + 2 * below

  (x, y) = (below * run - above * whole_run, below * rise - above * whole_rise)
  length = above * (hypotenuse(whole_run, whole_rise) + 1)
  sum_fits(above * whole_run, above * whole_rise, length, x, y, 2 * below)
  scaled_hypotenuse(run, rise, below, length + 2 * below)
}

pub proof fn hypotenuse_is_convex(run: Run, low: Rise, middle: Rise, high: Rise) {
  require low <= middle <= high
  claim (high - low) * hypotenuse(run, middle)
    <= (high - middle) * (hypotenuse(run, low) + 1) + (middle - low) * (hypotenuse(run, high) + 1)

  (p, q) = (high - middle, middle - low)
  (r, s) = (p * (hypotenuse(run, low) + 1), q * (hypotenuse(run, high) + 1))
  hypotenuse_fits(run, low, p)
  hypotenuse_fits(run, high, q)
  sum_fits(p * run, p * low, r, q * run, q * high, s)
  scaled_hypotenuse(run, middle, high - low, r + s)
}
