type Audible = Decibels where 0 <= it <= 160
type WorkingTime = Hours where 0 < it <= 24

fn all_day(levels: [Decibels]) -> Decibels {
  average_level(levels.sum(level => dose(at_level(level), 10)), 10)
}

expect all_day([]) == 0
expect all_day([-5]) == 0
expect all_day([50, 50]) == 53.02  // 53.0103, rounded up
expect all_day([50, 40]) == 50.42  // 50.4139
expect all_day(List.filled(10, Decibels(50))) == 60
expect all_day(List.filled(200, Decibels(160))) == 183.02
expect average_level(dose(at_level(50), 5), 10) == 46.99
expect average_level(dose(at_level(50), 1), 10) == 40

test "a steady sound keeps its level, all the way up the scale" {
  for hundredths in 0..=loudest.units {
    expect all_day([Decibels.units(hundredths)]).units == hundredths
  }
}

test "a total agrees with the formula in floats" (
  first: Audible,
  rest: List<(Audible, WorkingTime)>,
) {
  var total = dose(at_level(first), 24), plain = F64(10).pow(F64(first) / 10.0)
  for (level, time) in rest {
    total += dose(at_level(level), time)
    plain += F64(10).pow(F64(level) / 10.0) * F64(time) / 24.0
  }

  rounding = F64(average_level(total, 24)) - 10.0 * plain.log10()
  expect -0.00001 < rounding < 0.01001
}
