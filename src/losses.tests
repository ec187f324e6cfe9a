import ./units { Meters }

const spreading: Curve = [Row { m: 10, db: 28 }, Row { m: 100, db: 48 }, Row { m: 200, db: 54 }]

expect loss_at(spreading, 0) == 0
expect loss_at(spreading, 5) == 14
expect loss_at(spreading, 10) == 28
expect loss_at(spreading, 55) == 38
expect loss_at(spreading, 99.99) == 47.99
expect loss_at(spreading, 200) == 54
expect loss_at(spreading, 20_000_000) == 54
expect loss_at([Row { m: 0, db: 8 }, Row { m: 10, db: 28 }], 0) == 8
expect loss_at([Row { m: 0.1, db: 10 }, Row { m: 0.5, db: 15 }], 0.226) == 11.57
expect loss_at([], 3) == 0

test "a longer length never has less loss" (steps: List<(u8, u8)>, length: u16, extra: u16) {
  var rows = List<Row>(), row = Row { m: 0, db: 0 }
  for (run, rise) in steps.first_items(50) {
    row = Row { m: row.m + Meters.units(Int(run) + 1), db: row.db + Decibels.units(rise) }
    rows.push(row)
  }

  near = FineMeters.units(length)
  expect loss_at(rows, near) <= loss_at(rows, near + FineMeters.units(extra))
  for each_row in rows { expect loss_at(rows, to_fine(each_row.m)) == each_row.db }
}
