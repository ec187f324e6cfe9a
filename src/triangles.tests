expect hypotenuse(0, 0) == 0
expect hypotenuse(3, -4) == 5
expect hypotenuse(2, 2) == 2
expect excess(angstroms(12), angstroms(-5)) == angstroms(1)

test "a hypotenuse is exact, even where a float isn't" {
  scale = longest / 4 - each(0..20)
  expect hypotenuse(3 * scale, 4 * scale) == 5 * scale
  expect hypotenuse(3 * scale - 1, 4 * scale) == 5 * scale - 1
}
