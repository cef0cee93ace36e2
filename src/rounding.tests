test "rounding keeps three digits of a small number" {
  numbers: List<(i128, i128)> = [
    (0, 1),
    (100, 1),
    (155, 10),
    (14_142, 1_000),
    (-7, 1),
    (70_711, 100_000),
    (12_345, 100_000_000),
  ]
  expect numbers.map(((top, bottom)) => "{round(Fraction(top, bottom), 2)}")
    == ["0", "100", "15.5", "14.14", "-7", "0.707", "0.000123"]
}

test "a half goes away from zero, in a root as in any other number" {
  expect "{round(Fraction(1_975, 1_000), 2)}" == "1.98"
  expect "{round(Fraction(-1_975, 1_000), 2)}" == "-1.98"
  expect "{round_root(Fraction(1_975 * 1_975, 1_000_000), 2)}" == "1.98"
  expect "{round_root(Fraction(1_975 * 1_975 - 1, 1_000_000), 2)}" == "1.97"
}

test "a root is right to more places than a float has" {
  expect "{round_root(Fraction(2, 1), 25)}" == "1.4142135623730950488016887"
}
