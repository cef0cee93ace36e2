test "rounding keeps three digits of a small number" {
  expect [0.0, 100.0, 15.5, 14.142, -7.0, 0.70711, 0.00012345].map(rounded)
    == ["0", "100", "15.5", "14.14", "-7", "0.707", "0.000123"]
}
