test "sums and products are exact, and end at the finest place that they need" {
  expect Figure.of(0.1).plus(Figure.of(0.2)) == Figure(3, -1)
  expect Figure.of(300.0).minus(Figure(150, -2)) == Figure(29_850, -2)
  expect Figure.of(-2.5).times(Figure.of(0.0480002)) == Figure(-12_000_050, -8)
  expect Figure.of(1e300).plus(Figure(1, -300)).digits.decimal() == "1{"0".repeat(599)}1"
}
