test "sums and products are exact, and end at the finest place that they need" {
  expect Figure.of(0.1).plus(Figure.of(0.2)) == Figure(3, -1)
  expect Figure.of(300.0).minus(Figure(150, -2)) == Figure(29_850, -2)
  expect Figure.of(-2.5).times(Figure.of(0.0480002)) == Figure(-12_000_050, -8)
  expect Figure.of(1e300).plus(Figure(1, -300)).digits.decimal() == "1{"0".repeat(599)}1"
}

test "a half goes away from zero, and a finer place adds zeros" {
  sign = each(1, -1)
  expect Figure(sign * 235, -3).rounded_at(-2) == Figure(sign * 24, -2)
  expect Figure(sign * 2349, -4).rounded_at(-2) == Figure(sign * 23, -2)
  expect Figure(sign * 4, 0).rounded_at(1) == Figure(0, 1)
  expect Figure(sign * 12, 1).rounded_at(-1) == Figure(sign * 1200, -1)
}

test "rounding to a count of digits adds none" {
  expect Figure(120_050, -6).rounded_to(4) == Figure(1201, -4)
  expect Figure(12, -2).rounded_to(4) == Figure(12, -2)
}

test "rounding up gives exactly that many digits, even after a carry" {
  expect Figure(1201, -4).rounded_up_to(2) == Figure(13, -2)
  expect Figure(996, -4).rounded_up_to(2) == Figure(10, -2)
  expect Figure(7, -2).rounded_up_to(2) == Figure(70, -3)
}
