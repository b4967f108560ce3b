fn Interval.holds_size(self, number: F64) -> Bool { @least() <= number.abs() <= @most() }

test "a result holds the answer for each end of its operands" (middles: [i16; 2], radii: [u8; 2]) {
  (left, right) =
    (Interval(F64(middles[0]), F64(radii[0])), Interval(F64(middles[1]), F64(radii[1])))
  first = F64(middles[0]) + each(-1.0, 1.0) * F64(radii[0])
  second = F64(middles[1]) + each(-1.0, 1.0) * F64(radii[1])
  expect left.plus(right).holds_size(first + second)
  expect left.plus(right.negated()).holds_size(first - second)
  expect left.times(right).holds_size(first * second)

  // The quotient's radius is itself rounded.
  (quotient, size) = (left.over(right), (first / second).abs())
  slack = 1e-15 * quotient.most()
  if second != 0.0 {
    expect quotient.least() - slack <= size <= quotient.most() + slack
  }
}

test "a result has no width only if nothing was rounded" {
  (three, less_one) = (Interval(3.0), one.negated())
  expect three.times(three).over(Interval(9.0)).plus(less_one).is_zero()

  rounded = each(
    one.over(three).times(three),
    one.plus(Interval(1e-20)),
    one.plus(Interval(1e-200).times(Interval(1e-200))),
    Interval(0.1).times(Interval(10.0)),
  )
  expect rounded.plus(less_one).has_zero() and not rounded.plus(less_one).is_zero()
}

test "a product may leave a float's range, and come back" {
  factor = Interval(each(1e-300, 1e300))
  cube = factor.times(factor).times(factor)
  back = cube.over(factor).over(factor).over(factor)
  expect cube.most() > 0.0 and not cube.has_zero()
  expect 1.0 - 1e-14 < back.least() <= 1.0 <= back.most() < 1.0 + 1e-14
}

test "only a factor of 0 bounds what has no bound" {
  wide = each(one.over(Interval(1.0, 1.0)), Interval(F64.nan()), Interval(1.0, F64.infinity()))
  result = each(wide.plus(one), wide.times(Interval(0.0, 1.0)), wide.over(one), one.over(wide))
  expect (result.least(), result.most()) == (0.0, F64.infinity())
  expect wide.times(zero).is_zero()
}
