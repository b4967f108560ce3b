test "sums and products are exact, and end at the finest place that they need" {
  expect Figure.of(0.1).plus(Figure.of(0.2)) == Figure(3, -1)
  expect Figure.of(300.0).minus(Figure(150, -2)) == Figure(29_850, -2)
  expect Figure.of(-2.5).times(Figure.of(0.0480002)) == Figure(-12_000_050, -8)
  expect Figure.of(1e300).plus(Figure(1, -300)).digits.decimal() == "1{"0".repeat(599)}1"
}

test "a half goes away from zero, and a finer place adds zeros" {
  sign = each(1, -1)
  expect Figure(sign * 235, -3).rounded_at(-2) == Figure(sign * 24, -2)
  expect Figure(sign * 2349, -4).rounded_at(-2) == Figure(sign * 23, -2)
  expect Figure(sign * 4, 0).rounded_at(1) == Figure(0, 1)
  expect Figure(sign * 12, 1).rounded_at(-1) == Figure(sign * 1200, -1)
}

test "rounding to a count of digits adds none" {
  expect Figure(120_050, -6).rounded_to(4) == Figure(1201, -4)
  expect Figure(12, -2).rounded_to(4) == Figure(12, -2)
}

test "rounding up gives exactly that many digits, even after a carry" {
  expect Figure(1201, -4).rounded_up_to(2) == Figure(13, -2)
  expect Figure(996, -4).rounded_up_to(2) == Figure(10, -2)
  expect Figure(7, -2).rounded_up_to(2) == Figure(70, -3)
}

type Length = Int where 1 <= it <= 17

test "a float is written as %g writes it" (number: F64, digits: Length) {
  if number != 0.0 and number.is_finite() {
    expect Figure.nearest_to(number, digits).general_text(digits)
      == printf.format_double(number, 'g', digits)
  }
}

type Shift = Int where -30 <= it <= 30

test "moving a figure's point gives what %g would for the moved number" (
  whole: i32,
  place: Shift,
  shift: Shift,
) {
  digits = each(10, 15)
  figure = Figure.nearest_to(F64.from_decimal(whole, place), digits)
  expect Figure { ..figure, place: figure.place + shift }.general_text(digits)
    == printf.format_double(F64.from_decimal(whole, place + shift), 'g', digits)
}

// A drawn float seldom has few digits, or is near a half.
test "a float at or beside a short number is written as %g writes it" (
  whole: i32,
  place: Shift,
  digits: Length,
) {
  ending = each("", "5", "49999999", "99999999")
  typed = "{whole}{ending}e{place}".to_float() else panic("it's a number")
  number = typed.nextafter(each(typed, 0.0, 2.0 * typed))
  if number != 0.0 {
    expect Figure.nearest_to(number, digits).general_text(digits)
      == printf.format_double(number, 'g', digits)
  }
}

test "a carry leaves a float's figure with the digits that were asked for" {
  expect Figure.nearest_to(each(-9.9999996, -9.999996, -10.0), 6) == Figure(-100_000, -4)
}
