type Length = Int where 1 <= it <= 17

test "with no shift, a number is written as %g writes it" (number: F64, digits: Length) {
  if number != 0.0 and number.is_finite() {
    expect shifted_text(number, digits, 0) == printf.format_double(number, 'g', digits)
  }
}

type Shift = Int where -30 <= it <= 30

test "a shift gives what %g would for the shifted number" (whole: i32, place: Shift, shift: Shift) {
  digits = each(10, 15)
  expect shifted_text(F64.from_decimal(whole, place), digits, shift)
    == printf.format_double(F64.from_decimal(whole, place + shift), 'g', digits)
}
