// Numbers are kept in decimal until their unit is known. A prefix then only moves the decimal
// point, and the number is rounded to a float once. Multiplying by 0.001 would round it three
// times.
pub module

import big { Integer }
import scan
import ./figure { Figure }

const digits = ascii_set("0123456789")

// A number as it's typed, which is `mantissa` times ten to the `exponent`. The mantissa may have a
// sign and a point. To calculate with it or round it, take its Figure.
pub type Numeral { pub readonly mantissa: Text, pub readonly exponent: i32 }

// Reads a number such as -1.5e3. The e of "5eV" is left for the unit.
pub fn Numeral.read(edit input: scan.Scanner) -> Numeral fails scan.ParseError {
  _ = input.skip_to_token()
  start = input.offset()
  _ = input.eat("-") or input.eat("+")
  whole = input.eat_while(digits)
  fraction = if input.eat(".") { input.eat_while(digits) } else { "" }
  if whole.is_empty() and fraction.is_empty() { fail input.error_at(start, "expected a number") }
  mantissa = input.text_since(start)

  var ahead = copy input
  if not (ahead.eat("e") or ahead.eat("E")) { return Numeral { mantissa, exponent: 0 } }
  exponent_start = ahead.offset()
  _ = ahead.eat("-") or ahead.eat("+")
  if ahead.eat_while(digits).is_empty() { return Numeral { mantissa, exponent: 0 } }

  input = ahead
  if input.text_since(exponent_start).to_int() is some(written)
      and i32.of(written) is some(exponent) {
    return Numeral { mantissa, exponent }
  }

  fail input.error_at(start, "this number is out of range")
}

// Returns the digits that a float prints as, or none if it isn't finite.
pub fn Numeral.of(number: F64) -> Numeral? {
  (mantissa, exponent) = try number.decimal_digits()
  Numeral { mantissa: "{mantissa}", exponent: i32(exponent) }
}

// Returns none if the figure's place is out of range.
pub fn Numeral.from_figure(figure: Figure) -> Numeral? {
  Numeral { mantissa: figure.digits.decimal(), exponent: try i32.of(figure.place) }
}

pub fn Numeral.figure(self) -> Figure {
  (before, after) = @mantissa.cut('.')
  fraction = after else ""
  whole = Integer.parse_decimal("{before}{fraction}", @mantissa.size)
    else panic("a mantissa is a sign, digits and a point")
  Figure { digits: whole, place: @exponent - fraction.size }
}

pub fn Numeral.is_zero(self) -> Bool { not @mantissa.bytes.any(byte => byte is '1'..='9') }

const padding = ascii_set("+-0")

pub fn Numeral.significant_digits(self) -> Text { @mantissa.replace(".", "").trim_chars(padding) }

// Whether this number times ten to the `power` is a whole number.
pub fn Numeral.is_whole(self, power: Int) -> Bool {
  (before, after) = @mantissa.cut('.')
  fraction = after else ""
  last = "{before}{fraction}".bytes.find_last_where(byte => byte is '1'..='9') else return true
  last < before.size + @exponent + power
}

// This goes by the digits, since the float for 0.99999999999999999 is 1.
pub fn Numeral.is_below_one(self) -> Bool {
  figure = @figure()
  figure.digits.sign() <= 0 or figure.digits.decimal().size + figure.place <= 0
}

// Returns the float nearest to this number times ten to the `power`, or none if that's too large or
// too small for a float to hold with all its precision.
pub fn Numeral.to_float(self, power: Int = 0) -> F64? {
  if @is_zero() { return 0.0 }
  number = try "{@mantissa}e{@exponent + power}".to_float()
  if is_normal(number) { number } else { none }
}

// Returns whether a float has all its precision, so it hasn't overflowed or underflowed.
pub fn is_normal(number: F64) -> Bool {
  number.is_finite() and number.abs() >= F64.smallest_normal()
}
