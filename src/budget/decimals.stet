// Rounds and writes numbers in decimal, since the float for one that's printed as 0.235 is just
// below the half. Each pair is a number's digits, and the power of ten to multiply them by.
import big { Integer }
import printf
import scan
import units/numeral { Numeral }

// Returns the digits that a float prints as.
pub fn decimal_of(number: F64) -> (Int, Int) {
  number.decimal_digits() else panic("a budget's numbers are finite")
}

pub fn read_decimal(printed: Str) -> (Integer, Int) {
  var input = scan.new(printed)
  figure = (Numeral.read(edit input) catch _ { panic("a printed number can be read") }).figure()
  (figure.digits, figure.place)
}

pub type Precision = Int where 1 <= it <= 6

// Rounds to the nearest with at most `count` significant digits. A half goes up.
pub fn nearest_with(count: Precision, digits: i128, power: Int) -> (Int, Int) {
  require digits >= 0

  claim is_nearest_with(count, result, digits, power)

  var step: i128 = 1, place = power
  while digits >= step * 10.pow(count) {
    invariant place >= power and step == 10.power(place - power) and step >= 1
    invariant place == power or digits >= step * 10.power(count - 1)

    step *= 10
    place += 1
  }

  (Int((2 * digits + step) / (2 * step)), place)
}

// Whether `rounded` ends at the number's digit `count`, or at its last if it has fewer, and is the
// nearest that does, or the higher of two.
pub spec fn is_nearest_with(count: Int, rounded: (Int, Int), digits: Int, power: Int) -> Bool {
  step = 10.power(rounded.1 - power)
  rounded.1 >= power
    and digits < step * 10.power(count)
    and (rounded.1 == power or digits >= step * 10.power(count - 1))
    and -step < 2 * (rounded.0 * step - digits) <= step
}

// Writes a count of ten to the `place`, down to that place or to the units, with no exponent.
pub fn plain_decimal(count: Integer, place: Int) -> Text {
  claim if place >= 0 {
    not result.has('.')
  } else {
    result.size > -place and result[result.size + place - 1] == '.'
  }

  if place >= 0 {
    return if count.is_zero() { "0" } else { count.decimal() + "0".repeat(place) }
  }

  digits = count.magnitude.decimal().pad_start(1 - place, '0')
  point = digits.size + place
  "{if count.negative { "-" } else { "" }}{digits[..point]}.{digits[point..]}"
}

// Writes a number times ten to the `shift`, as C's %g would. It's rounded before its point is
// moved, so the digits are the same for any shift.
pub fn shifted_text(number: F64, digits: Int, shift: Int) -> Text {
  require digits > 0

  if number == 0.0 { return "0" }  // Never -0.
  scientific = printf.format_double(number, 'e', digits - 1)
  (padded, exponent) = scientific.cut('e')
  mantissa = padded.without_trailing_zeros()
  power = (exponent?.to_int() else panic("a budget's numbers are finite")) + shift
  if power < -4 or power >= digits {
    return "{mantissa}e{if power < 0 { "-" } else { "+" }}{power.abs().zero_pad(2)}"
  }

  (count, place) = read_decimal(mantissa)
  plain_decimal(count, place + power)
}
