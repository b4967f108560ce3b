// Writes numbers in decimal.
import big { Integer }
import printf
import scan
import units/figure { Figure }
import units/numeral { Numeral }

pub fn read_decimal(printed: Str) -> Figure {
  var input = scan.new(printed)
  (Numeral.read(edit input) catch _ { panic("a printed number can be read") }).figure()
}

// Writes a count of ten to the `place`, down to that place or to the units, with no exponent.
pub fn plain_decimal(count: Integer, place: Int) -> Text {
  claim if place >= 0 {
    not result.has('.')
  } else {
    result.size > -place and result[result.size + place - 1] == '.'
  }

  if place >= 0 {
    return if count.is_zero() { "0" } else { count.decimal() + "0".repeat(place) }
  }

  digits = count.magnitude.decimal().pad_start(1 - place, '0')
  point = digits.size + place
  "{if count.negative { "-" } else { "" }}{digits[..point]}.{digits[point..]}"
}

// Writes a number times ten to the `shift`, as C's %g would. It's rounded before its point is
// moved, so the digits are the same for any shift.
pub fn shifted_text(number: F64, digits: Int, shift: Int) -> Text {
  require digits > 0

  if number == 0.0 { return "0" }  // Never -0.
  scientific = printf.format_double(number, 'e', digits - 1)
  (padded, exponent) = scientific.cut('e')
  mantissa = padded.without_trailing_zeros()
  power = (exponent?.to_int() else panic("a budget's numbers are finite")) + shift
  if power < -4 or power >= digits {
    return "{mantissa}e{if power < 0 { "-" } else { "+" }}{power.abs().zero_pad(2)}"
  }

  figure = read_decimal(mantissa)
  plain_decimal(figure.digits, figure.place + power)
}
