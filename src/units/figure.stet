// Holds, rounds and writes a decimal number exactly. A float won't do, since the one that's printed
// as 0.235 is just below the half.
pub module

part figure_lemmas

import big { Integer }
import printf

// Any decimal with this many digits survives being held in a float.
pub const faithful_digits = 15

// The number `digits` times ten to the `place`. It keeps its trailing zeros, so 1.20 has three
// digits.
pub data Figure { digits: Integer, place: Int }

pub fn Figure.new(digits: Int, place: Int) -> Figure {
  Figure { digits: Integer.from_int(digits), place }
}

// Returns the fewest digits that read back as a finite float.
pub fn Figure.of(number: F64) -> Figure {
  claim number.decimal_digits() is some((digits, place))
    and result.digits.value() == digits
    and result.place == place

  (digits, place) = number.decimal_digits() else panic("a budget's numbers are finite")
  Figure(digits, place)
}

// Rounds a finite float's binary value to `count` digits, as C's printf does. Only 0 has fewer.
pub fn Figure.nearest_to(number: F64, count: Int) -> Figure {
  require 1 <= count <= 17

  // It's much quicker to round the float's shortest digits. That gives the same answer, unless
  // they're just one too many, and so may be a half, or the float can't hold `count` of them.
  (shortest, place) = number.decimal_digits() else panic("a budget's numbers are finite")
  if shortest == 0 { return Figure(0, 0) }
  excess = shortest.abs().ilog10() + 1 - count
  if excess == 1 or count > faithful_digits or number.abs() < F64.smallest_normal() {
    return nearest_by_printf(number, count)
  }

  if excess <= 0 { return Figure(shortest * 10.pow(-excess), place + excess) }
  step = 10.pow(excess)
  digits = (shortest + shortest.sign() * step / 2) / step
  if digits.abs() == 10.pow(count) { return Figure(digits / 10, place + excess + 1) }
  Figure(digits, place + excess)
}

fn nearest_by_printf(number: F64, count: Int) -> Figure {
  scientific = printf.format_double(number, 'e', count - 1)
  (mantissa, exponent) = scientific.cut('e')
  (some(digits), some(power)) = (mantissa.replace(".", "").to_int(), exponent?.to_int())
    else panic("a finite float is printed as digits and a power")
  Figure(digits, power - count + 1)
}

// Returns the nearest float, or none if the number is too large for one.
pub fn Figure.to_float(self) -> F64? {
  claim identical(result, "{@digits.decimal()}e{@place}".to_float())

  "{@digits.decimal()}e{@place}".to_float()
}

pub fn Figure.digit_count(self) -> Int {
  spec size = @digits.magnitude.value()
  claim result >= 1 and size < big.power(10, result)
  claim if size == 0 { result == 1 } else { size >= big.power(10, result - 1) }

  proof decimal_size(size)
  @digits.magnitude.decimal().size
}

// Returns the power of ten of the first digit. `log10` wouldn't do, since it's a whole number for
// floats just below a power of ten too.
pub fn Figure.first_place(self) -> Int {
  spec size = @digits.magnitude.value()
  claim result >= @place and size < big.power(10, result - @place + 1)
  claim if size == 0 { result == @place } else { size >= big.power(10, result - @place) }

  @place + @digit_count() - 1
}

pub fn Figure.plus(self, other: Figure) -> Figure {
  place = min(@place, other.place)
  Figure { digits: @in_units_of(place).add(other.in_units_of(place)), place }
}

pub fn Figure.minus(self, other: Figure) -> Figure {
  @plus(Figure { digits: other.digits.neg(), place: other.place })
}

pub fn Figure.times(self, other: Figure) -> Figure {
  claim result.digits.value() == @digits.value() * other.digits.value()
  claim result.place == @place + other.place

  Figure { digits: @digits.mul(other.digits), place: @place + other.place }
}

// Returns the number as a count of ten to the `place`.
pub fn Figure.in_units_of(self, place: Int) -> Integer {
  require place <= @place

  claim result.value() == @digits.value() * big.power(10, @place - place)

  if place == @place { @digits } else { @digits.mul(ten_to(@place - place)) }
}

// Writes the number down to its place or to the units, with no exponent.
pub fn Figure.plain_text(self) -> Text {
  claim if @place >= 0 {
    not result.has('.')
  } else {
    result.size > -@place and result[result.size + @place - 1] == '.'
  }

  if @digits.is_zero() and @place >= 0 { return "0" }
  with_point(@digits.negative, @digits.magnitude.decimal(), @place)
}

// Writes the number as C's %g does, with no trailing zeros. The precision is the count of its
// digits, or `least_precision` if that's more, so that 120 needn't be written as 1.2e+02.
pub fn Figure.general_text(self, least_precision: Int) -> Text {
  written = @digits.magnitude.decimal()
  last = written.bytes.find_last_where(digit => digit != '0') else return "0"
  significant = written[..last + 1]
  first = @place + written.size - 1
  if -4 <= first < max(written.size, least_precision) {
    return with_point(@digits.negative, significant, first - significant.size + 1)
  }

  var text = with_point(@digits.negative, significant, 1 - significant.size)
  text.add(if first < 0 { "e-" } else { "e+" })
  text.add_padded(first.abs(), 2)
  text
}

// This builds just one Text, since a large table writes several numbers in each row.
fn with_point(is_negative: Bool, digits: Str, place: Int) -> Text {
  claim if place >= 0 {
    digits.has('.') or not result.has('.')
  } else {
    result.size > -place and result[result.size + place - 1] == '.'
  }

  var text = ""
  text.reserve(digits.size + 8)
  if is_negative { text.push('-') }
  point = digits.size + place
  if place >= 0 {
    text.add(digits)
    for _ in 0..place { text.push('0') }
  } else if point > 0 {
    text.add("{digits[..point]}.{digits[point..]}")
  } else {
    text.add("0.{"0".repeat(-point)}{digits}")
  }

  text
}

// Rounds to the nearest that ends at this place. A half goes away from zero.
pub fn Figure.rounded_at(self, place: Int) -> Figure {
  claim result.place == place and is_nearest(result, self)

  @ending_at(place, :half_up)
}

// Whether `rounded` is the nearest to `number` that ends at its place, or the further from zero of
// two that are as near.
pub spec fn is_nearest(rounded: Figure, number: Figure) -> Bool {
  step = big.power(10, rounded.place - number.place)
  excess = rounded.digits.value() * step
    - number.digits.value() * big.power(10, number.place - rounded.place)
  -step < 2 * (if number.digits.value() < 0 { -excess } else { excess }) <= step
}

// Rounds to the nearest at significant digit `count`, unless there are fewer. A half goes up.
pub fn Figure.rounded_to(self, count: Int) -> Figure {
  require count >= 1, not @digits.negative

  claim is_nearest_with(count, result, self)

  dropped = max(@digit_count() - count, 0)
  proof powers_around(@digit_count(), count)
  @rounded_at(@place + dropped)
}

// Whether `rounded` ends at the number's digit `count`, or at its last if it has fewer, and is the
// nearest that does, or the higher of two.
pub spec fn is_nearest_with(count: Int, rounded: Figure, number: Figure) -> Bool {
  (digits, step) = (number.digits.value(), big.power(10, rounded.place - number.place))
  rounded.place >= number.place
    and digits < step * big.power(10, count)
    and (rounded.place == number.place or digits >= step * big.power(10, count - 1))
    and -step < 2 * (rounded.digits.value() * step - digits) <= step
}

// Rounds up to exactly `count` digits.
pub fn Figure.rounded_up_to(self, count: Int) -> Figure {
  require count >= 1, not @digits.negative, not @digits.is_zero()

  claim is_rounded_up(result, self, count)

  rounded = @ending_at(@place + @digit_count() - count, :up)
  proof has_count_digits(self, @digit_count(), rounded, count)
  if rounded.digits.compare(ten_to(count)) < 0 { return rounded }

  // A carry, as from 996 to 1000, has left a 0 too many.
  carried = Figure { digits: ten_to(count - 1), place: rounded.place + 1 }
  proof carry_is_rounded_up(self, rounded, carried, count)
  carried
}

// Whether `rounded` is the least number with `count` digits that's no less than `number`.
pub spec fn is_rounded_up(rounded: Figure, number: Figure, count: Int) -> Bool {
  (digits, place) = (rounded.digits.value(), rounded.place)
  (lowest, highest) = (big.power(10, count - 1), big.power(10, count) - 1)
  previous = if digits == lowest {
    Exact { digits: highest, place: place - 1 }
  } else {
    Exact { digits: digits - 1, place }
  }

  lowest <= digits <= highest
    and not is_below(rounded.exact(), number.exact())
    and is_below(previous, number.exact())
}

// A figure as a claim sees it, so that the claim can name one that the code never makes.
pub spec data Exact { digits: Int, place: Int }

pub spec fn Figure.exact(self) -> Exact { Exact { digits: @digits.value(), place: @place } }

pub spec fn Exact.times(self, factor: Int) -> Exact { Exact { ..self, digits: factor * @digits } }

// A negative power of ten is 1 in a claim, so only the coarser side is scaled.
pub spec fn is_below(left: Exact, right: Exact) -> Bool {
  left.digits * big.power(10, left.place - right.place)
    < right.digits * big.power(10, right.place - left.place)
}

fn Figure.ending_at(self, place: Int, rounding: Round) -> Figure {
  claim result.place == place
  claim if rounding is :half_up { is_nearest(result, self) }
  claim if rounding is :up and not @digits.negative { is_ceiling(result, self) }

  if place <= @place { return Figure { digits: @in_units_of(place), place } }
  digits = @digits.div_rounded(ten_to(place - @place), rounding) else panic("it isn't 0")
  Figure { digits, place }
}

// Whether `rounded` is the least number that ends at its place, and is no less than `number`.
spec fn is_ceiling(rounded: Figure, number: Figure) -> Bool {
  previous = Exact { digits: rounded.digits.value() - 1, place: rounded.place }
  not is_below(rounded.exact(), number.exact()) and is_below(previous, number.exact())
}

fn ten_to(power: Size) -> Integer { Integer.from_int(10).pow(power) }
