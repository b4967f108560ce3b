// Rounds the result as a certificate states it. It's done in decimal, since the float for a number
// that's printed as 0.235 is just below the half.
import big { Integer }
import scan
import units/numeral { Numeral }
import ./calculation { Budget }
import ./precision
import ./report { last_listed_place }
import ./sheet { DigitCount, DigitsLine, Mistake }

// Both amounts are counts of ten to the `place`, so they end at the same decimal place.
pub type Statement {
  pub readonly value: Integer,
  pub readonly expanded: Int,
  pub readonly place: Int,
}

// `printed_value` is the number that the page would have without the line.
pub fn Statement.new(request: DigitsLine, budget: Budget, printed_value: Str) -> Statement
    fails Mistake {
  (expanded, place) = rounded_up(decimal_of(budget.expanded), request.count)
  if place < last_listed_place(budget.combined) {
    message = "the coverage factor is so small that the value would end past the combined standard "
      + "uncertainty's sixth digit: raise the factor, or leave out the `digits` line"
    fail Mistake { line: request.line, message }
  }

  stated = Statement { value: nearest_at(place, read_decimal(printed_value)), expanded, place }
  if not stays_within_uncertainty(stated.distance_from(budget.value), budget) {
    advice = if request.count == 1 { "try `digits 2`, or leave out" } else { "leave out" }
    message = "rounding the value to {stated.value_text()} could move it by more than its combined "
      + "standard uncertainty: {advice} this line"
    fail Mistake { line: request.line, message }
  }

  stated
}

// Whether a number that's this far from the budget's value is within the combined uncertainty of
// the value on paper. It may be exactly that far, as 3 is from 2.5 ± 0.5, so floats' rounding
// that's too small to list doesn't count against it.
fn stays_within_uncertainty(distance: F64, budget: Budget) -> Bool {
  if budget.float_error <= precision.listing_error(budget.combined) {
    distance - budget.float_error <= budget.combined
  } else {
    distance + budget.float_error <= budget.combined
  }
}

// The subtraction is in decimal, since a value may be rounded to more than a float can hold.
fn Statement.distance_from(self, number: F64) -> F64 {
  (digits, power) = decimal_of(number)
  finest = min(power, @place)
  gap = nearest_at(finest, (@value, @place))
    .sub(nearest_at(finest, (Integer.from_int(digits), power)))
  "{gap.abs()}e{finest}".to_float()
    else panic("it's about half of a place that a float has, or less")
}

pub fn Statement.value_text(self) -> Text { plain_decimal(@value, @place) }

pub fn Statement.expanded_text(self) -> Text { plain_decimal(Integer.from_int(@expanded), @place) }

// Returns the digits that a float prints as, and the power of ten to multiply them by.
fn decimal_of(number: F64) -> (Int, Int) {
  number.decimal_digits() else panic("a budget's numbers are finite")
}

fn read_decimal(printed: Str) -> (Integer, Int) {
  var input = scan.new(printed)
  (Numeral.read(edit input) catch _ { panic("a printed number can be read") }).parts()
}

// Rounds up to exactly `count` digits. They're dropped one at a time, so that a carry, as from 996
// to 100, drops one more.
fn rounded_up(number: (Int, Int), count: DigitCount) -> (Int, Int) {
  require number.0 > 0

  var digits = number.0, place = number.1
  while digits >= 10.pow(count) {
    digits = digits.ceil_div(10)
    place += 1
  }

  if digits < 10.pow(count - 1) { (digits * 10, place - 1) } else { (digits, place) }
}

// Returns the nearest count of ten to the `place`. A half goes away from zero.
fn nearest_at(place: Int, number: (Integer, Int)) -> Integer {
  (digits, power) = number
  ten = Integer.from_int(10)
  digits.mul(ten.pow(max(power - place, 0))).div_rounded(ten.pow(max(place - power, 0)), :half_up)
    else panic("a power of ten isn't 0")
}

// Writes a count of ten to the `place`, down to that place or to the units, with no exponent.
fn plain_decimal(count: Integer, place: Int) -> Text {
  if place >= 0 {
    return if count.is_zero() { "0" } else { count.decimal() + "0".repeat(place) }
  }

  digits = count.magnitude.decimal().pad_start(1 - place, '0')
  point = digits.size + place
  "{if count.negative { "-" } else { "" }}{digits[..point]}.{digits[point..]}"
}
