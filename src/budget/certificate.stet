// Rounds the result as a certificate states it.
import big { Integer }
import units/unit { Unit }
import ./calculation { Budget }
import ./decimals { decimal_of, is_nearest_with, nearest_with, plain_decimal, read_decimal }
import ./precision
import ./report { last_listed_place }
import ./sheet { DigitCount, DigitsLine, Mistake }

// Only this many digits of the expanded uncertainty are rounded up, so that the rounding in its
// sixth can't add a whole step.
const trusted_digits = 4

// Both amounts are counts of ten to the `place` in the budget's unit, so they end at the same
// decimal place.
pub type Statement {
  pub readonly value: Integer,
  pub readonly expanded: Int,
  pub readonly place: Int,
}

// `printed_value` is the number that the page would have without the line, in the budget's unit.
pub fn Statement.new(
  request: DigitsLine,
  budget: Budget,
  printed_value: Str,
  output: Unit,
) -> Statement fails Mistake {
  claim if succeeds {
    budget.expanded.decimal_digits() is some((digits, power))
      and any nearest_with returned trimmed {
        is_nearest_with(4, trimmed, digits, power)
          and is_rounded_up((result.expanded, result.place), trimmed, request.count)
      }
  }

  // The expanded uncertainty never loses more than 0.05 %.
  claim if succeeds {
    budget.expanded.decimal_digits() is some((digits, power))
      and not is_below((10_000 * result.expanded, result.place), (9995 * digits, power))
  }

  claim if succeeds {
    read_decimal(printed_value) is (digits, power)
      and is_nearest(result.value.value(), result.place, digits.value(), power)
  }

  claim if succeeds { result.place >= last_listed_place(budget.combined) }
  claim if succeeds {
    stays_within_uncertainty(result.distance_from(budget.value), budget)
  }

  (digits, power) = decimal_of(budget.expanded)
  trusted = nearest_with(trusted_digits, digits, power)
  (expanded, place) = rounded_up(trusted, request.count)
  proof loses_little((expanded, place), trusted, digits, power)
  if place < last_listed_place(budget.combined) {
    message = "the coverage factor is so small that the value would end past the combined standard "
      + "uncertainty's sixth digit: raise the factor, or leave out the `digits` line"
    fail Mistake { line: request.line, message }
  }

  stated = Statement { value: nearest_at(place, read_decimal(printed_value)), expanded, place }
  if not stays_within_uncertainty(stated.distance_from(budget.value), budget) {
    advice = if request.count == 1 { "try `digits 2`, or leave out" } else { "leave out" }
    message = "rounding the value to {stated.value_text(output)} could move it by more than its "
      + "combined standard uncertainty: {advice} this line"
    fail Mistake { line: request.line, message }
  }

  stated
}

// Whether a number that's this far from the budget's value is within the combined uncertainty of
// the value on paper. It may be exactly that far, as 3 is from 2.5 ± 0.5, so floats' rounding
// that's too small to list doesn't count against it.
fn stays_within_uncertainty(distance: F64, budget: Budget) -> Bool {
  if budget.float_error <= precision.listing_error(budget.combined) {
    distance - budget.float_error <= budget.combined
  } else {
    distance + budget.float_error <= budget.combined
  }
}

// The subtraction is in decimal, since a value may be rounded to more than a float can hold.
fn Statement.distance_from(self, number: F64) -> F64 {
  (digits, power) = decimal_of(number)
  finest = min(power, @place)
  gap = nearest_at(finest, (@value, @place))
    .sub(nearest_at(finest, (Integer.from_int(digits), power)))
  "{gap.abs()}e{finest}".to_float()
    else panic("it's about half of a place that a float has, or less")
}

// Each pair is a number's digits, and the power of ten to multiply them by. A negative power of ten
// is 1 in a claim, so only the coarser side is scaled.
spec fn is_below(left: (Int, Int), right: (Int, Int)) -> Bool {
  left.0 * 10.power(left.1 - right.1) < right.0 * 10.power(right.1 - left.1)
}

// Whether `rounded` is the least number with `count` digits that's no less than `number`.
spec fn is_rounded_up(rounded: (Int, Int), number: (Int, Int), count: Int) -> Bool {
  (digits, place) = rounded
  (lowest, highest) = (10.power(count - 1), 10.power(count) - 1)
  previous = if digits == lowest { (highest, place - 1) } else { (digits - 1, place) }
  lowest <= digits <= highest and not is_below(rounded, number) and is_below(previous, number)
}

// Half of a fourth digit is at most 0.05 %.
proof fn loses_little(stated: (Int, Int), trusted: (Int, Int), digits: Int, power: Int) {
  require digits >= 0, is_nearest_with(4, trusted, digits, power), not is_below(stated, trusted)

  claim not is_below((10_000 * stated.0, stated.1), (9995 * digits, power))

  spec finest = min(stated.1, power)
  compare_at(finest, stated, trusted)
  compare_at(finest, (10_000 * stated.0, stated.1), (9995 * digits, power))
  power_of_sum(10, trusted.1 - power, power - finest)
  prove 10_000 * trusted.0 * 10.power(trusted.1 - power) >= 9995 * digits
}

proof fn compare_at(place: Int, left: (Int, Int), right: (Int, Int)) {
  require place <= left.1, place <= right.1

  claim is_below(left, right)
    == (left.0 * 10.power(left.1 - place) < right.0 * 10.power(right.1 - place))

  spec finer = min(left.1, right.1)
  power_of_sum(10, left.1 - finer, finer - place)
  power_of_sum(10, right.1 - finer, finer - place)
}

// Whether `count` × 10^`place` is the nearest such number to `digits` × 10^`power`, or the further
// from zero of two that are as near.
spec fn is_nearest(count: Int, place: Int, digits: Int, power: Int) -> Bool {
  step = big.power(10, place - power)
  excess = count * step - digits * big.power(10, power - place)
  -step < 2 * (if digits < 0 { -excess } else { excess }) <= step
}

pub fn Statement.value_text(self, output: Unit) -> Text {
  plain_decimal(@value, @place - output.power_of_ten)
}

pub fn Statement.expanded_text(self, output: Unit) -> Text {
  plain_decimal(Integer.from_int(@expanded), @place - output.power_of_ten)
}

// Rounds up to exactly `count` digits. They're dropped one at a time, so that a carry, as from 996
// to 100, drops one more.
fn rounded_up(number: (Int, Int), count: DigitCount) -> (Int, Int) {
  require number.0 > 0

  claim is_rounded_up(result, number, count)

  var digits = number.0, place = number.1
  while digits >= 10.pow(count) {
    invariant not is_below((digits, place), number) and is_below((digits - 1, place), number)
    invariant (digits, place) == number
      or (place > number.1
        and digits >= 10.power(count - 1)
        and is_below((10.power(count) - 1, place - 1), number))

    digits = digits.ceil_div(10)
    place += 1
  }

  if digits < 10.pow(count - 1) { (digits * 10, place - 1) } else { (digits, place) }
}

// Returns the nearest count of ten to the `place`. A half goes away from zero.
fn nearest_at(place: Int, number: (Integer, Int)) -> Integer {
  claim is_nearest(result.value(), place, number.0.value(), number.1)

  (digits, power) = number
  ten = Integer.from_int(10)
  digits.mul(ten.pow(max(power - place, 0))).div_rounded(ten.pow(max(place - power, 0)), :half_up)
    else panic("a power of ten isn't 0")
}
