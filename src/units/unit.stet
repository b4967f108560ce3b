// Units, and conversion between a unit and base units.
pub module

import ./dimension { Dimension, DimensionError, dimensionless, fits }
import ./figure { Figure }
import ./numeral { Numeral, is_normal }

// A reading of x in this unit is x · 10^power_of_ten · factor + zero in base units.
pub data Unit {
  dimension: Dimension,
  power_of_ten: i32 = 0,
  factor: F64 = 1.0,        // This is for units that aren't decimal, such as the hour.
  factor_terms: F64 = 0.0,  // How many of those were multiplied, and rounded, to make the factor.
  zero: F64 = 0.0,
}

pub const one: Unit = Unit { dimension: dimensionless }

// A product, a quotient or a power has no zero of its own, since the °C of ppm/°C is a step.
pub fn Unit.times(self, other: Unit) -> Unit fails DimensionError {
  spec power_of_ten = @power_of_ten + other.power_of_ten
  spec factor = @factor * other.factor
  claim succeeds == (@dimension.times(other.dimension) returns _ and can_hold(power_of_ten, factor))
  claim if succeeds {
    result.is_step(@dimension.times(other.dimension), power_of_ten, factor)
  }

  compound(
    @dimension.times(other.dimension),
    Int(@power_of_ten) + other.power_of_ten,
    @factor * other.factor,
    @factor_terms + other.factor_terms,
  )
}

pub fn Unit.over(self, other: Unit) -> Unit fails DimensionError {
  spec power_of_ten = @power_of_ten - other.power_of_ten
  spec factor = @factor / other.factor
  claim succeeds == (@dimension.over(other.dimension) returns _ and can_hold(power_of_ten, factor))
  claim if succeeds {
    result.is_step(@dimension.over(other.dimension), power_of_ten, factor)
  }

  compound(
    @dimension.over(other.dimension),
    Int(@power_of_ten) - other.power_of_ten,
    @factor / other.factor,
    @factor_terms + other.factor_terms,
  )
}

pub fn Unit.power(self, exponent: i32) -> Unit fails DimensionError {
  spec power_of_ten = @power_of_ten * exponent
  spec factor = @factor.pow(F64(exponent))
  claim succeeds == (@dimension.whole_power(exponent) returns _ and can_hold(power_of_ten, factor))
  claim if succeeds {
    result.is_step(@dimension.whole_power(exponent), power_of_ten, factor)
  }

  compound(
    @dimension.whole_power(exponent),
    Int(@power_of_ten) * exponent,
    @factor.pow(F64(exponent)),
    @factor_terms * F64(exponent).abs(),
  )
}

spec fn can_hold(power_of_ten: Int, factor: F64) -> Bool {
  fits(power_of_ten) and is_normal(factor)
}

spec fn Unit.is_step(self, dimension: Dimension, power_of_ten: Int, factor: F64) -> Bool {
  @dimension == dimension and @power_of_ten == power_of_ten and @factor == factor and @zero == 0.0
}

fn compound(dimension: Dimension, power: Int, factor: F64, factor_terms: F64) -> Unit {
  power_of_ten = i32.of(power) else fail DimensionError.too_large
  if not is_normal(factor) { fail DimensionError.too_large }
  Unit { dimension, power_of_ten, factor, factor_terms }
}

// Converts a reading to base units. Each conversion returns none if a float can't hold its answer.
pub fn Unit.reading_to_base(self, reading: Numeral) -> F64? {
  claim identical(result, @step_to_base(reading).map(step => step + @zero))

  (try @step_to_base(reading)) + @zero
}

// Converts a difference of two readings, such as an uncertainty, which the scale's zero drops out
// of.
pub fn Unit.step_to_base(self, step: Numeral) -> F64? {
  // The power of ten joins the number's own exponent, before there's any float to round.
  claim if step.is_zero() {
    result == 0.0
  } else if "{step.mantissa}e{step.exponent + @power_of_ten}".to_float() is some(nearest)
      and is_normal(nearest)
      and is_normal(nearest * @factor) {
    result == nearest * @factor
  } else {
    result is none
  }

  if step.is_zero() { return 0.0 }
  value = (try step.to_float(@power_of_ten)) * @factor
  if is_normal(value) { value } else { none }
}

// Converts from base units to this unit without its power of ten, so to V for mV, or to 1 for %.
// That power is left until the number is written, since a float that had it would round
// differently.
pub fn Unit.unprefixed_step(self, value: F64) -> F64? {
  claim if value == 0.0 { result == 0.0 }
  claim if value != 0.0 and result is some(step) { step == value / @factor }

  if value == 0.0 { return 0.0 }
  step = value / @factor
  is_in_range = is_normal(step) and Numeral.of(step)?.to_float(-Int(@power_of_ten)) is not none
  if is_in_range { step } else { none }
}

pub fn Unit.unprefixed_reading(self, value: F64) -> F64? {
  claim identical(result, @unprefixed_step(value - @zero))

  @unprefixed_step(value - @zero)
}

// Converts a bound on a step. One that a float can't hold becomes 0 or an infinity.
pub fn Unit.unprefixed_bound(self, bound: F64) -> F64 { bound / @factor }

// Finishes the conversion from base units, for a number that's been rounded for writing.
pub fn Unit.prefixed(self, unprefixed: Figure) -> Figure {
  claim @is_prefixed(result, unprefixed)

  Figure { digits: unprefixed.digits, place: unprefixed.place - @power_of_ten }
}

// Whether `written` in this unit is exactly `unprefixed` in the unit without its power of ten, and
// has the very same digits.
pub spec fn Unit.is_prefixed(self, written: Figure, unprefixed: Figure) -> Bool {
  written.digits == unprefixed.digits and written.place + @power_of_ten == unprefixed.place
}

// Writing 1.1 mV for 1.1e-3 V, or for 1.1e3 µV, gives the very same float, or none for both.
pub proof fn only_the_total_power_matters(unit: Unit, number: Numeral, power: i32, moved: Numeral) {
  require moved.mantissa == number.mantissa
  require moved.exponent + power == number.exponent + unit.power_of_ten

  spec other = Unit { ..unit, power_of_ten: power }
  claim identical(other.step_to_base(moved), unit.step_to_base(number))
  claim identical(other.reading_to_base(moved), unit.reading_to_base(number))
}

// The 273.15 of °C has no part in an uncertainty, on its way in or out.
pub proof fn steps_ignore_the_zero(unit: Unit, step: Numeral, value: F64) {
  spec unshifted = Unit { ..unit, zero: 0.0 }
  claim identical(unit.step_to_base(step), unshifted.step_to_base(step))
  claim identical(unit.unprefixed_step(value), unshifted.unprefixed_step(value))
}
