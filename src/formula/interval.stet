// Arithmetic on numbers that are only known to lie in an interval. Each result holds every answer
// that its operands allow. It has no width if they have none and nothing was rounded, so that a
// true 0 can be told from one that's only rounding.
pub module

// The numbers within `radius` of `middle`, times two to the `power`. The larger of the two is kept
// near 1, so that no product overflows or underflows.
pub type Interval { middle: F64, radius: F64, power: Int }

pub Interval is Equal

pub const zero: Interval = Interval { middle: 0.0, radius: 0.0, power: 0 }
pub const one: Interval = Interval { middle: 0.5, radius: 0.0, power: 1 }
pub const unbounded: Interval = Interval { middle: 0.0, radius: F64.infinity(), power: 0 }

pub fn Interval.new(middle: F64, radius: F64 = 0.0) -> Interval {
  normalized(middle, radius, 0, is_exact: true)
}

// `is_exact` is false if `middle` has just been rounded.
fn normalized(middle: F64, radius: F64, power: Int, is_exact: Bool) -> Interval {
  widened = if is_exact { radius } else { radius + F64.epsilon() * (middle.abs() + radius) }
  if not middle.is_finite() or not widened.is_finite() { return unbounded }
  shift = max(middle.abs(), widened).frexp().1
  Interval { middle: middle.ldexp(-shift), radius: widened.ldexp(-shift), power: power + shift }
}

pub fn Interval.is_zero(self) -> Bool { @middle == 0.0 and @radius == 0.0 }

pub fn Interval.has_zero(self) -> Bool { @middle.abs() <= @radius }

// Returns the least size that the number may have.
pub fn Interval.least(self) -> F64 { max(@middle.abs() - @radius, 0.0).ldexp(@power) }

// Returns the greatest size that the number may have. One that's too small for a float isn't 0.
pub fn Interval.most(self) -> F64 {
  if @is_zero() { return 0.0 }
  max((@middle.abs() + @radius).ldexp(@power), 0.0.nextafter(1.0))
}

pub fn Interval.negated(self) -> Interval { Interval { ..self, middle: -@middle } }

pub fn Interval.plus(self, other: Interval) -> Interval {
  if @is_zero() { return other }
  if other.is_zero() { return self }
  power = max(@power, other.power)
  (left, right) = (@middle.ldexp(@power - power), other.middle.ldexp(other.power - power))
  radius = @radius.ldexp(@power - power) + other.radius.ldexp(other.power - power)

  // A side that's 0 here may have been shifted out of range.
  sum = left + right
  is_exact = left != 0.0 and right != 0.0 and sum - left == right and sum - right == left
  normalized(sum, radius, power, is_exact)
}

pub fn Interval.times(self, other: Interval) -> Interval {
  if @is_zero() or other.is_zero() { return zero }
  product = @middle * other.middle
  radius = @middle.abs() * other.radius + @radius * (other.middle.abs() + other.radius)
  normalized(product, radius, @power + other.power, @middle.mul_add(other.middle, -product) == 0.0)
}

pub fn Interval.over(self, other: Interval) -> Interval {
  if other.has_zero() { return unbounded }
  quotient = @middle / other.middle
  radius = (@radius + quotient.abs() * other.radius) / (other.middle.abs() - other.radius)
  is_exact = quotient.mul_add(other.middle, -@middle) == 0.0
  normalized(quotient, radius, @power - other.power, is_exact)
}
