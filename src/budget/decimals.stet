// Rounds numbers in decimal, since the float for one that's printed as 0.235 is just below the
// half. Each pair is a number's digits, and the power of ten to multiply them by.

// Returns the digits that a float prints as.
pub fn decimal_of(number: F64) -> (Int, Int) {
  number.decimal_digits() else panic("a budget's numbers are finite")
}

pub type Precision = Int where 1 <= it <= 6

// Rounds to the nearest with at most `count` significant digits. A half goes up.
pub fn nearest_with(count: Precision, digits: i128, power: Int) -> (Int, Int) {
  require digits >= 0

  claim is_nearest_with(count, result, digits, power)

  var step: i128 = 1, place = power
  while digits >= step * 10.pow(count) {
    invariant place >= power and step == 10.power(place - power) and step >= 1
    invariant place == power or digits >= step * 10.power(count - 1)

    step *= 10
    place += 1
  }

  (Int((2 * digits + step) / (2 * step)), place)
}

// Whether `rounded` ends at the number's digit `count`, or at its last if it has fewer, and is the
// nearest that does, or the higher of two.
pub spec fn is_nearest_with(count: Int, rounded: (Int, Int), digits: Int, power: Int) -> Bool {
  step = 10.power(rounded.1 - power)
  rounded.1 >= power
    and digits < step * 10.power(count)
    and (rounded.1 == power or digits >= step * 10.power(count - 1))
    and -step < 2 * (rounded.0 * step - digits) <= step
}
