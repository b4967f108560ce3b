// Finds the coverage factor for a probability, by Student's t distribution.
import math { pi }
import ./sheet { Coverage, Percent }

// Returns the two-sided t, rounded to two decimals. `freedom` is none if it's infinite.
pub fn factor(percent: Percent, freedom: Int?) -> Coverage {
  require freedom is not some(count) or count >= 1

  // The answer, in hundredths, is above `low` and no more than `high`.
  var low = 0, high = 100
  while rounds_above(high, percent, freedom) { (low, high) = (high, 2 * high) }
  while high - low > 1 {
    middle = (low + high) / 2
    if rounds_above(middle, percent, freedom) { low = middle } else { high = middle }
  }

  F64(high) / 100.0
}

fn rounds_above(hundredths: Int, percent: Percent, freedom: Int?) -> Bool {
  probability_within((F64(hundredths) + 0.5) / 100.0, freedom) <= percent / 100.0
}

// The probability of a value from -t to t, by Abramowitz and Stegun's 26.7.3 and 26.7.4.
fn probability_within(t: F64, freedom: Int?) -> F64 {
  count = freedom else return (t / 2.0.sqrt()).erf()
  angle = (t / F64(count).sqrt()).atan()
  sine = angle.sin()

  var sum = 0.0, term = 1.0
  for step in (2 + count % 2)..=count by 2 {
    sum += term
    term *= F64(step - 1) / F64(step)

    // This multiplies by cos². A float for that would repeat its one rounding in every term.
    term -= term * sine * sine
  }

  if count % 2 == 0 { sine * sum } else { (angle + sine * angle.cos() * sum) * 2.0 / pi }
}
