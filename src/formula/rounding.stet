// Has what's shared by the four passes that follow the floats' rounding through a formula. Each
// serves a different rule, and would break it if it counted rounding as another does.
//
// - `poles.pole_margins` says how near a pole or a corner a step may be before it's taken to be on
//   it. A wider margin refuses a sheet whatever its uncertainty, so this is an estimate and not a
//   bound. It moves one operand at a time, and takes any whole number in the formula as exact.
// - `drift.drift_bounds` keeps the value within its uncertainty of the one on paper, so it must
//   never fall short. It moves both operands at once, and counts what's lost below a float's range.
//   Only a whole number that's typed with up to 15 digits is exact.
// - `slopes.derivative_intervals` keeps the combined uncertainty within 0.1 % of the one on paper.
//   It starts from the drift's bounds. But an uncertainty of 0 passes only if it has no rounding at
//   all, so this also finds the readings and the steps that are exact. The value's rule doesn't
//   need those, since it lets an uncertainty of 0 through.
// - `allowance.separating_errors` says whether two evaluations differ by more than rounding, as
//   those for the two meanings of °C may. It mustn't excuse a real difference, so it's first order,
//   and counts nothing for a step that's the same in both, however far that is from paper.
//
// The intervals are there to check the dual numbers, so those two share no rule of differentiation.
pub module

// The part of its result by which one step may be out, which is a few units in the last place.
pub const step_rounding: F64 = 4.0 * F64.epsilon()

internal fn is_whole(number: F64) -> Bool { number == number.round() }

// Any larger float may only have been rounded to a whole number.
internal fn is_small_whole(number: F64) -> Bool { is_whole(number) and number.abs() < 1e15 }

// Returns the greatest distance that an operand gives if it's out by up to `error`. A slope
// wouldn't do, since that of x^2 at 0 is 0, and that of sqrt is infinite. `edge` is where the step
// turns or its domain ends, if that's to be tried too. An operand with no result doesn't count.
internal fn furthest(operand: F64, error: F64, edge: F64?, distance_at: fn(F64) -> F64) -> F64 {
  var greatest = 0.0
  for moved in [operand - error, operand, operand + error] {
    greatest = greatest.max_ignoring_nan(distance_at(moved))
  }

  if edge is some(point) and (point - operand).abs() < error {
    greatest.max_ignoring_nan(distance_at(point))
  } else {
    greatest
  }
}
