// Finds the steps that have no value or no derivative, even if rounding has moved them off the
// point. No float is exactly 90°, and 10.3 - 10.1 - 0.2 isn't 0, so the floats alone would give
// tan(90°) a value. A step that's within its rounding of such a point is taken to be on it.
import ./evaluation { call, operate }
import ./rounding { step_rounding }
import ./syntax { Formula, Operation }

// Estimates how far rounding has moved each step from its value on paper. A variable that has had
// an offset added keeps that sum's rounding, however small its value is.
pub fn rounding_errors(formula: Formula, values: [F64], offsets: Map<Text, F64>) -> List<F64> {
  var errors = List<F64>()
  for at, step in formula.steps {
    value = values[at]
    own = step_rounding * value.abs()
    errors.push(match step.operation {
      :number(number) => if number == number.round() { 0.0 } else { own }
      :variable(name) => own + step_rounding * (offsets.get(name) else 0.0).abs()
      :negate(operand) => errors[operand]
      :call(function, argument) =>
        own + spread(values[argument], errors[argument], moved => call(function, moved))
      :binary(operator, left, right) => own
        + spread(values[left], errors[left], moved => operate(operator, moved, values[right]))
        + spread(values[right], errors[right], moved => operate(operator, values[left], moved))
    })
  }

  errors
}

// Returns how far a result moves if its operand is out by this much. A slope wouldn't do, since
// that of x^2 at 0 is 0, and that of sqrt is infinite. A side with no result doesn't count.
fn spread(operand: F64, error: F64, result_at: fn(F64) -> F64) -> F64 {
  middle = result_at(operand)
  below = (result_at(operand - error) - middle).abs()
  above = (result_at(operand + error) - middle).abs()
  below.max_ignoring_nan(above).max_ignoring_nan(0.0)
}

// Returns whether the step has no value.
pub fn is_on_pole(operation: Operation, values: [F64], errors: [F64]) -> Bool {
  match operation {
    :binary(:divide, _, operand) | :call(:ln | :log10, operand) =>
      values[operand].abs() <= errors[operand]
    :binary(:power, base, exponent) => values[base].abs() <= errors[base] and values[exponent] < 0.0
    :call(:tan, angle) => values[angle].cos_full_range().abs() <= errors[angle]
    else => false
  }
}

// Returns whether the step has no derivative along an operand that varies.
pub fn is_on_corner(
  operation: Operation,
  values: [F64],
  errors: [F64],
  varies: fn(Size) -> Bool,
) -> Bool {
  match operation {
    :call(:sqrt, argument) => varies(argument) and values[argument] <= errors[argument]
    :call(:asin | :acos, argument) =>
      varies(argument) and 1.0 - values[argument].abs() <= errors[argument]
    :binary(:power, base, exponent) if values[base].abs() <= errors[base] => (varies(base)
        and 0.0 < values[exponent] < 1.0)
      or (varies(exponent) and values[exponent].abs() <= errors[exponent])
    else => false
  }
}
