// Finds the steps that have no value or no derivative, even if rounding has moved them off the
// point. No float is exactly 90°, and 10.3 - 10.1 - 0.2 isn't 0, so the floats alone would give
// tan(90°) a value. A step that's within its rounding of such a point is taken to be on it.
import ./evaluation { call, operate }
import ./rounding { furthest, is_whole, step_rounding }
import ./syntax { Formula, Operation }

// Estimates how far rounding has moved each step from its value on paper. rounding.stet says why
// this isn't a bound. A variable that has had an offset added keeps that sum's rounding, however
// small its value is.
pub fn pole_margins(formula: Formula, values: [F64], offsets: Map<Text, F64>) -> List<F64> {
  var margins = List<F64>()
  for at, step in formula.steps {
    value = values[at]
    own = step_rounding * value.abs()
    margins.push(match step.operation {
      :number(number) => if is_whole(number) { 0.0 } else { own }
      :variable(name) => own + step_rounding * (offsets.get(name) else 0.0).abs()
      :negate(operand) => margins[operand]
      :call(function, argument) => own
        + furthest(values[argument], margins[argument], none, moved => {
          (call(function, moved) - value).abs()
        })
      :binary(operator, left, right) => {
        along_left = furthest(values[left], margins[left], none, moved => {
          (operate(operator, moved, values[right]) - value).abs()
        })

        along_right = furthest(values[right], margins[right], none, moved => {
          (operate(operator, values[left], moved) - value).abs()
        })

        own + along_left + along_right
      }
    })
  }

  margins
}

// Returns whether the step has no value.
pub fn is_on_pole(operation: Operation, values: [F64], errors: [F64]) -> Bool {
  match operation {
    :binary(:divide, _, operand) | :call(:ln | :log10, operand) =>
      values[operand].abs() <= errors[operand]
    :binary(:power, base, exponent) => values[base].abs() <= errors[base] and values[exponent] < 0.0
    :call(:tan, angle) => values[angle].cos_full_range().abs() <= errors[angle]
    else => false
  }
}

// Returns whether the step has no derivative along an operand that varies.
pub fn is_on_corner(
  operation: Operation,
  values: [F64],
  errors: [F64],
  varies: fn(Size) -> Bool,
) -> Bool {
  match operation {
    :call(:sqrt, argument) => varies(argument) and values[argument] <= errors[argument]
    :call(:asin | :acos, argument) =>
      varies(argument) and 1.0 - values[argument].abs() <= errors[argument]
    :binary(:power, base, exponent) if values[base].abs() <= errors[base] => (varies(base)
        and 0.0 < values[exponent] < 1.0)
      or (varies(exponent) and values[exponent].abs() <= errors[exponent])
    else => false
  }
}
