// Bounds how far rounding may have moved each step of a formula from its value on paper.
// rounding.stet says how this differs from the other passes.
pub module

import math { pi }
import ./evaluation { Evaluation, call, operate }
import ./poles { is_on_pole }
import ./rounding { furthest, is_small_whole, step_rounding }
import ./syntax { Formula }

// `variable_error` bounds the rounding in a variable's value. If any step has no bound, they're
// all infinite.
pub fn drift_bounds(evaluation: Evaluation, variable_error: fn(Str) -> F64) -> List<F64> {
  (formula, values) = (evaluation.formula, evaluation.values)
  var errors = List<F64>()
  for at, step in formula.steps {
    value = values[at]

    // Floats get no finer below their range, so exp(-800) is a 0 that isn't exact.
    own = step_rounding * max(value.abs(), F64.smallest_normal())
    error = match step.operation {
      :number(number) => if is_typed_exactly(formula, at, number) { 0.0 } else { own }
      :variable(name) => variable_error(name)
      :negate(operand) => errors[operand]

      // An operand that may be out by 1 has turning points between its ends.
      :call(:sin | :cos | :asin | :acos, argument) if errors[argument] >= 1.0 => own + pi
      :binary(:power, base, exponent) if values[base] < 0.0 and errors[exponent] >= 1.0 =>
        F64.infinity()

      :call(function, argument) => {
        edge = if function is :asin | :acos { 1.0.copysign(values[argument]) } else { 0.0 }
        own + furthest(values[argument], errors[argument], edge, moved => {
          (call(function, moved) - value).abs()
        })
      }
      :binary(operator, left, right) => own + furthest(values[left], errors[left], 0.0, first => {
        furthest(values[right], errors[right], 0.0, second => {
          (operate(operator, first, second) - value).abs()
        })
      })
    }

    if not error.is_finite() or is_on_pole(step.operation, values, errors) {
      return List.filled(values.size, F64.infinity())
    }

    errors.push(error)
  }

  errors
}

// A longer number may only have been rounded to a whole one, as 429228004229873.02 is.
fn is_typed_exactly(formula: Formula, at: Size, number: F64) -> Bool {
  digits = formula.quote(at).bytes.count(byte => byte.is_digit())
  is_small_whole(number) and digits <= 15
}
