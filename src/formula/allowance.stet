// Tells a real difference between two evaluations of a formula from one that's only rounding.
//
// No fixed tolerance can, since a result that should be zero is nothing but rounding, while a real
// difference can be a part in 10^12. So each step's rounding is followed through the formula.
// rounding.stet says how this differs from the other passes.
pub module

import extra/dual { Dual }
import ./evaluation { Evaluation, call, operate }
import ./rounding { step_rounding }
import ./syntax { Operation }

// How far rounding alone can set apart two evaluations' values, and each of their derivatives.
pub type Allowance { value: F64 = 0.0, derivatives: Map<Text, F64> = Map() }

pub fn Allowance.new(first: Evaluation, second: Evaluation) -> Allowance {
  require first.formula == second.formula

  var allowance = Allowance {}
  allowance.add(first, second)
  allowance.add(second, first)
  allowance
}

pub fn Allowance.covers_value(self, gap: F64) -> Bool { covers(@value, gap) }

pub fn Allowance.covers_derivative(self, variable: Str, gap: F64) -> Bool {
  covers(@derivatives.get(variable) else 0.0, gap)
}

// A bound that has overflowed says nothing, so it excuses nothing.
fn covers(bound: F64, gap: F64) -> Bool { gap == 0.0 or (bound.is_finite() and gap.abs() <= bound) }

// A number, and a first-order bound on how far rounding has moved it.
data Rounded { number: F64, error: F64 }

fn Rounded.times(self, other: Rounded) -> Rounded {
  number = @number * other.number
  carried = @error * other.number.abs() + other.error * @number.abs()
  Rounded { number, error: carried + step_rounding * number.abs() }
}

// Adds the rounding in one of the two evaluations.
fn Allowance.add(edit self, own: Evaluation, other: Evaluation) {
  steps = own.formula.steps
  errors = separating_errors(own, other)
  @value += errors[steps.size - 1]

  // This is the formula's derivative with respect to each step. A variable's is the sum of these
  // over the places where it appears.
  var slopes = List.filled(steps.size, Rounded { number: 1.0, error: 0.0 })
  for at, step in reverse steps {
    if step.operation is :variable(name) {
      @derivatives.get_or_insert(name, 0.0) += slopes[at].error
    }

    local = local_derivatives(own, at)
    for side, operand in operands(step.operation) {
      error = carried_error(local.d[side].d, step.operation, errors)
      slopes[operand] = slopes[at].times(Rounded { number: local.d[side].v, error })
    }
  }
}

// Bounds the rounding in each step's value. A step that's the same in both evaluations can't set
// them apart, so its rounding isn't counted, and can't hide a real difference in a smaller term.
fn separating_errors(own: Evaluation, other: Evaluation) -> List<F64> {
  var errors = List<F64>()
  for at, step in own.formula.steps {
    errors.push(
      if own.values[at] == other.values[at] {
        0.0
      } else {
        carried_error(local_derivatives(own, at).v.d, step.operation, errors)
          + step_rounding * own.values[at].abs()
      }
    )
  }

  errors
}

// Returns how far the operands' errors move a number that has these slopes along them.
fn carried_error(slopes: [F64; 2], operation: Operation, errors: [F64]) -> F64 {
  var total = 0.0
  for side, operand in operands(operation) {
    // An operand with no error may have an infinite slope, as in sqrt(0).
    if errors[operand] != 0.0 { total += slopes[side].abs() * errors[operand] }
  }

  total
}

fn operands(operation: Operation) -> List<Size> {
  match operation {
    :number(_) | :variable(_) => []
    :negate(operand) | :call(_, operand) => [operand]
    :binary(_, left, right) => [left, right]
  }
}

// Returns a step's first and second derivatives with respect to its operands, if it has any.
fn local_derivatives(evaluation: Evaluation, at: Size) -> Dual<Dual<F64, 2>, 2> {
  operation = evaluation.formula.steps[at].operation
  var point = [0.0, 0.0]
  for side, operand in operands(operation) { point[side] = evaluation.values[operand] }
  [left, right] = Dual.variables(Dual.variables(point))
  match operation {
    :number(_) | :variable(_) => left
    :negate(_) => -left
    :call(function, _) => call(function, left)
    // Only a positive base has a derivative along the exponent, which `operate` leaves out.
    :binary(:power, _, _) if point[0] > 0.0 => call(:exp, right * call(:ln, left))
    :binary(operator, _, _) => operate(operator, left, right)
  }
}
