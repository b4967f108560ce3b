// Finds an interval around each of a formula's derivatives on paper. It follows the chain rule down
// from the last step, so one pass serves every variable, and it shares no rounding with the dual
// numbers that it's there to check. rounding.stet says how it differs from the other passes.
pub module

import ./evaluation { Evaluation, call }
import ./interval { Interval, one, unbounded, zero }
import ./rounding { is_small_whole, step_rounding }
import ./syntax { Function, Operation }

// `drift` bounds the rounding in each step's value. `is_whole` and `are_equal` say what's known of
// the variables on paper. A variable that the formula lacks has no entry.
pub fn derivative_intervals(
  evaluation: Evaluation,
  drift: [F64],
  is_whole: fn(Str) -> Bool,
  are_equal: fn(Str, Str) -> Bool,
) -> Map<Text, Interval> {
  steps = evaluation.formula.steps
  operands = operands_of(evaluation, drift, is_whole, are_equal)

  // These are the formula's derivatives with respect to each step.
  var slopes = List.filled(steps.size, one), totals = Map<Text, Interval>()
  for at, step in reverse steps {
    (slope, own) = (slopes[at], operands[at])
    match step.operation {
      :number(_) => {}
      :variable(name) => totals[name] = slope.plus(totals.get(name) else zero)
      :negate(operand) => slopes[operand] = slope.negated()
      :call(function, argument) =>
        slopes[argument] = slope.times(along_argument(function, operands[argument], own))
      :binary(operator, left, right) => {
        (first, second) = (operands[left], operands[right])
        (along_left, along_right) = match operator {
          :add => (one, one)
          :subtract => (one, one.negated())
          :multiply => (second.interval(), first.interval())
          :divide => (one.over(second.interval()), own.interval().over(second.interval()).negated())
          :power => (along_base(first, second, own), along_exponent(first, second, own))
        }

        slopes[left] = slope.times(along_left)
        slopes[right] = slope.times(along_right)
      }
    }
  }

  totals
}

// A step's value, and how far that may be from its value on paper.
data Operand { value: F64, error: F64 }

fn Operand.interval(self) -> Interval { Interval(@value, @error) }

fn Operand.is_zero(self) -> Bool { @value == 0.0 and @error == 0.0 }

// Gives each step its drift, or none at all if it's known to be exact.
fn operands_of(
  evaluation: Evaluation,
  drift: [F64],
  is_whole: fn(Str) -> Bool,
  are_equal: fn(Str, Str) -> Bool,
) -> List<Operand> {
  steps = evaluation.formula.steps
  var operands = List<Operand>()
  for at, step in steps {
    value = evaluation.values[at]
    is_exact = match step.operation {
      :variable(name) => is_whole(name) and is_small_whole(value)
      :binary(:subtract | :divide, left, right)
        if steps[left].operation is :variable(first)
          and steps[right].operation is :variable(second)
          and are_equal(first, second) => true
      else => has_no_rounding(step.operation, value, operands)
    }

    operands.push(Operand { value, error: if is_exact { 0.0 } else { drift[at] } })
  }

  operands
}

// Whether a step takes exact whole numbers to another, or a true 0 to 0. Without this, the 0 of
// cos(2 * x) or 1 - cos(x) at 0 would pass for rounding.
fn has_no_rounding(operation: Operation, value: F64, earlier: [Operand]) -> Bool {
  match operation {
    :number(_) | :variable(_) => false
    :negate(operand) => earlier[operand].error == 0.0

    // For a larger argument, a result may only have been rounded to a whole number.
    :call(_, argument) => earlier[argument].error == 0.0
      and earlier[argument].value.abs() <= 1.0
      and is_small_whole(value)
    :binary(operator, left, right) => {
      (first, second) = (earlier[left], earlier[right])
      (first.error == 0.0 and second.error == 0.0 and is_small_whole(value)) or match operator {
        :add | :subtract => false
        :multiply => first.is_zero() or second.is_zero()
        :divide | :power => first.is_zero() and second.value.abs() > second.error
      }
    }
  }
}

fn along_argument(function: Function, argument: Operand, result: Operand) -> Interval {
  (x, y) = (argument.interval(), result.interval())
  match function {
    :sqrt => Interval(0.5).over(y)
    :exp => y
    :ln => one.over(x)
    :log10 => one.over(x.times(rounded(10.0.ln(), 0.0)))
    :sin => wave(:cos, argument)
    :cos => wave(:sin, argument).negated()
    :tan => one.plus(y.times(y))
    :asin => one.over(wave(:cos, result))
    :acos => one.over(wave(:sin, result)).negated()
    :atan => one.over(one.plus(x.times(x)))
  }
}

// Neither a sine nor a cosine moves further than its angle does.
fn wave(function: Function, angle: Operand) -> Interval {
  value = call(function, angle.value)
  if angle.is_zero() { Interval(value) } else { rounded(value, angle.error) }
}

fn rounded(value: F64, error: F64) -> Interval {
  Interval(value, error + step_rounding * value.abs())
}

// This is n·x^(n - 1).
fn along_base(base: Operand, exponent: Operand, power: Operand) -> Interval {
  (x, n) = (base.interval(), exponent.interval())
  if not x.has_zero() { return n.times(power.interval()).over(x) }

  excess = exponent.value - 1.0
  if exponent.is_zero() or (excess == 0.0 and exponent.error == 0.0) { return n }
  if excess <= exponent.error { return unbounded }
  if base.is_zero() { return zero }
  reach = base.value.abs() + base.error
  steepest = max(reach.pow(excess - exponent.error), reach.pow(excess + exponent.error))
  n.times(Interval(0.0, steepest + F64.smallest_normal()))
}

// This is x^n·ln(x).
fn along_exponent(base: Operand, exponent: Operand, power: Operand) -> Interval {
  logarithm = if not base.interval().has_zero() {
    rounded(base.value.ln(), base.error / (base.value - base.error))
  } else if exponent.value > exponent.error {
    // From 0 to b, the product is no larger than b^n·(|ln(b)| + 1/n).
    reach = base.value.abs() + base.error
    Interval(0.0, reach.ln().abs() + 1.0 / (exponent.value - exponent.error))
  } else {
    unbounded
  }

  power.interval().times(logarithm)
}
