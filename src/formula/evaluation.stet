// Evaluates a formula, and differentiates it with dual numbers.
pub module

import extra/dual { Dual, Elementary }
import ./poles { is_on_corner, is_on_pole, pole_margins }
import ./syntax { Formula, Function, Operation, Operator }

// A formula with the value of each of its steps. Where a step has none, that's a NaN or an
// infinity, unless rounding has moved it off the pole.
pub type Evaluation {
  pub readonly formula: Formula,
  pub readonly values: List<F64>,
  variables: Map<Text, F64>,
  margins: List<F64>,  // How near a pole or a corner each value may be.
  first_pole: Size?,
}

// The first step that has no finite value, or no finite derivative.
pub data Undefined { step: Size }

// The derivative isn't 0, but is too small for a float to hold.
pub data TooSmall {}

type Sloped = Dual<F64, 1>

// `offsets` has what was added to a variable to make its value, such as the zero of its scale.
pub fn Evaluation.new(
  take formula: Formula,
  variables: Map<Text, F64>,
  offsets: Map<Text, F64> = Map(),
) -> Evaluation {
  require formula.steps.all(step => step.operation is not :variable(name) or variables.has(name))

  claim identical(result.formula, old formula) and result.is_at(variables)

  var values = List<F64>()
  for at, step in formula.steps {
    invariant values.size == at
    invariant every done in 0..at {
      is_value(values[done], formula.steps[done].operation, values, variables)
    }

    values.push(match step.operation {
      :number(number) => number
      :variable(name) => variables.get(name) else panic("every variable has a value")
      :negate(operand) => -values[operand]
      :binary(operator, left, right) => combine(operator, values[left], values[right])
      :call(function, argument) => call(function, values[argument])
    })
  }

  margins = pole_margins(formula, values, offsets)
  first_pole = formula.steps.find_where(step => is_on_pole(step.operation, values, margins))
  Evaluation { formula, values, variables, margins, first_pole }
}

// Whether each step has the value that these variables give it.
pub spec fn Evaluation.is_at(self, variables: Map<Text, F64>) -> Bool {
  @values.size == @formula.steps.size and every at, step in @formula.steps {
    is_value(@values[at], step.operation, @values, variables)
  }
}

spec fn is_value(
  value: F64,
  operation: Operation,
  values: [F64],
  variables: Map<Text, F64>,
) -> Bool {
  match operation {
    :number(number) => identical(value, number)
    :variable(name) => identical(some(value), variables.get(name))
    :negate(operand) => operand < values.size and identical(value, -values[operand])
    :binary(operator, left, right) => max(left, right) < values.size
      and identical(value, combine(operator, values[left], values[right]))
    :call(function, argument) =>
      argument < values.size and identical(value, call(function, values[argument]))
  }
}

// Every step is checked, since a later one can hide an infinity, as in 1/(1/0).
pub fn Evaluation.value(self) -> F64 fails Undefined {
  claim succeeds == (@first_pole is none and every value in @values { value.is_finite() })
  claim if succeeds { identical(some(result), @values.last()) }

  if @values.find_where(value => not value.is_finite()) is some(step) {
    fail Undefined { step: min(step, @first_pole else step) }
  }

  if @first_pole is some(step) { fail Undefined { step } }
  @values[@values.size - 1]
}

// Returns the partial derivative with respect to a variable, which is 0 if the formula lacks it.
pub fn Evaluation.derivative(self, variable: Str) -> F64 fails Undefined | TooSmall {
  claim if succeeds { result.is_finite() }

  // Slopes are taken over a run of about the variable's size, so they're about the size of their
  // values. Over a run of 1, that of 1 / x at 1e200 would underflow. A power of two rounds nothing.
  reading = @variables.get(variable) else 0.0
  run = 1.0.ldexp(max(reading.frexp().1 - 1, 0))

  // A step that doesn't depend on the variable is none, and not a dual with a slope of 0. Otherwise
  // the infinite slope of sqrt(0) would spoil the derivative of x + sqrt(0).
  var duals = List<Sloped?>()
  for step in 0..@values.size {
    sloped = @differentiate(step, variable, run, duals)
    if sloped is some(number) and (not number.d[0].is_finite() or @has_corner_at(step, duals)) {
      fail Undefined { step }
    }

    duals.push(sloped)
  }

  last = duals[duals.size - 1] else return 0.0
  slope = combine(:divide, last.d[0], run)
  if not slope.is_finite() { fail TooSmall {} }
  slope
}

fn Evaluation.has_corner_at(self, step: Size, earlier: [Sloped?]) -> Bool {
  operation = @formula.steps[step].operation
  is_on_corner(operation, @values, @margins, operand => earlier[operand] is not none)
}

fn Evaluation.differentiate(
  self,
  step: Size,
  variable: Str,
  run: F64,
  earlier: [Sloped?],
) -> Sloped? {
  match @formula.steps[step].operation {
    :number(_) => none
    :variable(name) => if name == variable { Dual { v: @values[step], d: [run] } } else { none }
    :negate(operand) => -(try earlier[operand])
    :call(function, argument) => call(function, try earlier[argument])
    :binary(operator, left, right) => {
      if earlier[left] is none and earlier[right] is none { return none }
      if operator is :power { return @differentiate_power(step, left, right, earlier) }
      operate(
        operator,
        earlier[left] else fixed(@values[left]),
        earlier[right] else fixed(@values[right]),
      )
    }
  }
}

// The base's part is worked out with no logarithm, so that x^2 has a derivative at 0 and below.
fn Evaluation.differentiate_power(
  self,
  step: Size,
  base: Size,
  exponent: Size,
  earlier: [Sloped?],
) -> Sloped {
  var power = fixed(@values[step])
  if earlier[base] is some(varying) {
    // `pow` forms the power over its base, which may be out of range. That of a ratio of 1 isn't.
    power = if varying.v == 0.0 or combine(:divide, power.v, varying.v).is_finite() {
      varying.pow(@values[exponent])
    } else {
      (varying / fixed(varying.v)).pow(@values[exponent]) * power
    }
  }

  // A power of 0 stays 0 as its exponent moves.
  if earlier[exponent] is some(varying) and @values[step] != 0.0 {
    power.d[0] += @values[step] * @values[base].ln() * varying.d[0]
  }

  power
}

// Returns NaN for a product, a quotient or a power that underflows, since a later step could scale
// its zero back up to a size that matters.
fn combine(operator: Operator, left: F64, right: F64) -> F64 {
  value = operate(operator, left, right)
  can_vanish = operator is :add | :subtract or left == 0.0 or right == 0.0
  if can_vanish or value.abs() >= F64.smallest_normal() { value } else { F64.nan() }
}

fn fixed(value: F64) -> Sloped { Dual { v: value, d: [0.0] } }

// This treats an exponent as a constant.
internal fn operate<T: Elementary>(operator: Operator, left: T, right: T) -> T {
  match operator {
    :add => left + right
    :subtract => left - right
    :multiply => left * right
    :divide => left / right
    :power => left.pow(right.real())
  }
}

internal fn call<T: Elementary>(function: Function, argument: T) -> T {
  match function {
    :sqrt => argument.sqrt()
    :exp => argument.exp()
    :ln => argument.ln()
    :log10 => argument.log10()
    :sin => argument.sin()
    :cos => argument.cos()
    :tan => argument.tan()
    :asin => argument.asin()
    :acos => argument.acos()
    :atan => argument.atan()
  }
}
