// Works out the dimension of each sensitivity coefficient by the rules of differentiation, and
// checks it against the output's declared unit.
import formula/evaluation { Evaluation }
import formula/syntax { Formula, Operation }
import units/dimension { Dimension, DimensionError, dimensionless }
import units/symbols { coherent_unit }
import ./sheet { Mistake, Quantity, Sheet }

// Fails if any input's coefficient contradicts the model, or the model contradicts itself.
pub fn check_dimensions(sheet: Sheet, evaluation: Evaluation) fails Mistake {
  claim succeeds == dimensions_agree(sheet, evaluation)

  line = sheet.model.line
  dimensions = step_dimensions(sheet, evaluation)
  rejections = rejected_coefficients(sheet, dimensions) catch error {
    fail Mistake { line, message: "a sensitivity coefficient {error.message}" }
  }

  // A wrong term that has only constants, as in V + 1, is in no coefficient.
  var reasons = rejections.map(rejected => rejected.describe(sheet.model.output))
  if contradiction(sheet, dimensions) is some(cause) { reasons.insert(0, cause) }
  if not reasons.is_empty() { fail Mistake { line, message: reasons.join("\n  ") } }
}

// One wrong unit can spoil several coefficients, and any of their inputs may be the one to mend.
fn rejected_coefficients(sheet: Sheet, dimensions: [Dimension]) -> List<Rejected> {
  // Just the inputs whose coefficients are wrong are named, each with both dimensions.
  claim if succeeds {
    coefficient_terms(sheet.model.formula, dimensions) returns terms
      and (every rejected in result { rejected.is_deserved(sheet, terms) })
      and every name, quantity in sheet.quantities {
        if is_contradicted(sheet, terms, name, quantity) {
          any rejected in result { rejected.input == name }
        }
      }
  }

  claim if fails and coefficient_terms(sheet.model.formula, dimensions) returns terms {
    any name, quantity in sheet.quantities { is_contradicted(sheet, terms, name, quantity) }
  }

  terms = coefficient_terms(sheet.model.formula, dimensions)
  var rejections = List<Rejected>()
  for name, quantity in sheet.quantities {
    invariant every rejected in rejections { rejected.is_deserved(sheet, terms) }
    invariant every done, input in sheet.quantities {
      if not _rest.has(done) and is_contradicted(sheet, terms, done, input) {
        any rejected in rejections { rejected.input == done }
      }
    }

    if quantity.is_input and terms.get(name) is some(found) {
      accept(
        name, found, sheet.model.unit.dimension, quantity.unit.dimension,
      ) catch Rejected(rejected) {
        rejections.push(rejected)
      }
    }
  }

  rejections
}

type Rejected { input: Text, found: Dimension, required: Dimension }

spec fn Rejected.is_deserved(self, sheet: Sheet, terms: Map<Text, List<Dimension>>) -> Bool {
  sheet.quantities.get(@input) is some(quantity)
    and is_contradicted(sheet, terms, @input, quantity)
    and terms.get(@input) is some(found)
    and found.has(@found)
    and is_quotient(@required, sheet.model.unit.dimension, quantity.unit.dimension)
    and @found != @required
}

// Both dimensions are in base units, so that they can be compared.
fn Rejected.describe(self, output: Str) -> Text {
  "the sensitivity coefficient of {@input} has dimension {@found.in_base_units()}, but "
    + "{output}/{@input} has dimension {@required.in_base_units()}"
}

spec fn is_quotient(coefficient: Dimension, output: Dimension, input: Dimension) -> Bool {
  every base in 0..7 {
    coefficient.exponents[base] == output.exponents[base] - input.exponents[base]
  }
}

// Fails unless each term of a coefficient has the output's dimension minus the input's.
fn accept(name: Str, terms: [Dimension], output: Dimension, input: Dimension) {
  claim succeeds == every term in terms { is_quotient(term, output, input) }
  claim if fails Rejected(rejected) {
    rejected.input == name
      and terms.has(rejected.found)
      and is_quotient(rejected.required, output, input)
      and rejected.found != rejected.required
  }

  for found in terms {
    required = output.over(input)
    if found != required { fail Rejected { input: name, found, required } }
  }
}

// Returns the dimension of each step. A sum gets its left side's, even if the right side disagrees,
// so that the coefficients can still be worked out and the input at fault can be named.
fn step_dimensions(sheet: Sheet, evaluation: Evaluation) -> List<Dimension> {
  claim if succeeds {
    result.size == sheet.model.formula.steps.size and every at, step in sheet.model.formula.steps {
      follows_rule(sheet, evaluation, result, step.operation, result[at])
    }
  }

  formula = sheet.model.formula
  var dimensions = List<Dimension>(), varies = List<Bool>()
  for at, step in formula.steps {
    invariant dimensions.size == at
    invariant every done in 0..at {
      follows_rule(sheet, evaluation, dimensions, formula.steps[done].operation, dimensions[done])
    }

    varies.push(match step.operation {
      :number(_) => false
      :variable(name) => sheet.quantity(name).is_input
      :negate(operand) | :call(_, operand) => varies[operand]
      :binary(_, left, right) => varies[left] or varies[right]
    })

    for operand in dimensionless_operands(step.operation, varies) {
      if dimensions[operand] != dimensionless {
        message = "{formula.quote(at)} needs {formula.quote(operand)} to be dimensionless, but it "
          + "has dimension {coherent_unit(dimensions[operand])}"
        fail Mistake { line: sheet.model.line, message }
      }
    }

    found = dimension_of(step.operation, sheet, evaluation, dimensions) catch error {
      var message = "the unit of {formula.quote(at)} {error.message}"
      if error is :fractional and step.operation is :call(:sqrt, base) | :binary(:power, base, _) {
        message.add(", since {formula.quote(base)} has dimension {coherent_unit(dimensions[base])}")
      }

      fail Mistake { line: sheet.model.line, message }
    }

    dimensions.push(found)
  }

  dimensions
}

// If an exponent depends on an input, so would the power's dimension, unless its base has none.
fn dimensionless_operands(operation: Operation, varies: [Bool]) -> List<Size> {
  match operation {
    :call(function, argument) if function is not :sqrt => [argument]
    :binary(:power, base, exponent) => if varies[exponent] { [exponent, base] } else { [exponent] }
    else => []
  }
}

fn dimension_of(
  operation: Operation,
  sheet: Sheet,
  evaluation: Evaluation,
  earlier: [Dimension],
) -> Dimension {
  match operation {
    :number(_) => dimensionless
    :variable(name) => sheet.quantity(name).unit.dimension
    :negate(operand) | :binary(:add | :subtract, operand, _) => earlier[operand]
    :binary(:multiply, left, right) => earlier[left].times(earlier[right])
    :binary(:divide, left, right) => earlier[left].over(earlier[right])
    :binary(:power, base, exponent) => earlier[base].power(evaluation.values[exponent])
    :call(:sqrt, argument) => earlier[argument].power(0.5)
    :call(_, _) => dimensionless
  }
}

// A coefficient is a sum with a term for each place where its variable appears. This returns each
// term's dimension, by following the chain rule down from the last step.
fn coefficient_terms(formula: Formula, dimensions: [Dimension]) -> Map<Text, List<Dimension>> {
  // No variable escapes the check for want of a term.
  claim if succeeds {
    every step in formula.steps {
      if step.operation is :variable(name) { result.get(name) is some(found) and found.size > 0 }
    }
  }

  var terms = Map<Text, List<Dimension>>()

  // This is the dimension of the formula's derivative with respect to each step.
  var slopes = List.filled(formula.steps.size, dimensionless)
  for at, step in reverse formula.steps {
    slope = slopes[at]
    match step.operation {
      :number(_) => {}
      :variable(name) => terms.get_or_insert(name, []).push(slope)
      :negate(operand) => slopes[operand] = slope
      :binary(:add | :subtract, left, right) => {
        slopes[left] = slope
        slopes[right] = slope
      }
      :binary(:multiply | :divide | :power, left, right) => {
        slopes[left] = slope.times(dimensions[at].over(dimensions[left]))
        slopes[right] = slope.times(dimensions[at].over(dimensions[right]))
      }
      :call(_, argument) =>
        slopes[argument] = slope.times(dimensions[at].over(dimensions[argument]))
    }
  }

  terms
}

// Describes the first sum whose sides disagree, or else a formula that disagrees with its output.
fn contradiction(sheet: Sheet, dimensions: [Dimension]) -> Text? {
  claim (result is none)
    == (adds_like_to_like(sheet.model.formula, dimensions)
      and dimensions.last() == sheet.model.unit.dimension)

  model = sheet.model
  for step in model.formula.steps {
    :binary(:add | :subtract, left, right) = step.operation else continue
    if dimensions[left] != dimensions[right] {
      return "{model.formula.quote(left)} has dimension {coherent_unit(dimensions[left])}, but "
        + "{model.formula.quote(right)} has dimension {coherent_unit(dimensions[right])}, so they "
        + "can't be added or subtracted"
    }
  }

  whole = dimensions[dimensions.size - 1]
  if whole == model.unit.dimension { return none }
  "the formula has dimension {coherent_unit(whole)}, but {model.output} is in {model.written_unit}"
}

// The formula keeps the rules of dimensions from its readings to its output, and each term of each
// input's coefficient has the output's dimension minus the input's.
pub spec fn dimensions_agree(sheet: Sheet, evaluation: Evaluation) -> Bool {
  formula = sheet.model.formula
  step_dimensions(sheet, evaluation) returns dimensions
    and dimensions.size == formula.steps.size
    and (every at, step in formula.steps {
      follows_rule(sheet, evaluation, dimensions, step.operation, dimensions[at])
    })
    and adds_like_to_like(formula, dimensions)
    and dimensions.last() == sheet.model.unit.dimension
    and coefficient_terms(formula, dimensions) returns terms
    and every name, quantity in sheet.quantities {
      not is_contradicted(sheet, terms, name, quantity)
    }
}

// Whether a step's dimension follows from those of its operands. A sum's right side is left to
// `adds_like_to_like`.
spec fn follows_rule(
  sheet: Sheet,
  evaluation: Evaluation,
  dimensions: [Dimension],
  operation: Operation,
  own: Dimension,
) -> Bool {
  match operation {
    :number(_) => own == dimensionless
    :variable(name) =>
      sheet.quantities.get(name) is some(quantity) and own == quantity.unit.dimension
    :negate(operand) | :binary(:add | :subtract, operand, _) => dimensions.get(operand) == own
    :binary(:multiply, left, right) =>
      max(left, right) < dimensions.size and is_quotient(dimensions[left], own, dimensions[right])
    :binary(:divide, left, right) =>
      max(left, right) < dimensions.size and is_quotient(own, dimensions[left], dimensions[right])
    :binary(:power, base, exponent) => base < dimensions.size
      and dimensions.get(exponent) == dimensionless
      and evaluation.values.get(exponent) is some(power)
      and is_power(own, dimensions[base], power)
    :call(:sqrt, argument) =>
      argument < dimensions.size and is_power(own, dimensions[argument], 0.5)
    :call(_, argument) => dimensions.get(argument) == dimensionless and own == dimensionless
  }
}

spec fn is_power(raised: Dimension, plain: Dimension, power: F64) -> Bool {
  every base in 0..7 {
    F64(raised.exponents[base]) == F64(plain.exponents[base]) * power
  }
}

spec fn adds_like_to_like(formula: Formula, dimensions: [Dimension]) -> Bool {
  every step in formula.steps {
    if step.operation is :binary(:add | :subtract, left, right) {
      dimensions.get(left) == dimensions.get(right)
    }
  }
}

// Whether this is an input, and a term of its coefficient has the wrong dimension.
spec fn is_contradicted(
  sheet: Sheet,
  terms: Map<Text, List<Dimension>>,
  name: Str,
  quantity: Quantity,
) -> Bool {
  quantity.is_input and terms.get(name) is some(found) and any term in found {
    not is_quotient(term, sheet.model.unit.dimension, quantity.unit.dimension)
  }
}
