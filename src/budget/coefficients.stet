// Works out the dimension of each sensitivity coefficient by the rules of differentiation, and
// checks it against the output's declared unit.
import formula/evaluation { Evaluation }
import formula/syntax { Formula }
import units/dimension { Dimension, DimensionError, dimensionless }
import units/symbols { coherent_unit }
import ./sheet { Mistake, Sheet }

// Fails if any input's coefficient contradicts the model, or the model contradicts itself.
pub fn check_dimensions(sheet: Sheet, evaluation: Evaluation) fails Mistake {
  line = sheet.model.line
  dimensions = step_dimensions(sheet, evaluation)
  rejections = rejected_coefficients(sheet, dimensions) catch error {
    fail Mistake { line, message: "a sensitivity coefficient {error.message}" }
  }

  // A wrong term that has only constants, as in V + 1, is in no coefficient.
  var reasons = rejections.map(rejected => rejected.describe(sheet.model.output))
  if contradiction(sheet, dimensions) is some(cause) { reasons.insert(0, cause) }
  if not reasons.is_empty() { fail Mistake { line, message: reasons.join("\n  ") } }
}

// One wrong unit can spoil several coefficients, and any of their inputs may be the one to mend.
fn rejected_coefficients(sheet: Sheet, dimensions: [Dimension]) -> List<Rejected> {
  terms = coefficient_terms(sheet.model.formula, dimensions)
  var rejections = List<Rejected>()
  for name, quantity in sheet.quantities {
    if quantity.uncertainty is not none and terms.get(name) is some(found) {
      accept(
        name, found, sheet.model.unit.dimension, quantity.unit.dimension,
      ) catch Rejected(rejected) {
        rejections.push(rejected)
      }
    }
  }

  rejections
}

type Rejected { input: Text, found: Dimension, required: Dimension }

// Both dimensions are in base units, so that they can be compared.
fn Rejected.describe(self, output: Str) -> Text {
  "the sensitivity coefficient of {@input} has dimension {@found.in_base_units()}, but "
    + "{output}/{@input} has dimension {@required.in_base_units()}"
}

spec fn is_quotient(coefficient: Dimension, output: Dimension, input: Dimension) -> Bool {
  every base in 0..7 {
    coefficient.exponents[base] == output.exponents[base] - input.exponents[base]
  }
}

// Fails unless each term of a coefficient has the output's dimension minus the input's.
fn accept(name: Str, terms: [Dimension], output: Dimension, input: Dimension) {
  claim succeeds == every term in terms { is_quotient(term, output, input) }
  claim if fails Rejected(rejected) {
    rejected.input == name
      and terms.has(rejected.found)
      and is_quotient(rejected.required, output, input)
      and rejected.found != rejected.required
  }

  for found in terms {
    required = output.over(input)
    if found != required { fail Rejected { input: name, found, required } }
  }
}

// Returns the dimension of each step. A sum gets its left side's, even if the right side disagrees,
// so that the coefficients can still be worked out and the input at fault can be named.
fn step_dimensions(sheet: Sheet, evaluation: Evaluation) -> List<Dimension> {
  formula = sheet.model.formula
  var dimensions = List<Dimension>(), varies = List<Bool>()
  for at, step in formula.steps {
    varies.push(match step.operation {
      :number(_) => false
      :variable(name) => sheet.quantity(name).uncertainty is not none
      :negate(operand) | :call(_, operand) => varies[operand]
      :binary(_, left, right) => varies[left] or varies[right]
    })

    for operand in dimensionless_operands(step.operation, varies) {
      if dimensions[operand] != dimensionless {
        message = "{formula.quote(at)} needs {formula.quote(operand)} to be dimensionless, but it "
          + "has dimension {coherent_unit(dimensions[operand])}"
        fail Mistake { line: sheet.model.line, message }
      }
    }

    found = dimension_of(step.operation, sheet, evaluation, dimensions) catch error {
      fail Mistake {
        line: sheet.model.line,
        message: "the unit of {formula.quote(at)} {error.message}",
      }
    }

    dimensions.push(found)
  }

  dimensions
}

// If an exponent depends on an input, so would the power's dimension, unless its base has none.
fn dimensionless_operands(operation: syntax.Operation, varies: [Bool]) -> List<Size> {
  match operation {
    :call(function, argument) if function is not :sqrt => [argument]
    :binary(:power, base, exponent) => if varies[exponent] { [exponent, base] } else { [exponent] }
    else => []
  }
}

fn dimension_of(
  operation: syntax.Operation,
  sheet: Sheet,
  evaluation: Evaluation,
  earlier: [Dimension],
) -> Dimension {
  match operation {
    :number(_) => dimensionless
    :variable(name) => sheet.quantity(name).unit.dimension
    :negate(operand) | :binary(:add | :subtract, operand, _) => earlier[operand]
    :binary(:multiply, left, right) => earlier[left].times(earlier[right])
    :binary(:divide, left, right) => earlier[left].over(earlier[right])
    :binary(:power, base, exponent) => earlier[base].power(evaluation.values[exponent])
    :call(:sqrt, argument) => earlier[argument].power(0.5)
    :call(_, _) => dimensionless
  }
}

// A coefficient is a sum with a term for each place where its variable appears. This returns each
// term's dimension, by following the chain rule down from the last step.
fn coefficient_terms(formula: Formula, dimensions: [Dimension]) -> Map<Text, List<Dimension>> {
  var terms = Map<Text, List<Dimension>>()

  // This is the dimension of the formula's derivative with respect to each step.
  var slopes = List.filled(formula.steps.size, dimensionless)
  for at, step in reverse formula.steps {
    slope = slopes[at]
    match step.operation {
      :number(_) => {}
      :variable(name) => terms.get_or_insert(name, []).push(slope)
      :negate(operand) => slopes[operand] = slope
      :binary(:add | :subtract, left, right) => {
        slopes[left] = slope
        slopes[right] = slope
      }
      :binary(:multiply | :divide | :power, left, right) => {
        slopes[left] = slope.times(dimensions[at].over(dimensions[left]))
        slopes[right] = slope.times(dimensions[at].over(dimensions[right]))
      }
      :call(_, argument) =>
        slopes[argument] = slope.times(dimensions[at].over(dimensions[argument]))
    }
  }

  terms
}

// Describes the first sum whose sides disagree, or else a formula that disagrees with its output.
fn contradiction(sheet: Sheet, dimensions: [Dimension]) -> Text? {
  model = sheet.model
  for step in model.formula.steps {
    :binary(:add | :subtract, left, right) = step.operation else continue
    if dimensions[left] != dimensions[right] {
      return "{model.formula.quote(left)} has dimension {coherent_unit(dimensions[left])}, but "
        + "{model.formula.quote(right)} has dimension {coherent_unit(dimensions[right])}, so they "
        + "can't be added or subtracted"
    }
  }

  whole = dimensions[dimensions.size - 1]
  if whole == model.unit.dimension { return none }
  "the formula has dimension {coherent_unit(whole)}, but {model.output} is in {model.written_unit}"
}
