// Bounds how far rounding may have moved the printed value and the combined uncertainty from those
// on paper, and refuses a sheet that needs more digits than the program holds.
import formula/drift
import formula/evaluation { Evaluation }
import formula/interval { Interval }
import formula/rounding { step_rounding }
import formula/slopes
import units/unit { Unit }
import ./listing { listing_error }
import ./sheet { Celsius, Mistake, Sheet }

// The value's error and the combined uncertainty are in the output's unit without its power of ten.
pub type Precision {
  pub readonly float_error: F64,  // How far the floats' rounding may have moved the value.
  pub readonly combined_on_paper: Bounds,
  // This is in base units, and has just the quantities that the formula uses.
  sensitivities_on_paper: Map<Text, Interval>,
}

pub data Bounds { least: F64, most: F64 }

// `value` is the evaluation's, in the output's unit without its power of ten.
pub fn Precision.new(
  sheet: Sheet,
  celsius: Celsius,
  evaluation: Evaluation,
  value: F64,
) -> Precision {
  step_drifts = drift.drift_bounds(evaluation, name => {
    quantity = sheet.quantity(name)
    conversion_error(quantity.unit, quantity.value(celsius), celsius)
  })

  sensitivities = slopes.derivative_intervals(
    evaluation,
    step_drifts,
    name => sheet.quantity(name).is_whole(celsius),
    (first, second) => sheet.quantity(first).is_equal_to(sheet.quantity(second)),
  )

  (unit, last) = (sheet.model.unit, evaluation.values.size - 1)
  in_base_units = step_drifts[last] + conversion_error(unit, evaluation.values[last], celsius)
  Precision {
    // Even with all of a float's digits, the value is rounded as it's written in decimal.
    float_error: unit.unprefixed_bound(in_base_units) + step_rounding * value.abs(),
    combined_on_paper: combined_bounds(sheet, sensitivities),
    sensitivities_on_paper: sensitivities,
  }
}

// Fails if rounding could spoil the output's value, as it's printed with no `digits` line, or its
// combined uncertainty.
pub fn Precision.check_digits(self, output: Str, combined: F64) fails Mistake {
  if not (combined == 0.0 or @float_error + listing_error(combined) <= combined) {
    fail needs_digits("{output} by more than its combined standard uncertainty")
  }

  // A printed 0 only passes if it can't be anything else on paper.
  if not (0.999 * @combined_on_paper.most <= combined <= 1.001 * @combined_on_paper.least) {
    fail needs_digits("the combined standard uncertainty by more than 0.1 %")
  }
}

fn needs_digits(movement: Str) -> Mistake {
  message = "the sheet needs more digits than the program holds, since rounding could move "
    + "{movement}: budget the offset from a nominal value instead"
  Mistake { message }
}

// Returns whether the formula uses a quantity, but its coefficient is 0, or so near that rounding
// can't tell.
pub fn Precision.may_be_zero(self, name: Str, sensitivity: F64) -> Bool {
  on_paper = @sensitivities_on_paper.get(name) else return false
  sensitivity == 0.0 or on_paper.has_zero()
}

fn combined_bounds(sheet: Sheet, sensitivities: Map<Text, Interval>) -> Bounds {
  unit = sheet.model.unit
  unit_size = converted(unit.factor, unit.factor_terms)
  var bounds = Bounds { least: 0.0, most: 0.0 }
  for name, sensitivity in sensitivities {
    quantity = sheet.quantity(name)
    for source in quantity.sources {
      uncertainty =
        converted(source.uncertainty, quantity.unit.factor_terms + source.factor_terms())
      contribution = sensitivity.times(uncertainty).over(unit_size)
      bounds.least = bounds.least.hypot(contribution.least())
      bounds.most = bounds.most.hypot(contribution.most())
    }
  }

  bounds
}

// A number that has the rounding of a unit's size in it.
fn converted(number: F64, factor_terms: F64) -> Interval {
  Interval(number).times(Interval(1.0, step_rounding * (1.0 + factor_terms)))
}

// Bounds, in base units, the rounding in a conversion to or from a unit.
fn conversion_error(unit: Unit, base_value: F64, celsius: Celsius) -> F64 {
  zero = if celsius is :absolute { unit.zero } else { 0.0 }
  step_rounding * base_value.abs() * (1.0 + unit.factor_terms) + step_rounding * zero
}
