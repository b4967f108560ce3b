// Bounds how far rounding may have moved the printed value and the combined uncertainty from those
// on paper.
import formula/drift
import formula/evaluation { Evaluation }
import formula/interval { Interval }
import formula/rounding { step_rounding }
import formula/slopes
import units/unit { Unit }
import ./sheet { Celsius, Sheet }

// Bounds the part that comes from floats. `value` and the result are in the budget's unit.
pub fn float_error(sheet: Sheet, celsius: Celsius, evaluation: Evaluation, value: F64) -> F64 {
  (unit, last) = (sheet.model.unit, evaluation.values.size - 1)
  (base_value, in_formula) =
    (evaluation.values[last], step_errors(sheet, celsius, evaluation)[last])
  in_unit = unit.unprefixed_bound(in_formula + conversion_error(unit, base_value, celsius))

  // Even with all of a float's digits, the value is rounded as it's written in decimal.
  in_unit + step_rounding * value.abs()
}

// Returns an interval around the sensitivity coefficient of each quantity that the formula uses.
pub fn sensitivities(
  sheet: Sheet,
  celsius: Celsius,
  evaluation: Evaluation,
) -> Map<Text, Interval> {
  errors = step_errors(sheet, celsius, evaluation)
  slopes.derivative_intervals(
    evaluation,
    errors,
    name => sheet.quantity(name).is_whole(celsius),
    (first, second) => sheet.quantity(first).is_equal_to(sheet.quantity(second)),
  )
}

pub data Bounds { least: F64, most: F64 }

// Bounds the combined uncertainty on paper, in the budget's unit.
pub fn combined_bounds(sheet: Sheet, sensitivities: Map<Text, Interval>) -> Bounds {
  unit = sheet.model.unit
  unit_size = converted(unit.factor, unit.factor_terms)
  var bounds = Bounds { least: 0.0, most: 0.0 }
  for name, sensitivity in sensitivities {
    quantity = sheet.quantity(name)
    for source in quantity.sources {
      uncertainty = converted(source.uncertainty, quantity.unit.factor_terms + source.factor_terms)
      contribution = sensitivity.times(uncertainty).over(unit_size)
      bounds.least = bounds.least.hypot(contribution.least())
      bounds.most = bounds.most.hypot(contribution.most())
    }
  }

  bounds
}

// A number that has the rounding of a unit's size in it.
fn converted(number: F64, factor_terms: F64) -> Interval {
  Interval(number).times(Interval(1.0, step_rounding * (1.0 + factor_terms)))
}

fn step_errors(sheet: Sheet, celsius: Celsius, evaluation: Evaluation) -> List<F64> {
  drift.drift_bounds(evaluation, name => {
    quantity = sheet.quantity(name)
    conversion_error(quantity.unit, quantity.value(celsius), celsius)
  })
}

// Bounds, in base units, the rounding in a conversion to or from a unit.
fn conversion_error(unit: Unit, base_value: F64, celsius: Celsius) -> F64 {
  zero = if celsius is :absolute { unit.zero } else { 0.0 }
  step_rounding * base_value.abs() * (1.0 + unit.factor_terms) + step_rounding * zero
}
