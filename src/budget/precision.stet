// Bounds how far rounding may have moved the printed value from the value on paper.
import formula/drift
import formula/evaluation { Evaluation }
import formula/rounding { step_rounding }
import units/unit { Unit }
import ./calculation { listed_digits }
import ./sheet { Celsius, Sheet }

// Bounds the part that comes from floats. `value` and the result are in the budget's unit.
pub fn float_error(sheet: Sheet, celsius: Celsius, evaluation: Evaluation, value: F64) -> F64 {
  (unit, last) = (sheet.model.unit, evaluation.values.size - 1)
  (base_value, in_formula) = (evaluation.values[last], step_errors(sheet, celsius, evaluation)[last])
  converted = unit.unprefixed_bound(in_formula + conversion_error(unit, base_value, celsius))

  // Even with all of a float's digits, the value is rounded as it's written in decimal.
  converted + step_rounding * value.abs()
}

// Bounds the part that comes from printing the value to the uncertainty's last listed place.
pub fn listing_error(combined: F64) -> F64 { F64.from_decimal(5, -listed_digits) * combined }

fn step_errors(sheet: Sheet, celsius: Celsius, evaluation: Evaluation) -> List<F64> {
  drift.step_errors(evaluation, name => {
    quantity = sheet.quantity(name)
    conversion_error(quantity.unit, quantity.value(celsius), celsius)
  })
}

// Bounds, in base units, the rounding in a conversion to or from a unit.
fn conversion_error(unit: Unit, base_value: F64, celsius: Celsius) -> F64 {
  zero = if celsius is :absolute { unit.zero } else { 0.0 }
  step_rounding * base_value.abs() * (1.0 + unit.factor_terms) + step_rounding * zero
}
