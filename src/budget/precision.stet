// Bounds how far rounding may have moved the printed value from the value on paper.
import formula/drift
import formula/evaluation { Evaluation }
import formula/rounding { step_rounding }
import units/unit { Unit }
import ./calculation { listed_digits }
import ./sheet { Celsius, Sheet }

// Bounds the part that comes from floats. `value` and the result are in the budget's unit.
pub fn float_error(sheet: Sheet, celsius: Celsius, evaluation: Evaluation, value: F64) -> F64 {
  in_formula = drift.value_error(evaluation, name => {
    quantity = sheet.quantity(name)
    conversion_error(quantity.unit, quantity.value(celsius), celsius)
  })

  unit = sheet.model.unit
  base_value = evaluation.values[evaluation.values.size - 1]
  converted = unit.unprefixed_bound(in_formula + conversion_error(unit, base_value, celsius))

  // Even with all of a float's digits, the value is rounded as it's written in decimal.
  converted + step_rounding * value.abs()
}

// Bounds the part that comes from printing the value to the uncertainty's last listed place.
pub fn listing_error(combined: F64) -> F64 { F64.from_decimal(5, -listed_digits) * combined }

// Bounds, in base units, the rounding in a conversion to or from a unit.
fn conversion_error(unit: Unit, base_value: F64, celsius: Celsius) -> F64 {
  zero = if celsius is :absolute { unit.zero } else { 0.0 }
  step_rounding * base_value.abs() * (1.0 + unit.factor_terms) + step_rounding * zero
}
