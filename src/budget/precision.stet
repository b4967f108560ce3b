// Bounds how far rounding may have moved the printed value from the value on paper.
import formula/drift
import formula/evaluation { Evaluation }
import formula/rounding { step_rounding }
import units/unit { Unit }
import ./calculation { listed_digits }
import ./sheet { Celsius, Sheet }

// `value`, `combined` and the result are in the output's unit.
pub fn printed_error(
  sheet: Sheet,
  celsius: Celsius,
  evaluation: Evaluation,
  value: F64,
  combined: F64,
) -> F64 {
  in_formula = drift.value_error(evaluation, name => {
    quantity = sheet.quantity(name)
    conversion_error(quantity.unit, quantity.value(celsius), celsius)
  })

  unit = sheet.model.unit
  base_value = evaluation.values[evaluation.values.size - 1]
  converted = unit.bound_from_base(in_formula + conversion_error(unit, base_value, celsius))

  // The value is printed to the place of the uncertainty's last listed digit, or to a float's last.
  converted + step_rounding * value.abs() + F64.from_decimal(5, -listed_digits) * combined
}

// Bounds, in base units, the rounding in a conversion to or from a unit.
fn conversion_error(unit: Unit, base_value: F64, celsius: Celsius) -> F64 {
  zero = if celsius is :absolute { unit.zero } else { 0.0 }
  step_rounding * base_value.abs() * (1.0 + unit.factor_terms) + step_rounding * zero
}
