// Runs the checks that a sheet has to pass before its rows are worked out.
import formula/evaluation { Evaluation }
import ./coefficient_dimensions
import ./sheet { Celsius, Mistake, Sheet }
import ./temperatures

// Returns the formula's evaluation and its value in base units, or fails with the first mistake.
pub fn checked_evaluation(sheet: Sheet, celsius: Celsius) -> (Evaluation, F64) fails Mistake {
  claim if succeeds {
    identical(result.0, sheet.evaluate(celsius))
      and result.0.value() returns value
      and identical(result.1, value)
      and coefficient_dimensions.dimensions_agree(sheet, result.0)
  }

  claim if succeeds {
    coefficient_dimensions.check_dimensions(sheet: sheet) returned _
  }

  claim if succeeds and celsius is :absolute { temperatures.check_absolute_zero(sheet) returns _ }
  claim if succeeds and celsius is :absolute { temperatures.check_scales(sheet) returns _ }

  // This comes first, since such a reading may be why a step has no value.
  if celsius is :absolute { temperatures.check_absolute_zero(sheet) }

  model = sheet.model
  evaluation = sheet.evaluate(celsius)
  base_value = evaluation.value() catch undefined {
    message = "{model.formula.quote(undefined.step)} is undefined or out of range at these readings"
    fail Mistake { line: model.line, message }
  }

  coefficient_dimensions.check_dimensions(sheet, evaluation)
  if celsius is :absolute { temperatures.check_scales(sheet) }

  (evaluation, base_value)
}
