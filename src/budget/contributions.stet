// Works out the budget's rows, with each source's sensitivity coefficient and contribution.
pub module

import formula/evaluation { Evaluation, Undefined }
import units/numeral { is_normal }
import units/unit { Unit }
import ./listing { as_listed }
import ./sheet { Mistake, Quantity, Sheet, Source, out_of_range }

// One source of the named input. `sensitivity` is in base units, and `contribution` is in the
// output's unit without its power of ten.
pub data Row { name: Text, source: Source, sensitivity: F64, contribution: F64 }

pub fn rows_of(sheet: Sheet, evaluation: Evaluation) -> List<Row> fails Mistake {
  claim if succeeds {
    lists_sources_of(result, sheet) and have_slopes_in(result, evaluation)
  }

  var rows = List<Row>()
  for name, quantity in sheet.quantities {
    invariant identical(
      listed_sources(rows) + named_sources(_rest.entry_list()),
      named_sources(sheet.quantities.entry_list()),
    )
    invariant every row in rows { row.is_from(sheet) and row.has_slope_in(evaluation) }

    if quantity.is_input {
      rows.append(rows_for(sheet, evaluation, name, quantity.sources))
    }
  }

  rows
}

fn rows_for(sheet: Sheet, evaluation: Evaluation, name: Text, sources: [Source]) -> List<Row> {
  claim if succeeds {
    identical(listed_sources(result), sources.map(source => (name, source)))
      and every row in result { row.is_from(sheet) and row.has_slope_in(evaluation) }
  }

  model = sheet.model
  sensitivity = evaluation.derivative(name) catch failure {
    Undefined(undefined) = failure else fail out_of_range("the sensitivity coefficient of {name}")
    message = "{name} has no sensitivity coefficient, since {model.formula.quote(undefined.step)} "
      + "has no finite derivative at these readings"
    fail Mistake { line: model.line, message }
  }

  var rows = List<Row>()
  for source in sources {
    contribution = contribution_in(model.unit, sensitivity, source.uncertainty)
      else fail out_of_range("the contribution of {name}")
    rows.push(Row { name, source, sensitivity, contribution })
  }

  rows
}

fn contribution_in(unit: Unit, sensitivity: F64, uncertainty: F64) -> F64? {
  as_listed(try unit.unprefixed_step(try product(sensitivity.abs(), uncertainty)))
}

// Returns none if the product overflows or underflows, so that it isn't listed as zero.
fn product(left: F64, right: F64) -> F64? {
  if left == 0.0 or right == 0.0 or is_normal(left * right) { left * right } else { none }
}

// Each source of each input has one row, in the sheet's order, and nothing else has.
pub spec fn lists_sources_of(rows: [Row], sheet: Sheet) -> Bool {
  opaque

  identical(listed_sources(rows), named_sources(sheet.quantities.entry_list()))
    and every row in rows { row.is_from(sheet) }
}

spec fn listed_sources(rows: [Row]) -> [(Text, Source)] { rows.map(row => (row.name, row.source)) }

spec fn named_sources(entries: [MapEntry<Text, Quantity>]) -> [(Text, Source)] {
  entries.flat_map(entry => entry.value.sources.map(source => (entry.key, source)))
}

// The row's contribution is |sensitivity| × uncertainty, converted as a step and then rounded.
spec fn Row.is_from(self, sheet: Sheet) -> Bool {
  sheet.model.unit.unprefixed_step(@sensitivity.abs() * @source.uncertainty) is some(exact)
    and as_listed(exact) == @contribution
}

pub spec fn have_slopes_in(rows: [Row], evaluation: Evaluation) -> Bool {
  every row in rows { row.has_slope_in(evaluation) }
}

spec fn Row.has_slope_in(self, evaluation: Evaluation) -> Bool {
  evaluation.derivative(@name) returns slope and identical(@sensitivity, slope)
}
