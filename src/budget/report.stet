// Lays out a budget as text.
pub module

import unicode
import units/dimension { Dimension, dimensionless }
import units/figure { Figure }
import units/symbols { coherent_unit }
import ./calculation { Budget }
import ./certificate { Statement }
import ./contributions { Row }
import ./listing { faithful_figure, listed_digits, listed_figure, value_figure }
import ./sheet { Celsius, Mistake, Model, Quantity, Sheet, kind_name }

// Fails if the result can't be rounded as the sheet's `digits` line asks.
pub fn render(sheet: Sheet, budget: Budget) -> Text fails Mistake {
  sections = [
    heading(sheet, budget.celsius),
    input_table(sheet, budget),
    summary(sheet, budget),
    notes(sheet, budget),
  ]
  sections.filter(section => not section.is_empty()).join("\n")
}

fn heading(sheet: Sheet, celsius: Celsius) -> Text {
  var text = "Model: {sheet.model.output} = {sheet.model.formula.text}\n"
  for name, quantity in sheet.quantities {
    if quantity.is_input { continue }
    converted = base_value(quantity, celsius)
    text.add("Constant: {name} = {quantity.written}")
    text.add(if converted == quantity.written { "\n" } else { " = {converted}\n" })
  }

  text
}

fn input_table(sheet: Sheet, budget: Budget) -> Text {
  // Below its heading, the table has a line for each row, with its input's reading and its own
  // contribution.
  claim any unicode.format_table(lines, _) returned text {
    result == text
      and lines.size == budget.rows.size + 1
      and every at, row in budget.rows { is_line_for(lines[at + 1], sheet, row) }
  }

  is_basic = sheet.is_basic()
  var rows: List<List<Text>> = [shown_cells(is_basic, headings)]
  for done, row in budget.rows {
    invariant rows.size == done + 1
    invariant every at in 0..done { is_line_for(rows[at + 1], sheet, budget.rows[at]) }

    rows.push(shown_cells(is_basic, cells_of(sheet, budget, row)))
  }

  unicode.format_table(rows, rows[0].map(cell => if cell == "Share" { :right } else { :left }))
}

spec fn is_line_for(line: [Text], sheet: Sheet, row: Row) -> Bool {
  line.size == (if sheet.is_basic() { 7 } else { 10 })
    and line[0] == row.name
    and line[if sheet.is_basic() { 1 } else { 2 }] == sheet.quantities.get(row.name)?.written
    and line[line.size - 2] == output_amount(listed_figure(row.contribution), sheet.model)
}

fn cells_of(sheet: Sheet, budget: Budget, row: Row) -> [Text; 10] {
  claim result[0] == row.name
    and result[2] == sheet.quantities.get(row.name)?.written
    and result[8] == output_amount(listed_figure(row.contribution), sheet.model)

  (model, quantity) = (sheet.model, sheet.quantity(row.name))
  dimension = quantity.unit.dimension
  [
    row.name,
    row.source.label else "-",
    quantity.written,
    base_value(quantity, budget.celsius),
    amount(listed_figure(row.source.uncertainty), coherent_unit(dimension)),
    kind_name(row.source.kind),
    if row.source.freedom is some(freedom) { freedom.decimal() } else { "inf" },
    amount(listed_figure(row.sensitivity), sensitivity_unit(model.unit.dimension, dimension)),
    output_amount(listed_figure(row.contribution), model),
    if budget.share(row) is some(share) { "{(100.0 * share).to_fixed(1)} %" } else { "-" },
  ]
}

const headings: [Text; 10] = [
  "Input", "Source", "Reading", "Value", "Std uncertainty", "Kind", "Dof", "Sensitivity",
  "Contribution", "Share",
]

fn shown_cells(is_basic: Bool, cells: [Text; 10]) -> List<Text> {
  if not is_basic { return copy cells[..] }
  [input, _source, reading, value, uncertainty, _kind, _dof, sensitivity, contribution, share] =
    cells
  [input, reading, value, uncertainty, sensitivity, contribution, share]
}

fn summary(sheet: Sheet, budget: Budget) -> Text {
  claim if succeeds {
    any unicode.format_table(lines, _) returned text {
      result == text
        and result_amounts(sheet, budget) returns amounts
        and lines.size
          == (if sheet.is_basic() { 4 } else { 5 })
            + (if budget.probability is none { 0 } else { 1 })
        and lines[0].last() == amounts.0
        and lines[1].last() == output_amount(listed_figure(budget.combined), sheet.model)
        and (sheet.is_basic() or lines[2].last() == effective_text(budget))
        and lines[lines.size - 2].last() == amounts.1
    }
  }

  model = sheet.model
  (value, expanded) = result_amounts(sheet, budget)
  var rows: List<List<Text>> = [
    ["Value of {model.output}", value],
    ["Combined standard uncertainty", output_amount(listed_figure(budget.combined), model)],
  ]
  if not sheet.is_basic() {
    rows.push(["Effective degrees of freedom", effective_text(budget)])
  }

  if budget.probability is some(percent) { rows.push(["Coverage probability", "{percent} %"]) }

  dominant = budget.dominant()
  rows.append([
    ["Expanded uncertainty (k = {budget.coverage})", expanded],
    ["Dominant input", if dominant.is_empty() { "none" } else { dominant.join(", ") }],
  ])
  unicode.format_table(rows, [])
}

fn effective_text(budget: Budget) -> Text {
  if budget.freedom is some(freedom) { "{freedom}" } else { "inf" }
}

// These point out slips that no check of dimensions can see.
fn notes(sheet: Sheet, budget: Budget) -> Text {
  var text = ""
  used = sheet.model.formula.variables()
  for name, _ in sheet.quantities {
    if not used.has(name) { text.add("Note: the model doesn't use {name}.\n") }
  }

  temperatures = sheet.names_in_celsius().join(", ")
  if not temperatures.is_empty() {
    text.add(match budget.celsius {
      :absolute =>
        "Note: 0 °C is 273.15 K for {temperatures}. Write a temperature difference in K.\n"
      :plain => "Note: 0 °C is taken as 0 K for {temperatures}.\n"
    })
  }

  insensitive = budget.insensitive().join(", ")
  if not insensitive.is_empty() {
    text.add("Note: the sensitivity is 0 for {insensitive}. Any higher-order effect is left out.\n")
  }

  text
}

// Returns the amounts for the value and the expanded uncertainty.
fn result_amounts(sheet: Sheet, budget: Budget) -> (Text, Text) {
  spec output = sheet.model
  claim if sheet.digits is none or budget.expanded == 0.0 {
    succeeds
      and result.0 == output_amount(value_figure(budget.value, budget.combined), output)
      and result.1 == output_amount(listed_figure(budget.expanded), output)
  } else if succeeds {
    sheet.digits is some(asked)
      and Statement(asked, budget, output.unit) returns statement
      and result.0 == stated_amount(statement.value, output)
      and result.1 == stated_amount(statement.expanded, output)
  }

  model = sheet.model
  if sheet.digits is some(request) and budget.expanded != 0.0 {
    stated = Statement(request, budget, model.unit)
    return (stated_amount(stated.value, model), stated_amount(stated.expanded, model))
  }

  value = value_figure(budget.value, budget.combined)
  (output_amount(value, model), output_amount(listed_figure(budget.expanded), model))
}

// Spells the unit as the output's over the input's, since Ω/K says more than its base units do.
fn sensitivity_unit(output: Dimension, input: Dimension) -> Text {
  above = coherent_unit(output)
  below = coherent_unit(input)
  if input == dimensionless { return above }
  if below.strip_prefix("1/") is some(inverse) {
    return if output == dimensionless { "{inverse}" } else { "{grouped(above)}·{inverse}" }
  }

  "{grouped(above)}/{grouped(below)}"
}

fn grouped(unit: Str) -> Text {
  if unit.contains("/") or unit.contains("·") { "({unit})" } else { "{unit}" }
}

fn base_value(quantity: Quantity, celsius: Celsius) -> Text {
  amount(faithful_figure(quantity.value(celsius)), coherent_unit(quantity.unit.dimension))
}

fn amount(number: Figure, unit: Str) -> Text { with_unit(number.general_text(listed_digits), unit) }

// Writes a number in the output's unit, given it without that unit's power of ten.
fn output_amount(unprefixed: Figure, model: Model) -> Text {
  claim any Figure.general_text(written, _) returned number {
    model.unit.is_prefixed(written, unprefixed) and result == with_unit(number, model.written_unit)
  }

  amount(model.unit.prefixed(unprefixed), model.written_unit)
}

// The same, but as a certificate states it, with its trailing zeros and no exponent.
fn stated_amount(unprefixed: Figure, model: Model) -> Text {
  claim any Figure.plain_text(written) returned number {
    model.unit.is_prefixed(written, unprefixed) and result == with_unit(number, model.written_unit)
  }

  with_unit(model.unit.prefixed(unprefixed).plain_text(), model.written_unit)
}

const no_unit = "1"

fn with_unit(take number: Text, unit: Str) -> Text {
  if unit != no_unit { number.add(" {unit}") }
  number
}
