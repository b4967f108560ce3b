// Lays out a budget as text.
pub module

import printf
import unicode
import units/dimension { Dimension, dimensionless }
import units/symbols { coherent_unit }
import ./calculation { Budget, Row, listed_digits }
import ./sheet { Model, Quantity, Sheet }

// Any decimal with this many digits survives being held in a float.
const faithful_digits = 15

pub fn render(sheet: Sheet, budget: Budget) -> Text {
  sections = [
    heading(sheet),
    input_table(sheet.model, budget),
    summary(sheet.model, budget),
    notes(sheet),
  ]
  sections.filter(section => not section.is_empty()).join("\n")
}

fn heading(sheet: Sheet) -> Text {
  var text = "Model: {sheet.model.output} = {sheet.model.formula.text}\n"
  for name, quantity in sheet.quantities {
    if quantity.uncertainty is not none { continue }
    converted = base_value(quantity)
    text.add("Constant: {name} = {quantity.written}")
    text.add(if converted == quantity.written { "\n" } else { " = {converted}\n" })
  }

  text
}

fn input_table(model: Model, budget: Budget) -> Text {
  var rows: List<List<Text>> = [
    ["Input", "Reading", "Value", "Std uncertainty", "Sensitivity", "Contribution", "Share"],
  ]
  for row in budget.rows {
    dimension = row.quantity.unit.dimension
    rows.push([
      row.name,
      row.quantity.written,
      base_value(row.quantity),
      amount(row.uncertainty, coherent_unit(dimension)),
      amount(row.sensitivity, sensitivity_unit(model.unit.dimension, dimension)),
      amount(row.contribution, model.written_unit),
      if budget.share(row) is some(share) { "{(100.0 * share).to_fixed(1)} %" } else { "-" },
    ])
  }

  unicode.format_table(rows, [:left, :left, :left, :left, :left, :left, :right])
}

fn summary(model: Model, budget: Budget) -> Text {
  dominant = budget.dominant()
  rows: List<List<Text>> = [
    ["Value of {model.output}", amount(budget.value, model.written_unit, value_digits(budget))],
    ["Combined standard uncertainty", amount(budget.combined, model.written_unit)],
    ["Expanded uncertainty (k = {budget.coverage})", amount(budget.expanded, model.written_unit)],
    ["Dominant input", if dominant.is_empty() { "none" } else { dominant.join(", ") }],
  ]
  unicode.format_table(rows, [])
}

// These point out two slips that no check of dimensions can see.
fn notes(sheet: Sheet) -> Text {
  var text = "", temperatures = List<Text>()
  if sheet.model.unit.zero != 0.0 { temperatures.push(sheet.model.output) }
  used = sheet.model.formula.variables()
  for name, quantity in sheet.quantities {
    if quantity.unit.zero != 0.0 { temperatures.push(name) }
    if not used.has(name) { text.add("Note: the model doesn't use {name}.\n") }
  }

  if not temperatures.is_empty() {
    text.add(
      "Note: 0 °C is 273.15 K for {temperatures.join(", ")}. Write a temperature difference in K.\n"
    )
  }

  text
}

// The value is shown down to the last listed place of its uncertainty, if a float has that many.
fn value_digits(budget: Budget) -> Int {
  if budget.combined == 0.0 or budget.value == 0.0 { return faithful_digits }
  (digits, _) = budget.value.decimal_digits() else panic("a budget's value is finite")
  available = max(faithful_digits, "{digits.abs()}".size)
  extra = budget.value.abs().log10().floor() - budget.combined.log10().floor()
  listed_digits + extra.to_int_clamped(0, available - listed_digits)
}

// Spells the unit as the output's over the input's, since Ω/K says more than its base units do.
fn sensitivity_unit(output: Dimension, input: Dimension) -> Text {
  above = coherent_unit(output)
  below = coherent_unit(input)
  if input == dimensionless { return above }
  if below.strip_prefix("1/") is some(inverse) {
    return if output == dimensionless { "{inverse}" } else { "{grouped(above)}·{inverse}" }
  }

  "{grouped(above)}/{grouped(below)}"
}

fn grouped(unit: Str) -> Text {
  if unit.contains("/") or unit.contains("·") { "({unit})" } else { "{unit}" }
}

fn base_value(quantity: Quantity) -> Text {
  amount(quantity.value, coherent_unit(quantity.unit.dimension), faithful_digits)
}

fn amount(number: F64, unit: Str, digits: Int = listed_digits) -> Text {
  text = if number == 0.0 { "0" } else { printf.format_double(number, 'g', digits) }  // Never -0.
  if unit == "1" { text } else { "{text} {unit}" }
}
