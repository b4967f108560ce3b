// Lays out a budget as text.
pub module

import printf
import unicode
import units/dimension { Dimension, dimensionless }
import units/symbols { coherent_unit }
import ./calculation { Budget, Row, listed_digits, to_digits }
import ./certificate { Statement }
import ./decimals { shifted_text }
import ./sheet { Celsius, Mistake, Model, Quantity, Sheet, kind_name }

// Any decimal with this many digits survives being held in a float.
const faithful_digits = 15

// Fails if the result can't be rounded as the sheet's `digits` line asks.
pub fn render(sheet: Sheet, budget: Budget) -> Text fails Mistake {
  sections = [
    heading(sheet, budget.celsius),
    input_table(sheet, budget),
    summary(sheet, budget),
    notes(sheet, budget),
  ]
  sections.filter(section => not section.is_empty()).join("\n")
}

fn heading(sheet: Sheet, celsius: Celsius) -> Text {
  var text = "Model: {sheet.model.output} = {sheet.model.formula.text}\n"
  for name, quantity in sheet.quantities {
    if quantity.is_input { continue }
    converted = base_value(quantity, celsius)
    text.add("Constant: {name} = {quantity.written}")
    text.add(if converted == quantity.written { "\n" } else { " = {converted}\n" })
  }

  text
}

fn input_table(sheet: Sheet, budget: Budget) -> Text {
  // Below its heading, the table has a line for each row, with its input's reading and its own
  // contribution.
  claim any unicode.format_table(lines, _) returned text {
    result == text
      and lines.size == budget.rows.size + 1
      and every at, row in budget.rows { is_line_for(lines[at + 1], sheet, row) }
  }

  is_basic = sheet.is_basic()
  var rows: List<List<Text>> = [shown_cells(is_basic, headings)]
  for done, row in budget.rows {
    invariant rows.size == done + 1
    invariant every at in 0..done { is_line_for(rows[at + 1], sheet, budget.rows[at]) }

    rows.push(shown_cells(is_basic, cells_of(sheet, budget, row)))
  }

  unicode.format_table(rows, rows[0].map(cell => if cell == "Share" { :right } else { :left }))
}

spec fn is_line_for(line: [Text], sheet: Sheet, row: Row) -> Bool {
  line.size == (if sheet.is_basic() { 7 } else { 10 })
    and line[0] == row.name
    and line[if sheet.is_basic() { 1 } else { 2 }] == sheet.quantities.get(row.name)?.written
    and line[line.size - 2] == output_amount(row.contribution, sheet.model)
}

fn cells_of(sheet: Sheet, budget: Budget, row: Row) -> [Text; 10] {
  claim result[0] == row.name
    and result[2] == sheet.quantities.get(row.name)?.written
    and result[8] == output_amount(row.contribution, sheet.model)

  (model, quantity) = (sheet.model, sheet.quantity(row.name))
  dimension = quantity.unit.dimension
  [
    row.name,
    row.source.label else "-",
    quantity.written,
    base_value(quantity, budget.celsius),
    amount(row.source.uncertainty, coherent_unit(dimension)),
    kind_name(row.source.kind),
    if row.source.freedom is some(freedom) { freedom.decimal() } else { "inf" },
    amount(row.sensitivity, sensitivity_unit(model.unit.dimension, dimension)),
    output_amount(row.contribution, model),
    if budget.share(row) is some(share) { "{(100.0 * share).to_fixed(1)} %" } else { "-" },
  ]
}

const headings: [Text; 10] = [
  "Input", "Source", "Reading", "Value", "Std uncertainty", "Kind", "Dof", "Sensitivity",
  "Contribution", "Share",
]

fn shown_cells(is_basic: Bool, cells: [Text; 10]) -> List<Text> {
  if not is_basic { return copy cells[..] }
  [input, _source, reading, value, uncertainty, _kind, _dof, sensitivity, contribution, share] =
    cells
  [input, reading, value, uncertainty, sensitivity, contribution, share]
}

fn summary(sheet: Sheet, budget: Budget) -> Text {
  claim if succeeds {
    any unicode.format_table(lines, _) returned text {
      result == text
        and result_amounts(sheet, budget) returns amounts
        and lines.size
          == (if sheet.is_basic() { 4 } else { 5 })
            + (if budget.probability is none { 0 } else { 1 })
        and lines[0].last() == amounts.0
        and lines[1].last() == output_amount(budget.combined, sheet.model)
        and (sheet.is_basic() or lines[2].last() == effective_text(budget))
        and lines[lines.size - 2].last() == amounts.1
    }
  }

  model = sheet.model
  (value, expanded) = result_amounts(sheet, budget)
  var rows: List<List<Text>> = [
    ["Value of {model.output}", value],
    ["Combined standard uncertainty", output_amount(budget.combined, model)],
  ]
  if not sheet.is_basic() {
    rows.push(["Effective degrees of freedom", effective_text(budget)])
  }

  if budget.probability is some(percent) { rows.push(["Coverage probability", "{percent} %"]) }

  dominant = budget.dominant()
  rows.append([
    ["Expanded uncertainty (k = {budget.coverage})", expanded],
    ["Dominant input", if dominant.is_empty() { "none" } else { dominant.join(", ") }],
  ])
  unicode.format_table(rows, [])
}

fn effective_text(budget: Budget) -> Text {
  if budget.freedom is some(freedom) { "{freedom}" } else { "inf" }
}

// These point out slips that no check of dimensions can see.
fn notes(sheet: Sheet, budget: Budget) -> Text {
  var text = ""
  used = sheet.model.formula.variables()
  for name, _ in sheet.quantities {
    if not used.has(name) { text.add("Note: the model doesn't use {name}.\n") }
  }

  temperatures = sheet.names_in_celsius().join(", ")
  if not temperatures.is_empty() {
    text.add(match budget.celsius {
      :absolute =>
        "Note: 0 °C is 273.15 K for {temperatures}. Write a temperature difference in K.\n"
      :plain => "Note: 0 °C is taken as 0 K for {temperatures}.\n"
    })
  }

  insensitive = budget.insensitive().join(", ")
  if not insensitive.is_empty() {
    text.add("Note: the sensitivity is 0 for {insensitive}. Any higher-order effect is left out.\n")
  }

  text
}

// Returns the amounts for the value and the expanded uncertainty.
fn result_amounts(sheet: Sheet, budget: Budget) -> (Text, Text) {
  spec output = sheet.model
  claim if sheet.digits is none or budget.expanded == 0.0 {
    succeeds and result == (value_amount(budget, output), output_amount(budget.expanded, output))
  } else if succeeds {
    sheet.digits is some(asked)
      and Statement(asked, budget, unprefixed_value(budget), output.unit) returns statement
      and result.0 == with_unit(statement.value_text(output.unit), output.written_unit)
      and result.1 == with_unit(statement.expanded_text(output.unit), output.written_unit)
  }

  model = sheet.model
  if sheet.digits is some(request) and budget.expanded != 0.0 {
    stated = Statement(request, budget, unprefixed_value(budget), model.unit)
    return (
      with_unit(stated.value_text(model.unit), model.written_unit),
      with_unit(stated.expanded_text(model.unit), model.written_unit),
    )
  }

  (value_amount(budget, model), output_amount(budget.expanded, model))
}

fn value_amount(budget: Budget, model: Model) -> Text {
  spec rounded = value_figure(budget.value, budget.combined)
  claim result == output_amount(rounded.number, model, rounded.digits)

  figure = value_figure(budget.value, budget.combined)
  output_amount(figure.number, model, figure.digits)
}

fn unprefixed_value(budget: Budget) -> Text {
  spec rounded = value_figure(budget.value, budget.combined)
  claim result == shifted_text(rounded.number, rounded.digits, 0)

  figure = value_figure(budget.value, budget.combined)
  shifted_text(figure.number, figure.digits, 0)
}

// A number, and the most significant digits to write it with.
data Figure { number: F64, digits: Int = listed_digits }

// The value is shown down to the last listed place of its uncertainty, if a float has that many
// digits, and never past it.
fn value_figure(value: F64, combined: F64) -> Figure {
  claim if combined == 0.0 or value == 0.0 {
    identical(result.number, value) and result.digits == 15
  } else {
    result.stops_at(digits_of(combined).first_place - 5, value)
  }

  if combined == 0.0 or value == 0.0 { return Figure { number: value, digits: faithful_digits } }
  last_place = last_listed_place(combined)
  held = digits_of(value)
  wanted = held.first_place - last_place + 1
  if wanted >= listed_digits {
    return Figure { number: value, digits: min(wanted, max(faithful_digits, held.count)) }
  }

  // Rounding comes first, since `amount` would write 120 to two digits as 1.2e+02.
  if wanted > 0 {
    rounded = to_digits(value, wanted) else panic("a value below its uncertainty stays finite")
    return Figure { number: rounded }
  }

  rounds_up = value.abs() >= F64.from_decimal(5, last_place - 1)
  Figure { number: if rounds_up { F64.from_decimal(1, last_place).copysign(value) } else { 0.0 } }
}

internal fn last_listed_place(uncertainty: F64) -> Int {
  digits_of(uncertainty).first_place - listed_digits + 1
}

// Whether this is the value with no digit below a power of ten, and all those that it has above.
spec fn Figure.stops_at(self, place: Int, value: F64) -> Bool {
  held = digits_of(value)
  room = held.first_place - place + 1
  if room <= 0 {
    @number == 0.0 or identical(@number, F64.from_decimal(1, place).copysign(value))
  } else if identical(@number, value) and @digits <= room {
    @digits >= min(room, held.count)
  } else {
    identical(some(@number), to_digits(value, room)) and room <= @digits <= 15
  }
}

// How many digits a number has, and the power of ten of the first.
data Digits { count: Int, first_place: Int }

// This doesn't use `log10`, which is a whole number for floats just below a power of ten too.
fn digits_of(number: F64) -> Digits {
  claim number.decimal_digits() is some((digits, exponent))
    and result.count >= 1
    and (digits == 0 or 10.power(result.count - 1) <= digits.abs() < 10.power(result.count))
    and result.first_place == exponent + result.count - 1

  (digits, exponent) = number.decimal_digits() else panic("a budget's numbers are finite")
  count = "{digits.abs()}".size
  Digits { count, first_place: exponent + count - 1 }
}

// Spells the unit as the output's over the input's, since Ω/K says more than its base units do.
fn sensitivity_unit(output: Dimension, input: Dimension) -> Text {
  above = coherent_unit(output)
  below = coherent_unit(input)
  if input == dimensionless { return above }
  if below.strip_prefix("1/") is some(inverse) {
    return if output == dimensionless { "{inverse}" } else { "{grouped(above)}·{inverse}" }
  }

  "{grouped(above)}/{grouped(below)}"
}

fn grouped(unit: Str) -> Text {
  if unit.contains("/") or unit.contains("·") { "({unit})" } else { "{unit}" }
}

fn base_value(quantity: Quantity, celsius: Celsius) -> Text {
  amount(quantity.value(celsius), coherent_unit(quantity.unit.dimension), faithful_digits)
}

fn amount(number: F64, unit: Str, digits: Int = listed_digits) -> Text {
  text = if number == 0.0 { "0" } else { printf.format_double(number, 'g', digits) }  // Never -0.
  with_unit(text, unit)
}

// Writes one of the budget's numbers in the output's unit.
fn output_amount(number: F64, model: Model, digits: Int = listed_digits) -> Text {
  with_unit(shifted_text(number, digits, -Int(model.unit.power_of_ten)), model.written_unit)
}

const no_unit = "1"

fn with_unit(number: Str, unit: Str) -> Text {
  if unit == no_unit { "{number}" } else { "{number} {unit}" }
}
