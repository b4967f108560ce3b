// Reads the metrologist's sheet, line by line. quantities.stet reads the readings on those lines,
// and sources.stet their uncertainties.
pub module

part quantities, sources

import big { Nat }
import scan
import formula/evaluation { Evaluation }
import formula/syntax { Formula }
import units/dimension { dimensionless }
import units/notation
import units/numeral { Numeral, is_normal }
import units/symbols
import units/unit { Unit }
import ./repeats

pub type Coverage = F64 where it > 0.0 and it.is_finite(), "must be above zero"

pub type Percent = F64 where 50.0 <= it <= 99.99

// On a `coverage` line, any other number is likely to be a probability, as 0.95 and 95 are.
pub type LineFactor = Coverage where 1.0 <= it < 50.0

// What a `coverage` line asks for.
pub type Request = factor(LineFactor) | probability(Percent)

pub type DigitCount = Int where 1 <= it <= 2

// Asks for the expanded uncertainty to `count` significant digits.
pub data DigitsLine { count: DigitCount, line: Int }

pub data Model { output: Text, unit: Unit, written_unit: Text, formula: Formula, line: Int }

// Whether 0 °C is 273.15 K, or is taken as 0 K.
pub type Celsius = absolute | plain

// The quantities are in the sheet's order, and include each variable of the formula.
pub type Sheet {
  pub readonly model: Model,
  pub readonly quantities: Map<Text, Quantity>,
  pub readonly coverage: Request?,
  pub readonly celsius: Celsius?,
  pub readonly digits: DigitsLine?,
}
  // Rows come from sources, so no input can be left out of the table, and no constant can be in it.
  claim every _, quantity in @quantities { quantity.is_input == (quantity.sources.size > 0) }

// Whether each input just has a standard uncertainty on its own line, and there's no coverage
// probability. Such a sheet has a shorter page.
pub fn Sheet.is_basic(self) -> Bool {
  @coverage is not some(:probability(_))
    and @quantities.all((_, quantity) => quantity.sources.all(source => source.is_basic()))
}

// Returns the quantity for one of the formula's variables, or for a row of the budget.
pub fn Sheet.quantity(self, variable: Str) -> read Quantity {
  @quantities.get(variable) else panic("a sheet has each of its variables and inputs")
}

// Works out each step of the formula at the readings.
pub fn Sheet.evaluate(self, celsius: Celsius) -> Evaluation {
  claim identical(result.formula, @model.formula)
  claim every at, step in @model.formula.steps {
    if step.operation is :variable(name) {
      @quantities.get(name) is some(quantity)
        and identical(result.values.get(at), some(quantity.value(celsius)))
    }
  }

  values = Map.of_pairs(@quantities.map((name, quantity) => (name, quantity.value(celsius))))
  zeros = Map.of_pairs(
    @quantities.map((name, quantity) => (name, quantity.value(celsius) - quantity.value(:plain)))
  )

  // allow(slow-guard): It is one pass over the formula, and each input takes another anyway.
  Evaluation(@model.formula, values, zeros)
}

pub spec fn Sheet.has_celsius(self) -> Bool {
  @model.unit.zero != 0.0 or any _, quantity in @quantities { quantity.unit.zero != 0.0 }
}

// A sheet with no °C needn't be worked out twice, since it has the same readings either way.
pub proof fn only_celsius_has_two_values(sheet: Sheet) {
  require not sheet.has_celsius()

  claim every _, quantity in sheet.quantities {
    quantity.value(:absolute) == quantity.value(:plain)
  }
}

// Returns the names of the output and the quantities whose whole unit is °C.
pub fn Sheet.names_in_celsius(self) -> List<Text> {
  claim result.is_empty() == not @has_celsius()

  var names = List<Text>()
  if @model.unit.zero != 0.0 { names.push(@model.output) }
  for name, quantity in @quantities {
    if quantity.unit.zero != 0.0 { names.push(name) }
  }

  names
}

// A reason why a sheet has no budget.
pub data Mistake { line: Int? = none, column: Int? = none, message: Text }

internal fn out_of_range(what: Str) -> Mistake {
  Mistake { message: "{what} is too large or too small to work out" }
}

const letters = ascii_set("abcdefghijklmnopqrstuvwxyz")

pub fn parse(text: Str) -> Sheet fails Mistake {
  var draft = Draft {}, source_lines = List<(Int, scan.Scanner)>()
  plain = with_plain_spacing(text.trim_prefix("\u{feff}"))
  for index, line in plain.lines() {
    var input = scan.new(line.cut('#').0)
    if input.eat_keyword("source", letters) {
      source_lines.push((index + 1, input))
    } else if input.skip_to_token() is not none {
      draft.read_line(edit input, index + 1) catch error { fail mistake_in(index + 1, error) }
    }
  }

  // A source is read against its input's reading, which may be further down.
  for edit entry in source_lines {
    draft.read_source_line(edit entry.1) catch error { fail mistake_in(entry.0, error) }
  }

  draft.finish()
}

fn mistake_in(line: Int, error: scan.ParseError) -> Mistake {
  Mistake { line, column: error.column, message: error.message }
}

// An editor may show any of these as the end of a line, so a comment mustn't run past one. CR LF
// comes first, so that it counts once.
const line_breaks: List<Text> = ["\r\n", "\r", "\u{b}", "\u{c}", "\u{85}", "\u{2028}", "\u{2029}"]

// Makes each line break an LF, and each tab a space, since parts of a line are printed as written.
fn with_plain_spacing(text: Str) -> Text {
  var plain = text.replace("\t", " ")
  for line_break in line_breaks { plain = plain.replace(line_break, "\n") }
  plain
}

type Draft {
  model: Model? = none,
  quantities: Map<Text, Quantity> = Map(),
  coverage: Request? = none,
  celsius: Celsius? = none,
  digits: DigitsLine? = none,
  labels: Set<(Text, Text)> = Set(),  // Each is after its input's name.
}

fn Draft.read_line(edit self, edit input: scan.Scanner, line: Int) {
  // No line replaces or removes an earlier line's quantity.
  claim every name, quantity in old @quantities { identical(@quantities.get(name), some(quantity)) }

  // What's read is stored under a new name, and only an `input` line makes an input.
  claim if succeeds {
    every read_input returned found {
      any name, added in @quantities { not (old @quantities).has(name) and identical(added, found) }
    }
  }

  claim if succeeds {
    every read_constant returned found {
      any name, added in @quantities { not (old @quantities).has(name) and identical(added, found) }
    }
  }

  start = input.offset()
  if input.eat_keyword("model", letters) {
    if @model is not none { fail input.error_at(start, "there's already a model") }
    @model = read_model(edit input, @read_new_name(edit input), line)
  } else if input.eat_keyword("input", letters) {
    name = @read_new_name(edit input)
    input.expect_token("=")
    @quantities[name] = read_input(edit input, line)
  } else if input.eat_keyword("constant", letters) {
    name = @read_new_name(edit input)
    input.expect_token("=")
    @quantities[name] = read_constant(edit input, line)
  } else if input.eat_keyword("coverage", letters) {
    if @coverage is not none {
      fail input.error_at(start, "there's already a coverage factor")
    }

    @coverage = read_coverage(edit input)
  } else if input.eat_keyword("celsius", letters) {
    if @celsius is not none {
      fail input.error_at(start, "there's already a `celsius` line")
    }

    @celsius = read_celsius(edit input)
  } else if input.eat_keyword("digits", letters) {
    if @digits is not none {
      fail input.error_at(start, "there's already a `digits` line")
    }

    @digits = DigitsLine { count: read_digit_count(edit input), line }
  } else {
    fail input.error(
      "expected `model`, `input`, `source`, `constant`, `coverage`, `celsius` or `digits`"
    )
  }

  expect_end_of_line(edit input)
}

// Reads "V meter ± 2 µV".
fn Draft.read_source_line(edit self, edit input: scan.Scanner) {
  // The line adds one source to the end of one input's, and changes no other quantity.
  claim if succeeds {
    any read_source(_, reading, _) returned source {
      any name, before in old @quantities {
        before.is_input
          and identical(reading, before.reading)
          and @quantities.get(name) is some(after)
          and identical(after.sources, before.sources + [source])
          and identical(after.reading, before.reading)
          and every other, quantity in old @quantities {
            other == name or identical(@quantities.get(other), some(quantity))
          }
      }
    }
  }

  start = next_offset(edit input)
  name = syntax.read_name(edit input) else fail input.error("expected an input's name")
  if @quantities.get(name)?.is_input != true {
    fail input.error_at(start, "{name} isn't an input, so it can't have a source")
  }

  label_start = next_offset(edit input)
  label = syntax.read_name(edit input) else fail input.error("expected a label for the source")
  if not @labels.add((name, label)) {
    fail input.error_at(label_start, "{name} already has a source with the label {label}")
  }

  edit quantity = @quantities.get(name) else panic("it was just found")
  source = read_source(edit input, quantity.reading, label)
  quantity.sources.push(source)
  expect_end_of_line(edit input)
}

fn expect_end_of_line(edit input: scan.Scanner) {
  if input.skip_to_token() is not none { fail input.error("expected the end of the line") }
}

fn Draft.read_new_name(self, edit input: scan.Scanner) -> Text {
  claim if succeeds { not @quantities.has(result) }

  start = next_offset(edit input)
  name = syntax.read_name(edit input) else fail input.error("expected a name")
  if syntax.is_built_in(name) or @quantities.has(name) or @model?.output == name {
    fail input.error_at(start, "the name {name} is already taken")
  }

  name
}

fn Draft.finish(take self) -> Sheet {
  claim if succeeds {
    identical(result.quantities, (old self).quantities) and result.celsius == (old self).celsius
  }

  for name, quantity in @quantities {
    if quantity.is_input and quantity.sources.is_empty() {
      message = "{name} has no source of uncertainty: add ± and an amount, or a `source` line"
      fail Mistake { line: quantity.line, message }
    }
  }

  model = @model else fail Mistake { message: "the sheet has no model" }
  for name in model.formula.variables() {
    if not @quantities.has(name) {
      fail Mistake { line: model.line, message: "{name} is neither an input nor a constant" }
    }
  }

  if @quantities.all((_, quantity) => not quantity.is_input) {
    fail Mistake { message: "the sheet has no inputs" }
  }

  Sheet { model, quantities: @quantities, coverage: @coverage, celsius: @celsius, digits: @digits }
}

// Reads "[Ω] = V / I".
fn read_model(edit input: scan.Scanner, output: Str, line: Int) -> Model {
  if not input.eat_token("[") {
    fail input.error("expected the output's unit in brackets, such as [V], or [1] if it has none")
  }

  unit_start = input.offset()
  output_unit = notation.read_unit(edit input)
  written_unit = input.text_since(unit_start).trim()
  input.expect_token("]")
  input.expect_token("=")

  start = next_offset(edit input)
  parsed = syntax.parse(input.eat_until('\n').trim_end()) catch error {
    fail input.error_at(start + error.offset, error.message)
  }

  Model { output, unit: output_unit, written_unit, formula: parsed, line }
}

// Reads "2" or "95 %".
fn read_coverage(edit input: scan.Scanner) -> Request {
  start = next_offset(edit input)
  var ahead = copy input
  number = Numeral.read(edit ahead).to_float()
  if not ahead.eat_token("%") { return :factor(read_line_factor(edit input)) }

  input = ahead
  if number is some(written) and Percent.of(written) is some(percent) {
    return :probability(percent)
  }

  fail input.error_at(start, "the coverage probability must be from 50 % to 99.99 %")
}

fn read_line_factor(edit input: scan.Scanner) -> LineFactor {
  start = next_offset(edit input)
  number = Numeral.read(edit input)
  expect_end_of_line(edit input)  // In `95 ppm`, the mistake is the unit.
  if number.is_below_one() {
    message = "a coverage factor must be at least 1: a probability is written as `95 %`"
    fail input.error_at(start, message)
  }

  factor = number.to_float() else fail input.error_at(start, not_a_factor)
  LineFactor.of(factor)
    else fail input.error_at(start, "a coverage factor must be below 50: a probability needs its %")
}

const not_a_factor = "the coverage factor must be a finite number above zero"

fn read_celsius(edit input: scan.Scanner) -> Celsius {
  start = next_offset(edit input)
  Celsius.from_name(input.eat_while(letters))
    else fail input.error_at(start, "expected `absolute` or `plain`")
}

fn read_digit_count(edit input: scan.Scanner) -> DigitCount {
  start = next_offset(edit input)
  match input.eat_until(' ') {
    "1" => 1
    "2" => 2
    else => fail input.error_at(start, "expected `1` or `2`")
  }
}

fn next_offset(edit input: scan.Scanner) -> Size {
  _ = input.skip_to_token()
  input.offset()
}
