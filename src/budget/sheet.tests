// Returns the value and the uncertainty of an input, in base units.
fn read(measurement: Str, celsius: Celsius = :absolute) -> (F64, F64?) {
  x = parse("model y [1] = x\ninput x = {measurement}").quantities.get("x") else panic("it's there")
  (x.value(celsius), x.sources.first()?.uncertainty)
}

fn complaint(text: Str) -> Text {
  _ = parse(text) catch mistake {
    return "{mistake.line else 0}:{mistake.column else 0} {mistake.message}"
  }

  "none"
}

// Returns the message for a sheet, without its line and column.
fn message_for(lines: Str) -> Text { complaint("model y [1] = x\n{lines}").cut(' ').1 else "none" }

// Lines.

test "a sheet's lines come in any order, with comments and Windows line endings" {
  sheet = parse(
    "\u{feff}# A shunt\r\ninput V = 1 mV ± 1 µV  # meter\r\n\r\ncoverage 2.58\r\n model R [ mΩ ] = V / I \r\nconstant I = 2 A"
  )
  expect sheet.model.output == "R" and sheet.model.written_unit == "mΩ" and sheet.model.line == 5
  expect sheet.model.formula.text == "V / I"
  expect sheet.quantities.map((name, quantity) => "{name} {quantity.written}")
    == ["V 1 mV", "I 2 A"]
  expect not sheet.quantity("I").is_input and sheet.quantity("I").sources.is_empty()
  expect sheet.coverage == :factor(2.58)
}

test "a comment that ends with a carriage return doesn't hide the next line" {
  sheet = parse("model y [V] = x\ninput x = 1 V ± 1 mV  # meter\rcoverage 3\n")
  expect sheet.coverage == :factor(3.0)
}

// These are all of Unicode's mandatory line breaks.
table LineBreak       | text: Str {
  lf                  | "\n"
  cr_lf               | "\r\n"
  cr                  | "\r"
  vertical_tab        | "\u{b}"
  form_feed           | "\u{c}"
  next_line           | "\u{85}"
  line_separator      | "\u{2028}"
  paragraph_separator | "\u{2029}"
}

test "every line is read and counted, however the one before it ends" (
  endings: [(Bool, LineBreak); 5],
) {
  lines = [
    "model y [K] = x",
    "input x = 1 °C ± 1 K",
    "coverage 3",
    "celsius plain",
    "input z = 1 ± 1",
  ]
  var text = ""
  for index, (has_comment, line_break) in endings {
    text.add("{lines[index]}{if has_comment { " # note" } else { "" }}{line_break.text}")
  }

  expect parse(text) == parse(lines.join("\n"))
  expect complaint("{text}coverage 2") == "6:1 there's already a coverage factor"
}

test "a sheet that's incomplete or contradicts itself is refused" {
  (text, expected) = each(
    ("", "0:0 the sheet has no model"),
    ("model y [1] = 2", "0:0 the sheet has no inputs"),
    ("model y [1] = x + y\ninput x = 1 ± 1", "1:0 y is neither an input nor a constant"),
    ("model y [1] = x\nmodel z [1] = x", "2:1 there's already a model"),
    (
      "model y = x",
      "1:9 expected the output's unit in brackets, such as [V], or [1] if it has none",
    ),
    ("model y [Ω] = α +* x", "1:18 expected a number, a name or `(`"),
    ("constant x = 1\ninput x = 1 ± 1", "2:7 the name x is already taken"),
    ("constant x = 1\nmodel x [1] = x", "2:7 the name x is already taken"),
    ("model x [1] = x\nconstant x = 1", "2:10 the name x is already taken"),
    ("constant pi = 3", "1:10 the name pi is already taken"),
    ("constant x = 1 ± 1", "1:16 expected the end of the line"),
    ("coverage 2\ncoverage 3", "2:1 there's already a coverage factor"),
    ("coverage 95 %\ncoverage 2", "2:1 there's already a coverage factor"),
    ("coverage 49.99 %", "1:10 the coverage probability must be from 50 % to 99.99 %"),
    ("coverage 99.991%", "1:10 the coverage probability must be from 50 % to 99.99 %"),
    ("coverage 1e999 %", "1:10 the coverage probability must be from 50 % to 99.99 %"),
    ("coverage 95 ppm", "1:13 expected the end of the line"),
    ("coverage 1e999", "1:10 the coverage factor must be a finite number above zero"),
    ("celsius plain\ncelsius plain", "2:1 there's already a `celsius` line"),
    ("celsius absolute\ncelsius plain", "2:1 there's already a `celsius` line"),
    ("celsius", "1:8 expected `absolute` or `plain`"),
    ("celsius plainly", "1:9 expected `absolute` or `plain`"),
    ("celsius plain absolute", "1:15 expected the end of the line"),
    ("digits 2\ndigits 2", "2:1 there's already a `digits` line"),
    ("digits", "1:7 expected `1` or `2`"),
    ("digits 1 2", "1:10 expected the end of the line"),
    (
      "x = 1 ± 1",
      "1:1 expected `model`, `input`, `source`, `constant`, `coverage`, `celsius` or `digits`",
    ),
  )
  expect complaint(text) == expected
}

// The `celsius`, `coverage` and `digits` lines.

test "a sheet may say what °C means, before or after its readings" {
  rest = "model y [K] = celsius\ninput celsius = 1 °C ± 1 K"
  expect parse(rest).celsius is none
  expect parse("celsius plain\n{rest}").celsius == :plain
  expect parse("{rest}\n  celsius  absolute  # A gas law").celsius == :absolute
}

test "a `coverage` line's factor is below 50, but a source's needn't be" {
  expect complaint("coverage {each("50", "95", "99.99", "+5e1", "1000")}")
    == "1:10 a coverage factor must be below 50: a probability needs its %"

  sheet = parse("model y [1] = x\ninput x = 1 ± 190, k = 95\ncoverage 49.99")
  expect sheet.coverage == :factor(49.99)
  expect sheet.quantity("x").sources[0].uncertainty == 2.0
}

test "a `coverage` line's factor is at least 1, but a source's needn't be" {
  factor = each("0.95", ".6827", "95e-2", "0.99999999999999999", "1e-999", "0", "0e9", "-2")
  expect complaint("coverage {factor}")
    == "1:10 a coverage factor must be at least 1: a probability is written as `95 %`"

  one = each("1", "+1.0", "0.01e2", "100e-2")
  sheet = parse("model y [1] = x\ninput x = 1 ± 1, k = 0.5\ncoverage {one}")
  expect sheet.coverage == :factor(1.0)
  expect sheet.quantity("x").sources[0].uncertainty == 2.0
}

test "a `digits` line takes just 1 or 2" {
  count = each(1, 2)
  sheet = parse("model y [1] = digits\n digits\t{count}# up\ninput digits = 1 ± 1")
  expect sheet.digits == DigitsLine { count, line: 2 }
  expect complaint("digits {each("0", "3", "12", "02", "+2", "-1", "2.0", "1e0", "two")}")
    == "1:8 expected `1` or `2`"
}

// Readings and their units.

test "a reading and its uncertainty each have their own unit" {
  expect read("1000.2 mV {each("±", "+-", "+/-")} 15 µV") == (1.0002, some(0.000015))
  expect read("-3.9ppm/K±0.1ppm/°C") == (-3.9e-6, some(1e-7))
  expect read("1.5 ± 0") == (1.5, some(0.0))
  expect read("50 % ± 2 %") == (0.5, some(0.02))
  expect read("2 mV/V ± 1 µV/V") == (0.002, some(1e-6))
}

test "a plain reading in °C is the very float that it is in K" {
  expect read("20.12 {each("°C", "degC", "℃")} ± 0.25 °C", :plain) == (20.12, some(0.25))
  expect read("20 °C ± 25 % of reading", :plain) == (20.0, some(5.0))
}

test "a measurement that's wrong or ambiguous is refused" {
  (measurement, expected) = each(
    ("1 V", "1:0 x has no source of uncertainty: add ± and an amount, or a `source` line"),
    ("1,5 V ± 1 V", "1:12 expected ± or +- and the standard uncertainty"),
    ("1 ± 0.000 1", "1:21 expected the end of the line"),
    ("1 V ± -1 mV", "1:17 an uncertainty can't be negative"),
    ("0 V ± -1 % of reading", "1:17 an uncertainty can't be negative"),
    ("1 V ± 1 mA", "1:17 the uncertainty has dimension A, but the reading has dimension V"),
    (
      "4 ppm/K ± 1 ppm",
      "1:21 the uncertainty has dimension 1, but the reading has dimension 1/K (for a relative uncertainty, add `of reading`, or else use the reading's own unit)",
    ),
    (
      "1 V ± 1 µV/V",
      "1:17 the uncertainty has dimension 1, but the reading has dimension V (for a relative uncertainty, add `of reading`)",
    ),
    (
      "5 µV/V ± 2 ppm",
      "1:20 a bare %, ppm or ppb is ambiguous beside a reading in another unit (for a relative uncertainty, add `of reading`, or else use the reading's own unit)",
    ),
    ("50 % ± 2", "1:18 give a unit to both the reading and its uncertainty, or to neither"),
    (
      "50 ± 2 %",
      "1:16 give a unit to both the reading and its uncertainty, or to neither (for a relative uncertainty, add `of reading`, or else use the reading's own unit)",
    ),
    ("1 V ± 1 mV of reading", "1:17 a share of the reading is in % or ppm, and not in V"),
    ("1 V ± 1 % of range", "1:24 expected `of reading`"),
    ("1 V resolution 1 V", "1:15 expected ± or +- and the standard uncertainty"),
    ("1 ± 1 +", "1:18 expected a number"),
    ("1 ± 2 + -1", "1:19 an uncertainty can't be negative"),
    ("1 ± 1e308 + 1e308", "1:15 this uncertainty is out of range"),
    ("1 ± 1e-300, k = 1e300", "1:15 this uncertainty is out of range"),
    ("1 ± 1e300, k = 1e-300", "1:15 this uncertainty is out of range"),
    ("1 ± 1, k = 0", "1:22 the coverage factor must be a finite number above zero"),
    ("1 ± 1, k = -2", "1:22 the coverage factor must be a finite number above zero"),
    ("1 ± 1, k = 95 %", "1:25 expected the end of the line"),
    ("1 ± 1, k = 2, rectangular", "1:25 expected `dof =`"),
    ("1 ± 1, dof = 2, k = 2", "1:25 expected the end of the line"),
    ("1 ± 1, rectangular + 1", "1:30 expected the end of the line"),
    ("1 ± 1, normal", "1:18 expected `k =`, `rectangular`, `triangular`, `u-shaped` or `dof =`"),
    ("1 ± 0,5", "1:17 expected `k =`, `rectangular`, `triangular`, `u-shaped` or `dof =`"),
    ("1e308 kV ± 1 V", "1:11 this reading is out of range"),
    ("1e-200 V ± 1e-200 of reading", "1:22 this uncertainty is out of range"),
  )
  expect complaint("input x = {measurement}") == expected
}

// Means.

test "a mean is the very float that it would be if it were typed" {
  (readings, typed) = each(
    ("0.1 0.2 0.3", "0.2"),
    (" +.5  2. -1e-1 0e-2000000000 ", "0.6"),
    ("1e300 1e-300 -1e300 3e-300", "1e-300"),
    ("0.1 -0.1", "0"),
    ("0 0", "0"),
    ("-1 -1 -2", "-1.33333333333333333333333333"),
    // These are on a half between two floats, and a hair above it.
    ("9007199254740992 9007199254740994", "9007199254740993"),
    ("27021597764222979 1e-100 0", "9007199254740993.0001"),
  )
  unit = each("", "mV", "°C", "h")
  celsius = each(Celsius.all)
  expect read("mean({readings}) {unit}", celsius).0 == read("{typed} {unit} ± 0 {unit}", celsius).0
}

type Steps = List<i16> where 2 <= it.size <= 30
type Shared = Int where 0 <= it <= 33
type Place = Int where -250 <= it <= 250

// The model only sees the steps, which are small enough for floats.
test "a mean's uncertainty is s/√n, however many digits its readings share" (
  steps: Steps,
  shared: Shared,
  place: Place,
) {
  nominal = each(1, -1) * i128(10.pow(shared / 2)) * i128(10.pow(shared - shared / 2))
  readings = steps.map(step => "{nominal + step}e{place}")
  sheet = parse("model y [1] = x\ninput x = mean({readings.join(" ")}) {each("kV", "K*km/m")}")
  source = sheet.quantity("x").sources[0]

  count = F64(steps.size)
  center = steps.sum(step => F64(step)) / count
  deviation = (steps.sum(step => (F64(step) - center).powi(2)) / (count - 1.0)).sqrt()
  expected = deviation / count.sqrt() * F64.from_decimal(1, place + 3)
  expect source.uncertainty.is_near(expected, 1e-10 * expected)
  expect source.freedom?.to_u64() == u64(steps.size - 1)
}

test "a mean's other sources go by the mean and its unit" {
  sheet = parse("model y [1] = x\ninput x = mean(40 60) %\nsource x a ± 2 % + 50 % of reading")
  expect sheet.quantity("x").sources.map(source => source.uncertainty) == [0.1, 0.27]
  expect message_for("input x = mean(40 60) ppm\nsource x a ± 2 %").starts_with("a bare %")
}

test "a mean that's wrong is refused" {
  after = "expected the end of the line, since a mean's other sources go on `source` lines"
  (measurement, expected) = each(
    ("mean()", "1:15 a mean needs two readings or more"),
    ("mean(1)", "1:15 a mean needs two readings or more"),
    ("mean 1 2", "1:16 expected `(`"),
    ("mean(1 2", "1:19 expected a space or `)`"),
    ("mean(1, 2)", "1:17 expected a space or `)`"),
    ("mean(1-2)", "1:17 expected a space or `)`"),
    ("mean(1.2.3)", "1:19 expected a space or `)`"),
    ("mean(1 V 2 V)", "1:18 expected a number"),
    ("mean(1 2) V ± 1 V", "1:23 {after}"),
    ("mean(1 2), dof = 5", "1:20 {after}"),
    ("mean(1 1e-2000000000)", "1:15 reading 2 is out of range"),
    ("mean(3e-308 -2.9e-308)", "1:15 this mean or its uncertainty is out of range"),
    ("mean(3e-308 2.9e-308)", "1:15 this mean or its uncertainty is out of range"),
  )
  expect complaint("input x = {measurement}") == expected
  expect complaint("constant c = mean(1 2)") == "1:14 expected a number"
}

// The amount of an uncertainty.

test "an uncertainty in °C isn't moved by 273.15 K" {
  expect read("20 °C ± {each("0.25 °C", "0.25 K", "250 mK")}") == (293.15, some(0.25))
}

test "any uncertainty in °C is the one that it is in K" (reading: i32, amount: u32, power: i8) {
  stated = "{amount}e{power} {each("°C", "degC", "mK", "% of reading", "ppm of reading")}"
  expect read("{reading}e-3 °C ± {stated}", each(Celsius.all)).1
    == read("{reading}e-3 K ± {stated.replace("°C", "K").replace("degC", "K")}").1
}

test "a relative uncertainty is a share of what the instrument shows" {
  expect read("-4 V ± {each("25 %", "0.25")} of reading") == (-4.0, some(1.0))
  expect read("20 °C ± 25 % of reading") == (293.15, some(5.0))
  expect read("50 % ± 50 % of reading") == (0.5, some(0.25))
}

test "a forgotten `of reading` is refused" {
  (reading, ratio) = each(("2 mV/V", "0.05 %"), ("30 °", "2 %"), ("25 ppm", "10 %"))
  found = complaint("model y [1] = x\ninput x = {reading} ± {ratio}")
  expect found.starts_with("2:") and found.contains("add `of reading`")
}

// Ways to write a unit with no dimension, and the %, ppm or ppb that's the whole of it, if any is.
const pure_units: List<(Text, Text)> = [
  ("%", "%"),
  ("( (%) )", "%"),
  ("ppm", "ppm"),
  ("(ppm)", "ppm"),
  ("ppb", "ppb"),
  ("cV/V", ""),
  ("µV/V", ""),
  ("nrad", ""),
  ("°", ""),
  ("ppm*K/K", ""),
  ("(%)*(%)", ""),
]

test "a bare %, ppm or ppb is an amount only of a reading in that same unit" {
  (reading_unit, reading_ratio) =
    each(pure_units + [("", ""), ("V", ""), ("ppm/K", ""), ("°C", "")])
  (stated_unit, stated_ratio) = each(pure_units)
  line = "model y [1] = x\ninput x = {each(0, 5)} {reading_unit} ± {each(0, 2)} {stated_unit}"

  expect complaint("{line} of reading") == "none"
  if stated_ratio != "" and stated_ratio != reading_ratio {
    expect complaint(line).starts_with("2:")
    expect complaint(line).ends_with("add `of reading`, or else use the reading's own unit)")
  } else {
    expect (complaint(line) == "none") == pure_units.any(entry => entry.0 == reading_unit)
  }
}

test "a term is refused wherever it stands, just if it would be as the whole uncertainty" {
  reading = each("2 mV/V", "5 %", "5", "20 °C")
  term = each("1 µV/V", "0.05 %", "1 ppm of reading", "1", "-1 K", "1 K", "1 K of reading")
  sum = each("{term} + 1 % of reading", "1 % of reading + {term}")
  expect message_for(
    "input x = {reading}{each(" ±", "\nsource x a ±", "\nsource x a resolution")} {sum}"
  ) == message_for("input x = {reading} ± {term}")
}

// Sources, their kinds and their degrees of freedom.

test "a source line may come before or after its input, whose own source is first" {
  sheet = parse("""
    source x drift ± 25 % of reading
    model y [V] = x + z
    input x = 2 V ± 1 mV
    source z drift +- 4 mV  # Another input may use the label.
    input z = 1 V
    source x pi ± 3 mV
    """)
  expect sheet.quantity("x").sources.map(source => (source.label else "-", source.uncertainty))
    == [("-", 0.001), ("drift", 0.5), ("pi", 0.003)]
  expect sheet.quantity("z").sources.map(source => source.uncertainty) == [0.004]
}

test "a source line that's wrong is refused" {
  (rest, expected) = each(
    ("c a ± 1 V", "2:8 c isn't an input, so it can't have a source"),
    ("y a ± 1 V", "2:8 y isn't an input, so it can't have a source"),
    ("w a ± 1 V", "2:8 w isn't an input, so it can't have a source"),
    ("", "2:8 expected an input's name"),
    ("x ± 1 V", "2:10 expected a label for the source"),
    ("x 2nd ± 1 V", "2:10 expected a label for the source"),
    ("x meter ± 1 V", "5:10 x already has a source with the label meter"),
    ("x a 1 V", "2:12 expected ±, +- or `resolution`, and an amount"),
    ("x resolution 1 V", "2:21 expected ±, +- or `resolution`, and an amount"),
    ("x a resolution 1 V, rectangular", "2:28 expected `dof =`"),
    ("x a resolution -1 V", "2:23 an uncertainty can't be negative"),
    ("x a ± 1 V 2", "2:18 expected the end of the line"),
    ("x a ± 1 A", "2:14 the uncertainty has dimension A, but the reading has dimension V"),
  )
  expect complaint(
    "model y [V] = x\nsource {rest}\ninput x = 1 V\nconstant c = 1 V\nsource x meter ± 1 V"
  ) == expected
}

test "each kind divides the sum of its terms" {
  (before, after, name, squared_divisor) = each(
    ("±", "", "standard", 1.0),
    ("+-", ",k=2.50", "k = 2.5", 6.25),
    ("±", ", rectangular", "rectangular", 3.0),
    ("±", ", triangular", "triangular", 6.0),
    ("+/-", " , u-shaped", "u-shaped", 2.0),
    ("resolution", "", "resolution", 12.0),
  )
  amount = each("6 K", "25 % of reading + 1 °C", "2e+3 mK+1K + 0.15 of reading")
  sheet = parse("model y [K] = x\ninput x = 20 °C\nsource x a {before} {amount}{after}")
  source = sheet.quantity("x").sources[0]
  expect kind_name(source.kind) == name
  expect (source.uncertainty.powi(2) * squared_divisor).is_near(36.0, 1e-13)
}

test "any source may end with its degrees of freedom" {
  stated = each("± 1", "± 1 + 1", "± 1, k = 2", "± 1, u-shaped", "resolution 1")
  (ending, expected) = each(
    ("", "inf"),
    (", dof = 1", "1"),
    (",dof=012 # Twelve", "12"),
    (", dof = 100000000000000000000", "100000000000000000000"),
  )
  sheet = parse("model y [1] = x\ninput x = 1\nsource x a {stated}{ending}")
  expect (sheet.quantity("x").sources[0].freedom?.decimal() else "inf") == expected
}

test "degrees of freedom are a whole number from 1" {
  expect complaint("input x = 1 ± 1, dof = {each("0", "-1", "2.5", "1e3", "inf", "")}")
    == "1:24 the degrees of freedom must be a whole number from 1, in digits"
}
