// Compares the printed value and uncertainty with those on paper, which are worked out in exact
// fractions.
import big { Integer }
import ./calculation { Budget }
import ./helpers { cells }
import ./report
import ./sheet

data Fraction { above: Integer, below: Integer }

fn whole(number: Int) -> Fraction {
  Fraction { above: Integer.from_int(number), below: Integer.from_int(1) }
}

// Reads a number such as -1.5e-03.
fn decimal(text: Str) -> Fraction {
  (mantissa, exponent) = text.cut('e')
  (before, after) = mantissa.cut('.')
  digits = Integer.parse_decimal("{before}{after else ""}") else panic("{text} has digits")
  power = ((exponent else "0").to_int() else panic("{text} has a power")) - (after else "").size
  ten = Integer.from_int(10)
  Fraction { above: digits.mul(ten.pow(max(power, 0))), below: ten.pow(max(-power, 0)) }
}

fn Fraction.times(self, other: Fraction) -> Fraction {
  Fraction { above: @above.mul(other.above), below: @below.mul(other.below) }
}

fn Fraction.squared(self) -> Fraction { @times(self) }

fn Fraction.plus(self, other: Fraction) -> Fraction {
  above = @above.mul(other.below).add(other.above.mul(@below))
  Fraction { above, below: @below.mul(other.below) }
}

fn Fraction.minus(self, other: Fraction) -> Fraction { @plus(other.times(whole(-1))) }

fn Fraction.inverse(self) -> Fraction? {
  if @above.is_zero() { none } else { Fraction { above: @below, below: @above } }
}

fn Fraction.abs(self) -> Fraction { Fraction { above: @above.abs(), below: @below.abs() } }

fn Fraction.is_within(self, limit: Fraction) -> Bool {
  @above.mul(limit.below).abs().compare(limit.above.mul(@below).abs()) <= 0
}

// Returns the number on the summary's line that begins with a label.
fn printed(page: Str, label: Str) -> Fraction { decimal(cells(page, label)[1].cut(' ').0) }

type Digit = Int where 0 <= it <= 9
type Zeros = Int where 0 <= it <= 20

// Two of these differ in a digit that a float may not hold.
data Number { zeros: Zeros, last: Digit, is_whole: Bool, is_constant: Bool }

fn Number.text(self) -> Text {
  "1{if @is_whole { "" } else { "." }}{"0".repeat(@zeros)}{@last}"
}

// Each of these leaves a number as it is on paper, where it has a value.
table Detour | text: Str {
  root       | "(sqrt(sqrt(_))^4)"
  power      | "((_^0.2)^5)"
  exp        | "ln(exp(_))"
  decades    | "(10^log10(_))"
  tangent    | "tan(atan(_))"
  sine       | "sin(asin(_))"
  cosine     | "cos(acos(_))"
  turns      | "(_ + sin(1e15 * pi))"
  negated    | "(-(-_))"
}

fn Detour.has_value_at(self, value: Fraction) -> Bool {
  match self {
    :root | :power => value.above.sign() * value.below.sign() >= 0
    :decades => value.above.sign() * value.below.sign() > 0
    :sine | :cosine => value.is_within(whole(1))
    else => true
  }
}

// A formula in the input x. Inside `fixed` there's no x, and each `x_or` is its number.
type Drawn =
  | gap(Number, Digit)
  | x_or(Number)
  | fixed(Drawn)
  | sum(Drawn, Drawn)
  | difference(Drawn, Drawn)
  | product(Drawn, Drawn)
  | quotient(Drawn, Drawn)
  | square(Drawn)
  | detour(Detour, Drawn)

// Returns the formula, and adds a line for each of its constants.
fn Drawn.text(self, edit lines: List<Text>, has_x: Bool = true) -> Text {
  match self {
    :x_or(_) if has_x => "x"
    :x_or(number) => if number.is_constant {
      lines.push("constant c{lines.size} = {number.text()}")
      "c{lines.size - 1}"
    } else {
      number.text()
    }
    :gap(number, last) => gap(number, last).text(edit lines)
    :fixed(inner) => inner.text(edit lines, has_x: false)
    :sum(left, right) => "({left.text(edit lines, has_x)} + {right.text(edit lines, has_x)})"
    :difference(left, right) => "({left.text(edit lines, has_x)} - {right.text(edit lines, has_x)})"
    :product(left, right) => "({left.text(edit lines, has_x)} * {right.text(edit lines, has_x)})"
    :quotient(left, right) => "({left.text(edit lines, has_x)} / {right.text(edit lines, has_x)})"
    :square(inner) => "({inner.text(edit lines, has_x)}^2)"
    :detour(detour, inner) => detour.text.replace("_", inner.text(edit lines, has_x))
  }
}

fn gap(number: Number, last: Digit) -> Drawn {
  :fixed(:difference(:x_or(number), :x_or(Number { ..number, last })))
}

// Returns the value and the derivative.
fn Drawn.on_paper(self, x: Fraction?) -> (Fraction, Fraction)? {
  match self {
    :x_or(number) => if x is some(reading) {
      (reading, whole(1))
    } else {
      (decimal(number.text()), whole(0))
    }
    :gap(number, last) => gap(number, last).on_paper(none)
    :fixed(inner) => ((try inner.on_paper(none)).0, whole(0))
    :sum(left, right) => {
      ((u, du), (v, dv)) = (try left.on_paper(x), try right.on_paper(x))
      (u.plus(v), du.plus(dv))
    }
    :difference(left, right) => {
      ((u, du), (v, dv)) = (try left.on_paper(x), try right.on_paper(x))
      (u.minus(v), du.minus(dv))
    }
    :product(left, right) => {
      ((u, du), (v, dv)) = (try left.on_paper(x), try right.on_paper(x))
      (u.times(v), du.times(v).plus(u.times(dv)))
    }
    :quotient(left, right) => {
      ((u, du), (v, dv)) = (try left.on_paper(x), try right.on_paper(x))
      over_v = try v.inverse()
      (u.times(over_v), du.minus(u.times(over_v).times(dv)).times(over_v))
    }
    :square(inner) => {
      (u, du) = try inner.on_paper(x)
      (u.times(u), whole(2).times(u).times(du))
    }
    :detour(detour, inner) => {
      (u, du) = try inner.on_paper(x)
      if detour.has_value_at(u) { (u, du) } else { none }
    }
  }
}

// The value.

// Tries the sheet with each size of uncertainty in place of its `#`, down to where it's refused.
fn expect_no_value_beyond_its_uncertainty(lines: [Text], on_paper: Fraction) {
  for power in reverse -40..=40 {
    text = lines.join("\n").replace("#", "1e{power}")
    parsed = sheet.parse(text)
    page = report.render(parsed, Budget(parsed) catch _ { return })
    expect is_within_uncertainty(page, on_paper)

    // With this factor, a `digits` line may move the value by half of the uncertainty.
    rounded = sheet.parse("{text}\ndigits 1")
    stated = report.render(rounded, Budget(rounded, 1.0)) catch _ { continue }
    expect is_within_uncertainty(stated, on_paper)
  }
}

fn is_within_uncertainty(page: Str, on_paper: Fraction) -> Bool {
  printed(page, "Value of").minus(on_paper).is_within(printed(page, "Combined"))
}

test "no formula's printed value is further from its value on paper than its uncertainty" (
  formula: Drawn,
) {
  (unit, per_base) = each(("1", 1), ("ppb", 1_000_000_000), ("s/h", 3600))
  var lines: List<Text> = ["input z = 0 ± #"]
  model = "model y [{unit}] = z + {formula.text(edit lines, has_x: false)}"
  (on_paper, _) = formula.on_paper(none) else return
  expect_no_value_beyond_its_uncertainty(lines + [model], on_paper.times(whole(per_base)))
}

test "a temperature stays within its uncertainty as it passes through 273.15 K" (number: Number) {
  reading = "{number.text()}e-3"
  (output, unit, added) = each(("°C", "°C", "0"), ("K", "°C", "273.15"), ("°C", "K", "-273.15"))
  expect_no_value_beyond_its_uncertainty(
    ["celsius absolute", "model y [{output}] = t", "input t = {reading} {unit} ± # K"],
    decimal(reading).plus(decimal(added)),
  )
}

type Power = Int where -50 <= it <= 50

// A minute of arc is 1/60 of a degree and 60 seconds, so each of these units is 1 on paper.
test "a value stays within its uncertainty in a unit whose own size is rounded" (power: Power) {
  unit = "(arcmin^2 / (° * arcsec))^{power * 1000}"
  (output, input) = each((unit, "(1)"), ("(1)", unit))
  expect_no_value_beyond_its_uncertainty(
    ["model y [{output}] = x", "input x = 1 {input} ± # of reading"],
    whole(1),
  )
}

// In each, a step's slope, or its operands moved one at a time, would show too little rounding.
test "a value stays within its uncertainty where a slope would understate its rounding" {
  (formula, on_paper) = each(
    ("9007199254740993 - 9007199254740992", "1"),
    ("429228004229873.02 - 429228004229873", "0.02"),
    ("(1e17 + 3 - 1e17) * (1e17 + 5 - 1e17)", "15"),
    ("sqrt(sqrt(sqrt(10.3 - 10.1 - 0.2)))", "0"),
    ("(10.3 - 10.1 - 0.2)^0.01", "0"),
    ("sin(2251799813685248 * pi)", "0"),
    ("(-1)^9007199254740993", "-1"),
    ("exp(-400 * ln(10)) * 1e200 * 1e200", "1"),
  )
  expect_no_value_beyond_its_uncertainty(
    ["model y [1] = z + {formula}", "input z = 0 ± #"],
    decimal(on_paper),
  )
}

// The combined uncertainty.

// Tries the sheet with each size of uncertainty in place of its `#`. The input that has it has a
// coefficient of 1, and `other` is the sheet's other contribution on paper.
fn expect_the_uncertainty_on_paper(lines: [Text], other: Fraction) {
  for size in ["0", "1e-30", "1e-10", "1e10", "1e20", "1e25", "1e30", "1e40"] {
    parsed = sheet.parse(lines.join("\n").replace("#", size))
    page = report.render(parsed, Budget(parsed)) catch _ { continue }
    found = printed(page, "Combined").squared()
    variance = other.squared().plus(decimal(size).squared())
    expect variance.times(decimal("0.999").squared()).is_within(found)
    expect found.is_within(variance.times(decimal("1.001").squared()))
  }
}

// x is so uncertain that the value's rounding seldom refuses the sheet first.
test "no formula's printed uncertainty is more than 0.1 % from the one on paper" (
  formula: Drawn,
  factor: Drawn,
  reading: Number,
) {
  whole_formula = each(formula, Drawn.product(:x_or(reading), :fixed(factor)))
  var lines: List<Text> = ["input z = 0 ± #", "input x = {reading.text()} ± 1e30"]
  model = "model y [1] = z + {whole_formula.text(edit lines)}"
  (_, slope) = whole_formula.on_paper(decimal(reading.text())) else return
  expect_the_uncertainty_on_paper(lines + [model], slope.times(decimal("1e30")))
}

test "an uncertainty stays within 0.1 % even if its coefficient is lost on the way" {
  (formula, reading, slope) = each(
    ("x * (1e17 + 3 - 1e17)", "0", "3"),
    ("x * 1e17 + 3 * x - x * 1e17", "0", "3"),
    ("x * exp(-400 * ln(10)) * 1e200 * 1e200", "1", "1"),
    ("x * exp(-400 * ln(10))", "1", "1e-400"),
    ("x * exp(-400 * ln(10)) + x - x", "0", "1e-400"),
    ("(1 + x * 1e-200 * 1e-200) * 1e200", "0", "1e-200"),
    ("(x - 1)^2", "1.00000000000000001", "2e-17"),
    ("x^1.00000000000000001", "0", "0"),
    ("x * (1 - cos(1e-9))", "1", "5e-19"),
    ("1e300 * (atan(x) - pi / 2)", "1e200", "1e-100"),
  )
  expect_the_uncertainty_on_paper(
    ["model y [1] = z + {formula}", "input z = 0 ± #", "input x = {reading} ± 1e30"],
    decimal(slope).times(decimal("1e30")),
  )
}

type Millions = Int where 1 <= it <= 1000

test "an uncertainty stays within 0.1 % in a unit whose own size is rounded" (power: Millions) {
  unit = "((arcmin^2 / (° * arcsec))^{power * 1_000_000})^{each(1, 100, 100_000)}"
  (output, reading, amount) = each(
    (unit, "0 (1)", "1 (1)"),
    ("(1)", "0 (1)", "1 {unit}"),
    ("(1)", "1 {unit}", "1 of reading"),
  )
  expect_the_uncertainty_on_paper(
    ["model y [{output}] = z + x", "input z = 0 ± #", "input x = {reading} ± {amount}"],
    whole(1),
  )
}

// The note on a sensitivity of 0.

test "no input whose coefficient is 0 on paper goes unmentioned" (formula: Drawn, reading: Number) {
  // Subtracting a detour of the formula from it leaves 0 on paper, and rounding in floats.
  nothing = Drawn.difference(formula, :detour(:tangent, formula))
  whole_formula = each(formula, nothing, Drawn.product(:x_or(reading), :fixed(nothing)))
  var lines: List<Text> = ["input z = 0 ± 1e60", "input x = {reading.text()} ± 1"]
  model = "model y [1] = z + 0 * x + {whole_formula.text(edit lines)}"
  (_, slope) = whole_formula.on_paper(decimal(reading.text())) else return
  parsed = sheet.parse((lines + [model]).join("\n"))
  page = report.render(parsed, Budget(parsed)) catch _ { return }
  if slope.above.is_zero() { expect page.contains("Note: the sensitivity is 0 for x.") }
}
