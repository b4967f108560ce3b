import units/symbols { Prefix }
import ./helpers { budget_of, complaint }

test "the end gauge of the GUM's example H.1" {
  budget = budget_of([
    "model l [nm] = ls + d - ls * (dalpha * theta + alpha * dtheta)",
    "input ls = 50.000623 mm ± 25 nm",
    "input d = 215 nm ± 9.7 nm",
    "input alpha = 11.5 ppm/°C ± 1.2 ppm/°C",
    "input theta = -0.1 K ± 0.41 °C",
    "input dalpha = 0 ppm/°C ± 0.58 ppm/°C",
    "input dtheta = 0 K ± 0.029 °C",
    "coverage 2.92",
  ])
  expect budget.value.is_near(50_000_838e-9, 1e-15)
  expect budget.rows.map(row => row.contribution)
    == [25e-9, 9.7e-9, 0.0, 0.0, 2.90004e-9, 16.6752e-9]
  expect budget.combined == 31.7106e-9  // The GUM rounds these to 32 nm and 93 nm.
  expect budget.expanded == 92.595e-9
  expect budget.dominant() == ["ls"]
}

test "the end gauge with a deviation in °C has to say that it's plain" {
  lines: List<Text> = [
    "model l [nm] = ls + d - ls * (dalpha * theta + alpha * dtheta)",
    "input ls = 50.000623 mm ± 25 nm",
    "input d = 215 nm ± 9.7 nm",
    "input alpha = 11.5 ppm/°C ± 1.2 ppm/°C",
    "input theta = -0.1 °C ± 0.41 °C",
    "input dalpha = 0 ppm/°C ± 0.58 ppm/°C",
    "input dtheta = 0 K ± 0.029 K",
  ]
  expect complaint(lines).starts_with("the budget depends on what °C means for theta, so")
  expect budget_of(lines + ["celsius plain"]).combined == 31.7106e-9
}

test "an input that appears twice is one input" {
  budget = budget_of(["model y [V] = x + x - z + z", "input x = 1 V ± 3 mV", "input z = 1 V ± 1 V"])
  expect budget.rows.map(row => row.sensitivity) == [2.0, 0.0]
  expect budget.combined == 0.006
}

test "an output in °C has a zero, and its uncertainty doesn't" {
  budget = budget_of(["model t [°C] = T + c", "input T = 20 °C ± 0.3 °C", "input c = 2 K ± 400 mK"])
  expect (budget.value, budget.combined) == (22.0, 0.5)
}

test "a correction in °C doesn't add 273.15 K to the result" {
  lines: List<Text> = [
    "model t [°C] = T + c",
    "input T = 20 °C ± 0.3 °C",
    "input c = 2 °C ± 0.4 °C",
  ]
  expect complaint(lines + ["celsius absolute"]).starts_with("this sum would be wrong by 273.15 K")
  expect complaint(lines).starts_with("the budget depends on what °C means for t, T, c, so")
  expect budget_of(lines + ["celsius plain"]).value == 22.0
}

test "a sheet has to choose if only one way has a budget, or the two differ at all" {
  (model, reading) = each(
    ("y [1/K] = 1 / t", "0 °C ± 1 K"),
    ("y [1/K] = 1 / t", "-273.15 °C ± 1 K"),
    ("y [K] = big + 1e-9 * t", "20 °C ± 100 K"),
    ("y [K] = t", "20 °C ± 0 K"),
    ("y [°C] = t", "300 K ± 1 K"),
  )
  expect complaint(["model {model}", "input t = {reading}", "constant big = 1e6 K"])
    .starts_with("the budget depends on what °C means")
}

test "a mistake that neither `celsius` line would mend comes first" {
  (model, expected) = each(
    ("y [V] = t + t", "the formula has dimension K, but y is in V"),
    ("y [V] = 1 / t", "the formula has dimension 1/K, but y is in V"),
    ("y [1] = t / (t - t)", "`t / (t - t)` is undefined or out of range at these readings"),
  )
  expect complaint(["model {model}", "input t = 0 °C ± 1 K"]).lines()[0] == expected
}

test "a gas below absolute zero has no budget" {
  expect budget_of([
    "celsius absolute",
    "model rho [kg/m^3] = p / (R * T)",
    "constant R = 296.8 J/(kg*K)",
    "input p = 1013.25 hPa ± 0.1 hPa",
    "input T = -1958 °C ± 0.1 °C",
  ]) fails Mistake { line: some(5), message: "T is -1958 °C, which is below absolute zero", .. }
}

test "a reading below absolute zero is named before the step that it spoils" {
  lines: List<Text> = ["model y [1] = sqrt(t / t0)", "input t = -300 °C ± 1 K", "constant t0 = 1 K"]
  expect complaint(lines + [each("celsius absolute", "")])
    == "t is -300 °C, which is below absolute zero"
}

test "each of a mean's readings has to be above absolute zero" {
  lines: List<Text> = ["model T [K] = t", "input t = mean(-195.8 -295.8 -195.7) °C"]
  expect budget_of(lines + ["celsius absolute"]) fails Mistake {
    line: some(2),
    message: "reading 2 of t is below absolute zero",
    ..,
  }

  expect complaint(lines).starts_with("the budget depends on what °C means for t, so")
  expect budget_of(lines + ["celsius plain"]).value == -229.1

  reading = each("mean(-273.15 -273.15) °C", "mean(-300 300) K")
  expect budget_of(["model T [K] = t", "input t = {reading}", "celsius absolute"]).value == 0.0
}

type Places = Int where 2 <= it <= 12

// The value is some steps of its last place away from -273.15.
test "just a temperature below -273.15 °C is refused, used or not" (steps: i8, places: Places) {
  number = "{-27_315 * 10.pow(places - 2) + steps}e-{places}"
  written = "{number} {each("°C", "degC")}"
  (kind, uncertainty) = each(("input", " ± 1 K"), ("constant", ""))
  lines: List<Text> = [
    "model y [K] = {each("x", "(x + t) / 2 - t / 2")}",
    "input x = -300 K ± 1 K",
    "{kind} t = {written}{uncertainty}",
  ]

  expect budget_of(lines + ["celsius plain"]) succeeds
  if steps >= 0 {
    expect budget_of(lines + ["celsius absolute"]) succeeds
    expect budget_of(lines) succeeds
  } else {
    expect budget_of(lines + ["celsius absolute"]) fails Mistake { line: some(3), .. }
    expect complaint(lines + ["celsius absolute"]) == "t is {written}, which is below absolute zero"
    expect complaint(lines).starts_with("the budget depends on what °C means for t, so")
  }
}

test "the 273.15 K is in no input's uncertainty, either way" {
  budget = budget_of([
    "model t [°C] = T",
    "input T = 20 °C ± {each("0.25 °C", "250 mK", "1.25 % of reading")}",
    "celsius {each(Celsius.all).name}",
  ])
  expect (budget.value, budget.rows[0].source.uncertainty, budget.combined) == (20.0, 0.25, 0.25)
}

test "the chosen coverage factor overrides the sheet's, which overrides 2" {
  text = "model y [1] = x\ninput x = 1 ± 0.5"
  expect Budget(sheet.parse(text)).expanded == 1.0
  expect Budget(sheet.parse("{text}\ncoverage 3")).expanded == 1.5
  expect Budget(sheet.parse("{text}\ncoverage 3"), 1.0).expanded == 0.5
}

test "a coverage probability sets the factor, unless one is chosen" {
  (percent, factor) = each((50.0, 0.74), (95.0, 2.78), (99.99, 15.54))
  parsed = sheet.parse("model y [1] = x\ninput x = 1 ± 1, dof = 4\ncoverage {percent} %")
  expect (Budget(parsed).probability, Budget(parsed).expanded) == (some(percent), factor)
  expect Budget(parsed, 3.0).probability is none and Budget(parsed, 3.0).expanded == 3.0
}

test "inputs can tie for the lead, and none leads if nothing is uncertain" {
  tied = budget_of(["model y [1] = a - b", "input a = 1 ± 2", "input b = 1 ± 2"])
  expect tied.dominant() == ["a", "b"]
  certain = budget_of(["model y [1] = a", "input a = 1 ± 0"])
  expect certain.dominant().is_empty() and certain.share(certain.rows[0]) is none
}

test "contributions combine even if their squares can't be held" {
  power = each(-200, 200)
  budget = budget_of(["model y [1] = a + b", "input a = 0 ± 3e{power}", "input b = 0 ± 4e{power}"])
  expect budget.combined == F64.from_decimal(5, power)
}

type Digits = Int where 0 <= it <= 999_999
type Shift = Int where 0 <= it <= 4
type Place = Int where -290 <= it <= 290
type Contributions = List<(Digits, Shift)> where 1 <= it.size <= 50

// The proofs take `hypot` on trust, so this checks the root in whole numbers.
test "the combined uncertainty is the true root to six digits, at any size" (
  contributions: Contributions,
  place: Place,
) {
  var names = List<Text>(), lines = List<Text>(), squares: i128 = 0
  for index, (digits, shift) in contributions {
    names.push("x{index}")
    lines.push("input x{index} = 0 ± {digits}e{place + shift}")
    whole = i128(digits * 10.pow(shift))
    squares += whole * whole
  }

  budget = budget_of(lines + ["model y [1] = {names.join(" - ")}"])
  (digits, exponent) = budget.combined.decimal_digits() else panic("it's finite")
  expect digits < 1_000_000 and (digits == 0) == (squares == 0)
  if digits == 0 { return }

  // These count in millionths of 10^place, so that half of the sixth digit is a whole number.
  // The root is taken in floats, so it may round either way within a part in 10^14 of a half.
  root = i128(digits * 10.pow(exponent - place + 6))
  half = i128(5 * 10.pow(exponent - place + "{digits}".size - 1)) + root / 10.pow(14)
  expect (root - half) * (root - half)
    <= squares * 1_000_000_000_000
    <= (root + half) * (root + half)

  largest = budget.rows.map(row => row.contribution).max() else panic("there's a row")
  expect budget.combined >= largest
  expect budget.dominant()
    == budget.rows.filter(row => row.contribution == largest).map(row => row.name)
  expect budget.rows.sum(row => budget.share(row) else 0.0).is_near(1.0, 1.1e-5)
}

// The true root is 9999985000.000000005, and the nearest float is the half itself.
test "a root that no float can tell from a half is rounded to even" {
  budget = budget_of([
    "model y [1] = a - b - c",
    "input a = 0 ± 999998e4",
    "input b = 0 ± 5e3",
    "input c = 0 ± 999999e1",
  ])
  expect budget.combined == 999998e4
}

test "there's no budget where the numbers give out" {
  (formula, measurement, expected) = each(
    ("1 + 1 / x", "0 ± 1", "`1 / x` is undefined or out of range at these readings"),
    (
      "sqrt(x)",
      "0 ± 1",
      "x has no sensitivity coefficient, since `sqrt(x)` has no finite derivative at these readings",
    ),
    ("2^sqrt(-x)", "2 ± 1", "`sqrt(-x)` is undefined or out of range at these readings"),
    ("x * 1e200", "1 ± 1e200", "the contribution of x is too large or too small to work out"),
    ("x * 1e-200", "1 ± 1e-200", "the contribution of x is too large or too small to work out"),
    ("x", "1 ± 1e308", "the expanded uncertainty is too large or too small to work out"),
    ("x * 1e-10", "1e-300 ± 1", "`x * 1e-10` is undefined or out of range at these readings"),
    ("x - 3e-308", "4e-308 ± 1", "y is too large or too small to work out"),
  )
  expect complaint(["model y [1] = {formula}", "input x = {measurement}"]) == expected
}

fn needs_more_digits(lines: [Text]) -> Bool {
  complaint(lines).starts_with("the sheet needs more digits than the program holds")
}

type Scale = Int where -100 <= it <= 100

test "a part in 10^14 has a budget at any size, and a part in 10^15 has none" (
  digits: Count,
  scale: Scale,
) {
  model = each(
    "y [Hz] = f",
    "y [MHz] = f * (1 + 1.2e-12)",
    "y [1/min] = f",
    "y [ns] = f^-1",
    "y [1/s^2] = f^2",
    "y [Hz] = 3 * f / 7 - f",
    "y [Hz] = sqrt(f * f) * acos(-1)",
  )
  sheet_at = ["1e-14", "1e-15", "0"].map(share => {
    "model {model}\ninput f = {digits}e{scale} kHz ± {share} of reading"
  })

  expect complaint([sheet_at[0]]) == "none"
  expect needs_more_digits([sheet_at[1]])
  expect complaint([sheet_at[2]]) == "none"
}

test "a small difference has the rounding of the numbers that it came from" {
  lines: List<Text> = ["model d [Hz] = f - f0", "constant f0 = 429228004229873 Hz"]
  expect needs_more_digits(lines + ["input f = 429228004229873.13 Hz ± 0.001 Hz"])
  expect budget_of(lines + ["input f = 429228004229873.13 Hz ± 0 Hz"]).value == 0.125
}

test "an uncertainty that's 0 on paper, but not in floats, still needs the digits" {
  expect needs_more_digits(["model y [1] = sin(x)", "input x = 90 ° ± 1 °"])
  expect budget_of(["model y [1] = cos(x)", "input x = 0 ° ± 1 °"]).combined == 0.0
}

test "a term that is exactly 0, or has settled, costs no digits" {
  term =
    each("0 * big", "zero^0.01", "1e-9 * zero^zero", "1e-9 * (1 - exp(-big))", "1e200 * exp(-800)")
  expect budget_of([
    "model y [1] = x + {term}",
    "input x = 0 ± 1e-20",
    "constant zero = 0",
    "constant big = 1e9",
  ]).combined == 1e-20
}

test "a sheet is asked to choose if only plain °C has the digits" {
  lines: List<Text> = ["model t [°C] = a", "input a = 0.1 °C ± 1e-14 K"]
  expect needs_more_digits(lines + ["celsius absolute"])
  expect budget_of(lines + ["celsius plain"]).value == 0.1
  expect complaint(lines).starts_with("the budget depends on what °C means")
}

// These temperatures are large as plain ones, and small as absolute ones.
test "rounding in the way that isn't printed refuses no sheet" {
  lines: List<Text> = [
    "model y [K] = (a + b) / 2 - c",
    "input a = -273.1 °C ± 1.4e-12 K",
    "constant b = -273.0 °C",
    "constant c = -273.05 °C",
  ]
  expect needs_more_digits(lines + ["celsius plain"])
  expect budget_of(lines).combined == 7e-13
}

// The coefficient is 0 as an absolute temperature, and is rounding as a plain one.
test "an uncertainty of 0 is refused if rounding could have hidden another" {
  lines: List<Text> = [
    "model y [K] = gain * ((a + b) / 2 - c)",
    "input gain = 1 ± 0.1",
    "constant a = 0.1 °C",
    "constant b = 0.2 °C",
    "constant c = 0.15 °C",
  ]
  expect needs_more_digits(lines + ["celsius plain"])
  expect needs_more_digits(lines)
}

test "an uncertainty of 0 is printed if nothing can be hidden" {
  (formula, x, c) = each(
    ("cos(2 * x)", "0 ° ± 1 °", "0"),
    ("x * (1 - cos(c))", "1.5 ± 1", "0 °"),
    ("x * c", "1.5 ± 1", "0"),
    ("x - x + c", "1.5 ± 1", "0.1"),
    ("(x - 1)^2", "100 % ± 1 %", "0"),
    ("x * (c - 429228004229873)", "1 ± 1", "429228004229873"),
    ("x * (c - 0.1)", "1 ± 0", "0.1"),
    ("c^2", "1 ± 1", "0.1"),
  )
  expect budget_of(["model y [1] = {formula}", "input x = {x}", "constant c = {c}"]).combined == 0.0
}

test "a crystal at its turnover has a budget, but one that's only there as a float has none" {
  (turnover, same, other) = each(
    ("25 °C", "+25.0 °C", "25.00000000000000001 °C"),
    ("298.15 K", "298150 mK", "298.15000000000000001 K"),
    ("0 °C", "-0.0 °C", "1e-20 °C"),
  )
  lines: List<Text> = [
    "model y [ppm] = -k * (T - T0)^2",
    "input k = 0.034 ppm/K^2 ± 0.006 ppm/K^2",
    "constant T0 = {turnover}",
    "celsius absolute",
  ]
  expect budget_of(lines + ["input T = {same} ± 1 K"]).combined == 0.0
  expect needs_more_digits(lines + ["input T = {other} ± 1 K"])
}

test "a reading that's only whole as a float isn't exact" {
  (model, reading) = each(
    ("(x - 1)^2", "1.00000000000000001"),
    ("(x - 1e15)^2", "1000000000000000.01"),
    ("(x - 1)^2", "57.29577951308232 °"),
  )
  expect needs_more_digits(["model y [1] = {model}", "input x = {reading} ± 1 of reading"])
}

test "an offset has a budget until its rounding could be 0.1 % of the uncertainty" {
  lines: List<Text> = ["model d [Hz] = g * (f - f0)", "input g = 1 ± 0.1", "constant f0 = 10 MHz"]
  expect budget_of(lines + ["input f = 10000000.00002 Hz ± 0.01 µHz"]).combined.is_near(2e-6, 2e-9)
  expect needs_more_digits(lines + ["input f = 10000000.0000005 Hz ± 0.01 µHz"])
  expect budget_of(lines + ["input f = 10000000.0000005 Hz ± 1 µHz"]).combined
    .is_near(1.00125e-6, 1e-9)
}

test "a root on its corner keeps its budget if it has only constants" {
  expect budget_of([
    "model y [1] = x + sqrt(a - b - c)",
    "input x = 1 ± 1e-6",
    "constant a = 10.3",
    "constant b = 10.1",
    "constant c = 0.2",
  ]).combined == 1e-6
}

test "the tangent of a right angle has no budget" {
  expect complaint(["model y [1] = tan(x)", "input x = 90 ° ± 1 °"])
    == "`tan(x)` is undefined or out of range at these readings"
}

test "a phase angle has no coefficients at a power factor of 1" {
  expect complaint([
    "model phi [°] = acos(P / (V * I))",
    "input P = 3.3 W ± 1 mW",
    "input V = 3 V ± 1 mV",
    "input I = 1.1 A ± 1 mA",
  ]).starts_with("P has no sensitivity coefficient")
}

test "a power law with an uncertain exponent has a budget at its zero" {
  budget = budget_of([
    "model y [1] = offset + x^n",
    "input offset = 1 ± 0.25",
    "input x = 0 ± 0.01",
    "input n = 2.2 ± 0.1",
  ])
  expect budget.rows.map(row => row.sensitivity) == [1.0, 0.0, 0.0]
  expect budget.combined == 0.25
}

test "a very large reading keeps its uncertainty through a reciprocal" {
  budget = budget_of(["model y [1] = 1e200 * (1 / x)", "input x = 1e200 ± 1e199"])
  expect (budget.rows[0].sensitivity.is_near(-1e-200, 1e-214), budget.combined) == (true, 0.1)
}

test "a coefficient that's too small for a float isn't listed as 0" {
  expect complaint(["model y [1] = 1 / x", "input x = 1e200 ± 1e199"])
    == "the sensitivity coefficient of x is too large or too small to work out"
}

// Each way that a step can lack a value or a derivative. It does so where `_` is 0.
table Singular | text: Str           | has_value: Bool {
  quotient     | "1 / _"             | false
  inverse      | "_^-2"              | false
  logarithm    | "ln(_^2)"           | false
  decades      | "log10(_^2)"        | false
  tangent      | "tan(3 * pi/2 + _)" | false
  magnitude    | "sqrt(_^2)"         | true
  root         | "(_^2)^0.25"        | true
  arcsine      | "asin(1 - _^2)"     | true
  arccosine    | "acos(_^2 - 1)"     | true
  zero_to_zero | "(_^2)^w"           | true
}

type Balance = difference | product | ratio | temperatures | sine | cosine

// Returns a term and its inputs. It's exactly 0 on paper, unless a reading is `off` in its last
// digit.
fn Balance.term(self, a: Int, b: Int, off: Int, share: Str) -> (Text, List<Text>) {
  (term, readings): (Text, [Text; 3]) = match self {
    :difference => ("(a - b - c)", ["{a + b + off}e-3", "{a}e-3", "{b}e-3"])
    :product => ("(a * b - c)", ["{a}e-2", "{b}e-1", "{a * b + off}e-3"])
    :ratio => ("ln(a / b / c)", ["{10 * a * b + off}e-4", "{a}e-2", "{b}e-1"])
    :temperatures => ("((a - b) / c)", ["{a + off - 273_150}e-3 °C", "{a} mK", "{b + 10} K"])
    :sine => ("sin(a - b)", ["{1800 * b + a + off}e-1 °", "{a}e-1 °", "0"])
    :cosine => ("cos(a)", ["{10_800 * a + 5400 + off} arcmin", "0", "0"])
  }

  var lines = List<Text>()
  for index, name in ["a", "b", "c"] {
    lines.push("input {name} = {readings[index]} ± {share} of reading")
  }

  (term, lines)
}

type Count = Int where 1 <= it <= 999

test "readings on a pole or a corner get no budget, and those a digit away get one" (
  singular: Singular,
  balance: Balance,
  a: Count,
  b: Count,
) {
  off = each(-1, 0, 1)

  // Here 1 - _^2 may be within 1e-14 of 1, which leaves too few digits for an uncertainty.
  is_cramped = off != 0 and singular is :arcsine | :arccosine and balance is :ratio | :temperatures
  (term, inputs) = balance.term(a, b, off, if is_cramped { "0" } else { "1e-6" })
  model = "model y [1] = {singular.text.replace("_", term)}"
  found = complaint(inputs + [model, "input w = 0 ± 1", "celsius absolute"])
  if off != 0 {
    expect found == "none"
  } else if singular.has_value {
    expect found.ends_with("has no finite derivative at these readings")
  } else {
    expect found.ends_with("is undefined or out of range at these readings")
  }
}

test "swapping an instrument's prefix changes no number" (
  volts: u32,
  error: u16,
  first: Prefix,
  second: Prefix,
) {
  plain = budget_of([
    "model P [W] = V^2 / R",
    "input V = {volts}e-4 V ± {error}e-7 V",
    "input R = 47 Ω ± 1 mΩ",
  ])
  reading = "{volts}e{-4 - first.power_of_ten} {first.symbol}V"
  uncertainty = "{error}e{-7 - second.power_of_ten} {second.symbol}V"
  prefixed = budget_of([
    "model P [W] = V^2 / R",
    "input V = {reading} ± {uncertainty}",
    "input R = 0.047 kΩ ± 0.001 Ω",
  ])
  expect prefixed.value == plain.value and prefixed.expanded == plain.expanded
  expect prefixed.rows.map(row => (row.sensitivity, row.contribution))
    == plain.rows.map(row => (row.sensitivity, row.contribution))
}

// A formula is a sum of these. `step` is 1 K, and `gain` is an input that reads 0 ± 0, so that a
// term can change a coefficient and nothing else.
table Term          | text: Str {
  first             | "a"
  second            | "b"
  less_third        | "-c"
  mean              | "(a + b) / 2"
  difference        | "(a - c)"
  product           | "a * b / step"
  square            | "(b - c)^2 / step"
  gained            | "gain * c"
  gained_difference | "gain * ((a + b) / 2 - c)"
}

type Terms = List<Term> where 1 <= it.size <= 4
data Reading { hundredths: i16, is_celsius: Bool }

// With a zero, in hundredths of a kelvin, the sheet is converted by hand and has no °C left.
fn drawn_sheet(terms: Terms, readings: [Reading; 3], output: Str, zero: Int? = none) -> List<Text> {
  // If each coefficient is 0, there's no telling an uncertainty of 0 from one that's rounded away.
  is_flat = [0, 27_315].any(added => {
    rows = budget_of(sheet_with("0 K", terms, readings, "K", added)).rows
    rows[1..].all(row => row.sensitivity.abs() < 1e-7)
  })

  sheet_with(if is_flat { "0 K" } else { "0.1 K" }, terms, readings, output, zero)
}

fn sheet_with(
  uncertainty: Str,
  terms: Terms,
  readings: [Reading; 3],
  output: Str,
  zero: Int?,
) -> List<Text> {
  var lines: List<Text> = [
    "model y [{output}] = {terms.map(term => term.text).join(" + ")}",
    "constant step = 1 K",
    "input gain = 0 ± 0",
  ]
  for index, name in ["a", "b", "c"] {
    reading = readings[index]
    written = match (reading.is_celsius, zero) {
      (false, _) => "{reading.hundredths}e-2 K"
      (true, none) => "{reading.hundredths}e-2 °C"
      (true, some(added)) => "{reading.hundredths + added}e-2 K"
    }

    lines.push("input {name} = {written} ± {uncertainty}")
  }

  lines
}

fn numbers_of(budget: Budget, output_zero: F64 = 0.0) -> List<F64> {
  [budget.value - output_zero] + budget.rows.map(row => row.sensitivity)
}

// With readings in hundredths, a real difference is at least 1e-4.
fn are_near(left: [F64], right: [F64]) -> Bool {
  every index in 0..left.size { left[index].is_near(right[index], 1e-7) }
}

test "no budget depends on a zero for °C that its sheet didn't choose" (
  terms: Terms,
  readings: [Reading; 3],
  is_output_celsius: Bool,
) {
  absolute = numbers_of(
    budget_of(drawn_sheet(terms, readings, "K", 27_315)),
    if is_output_celsius { 273.15 } else { 0.0 },
  )
  plain = numbers_of(budget_of(drawn_sheet(terms, readings, "K", 0)))
  lines = drawn_sheet(terms, readings, if is_output_celsius { "°C" } else { "K" })

  expect numbers_of(budget_of(lines + ["celsius plain"])) == plain
  if readings.any(reading => reading.is_celsius and reading.hundredths < -27_315) {
    expect complaint(lines + ["celsius absolute"]).ends_with("is below absolute zero")
    expect complaint(lines).starts_with("the budget depends on what °C means")
    return
  }

  if not complaint(lines + ["celsius absolute"]).starts_with("this sum would be wrong") {
    expect are_near(numbers_of(budget_of(lines + ["celsius absolute"])), absolute)
  }

  if are_near(absolute, plain) {
    expect budget_of(lines) == budget_of(lines + ["celsius absolute"])
  } else {
    expect complaint(lines).starts_with("the budget depends on what °C means")
  }
}

test "an input's sources lead together, and tie to six digits" {
  (other, expected) = each(("4.99999", "a"), ("5", "a b"), ("5.00001", "b"))
  budget = budget_of([
    "model y [1] = a + b",
    "input a = 1 ± 3",
    "input b = 1 ± {other}",
    "source a second ± 4",
    "source a third ± 0.001",
  ])
  expect budget.dominant().join(" ") == expected
}
