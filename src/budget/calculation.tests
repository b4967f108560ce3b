import units/symbols { Prefix }

fn budget_of(lines: [Text]) -> Budget { Budget(sheet.parse(lines.join("\n"))) }

fn complaint(lines: [Text]) -> Text {
  _ = budget_of(lines) catch mistake { return mistake.message }
  "none"
}

test "the end gauge of the GUM's example H.1" {
  budget = budget_of([
    "model l [nm] = ls + d - ls * (dalpha * theta + alpha * dtheta)",
    "input ls = 50.000623 mm ± 25 nm",
    "input d = 215 nm ± 9.7 nm",
    "input alpha = 11.5 ppm/°C ± 1.2 ppm/°C",
    "input theta = -0.1 K ± 0.41 °C",
    "input dalpha = 0 ppm/°C ± 0.58 ppm/°C",
    "input dtheta = 0 K ± 0.029 °C",
    "coverage 2.92",
  ])
  expect budget.value.is_near(50_000_838.0, 1e-6)
  expect budget.rows.map(row => row.contribution) == [25.0, 9.7, 0.0, 0.0, 2.90004, 16.6752]
  expect budget.combined == 31.7106  // The GUM rounds these to 32 nm and 93 nm.
  expect budget.expanded == 92.595
  expect budget.dominant() == ["ls"]
}

test "the end gauge with a deviation in °C has to say that it's plain" {
  lines: List<Text> = [
    "model l [nm] = ls + d - ls * (dalpha * theta + alpha * dtheta)",
    "input ls = 50.000623 mm ± 25 nm",
    "input d = 215 nm ± 9.7 nm",
    "input alpha = 11.5 ppm/°C ± 1.2 ppm/°C",
    "input theta = -0.1 °C ± 0.41 °C",
    "input dalpha = 0 ppm/°C ± 0.58 ppm/°C",
    "input dtheta = 0 K ± 0.029 K",
  ]
  expect complaint(lines).starts_with("the budget depends on what °C means for theta, so")
  expect budget_of(lines + ["celsius plain"]).combined == 31.7106
}

test "an input that appears twice is one input" {
  budget = budget_of(["model y [V] = x + x - z + z", "input x = 1 V ± 3 mV", "input z = 1 V ± 1 V"])
  expect budget.rows.map(row => row.sensitivity) == [2.0, 0.0]
  expect budget.combined == 0.006
}

test "an output in °C has a zero, and its uncertainty doesn't" {
  budget = budget_of(["model t [°C] = T + c", "input T = 20 °C ± 0.3 °C", "input c = 2 K ± 400 mK"])
  expect (budget.value, budget.combined) == (22.0, 0.5)
}

test "a correction in °C doesn't add 273.15 K to the result" {
  expect complaint(["model t [°C] = T + c", "input T = 20 °C ± 0.3 °C", "input c = 2 °C ± 0.4 °C"])
    .starts_with("this sum would be wrong by 273.15 K")
}

test "the 273.15 K is in no input's uncertainty, either way" {
  budget = budget_of([
    "model t [°C] = T",
    "input T = 20 °C ± {each("0.25 °C", "250 mK", "1.25 % of reading")}",
    "celsius {each(Celsius.all).name}",
  ])
  expect (budget.value, budget.rows[0].uncertainty, budget.combined) == (20.0, 0.25, 0.25)
}

test "the chosen coverage factor overrides the sheet's, which overrides 2" {
  text = "model y [1] = x\ninput x = 1 ± 0.5"
  expect Budget(sheet.parse(text)).expanded == 1.0
  expect Budget(sheet.parse("{text}\ncoverage 3")).expanded == 1.5
  expect Budget(sheet.parse("{text}\ncoverage 3"), 1.0).expanded == 0.5
}

test "inputs can tie for the lead, and none leads if nothing is uncertain" {
  tied = budget_of(["model y [1] = a - b", "input a = 1 ± 2", "input b = 1 ± 2"])
  expect tied.dominant() == ["a", "b"]
  certain = budget_of(["model y [1] = a", "input a = 1 ± 0"])
  expect certain.dominant().is_empty() and certain.share(certain.rows[0]) is none
}

test "contributions combine even if their squares can't be held" {
  power = each(-200, 200)
  budget = budget_of(["model y [1] = a + b", "input a = 1 ± 3e{power}", "input b = 1 ± 4e{power}"])
  expect budget.combined == F64.from_decimal(5, power)
}

test "there's no budget where the numbers give out" {
  (formula, measurement, expected) = each(
    ("1 + 1 / x", "0 ± 1", "`1 / x` is undefined or out of range at these readings"),
    (
      "sqrt(x)",
      "0 ± 1",
      "x has no sensitivity coefficient, since `sqrt(x)` has no finite derivative at these readings",
    ),
    ("x * 1e200", "1 ± 1e200", "the contribution of x is too large or too small to work out"),
    ("x * 1e-200", "1 ± 1e-200", "the contribution of x is too large or too small to work out"),
    ("x", "1 ± 1e308", "the expanded uncertainty is too large or too small to work out"),
    ("x * 1e-10", "1e-300 ± 1", "`x * 1e-10` is undefined or out of range at these readings"),
    ("x - 3e-308", "4e-308 ± 1", "y is too large or too small to work out"),
  )
  expect complaint(["model y [1] = {formula}", "input x = {measurement}"]) == expected
}

test "swapping an instrument's prefix changes no number" (
  volts: u32,
  error: u16,
  first: Prefix,
  second: Prefix,
) {
  plain = budget_of([
    "model P [W] = V^2 / R",
    "input V = {volts}e-4 V ± {error}e-7 V",
    "input R = 47 Ω ± 1 mΩ",
  ])
  reading = "{volts}e{-4 - first.power_of_ten} {first.symbol}V"
  uncertainty = "{error}e{-7 - second.power_of_ten} {second.symbol}V"
  prefixed = budget_of([
    "model P [W] = V^2 / R",
    "input V = {reading} ± {uncertainty}",
    "input R = 0.047 kΩ ± 0.001 Ω",
  ])
  expect prefixed.value == plain.value and prefixed.expanded == plain.expanded
  expect prefixed.rows.map(row => (row.sensitivity, row.contribution))
    == plain.rows.map(row => (row.sensitivity, row.contribution))
}
