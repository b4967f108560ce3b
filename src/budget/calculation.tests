import units/symbols { Prefix }
import ./helpers { budget_of, complaint }

test "the end gauge of the GUM's example H.1 has its budget" {
  budget = budget_of([
    "model l [nm] = ls + d - ls * (dalpha * theta + alpha * dtheta)",
    "input ls = 50.000623 mm ± 25 nm",
    "input d = 215 nm ± 9.7 nm",
    "input alpha = 11.5 ppm/°C ± 1.2 ppm/°C",
    "input theta = -0.1 K ± 0.41 °C",
    "input dalpha = 0 ppm/°C ± 0.58 ppm/°C",
    "input dtheta = 0 K ± 0.029 °C",
    "coverage 2.92",
  ])
  expect budget.value.is_near(50_000_838e-9, 1e-15)
  expect budget.rows.map(row => row.contribution)
    == [25e-9, 9.7e-9, 0.0, 0.0, 2.90004e-9, 16.6752e-9]
  expect budget.combined == 31.7106e-9  // The GUM rounds these to 32 nm and 93 nm.
  expect budget.expanded == 92.595e-9
  expect budget.dominant() == ["ls"]
}

test "swapping an instrument's prefix changes no number" (
  volts: u32,
  error: u16,
  first: Prefix,
  second: Prefix,
) {
  plain = budget_of([
    "model P [W] = V^2 / R",
    "input V = {volts}e-4 V ± {error}e-7 V",
    "input R = 47 Ω ± 1 mΩ",
  ])
  reading = "{volts}e{-4 - first.power_of_ten} {first.symbol}V"
  uncertainty = "{error}e{-7 - second.power_of_ten} {second.symbol}V"
  prefixed = budget_of([
    "model P [W] = V^2 / R",
    "input V = {reading} ± {uncertainty}",
    "input R = 0.047 kΩ ± 0.001 Ω",
  ])
  expect prefixed.value == plain.value and prefixed.expanded == plain.expanded
  expect prefixed.rows.map(row => (row.sensitivity, row.contribution))
    == plain.rows.map(row => (row.sensitivity, row.contribution))
}

test "there's no budget where a number is undefined or out of a float's range" {
  (formula, measurement, expected) = each(
    ("1 + 1 / x", "0 ± 1", "`1 / x` is undefined or out of range at these readings"),
    (
      "sqrt(x)",
      "0 ± 1",
      "x has no sensitivity coefficient, since `sqrt(x)` has no finite derivative at these readings",
    ),
    ("2^sqrt(-x)", "2 ± 1", "`sqrt(-x)` is undefined or out of range at these readings"),
    ("x * 1e200", "1 ± 1e200", "the contribution of x is too large or too small to work out"),
    ("x * 1e-200", "1 ± 1e-200", "the contribution of x is too large or too small to work out"),
    ("x", "1 ± 1e308", "the expanded uncertainty is too large or too small to work out"),
    ("x * 1e-10", "1e-300 ± 1", "`x * 1e-10` is undefined or out of range at these readings"),
    ("x - 3e-308", "4e-308 ± 1", "y is too large or too small to work out"),
  )
  expect complaint(["model y [1] = {formula}", "input x = {measurement}"]) == expected
}

// The combined uncertainty.

test "contributions combine even if their squares can't be held" {
  power = each(-200, 200)
  budget = budget_of(["model y [1] = a + b", "input a = 0 ± 3e{power}", "input b = 0 ± 4e{power}"])
  expect budget.combined == F64.from_decimal(5, power)
}

type Digits = Int where 0 <= it <= 999_999
type Shift = Int where 0 <= it <= 4
type Place = Int where -290 <= it <= 290
type Contributions = List<(Digits, Shift)> where 1 <= it.size <= 50

// The proofs take `hypot` on trust, so this checks the root in whole numbers.
test "the combined uncertainty is the true root to six digits, at any size" (
  contributions: Contributions,
  place: Place,
) {
  var names = List<Text>(), lines = List<Text>(), squares: i128 = 0
  for index, (digits, shift) in contributions {
    names.push("x{index}")
    lines.push("input x{index} = 0 ± {digits}e{place + shift}")
    whole = i128(digits * 10.pow(shift))
    squares += whole * whole
  }

  budget = budget_of(lines + ["model y [1] = {names.join(" - ")}"])
  (digits, exponent) = budget.combined.decimal_digits() else panic("it's finite")
  expect digits < 1_000_000 and (digits == 0) == (squares == 0)
  if digits == 0 { return }

  // These count in millionths of 10^place, so that half of the sixth digit is a whole number.
  // The root is taken in floats, so it may round either way within a part in 10^14 of a half.
  root = i128(digits * 10.pow(exponent - place + 6))
  half = i128(5 * 10.pow(exponent - place + "{digits}".size - 1)) + root / 10.pow(14)
  expect (root - half) * (root - half)
    <= squares * 1_000_000_000_000
    <= (root + half) * (root + half)

  largest = budget.rows.map(row => row.contribution).max() else panic("there's a row")
  expect budget.combined >= largest
  expect budget.dominant()
    == budget.rows.filter(row => row.contribution == largest).map(row => row.name)
  expect budget.rows.sum(row => budget.share(row) else 0.0).is_near(1.0, 1.1e-5)
}

// The true root is 9999985000.000000005, and the nearest float is the half itself.
test "a root that no float can tell from a half is rounded to even" {
  budget = budget_of([
    "model y [1] = a - b - c",
    "input a = 0 ± 999998e4",
    "input b = 0 ± 5e3",
    "input c = 0 ± 999999e1",
  ])
  expect budget.combined == 999998e4
}

// The coverage factor.

test "the chosen coverage factor overrides the sheet's, which overrides 2" {
  text = "model y [1] = x\ninput x = 1 ± 0.5"
  expect Budget(sheet.parse(text)).expanded == 1.0
  expect Budget(sheet.parse("{text}\ncoverage 3")).expanded == 1.5
  expect Budget(sheet.parse("{text}\ncoverage 3"), 1.0).expanded == 0.5
}

test "a coverage probability sets the factor, unless one is chosen" {
  (percent, factor) = each((50.0, 0.74), (95.0, 2.78), (99.99, 15.54))
  parsed = sheet.parse("model y [1] = x\ninput x = 1 ± 1, dof = 4\ncoverage {percent} %")
  expect (Budget(parsed).probability, Budget(parsed).expanded) == (some(percent), factor)
  expect Budget(parsed, 3.0).probability is none and Budget(parsed, 3.0).expanded == 3.0
}

// The dominant input.

test "inputs can tie for the lead, and none leads if nothing is uncertain" {
  tied = budget_of(["model y [1] = a - b", "input a = 1 ± 2", "input b = 1 ± 2"])
  expect tied.dominant() == ["a", "b"]
  certain = budget_of(["model y [1] = a", "input a = 1 ± 0"])
  expect certain.dominant().is_empty() and certain.share(certain.rows[0]) is none
}

test "an input's sources lead together, and tie to six digits" {
  (other, expected) = each(("4.99999", "a"), ("5", "a b"), ("5.00001", "b"))
  budget = budget_of([
    "model y [1] = a + b",
    "input a = 1 ± 3",
    "input b = 1 ± {other}",
    "source a second ± 4",
    "source a third ± 0.001",
  ])
  expect budget.dominant().join(" ") == expected
}
