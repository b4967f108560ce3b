import ./helpers { budget_of, complaint }

fn needs_more_digits(lines: [Text]) -> Bool {
  complaint(lines).starts_with("the sheet needs more digits than the program holds")
}

// The value's digits.

type Scale = Int where -100 <= it <= 100
type Count = Int where 1 <= it <= 999

test "a part in 10^14 has a budget at any size, and a part in 10^15 has none" (
  digits: Count,
  scale: Scale,
) {
  model = each(
    "y [Hz] = f",
    "y [MHz] = f * (1 + 1.2e-12)",
    "y [1/min] = f",
    "y [ns] = f^-1",
    "y [1/s^2] = f^2",
    "y [Hz] = 3 * f / 7 - f",
    "y [Hz] = sqrt(f * f) * acos(-1)",
  )
  sheet_at = ["1e-14", "1e-15", "0"].map(share => {
    "model {model}\ninput f = {digits}e{scale} kHz ± {share} of reading"
  })

  expect complaint([sheet_at[0]]) == "none"
  expect needs_more_digits([sheet_at[1]])
  expect complaint([sheet_at[2]]) == "none"
}

test "a small difference has the rounding of the numbers that it came from" {
  lines: List<Text> = ["model d [Hz] = f - f0", "constant f0 = 429228004229873 Hz"]
  expect needs_more_digits(lines + ["input f = 429228004229873.13 Hz ± 0.001 Hz"])
  expect budget_of(lines + ["input f = 429228004229873.13 Hz ± 0 Hz"]).value == 0.125
}

test "a term that is exactly 0, or has settled, costs no digits" {
  term =
    each("0 * big", "zero^0.01", "1e-9 * zero^zero", "1e-9 * (1 - exp(-big))", "1e200 * exp(-800)")
  expect budget_of([
    "model y [1] = x + {term}",
    "input x = 0 ± 1e-20",
    "constant zero = 0",
    "constant big = 1e9",
  ]).combined == 1e-20
}

test "an uncertainty that's 0 on paper, but not in floats, still needs the digits" {
  expect needs_more_digits(["model y [1] = sin(x)", "input x = 90 ° ± 1 °"])
  expect budget_of(["model y [1] = cos(x)", "input x = 0 ° ± 1 °"]).combined == 0.0
}

// The combined uncertainty's digits.

test "an offset has a budget until its rounding could be 0.1 % of the uncertainty" {
  lines: List<Text> = ["model d [Hz] = g * (f - f0)", "input g = 1 ± 0.1", "constant f0 = 10 MHz"]
  expect budget_of(lines + ["input f = 10000000.00002 Hz ± 0.01 µHz"]).combined.is_near(2e-6, 2e-9)
  expect needs_more_digits(lines + ["input f = 10000000.0000005 Hz ± 0.01 µHz"])
  expect budget_of(lines + ["input f = 10000000.0000005 Hz ± 1 µHz"]).combined
    .is_near(1.00125e-6, 1e-9)
}

// The coefficient is 0 as an absolute temperature, and is rounding as a plain one.
test "an uncertainty of 0 is refused if rounding could have hidden another" {
  lines: List<Text> = [
    "model y [K] = gain * ((a + b) / 2 - c)",
    "input gain = 1 ± 0.1",
    "constant a = 0.1 °C",
    "constant b = 0.2 °C",
    "constant c = 0.15 °C",
  ]
  expect needs_more_digits(lines + ["celsius plain"])
  expect needs_more_digits(lines)
}

test "an uncertainty of 0 is printed if nothing can be hidden" {
  (formula, x, c) = each(
    ("cos(2 * x)", "0 ° ± 1 °", "0"),
    ("x * (1 - cos(c))", "1.5 ± 1", "0 °"),
    ("x * c", "1.5 ± 1", "0"),
    ("x - x + c", "1.5 ± 1", "0.1"),
    ("(x - 1)^2", "100 % ± 1 %", "0"),
    ("x * (c - 429228004229873)", "1 ± 1", "429228004229873"),
    ("x * (c - 0.1)", "1 ± 0", "0.1"),
    ("c^2", "1 ± 1", "0.1"),
  )
  expect budget_of(["model y [1] = {formula}", "input x = {x}", "constant c = {c}"]).combined == 0.0
}

test "a crystal at its turnover has a budget, but one that's only there as a float has none" {
  (turnover, same, other) = each(
    ("25 °C", "+25.0 °C", "25.00000000000000001 °C"),
    ("298.15 K", "298150 mK", "298.15000000000000001 K"),
    ("0 °C", "-0.0 °C", "1e-20 °C"),
  )
  lines: List<Text> = [
    "model y [ppm] = -k * (T - T0)^2",
    "input k = 0.034 ppm/K^2 ± 0.006 ppm/K^2",
    "constant T0 = {turnover}",
    "celsius absolute",
  ]
  expect budget_of(lines + ["input T = {same} ± 1 K"]).combined == 0.0
  expect needs_more_digits(lines + ["input T = {other} ± 1 K"])
}

test "a reading that's only whole as a float isn't exact" {
  (model, reading) = each(
    ("(x - 1)^2", "1.00000000000000001"),
    ("(x - 1e15)^2", "1000000000000000.01"),
    ("(x - 1)^2", "57.29577951308232 °"),
  )
  expect needs_more_digits(["model y [1] = {model}", "input x = {reading} ± 1 of reading"])
}

// The digits under each meaning of °C.

test "a sheet is asked to choose if only plain °C has the digits" {
  lines: List<Text> = ["model t [°C] = a", "input a = 0.1 °C ± 1e-14 K"]
  expect needs_more_digits(lines + ["celsius absolute"])
  expect budget_of(lines + ["celsius plain"]).value == 0.1
  expect complaint(lines).starts_with("the budget depends on what °C means")
}

// These temperatures are large as plain ones, and small as absolute ones.
test "rounding in the way that isn't printed refuses no sheet" {
  lines: List<Text> = [
    "model y [K] = (a + b) / 2 - c",
    "input a = -273.1 °C ± 1.4e-12 K",
    "constant b = -273.0 °C",
    "constant c = -273.05 °C",
  ]
  expect needs_more_digits(lines + ["celsius plain"])
  expect budget_of(lines).combined == 7e-13
}
