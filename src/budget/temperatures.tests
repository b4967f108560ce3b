import ./calculation { Budget }
import ./helpers { budget_of, complaint }

// The 273.15 K is in a value, and never in an uncertainty.

test "an output in °C has a zero, and its uncertainty doesn't" {
  budget = budget_of(["model t [°C] = T + c", "input T = 20 °C ± 0.3 °C", "input c = 2 K ± 400 mK"])
  expect (budget.value, budget.combined) == (22.0, 0.5)
}

test "the 273.15 K is in no input's uncertainty, either way" {
  budget = budget_of([
    "model t [°C] = T",
    "input T = 20 °C ± {each("0.25 °C", "250 mK", "1.25 % of reading")}",
    "celsius {each(Celsius.all).name}",
  ])
  expect (budget.value, budget.rows[0].source.uncertainty, budget.combined) == (20.0, 0.25, 0.25)
}

// Choosing what °C means.

test "the end gauge with a deviation in °C has to say that it's plain" {
  lines: List<Text> = [
    "model l [nm] = ls + d - ls * (dalpha * theta + alpha * dtheta)",
    "input ls = 50.000623 mm ± 25 nm",
    "input d = 215 nm ± 9.7 nm",
    "input alpha = 11.5 ppm/°C ± 1.2 ppm/°C",
    "input theta = -0.1 °C ± 0.41 °C",
    "input dalpha = 0 ppm/°C ± 0.58 ppm/°C",
    "input dtheta = 0 K ± 0.029 K",
  ]
  expect complaint(lines).starts_with("the budget depends on what °C means for theta, so")
  expect budget_of(lines + ["celsius plain"]).combined == 31.7106e-9
}

test "a correction in °C doesn't add 273.15 K to the result" {
  lines: List<Text> = [
    "model t [°C] = T + c",
    "input T = 20 °C ± 0.3 °C",
    "input c = 2 °C ± 0.4 °C",
  ]
  expect complaint(lines + ["celsius absolute"]).starts_with("this sum would be wrong by 273.15 K")
  expect complaint(lines).starts_with("the budget depends on what °C means for t, T, c, so")
  expect budget_of(lines + ["celsius plain"]).value == 22.0
}

test "a sheet has to choose if only one way has a budget, or the two differ at all" {
  (model, reading) = each(
    ("y [1/K] = 1 / t", "0 °C ± 1 K"),
    ("y [1/K] = 1 / t", "-273.15 °C ± 1 K"),
    ("y [K] = big + 1e-9 * t", "20 °C ± 100 K"),
    ("y [K] = t", "20 °C ± 0 K"),
    ("y [°C] = t", "300 K ± 1 K"),
  )
  expect complaint(["model {model}", "input t = {reading}", "constant big = 1e6 K"])
    .starts_with("the budget depends on what °C means")
}

test "a mistake that neither `celsius` line would mend comes first" {
  (model, expected) = each(
    ("y [V] = t + t", "the formula has dimension K, but y is in V"),
    ("y [V] = 1 / t", "the formula has dimension 1/K, but y is in V"),
    ("y [1] = t / (t - t)", "`t / (t - t)` is undefined or out of range at these readings"),
  )
  expect complaint(["model {model}", "input t = 0 °C ± 1 K"]).lines()[0] == expected
}

// A formula is a sum of these. `step` is 1 K, and `gain` is an input that reads 0 ± 0, so that a
// term can change a coefficient and nothing else.
table Term          | text: Str {
  first             | "a"
  second            | "b"
  less_third        | "-c"
  mean              | "(a + b) / 2"
  difference        | "(a - c)"
  product           | "a * b / step"
  square            | "(b - c)^2 / step"
  gained            | "gain * c"
  gained_difference | "gain * ((a + b) / 2 - c)"
}

type Terms = List<Term> where 1 <= it.size <= 4
data Reading { hundredths: i16, is_celsius: Bool }

// With a zero, in hundredths of a kelvin, the sheet is converted by hand and has no °C left.
fn drawn_sheet(terms: Terms, readings: [Reading; 3], output: Str, zero: Int? = none) -> List<Text> {
  // If each coefficient is 0, there's no telling an uncertainty of 0 from one that's rounded away.
  is_flat = [0, 27_315].any(added => {
    rows = budget_of(sheet_with("0 K", terms, readings, "K", added)).rows
    rows[1..].all(row => row.sensitivity.abs() < 1e-7)
  })

  sheet_with(if is_flat { "0 K" } else { "0.1 K" }, terms, readings, output, zero)
}

fn sheet_with(
  uncertainty: Str,
  terms: Terms,
  readings: [Reading; 3],
  output: Str,
  zero: Int?,
) -> List<Text> {
  var lines: List<Text> = [
    "model y [{output}] = {terms.map(term => term.text).join(" + ")}",
    "constant step = 1 K",
    "input gain = 0 ± 0",
  ]
  for index, name in ["a", "b", "c"] {
    reading = readings[index]
    written = match (reading.is_celsius, zero) {
      (false, _) => "{reading.hundredths}e-2 K"
      (true, none) => "{reading.hundredths}e-2 °C"
      (true, some(added)) => "{reading.hundredths + added}e-2 K"
    }

    lines.push("input {name} = {written} ± {uncertainty}")
  }

  lines
}

fn numbers_of(budget: Budget, output_zero: F64 = 0.0) -> List<F64> {
  [budget.value - output_zero] + budget.rows.map(row => row.sensitivity)
}

// With readings in hundredths, a real difference is at least 1e-4.
fn are_near(left: [F64], right: [F64]) -> Bool {
  every index in 0..left.size { left[index].is_near(right[index], 1e-7) }
}

test "no budget depends on a zero for °C that its sheet didn't choose" (
  terms: Terms,
  readings: [Reading; 3],
  is_output_celsius: Bool,
) {
  absolute = numbers_of(
    budget_of(drawn_sheet(terms, readings, "K", 27_315)),
    if is_output_celsius { 273.15 } else { 0.0 },
  )
  plain = numbers_of(budget_of(drawn_sheet(terms, readings, "K", 0)))
  lines = drawn_sheet(terms, readings, if is_output_celsius { "°C" } else { "K" })

  expect numbers_of(budget_of(lines + ["celsius plain"])) == plain
  if readings.any(reading => reading.is_celsius and reading.hundredths < -27_315) {
    expect complaint(lines + ["celsius absolute"]).ends_with("is below absolute zero")
    expect complaint(lines).starts_with("the budget depends on what °C means")
    return
  }

  if not complaint(lines + ["celsius absolute"]).starts_with("this sum would be wrong") {
    expect are_near(numbers_of(budget_of(lines + ["celsius absolute"])), absolute)
  }

  if are_near(absolute, plain) {
    expect budget_of(lines) == budget_of(lines + ["celsius absolute"])
  } else {
    expect complaint(lines).starts_with("the budget depends on what °C means")
  }
}

// Absolute zero.

test "a gas below absolute zero has no budget" {
  expect budget_of([
    "celsius absolute",
    "model rho [kg/m^3] = p / (R * T)",
    "constant R = 296.8 J/(kg*K)",
    "input p = 1013.25 hPa ± 0.1 hPa",
    "input T = -1958 °C ± 0.1 °C",
  ]) fails Mistake { line: some(5), message: "T is -1958 °C, which is below absolute zero", .. }
}

test "a reading below absolute zero is named before the step that it spoils" {
  lines: List<Text> = ["model y [1] = sqrt(t / t0)", "input t = -300 °C ± 1 K", "constant t0 = 1 K"]
  expect complaint(lines + [each("celsius absolute", "")])
    == "t is -300 °C, which is below absolute zero"
}

test "each of a mean's readings has to be above absolute zero" {
  lines: List<Text> = ["model T [K] = t", "input t = mean(-195.8 -295.8 -195.7) °C"]
  expect budget_of(lines + ["celsius absolute"]) fails Mistake {
    line: some(2),
    message: "reading 2 of t is below absolute zero",
    ..,
  }

  expect complaint(lines).starts_with("the budget depends on what °C means for t, so")
  expect budget_of(lines + ["celsius plain"]).value == -229.1

  reading = each("mean(-273.15 -273.15) °C", "mean(-300 300) K")
  expect budget_of(["model T [K] = t", "input t = {reading}", "celsius absolute"]).value == 0.0
}

type Places = Int where 2 <= it <= 12

// The value is some steps of its last place away from -273.15.
test "just a temperature below -273.15 °C is refused, used or not" (steps: i8, places: Places) {
  number = "{-27_315 * 10.pow(places - 2) + steps}e-{places}"
  written = "{number} {each("°C", "degC")}"
  (kind, uncertainty) = each(("input", " ± 1 K"), ("constant", ""))
  lines: List<Text> = [
    "model y [K] = {each("x", "(x + t) / 2 - t / 2")}",
    "input x = -300 K ± 1 K",
    "{kind} t = {written}{uncertainty}",
  ]

  expect budget_of(lines + ["celsius plain"]) succeeds
  if steps >= 0 {
    expect budget_of(lines + ["celsius absolute"]) succeeds
    expect budget_of(lines) succeeds
  } else {
    expect budget_of(lines + ["celsius absolute"]) fails Mistake { line: some(3), .. }
    expect complaint(lines + ["celsius absolute"]) == "t is {written}, which is below absolute zero"
    expect complaint(lines).starts_with("the budget depends on what °C means for t, so")
  }
}

// Sums of temperatures.

fn is_accepted(model: Str) -> Bool {
  text = "model {model}\ninput a = 25 °C ± 1 K\ninput b = 20 °C ± 1 K\ninput k = 2 K ± 1 K"
  check_scales(sheet.parse(text)) catch _ { return false }
  true
}

test "a correction or a difference in °C is refused" {
  expect not is_accepted(
    each(
      "t [°C] = a + b",
      "t [K] = a + b + k",
      "t [°C] = a - b",
      "t [°C] = -b + a",
      "t [°C] = k - a",
    )
  )
}

test "a sum of temperatures that gives a temperature or a difference is accepted" {
  expect is_accepted(
    each(
      "t [°C] = a + k",
      "t [°C] = a - k",
      "t [K] = a - b",
      "t [mK] = k - a",
      "t [K] = a",
      "t [°C] = k",
      "t [°C] = k + (a - b)",
      "t [°C] = (a + b) / 2",
    )
  )
}
