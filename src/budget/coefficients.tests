const readings = """
  input V = 2 V ± 1 mV
  input I = 10 mA ± 1 µA
  input T = 23 °C ± 0.1 K
  input n = 2 ± 0.1
  constant two = 2
  constant R0 = 100 Ω
  """

fn evaluate(model: Str, more: Str = "") -> (Sheet, Evaluation) {
  parsed = sheet.parse("model {model}\n{readings}\n{more}")
  values =
    Map.of_pairs(parsed.quantities.map((name, quantity) => (name, quantity.value(:absolute))))
  (parsed, Evaluation(parsed.model.formula, values))
}

fn verdict(model: Str, more: Str = "") -> Text {
  (parsed, evaluation) = evaluate(model, more)
  check_dimensions(parsed, evaluation) catch mistake { return mistake.message }
  "accepted"
}

test "the chain rule gives each coefficient of a power its dimension" {
  formula = each("V * I", "V^two / R0", "-sqrt(V^2 * I^2) * n^n + I^2 * R0 * ln(V / I / R0)")
  (parsed, evaluation) = evaluate("P [mW] = {formula}")
  terms = coefficient_terms(parsed.model.formula, step_dimensions(parsed, evaluation))
  for (name, expected) in [("V", "A"), ("I", "V"), ("n", "W")] {
    expect (terms.get(name) is none) == not formula.contains(name)
    for term in terms.get(name) else [] { expect coherent_unit(term) == expected }
  }

  expect verdict("P [mW] = {formula}") == "accepted"
}

test "a formula that contradicts its output names each input and both dimensions" {
  expect verdict("R [Ω] = V * I") == """
    the formula has dimension W, but R is in Ω
      the sensitivity coefficient of V has dimension A, but R/V has dimension 1/A
      the sensitivity coefficient of I has dimension kg·m^2/(s^3·A), but R/I has dimension kg·m^2/(s^3·A^3)
    """
}

test "the input in the wrong term of a sum is the only one that's named" {
  expect verdict("U [V] = {each("V + I", "I - V", "V + I * R0 + I")}").lines()[1..] == [
    "  the sensitivity coefficient of I has dimension 1, but U/I has dimension kg·m^2/(s^3·A^2)",
  ]
}

test "a temperature coefficient in ppm, and not ppm/K, is named even if it's listed last" {
  expect verdict("J [A] = I * (1 + alpha * T)", "input alpha = 4 ppm ± 1 ppm") == """
    `1` has dimension 1, but `alpha * T` has dimension K, so they can't be added or subtracted
      the sensitivity coefficient of T has dimension A, but J/T has dimension A/K
      the sensitivity coefficient of alpha has dimension A·K, but J/alpha has dimension A
    """
}

test "a contradiction that's in no coefficient is refused too" {
  expect verdict("U [V] = V + R0")
    == "`V` has dimension V, but `R0` has dimension Ω, so they can't be added or subtracted"
  expect verdict("U [V] = R0") == "the formula has dimension Ω, but U is in V"
}

test "functions and powers keep their exponents whole" {
  expect verdict("y [1] = ln(V)") == "`ln(V)` needs `V` to be dimensionless, but it has dimension V"
  expect verdict("y [1] = 2^I") == "`2^I` needs `I` to be dimensionless, but it has dimension A"
  expect verdict("y [V^2] = V^n") == "`V^n` needs `V` to be dimensionless, but it has dimension V"
  expect verdict("y [1] = sqrt(I)")
    == "the unit of `sqrt(I)` has an exponent that isn't a whole number"
  expect verdict("y [1] = I^3e9") == "the unit of `I^3e9` has an exponent that's too large"
}

// The model tracks just the exponents of A and K, in a sum of two products.
test "a model is accepted just when each of its terms has the output's dimension" {
  (a, b, c, d) = (each(-1..=1), each(-1..=1), each(-1..=1), each(0..=1))
  (amperes, kelvins) = (each(-1..=1), each(-1..=0))
  found = verdict("y [A^{amperes} * K^{kelvins}] = I^{a} * T^{b} - I^{c} / T^{d}")
  expect (found == "accepted") == (a == amperes and c == amperes and b == kelvins and -d == kelvins)
  expect found == "accepted" or found.contains("\n  the sensitivity coefficient of I has")
}
