const readings = """
  input V = 2 V ± 1 mV
  input I = 10 mA ± 1 µA
  input T = 23 °C ± 0.1 K
  input n = 2 ± 0.1
  constant two = 2
  constant R0 = 100 Ω
  """

fn evaluate(model: Str, more: Str = "") -> (Sheet, Evaluation) {
  parsed = sheet.parse("model {model}\n{readings}\n{more}")
  values =
    Map.of_pairs(parsed.quantities.map((name, quantity) => (name, quantity.value(:absolute))))
  (parsed, Evaluation(parsed.model.formula, values))
}

fn verdict(model: Str, more: Str = "") -> Text {
  (parsed, evaluation) = evaluate(model, more)
  check_dimensions(parsed, evaluation) catch mistake { return mistake.message }
  "accepted"
}

test "the chain rule gives each coefficient of a power its dimension" {
  formula = each("V * I", "V^two / R0", "-sqrt(V^2 * I^2) * n^n + I^2 * R0 * ln(V / I / R0)")
  (parsed, evaluation) = evaluate("P [mW] = {formula}")
  terms = coefficient_terms(parsed.model.formula, step_dimensions(parsed, evaluation))
  for (name, expected) in [("V", "A"), ("I", "V"), ("n", "W")] {
    expect (terms.get(name) is none) == not formula.contains(name)
    for term in terms.get(name) else [] { expect coherent_unit(term) == expected }
  }

  expect verdict("P [mW] = {formula}") == "accepted"
}

test "a formula that contradicts its output names each input and both dimensions" {
  expect verdict("R [Ω] = V * I") == """
    the formula has dimension W, but R is in Ω
      the sensitivity coefficient of V has dimension A, but R/V has dimension 1/A
      the sensitivity coefficient of I has dimension kg·m^2/(s^3·A), but R/I has dimension kg·m^2/(s^3·A^3)
    """
}

test "the input in the wrong term of a sum is the only one that's named" {
  expect verdict("U [V] = {each("V + I", "I - V", "V + I * R0 + I")}").lines()[1..] == [
    "  the sensitivity coefficient of I has dimension 1, but U/I has dimension kg·m^2/(s^3·A^2)",
  ]
}

test "a temperature coefficient in ppm, and not ppm/K, is named even if it's listed last" {
  expect verdict("J [A] = I * (1 + alpha * T)", "input alpha = 4 ppm ± 1 ppm") == """
    `1` has dimension 1, but `alpha * T` has dimension K, so they can't be added or subtracted
      the sensitivity coefficient of T has dimension A, but J/T has dimension A/K
      the sensitivity coefficient of alpha has dimension A·K, but J/alpha has dimension A
    """
}

test "a contradiction that's in no coefficient is refused too" {
  expect verdict("U [V] = V + R0")
    == "`V` has dimension V, but `R0` has dimension Ω, so they can't be added or subtracted"
  expect verdict("U [V] = R0") == "the formula has dimension Ω, but U is in V"
}

test "functions and powers keep their exponents whole" {
  expect verdict("y [1] = ln(V)") == "`ln(V)` needs `V` to be dimensionless, but it has dimension V"
  expect verdict("y [1] = 2^I") == "`2^I` needs `I` to be dimensionless, but it has dimension A"
  expect verdict("y [V^2] = V^n") == "`V^n` needs `V` to be dimensionless, but it has dimension V"
  expect verdict("y [1] = sqrt(I)")
    == "the unit of `sqrt(I)` has an exponent that isn't a whole number, since `I` has dimension A"
  expect verdict("y [1] = I^3e9") == "the unit of `I^3e9` has an exponent that's too large"
}

test "a pendulum with g in m/s is told what's under its root" {
  (root, inputs) =
    (each("sqrt(L / g)", "(L / g)^0.5"), "input L = 1 m ± 1 mm\ninput g = 9.81 m/s ± 0.01 m/s")
  expect verdict("P [s] = 2 * pi * {root}", inputs)
    == "the unit of `{root}` has an exponent that isn't a whole number, since `L / g` has dimension s"
}

// The model tracks just the exponents of A and K, in a sum of two products.
test "a model is accepted just when each of its terms has the output's dimension" {
  (a, b, c, d) = (each(-1..=1), each(-1..=1), each(-1..=1), each(0..=1))
  (amperes, kelvins) = (each(-1..=1), each(-1..=0))
  found = verdict("y [A^{amperes} * K^{kelvins}] = I^{a} * T^{b} - I^{c} / T^{d}")
  expect (found == "accepted") == (a == amperes and c == amperes and b == kelvins and -d == kelvins)
  expect found == "accepted" or found.contains("\n  the sensitivity coefficient of I has")
}

type Drawn =
  | current
  | other_current
  | count
  | negated(Drawn)
  | sum(Drawn, Drawn)
  | difference(Drawn, Drawn)
  | product(Drawn, Drawn)
  | quotient(Drawn, Drawn)
  | square(Drawn)
  | root(Drawn)
  | raised_to_count(Drawn)
  | power_of_two(Drawn)
  | arctangent(Drawn)

const other_current = "input J = 7 mA ± 1 µA"

fn Drawn.text(self) -> Text {
  match self {
    :current => "I"
    :other_current => "J"
    :count => "n"
    :negated(inner) => "(-{inner.text()})"
    :sum(left, right) => "({left.text()} + {right.text()})"
    :difference(left, right) => "({left.text()} - {right.text()})"
    :product(left, right) => "({left.text()} * {right.text()})"
    :quotient(left, right) => "({left.text()} / {right.text()})"
    :square(inner) => "({inner.text()}^two)"
    :root(inner) => "sqrt({inner.text()})"
    :raised_to_count(inner) => "({inner.text()}^(2 * -sqrt(n^2) / 2))"
    :power_of_two(inner) => "(2^{inner.text()})"
    :arctangent(inner) => "atan({inner.text()})"
  }
}

// Returns the exponent of the ampere, or none if the formula contradicts itself.
fn Drawn.amperes(self) -> Int? {
  match self {
    :current | :other_current => 1
    :count => 0
    :negated(inner) => inner.amperes()
    :sum(left, right) | :difference(left, right) => if left.amperes() == right.amperes() {
      right.amperes()
    } else {
      none
    }
    :product(left, right) => (try left.amperes()) + (try right.amperes())
    :quotient(left, right) => (try left.amperes()) - (try right.amperes())
    :square(inner) => 2 * (try inner.amperes())
    :root(inner) => if inner.amperes() is some(power) and power % 2 == 0 { power / 2 } else { none }
    :raised_to_count(inner) | :power_of_two(inner) | :arctangent(inner) => if inner.amperes() == 0 {
      0
    } else {
      none
    }
  }
}

test "any formula is accepted just when it has its output's dimension" (formula: Drawn) {
  amperes = each(-2..=2)
  model = "y [A^{amperes}] = {formula.text()}"

  // A formula with no value, such as 2^sqrt(-n), is refused before its dimensions are checked.
  _ = evaluate(model, other_current).1.value() catch evaluation.Undefined(_) { return }
  expect (verdict(model, other_current) == "accepted") == (formula.amperes() == amperes)
}

test "any root that leaves a fraction gives its base's dimension" (formula: Drawn) {
  (root, degree) = each(("sqrt(_)", 2), ("(_)^0.5", 2), ("(_)^-1.5", 2), ("(_)^(1 / (two + 1))", 3))
  base = "I * {formula.text()}"
  amperes = 1 + (formula.amperes() else return)
  model = "y [A^{amperes / degree}] = {root.replace("_", base)}"
  _ = evaluate(model, other_current).1.value() catch evaluation.Undefined(_) { return }

  (_, reason) = verdict(model, other_current).cut_text("isn't a whole number")
  expect (reason is none) == (amperes % degree == 0)
  if reason is some(words) {
    expect words
      == ", since `{base}` has dimension {coherent_unit(Dimension(ampere: i32(amperes)))}"
  }
}

// This knows no rule of dimensions. If the ampere were a quarter of its size, a number in A^p would
// be 4^p times as large.
test "an accepted coefficient's number changes with the ampere as its dimension says" (
  formula: Drawn,
) {
  amperes = each(-2..=2)
  if verdict("y [A^{amperes}] = {formula.text()}", other_current) != "accepted" { return }
  [usual, rescaled] = [1.0, 4.0].map(scale => {
    values: Map<Text, F64> =
      Map.of_pairs([("I", 0.5 * scale), ("J", 0.375 * scale), ("n", 2.0), ("two", 2.0)])
    Evaluation(syntax.parse(formula.text()), values)
  }) else panic("there are two scales")

  for (name, own) in [("I", 1), ("J", 1), ("n", 0)] {
    expected = 4.0.powi(amperes - own) * (usual.derivative(name) catch _ { continue })
    expect rescaled.derivative(name).is_near(expected, 1e-12 * expected.abs())
  }
}
