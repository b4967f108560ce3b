// Tries whole sheets on and beside the points where a formula has no value or no derivative.
import ./helpers { budget_of, complaint }

test "the tangent of a right angle has no budget" {
  expect complaint(["model y [1] = tan(x)", "input x = 90 ° ± 1 °"])
    == "`tan(x)` is undefined or out of range at these readings"
}

test "a phase angle has no coefficients at a power factor of 1" {
  expect complaint([
    "model phi [°] = acos(P / (V * I))",
    "input P = 3.3 W ± 1 mW",
    "input V = 3 V ± 1 mV",
    "input I = 1.1 A ± 1 mA",
  ]).starts_with("P has no sensitivity coefficient")
}

test "a root on its corner keeps its budget if it has only constants" {
  expect budget_of([
    "model y [1] = x + sqrt(a - b - c)",
    "input x = 1 ± 1e-6",
    "constant a = 10.3",
    "constant b = 10.1",
    "constant c = 0.2",
  ]).combined == 1e-6
}

test "a power law with an uncertain exponent has a budget at its zero" {
  budget = budget_of([
    "model y [1] = offset + x^n",
    "input offset = 1 ± 0.25",
    "input x = 0 ± 0.01",
    "input n = 2.2 ± 0.1",
  ])
  expect budget.rows.map(row => row.sensitivity) == [1.0, 0.0, 0.0]
  expect budget.combined == 0.25
}

// Each way that a step can lack a value or a derivative. It does so where `_` is 0.
table Singular | text: Str           | has_value: Bool {
  quotient     | "1 / _"             | false
  inverse      | "_^-2"              | false
  logarithm    | "ln(_^2)"           | false
  decades      | "log10(_^2)"        | false
  tangent      | "tan(3 * pi/2 + _)" | false
  magnitude    | "sqrt(_^2)"         | true
  root         | "(_^2)^0.25"        | true
  arcsine      | "asin(1 - _^2)"     | true
  arccosine    | "acos(_^2 - 1)"     | true
  zero_to_zero | "(_^2)^w"           | true
}

type Balance = difference | product | ratio | temperatures | sine | cosine

// Returns a term and its inputs. It's exactly 0 on paper, unless a reading is `off` in its last
// digit.
fn Balance.term(self, a: Int, b: Int, off: Int, share: Str) -> (Text, List<Text>) {
  (term, readings): (Text, [Text; 3]) = match self {
    :difference => ("(a - b - c)", ["{a + b + off}e-3", "{a}e-3", "{b}e-3"])
    :product => ("(a * b - c)", ["{a}e-2", "{b}e-1", "{a * b + off}e-3"])
    :ratio => ("ln(a / b / c)", ["{10 * a * b + off}e-4", "{a}e-2", "{b}e-1"])
    :temperatures => ("((a - b) / c)", ["{a + off - 273_150}e-3 °C", "{a} mK", "{b + 10} K"])
    :sine => ("sin(a - b)", ["{1800 * b + a + off}e-1 °", "{a}e-1 °", "0"])
    :cosine => ("cos(a)", ["{10_800 * a + 5400 + off} arcmin", "0", "0"])
  }

  var lines = List<Text>()
  for index, name in ["a", "b", "c"] {
    lines.push("input {name} = {readings[index]} ± {share} of reading")
  }

  (term, lines)
}

type Count = Int where 1 <= it <= 999

test "readings on a pole or a corner get no budget, and those a digit away get one" (
  singular: Singular,
  balance: Balance,
  a: Count,
  b: Count,
) {
  off = each(-1, 0, 1)

  // Here 1 - _^2 may be within 1e-14 of 1, which leaves too few digits for an uncertainty.
  is_cramped = off != 0 and singular is :arcsine | :arccosine and balance is :ratio | :temperatures
  (term, inputs) = balance.term(a, b, off, if is_cramped { "0" } else { "1e-6" })
  model = "model y [1] = {singular.text.replace("_", term)}"
  found = complaint(inputs + [model, "input w = 0 ± 1", "celsius absolute"])
  if off != 0 {
    expect found == "none"
  } else if singular.has_value {
    expect found.ends_with("has no finite derivative at these readings")
  } else {
    expect found.ends_with("is undefined or out of range at these readings")
  }
}
