import math { pi }

fn at(text: Str, x: F64, y: F64 = 0.0) -> Evaluation {
  Evaluation(syntax.parse(text), Map.of_pairs([("x", x), ("y", y)]))
}

fn is_close(actual: F64, expected: F64) -> Bool { actual.is_near(expected, 1e-14 * expected.abs()) }

test "values and derivatives match those worked out by hand" {
  (text, x, value, slope) = each(
    ("3 - x", 2.0, 1.0, -1.0),
    ("-x * x + x", 3.0, -6.0, -5.0),
    ("6 / x", 2.0, 3.0, -1.5),
    ("x^3", -2.0, -8.0, 12.0),
    ("x^-2", 2.0, 0.25, -0.25),
    ("2^x", 3.0, 8.0, 5.545177444479562),
    ("x^x", 2.0, 4.0, 6.772588722239781),
    ("sqrt(x)", 4.0, 2.0, 0.25),
    ("exp(2 * x)", 0.5, 2.718281828459045, 5.43656365691809),
    ("ln(x)", 2.0, 0.6931471805599453, 0.5),
    ("log10(x)", 100.0, 2.0, 0.004342944819032518),
    ("sin(x)", pi / 6.0, 0.5, 0.8660254037844386),
    ("cos(x)", pi / 6.0, 0.8660254037844386, -0.5),
    ("tan(x)", pi / 4.0, 1.0, 2.0),
    ("asin(x)", 0.5, pi / 6.0, 1.1547005383792515),
    ("acos(x)", 0.5, pi / 3.0, -1.1547005383792515),
    ("atan(x)", 1.0, pi / 4.0, 0.5),
  )
  expect is_close(at(text, x).value(), value)
  expect is_close(at(text, x).derivative("x"), slope)
}

test "a correction that reads zero still has a derivative" {
  expect at("x^2", 0.0).derivative("x") == 0.0
  expect at("x^1", 0.0).derivative("x") == 1.0
  expect at("x^0", 0.0).derivative("x") == 0.0
  expect at("x * y", 0.0, 5.0).derivative("x") == 5.0
  expect at("x / y", 0.0, 5.0).derivative("y") == 0.0
  expect at("x", 1.0).derivative("y") == 0.0
}

test "very large and very small readings don't overflow on the way" {
  expect is_close(at("x / y", 1e200, 1e200).derivative("y"), -1e-200)
  expect is_close(at("x / y", 1e-200, 1e-200).derivative("y"), -1e200)
}

// Each of these multiplies the power of x in a formula. `#` is a power of ten.
table Scaling  | text: Str  | power: F64 {
  product      | "(_ * #)"  | 1.0
  quotient     | "(_ / #)"  | 1.0
  reciprocal   | "(# / _)"  | -1.0
  inverse      | "(_^-1)"   | -1.0
  square       | "(_^2)"    | 2.0
  root         | "sqrt(_)"  | 0.5
  inverse_root | "(_^-0.5)" | -0.5
}

type Tens = Int where -30 <= it <= 30

// The derivative of c·x^n is n times its value over x, whatever the sizes on the way.
test "a product of powers has its derivative at any size, or fails" (
  scalings: [(Scaling, Tens); 3],
  tens: Tens,
) {
  var text = "x", power = 1.0
  for (scaling, factor) in scalings {
    text = scaling.text.replace("#", "1e{10 * factor}").replace("_", text)
    power *= scaling.power
  }

  x = F64.from_decimal(1, 10 * tens)
  evaluation = at(text, x)
  expected = power * ((evaluation.value() catch _ { return }) / x)
  is_in_range = expected.is_finite() and expected.abs() >= F64.smallest_normal()
  found = evaluation.derivative("x") catch _ {
    // Below 1, a step's derivative can overflow although its value doesn't.
    expect not is_in_range or evaluation.values.any(value => value / min(x, 1.0) > 1e306)
    return
  }

  expect is_in_range and is_close(found, expected)
}

test "a formula with no value names the first step that has none" {
  expect at("1 / (1 / x)", 0.0).value() fails Undefined { step: 3 }
  expect at(each("ln(x)", "sqrt(x)", "asin(x)"), -2.0).value() fails Undefined { step: 1 }
  expect at("x^0.5", -2.0).value() fails Undefined { step: 2 }
  expect at(each("tan(x) + ln(y)", "ln(y) + tan(x)"), pi / 2.0).value() fails Undefined { step: 1 }
}

test "a step that underflows doesn't pass for zero" {
  expect at(each("x * x / y", "x^2 / y", "x / 1e200 / y"), 1e-200, 1e-300).value() fails Undefined {
    step: 2,
  }

  expect at(each("x * y", "y * x", "y / x", "y^x", "x - x"), 1e-200, 0.0).value() == 0.0
}

test "a corner or a vertical tangent has no derivative, for the variable that causes it" {
  expect at("x + sqrt(y)", 1.0, 0.0).derivative("x") == 1.0
  expect at("x + sqrt(y)", 1.0, 0.0).derivative("y") fails Undefined { step: 2 }
  expect at(each("sqrt(x^2)", "(x^2)^0.5", "x^0.5", "acos(1 - x)", "(-2)^x"), 0.0)
    .derivative("x") fails Undefined { .. }
}

// Returns the slope from a point to one that's a step along x, if the formula has both values.
fn chord(text: Str, x: F64, y: F64, step: F64) -> F64? {
  rise = (at(text, x + step, y).value() - at(text, x, y).value()) catch _ { return none }
  rise / step
}

// These are the points where a rule of differentiation is likeliest to divide by zero or take the
// logarithm of one.
test "each operation has a derivative wherever its chords from both sides agree" {
  operations: List<Text> = ["x + y", "y - x", "x * y", "x / y", "y / x", "x^y", "y^x", "x^x", "-x"]
  text = each(operations + Function.all.map(function => "{function.name}(x)"))
  points = [-2.0, -1.0, -0.5, 0.0, 0.5, 1.0, 2.0, 2.5]
  (x, y) = (each(points), each(points))
  (some(before), some(after)) = (chord(text, x, y, -1e-7), chord(text, x, y, 1e-7)) else return
  if before.is_near(after, 1e-4) { expect at(text, x, y).derivative("x").is_near(after, 1e-4) }
}

// Each of these wraps a formula in one more operation, and is smooth everywhere.
table Wrapper | before: Str           | after: Str {
  plus        | "("                   | " + x)"
  minus       | "(y - "               | ")"
  times       | "("                   | " * x)"
  over        | "(y / (2 + "          | "^2))"
  sine        | "sin("                | ")"
  root        | "sqrt(1 + "           | "^2)"
  negated     | "-"                   | ""
  exponential | "exp(cos("            | "))"
  logarithm   | "ln(2 + sin("         | "))"
  decades     | "log10(3 + "          | "^2)"
  tangent     | "tan(cos("            | "))"
  arcsine     | "asin(sin("           | ") / 2)"
  arccosine   | "acos(cos("           | ") / 2)"
  base        | "((2 + sin("          | "))^y)"
  power       | "((2 + cos(x))^atan(" | "))"
}

type Quarter = Int where -6 <= it <= 6

test "a derivative matches the slope between two nearby values" (
  wrappers: [Wrapper; 5],
  x_quarters: Quarter,
  y_quarters: Quarter,
) {
  var text = "x"
  for wrapper in wrappers { text = "({wrapper.before}{text}{wrapper.after})" }
  x = F64(x_quarters) / 4.0
  y = F64(y_quarters) / 4.0
  step = 1e-6
  along_x = (at(text, x + step, y).value() - at(text, x - step, y).value()) / (2.0 * step)
  along_y = (at(text, x, y + step).value() - at(text, x, y - step).value()) / (2.0 * step)
  expect at(text, x, y).derivative("x").is_near(along_x, 1e-6)
  expect at(text, x, y).derivative("y").is_near(along_y, 1e-6)
}
