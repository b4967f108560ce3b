// Returns whether the value, and then each derivative, is the same but for rounding when a, b and c
// are all moved by 273.15.
fn survives_shift(text: Str, a: F64 = 20.1, b: F64 = 20.3, c: F64 = 20.2) -> (Bool, Bool) {
  [first, second] = [0.0, 273.15].map(shift => {
    values: Map<Text, F64> =
      Map.of_pairs([("a", a + shift), ("b", b + shift), ("c", c + shift), ("x", 0.0)])
    Evaluation(syntax.parse(text), values)
  }) else panic("there are two shifts")

  allowance = Allowance(first, second)
  var are_slopes_alike = true
  for name in ["a", "b", "c", "x"] {
    gap = first.derivative(name) - second.derivative(name)
    if not allowance.covers_derivative(name, gap) { are_slopes_alike = false }
  }

  (allowance.covers_value(first.value() - second.value()), are_slopes_alike)
}

test "a value or a derivative that's nothing but rounding is covered" {
  noise = "((a + b) / 2 - c)"
  text =
    each("_", "1e20 * _", "x * _", "_^2", "_^3", "_ * (a - b)", "cos(_)", "2^_", "x * ln(1 + _)")
  expect survives_shift(text.replace("_", noise)) == (true, true)
}

test "a real difference isn't covered, however small or far down it is" {
  text = each("a", "1 + 1e-15 * a", "1e-200 * a", "4e14 - 4e14 + 1e-9 * a", "a - 0.99999999999 * b")
  expect survives_shift(text) == (false, true)
  expect survives_shift(each("x * a", "x * (1 + 1e-15 * a)", "(a - 20.1 - x) * x")) == (true, false)
  expect survives_shift(each("a * b", "1 / a", "a^2 - b^2", "1.01^a")) == (false, false)
}

test "a constant at the edge of a function's domain changes nothing" {
  constant = each("sqrt(0)", "acos(-1)", "(-2)^3", "0^0.5")
  expect survives_shift("a - b + {constant}") == (true, true)
  expect survives_shift("a + {constant}") == (false, true)
}

test "a bound that overflows covers no difference" {
  expect not covers(each(F64.infinity(), F64.nan()), 1.0)
  expect covers(each(F64.infinity(), F64.nan()), 0.0)
}

// Each of these wraps a formula in one more operation, in which a, b and c are only subtracted.
table Wrapper | before: Str                     | after: Str {
  plus        | "("                             | " + (a + b) / 2 - c)"
  minus       | "(0.3 * a + 0.7 * b - "         | " - c)"
  times       | "("                             | " * (a - b))"
  spread      | "((1 + x) * a - (1 + x) * c + " | ")"
  over        | "((b - c) / (2 + "              | "^2))"
  sine        | "sin("                          | ")"
  root        | "sqrt(1 + "                     | "^2)"
  power       | "((2 + cos(a - c))^atan("       | "))"
}

test "a formula of differences survives a shift, whatever its rounding" (
  wrappers: [Wrapper; 4],
  hundredths: [i16; 3],
) {
  var text = "(a - c)"
  for wrapper in wrappers { text = "({wrapper.before}{text}{wrapper.after})" }
  [a, b, c] = hundredths
  expect survives_shift(text, F64(a) / 100.0, F64(b) / 100.0, F64(c) / 100.0) == (true, true)
}
