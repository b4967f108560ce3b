import ./drift

// y has no rounding if it's whole, and x may be out by `error`.
fn slope_of(text: Str, x: F64, y: F64, error: F64 = 0.0) -> Interval {
  evaluation = evaluated(text, x, y)
  errors = drift.drift_bounds(evaluation, name => {
    if name == "x" { error + step_rounding * x.abs() } else { step_rounding * y.abs() }
  })

  derivative_intervals(
    evaluation,
    errors,
    name => name == "y" or error == 0.0,
    (first, second) => first == second,
  ).get("x") else zero
}

fn evaluated(text: Str, x: F64, y: F64) -> Evaluation {
  Evaluation(syntax.parse(text), Map.of_pairs([("x", x), ("y", y)]))
}

// The number is a float's derivative, so it may be out in its last few bits.
fn Interval.holds(self, number: F64) -> Bool {
  @plus(Interval(-number, 4.0 * F64.epsilon() * number.abs())).has_zero()
}

const operations: List<Text> = [
  "x + y", "x - y", "y - x", "x * y", "y * x", "x / y", "y / x", "x^y", "y^x", "x^x", "-x",
]

const points = [-2.0, -1.0, -0.5, 0.0, 0.03, 0.5, 1.0, 2.0, 2.5]

test "each operation's interval is narrow, and holds the derivative" {
  text = each(operations + Function.all.map(function => "{function.name}(x)"))
  (x, y) = (each(points), each(points))
  _ = evaluated(text, x, y).value() catch _ { return }
  slope = evaluated(text, x, y).derivative("x") catch _ { return }
  found = slope_of(text, x, y)
  expect found.holds(slope) and found.most() - found.least() <= 1e-13 * slope.abs()
}

test "an interval holds the derivative wherever the variable may really be" {
  text = each(operations + Function.all.map(function => "{function.name}(x)") + ["(x^2)^(x + y)"])
  (x, y, error) = (each(points), each(points), each(1e-9, 0.1))
  _ = evaluated(text, x, y).value() catch _ { return }
  found = slope_of(text, x, y, error)
  for part in [-0.99, -0.3, 0.3, 0.99] {
    moved = evaluated(text, x + part * error, y)
    _ = moved.value() catch _ { continue }
    expect found.holds(moved.derivative("x") catch _ { continue })
  }
}

test "a derivative that's 0 with no rounding has an interval of just 0" {
  text = each(
    "cos(y * x / 7)",
    "x^y",
    "(1 - cos(x))^y",
    "x * (1 - cos(x))",
    "(x + 3 - 3)^2",
    "sin(x) - x",
    "exp(x) - 1 - x",
    "x + x - 2 * x",
    "0 * y * (x + y)",
    "0^(x + y)",
    "x * (y - y)",
    "x * ln(y / y)",
  )
  expect slope_of(text, 0.0, 2.5).is_zero()
}

test "a derivative that only rounds to 0 has an interval around 0" {
  text = each("x * (y - 2.5)", "x * exp(-800)", "x * (exp(34) - 583461742527455)", "(x + y - y)^2")
  expect slope_of(text, 0.0, 2.5).has_zero() and not slope_of(text, 0.0, 2.5).is_zero()
}
