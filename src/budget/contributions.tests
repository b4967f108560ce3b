import ./helpers { budget_of, complaint }

test "an input that appears twice is one input" {
  budget = budget_of(["model y [V] = x + x - z + z", "input x = 1 V ± 3 mV", "input z = 1 V ± 1 V"])
  expect budget.rows.map(row => row.sensitivity) == [2.0, 0.0]
  expect budget.combined == 0.006
}

test "a very large reading keeps its uncertainty through a reciprocal" {
  budget = budget_of(["model y [1] = 1e200 * (1 / x)", "input x = 1e200 ± 1e199"])
  expect (budget.rows[0].sensitivity.is_near(-1e-200, 1e-214), budget.combined) == (true, 0.1)
}

test "a coefficient that's too small for a float isn't listed as 0" {
  expect complaint(["model y [1] = 1 / x", "input x = 1e200 ± 1e199"])
    == "the sensitivity coefficient of x is too large or too small to work out"
}
