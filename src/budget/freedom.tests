import printf
import ./helpers { budget_of }

// Each source is what follows the ± on its line.
fn freedom_of(sources: [Text]) -> Int? {
  var text = "model y [1] = x\ninput x = 0"
  for index, source in sources { text.add("\nsource x s{index} ± {source}") }
  budget_of([text]).freedom
}

test "a lone source has its own degrees of freedom, at any size" {
  amount = each("0.1", "3, rectangular", "1e-300", "1e300")
  freedom = each(1, 3, 49, 99_999, 999_999)
  expect freedom_of(["{amount}, dof = {freedom}"]) == freedom
}

test "the degrees of freedom are rounded to six digits, and then down" {
  expect freedom_of(["1, dof = 1", "1.000001, dof = 1"]) == 2
  expect freedom_of(["1, dof = 1", "1.00158, dof = 1"]) == 2  // This is 1.99999502.
  expect freedom_of(["1, dof = 1", "1.00159, dof = 1"]) == 1  // This is 1.99999495.
  expect freedom_of(["1, dof = 3", "1, dof = 9"]) == 9
  expect freedom_of(["1, dof = 250001", "1, dof = 250000"]) == 500_001
}

test "the degrees of freedom are infinite from a million up, or if no finite row contributes" {
  expect freedom_of(["1, dof = {each("1000000", "100000000000000000000")}"]) is none
  expect freedom_of(["1, dof = 499999", "1, dof = 500001"]) is none
  expect freedom_of(["1, dof = 249999", "1"]) == 999_996
  expect freedom_of(["1, dof = 250000", "1"]) is none
  expect freedom_of(["0, dof = 1", each("0", "1")]) is none
  expect freedom_of(["1e-300, dof = 1", "1e300"]) is none
}

test "a row that contributes next to nothing takes no degrees of freedom away" {
  expect freedom_of(["{each("0", "1e-300")}, dof = 1", "1e300, dof = 40"]) == 40
}

type Digits = Int where 0 <= it <= 999_999
type Shift = Int where 0 <= it <= 3
type Place = Int where -290 <= it <= 290
type Degrees = Int where 1 <= it <= 2000
type Drawn = List<(Digits, Shift, Degrees?)> where 1 <= it.size <= 20

test "the degrees of freedom match the formula in floats, and lie between the fewest and the sum" (
  drawn: Drawn,
  place: Place,
) {
  found = freedom_of(drawn.map(((digits, shift, degrees)) => {
    "{digits}e{place + shift}{if degrees is some(count) { ", dof = {count}" } else { "" }}"
  }))

  var squares = 0.0, weighted = 0.0, fewest = F64.infinity(), total = 0.0
  for (digits, shift, degrees) in drawn {
    if digits == 0 { continue }
    size = F64.from_decimal(digits, shift)
    own = if degrees is some(count) { F64(count) } else { F64.infinity() }
    squares += size.powi(2)
    weighted += size.powi(4) / own
    (fewest, total) = (min(fewest, own), total + own)
  }

  if weighted == 0.0 {
    expect found is none
    return
  }

  to_six_digits = printf.format_double(squares * squares / weighted, 'e', 5)
  expected = (to_six_digits.to_float() else panic("it's finite")).floor()
  expect found.map(count => F64(count)) == if expected < 1e6 { some(expected) } else { none }
  if found is some(count) { expect fewest <= F64(count) <= total }
}
