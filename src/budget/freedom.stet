// Works out the effective degrees of freedom, (Σc²)² / Σ(c⁴/dof), by Welch and Satterthwaite's
// formula. It's done in whole numbers, so no power overflows and only the answer is rounded.
import big { Nat }
import units/figure { Figure }
import ./contributions { Row }
import ./listing { listed_digits }
import ./sheet { Freedom }

// From here up, the effective degrees of freedom count as infinite.
const million = 1_000_000

// Returns none for infinity.
pub fn effective_freedom(rows: [Row]) -> Int? {
  // They're never fewer than the fewest of any row that contributes.
  claim if result is some(effective) {
    any row in rows {
      row.contribution != 0.0 and row.source.freedom is some(own) and own.value() <= effective
    }
  }

  if rows.all(row => row.source.freedom is none) { return none }
  place = try rows.map(row => Figure.of(row.contribution).place).min()
  var squares = Nat.zero(), weighted = Fraction { above: Nat.zero(), below: Nat.from_u64(1) }
  spec var fewest = 0  // This stays 0 until a row with finite degrees of freedom contributes.
  for row in rows {
    invariant weighted.below.value() > 0 and fewest >= 0
    invariant is_at_least(fewest, squares.value(), weighted)
    invariant if fewest == 0 { weighted.above.value() == 0 } else { has_contributor(rows, fewest) }

    if row.contribution == 0.0 { continue }
    square = Figure.of(row.contribution).in_units_of(place).magnitude.pow(2)
    proof more_squares(fewest, squares.value(), square.value(), weighted)
    if row.source.freedom is some(freedom) {
      spec before = weighted
      weighted = weighted.plus(square.mul(square), freedom)
      proof one_more_row(fewest, freedom.value(), squares.value(), square.value(), before, weighted)
      spec fewest = fewer(fewest, freedom.value())
    }

    squares = squares.add(square)
  }

  rounded_down(squares.mul(squares).mul(weighted.below), weighted.above)
}

spec fn has_contributor(rows: [Row], freedom: Int) -> Bool {
  any row in rows {
    row.contribution != 0.0 and row.source.freedom is some(own) and own.value() == freedom
  }
}

spec fn fewer(fewest: Int, own: Int) -> Int {
  if fewest == 0 { own } else { min(fewest, own) }
}

// Whether squares² / weighted is no less than `freedom`.
spec fn is_at_least(freedom: Int, squares: Int, weighted: Fraction) -> Bool {
  freedom * weighted.above.value() <= squares * squares * weighted.below.value()
}

proof fn more_squares(fewest: Int, squares: Int, square: Int, weighted: Fraction) {
  require squares >= 0, square >= 0, is_at_least(fewest, squares, weighted)

  claim is_at_least(fewest, squares + square, weighted)
}

// A row adds c⁴/dof to the denominator, and at least c⁴ to the numerator.
proof fn one_more_row(
  fewest: Int,
  own: Int,
  squares: Int,
  square: Int,
  before: Fraction,
  after: Fraction,
) {
  require squares >= 0, square >= 0, own > 0, fewest >= 0, before.below.value() > 0
  require fewest > 0 or before.above.value() == 0
  require is_at_least(fewest, squares, before), after.is_sum(before, square * square, own)

  claim is_at_least(fewer(fewest, own), squares + square, after)

  spec above = before.above.value() * own + square * square * before.below.value()
  spec below = before.below.value() * own
  same_fraction(fewer(fewest, own), squares + square, above, below, after)
}

proof fn same_fraction(freedom: Int, squares: Int, above: Int, below: Int, other: Fraction) {
  require below > 0, other.above.value() * below == above * other.below.value()
  require freedom * above <= squares * squares * below

  claim is_at_least(freedom, squares, other)
}

data Fraction { above: Nat, below: Nat }

spec fn Fraction.is_sum(self, first: Fraction, above: Int, below: Int) -> Bool {
  @below.value() > 0
    and @above.value() * (first.below.value() * below)
      == (first.above.value() * below + above * first.below.value()) * @below.value()
}

// The denominator only grows if it has to, since many rows may have the same degrees of freedom.
fn Fraction.plus(self, above: Nat, below: Freedom) -> Fraction {
  claim if @below.value() > 0 { result.is_sum(self, above.value(), below.value()) }

  division = @below.div_rem(below) else panic("degrees of freedom aren't 0")
  if division.remainder.is_zero() {
    Fraction { above: @above.add(above.mul(division.quotient)), below: @below }
  } else {
    Fraction { above: @above.mul(below).add(above.mul(@below)), below: @below.mul(below) }
  }
}

// Rounds a quotient to six digits, and then down to a whole number. Returns none from a million up,
// or if the denominator is 0.
fn rounded_down(above: Nat, below: Nat) -> Int? {
  claim if result is some(whole) {
    below.value() > 0 and above.value() / below.value() <= whole < 1_000_000
  }

  division = try above.div_rem(below)
  floor = try division.quotient.to_u64()
  if floor >= million { return none }

  // The fraction carries only if it's within half of the sixth digit's place of 1.
  halves = Nat.from_u64(2 * u64(10).pow(listed_digits - "{floor}".size))
  carries = division.remainder.mul(halves).add(below).compare(below.mul(halves)) >= 0
  whole = Int(floor) + if carries { 1 } else { 0 }
  if whole < million { whole } else { none }
}
