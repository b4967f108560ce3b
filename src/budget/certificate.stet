// Rounds the result as a certificate states it.
import big
import units/figure { Figure, compare_at, is_below, is_nearest, is_nearest_with, is_rounded_up }
import units/unit { Unit }
import ./calculation { Budget }
import ./listing { last_listed_place, listing_error, value_figure }
import ./sheet { DigitsLine, Mistake }

// Only this many digits of the expanded uncertainty are rounded up, so that the rounding in its
// sixth can't add a whole step.
const trusted_digits = 4

// Both amounts are in the output's unit without its power of ten.
pub type Statement { pub readonly value: Figure, pub readonly expanded: Figure }
  claim @value.place == @expanded.place

// Each amount starts from the number that the page would have without the line.
pub fn Statement.new(request: DigitsLine, budget: Budget, output: Unit) -> Statement fails Mistake {
  claim if succeeds {
    any Figure.rounded_to returned trimmed {
      is_nearest_with(4, trimmed, Figure.of(budget.expanded))
        and is_rounded_up(result.expanded, trimmed, request.count)
    }
  }

  // The expanded uncertainty never loses more than 0.05 %.
  claim if succeeds {
    not is_below(
      result.expanded.exact().times(10_000),
      Figure.of(budget.expanded).exact().times(9995),
    )
  }

  claim if succeeds {
    is_nearest(result.value, value_figure(budget.value, budget.combined))
  }

  claim if succeeds { result.value.place >= last_listed_place(budget.combined) }
  claim if succeeds {
    stays_within_uncertainty(result.distance_from(budget.value), budget)
  }

  listed = Figure.of(budget.expanded)
  trusted = listed.rounded_to(trusted_digits)
  expanded = trusted.rounded_up_to(request.count)
  proof loses_little(expanded, trusted, listed)
  if expanded.place < last_listed_place(budget.combined) {
    message = "the coverage factor is so small that the value would end past the combined standard "
      + "uncertainty's sixth digit: raise the factor, or leave out the `digits` line"
    fail Mistake { line: request.line, message }
  }

  value = value_figure(budget.value, budget.combined).rounded_at(expanded.place)
  stated = Statement { value, expanded }
  if not stays_within_uncertainty(stated.distance_from(budget.value), budget) {
    advice = if request.count == 1 { "try `digits 2`, or leave out" } else { "leave out" }
    written = output.prefixed(value).plain_text()
    message = "rounding the value to {written} could move it by more than its "
      + "combined standard uncertainty: {advice} this line"
    fail Mistake { line: request.line, message }
  }

  stated
}

// Whether a number that's this far from the budget's value is within the combined uncertainty of
// the value on paper. It may be exactly that far, as 3 is from 2.5 ± 0.5, so floats' rounding
// that's too small to list doesn't count against it.
fn stays_within_uncertainty(distance: F64, budget: Budget) -> Bool {
  float_error = budget.precision.float_error
  if float_error <= listing_error(budget.combined) {
    distance - float_error <= budget.combined
  } else {
    distance + float_error <= budget.combined
  }
}

// The subtraction is in decimal, since a value may be rounded to more than a float can hold.
fn Statement.distance_from(self, number: F64) -> F64 {
  gap = @value.minus(Figure.of(number)).to_float()
    else panic("it's about half of a place that a float has, or less")
  gap.abs()
}

// Half of a fourth digit is at most 0.05 %.
proof fn loses_little(stated: Figure, trusted: Figure, listed: Figure) {
  require listed.digits.value() >= 0, is_nearest_with(4, trusted, listed)
  require not is_below(stated.exact(), trusted.exact())

  claim not is_below(stated.exact().times(10_000), listed.exact().times(9995))

  spec finest = min(stated.place, listed.place)
  compare_at(finest, stated.exact(), trusted.exact())
  compare_at(finest, stated.exact().times(10_000), listed.exact().times(9995))
  big.exponents_add(10, trusted.place - listed.place, listed.place - finest)
  prove 10_000 * trusted.digits.value() * big.power(10, trusted.place - listed.place)
    >= 9995 * listed.digits.value()
}
