// Works out a sheet's budget.
pub module

import units/figure { Figure, is_nearest_with }
import units/numeral { is_normal }
import units/unit { Unit }
import ./checks { checked_evaluation }
import ./coefficient_dimensions
import ./contributions { Row, have_slopes_in, lists_sources_of, rows_of }
import ./freedom { effective_freedom }
import ./listing { as_listed, listed_digits, listing_error }
import ./precision { Precision }
import ./sheet { Celsius, Coverage, Mistake, Percent, Sheet, out_of_range }
import ./student
import ./temperatures

const default_coverage: Coverage = 2.0

// The numbers are in the output's unit without its power of ten, so that no prefix can change a
// digit. Each uncertainty is rounded as it's listed before the next is worked out from it, so that
// the page can be checked by hand.
pub type Budget {
  pub readonly celsius: Celsius,
  pub readonly rows: List<Row>,
  pub readonly value: F64,
  pub readonly combined: F64,
  pub readonly freedom: Int?,  // The effective degrees of freedom, or none if they're infinite.
  pub readonly probability: Percent?,  // This is none unless it set the coverage factor.
  pub readonly coverage: Coverage,
  pub readonly expanded: F64,
  internal readonly precision: Precision,
}
  claim as_listed(hypotenuse(@rows)) == @combined
  claim identical(expand(@combined, @coverage), some(@expanded))
  claim if @freedom is some(effective) {
    any row in @rows {
      row.contribution != 0.0 and row.source.freedom is some(own) and own.value() <= effective
    }
  }

// The root of the sum of the squared contributions, taken one right triangle at a time.
spec fn hypotenuse(rows: [Row]) -> F64 {
  last = rows.last() else return 0.0
  hypotenuse(rows[..rows.size - 1]).hypot(last.contribution)
}

// The value and the coefficients are the formula's under this meaning of °C, and the dimensions
// agree.
spec fn Budget.is_worked_out(self, sheet: Sheet, celsius: Celsius) -> Bool {
  opaque

  unit = sheet.model.unit
  evaluation = sheet.evaluate(celsius)
  @celsius == celsius
    and coefficient_dimensions.dimensions_agree(sheet, evaluation)
    and evaluation.value() returns base_value
    and unit.unprefixed_step(if celsius is :absolute { base_value - unit.zero } else { base_value })
      == @value
    and have_slopes_in(@rows, evaluation)
}

spec fn Budget.has_coverage_of(self, sheet: Sheet, chosen: Coverage?) -> Bool {
  match (chosen, sheet.coverage) {
    (some(factor), _) => @coverage == factor and @probability is none
    (none, some(:factor(factor))) => @coverage == factor and @probability is none
    (none, some(:probability(percent))) =>
      @probability == percent and @coverage == student.factor(percent, @freedom)
    (none, none) => @coverage == 2.0 and @probability is none
  }
}

// `chosen` is a coverage factor that overrides the sheet's. A sheet that doesn't say what °C means
// has a budget only if that makes no difference.
pub fn Budget.new(sheet: Sheet, chosen: Coverage? = none) -> Budget fails Mistake {
  claim if succeeds { lists_sources_of(result.rows, sheet) }
  claim if succeeds { result.is_worked_out(sheet, sheet.celsius else :absolute) }
  claim if succeeds { result.has_coverage_of(sheet, chosen) }
  claim if succeeds {
    coefficient_dimensions.check_dimensions(sheet: sheet) returned _
  }

  claim if succeeds and sheet.celsius is some(celsius) { result.celsius == celsius }
  claim if succeeds and sheet.celsius is none and sheet.has_celsius() {
    temperatures.are_alike(sheet: sheet) returned true
  }

  claim if succeeds {
    result.combined == 0.0
      or result.precision.float_error + listing_error(result.combined) <= result.combined
  }

  claim if succeeds {
    0.999 * result.precision.combined_on_paper.most
      <= result.combined
      <= 1.001 * result.precision.combined_on_paper.least
  }

  // No budget takes a value in °C for a negative number of kelvins.
  claim if succeeds and result.celsius is :absolute {
    every _, quantity in sheet.quantities {
      quantity.unit.zero == 0.0
        or (not (quantity.value(:absolute) < 0.0)
          and every reading in quantity.absolute_repeats { not (reading < 0.0) })
    }
  }

  temperatures.choose_meaning(
    sheet,
    celsius => printable(sheet, celsius, chosen),
    absolute => {
      // This one is only compared, so it needn't be fit to print.
      plain = work_out(sheet, :plain, chosen)
      temperatures.are_alike(sheet, absolute.rows, plain.rows)
    },
  )
}

// Works out a budget, and fails if rounding could spoil its value or its uncertainty.
fn printable(sheet: Sheet, celsius: Celsius, chosen: Coverage?) -> Budget fails Mistake {
  budget = work_out(sheet, celsius, chosen)
  budget.precision.check_digits(sheet.model.output, budget.combined)
  budget
}

fn work_out(sheet: Sheet, celsius: Celsius, chosen: Coverage?) -> Budget fails Mistake {
  claim if succeeds {
    lists_sources_of(result.rows, sheet) and result.is_worked_out(sheet, celsius)
  }

  claim if succeeds { temperatures.are_rows_under(sheet, celsius, result.rows) }
  claim if succeeds { result.has_coverage_of(sheet, chosen) }
  claim if succeeds {
    coefficient_dimensions.check_dimensions(sheet: sheet) returned _
  }

  claim if succeeds and celsius is :absolute { temperatures.check_absolute_zero(sheet) returns _ }
  claim if succeeds and celsius is :absolute { temperatures.check_scales(sheet) returns _ }

  (evaluation, base_value) = checked_evaluation(sheet, celsius)
  rows = rows_of(sheet, evaluation)
  model = sheet.model
  value = value_in(model.unit, base_value, celsius) else fail out_of_range(model.output)
  combined = as_listed(root_sum_of_squares(rows)) else fail out_of_range("the combined uncertainty")
  freedom = effective_freedom(rows)
  (probability, coverage) = coverage_for(sheet, chosen, freedom)
  expanded = expand(combined, coverage) else fail out_of_range("the expanded uncertainty")
  precision = Precision(sheet, celsius, evaluation, value)
  Budget { celsius, rows, value, combined, freedom, probability, coverage, expanded, precision }
}

fn coverage_for(sheet: Sheet, chosen: Coverage?, freedom: Int?) -> (Percent?, Coverage) {
  // A sheet can't shrink its uncertainty, unless it asks for a low probability with a %.
  claim if chosen is none and result.0 is none { result.1 >= 1.0 }

  if chosen is some(factor) { return (none, factor) }
  match sheet.coverage {
    some(:factor(factor)) => (none, factor)
    some(:probability(percent)) => (percent, student.factor(percent, freedom))
    none => (none, default_coverage)
  }
}

fn value_in(unit: Unit, base_value: F64, celsius: Celsius) -> F64? {
  match celsius {
    :absolute => unit.unprefixed_reading(base_value)
    :plain => unit.unprefixed_step(base_value)
  }
}

// Multiplies the two numbers as they're printed, so that a half is exactly a half.
fn expand(combined: F64, coverage: Coverage) -> F64? {
  claim if result is some(listed) {
    any Figure.rounded_to returned rounded {
      is_nearest_with(6, rounded, Figure.of(combined).times(Figure.of(coverage)))
        and identical(some(listed), rounded.to_float())
    }
  }

  rounded = Figure.of(combined).times(Figure.of(coverage)).rounded_to(listed_digits)
  expanded = try rounded.to_float()
  if rounded.digits.is_zero() or is_normal(expanded) { expanded } else { none }
}

// `hypot` never forms a square, which could overflow or underflow.
fn root_sum_of_squares(rows: [Row]) -> F64 {
  claim identical(result, hypotenuse(rows))

  var total = 0.0
  for row in rows { total = total.hypot(row.contribution) }
  total
}

// Returns a row's part of the combined variance, from 0 to 1, or none if nothing is uncertain.
pub fn Budget.share(self, row: Row) -> F64? {
  if @combined == 0.0 { none } else { (row.contribution / @combined).powi(2) }
}

// Returns the inputs whose contributions have the largest root sum of squares, to the listed
// digits. There are several if there's a tie.
pub fn Budget.dominant(self) -> List<Text> {
  var totals = List<(Str, F64)>()
  for own in @rows.chunks_by(row => row.name[..]) {
    total = if own.size == 1 {
      own[0].contribution
    } else {
      as_listed(root_sum_of_squares(own)) else panic("it's no more than the combined uncertainty")
    }

    totals.push((own[0].name, total))
  }

  largest = totals.max_by(total => total.1) else panic("a sheet has an input")
  totals.filter(total => total.1 == largest.1 and total.1 > 0.0).map(total => "{total.0}")
}

// Returns the uncertain inputs that the formula uses, but whose coefficients are 0, or so near that
// rounding can't tell.
pub fn Budget.insensitive(self) -> List<Text> {
  var names = List<Text>()
  for row in @rows {
    if row.source.uncertainty != 0.0 and @precision.may_be_zero(row.name, row.sensitivity) {
      names.push(row.name)
    }
  }

  names.dedup()  // An input's rows are together.
  names
}
