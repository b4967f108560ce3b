// Chooses what °C means, and catches a value in °C that can't be a temperature: one that's below
// absolute zero, or a difference, which would be wrong by 273.15 K.
import formula/allowance { Allowance }
import ./contributions { Row, have_slopes_in, lists_sources_of }
import ./sheet { Celsius, Mistake, Sheet }

// Returns the budget under the meaning of °C that the sheet chose. If it chose none, that's the
// absolute one, and only if the choice makes no difference.
pub fn choose_meaning<B>(
  sheet: Sheet,
  budget_under: fn(Celsius) -> B fails Mistake,
  is_alike_when_plain: fn(B) -> Bool fails Mistake,
) -> B fails Mistake {
  if sheet.celsius is some(celsius) { return budget_under(celsius) }
  if sheet.names_in_celsius().is_empty() { return budget_under(:absolute) }

  absolute = budget_under(:absolute) catch mistake {
    // A mistake that neither line would mend, such as one in the dimensions, comes first.
    _ = budget_under(:plain) catch _ { fail mistake }
    fail not_chosen(sheet)
  }

  is_alike = is_alike_when_plain(absolute) catch _ { false }
  if not is_alike { fail not_chosen(sheet) }
  absolute
}

// Returns whether the two meanings give the same result, and their rows the same coefficients,
// rounding apart.
pub fn are_alike(sheet: Sheet, absolute: [Row], plain: [Row]) -> Bool {
  proved require are_rows_under(sheet, :absolute, absolute), are_rows_under(sheet, :plain, plain)

  spec ways = (sheet.evaluate(:absolute), sheet.evaluate(:plain))
  claim if Allowance(ways.0, ways.1) returns allowed {
    result
      == (allowed.covers_value(ways.0.value() - sheet.model.unit.zero - ways.1.value())
        and every at, row in absolute {
          allowed.covers_derivative(row.name, row.sensitivity - plain[at].sensitivity)
        })
  }

  (first, second) = (sheet.evaluate(:absolute), sheet.evaluate(:plain))

  // allow(slow-guard): It is one pass over the formula, and the allowance takes several anyway.
  allowance = Allowance(first, second)
  for index, row in absolute {
    gap = row.sensitivity - plain[index].sensitivity
    if not allowance.covers_derivative(row.name, gap) { return false }
  }

  // The results are compared in base units, as the allowance is.
  last = first.values.size - 1
  allowance.covers_value(first.values[last] - sheet.model.unit.zero - second.values[last])
}

// Whether the formula has a value under this meaning, and these are its rows.
pub spec fn are_rows_under(sheet: Sheet, celsius: Celsius, rows: [Row]) -> Bool {
  opaque

  evaluation = sheet.evaluate(celsius)
  evaluation.value() returns _
    and lists_sources_of(rows, sheet)
    and have_slopes_in(rows, evaluation)
}

fn not_chosen(sheet: Sheet) -> Mistake {
  names = sheet.names_in_celsius().join(", ")
  message =
    "the budget depends on what °C means for {names}, so add one of these lines to the sheet:\n"
      + "  celsius absolute  # 0 °C is 273.15 K, as in a gas law\n"
      + "  celsius plain     # 0 °C is taken as 0 K, as in an error, a deviation or a Pt100's formula"
  Mistake { message }
}

// A value in K isn't checked, since it may be a difference.
pub fn check_absolute_zero(sheet: Sheet) fails Mistake {
  claim fails == any _, quantity in sheet.quantities {
    quantity.unit.zero != 0.0
      and (quantity.value(:absolute) < 0.0
        or any reading in quantity.absolute_repeats { reading < 0.0 })
  }

  for name, quantity in sheet.quantities {
    if quantity.unit.zero == 0.0 { continue }
    if quantity.absolute_repeats.find_where(reading => reading < 0.0) is some(index) {
      message = "reading {index + 1} of {name} is below absolute zero"
      fail Mistake { line: quantity.line, message }
    }

    if quantity.value(:absolute) < 0.0 {
      message = "{name} is {quantity.written}, which is below absolute zero"
      fail Mistake { line: quantity.line, message }
    }
  }
}

// Fails if the formula only adds and subtracts temperatures, and can't give the kind of result that
// the output is. In any other formula, there's no telling what a temperature was meant to be.
pub fn check_scales(sheet: Sheet) fails Mistake {
  model = sheet.model
  total = net_temperatures(sheet) else return

  // An output in °C is a temperature, and one in K may be a difference too.
  needed = if model.unit.zero == 0.0 { 0 } else { 1 }
  if total.fewest > 1 or total.most < needed {
    message = "this sum would be wrong by 273.15 K, since a value in °C is a temperature: "
      + "write a difference or a correction in K"
    fail Mistake { line: model.line, message }
  }
}

// How many temperatures a sum adds, less those it subtracts. A temperature has 1 and a difference
// has 0, and a value in K could be either.
data Count { fewest: Int, most: Int }

fn Count.plus(self, other: Count) -> Count {
  Count { fewest: @fewest + other.fewest, most: @most + other.most }
}

fn Count.negated(self) -> Count { Count { fewest: -@most, most: -@fewest } }

// Returns none unless the formula is a sum of temperatures with one of them in °C.
fn net_temperatures(sheet: Sheet) -> Count? {
  var counts = List<Count>(), has_celsius = false
  for step in sheet.model.formula.steps {
    counts.push(match step.operation {
      :variable(name) => {
        is_celsius = sheet.quantity(name).unit.zero != 0.0
        has_celsius = has_celsius or is_celsius
        Count { fewest: if is_celsius { 1 } else { 0 }, most: 1 }
      }
      :negate(operand) => counts[operand].negated()
      :binary(:add, left, right) => counts[left].plus(counts[right])
      :binary(:subtract, left, right) => counts[left].plus(counts[right].negated())
      else => return none
    })
  }

  if has_celsius { counts[counts.size - 1] } else { none }
}
