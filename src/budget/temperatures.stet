// Catches a value in °C that can't be a temperature: one that's below absolute zero, or a
// difference, which would be wrong by 273.15 K.
import ./sheet { Mistake, Sheet }

// A value in K isn't checked, since it may be a difference.
pub fn check_absolute_zero(sheet: Sheet) fails Mistake {
  claim fails == any _, quantity in sheet.quantities {
    quantity.unit.zero != 0.0
      and (quantity.value(:absolute) < 0.0
        or any reading in quantity.absolute_repeats { reading < 0.0 })
  }

  for name, quantity in sheet.quantities {
    if quantity.unit.zero == 0.0 { continue }
    if quantity.absolute_repeats.find_where(reading => reading < 0.0) is some(index) {
      message = "reading {index + 1} of {name} is below absolute zero"
      fail Mistake { line: quantity.line, message }
    }

    if quantity.value(:absolute) < 0.0 {
      message = "{name} is {quantity.written}, which is below absolute zero"
      fail Mistake { line: quantity.line, message }
    }
  }
}

// Fails if the formula only adds and subtracts temperatures, and can't give the kind of result that
// the output is. In any other formula, there's no telling what a temperature was meant to be.
pub fn check_scales(sheet: Sheet) fails Mistake {
  model = sheet.model
  total = net_temperatures(sheet) else return

  // An output in °C is a temperature, and one in K may be a difference too.
  needed = if model.unit.zero == 0.0 { 0 } else { 1 }
  if total.fewest > 1 or total.most < needed {
    message = "this sum would be wrong by 273.15 K, since a value in °C is a temperature: "
      + "write a difference or a correction in K"
    fail Mistake { line: model.line, message }
  }
}

// How many temperatures a sum adds, less those it subtracts. A temperature has 1 and a difference
// has 0, and a value in K could be either.
data Count { fewest: Int, most: Int }

fn Count.plus(self, other: Count) -> Count {
  Count { fewest: @fewest + other.fewest, most: @most + other.most }
}

fn Count.negated(self) -> Count { Count { fewest: -@most, most: -@fewest } }

// Returns none unless the formula is a sum of temperatures with one of them in °C.
fn net_temperatures(sheet: Sheet) -> Count? {
  var counts = List<Count>(), has_celsius = false
  for step in sheet.model.formula.steps {
    counts.push(match step.operation {
      :variable(name) => {
        is_celsius = sheet.quantity(name).unit.zero != 0.0
        has_celsius = has_celsius or is_celsius
        Count { fewest: if is_celsius { 1 } else { 0 }, most: 1 }
      }
      :negate(operand) => counts[operand].negated()
      :binary(:add, left, right) => counts[left].plus(counts[right])
      :binary(:subtract, left, right) => counts[left].plus(counts[right].negated())
      else => return none
    })
  }

  if has_celsius { counts[counts.size - 1] } else { none }
}
