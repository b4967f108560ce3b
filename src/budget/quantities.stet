// Reads an input's or a constant's reading, and converts it to base units.
part of sheet

// The numbers are in base units. A constant has no sources. The two values differ only for a
// quantity in °C, and are private so that nothing can use one without saying which.
pub type Quantity {
  pub readonly written: Text,
  pub readonly unit: Unit,
  absolute_value: F64,
  plain_value: F64,
  reading: Measure,
  pub readonly absolute_repeats: List<F64>,  // A mean's readings, with the unit's zero added.
  pub readonly is_input: Bool,
  pub readonly sources: List<Source>,
  pub readonly line: Int,
}
  claim @plain_value.is_finite()
  claim @is_input or @sources.is_empty()
  claim identical(@unit, @reading.unit()) and @reading.size() == @plain_value
  claim identical(@absolute_value, @plain_value + @unit.zero)

pub fn Quantity.value(self, celsius: Celsius) -> F64 {
  claim identical(
    result,
    if celsius is :absolute { @plain_value + @unit.zero } else { @plain_value },
  )

  match celsius {
    :absolute => @absolute_value
    :plain => @plain_value
  }
}

// Whether the value is known to be a whole number on paper, and not only as a float.
pub fn Quantity.is_whole(self, celsius: Celsius) -> Bool {
  is_decimal = @unit.factor_terms == 0.0 and (celsius is :plain or @unit.zero == 0.0)
  is_decimal and @reading.number.is_whole(@unit.power_of_ten)
}

// Whether the two values are known to be equal on paper. Their floats settle the sign and the power
// of ten. Two units' sizes may only have been rounded alike, if they have several terms.
pub fn Quantity.is_equal_to(self, other: Quantity) -> Bool {
  @plain_value == other.plain_value
    and @reading.number.significant_digits() == other.reading.number.significant_digits()
    and (@unit.factor, @unit.zero) == (other.unit.factor, other.unit.zero)
    and max(@unit.factor_terms, other.unit.factor_terms) <= 1.0
}

// Reads "1.5 mV ± 2 µV", or a mean. The uncertainty may be left to `source` lines.
fn read_input(edit input: scan.Scanner, line: Int) -> Quantity {
  claim if succeeds {
    result.is_input and every read_source(_, reading, _) returned source {
      identical(reading, result.reading) and identical(result.sources, [source])
    }
  }

  if input.eat_keyword("mean", letters) { return read_mean(edit input, line) }
  var quantity = read_quantity(edit input, line, is_input: true)
  if input.skip_to_token() is not none {
    source = read_source(edit input, quantity.reading, none)
    quantity.sources.push(source)
  }

  quantity
}

// Reads "1.5 mV".
fn read_constant(edit input: scan.Scanner, line: Int) -> Quantity {
  claim if succeeds { not result.is_input }

  read_quantity(edit input, line, is_input: false)
}

// Reads a lone reading. The quantity has no sources yet.
fn read_quantity(edit input: scan.Scanner, line: Int, is_input: Bool) -> Quantity {
  claim if succeeds {
    result.is_input == is_input
      and result.sources.is_empty()
      and any read_measure returned reading { identical(result.reading, reading) }
  }

  start = next_offset(edit input)
  reading = read_measure(edit input)
  quantity_at(reading, input.text_since(start).trim(), line, is_input)
    else fail input.error_at(start, "this reading is out of range")
}

fn quantity_at(reading: Measure, written: Str, line: Int, is_input: Bool) -> Quantity? {
  Quantity {
    written,
    unit: reading.unit(),
    absolute_value: try reading.unit().reading_to_base(reading.number),
    plain_value: try reading.unit().step_to_base(reading.number),
    reading,
    absolute_repeats: [],
    is_input,
    sources: [],
    line,
  }
}

// Reads the "(1.1 1.3) mV" of a mean, which gives both an input's reading and its first source.
fn read_mean(edit input: scan.Scanner, line: Int) -> Quantity {
  // Each reading is kept for the rule on absolute zero, and n of them give n - 1 degrees of
  // freedom.
  claim if succeeds {
    any read_repeats returned typed {
      result.absolute_repeats.size == typed.size
        and (every at, reading in typed {
          identical(result.unit.reading_to_base(reading), some(result.absolute_repeats[at]))
        })
        and result.sources.size == 1
        and result.sources[0].freedom is some(freedom)
        and freedom.value() == typed.size - 1
    }
  }

  start = next_offset(edit input)
  readings = read_repeats(edit input)
  first = read_unit_of(edit input, readings[0])
  if input.skip_to_token() is not none {
    fail input.error(
      "expected the end of the line, since a mean's other sources go on `source` lines"
    )
  }

  var absolute_repeats = List<F64>()
  for index, reading in readings {
    absolute_repeats.push(
      first.unit().reading_to_base(reading)
        else fail input.error_at(start, "reading {index + 1} is out of range")
    )
  }

  written = "mean of {readings.size}"
  if repeats.average(readings) is some(average)
      and quantity_at(Measure { ..first, number: average.mean }, written, line, is_input: true)
        is some(quantity)
      and first.unit().step_to_base(average.uncertainty) is some(scatter) {
    source = mean_source(scatter, readings.size)
    return Quantity { ..quantity, absolute_repeats, sources: [source] }
  }

  fail input.error_at(start, "this mean or its uncertainty is out of range")
}

fn read_repeats(edit input: scan.Scanner) -> List<Numeral> {
  start = next_offset(edit input)
  input.expect_token("(")
  var readings = List<Numeral>()
  while not input.eat_token(")") {
    readings.push(Numeral.read(edit input))

    // Without a space, "1.2.3" and "1-2" would each be two readings.
    if input.peek() is not some(' ' | ')') { fail input.error("expected a space or `)`") }
  }

  if readings.size < 2 {
    fail input.error_at(start, "a mean needs two readings or more")
  }

  readings
}

// A number, and the unit that follows it if there is one. `bare_ratio` is that unit again if it's
// written as just %, ppm or ppb, since a Unit can't tell ppm from µV/V.
type Measure { number: Numeral, written_unit: Unit? = none, bare_ratio: Unit? = none }

fn Measure.unit(self) -> Unit { @written_unit else unit.one }

// A measure's size in base units, with no 273.15 in it even if it's in °C.
spec fn Measure.size(self) -> F64? { Unit { ..@unit(), zero: 0.0 }.step_to_base(@number) }

const around_symbol = ascii_set("() ")

fn read_measure(edit input: scan.Scanner) -> Measure {
  number = Numeral.read(edit input)
  read_unit_of(edit input, number)
}

fn read_unit_of(edit input: scan.Scanner, number: Numeral) -> Measure {
  var ahead = copy input
  if not notation.is_next(input) or ahead.eat_keyword("of", letters) { return Measure { number } }

  start = input.offset()
  written_unit = notation.read_unit(edit input)
  bare_ratio = symbols.ratio(input.text_since(start).trim_chars(around_symbol))
  Measure { number, written_unit, bare_ratio }
}
