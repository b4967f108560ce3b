// Reads a source of uncertainty as a certificate, a data sheet or repeated readings give it.
part of sheet

pub type Kind =
  | standard
  | expanded(Coverage)
  | rectangular
  | triangular
  | u_shaped
  | resolution
  | mean

pub table kind_name(kind: Kind) -> Text {
  :standard    => "standard"
  :expanded(k) => "k = {k}"
  :rectangular => "rectangular"
  :triangular  => "triangular"
  :u_shaped    => "u-shaped"
  :resolution  => "resolution"
  :mean        => "mean"
}

// A limit is a half-width, but a resolution is the display's whole step.
table divisor(kind: Kind) -> F64 {
  :standard    => 1.0
  :expanded(k) => k
  :rectangular => 3.0.sqrt()
  :triangular  => 6.0.sqrt()
  :u_shaped    => 2.0.sqrt()
  :resolution  => 12.0.sqrt()
  :mean        => 1.0
}

// A finite number of degrees of freedom. Where one is optional, none stands for infinity.
pub type Freedom = Nat where not it.is_zero()

// One independent source of an input's uncertainty. The numbers are in base units.
pub type Source {
  pub readonly label: Text?,  // The source on an input's own line has none.
  terms: List<F64>,
  pub readonly kind: Kind,
  pub readonly freedom: Freedom?,
  pub readonly uncertainty: F64,   // This is the standard uncertainty.
  pub readonly factor_terms: F64,  // The most that any term's unit has.
}
  claim @uncertainty == @terms.sum() / divisor(@kind)
  claim @uncertainty == 0.0 or is_normal(@uncertainty)
  claim not (@uncertainty < 0.0)
  claim every term in @terms { not (term < 0.0) }

fn Source.is_basic(self) -> Bool {
  @label is none and @terms.size == 1 and @kind is :standard and @freedom is none
}

// Reads "± 8 ppm of reading + 2 µV, rectangular", or with a label, "resolution 0.01 mV".
fn read_source(edit input: scan.Scanner, reading: Measure, label: Text?) -> Source {
  claim if succeeds {
    any read_terms(_, measured, _) returned terms {
      identical(measured, reading) and identical(result.terms, terms)
    }
  }

  is_resolution = label is not none and input.eat_keyword("resolution", letters)
  if not (is_resolution or input.eat_token("±") or input.eat("+-") or input.eat("+/-")) {
    fail input.error(
      if label is none {
        "expected ± or +- and the standard uncertainty"
      } else {
        "expected ±, +- or `resolution`, and an amount"
      }
    )
  }

  start = next_offset(edit input)
  var factor_terms = 0.0
  terms = read_terms(edit input, reading, edit factor_terms)
  kind: Kind = if is_resolution { :resolution } else { read_kind(edit input) }
  amount = terms.sum()
  proof sum_is_not_negative(terms)
  prove divisor(kind) > 0.0
  uncertainty = amount / divisor(kind)
  if amount != 0.0 and not is_normal(uncertainty) {
    fail input.error_at(start, UncertaintyError.out_of_range.message)
  }

  Source { label, terms, kind, freedom: read_freedom(edit input), uncertainty, factor_terms }
}

proof fn sum_is_not_negative(terms: [F64]) {
  require every term in terms { not (term < 0.0) }

  claim not (terms.sum() < 0.0)

  if terms.size > 0 { sum_is_not_negative(terms[..terms.size - 1]) }
}

fn read_terms(edit input: scan.Scanner, reading: Measure, edit factor_terms: F64) -> List<F64> {
  claim if succeeds {
    every term in result { not (term < 0.0) }
  }

  claim if succeeds {
    every term in result {
      any read_uncertainty(_, measured, _) returned converted {
        identical(measured, reading) and identical(term, converted)
      }
    }
  }

  var terms = List<F64>()
  loop {
    terms.push(read_uncertainty(edit input, reading, edit factor_terms))
    if not input.eat_token("+") { return terms }
  }
}

// Reads ", k = 2" or ", rectangular", if there's one.
fn read_kind(edit input: scan.Scanner) -> Kind {
  var ahead = copy input
  if not ahead.eat_token(",") or ahead.eat_keyword("dof", letters) { return :standard }
  input = ahead
  if input.eat_keyword("k", letters) {
    input.expect_token("=")
    return :expanded(read_coverage(edit input))
  }

  for kind in [Kind.rectangular, :triangular, :u_shaped] {
    if input.eat_keyword(kind_name(kind), letters) { return kind }
  }

  fail input.error("expected `k =`, `rectangular`, `triangular`, `u-shaped` or `dof =`")
}

const after_count = ascii_set(" ,")

// Reads ", dof = 12", if it's there.
fn read_freedom(edit input: scan.Scanner) -> Freedom? {
  if not input.eat_token(",") { return none }
  if not input.eat_keyword("dof", letters) { fail input.error("expected `dof =`") }
  input.expect_token("=")
  start = next_offset(edit input)
  written = input.eat_until_one_of(after_count)
  if Nat.parse_decimal(written, written.size) is some(number) and not number.is_zero() {
    return number
  }

  fail input.error_at(start, "the degrees of freedom must be a whole number from 1, in digits")
}

// Reads the "(1.1 1.3) mV" of a mean, which gives both an input's reading and its first source.
fn read_mean(edit input: scan.Scanner, line: Int) -> Quantity {
  // Each reading is kept for the rule on absolute zero, and n of them give n - 1 degrees of
  // freedom.
  claim if succeeds {
    any read_repeats returned typed {
      result.absolute_repeats.size == typed.size
        and (every at, reading in typed {
          identical(result.unit.reading_to_base(reading), some(result.absolute_repeats[at]))
        })
        and result.sources.size == 1
        and result.sources[0].freedom is some(freedom)
        and freedom.value() == typed.size - 1
    }
  }

  start = next_offset(edit input)
  readings = read_repeats(edit input)
  first = read_unit_of(edit input, readings[0])
  if input.skip_to_token() is not none {
    fail input.error(
      "expected the end of the line, since a mean's other sources go on `source` lines"
    )
  }

  var absolute_repeats = List<F64>()
  for index, reading in readings {
    absolute_repeats.push(
      first.unit().reading_to_base(reading)
        else fail input.error_at(start, "reading {index + 1} is out of range")
    )
  }

  if repeats.average(readings) is some(average)
      and constant_at(Measure { ..first, number: average.mean }, "mean of {readings.size}", line)
        is some(quantity)
      and first.unit().step_to_base(average.uncertainty) is some(scatter) {
    source = mean_source(scatter, readings.size)
    return Quantity { ..quantity, absolute_repeats, is_input: true, sources: [source] }
  }

  fail input.error_at(start, "this mean or its uncertainty is out of range")
}

fn mean_source(uncertainty: F64, count: Size) -> Source {
  require uncertainty == 0.0 or (uncertainty > 0.0 and is_normal(uncertainty))
  require count >= 2

  freedom = Nat.from_u64(u64(count - 1))
  Source { label: none, terms: [uncertainty], kind: :mean, freedom, uncertainty, factor_terms: 0.0 }
}

fn read_repeats(edit input: scan.Scanner) -> List<Numeral> {
  start = next_offset(edit input)
  input.expect_token("(")
  var readings = List<Numeral>()
  while not input.eat_token(")") {
    readings.push(Numeral.read(edit input))

    // Without a space, "1.2.3" and "1-2" would each be two readings.
    if input.peek() is not some(' ' | ')') { fail input.error("expected a space or `)`") }
  }

  if readings.size < 2 {
    fail input.error_at(start, "a mean needs two readings or more")
  }

  readings
}
