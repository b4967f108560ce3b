// Reads a source of uncertainty as a certificate, a data sheet or repeated readings give it.
part of sheet

pub type Kind =
  | standard
  | expanded(Coverage)
  | rectangular
  | triangular
  | u_shaped
  | resolution
  | mean

pub table kind_name(kind: Kind) -> Text {
  :standard    => "standard"
  :expanded(k) => "k = {k}"
  :rectangular => "rectangular"
  :triangular  => "triangular"
  :u_shaped    => "u-shaped"
  :resolution  => "resolution"
  :mean        => "mean"
}

// A limit is a half-width, but a resolution is the display's whole step.
table divisor(kind: Kind) -> F64 {
  :standard    => 1.0
  :expanded(k) => k
  :rectangular => 3.0.sqrt()
  :triangular  => 6.0.sqrt()
  :u_shaped    => 2.0.sqrt()
  :resolution  => 12.0.sqrt()
  :mean        => 1.0
}

// A finite number of degrees of freedom. Where one is optional, none stands for infinity.
pub type Freedom = Nat where not it.is_zero()

// One independent source of an input's uncertainty. The numbers are in base units.
pub type Source {
  pub readonly label: Text?,  // The source on an input's own line has none.
  terms: List<Term>,
  pub readonly kind: Kind,
  pub readonly freedom: Freedom?,
  pub readonly uncertainty: F64,  // This is the standard uncertainty.
}
  claim @uncertainty == sum_of(@terms) / divisor(@kind)
  claim @uncertainty == 0.0 or is_normal(@uncertainty)
  claim not (@uncertainty < 0.0)

// One of the amounts that a source adds up. `factor_terms` is that of the unit it was written in.
type Term { amount: F64, factor_terms: F64 }
  claim not (@amount < 0.0)

fn sum_of(terms: [Term]) -> F64 {
  spec amounts = terms.map(term => term.amount)
  claim identical(result, amounts.sum()) and not (result < 0.0)

  proof sum_is_not_negative(amounts)
  terms.map(term => term.amount).sum()
}

proof fn sum_is_not_negative(amounts: [F64]) {
  require every amount in amounts { not (amount < 0.0) }

  claim not (amounts.sum() < 0.0)

  if amounts.size > 0 { sum_is_not_negative(amounts[..amounts.size - 1]) }
}

// Returns the most `factor_terms` that any term's unit has.
pub fn Source.factor_terms(self) -> F64 {
  var most = 0.0
  for term in @terms { most = max(most, term.factor_terms) }
  most
}

fn Source.is_basic(self) -> Bool {
  @label is none and @terms.size == 1 and @kind is :standard and @freedom is none
}

// Reads "± 8 ppm of reading + 2 µV, rectangular", or with a label, "resolution 0.01 mV".
fn read_source(edit input: scan.Scanner, reading: Measure, label: Text?) -> Source {
  claim if succeeds {
    any read_terms(_, measured) returned terms {
      identical(measured, reading) and identical(result.terms, terms)
    }
  }

  is_resolution = label is not none and input.eat_keyword("resolution", letters)
  if not (is_resolution or input.eat_token("±") or input.eat("+-") or input.eat("+/-")) {
    fail input.error(
      if label is none {
        "expected ± or +- and the standard uncertainty"
      } else {
        "expected ±, +- or `resolution`, and an amount"
      }
    )
  }

  start = next_offset(edit input)
  terms = read_terms(edit input, reading)
  kind: Kind = if is_resolution { :resolution } else { read_kind(edit input) }
  amount = sum_of(terms)
  prove divisor(kind) > 0.0
  uncertainty = amount / divisor(kind)
  if amount != 0.0 and not is_normal(uncertainty) {
    fail input.error_at(start, UncertaintyError.out_of_range.message)
  }

  Source { label, terms, kind, freedom: read_freedom(edit input), uncertainty }
}

fn read_terms(edit input: scan.Scanner, reading: Measure) -> List<Term> {
  claim if succeeds {
    every term in result {
      any read_term(_, measured) returned converted {
        identical(measured, reading) and identical(term, converted)
      }
    }
  }

  var terms = List<Term>()
  loop {
    terms.push(read_term(edit input, reading))
    if not input.eat_token("+") { return terms }
  }
}

// Reads "2 µV" or "5 ppm of reading".
fn read_term(edit input: scan.Scanner, reading: Measure) -> Term {
  claim if succeeds {
    any term_amount(measured, _, _) returned converted {
      identical(measured, reading) and identical(result.amount, converted)
    }
  }

  start = next_offset(edit input)
  stated = read_measure(edit input)
  is_relative = input.eat_keyword("of", letters)
  if is_relative and not input.eat_keyword("reading", letters) {
    fail input.error("expected `of reading`")
  }

  if unit_mismatch(reading, stated, is_relative) is some(message) {
    fail input.error_at(start, message)
  }

  amount = term_amount(reading, stated, is_relative) catch problem {
    fail input.error_at(start, problem.message)
  }

  Term { amount, factor_terms: stated.unit().factor_terms }
}

table UncertaintyError | message: Str {
  out_of_range         | "this uncertainty is out of range"
  negative             | "an uncertainty can't be negative"
}

// Returns a term in base units, before its kind's divisor.
fn term_amount(reading: Measure, stated: Measure, is_relative: Bool) -> F64 fails UncertaintyError {
  proved require stated.unit().dimension
    == if is_relative { dimensionless } else { reading.unit().dimension }
  proved require is_relative or stated.bare_ratio is none or stated.bare_ratio == reading.bare_ratio

  claim if not is_relative {
    succeeds == (stated.size() is some(amount) and not (amount < 0.0))
  }

  claim if succeeds and not is_relative { stated.size() == result }
  claim if succeeds and is_relative {
    stated.size() is some(share)
      and reading.size() is some(shown)
      and identical(result, share * shown.abs())
  }

  amount = stated.unit().step_to_base(stated.number) else fail UncertaintyError.out_of_range
  if amount < 0.0 { fail UncertaintyError.negative }
  if is_relative {
    share_of(reading, amount) else fail UncertaintyError.out_of_range
  } else {
    amount
  }
}

fn unit_mismatch(reading: Measure, stated: Measure, is_relative: Bool) -> Text? {
  dimension = stated.unit().dimension
  if is_relative {
    if dimension == dimensionless { return none }
    return "a share of the reading is in % or ppm, and not in {symbols.coherent_unit(dimension)}"
  }

  // A data sheet's "2 mV/V ± 0.05 %" means a share of the reading, and not ± 0.5 mV/V.
  may_be_share = stated.bare_ratio is not none and stated.bare_ratio != reading.bare_ratio
  hint = if may_be_share {
    " (for a relative uncertainty, add `of reading`, or else use the reading's own unit)"
  } else if stated.written_unit is not none and dimension == dimensionless {
    " (for a relative uncertainty, add `of reading`)"
  } else {
    ""
  }

  // "50 ± 2 %" could mean 50 % ± 2 %, 50 ± 1 or 50 ± 0.02.
  if (reading.written_unit is none) != (stated.written_unit is none) {
    return "give a unit to both the reading and its uncertainty, or to neither{hint}"
  }

  if dimension == reading.unit().dimension {
    if not may_be_share { return none }
    return "a bare %, ppm or ppb is ambiguous beside a reading in another unit{hint}"
  }

  expected = symbols.coherent_unit(reading.unit().dimension)
  "the uncertainty has dimension {symbols.coherent_unit(dimension)}, but the reading has dimension {expected}{hint}"
}

// A relative uncertainty is a share of what the instrument shows, so 1 % of 20 °C is 0.2 K.
fn share_of(reading: Measure, share: F64) -> F64? {
  claim if result is some(part) and not (share < 0.0) { not (part < 0.0) }

  shown = (try reading.unit().step_to_base(reading.number)).abs()
  if shown == 0.0 or share == 0.0 or is_normal(share * shown) { share * shown } else { none }
}

// Reads ", k = 2" or ", rectangular", if there's one.
fn read_kind(edit input: scan.Scanner) -> Kind {
  var ahead = copy input
  if not ahead.eat_token(",") or ahead.eat_keyword("dof", letters) { return :standard }
  input = ahead
  if input.eat_keyword("k", letters) {
    input.expect_token("=")
    return :expanded(read_source_factor(edit input))
  }

  for kind in [Kind.rectangular, :triangular, :u_shaped] {
    if input.eat_keyword(kind_name(kind), letters) { return kind }
  }

  fail input.error("expected `k =`, `rectangular`, `triangular`, `u-shaped` or `dof =`")
}

fn read_source_factor(edit input: scan.Scanner) -> Coverage {
  start = next_offset(edit input)
  if Numeral.read(edit input).to_float() is some(number) and Coverage.of(number) is some(factor) {
    return factor
  }

  fail input.error_at(start, not_a_factor)
}

const after_count = ascii_set(" ,")

// Reads ", dof = 12", if it's there.
fn read_freedom(edit input: scan.Scanner) -> Freedom? {
  if not input.eat_token(",") { return none }
  if not input.eat_keyword("dof", letters) { fail input.error("expected `dof =`") }
  input.expect_token("=")
  start = next_offset(edit input)
  written = input.eat_until_one_of(after_count)
  if Nat.parse_decimal(written, written.size) is some(number) and not number.is_zero() {
    return number
  }

  fail input.error_at(start, "the degrees of freedom must be a whole number from 1, in digits")
}

fn mean_source(uncertainty: F64, count: Size) -> Source {
  require uncertainty == 0.0 or (uncertainty > 0.0 and is_normal(uncertainty))
  require count >= 2

  freedom = Nat.from_u64(u64(count - 1))
  scatter = Term { amount: uncertainty, factor_terms: 0.0 }
  Source { label: none, terms: [scatter], kind: :mean, freedom, uncertainty }
}
