// Reads units as they're written, such as ppm/K or kg·m^2/(s^3·A).
pub module

import scan
import unicode
import ./dimension { DimensionError }
import ./symbols
import ./unit { Unit }

const digits = ascii_set("0123456789")

// Returns whether a unit may begin here. A 1 only counts in a unit such as 1/K, so that the last
// digit of "0.000 1" isn't taken for one.
pub fn is_next(input: scan.Scanner) -> Bool {
  var ahead = copy input
  if ahead.eat_token("1") { return ahead.eat_token("/") }
  ahead.peek() is some(next) and (is_symbol_char(next) or next is '(' | '/')
}

// Reads a unit, and stops before whatever can't be part of it.
pub fn read_unit(edit input: scan.Scanner) -> Unit fails scan.ParseError {
  _ = input.skip_to_token()
  start = input.offset()
  product(edit input) catch failure {
    match failure {
      scan.ParseError(error) => fail error
      DimensionError(error) => fail input.error_at(start, "this unit {error.message}")
      TooDeep(_) => fail input.error_at(start, "this unit is nested too deeply")
    }
  }
}

fn product(edit input: scan.Scanner) -> Unit {
  max_depth 500

  var whole = if input.skip_to_token() == '/' { unit.one } else { factor(edit input) }
  while eat_times(edit input) { whole = whole.times(factor(edit input)) }
  while input.eat_token("/") { whole = whole.over(factor(edit input)) }

  // People disagree about whether J/kg·K divides by K, so the SI forbids it.
  if eat_times(edit input) {
    fail input.error("a product after / needs parentheses, as in J/(kg*K)")
  }

  whole
}

fn eat_times(edit input: scan.Scanner) -> Bool { input.eat_token("*") or input.eat_token("·") }

fn factor(edit input: scan.Scanner) -> Unit {
  base = primary(edit input)
  if input.eat("²") { return base.power(2) }
  if input.eat("³") { return base.power(3) }
  if not input.eat_token("^") { return base }

  _ = input.skip_to_token()
  start = input.offset()
  _ = input.eat("-")
  input.skip_while(digits)
  written =
    input.text_since(start).to_int() else fail input.error_at(start, "expected a whole exponent")
  base.power(i32.of(written) else fail DimensionError.too_large)
}

fn primary(edit input: scan.Scanner) -> Unit {
  if input.eat_token("1") { return unit.one }
  if input.eat_token("(") {
    inner = product(edit input)
    input.expect_token(")")
    return inner
  }

  start = input.offset()
  symbol = input.eat_chars_while(is_symbol_char)
  if symbol.is_empty() { fail input.error("expected a unit") }
  symbols.find(symbol) else fail input.error_at(start, "`{symbol}` isn't a known unit")
}

fn is_symbol_char(char: Char) -> Bool { unicode.is_letter(char) or char is '°' | '℃' | '%' }
