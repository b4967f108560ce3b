// Parses a formula into a list of steps. It knows nothing of units.
pub module

import math { pi }
import scan
import unicode

const digits = ascii_set("0123456789")

pub type Operator = add | subtract | multiply | divide | power
pub type Function = sqrt | exp | ln | log10 | sin | cos | tan | asin | acos | atan

// An operand is the position of an earlier step.
pub type Operation =
  | number(F64)
  | variable(Text)
  | negate(Size)
  | binary(Operator, Size, Size)
  | call(Function, Size)

// `start` and `end` say where the step and its operands are in the formula's text.
pub data Step { operation: Operation, start: Size, end: Size }

// The last step gives the formula's value, and every other is the operand of exactly one. A list
// can be walked in either direction with a loop, however long the formula is.
pub type Formula { pub readonly text: Text, pub readonly steps: List<Step> }

pub fn parse(text: Str) -> Formula fails scan.ParseError {
  var parser = Parser { input: scan.new(text), steps: [] }
  _ = parser.sum() catch TooDeep(_) { fail parser.input.error("the formula is nested too deeply") }
  if parser.input.skip_to_token() is not none { fail parser.input.error("expected an operator") }
  Formula { text, steps: parser.steps }
}

// Returns a step as it's written, in backticks, for a message.
pub fn Formula.quote(self, at: Size) -> Text {
  "`{@text[@steps[at].start..@steps[at].end].trim()}`"
}

// Returns the names that the formula needs values for, in the order they first appear.
pub fn Formula.variables(self) -> Set<Text> {
  var names = Set<Text>()
  for step in @steps {
    if step.operation is :variable(name) { names.add(name) }
  }

  names
}

// Reads a name such as T_0 or α.
pub fn read_name(edit input: scan.Scanner) -> Text? {
  _ = input.skip_to_token()
  first = try input.peek()
  if not unicode.is_letter(first) { return none }
  "{input.eat_chars_while(char => unicode.is_letter(char) or char.is_digit() or char == '_')}"
}

pub fn is_built_in(name: Str) -> Bool { name == "pi" or name == "π" }

// Each method that reads part of the formula adds its steps, and returns the position of the last.
type Parser { input: scan.Scanner, steps: List<Step> }

fn Parser.next_offset(edit self) -> Size {
  _ = @input.skip_to_token()
  @input.offset()
}

fn Parser.add(edit self, start: Size, take operation: Operation) -> Size {
  @steps.push(Step { operation, start, end: @input.offset() })
  @steps.size - 1
}

fn Parser.sum(edit self) -> Size {
  start = @next_offset()
  var left = @product()
  loop {
    operator: Operator = if @input.eat_token("+") {
      :add
    } else if @input.eat("-") {
      :subtract
    } else {
      return left
    }

    right = @product()
    left = @add(start, :binary(operator, left, right))
  }
}

fn Parser.product(edit self) -> Size {
  start = @next_offset()
  var left = @signed()
  loop {
    operator: Operator = if @input.eat_token("*") or @input.eat("·") {
      :multiply
    } else if @input.eat("/") {
      :divide
    } else {
      return left
    }

    right = @signed()
    left = @add(start, :binary(operator, left, right))
  }
}

// As in mathematics, -x^2 is -(x^2), and 2^3^2 is 2^(3^2).
fn Parser.signed(edit self) -> Size {
  max_depth 500

  start = @next_offset()
  if @input.eat("-") {
    operand = @signed()
    return @add(start, :negate(operand))
  }

  base = @primary()
  if not @input.eat_token("^") { return base }
  exponent = @signed()
  @add(start, :binary(:power, base, exponent))
}

fn Parser.primary(edit self) -> Size {
  start = @next_offset()
  if @input.eat("(") { return @rest_of_parentheses() }
  name = read_name(edit @input) else {
    number = read_number(edit @input)
    return @add(start, :number(number))
  }

  if not @input.eat_token("(") {
    return @add(start, if is_built_in(name) { :number(pi) } else { :variable(name) })
  }

  function = Function.from_name(name) else {
    known = Function.all.map(function => function.name).join(", ")
    fail @input.error_at(start, "`{name}` isn't one of the functions: {known}")
  }

  argument = @rest_of_parentheses()
  @add(start, :call(function, argument))
}

fn Parser.rest_of_parentheses(edit self) -> Size {
  inner = @sum()
  if not @input.eat_token(")") { fail @input.error("expected an operator or `)`") }
  inner
}

fn read_number(edit input: scan.Scanner) -> F64 {
  start = input.offset()
  input.skip_while(digits)
  if input.eat(".") { input.skip_while(digits) }
  mantissa = input.text_since(start)
  if mantissa.is_empty() { fail input.error("expected a number, a name or `(`") }
  if input.eat("e") or input.eat("E") {
    _ = input.eat("-") or input.eat("+")
    input.skip_while(digits)
  }

  written = input.text_since(start)
  is_zero = not mantissa.bytes.any(byte => byte is '1'..='9')
  if written.to_float() is some(number) and (is_zero or number >= F64.smallest_normal()) {
    return number
  }

  fail input.error_at(start, "`{written}` isn't a number, or is out of range")
}
