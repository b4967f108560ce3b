// Writes the formula with parentheses around every operation.
fn grouped(text: Str) -> Text {
  var parts = List<Text>()
  for step in parse(text).steps {
    parts.push(match step.operation {
      :number(number) => "{number}"
      :variable(name) => name
      :negate(operand) => "(-{parts[operand]})"
      :binary(operator, left, right) => "({parts[left]} {operator.name} {parts[right]})"
      :call(function, argument) => "{function.name}({parts[argument]})"
    })
  }

  parts[parts.size - 1]
}

fn complaint(text: Str) -> Text {
  _ = parse(text) catch error { return "{error.column}: {error.message}" }
  "none"
}

test "operators group as they do in mathematics" {
  expect grouped("a - b + c") == "((a subtract b) add c)"
  expect grouped("a/b*c") == "((a divide b) multiply c)"
  expect grouped("a + b·c^2") == "(a add (b multiply (c power 2)))"
  expect grouped("(a + b) * c") == "((a add b) multiply c)"
  expect grouped("-a^2") == "(-(a power 2))"
  expect grouped("a^b^c") == "(a power (b power c))"
  expect grouped("a^-1 * -b") == "((a power (-1)) multiply (-b))"
  expect grouped("sin (a)^2") == "(sin(a) power 2)"
}

test "numbers, pi and names are read in each of their spellings" {
  expect grouped("1.5e-3+.5") == "(0.0015 add 0.5)"
  expect grouped("1.5E+3+2") == "(1500 add 2)"
  expect grouped(each("pi", "π")) == "3.141592653589793"
  expect parse("α * (T_1 - T0) + α*pi").variables().keys() == ["α", "T_1", "T0"]
}

test "a step can be quoted" {
  formula = parse(" (a + b) * ln(c)  + 1")
  expect formula.quote(2) == "`a + b`"
  expect formula.quote(5) == "`(a + b) * ln(c)`"
}

test "a mistake is reported with its column" {
  expect complaint("") == "1: expected a number, a name or `(`"
  expect complaint("a + * b") == "5: expected a number, a name or `(`"
  expect complaint("2 a") == "3: expected an operator"
  expect complaint("(a + b") == "7: expected an operator or `)`"
  expect complaint("a * 1e-999") == "5: `1e-999` isn't a number, or is out of range"
  expect complaint("1e999") == "1: `1e999` isn't a number, or is out of range"
  expect complaint("1 + log(a)").starts_with("5: `log` isn't one of the functions: sqrt, exp, ln")
}

test "a long formula is read, and one that would overflow the stack is refused" {
  expect parse("a" + " + a".repeat(50_000)).steps.size == 100_001
  expect parse("(".repeat(490) + "a" + ")".repeat(490)).steps.size == 1
  expect complaint(each("(", "-", "a^", "ln(").repeat(50_000)).ends_with("nested too deeply")
}
