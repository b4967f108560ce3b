// Returns the number at the start of the text, and what's left after it.
fn split(text: Str) -> (F64?, Text) {
  var input = scan.new(text)
  (Numeral.read(edit input).to_float(), "{input.rest}")
}

test "a number ends where its unit begins" {
  expect split(" -1.5e3 V") == (some(-1500.0), " V")
  expect split("+.5mV") == (some(0.5), "mV")
  expect split("2.E-2") == (some(0.02), "")
  expect split("1.5e+3mV") == (some(1500.0), "mV")
  expect split("5eV") == (some(5.0), "eV")
  expect split("5EHz") == (some(5.0), "EHz")
  expect split(each("", ".", "-", "e5", "nan", "inf")) fails scan.ParseError { .. }
}

test "a number that a float can't hold doesn't become zero or infinite" {
  expect split(each("1e309", "1e-310", "-1e-999")).0 is none
  expect split("1e99999999999999999999") fails scan.ParseError { .. }
  expect split("0.00e999").0 == 0.0
}

test "a float survives as a numeral" (number: F64) {
  if number == 0.0 or is_normal(number) { expect Numeral.of(number)?.to_float() == number }
}

test "a number is whole if no digit but 0 is past its point" {
  (text, least_power) =
    each(("7", 0), ("-1200", -2), ("+1.50", 1), (".025e1", 2), ("1.00000000000000001", 17))
  var input = scan.new(text)
  number = Numeral.read(edit input)
  expect number.is_whole(least_power) and not number.is_whole(least_power - 1)
}
