import ./helpers { cells, report_on }

// Returns the amounts under the table for the value and the expanded uncertainty.
fn amounts(lines: Str, factor: F64 = 2.0) -> (Text, Text) {
  page = report_on(["model y [1] = x", lines], factor)
  (cells(page, "Value of")[1], cells(page, "Expanded")[1])
}

fn stated(measurement: Str, count: Int, factor: F64 = 1.0) -> Text {
  (value, expanded) = amounts("input x = {measurement}\ndigits {count}", factor)
  "{value} ± {expanded}"
}

test "the expanded uncertainty is rounded up, and keeps its trailing zeros" {
  (uncertainty, to_one, to_two) = each(
    ("0.00238407", "0.000 ± 0.003", "0.0000 ± 0.0024"),
    ("0.0996", "0.0 ± 0.1", "0.00 ± 0.10"),
    ("0.099", "0.0 ± 0.1", "0.000 ± 0.099"),
    ("0.07", "0.00 ± 0.07", "0.000 ± 0.070"),
    ("1", "0 ± 1", "0.0 ± 1.0"),
    ("0.400001", "0.0 ± 0.4", "0.00 ± 0.40"),
    ("0.120049", "0.0 ± 0.2", "0.00 ± 0.12"),
    ("0.12005", "0.0 ± 0.2", "0.00 ± 0.13"),
    ("1.00001", "0 ± 1", "0.0 ± 1.0"),
    ("1.000001", "0 ± 1", "0.0 ± 1.0"),
    ("1.00049", "0 ± 1", "0.0 ± 1.0"),
    ("1.000499999", "0 ± 2", "0.0 ± 1.1"),  // This is printed as 1.0005 without the line.
    ("9.90049", "0 ± 10", "0.0 ± 9.9"),
    ("9.99999", "0 ± 10", "0 ± 10"),
    ("120", "0 ± 200", "0 ± 120"),
  )
  expect stated("0 ± {uncertainty}", 1) == to_one
  expect stated("0 ± {uncertainty}", 2) == to_two
}

test "the value goes to the nearest, and a half goes away from zero" {
  (measurement, expected) = each(
    ("100.02099559 ± 0.0024", "100.0210 ± 0.0024"),
    ("101325 ± 120", "101330 ± 120"),
    ("1.005 ± 0.25", "1.01 ± 0.25"),  // Its float is below the half.
    ("1.004999 ± 0.25", "1.00 ± 0.25"),
    ("1.0049999 ± 0.25", "1.01 ± 0.25"),  // This is printed as 1.005 without the line.
    ("0.005 ± 0.25", "0.01 ± 0.25"),
    ("9.996 ± 0.25", "10.00 ± 0.25"),
    ("5 ± 120", "10 ± 120"),
  )
  expect stated(measurement, 2) == expected
  expect stated("-{measurement}", 2) == "-{expected}"
}

test "a value that rounds to zero has no minus sign" {
  expect stated(each("-0.004 ± 0.25", "-1e-300 ± 0.25", "-0 ± 0.25"), 2) == "0.00 ± 0.25"
  expect stated("-4 ± 120", 2) == "0 ± 120"
}

test "neither amount has an exponent, even at the ends of a float's range" {
  expect stated("1.5e-7 ± 2e-9", 2) == "0.0000001500 ± 0.0000000020"
  expect stated("6.02214076e23 ± 1.2e16", 2) == "602214076000000000000000 ± 12000000000000000"
  expect stated("1e15 ± 10", 2, 0.0001) == "1000000000000000.0000 ± 0.0010"

  (large, small) = ("18" + "0".repeat(307), "0." + "0".repeat(306))
  expect stated("1.79e308 ± 1.79e308", 2) == "{large} ± {large}"
  expect stated("1.234e-307 ± 1e-307", 2) == "{small}12 ± {small}10"
}

test "beside an expanded uncertainty of 0, a `digits` line changes nothing" {
  input = "input x = {each("10.00025", "-1.5e-20", "0")} ± 0"
  expect amounts("{input}\ndigits {each(1, 2)}") == amounts(input)
}

fn refusal(measurement: Str, count: Int, factor: F64) -> Text {
  stated(measurement, count, factor) catch mistake { mistake.message }
}

test "the value may move by its whole combined uncertainty, and no further" {
  expect stated("2.5 ± 0.5", 1, 2.0) == "3 ± 1"
  expect stated("-1000.005 ± 0.005", 1, 2.0) == "-1000.01 ± 0.01"
  expect stated("1.246 ± 0.046", 1, 2.0) == "1.2 ± 0.1"
  expect stated("101 ± 1", 2, 100.0) == "100 ± 100"

  // The first is printed as 2.5 without the line.
  expect refusal(each("2.4999999 ± 0.5", "2.5 ± 0.499999"), 1, 2.0)
    .starts_with("rounding the value to 3 could move it")
  expect refusal("101.1 ± 1", 2, 100.0)
    == "rounding the value to 100 could move it by more than "
      + "its combined standard uncertainty: leave out this line"
}

test "the floats' rounding adds to a `digits` line's, if it's large enough to list" {
  expect stated("100000000000000.1 ± 0.5", 1, 2.0) == "100000000000000 ± 1"

  // This has the same float as a half, which would go up to a number that's 0.501 away.
  expect refusal("100000000000000.499 ± 0.5", 1, 2.0).starts_with("rounding the value")
}

test "the value may end at the combined uncertainty's sixth digit, and no further" {
  expect stated("1.23456789 ± 1", 1, 0.00001) == "1.23457 ± 0.00001"
  expect refusal("1.23456789 ± 1", 2, 0.00001).starts_with("the coverage factor is so small")
  expect refusal("0 ± 1", 1, 0.000009).starts_with("the coverage factor is so small")
}

// Returns a plain decimal as a count of 10^-12.
fn in_trillionths(amount: Str) -> Int {
  (whole, fraction) = amount.cut('.')
  "{whole}{(fraction else "").pad_end(12, '0')}".to_int() else panic("{amount} is a plain decimal")
}

fn decimals_in(amount: Str) -> Int { (amount.cut('.').1 else "").size }

type Mantissa = Int where 1 <= it <= 999
type Power = Int where 6 <= it <= 11

// Each number here is a count of 10^-12, and has so few digits that the page shows them all.
test "a drawn result is stated as a search finds it, or refused if that's too far out" (
  reading: i16,
  mantissa: Mantissa,
  power: Power,
  count: sheet.DigitCount,
) {
  factor = each(1, 2, 3, 13, 64)
  (value, combined) = (Int(reading) * 10.pow(power - 1), mantissa * 10.pow(power))

  fourth_place = 10.pow("{factor * combined}".size - 4)
  expanded = (factor * combined + fourth_place / 2) / fourth_place * fourth_place

  // This is the first number with that many digits that's no less than the expanded uncertainty.
  var step = 1, steps = 10.pow(count - 1)
  while steps * step < expanded {
    steps += 1
    if steps == 10.pow(count) {
      step *= 10
      steps /= 10
    }
  }

  nearest = value.sign() * ((2 * value.abs() + step) / (2 * step)) * step
  lines = "input x = {value}e-12 ± {combined}e-12\ndigits {count}"
  if (nearest - value).abs() > combined {
    expect amounts(lines, F64(factor)) fails Mistake { line: some(3), .. }
    return
  }

  (value_text, expanded_text) = amounts(lines, F64(factor))
  expect (in_trillionths(value_text), in_trillionths(expanded_text)) == (nearest, steps * step)
  decimals = max(13 - "{step}".size, 0)
  expect (decimals_in(value_text), decimals_in(expanded_text)) == (decimals, decimals)
}

type Hundredths = Int where 100 <= it <= 4999

test "an amount that's restated at the k that it was given with stays as it is" (
  hundredths: Hundredths,
  power: Power,
) {
  (digits, factor) = (each(1..=99), F64(hundredths) / 100.0)
  given = digits * 10.pow(power)
  lines = "input x = 0 ± {given}e-12, k = {factor}\ndigits {"{digits}".size}"
  expect in_trillionths(amounts(lines, factor).1) == given
}
