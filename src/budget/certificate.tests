import ./report

// Returns the amounts under the table for the value and the expanded uncertainty.
fn amounts(lines: Str, factor: F64 = 2.0) -> (Text, Text) {
  parsed = sheet.parse("model y [1] = x\n{lines}")
  page = report.render(parsed, Budget(parsed, factor))
  (amount_after("Value of", page), amount_after("Expanded", page))
}

fn amount_after(label: Str, page: Str) -> Text {
  line = page.lines().first_where(line => line.starts_with(label)) else panic("no line has {label}")
  line.cut_last(' ').1 else panic("{line} has an amount")
}

fn stated(measurement: Str, count: Int, factor: F64 = 1.0) -> Text {
  (value, expanded) = amounts("input x = {measurement}\ndigits {count}", factor)
  "{value} ± {expanded}"
}

test "the expanded uncertainty is rounded up, and keeps its trailing zeros" {
  (uncertainty, to_one, to_two) = each(
    ("0.00238407", "0.000 ± 0.003", "0.0000 ± 0.0024"),
    ("0.0996", "0.0 ± 0.1", "0.00 ± 0.10"),
    ("0.099", "0.0 ± 0.1", "0.000 ± 0.099"),
    ("0.07", "0.00 ± 0.07", "0.000 ± 0.070"),
    ("1", "0 ± 1", "0.0 ± 1.0"),
    ("1.00001", "0 ± 2", "0.0 ± 1.1"),
    ("1.000001", "0 ± 1", "0.0 ± 1.0"),  // This is printed as 1 without the line.
    ("9.99999", "0 ± 10", "0 ± 10"),
    ("120", "0 ± 200", "0 ± 120"),
  )
  expect stated("0 ± {uncertainty}", 1) == to_one
  expect stated("0 ± {uncertainty}", 2) == to_two
}

test "the value goes to the nearest, and a half goes away from zero" {
  (measurement, expected) = each(
    ("100.02099559 ± 0.0024", "100.0210 ± 0.0024"),
    ("101325 ± 120", "101330 ± 120"),
    ("1.005 ± 0.25", "1.01 ± 0.25"),  // Its float is below the half.
    ("1.004999 ± 0.25", "1.00 ± 0.25"),
    ("1.0049999 ± 0.25", "1.01 ± 0.25"),  // This is printed as 1.005 without the line.
    ("0.005 ± 0.25", "0.01 ± 0.25"),
    ("9.996 ± 0.25", "10.00 ± 0.25"),
    ("5 ± 120", "10 ± 120"),
  )
  expect stated(measurement, 2) == expected
  expect stated("-{measurement}", 2) == "-{expected}"
}

test "a value that rounds to zero has no minus sign" {
  expect stated(each("-0.004 ± 0.25", "-1e-300 ± 0.25", "-0 ± 0.25"), 2) == "0.00 ± 0.25"
  expect stated("-4 ± 120", 2) == "0 ± 120"
}

test "neither amount has an exponent, even at the ends of a float's range" {
  expect stated("1.5e-7 ± 2e-9", 2) == "0.0000001500 ± 0.0000000020"
  expect stated("6.02214076e23 ± 1.2e16", 2) == "602214076000000000000000 ± 12000000000000000"
  expect stated("1e15 ± 10", 2, 0.0001) == "1000000000000000.0000 ± 0.0010"

  (large, small) = ("18" + "0".repeat(307), "0." + "0".repeat(306))
  expect stated("1.79e308 ± 1.79e308", 2) == "{large} ± {large}"
  expect stated("1.234e-307 ± 1e-307", 2) == "{small}12 ± {small}10"
}

test "beside an expanded uncertainty of 0, the line changes nothing" {
  input = "input x = {each("10.00025", "-1.5e-20", "0")} ± 0"
  expect amounts("{input}\ndigits {each(1, 2)}") == amounts(input)
}
