import ./helpers { cells, figure_in, number_in, report_on }

test "a precise value keeps the digits that its uncertainty is about" {
  report = report_on(["model f [Hz] = x", "input x = 429.2280042298731 THz ± 2 Hz"])
  expect cells(report, "Value")[1] == "429228004229873.1 Hz"
}

test "10 MHz that's known to a part in 10^13 has a budget" {
  sheet_text = """
    model f [MHz] = f0 * (1 + y)
    constant f0 = 10 MHz
    input y = 1.2e-12 ± 1e-13
    """
  expect report_on([sheet_text]) == """
    Model: f = f0 * (1 + y)
    Constant: f0 = 10 MHz = 10000000 1/s

    Input  Reading  Value    Std uncertainty  Sensitivity  Contribution    Share
    y      1.2e-12  1.2e-12  1e-13            1e+07 1/s    1e-12 MHz     100.0 %

    Value of f                     10.000000000012 MHz
    Combined standard uncertainty  1e-12 MHz
    Expanded uncertainty (k = 2)   2e-12 MHz
    Dominant input                 y

    """
}

test "an instrument with no error has a value of 0" {
  report = report_on([
    "model e [mV] = {each("a - b - c", "b + c - a")}",
    "input a = 10.3 V ± 1 mV",
    "input b = 10.1 V ± 1 mV",
    "input c = 0.2 V ± 1 mV",
  ])
  expect cells(report, "Value")[1] == "0 mV"
  expect cells(report, "Combined")[1] == "1.73205 mV"
}

test "a value below its uncertainty stops at the uncertainty's last place" {
  report =
    report_on(["model e [mV] = a - b", "input a = 1 V ± 1 mV", "input b = 1.0000123456 V ± 1 mV"])
  expect cells(report, "Value")[1] == "-0.01235 mV"
  expect cells(report, "Combined")[1] == "1.41421 mV"
}

test "a rounded value is written like any other number" {
  (measurement, expected) = each(
    ("123.4 ± 1e6", "120"),
    ("0.0000123 ± 1", "1e-05"),
    ("0.999996 ± 1", "1"),
    ("-0.000006 ± 1", "-1e-05"),
    ("-0.000004 ± 1", "0"),
    ("0.000005 ± 1", "1e-05"),
    ("0.00000499999 ± 1", "0"),
    ("1.2345678901234567 ± 0", "1.23456789012346"),
    ("1e-300 ± 1e300", "0"),
    ("999999999999998 ± 1e6", "1e+15"),
    ("1.23456789e-12 ± 0", "1.23456789e-12"),
  )
  expect cells(report_on(["model y [1] = x", "input x = {measurement}"]), "Value")[1] == expected
}

type Place = Int where -250 <= it <= 250
type SixDigits = Int where 100_000 <= it <= 999_999
type Length = Int where 0 <= it <= 14
type Excess = Int where 0 <= it <= 18

// The reading is a whole number of steps that are `excess` places past the uncertainty's last. It's
// often just beside a power of ten, where digits are easily miscounted.
test "a value of any size is the nearest that has no digit past its uncertainty's sixth" (
  uncertainty: SixDigits,
  place: Place,
  length: Length,
  offset: i32,
  excess: Excess,
) {
  steps = each(1, -1) * (10.pow(length) + offset)
  report =
    report_on(["model y [1] = x", "input x = {steps}e{place - excess} ± {uncertainty}e{place}"])

  per_place = 10.pow(excess)
  below = steps.floor_div(per_place)
  nearest = [below, below + 1].filter(whole => 2 * (whole * per_place - steps).abs() <= per_place)
  printed = cells(report, "Value")[1]
  expect nearest.any(whole => number_in(printed) == F64.from_decimal(whole, place))
  expect printed != "-0"
}

type Hundredths = Int where 100 <= it <= 4999

test "the expanded uncertainty is exactly k times the printed combined one, and a half goes up" (
  combined: SixDigits,
  hundredths: Hundredths,
  place: Place,
) {
  factor = each(250, 300, hundredths)
  report =
    report_on(["model y [1] = x", "input x = 0 ± {combined}e{place}", "coverage {factor}e-2"])
  exact = combined * factor
  step = 10.pow("{exact}".size - 6)
  expect figure_in(cells(report, "Expanded")[1])
    == figure_in("{(exact + step / 2) / step * step}e{place - 2}")
}
