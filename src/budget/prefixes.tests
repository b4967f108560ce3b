// Checks that the output's prefix moves the decimal point on the page, and does nothing else.
import units/symbols { Prefix }
import ./helpers { cells, figure_in, report_on }

test "a value in mV is exact, even where a multiplication would get it wrong" {
  expect cells(report_on(["model y [mV] = x", "input x = 0.0041 V ± 0 V"]), "Value")[1] == "4.1 mV"
}

test "a half in the expanded uncertainty goes up, whatever the output's prefix" {
  (unit, expected) = each(("V", "0.120001 V"), ("mV", "120.001 mV"))
  report = report_on(["model y [{unit}] = x", "input x = 10 V ± 48.0002 mV", "coverage 2.5"])
  expect cells(report, "Expanded")[1] == expected
}

test "a half in the value goes the same way in V and in mV" {
  inputs: List<Text> = ["input a = 4.860425 V ± 0.00043 V", "input g = 3.891 ± 0.0009"]
  expect cells(report_on(inputs + ["model y [V] = a * g"]), "Value")[1] == "18.91191368 V"
  expect cells(report_on(inputs + ["model y [mV] = a * g"]), "Value")[1] == "18911.91368 mV"
}

// Returns each number on the page that's in the output's unit or comes from one that is, with its
// point moved, and the dominant input. If the sheet is refused, there are none.
fn figures_on(lines: [Text], shift: Int) -> List<(Text, Int)> {
  report = report_on(lines) catch _ { return [] }
  var figures =
    ["Value", "Combined", "Expanded"].map(label => { figure_in(cells(report, label)[1], shift) })

  for row in report.split_text("\n\n")[1].lines()[1..].map(line => cells(line, "")) {
    figures.append([figure_in(row[row.size - 2], shift), (row[row.size - 1], 0)])
  }

  figures + [(cells(report, "Dominant")[1], 0)]
}

type Fineness = Int where 0 <= it <= 14
type SixDigits = Int where 100_000 <= it <= 999_999

// The numbers are short and end in 5, so that the results are often on a half.
test "the output's prefix only moves the decimal point" (
  readings: [i32; 2],
  amounts: [SixDigits; 2],
  fineness: Fineness,
  prefix: Prefix,
) {
  power = Int(prefix.power_of_ten)
  (plain, prefixed, shift, unit) = each(
    ("V", "{prefix.symbol}V", power, "V"),
    ("%", "ppm", -4, "V/V"),
    ("m/h", "{prefix.symbol}m/h", power, "m/s"),
  )
  formula = each("a", "a * g", "a / g")
  lines: List<Text> = [
    "input a = {readings[0]}5e-4 {unit} ± {amounts[0]}5e-{fineness + 4} {unit}",
    "input g = {readings[1]}5e-3 ± {amounts[1]}5e-{fineness + 8}",
    each("coverage 2.5", "digits 2"),
  ]
  expect figures_on(lines + ["model y [{prefixed}] = {formula}"], shift)
    == figures_on(lines + ["model y [{plain}] = {formula}"], 0)
}

// The first sheet's shares are 12.25 % and so on, and the second one's root is 1000005.
test "the output's prefix moves no share or root that's on a half" (
  prefix: Prefix,
  place: Fineness,
) {
  amounts = each("35 35 85 15 5 5 5 5", "293400 955995").words().list()
  var lines: List<Text> = ["input x = 0 V"]
  for at, amount in amounts { lines.push("source x s{at} ± {amount}e-{place} V") }
  expect figures_on(lines + ["model y [{prefix.symbol}V] = x"], prefix.power_of_ten)
    == figures_on(lines + ["model y [V] = x"], 0)
}
