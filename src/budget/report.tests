import printf
import scan
import units/notation
import ./helpers { cells, number_in, places_in, report_on }

// The table.

test "a row has the reading, its base units, and a contribution in the output's unit" {
  report = report_on(["model R [kΩ] = V / I", "input V = 500 mV ± 3 mV", "input I = 250 µA ± 2 µA"])
  expect cells(report, "V ")
    == ["V", "500 mV", "0.5 V", "0.003 V", "4000 Ω/V", "0.012 kΩ", "36.0 %"]
  expect cells(report, "I ")
    == ["I", "250 µA", "0.00025 A", "2e-06 A", "-8e+06 Ω/A", "0.016 kΩ", "64.0 %"]
  expect cells(report, "Value")[1] == "2 kΩ"
  expect cells(report, "Combined")[1] == "0.02 kΩ"
  expect cells(report, "Expanded") == ["Expanded uncertainty (k = 2)", "0.04 kΩ"]
  expect cells(report, "Dominant")[1] == "I"
  expect not report.contains("Note")
}

test "a load cell has a relative uncertainty, and amounts in mV/V and in %" {
  sheet_text = """
    model F [N] = F0 * (S + z) / S0 * (1 + d)
    constant F0 = 1 kN
    constant S0 = 2 mV/V
    input S = 2 mV/V ± 0.03 % of reading
    input z = 0 mV/V ± 1.2 µV/V
    input d = 0 % ± 0.02 %
    """
  expect report_on([sheet_text]) == """
    Model: F = F0 * (S + z) / S0 * (1 + d)
    Constant: F0 = 1 kN = 1000 N
    Constant: S0 = 2 mV/V = 0.002

    Input  Reading  Value  Std uncertainty  Sensitivity  Contribution   Share
    S      2 mV/V   0.002  6e-07            500000 N     0.3 N         18.4 %
    z      0 mV/V   0      1.2e-06          500000 N     0.6 N         73.5 %
    d      0 %      0      0.0002           1000 N       0.2 N          8.2 %

    Value of F                     1000 N
    Combined standard uncertainty  0.7 N
    Expanded uncertainty (k = 2)   1.4 N
    Dominant input                 z

    """
}

test "a sheet with nothing uncertain has no shares" {
  report = report_on(["model y [1] = -x", "input x = 0 ± 0"])
  expect cells(report, "x ") == ["x", "0", "0", "0", "-1", "0", "-"]
  expect cells(report, "Value")[1] == "0"
  expect cells(report, "Dominant")[1] == "none"
}

test "a coefficient's printed unit is the output's minus the input's" {
  above = Dimension(m: each(-1, 0, 2), s: each(-2, 0, 1))
  below = Dimension(m: each(-1, 0, 2), kelvin: each(-1, 0, 1))
  var printed = scan.new(sensitivity_unit(above, below))
  found = notation.read_unit(edit printed).dimension
  printed.expect_end()
  for base in 0..7 {
    expect found.exponents[base] == above.exponents[base] - below.exponents[base]
  }
}

test "a reading that's pasted from a spreadsheet, with tabs, is listed cleanly" {
  report = report_on(["model y [V] = x", "input\tx\t=\t1.5\tmV\t±\t2\tµV"])
  expect cells(report, "x ")[1] == "1.5 mV"
}

test "a tab in place of any space changes nothing on the page" (is_tab: [Bool; 40]) {
  spaced = """
    model v [km / h] = d / t
    input d = 1.5 km ± 2 % of reading
    input t = 3 N * s / N ± 1 s
    constant g = 9.8 m / s^2
    """
  var tabbed = ""
  for index, word in spaced.split(' ').list() {
    tabbed.add("{word}{if is_tab[index] { "\t" } else { " " }}")
  }

  expect report_on([tabbed]) == report_on([spaced])
}

type Role = input | exact_input | unused_input | constant
data Entry { role: Role, reading: i32, uncertainty: u16 }
type Entries = List<Entry> where it.size <= 12

// The names run backward, so that the sheet's order isn't the alphabet's or the formula's.
fn report_on_sum(entries: Entries, output_unit: Str) -> Text {
  var lines: List<Text> = ["input z = 1 mK ± 7 µK", "celsius absolute"], terms: List<Text> = ["z"]
  for index, entry in entries {
    name = "x{99 - index}"
    if entry.role is not :unused_input { terms.insert(0, "{name} / 3") }
    lines.push(match entry.role {
      :input | :unused_input =>
        "input {name} = {entry.reading} nK ± {Int(entry.uncertainty) + 1} mK"
      :exact_input => "input {name} = {entry.reading} nK ± 0 K"
      :constant => "constant {name} = {entry.reading} nK"
    })
  }

  report_on(lines + ["model y [{output_unit}] = {terms.join(" + ")}"])
}

test "the table has one line for each input, in the sheet's order, and no other" (
  entries: Entries,
) {
  var expected: List<Text> = ["Input", "z"]
  for index, entry in entries {
    if entry.role is not :constant { expected.push("x{99 - index}") }
  }

  table_text = report_on_sum(entries, "K").split_text("\n\n")[1]
  expect table_text.lines().map(line => "{line.cut(' ').0}") == expected
}

// Rin's coefficient is -1e-24 V/Ω on paper.
test "a coefficient may have wrong digits if they can't move the uncertainty" {
  report = report_on([
    "model V [V] = Vm * (Rin + Rs) / Rin",
    "input Vm = 10 V ± 1 µV",
    "input Rin = 100 GΩ ± 10 GΩ",
    "input Rs = 1 mΩ ± 0.1 mΩ",
  ])
  expect cells(report, "Rin")[4] == "-9.9476e-25 V/Ω"
  expect cells(report, "Combined")[1] == "1e-06 V"
  expect not report.contains("Note")
}

// The totals, as an auditor checks them.

fn to_six_digits(number: F64) -> F64 { number_in(printf.format_double(number, 'e', 5)) }

test "an auditor gets the printed totals from the printed contributions" (
  first: (i8, u32),
  rest: List<(i8, u32)>,
) {
  inputs = [first] + rest
  var terms = List<Text>(), lines = List<Text>()
  for index, (weight, nanovolts) in inputs {
    terms.push("{weight} * x{index} / 7")
    lines.push("input x{index} = 1 V ± {nanovolts} nV")
  }

  report = report_on(lines + ["model y [µV] = {terms.join(" + ")}", "coverage 2.5"])
  var squares = 0.0
  for index, (weight, nanovolts) in inputs {
    listed = number_in(cells(report, "x{index} ")[5])
    exact = F64(weight).abs() * F64(nanovolts) / 7000.0
    expect listed.is_near(exact, 5.01e-6 * exact)
    squares += listed * listed
  }

  combined = number_in(cells(report, "Combined")[1])
  expect combined == to_six_digits(squares.sqrt())

  // The product has eight digits at most, so this nudge only settles a half.
  expect number_in(cells(report, "Expanded")[1]) == to_six_digits(2.5 * combined * (1.0 + 1e-12))
}

type Owner = Int where 0 <= it <= 2

// Each drawn source belongs to one of three inputs, and its line is before or after theirs.
test "each source has one row, and an auditor gets the combined uncertainty from them" (
  sources: List<(Owner, Bool, u16)>,
) {
  var before = List<Text>(), after = List<Text>()
  for index, (owner, is_before, millivolts) in sources {
    line = "source {["c", "b", "a"][owner]} s{index} ± {millivolts} mV"
    if is_before { before.push(line) } else { after.push(line) }
  }

  var expected = List<Text>()
  for name in ["c", "b", "a"] {
    if name != "b" { expected.push("{name} - 1 mV") }
    if name == "b" { expected.push("b first 1 mV") }
    for line in before + after {
      words = line.words().list()
      if words[1] == name { expected.push("{name} {words[2]} {words[4]} mV") }
    }
  }

  inputs: List<Text> = ["input c = 1 V ± 1 mV", "input b = 2 V", "input a = 3 V ± 1 mV"]
  report =
    report_on(["model y [mV] = a - b + c", "source b first ± 1 mV"] + before + inputs + after)
  rows = report.split_text("\n\n")[1].lines()[1..].map(line => cells(line, ""))
  expect rows.map(row => "{row[0]} {row[1]} {row[row.size - 2]}") == expected

  squares = rows.sum(row => number_in(row[row.size - 2]).powi(2))
  expect number_in(cells(report, "Combined")[1]) == to_six_digits(squares.sqrt())
}

test "the printed value stops at the printed uncertainty's sixth digit, in any unit" (
  entries: Entries,
) {
  report = report_on_sum(entries, each("K", "pK", "MK", "°C", "K*s/min"))
  value = cells(report, "Value")[1]
  if number_in(value) != 0.0 {
    expect places_in(value).1 >= places_in(cells(report, "Combined")[1]).0 - 5
  }
}

// The longer page.

test "a mean alone gives the longer page" {
  report = report_on(["model y [V] = x", "input x = mean(1.1 1.3) V"])
  expect cells(report, "x ")
    == ["x", "-", "mean of 2", "1.2 V", "0.1 V", "mean", "1", "1 V/V", "0.1 V", "100.0 %"]
}

test "a source line, a sum of terms, a kind, a probability or a dof gives the longer page" {
  (rest, label, kind, freedom) = each(
    ("\nsource x meter ± 3 mV", "meter", "standard", "inf"),
    ("± 1 mV + 2 mV", "-", "standard", "inf"),
    ("± 3 mV, k = 1", "-", "k = 1", "inf"),
    ("± 3 mV\ncoverage 95 %", "-", "standard", "inf"),
    ("± 3 mV, dof = 7", "-", "standard", "7"),
  )
  report = report_on(["model y [V] = x", "input x = 1 V {rest}"])
  expect cells(report, "x ")
    == ["x", label, "1 V", "1 V", "0.003 V", kind, freedom, "1 V/V", "0.003 V", "100.0 %"]
  expect cells(report, "Effective") == ["Effective degrees of freedom", freedom]
}

test "the GUM's end gauge has 16 degrees of freedom, and k = 2.92" {
  sheet_text = """
    model l [nm] = ls + d - ls * (dalpha * theta + alpha * dtheta)
    input ls = 50.000623 mm ± 75 nm, k = 3, dof = 18
    input d = 215 nm
    source d repeats ± 5.8 nm, dof = 24
    source d random ± 10 nm, k = 2.57, dof = 5
    source d systematic ± 20 nm, k = 3, dof = 8
    input alpha = 11.5 ppm/K ± 2 ppm/K, rectangular
    input theta = -0.1 K
    source theta bed ± 0.2 K
    source theta cycle ± 0.5 K, u-shaped
    input dalpha = 0 ppm/K ± 1 ppm/K, rectangular, dof = 50
    input dtheta = 0 K ± 0.05 K, rectangular, dof = 2
    coverage 99 %
    """
  expect report_on([sheet_text]) == """
    Model: l = ls + d - ls * (dalpha * theta + alpha * dtheta)

    Input   Source      Reading       Value          Std uncertainty  Kind         Dof  Sensitivity       Contribution   Share
    ls      -           50.000623 mm  0.050000623 m  2.5e-08 m        k = 3        18   1 m/m             25 nm         62.4 %
    d       repeats     215 nm        2.15e-07 m     5.8e-09 m        standard     24   1 m/m             5.8 nm         3.4 %
    d       random      215 nm        2.15e-07 m     3.89105e-09 m    k = 2.57     5    1 m/m             3.89105 nm     1.5 %
    d       systematic  215 nm        2.15e-07 m     6.66667e-09 m    k = 3        8    1 m/m             6.66667 nm     4.4 %
    alpha   -           11.5 ppm/K    1.15e-05 1/K   1.1547e-06 1/K   rectangular  inf  0 m·K             0 nm           0.0 %
    theta   bed         -0.1 K        -0.1 K         0.2 K            standard     inf  0 m/K             0 nm           0.0 %
    theta   cycle       -0.1 K        -0.1 K         0.353553 K       u-shaped     inf  0 m/K             0 nm           0.0 %
    dalpha  -           0 ppm/K       0 1/K          5.7735e-07 1/K   rectangular  50   0.00500006 m·K    2.88679 nm     0.8 %
    dtheta  -           0 K           0 K            0.0288675 K      rectangular  2    -5.75007e-07 m/K  16.599 nm     27.5 %

    Value of l                       50000838 nm
    Combined standard uncertainty    31.6557 nm
    Effective degrees of freedom     16
    Coverage probability             99 %
    Expanded uncertainty (k = 2.92)  92.4346 nm
    Dominant input                   ls

    Note: the sensitivity is 0 for alpha, theta. Any higher-order effect is left out.

    """
}

test "a thermometer has a mean in °C, and sources above and below it" {
  sheet_text = """
    celsius absolute
    source ti bath ± 0.03 K, triangular
    model E [K] = ti - tr
    input ti = mean(20.11 20.13 20.12 20.15 20.14) °C
    input tr = 20.00 °C ± 0.036 °C, k = 2
    coverage 95.45 %
    source ti drift ± 0.1 % of reading, u-shaped
    """
  expect report_on([sheet_text]) == """
    Model: E = ti - tr

    Input  Source  Reading    Value     Std uncertainty  Kind        Dof  Sensitivity  Contribution   Share
    ti     -       mean of 5  293.28 K  0.00707107 K     mean        4    1 K/K        0.00707107 K   6.9 %
    ti     bath    mean of 5  293.28 K  0.0122474 K      triangular  inf  1 K/K        0.0122474 K   20.6 %
    ti     drift   mean of 5  293.28 K  0.0142341 K      u-shaped    inf  1 K/K        0.0142341 K   27.9 %
    tr     -       20.00 °C   293.15 K  0.018 K          k = 2       inf  -1 K/K       0.018 K       44.6 %

    Value of E                     0.13 K
    Combined standard uncertainty  0.0269557 K
    Effective degrees of freedom   844
    Coverage probability           95.45 %
    Expanded uncertainty (k = 2)   0.0539114 K
    Dominant input                 ti

    Note: 0 °C is 273.15 K for ti, tr. Write a temperature difference in K.

    """
}

test "a counter's readings agree to twelve digits" {
  sheet_text = """
    model f [Hz] = r
    input r = mean(10000000.00001 10000000.00004 10000000.00002 10000000.00005 10000000.00003) Hz
    coverage 95 %
    """
  expect report_on([sheet_text]) == """
    Model: f = r

    Input  Source  Reading    Value               Std uncertainty  Kind  Dof  Sensitivity  Contribution      Share
    r      -       mean of 5  10000000.00003 1/s  7.07107e-06 1/s  mean  4    1 (1/s)·s    7.07107e-06 Hz  100.0 %

    Value of f                       10000000.00003 Hz
    Combined standard uncertainty    7.07107e-06 Hz
    Effective degrees of freedom     4
    Coverage probability             95 %
    Expanded uncertainty (k = 2.78)  1.96576e-05 Hz
    Dominant input                   r

    """
}

// Pages with °C.

test "a thermometer's error in plain °C has no 273.15 K in it" {
  sheet_text = """
    model E [°C] = ti - tr + d1 + d2
    input ti = 20.12 °C ± 0.01 °C
    input tr = 20.00 °C ± 0.02 °C
    input d1 = 0 °C ± 0.01 °C
    input d2 = 0 °C ± 0.01 °C
    celsius plain
    """
  expect report_on([sheet_text]) == """
    Model: E = ti - tr + d1 + d2

    Input  Reading   Value    Std uncertainty  Sensitivity  Contribution   Share
    ti     20.12 °C  20.12 K  0.01 K           1 K/K        0.01 °C       14.3 %
    tr     20.00 °C  20 K     0.02 K           -1 K/K       0.02 °C       57.1 %
    d1     0 °C      0 K      0.01 K           1 K/K        0.01 °C       14.3 %
    d2     0 °C      0 K      0.01 K           1 K/K        0.01 °C       14.3 %

    Value of E                     0.12 °C
    Combined standard uncertainty  0.0264575 °C
    Expanded uncertainty (k = 2)   0.052915 °C
    Dominant input                 tr

    Note: 0 °C is taken as 0 K for E, ti, tr, d1, d2.

    """
}

test "a Pt100's polynomial takes plain °C" {
  sheet_text = """
    celsius plain
    model R [Ω] = R0 * (1 + A * t + B * t^2)
    constant R0 = 100 Ω
    constant A = 3.9083e-3 /°C
    constant B = -5.775e-7 /°C^2
    input t = 50 °C ± 0.01 °C
    """
  expect report_on([sheet_text]) == """
    Model: R = R0 * (1 + A * t + B * t^2)
    Constant: R0 = 100 Ω
    Constant: A = 3.9083e-3 /°C = 0.0039083 1/K
    Constant: B = -5.775e-7 /°C^2 = -5.775e-07 1/K^2

    Input  Reading  Value  Std uncertainty  Sensitivity   Contribution    Share
    t      50 °C    50 K   0.01 K           0.385055 Ω/K  0.00385055 Ω  100.0 %

    Value of R                     119.397125 Ω
    Combined standard uncertainty  0.00385055 Ω
    Expanded uncertainty (k = 2)   0.0077011 Ω
    Dominant input                 t

    Note: 0 °C is taken as 0 K for t.

    """
}

test "a gas law takes absolute °C" {
  sheet_text = """
    model rho [kg/m^3] = p / (R * T)
    celsius absolute
    constant R = 287.05 J/(kg*K)
    input p = 1013.25 hPa ± 0.1 hPa
    input T = 20 °C ± 0.1 °C
    """
  expect report_on([sheet_text]) == """
    Model: rho = p / (R * T)
    Constant: R = 287.05 J/(kg*K) = 287.05 m^2/(s^2·K)

    Input  Reading      Value      Std uncertainty  Sensitivity              Contribution         Share
    p      1013.25 hPa  101325 Pa  10 Pa            1.18837e-05 (kg/m^3)/Pa  0.000118837 kg/m^3   7.7 %
    T      20 °C        293.15 K   0.1 K            -0.00410752 (kg/m^3)/K   0.000410752 kg/m^3  92.3 %

    Value of rho                   1.204118316 kg/m^3
    Combined standard uncertainty  0.000427597 kg/m^3
    Expanded uncertainty (k = 2)   0.000855194 kg/m^3
    Dominant input                 T

    Note: 0 °C is 273.15 K for T. Write a temperature difference in K.

    """
}

test "absolute zero itself is a temperature" {
  sheet_text = """
    celsius absolute
    model T [K] = a + d
    input a = -273.15 °C ± 0.3 K
    input d = 4.2 K ± 0.4 K
    """
  expect report_on([sheet_text]) == """
    Model: T = a + d

    Input  Reading     Value  Std uncertainty  Sensitivity  Contribution   Share
    a      -273.15 °C  0 K    0.3 K            1 K/K        0.3 K         36.0 %
    d      4.2 K       4.2 K  0.4 K            1 K/K        0.4 K         64.0 %

    Value of T                     4.2 K
    Combined standard uncertainty  0.5 K
    Expanded uncertainty (k = 2)   1 K
    Dominant input                 d

    Note: 0 °C is 273.15 K for a. Write a temperature difference in K.

    """
}

test "a sheet needn't choose if the two ways differ only by rounding" {
  sheet_text = """
    model E [K] = (t1 + t2) / 2 - tr
    input t1 = 20.1 °C ± 0.02 °C
    input t2 = 20.3 °C ± 0.02 °C
    input tr = 20.2 °C ± 0.02 °C
    """
  expect report_on([sheet_text]) == """
    Model: E = (t1 + t2) / 2 - tr

    Input  Reading  Value     Std uncertainty  Sensitivity  Contribution   Share
    t1     20.1 °C  293.25 K  0.02 K           0.5 K/K      0.01 K        16.7 %
    t2     20.3 °C  293.45 K  0.02 K           0.5 K/K      0.01 K        16.7 %
    tr     20.2 °C  293.35 K  0.02 K           -1 K/K       0.02 K        66.7 %

    Value of E                     0 K
    Combined standard uncertainty  0.0244949 K
    Expanded uncertainty (k = 2)   0.0489898 K
    Dominant input                 tr

    Note: 0 °C is 273.15 K for t1, t2, tr. Write a temperature difference in K.

    """
}

test "a constant in plain °C is listed as that many kelvins" {
  report = report_on([
    "model y [K] = t - t0",
    "input t = 23 °C ± 1 K",
    "constant t0 = 20 °C",
    "celsius plain",
  ])
  expect report.contains("Constant: t0 = 20 °C = 20 K\n")
  expect cells(report, "Value")[1] == "3 K"
}

test "a `celsius` line changes nothing in a sheet with no °C" {
  lines: List<Text> = [
    "model y [1] = a * T",
    "input T = 293 K ± 1 °C",
    "input a = 2 ppm/°C ± 1 ppm/°C",
  ]
  expect report_on(lines + ["celsius {each(Celsius.all).name}"]) == report_on(lines)
}

// The notes.

test "an unused input is listed, and it and each Celsius temperature are pointed out" {
  report = report_on(["model t [°C] = a", "input a = 3 °C ± 1 K", "input b = 1 m/s ± 1 m/s"])
  expect cells(report, "b ") == ["b", "1 m/s", "1 m/s", "1 m/s", "0 K/(m/s)", "0 °C", "0.0 %"]
  expect report.contains("Note: the model doesn't use b.\n")
  expect report.contains("Note: 0 °C is 273.15 K for t, a.")
}

// A term in the input `_`, at a reading. An unused input has no term.
table Effect | term: Str               | reading: Str | is_flat: Bool {
  linear     | "_"                     | "0"          | false
  faint      | "1e-200 * _"            | "1"          | false
  tilted     | "cos(_)"                | "1e-9"       | false
  upright    | "cos(_)"                | "0 °"        | true
  crest      | "sin(_)"                | "90 °"       | true
  squared    | "_^2"                   | "0"          | true
  canceled   | "_ - _"                 | "1.5"        | true
  balanced   | "_ * (0.1 + 0.2 - 0.3)" | "1.5"        | true
  lost       | "_ * 1e-200 * 1e-200"   | "0"          | true
  unused     | "0"                     | "1"          | false
}

type Effects = List<(Effect, [Bool; 2])> where it.size <= 8

// Each input has two sources, which may be 0. The table's order isn't the alphabet's or the
// formula's.
test "the last note names just the uncertain inputs that drop out, once each and in order" (
  effects: Effects,
) {
  var lines: List<Text> = ["input z = 1 ± 1", "constant c = 1"], formula = "z + 0 * c"
  var expected = List<Text>()
  for index, (effect, are_uncertain) in effects {
    name = "x{9 - index}"
    formula = "{effect.term.replace("_", name)} + {formula}"
    lines.push("input {name} = {effect.reading}")
    for at, is_uncertain in are_uncertain {
      amount =
        "{if is_uncertain { 1 } else { 0 }}{if effect.reading.ends_with("°") { " °" } else { "" }}"
      lines.push("source {name} s{at} ± {amount}")
    }

    if effect.is_flat and are_uncertain.has(true) { expected.push(name) }
  }

  report = report_on(lines + ["model y [1] = {formula}"])
  names = expected.join(", ")
  note = "Note: the sensitivity is 0 for {names}. Any higher-order effect is left out.\n"
  expect if expected.is_empty() {
    not report.contains("sensitivity is")
  } else {
    report.ends_with(note)
  }
}
