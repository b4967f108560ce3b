// These tests run the real main on a simulated machine.
import tasks
import server/scenarios { CommandResult, run_command, start_command }

const resistance: [u8] = embed "../examples/resistance.txt"
const certificates: [u8] = embed "../examples/certificates.txt"
const readme: [u8] = embed "../README.md"

// The numbers were checked against the model's derivatives, worked out by hand.
const resistance_budget = """
  Model: R = V / I / (1 + alpha * (T - T0))
  Constant: T0 = 20 °C = 293.15 K

  Input  Reading     Value        Std uncertainty  Sensitivity     Contribution   Share
  V      1000.42 mV  1.00042 V    1.2e-05 V        99.9705 Ω/V     0.00119965 Ω  21.4 %
  I      10.0021 mA  0.0100021 A  2.00042e-07 A    -9999.15 Ω/A    0.00200025 Ω  59.4 %
  T      23.4 °C     296.55 K     0.2 K            -0.0025001 Ω/K  0.00050002 Ω   3.7 %
  alpha  25 ppm/K    2.5e-05 1/K  3e-06 1/K        -340.014 Ω·K    0.00102004 Ω  15.5 %

  Value of R                     100.01249453 Ω
  Combined standard uncertainty  0.00259435 Ω
  Expanded uncertainty (k = 2)   0.0051887 Ω
  Dominant input                 I

  Note: 0 °C is 273.15 K for T, T0. Write a temperature difference in K.

  """

const certificates_budget = """
  Model: R = V / I

  Input  Source   Reading     Value        Std uncertainty  Kind         Dof  Sensitivity  Contribution    Share
  V      -        mean of 4   1.00042 V    7.07107e-06 V    mean         3    99.979 Ω/V   0.000706958 Ω  39.1 %
  V      meter    mean of 4   1.00042 V    5.77544e-06 V    rectangular  inf  99.979 Ω/V   0.000577423 Ω  26.1 %
  V      display  mean of 4   1.00042 V    2.88675e-06 V    resolution   inf  99.979 Ω/V   0.000288615 Ω   6.5 %
  I      -        10.0021 mA  0.0100021 A  6.00126e-08 A    k = 2        12   -10000 Ω/A   0.000600126 Ω  28.2 %

  Value of R                       100.02099559 Ω
  Combined standard uncertainty    0.00112989 Ω
  Effective degrees of freedom     17
  Coverage probability             95 %
  Expanded uncertainty (k = 2.11)  0.00238407 Ω
  Dominant input                   V

  """

with scenarios

// Runs the tool on a new machine, which has the first example in the file "sheet". Call this once
// in a test, or in each of its cases, since `stet test` only damages the first machine's input.
fn run(input: [u8], arguments: Str = "") -> CommandResult {
  var outcome = CommandResult {}
  with_tool(() => { outcome = run_command(arguments, input) })
  outcome
}

fn with_tool(scene: fn()) {
  scenarios.run(main, autostart: false, () => {
    scenarios.write_file("sheet", resistance)
    scene()
  })
}

fn page(text: Str) -> CommandResult { CommandResult { stdout: text } }

fn refusal(exit_code: u8, message: Str) -> CommandResult {
  CommandResult { exit_code, stderr: "budget: {message}\n" }
}

// Input and output.

test "a sheet comes from a file" { expect run("", "sheet") == page(resistance_budget) }

test "a sheet comes from standard input if no file is named" {
  expect run(resistance, each("", "-")) == page(resistance_budget)
}

test "README.md shows each example and its page as they are" {
  (name, sheet_text, budget) = each(
    ("resistance", resistance, resistance_budget),
    ("certificates", certificates, certificates_budget),
  )
  path = "examples/{name}.txt"
  expect readme.contains(concat(["$ cat {path}\n", sheet_text, "$ out/budget {path}\n{budget}```"]))
}

test "a sheet that can't be read says why" {
  (input, message): (List<u8>, Text) = each(
    (concat(["\ninput V = 1 mv ± 1 V"]), "line 2, column 13: `mv` isn't a known unit"),
    ([], "the sheet has no model"),
    ([0xb5], "the sheet isn't UTF-8 text"),
  )
  expect run(input) == refusal(1, message)
}

test "a file that's missing is named" {
  expect run("", "x") == refusal(2, "\"x\": no such file or folder")
}

test "a reader that goes away ends the tool with 141" {
  with_tool(() => {
    process = start_command("sheet")
    process.close_output()
    expect process.wait_for_exit(1m) == 141
  })
}

// Each edit replaces a byte, or removes it.
test "a damaged sheet doesn't crash or hang the program" (edits: [(u16, u8?); 2]) {
  original = each(resistance, certificates)
  var input = copy original
  for (position, new_byte) in edits {
    index = Int(position) % input.size
    if new_byte is some(byte) { input[index] = byte } else { _ = input.remove(index) }
  }

  _ = tasks.isolated(
    limits: tasks.Limits { cpu: :total(1s), memory: 1 << 28 },
    () => (budget_report(input, none) catch mistake { describe(mistake) }).size,
  )
}

// Units, sources and notes.

test "a sheet may give its uncertainties as the lab was handed them" {
  expect run(certificates) == page(certificates_budget)
}

test "a source that breaks a rule stops the run, and its line is given" {
  load_cell = """
    model F [N] = F0 * S / S0
    constant F0 = 1 kN
    constant S0 = 2 mV/V
    input S = 2 mV/V
    source S amplifier ± 1 µV/V + 0.05 %, rectangular
    """
  heater = """
    model P [W] = V^2 / R
    input V = 10 V ± 2 mV, k = 2
    constant R = 100 Ω
    source R drift ± 5 ppm of reading, rectangular
    """
  nitrogen = """
    celsius absolute
    model T [K] = t
    input t = mean(-195.8 -295.8 -195.7) °C
    """
  (sheet_text, message) = each(
    (
      load_cell,
      "line 5, column 31: a bare %, ppm or ppb is ambiguous beside a reading in another unit "
        + "(for a relative uncertainty, add `of reading`, or else use the reading's own unit)",
    ),
    (heater, "line 4, column 8: R isn't an input, so it can't have a source"),
    (nitrogen, "line 3: reading 2 of t is below absolute zero"),
  )
  expect run(sheet_text) == refusal(1, message)
}

test "a coefficient that contradicts the model stops the run, and no budget is printed" {
  expect run("model R [Ω] = V * I\ninput V = 1 V ± 1 mV\nconstant I = 1 A") == refusal(
    1,
    "line 1: the formula has dimension W, but R is in Ω\n"
      + "  the sensitivity coefficient of V has dimension A, but R/V has dimension 1/A",
  )
}

const thermometer = """
  model E [°C] = ti - tr + d1 + d2
  input ti = 20.12 °C ± 0.01 °C
  input tr = 20.00 °C ± 0.02 °C
  input d1 = 0 K ± 0.01 K
  input d2 = 0 K ± 0.01 K
  """

test "a thermometer's error gets no budget until its sheet says what °C means" {
  expect run(thermometer) == refusal(
    1,
    "the budget depends on what °C means for E, ti, tr, so add one of these lines to the sheet:\n"
      + "  celsius absolute  # 0 °C is 273.15 K, as in a gas law\n"
      + "  celsius plain     # 0 °C is taken as 0 K, as in an error, a deviation or a Pt100's formula",
  )
}

test "a thermometer's error has a budget in plain °C" {
  expect run("{thermometer}\ncelsius plain").stdout
    .contains("Value of E                     0.12 °C\n")
}

test "an uncertain angle that adds nothing is pointed out" {
  sheet_text = """
    model L [mm] = L0 * cos(a) * cos(b)
    input L0 = 100 mm ± 1 µm
    input a = 0° ± 1°
    input b = 0° ± 0°
    input t = 20 °C ± 0.1 K
    """
  expect run(sheet_text) == page("""
    Model: L = L0 * cos(a) * cos(b)

    Input  Reading  Value     Std uncertainty  Sensitivity  Contribution    Share
    L0     100 mm   0.1 m     1e-06 m          1 m/m        0.001 mm      100.0 %
    a      0°       0         0.0174533        0 m          0 mm            0.0 %
    b      0°       0         0                0 m          0 mm            0.0 %
    t      20 °C    293.15 K  0.1 K            0 m/K        0 mm            0.0 %

    Value of L                     100 mm
    Combined standard uncertainty  0.001 mm
    Expanded uncertainty (k = 2)   0.002 mm
    Dominant input                 L0

    Note: the model doesn't use t.
    Note: 0 °C is 273.15 K for t. Write a temperature difference in K.
    Note: the sensitivity is 0 for a. Any higher-order effect is left out.

    """)
}

// Slips that README.md warns of. Each gets the budget of the sheet as it's written.

test "`0.05 of reading` with no % is 5 %" {
  sheet_text = """
    model U [V] = x
    input x = 4 V ± 0.05 of reading
    """
  expect run(sheet_text) == page("""
    Model: U = x

    Input  Reading  Value  Std uncertainty  Sensitivity  Contribution    Share
    x      4 V      4 V    0.2 V            1 V/V        0.2 V         100.0 %

    Value of U                     4 V
    Combined standard uncertainty  0.2 V
    Expanded uncertainty (k = 2)   0.4 V
    Dominant input                 x

    """)
}

test "a label that names a kind leaves its source a standard uncertainty" {
  sheet_text = """
    model U [mV] = x
    input x = 2 V ± 4 mV
    source x rectangular ± 3 mV
    """
  expect run(sheet_text) == page("""
    Model: U = x

    Input  Source       Reading  Value  Std uncertainty  Kind      Dof  Sensitivity  Contribution   Share
    x      -            2 V      2 V    0.004 V          standard  inf  1 V/V        4 mV          64.0 %
    x      rectangular  2 V      2 V    0.003 V          standard  inf  1 V/V        3 mV          36.0 %

    Value of U                     2000 mV
    Combined standard uncertainty  5 mV
    Effective degrees of freedom   inf
    Expanded uncertainty (k = 2)   10 mV
    Dominant input                 x

    """)
}

test "a source's `k = 95` is a factor, and not a probability" {
  sheet_text = """
    model U [mV] = x
    input x = 3 V ± 19 mV, k = 95
    """
  expect run(sheet_text) == page("""
    Model: U = x

    Input  Source  Reading  Value  Std uncertainty  Kind    Dof  Sensitivity  Contribution    Share
    x      -       3 V      3 V    0.0002 V         k = 95  inf  1 V/V        0.2 mV        100.0 %

    Value of U                     3000 mV
    Combined standard uncertainty  0.2 mV
    Effective degrees of freedom   inf
    Expanded uncertainty (k = 2)   0.4 mV
    Dominant input                 x

    """)
}

test "equal readings give a mean no uncertainty, so the display's resolution is all of it" {
  sheet_text = """
    model U [mV] = x
    input x = mean(5.01 5.01 5.01) V
    source x display resolution 10 mV
    """
  expect run(sheet_text) == page("""
    Model: U = x

    Input  Source   Reading    Value   Std uncertainty  Kind        Dof  Sensitivity  Contribution    Share
    x      -        mean of 3  5.01 V  0 V              mean        2    1 V/V        0 mV            0.0 %
    x      display  mean of 3  5.01 V  0.00288675 V     resolution  inf  1 V/V        2.88675 mV    100.0 %

    Value of U                     5010 mV
    Combined standard uncertainty  2.88675 mV
    Effective degrees of freedom   inf
    Expanded uncertainty (k = 2)   5.7735 mV
    Dominant input                 x

    """)
}

// The coverage factor.

test "the coverage factor can be chosen on the command line" {
  expect run("", "sheet -k 3").stdout.contains("Expanded uncertainty (k = 3)   0.00778305 Ω\n")
}

test "-k has to be above zero" {
  expect run("", "sheet -k 0") == refusal(2, "--coverage: must be above zero (see --help)")
}

test "-k overrides a coverage probability" {
  means = """
    model y [1] = a - b + c
    input a = mean(1.1 1.3)
    input b = mean(0.1 0.3)
    input c = mean(0.1 0.1 0.1)
    coverage 95 %
    """
  expect run(means, "-k 3") == page("""
    Model: y = a - b + c

    Input  Source  Reading    Value  Std uncertainty  Kind  Dof  Sensitivity  Contribution   Share
    a      -       mean of 2  1.2    0.1              mean  1    1            0.1           50.0 %
    b      -       mean of 2  0.2    0.1              mean  1    -1           0.1           50.0 %
    c      -       mean of 3  0.1    0                mean  2    1            0              0.0 %

    Value of y                     1.1
    Combined standard uncertainty  0.141421
    Effective degrees of freedom   2
    Expanded uncertainty (k = 3)   0.424263
    Dominant input                 a, b

    """)
}

const voltage = "model y [V] = x\ninput x = 1 V ± 1 mV\n"

test "a forgotten % is refused on a `coverage` line, even with -k" {
  expect run("{voltage}coverage 95\n", each("", "-k 2")) == refusal(
    1,
    "line 3, column 10: a coverage factor must be below 50: a probability needs its %",
  )
}

test "a probability written as 0.95 is refused on a `coverage` line, even with -k" {
  expect run("{voltage}coverage 0.95\n", each("", "-k 2")) == refusal(
    1,
    "line 3, column 10: a coverage factor must be at least 1: a probability is written as `95 %`",
  )
}

test "-k takes a factor that a `coverage` line wouldn't" {
  (factor, expanded) = each(("95", "0.095 V"), ("0.95", "0.00095 V"))
  expect run(voltage, "-k {factor}").stdout
    .contains("Expanded uncertainty (k = {factor})  {expanded}\n")
}

// The `digits` line.

test "a `digits` line rounds two amounts on the longer page, and changes nothing else" {
  rounded =
    certificates_budget.replace("100.02099559 Ω", "100.0210 Ω").replace("0.00238407 Ω", "0.0024 Ω")
  expect run(concat([certificates, "digits 2"])) == page(rounded)
}

test "a `digits` line doesn't call for the longer page" {
  sheet_text = """
    model R [Ω] = V / I
    input V = 1000.42 mV ± 12 µV
    input I = 10.0021 mA ± 20 ppm of reading
    digits 1
    """
  expect run(sheet_text) == page("""
    Model: R = V / I

    Input  Reading     Value        Std uncertainty  Sensitivity  Contribution   Share
    V      1000.42 mV  1.00042 V    1.2e-05 V        99.979 Ω/V   0.00119975 Ω  26.5 %
    I      10.0021 mA  0.0100021 A  2.00042e-07 A    -10000 Ω/A   0.00200042 Ω  73.5 %

    Value of R                     100.021 Ω
    Combined standard uncertainty  0.00233261 Ω
    Expanded uncertainty (k = 2)   0.005 Ω
    Dominant input                 I

    """)
}

test "a `digits` line adds no step for a sixth digit" {
  sheet_text = """
    model y [V] = x
    input x = 10 V ± 0.4 V, k = 1.96
    coverage 95 %
    digits 1
    """
  expect run(sheet_text) == page("""
    Model: y = x

    Input  Source  Reading  Value  Std uncertainty  Kind      Dof  Sensitivity  Contribution    Share
    x      -       10 V     10 V   0.204082 V       k = 1.96  inf  1 V/V        0.204082 V    100.0 %

    Value of y                       10.0 V
    Combined standard uncertainty    0.204082 V
    Effective degrees of freedom     inf
    Coverage probability             95 %
    Expanded uncertainty (k = 1.96)  0.4 V
    Dominant input                   x

    """)
}

test "a carry under a `digits` line moves the place of both amounts" {
  sheet_text = """
    model e [°C] = t - ref
    celsius plain
    input t = 99.786 °C ± 0.0498 °C
    constant ref = 100.021 °C
    digits 2
    """
  expect run(sheet_text) == page("""
    Model: e = t - ref
    Constant: ref = 100.021 °C = 100.021 K

    Input  Reading    Value     Std uncertainty  Sensitivity  Contribution    Share
    t      99.786 °C  99.786 K  0.0498 K         1 K/K        0.0498 °C     100.0 %

    Value of e                     -0.24 °C
    Combined standard uncertainty  0.0498 °C
    Expanded uncertainty (k = 2)   0.10 °C
    Dominant input                 t

    Note: 0 °C is taken as 0 K for e, t, ref.

    """)
}

test "a `digits` line rounds what -k gives" {
  sheet_text = """
    model p [Pa] = x
    input x = 101.325 kPa ± 40 Pa
    digits 2
    """
  expect run(sheet_text, "-k 3") == page("""
    Model: p = x

    Input  Reading      Value      Std uncertainty  Sensitivity  Contribution    Share
    x      101.325 kPa  101325 Pa  40 Pa            1 Pa/Pa      40 Pa         100.0 %

    Value of p                     101330 Pa
    Combined standard uncertainty  40 Pa
    Expanded uncertainty (k = 3)   120 Pa
    Dominant input                 x

    """)
}

test "a `digits` line states a small difference with no exponent or minus sign" {
  sheet_text = """
    model e [mm] = a - b
    input a = 50.0008377 mm ± 30 nm
    input b = 50.000838 mm ± 10 nm
    digits 2
    """
  expect run(sheet_text) == page("""
    Model: e = a - b

    Input  Reading        Value           Std uncertainty  Sensitivity  Contribution   Share
    a      50.0008377 mm  0.0500008377 m  3e-08 m          1 m/m        3e-05 mm      90.0 %
    b      50.000838 mm   0.050000838 m   1e-08 m          -1 m/m       1e-05 mm      10.0 %

    Value of e                     0.000000 mm
    Combined standard uncertainty  3.16228e-05 mm
    Expanded uncertainty (k = 2)   0.000064 mm
    Dominant input                 a

    """)
}

test "a `digits` line doesn't round an exact result" {
  sheet_text = """
    model m [g] = x
    input x = 10.00025 g ± 0 g
    digits 1
    """
  expect run(sheet_text) == page("""
    Model: m = x

    Input  Reading     Value          Std uncertainty  Sensitivity  Contribution  Share
    x      10.00025 g  0.01000025 kg  0 kg             1 kg/kg      0 g               -

    Value of m                     10.00025 g
    Combined standard uncertainty  0 g
    Expanded uncertainty (k = 2)   0 g
    Dominant input                 none

    """)
}

test "a `digits` line that's wrong stops the run, and its line is given" {
  expect run("{voltage}digits 3\n") == refusal(1, "line 3, column 8: expected `1` or `2`")
}

const coarse_voltage = "model y [V] = x\ninput x = 1.249 V ± 0.046 V\n"

test "a value that its rounding would put beyond its uncertainty gets no budget" {
  expect run("{coarse_voltage}digits 1") == refusal(
    1,
    "line 3: rounding the value to 1.2 could move it by more than its combined standard "
      + "uncertainty: try `digits 2`, or leave out this line",
  )
}

test "a value that `digits 1` would move too far has a budget with `digits 2`" {
  expect run("{coarse_voltage}digits 2").stdout.contains("Value of y                     1.249 V\n")
}

// The limits of the program's floats.

test "half a hertz in 10 MHz has a budget" {
  sheet_text = """
    model d [Hz] = g * (f - f0)
    input g = 1 ± 0.008
    input f = 10000000.5 Hz ± 3 mHz
    constant f0 = 10 MHz
    coverage 1
    """
  expect run(sheet_text) == page("""
    Model: d = g * (f - f0)
    Constant: f0 = 10 MHz = 10000000 1/s

    Input  Reading        Value           Std uncertainty  Sensitivity  Contribution   Share
    g      1              1               0.008            0.5 1/s      0.004 Hz      64.0 %
    f      10000000.5 Hz  10000000.5 1/s  0.003 1/s        1 (1/s)·s    0.003 Hz      36.0 %

    Value of d                     0.5 Hz
    Combined standard uncertainty  0.005 Hz
    Expanded uncertainty (k = 1)   0.005 Hz
    Dominant input                 g

    """)
}

test "an optical frequency gets no value that's 30 uncertainties out" {
  clock = """
    model f [Hz] = f0 + d
    constant f0 = 429228004229873 Hz
    input d = 0.13 Hz ± 0.001 Hz
    """
  expect run(clock) == refusal(
    1,
    "the sheet needs more digits than the program holds, since rounding could move f by more than "
      + "its combined standard uncertainty: budget the offset from a nominal value instead",
  )
}

test "an optical frequency gets no uncertainty that rounding has shrunk or hidden" {
  shrunk = """
    model d [Hz] = x + g * (f - f0)
    input x = 1 Hz ± 0.1 mHz
    input g = 0 ± 0.01
    input f = 429228004229873.09 Hz ± 0.01 Hz
    constant f0 = 429228004229873 Hz
    """
  hidden = """
    model d [Hz] = g * (f - f0)
    input g = 1 ± 0.01
    constant f = 429228004229873.02 Hz
    constant f0 = 429228004229873 Hz
    """
  expect run(each(shrunk, hidden)) == refusal(
    1,
    "the sheet needs more digits than the program holds, since rounding could move the combined "
      + "standard uncertainty by more than 0.1 %: budget the offset from a nominal value instead",
  )
}
