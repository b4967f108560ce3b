# budget

This command prints the uncertainty budget of a measurement, as a calibration lab has to state it. You
write a *sheet*, which is a text file with the model as a formula, each reading in the units that the
instruments show, and each uncertainty as a certificate, a data sheet or repeated readings give it. The
program converts them to base units, derives each sensitivity coefficient, and shows which input dominates.
It refuses a coefficient whose units contradict the model.

## Running it
Build it with `stet release -o out/budget`, and give it a sheet. It reads standard input if no file is
named. `-k 3` overrides the sheet's coverage factor or probability.

```
$ cat examples/resistance.txt
# A 100 Ω resistor, measured at 23.4 °C and corrected to 20 °C.
model R [Ω] = V / I / (1 + alpha * (T - T0))

input V     = 1000.42 mV ± 12 µV
input I     = 10.0021 mA ± 20 ppm of reading
input T     = 23.4 °C    ± 0.2 °C
input alpha = 25 ppm/K   ± 3 ppm/K
constant T0 = 20 °C

coverage 2
$ out/budget examples/resistance.txt
Model: R = V / I / (1 + alpha * (T - T0))
Constant: T0 = 20 °C = 293.15 K

Input  Reading     Value        Std uncertainty  Sensitivity     Contribution   Share
V      1000.42 mV  1.00042 V    1.2e-05 V        99.9705 Ω/V     0.00119965 Ω  21.4 %
I      10.0021 mA  0.0100021 A  2.00042e-07 A    -9999.15 Ω/A    0.00200025 Ω  59.4 %
T      23.4 °C     296.55 K     0.2 K            -0.0025001 Ω/K  0.00050002 Ω   3.7 %
alpha  25 ppm/K    2.5e-05 1/K  3e-06 1/K        -340.014 Ω·K    0.00102004 Ω  15.5 %

Value of R                     100.01249453 Ω
Combined standard uncertainty  0.00259435 Ω
Expanded uncertainty (k = 2)   0.0051887 Ω
Dominant input                 I

Note: 0 °C is 273.15 K for T, T0. Write a temperature difference in K.
```

With alpha in ppm where it should be ppm/K, the run stops:

```
$ sed 's|ppm/K|ppm|g' examples/resistance.txt | out/budget
budget: line 2: `1` has dimension 1, but `alpha * (T - T0)` has dimension K, so they can't be added or subtracted
  the sensitivity coefficient of T has dimension kg·m^2/(s^3·A^2), but R/T has dimension kg·m^2/(s^3·A^2·K)
  the sensitivity coefficient of alpha has dimension kg·m^2·K/(s^3·A^2), but R/alpha has dimension kg·m^2/(s^3·A^2)
```

It exits with 0 for a budget, 1 for a mistake in the sheet, 2 for a wrong option or a file that can't
be read, and 3 if the output can't be written. A closed pipe ends it quietly, with 141.

## Writing a sheet
A sheet is UTF-8 text. Its lines come in any order, and `#` begins a comment.

| Line | Meaning |
|-|-|
| `model NAME [UNIT] = FORMULA` | The output, and the unit to report it in. Write `[1]` if it has none. |
| `input NAME = READING ± UNCERTAINTY` | A reading and its uncertainty, each with its own unit, or both with none. The `±` part may be left to `source` lines. `+-` will do for `±`. A relative one is written `± 20 ppm of reading`. Without those words, a bare %, ppm or ppb is accepted only beside a reading in that same unit. So `50 % ± 2 %` is 2 percentage points, and `2 mV/V ± 0.05 %` and `5 µV/V ± 2 ppm` are refused. |
| `input NAME = mean(READING READING …) UNIT` | Two or more readings, whose exact mean is the input's reading. Their scatter is its first source. |
| `source INPUT LABEL ± UNCERTAINTY` | Another source of that input's uncertainty. See below. |
| `constant NAME = VALUE` | An exact value, which may have a unit. |
| `coverage FACTOR` | The coverage factor, which is otherwise 2. One below 1, or of 50 or more, is refused, since it's likely to be a probability that should be written as `95 %`. `-k` and a source's `k =` take any factor. |
| `coverage P %` | A coverage probability from 50 to 99.99, in place of a factor. |
| `digits 1` or `digits 2` | Rounds the result as a certificate states it. See below. |
| `celsius absolute` or `celsius plain` | What a value in °C means. See below. |

**Formulas** have `+ - * / ^`, parentheses, plain numbers, `pi`, and the functions `sqrt exp ln log10
sin cos tan asin acos atan`.

**Units** combine with `*` or `·`, `/`, whole powers and parentheses, as in `J/(kg*K)` or `m/s^2`.
- With any SI prefix (`u` will do for `µ`): `g m s A K mol cd Hz N Pa J W C V F Ω ohm S Wb T H lm lx rad
  sr L bar`
- With no prefix: `°C degC % ppm ppb min h ° deg arcmin arcsec`

### Sources of uncertainty
```
$ cat examples/certificates.txt
model R [Ω] = V / I
input V = mean(1000.41 1000.44 1000.42 1000.41) mV
source V meter ± 8 ppm of reading + 2 µV, rectangular
source V display resolution 0.01 mV
input I = 10.0021 mA ± 12 ppm of reading, k = 2, dof = 12
coverage 95 %
$ out/budget examples/certificates.txt
Model: R = V / I

Input  Source   Reading     Value        Std uncertainty  Kind         Dof  Sensitivity  Contribution    Share
V      -        mean of 4   1.00042 V    7.07107e-06 V    mean         3    99.979 Ω/V   0.000706958 Ω  39.1 %
V      meter    mean of 4   1.00042 V    5.77544e-06 V    rectangular  inf  99.979 Ω/V   0.000577423 Ω  26.1 %
V      display  mean of 4   1.00042 V    2.88675e-06 V    resolution   inf  99.979 Ω/V   0.000288615 Ω   6.5 %
I      -        10.0021 mA  0.0100021 A  6.00126e-08 A    k = 2        12   -10000 Ω/A   0.000600126 Ω  28.2 %

Value of R                       100.02099559 Ω
Combined standard uncertainty    0.00112989 Ω
Effective degrees of freedom     17
Coverage probability             95 %
Expanded uncertainty (k = 2.11)  0.00238407 Ω
Dominant input                   V
```

An input needs at least one source, on its own line or on a `source` line anywhere in the sheet. Each of
its `source` lines has a different label, which is a name. An amount is one or more terms joined by `+`.
Each obeys the rules above for an uncertainty, and they're simply added.

| Written | Meaning | Divisor |
|-|-|-|
| `± AMOUNT` | A standard uncertainty | 1 |
| `± AMOUNT, k = F` | An expanded uncertainty | F |
| `± AMOUNT, rectangular` | The half-width of a limit | √3 |
| `± AMOUNT, triangular` | The same | √6 |
| `± AMOUNT, u-shaped` | The same | √2 |
| `resolution AMOUNT` | A display's step, on a `source` line only | √12 |

Any of these may end with `, dof = N`, and otherwise has infinite degrees of freedom. A mean of n readings
has an uncertainty of s/√n, where s is their sample standard deviation, and n − 1 degrees of freedom.

The effective degrees of freedom are (Σc²)² / Σ(c⁴/dof) over the contributions as printed, rounded to six
digits and then down to a whole number. They're `inf` from a million up, or if the denominator is 0.
`coverage P %` makes k Student's two-sided t for them, rounded to two decimals. The dominant input is the
one whose contributions have the largest root sum of squares, to six digits.

A sheet that uses nothing from this section gets the shorter page that's shown at the top, with no Source,
Kind or Dof column.

### Rounding for a certificate
With `digits 2` added, the sheet above has these two lines, and the rest of its page is the same:

```
Value of R                       100.0210 Ω
Expanded uncertainty (k = 2.11)  0.0024 Ω
```

Each starts from the number that's printed without the line. The expanded uncertainty is first rounded to
four significant digits, to the nearest, with a half going up. It's then rounded up to the digits that the line
asks for, so 0.0996 becomes 0.10, 0.120049 becomes 0.12, and 0.12005 becomes 0.13. The value is rounded to the
place of the last of them, to the nearest, with a half going away from zero. Both are plain decimals that keep
their trailing zeros, and a zero has no minus sign. If the expanded uncertainty is 0, the line changes nothing.

The sheet is refused, with exit 1, if the rounded value could be further from the value on paper than the
combined standard uncertainty. With `digits 1`, 1.249 V ± 0.046 V would be stated as 1.2 V ± 0.1 V, so it
needs `digits 2`. It's also refused if k is so small (below 0.0001) that the value would end past the
combined uncertainty's sixth digit.

### Values in °C
No formula shows whether 20 °C is meant as 293.15 K or as 20 degrees, so one line of the sheet says.
It applies to each reading, constant and output whose whole unit is °C.

- **Choose `celsius absolute`** if the formula needs thermodynamic temperature, as a gas law or a
  radiation law does, or mixes temperatures in °C with temperatures in K. 20 °C is then 293.15 K. Write
  each difference or correction in K, the output included. A sum with too many or too few temperatures
  in °C is refused. So is a reading or a constant below -273.15 °C, even an unused one or one of a mean's.
  Values in K and results may be negative.
- **Choose `celsius plain`** if the formula is written for the numbers on the Celsius scale, as a
  Pt100's polynomial is, or if errors, deviations or corrections are in °C. 20 °C then enters the formula
  as 20 K, and a result of 0.12 K is 0.12 °C.
- **With neither line,** the sheet is worked out both ways. If they give the same result and the same
  coefficients, rounding apart, it is printed as for `absolute`, like the resistor above. If they differ,
  or only one way has a budget, the run stops with exit 1, names the quantities in °C and offers both lines.

The choice covers the whole sheet, and the program can't tell whether it's the right one. If a sheet
needs both, choose `absolute`, and write in K the values that should have no 273.15 added.

In an uncertainty, or in a unit such as ppm/°C, a degree is simply a kelvin, either way.

## Reading the page
Value, Std uncertainty and Sensitivity are in base units, written as V or Ω where the SI has such a
name. A contribution is |sensitivity| × uncertainty in the output's unit, and a share is its part of
the combined variance.

Uncertainties are listed to six significant digits. Each total is worked out from the numbers that are
printed above it, so that you can check it by hand. The expanded uncertainty is exactly k times the combined
one, with a half in its sixth digit going up. Changing the output's unit by a power of ten, as from V to mV or
from % to ppm, only moves the decimal point.

The output's value is rounded at the place of the combined uncertainty's sixth significant digit, and is 0
if nothing is left. Beside an uncertainty of 0, it has up to 15 digits.

Propagation is to first order, so an input whose coefficient is 0 adds nothing, though a = 0° ± 1° does
shorten `L0 * cos(a)`. The page's last note names each input that the formula uses, that has some
uncertainty, and whose coefficient is 0, or so near that rounding can't tell:

```
Note: the sensitivity is 0 for a. Any higher-order effect is left out.
```

## Slips that it can't catch
Each of these gets a budget, so check for them yourself.

- A value in K may be a temperature or a difference, so 20.1 °C less 293.15 K comes out as -273.05 °C.
- Under `celsius absolute`, a difference in °C passes in a product, with 273.15 K added.
- Digits that are grouped by spaces are extra readings in a mean, so `mean(1 000.41 1 000.44)` has four.
- Equal readings give a mean an uncertainty of 0. Add the display's resolution as a source.
- An output in % is already multiplied by 100, so a `* 100` in its formula is applied twice.
- `± 0.05 of reading` is 5 %, and not 0.05 %.
- A source's `k = 95` is a factor, and not a probability.
- A label isn't a kind, so `source x rectangular ± 1 mV` is a standard uncertainty.
- An angle has no dimension, so 60 rad/s is 60 Hz.
- Inputs and their sources are taken as uncorrelated, even if they share a meter.

## When a sheet needs more digits
The program holds about 15 digits. It refuses a sheet if rounding could move the printed value by more
than the combined standard uncertainty, unless that is 0. Rounding is taken as about a part in 10^15 of each
number on the way, including the conversion to the output's unit and the printing. So the limit is about
3 parts in 10^15 for a lone reading, and about a part in 10^14 of the largest term for a short formula.
Adding 273.15 to a value in °C costs about 1e-12 K. 10 MHz known to a part in 10^13 has a budget, but
429228004229873 Hz + 0.13 Hz ± 0.001 Hz doesn't. For that, budget the offset from a nominal value: make the
0.13 Hz the output, and leave the large number out of the sheet.

It also refuses a sheet, with the same advice, if rounding could move the combined uncertainty by more than
0.1 %, or could hide one where 0 would be printed. That happens if a coefficient that matters comes from a
difference below a few parts in 10^12, as g's may in `g * (f - f0)`. **A coefficient may still have wrong
digits if they can't move the combined uncertainty that far,** and so may its contribution. In
`Vm * (Rin + Rs) / Rin` at 10 V ± 1 µV, 100 GΩ ± 10 GΩ and 1 mΩ ± 0.1 mΩ, Rin's is printed as -9.9476e-25 V/Ω, and
is -1e-24 V/Ω on paper.

## What's proved and what's tested
The proofs cover the work between reading a sheet and writing its page. These four jobs are only tested,
and every rule below relies on them.

- **Reading is only tested.** That covers `-k` and every line, number, unit and formula, the tables of units
  and prefixes, and giving each source to the input that its line names.
- **Writing is only tested.** That covers rounding a float to a count of digits, turning numbers, units and
  messages into text, and putting the page together.
- **That the coefficients are the derivatives is only tested,** against ones worked out by hand and against
  finite differences. Their rounding is only checked for what it does to the combined uncertainty.
- **That a sound sheet gets a budget is only tested.** The proofs about a budget would still hold if more
  sheets were refused. The end gauge in the GUM's example H.1 comes out at 32 nm, as it does there.

### Proved
- **Dimensions.** Multiplying adds their exponents, dividing subtracts them, and a power or a root multiplies
  them. Each fails only if an exponent comes out too large for 32 bits, or as a fraction. In a formula, a
  power's exponents are multiplied as floats.
- **The formula's units.** There's a budget only if each step follows those rules, sums add like to like,
  exponents and functions other than `sqrt` are given no dimension, and the whole has the output's dimension.
  Refusing an uncertain power of something that has a dimension is only tested.
- **The coefficients' units.** There's no budget if the dimension found for a coefficient isn't the output's
  minus the input's, and that check rejects just the inputs for which it isn't. Finding that dimension is
  only tested, as is the message that names the input and both dimensions. A mistake in a sum, a function or a
  power may be refused with no input named.
- **A reading's prefix.** A prefix converts by exactly its power of ten, in a compound unit too. So 1.1 mV and
  1.1e-3 V become the very same number. It's only tested that 0.0011 V does too.
- **The output's prefix.** The value, the contributions and the two totals are worked out and rounded without
  the output's power of ten. The number that's written for each has those very digits, with its point moved by
  exactly that power, with or without a `digits` line. It's only tested that the same sheet in V and in mV
  gives the same digits from end to end.
- **Rows.** Every input has a source, and each source that was read has exactly one row. The row shows its
  input's reading and its contribution, which is |sensitivity| × the source's uncertainty, converted and
  rounded. No line of the sheet replaces an earlier input or source.
- **Sources.** A source's standard uncertainty is the sum of its terms over its kind's divisor, and isn't
  negative. Each term is the stated amount, or that share of what the instrument shows. The 273.15 of °C has
  no part in a term, or in converting a contribution. The divisors and the refusal of a repeated label are only
  tested.
- **Bare %, ppm and ppb.** One of these is taken as an amount only beside a reading in that same unit.
- **Means.** A mean of n readings is one source, with n − 1 degrees of freedom. It's only tested that the
  reading is the exact mean, and that the uncertainty is s/√n, for readings that share up to 28 digits.
- **Totals.** The combined uncertainty is the root sum of squares of all the listed contributions, as floats
  work it out, and then rounded. The expanded one is exactly that times the chosen coverage factor, rounded to
  six digits with a half going up. A `coverage` line's factor is never below 1, and a probability's is worked
  out for the budget's effective degrees of freedom. It's only tested that the root is right to six digits, and
  that a probability's factor is Student's t.
- **Effective degrees of freedom.** They're never fewer than the fewest of any row that contributes. It's only
  tested that they follow the formula above, and when they're `inf`.
- **The meaning of °C.** The formula is worked out with the zero added to each value in °C under
  `celsius absolute`, and without it under `celsius plain`. A sheet with °C and neither line has a budget only
  if both ways give the same result and coefficients, within an allowance for rounding. It's only tested that
  the zero is 273.15, that the allowance hides no real difference, and which sums `absolute` refuses.
- **Absolute zero.** Unless the sheet says `celsius plain`, there's no budget if a reading or a constant in °C
  is below absolute zero, even one of a mean's readings. That check refuses nothing else. It's only tested that
  `plain` skips it.
- **The value's digits.** The value is rounded to so few digits that none is past the combined uncertainty's
  sixth, unless that uncertainty is 0. It's only tested that it's rounded to the nearest.
- **The `digits` line.** The expanded uncertainty is rounded to the nearest at four digits, and then up to that
  many, so the line never makes it smaller by more than 0.05 %. The value is rounded to the nearest at the same
  place, with a half going away from zero. With no such line, or an expanded uncertainty of 0, neither is changed.
- **The command.** A sheet that's refused prints nothing on standard output, and exits with 1.

### Checked on every run
It's proved that no budget skips these checks.

- Each stated uncertainty has its reading's dimension, or none if it's relative, and isn't negative.
- No step of the formula, and no coefficient, is infinite or NaN.
- The program's bound on the value's rounding is no more than the combined uncertainty, unless that is 0.
  That the rounding really is within that bound is only tested, against exact fractions.
- The combined uncertainty is within 0.1 % of both of the program's bounds on the one on paper, so it's 0 only if
  they are. That the one on paper really is within those bounds is only tested, against exact fractions.
- A `digits` line doesn't take the value past the combined uncertainty's sixth digit, or move it by more than
  that uncertainty, as far as floats can tell (see NOTES.md). That this check refuses just the sheets that it
  has to is only tested, on sheets of a few digits.

### Also only tested
- The formula's operators and functions are the usual ones.
- There's no budget on a pole or a corner, such as `tan` at 90°, even if the floats land just beside it.
- A `coverage` line's factor is refused below 1, and from 50 up.
- Each `celsius` line gives the result and coefficients of the same sheet converted to K by hand.
- The note on a sensitivity of 0 names the right inputs.
- The shares, the dominant input, the table's other columns and the order of its rows are right, and the right
  sheets get the shorter page.

## The code
src/units has dimensions, conversions and decimal numbers, and src/formula parses and differentiates formulas.
Neither knows of the other. src/budget joins them: sheet.stet reads a sheet, calculation.stet works out its
budget, and report.stet lays out the page. src/main.stet is the command. `stet prove` checks the proofs, and
`stet test --scripts` runs the tests.
