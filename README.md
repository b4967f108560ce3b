# budget

Prints the uncertainty budget of a measurement. You write the model as a formula, each reading in the
units that the instruments show, and each uncertainty as a certificate, a data sheet or repeated readings
give it. It converts them to base units, derives each sensitivity coefficient, and refuses a coefficient
whose units contradict the model.

Build it with `stet release -o out/budget`. It reads a file, or standard input if none is named.
`-k 3` overrides the sheet's coverage factor or probability.

```
$ cat examples/resistance.txt
# A 100 Ω resistor, measured at 23.4 °C and corrected to 20 °C.
model R [Ω] = V / I / (1 + alpha * (T - T0))

input V     = 1000.42 mV ± 12 µV
input I     = 10.0021 mA ± 20 ppm of reading
input T     = 23.4 °C    ± 0.2 °C
input alpha = 25 ppm/K   ± 3 ppm/K
constant T0 = 20 °C

coverage 2
$ out/budget examples/resistance.txt
Model: R = V / I / (1 + alpha * (T - T0))
Constant: T0 = 20 °C = 293.15 K

Input  Reading     Value        Std uncertainty  Sensitivity     Contribution   Share
V      1000.42 mV  1.00042 V    1.2e-05 V        99.9705 Ω/V     0.00119965 Ω  21.4 %
I      10.0021 mA  0.0100021 A  2.00042e-07 A    -9999.15 Ω/A    0.00200025 Ω  59.4 %
T      23.4 °C     296.55 K     0.2 K            -0.0025001 Ω/K  0.00050002 Ω   3.7 %
alpha  25 ppm/K    2.5e-05 1/K  3e-06 1/K        -340.014 Ω·K    0.00102004 Ω  15.5 %

Value of R                     100.01249453 Ω
Combined standard uncertainty  0.00259435 Ω
Expanded uncertainty (k = 2)   0.0051887 Ω
Dominant input                 I

Note: 0 °C is 273.15 K for T, T0. Write a temperature difference in K.
```

Value, Std uncertainty and Sensitivity are in base units, written as V or Ω where the SI has such a
name. A contribution is |sensitivity| × uncertainty in the output's unit, and a share is its part of
the combined variance. Sources are taken as uncorrelated, and propagation is to first order. The output's
value is rounded at the place of the combined uncertainty's sixth significant digit, and is 0 if nothing
is left. Beside an uncertainty of 0, it has up to 15 digits. A `digits` line rounds it for a certificate.

The program holds about 15 digits. It refuses a sheet if rounding could move the printed value by more
than the combined standard uncertainty, unless that is 0. Rounding is taken as about a part in 10^15 of each
number on the way, including the conversion to the output's unit and the printing. So the limit is about
3 parts in 10^15 for a lone reading, and about a part in 10^14 of the largest term for a short formula.
Adding 273.15 to a value in °C costs about 1e-12 K. 10 MHz known to a part in 10^13 has a budget, but
429228004229873 Hz + 0.13 Hz ± 0.001 Hz doesn't. For that, budget the offset from a nominal value: make the
0.13 Hz the output, and leave the large number out of the sheet.

With alpha in ppm where it should be ppm/K, the run stops:

```
$ sed 's|ppm/K|ppm|g' examples/resistance.txt | out/budget
budget: line 2: `1` has dimension 1, but `alpha * (T - T0)` has dimension K, so they can't be added or subtracted
  the sensitivity coefficient of T has dimension kg·m^2/(s^3·A^2), but R/T has dimension kg·m^2/(s^3·A^2·K)
  the sensitivity coefficient of alpha has dimension kg·m^2·K/(s^3·A^2), but R/alpha has dimension kg·m^2/(s^3·A^2)
```

It exits with 0 for a budget, 1 for a mistake in the sheet, 2 for a wrong option or a file that can't
be read, and 3 if the output can't be written. A closed pipe ends it quietly, with 141.

## The sheet
A sheet is UTF-8 text. Its lines come in any order, and `#` begins a comment.

| Line | Meaning |
|-|-|
| `model NAME [UNIT] = FORMULA` | The output, and the unit to report it in. Write `[1]` if it has none. |
| `input NAME = READING ± UNCERTAINTY` | A reading and its uncertainty, each with its own unit, or both with none. The `±` part may be left to `source` lines. `+-` will do for `±`. A relative one is written `± 20 ppm of reading`. Without those words, a bare %, ppm or ppb is accepted only beside a reading in that same unit. So `50 % ± 2 %` is 2 percentage points, and `2 mV/V ± 0.05 %` and `5 µV/V ± 2 ppm` are refused. |
| `input NAME = mean(READING READING …) UNIT` | Two or more readings, whose exact mean is the input's reading. Their scatter is its first source. |
| `source INPUT LABEL ± UNCERTAINTY` | Another source of that input's uncertainty. See below. |
| `constant NAME = VALUE` | An exact value, which may have a unit. |
| `coverage FACTOR` | The coverage factor, which is otherwise 2. One of 50 or more is refused, as a probability whose % was forgotten. `-k` and a source's `k =` take any factor. |
| `coverage P %` | A coverage probability from 50 to 99.99, in place of a factor. |
| `digits 1` or `digits 2` | Rounds the result as a certificate states it. See below. |
| `celsius absolute` or `celsius plain` | What a value in °C means. See below. |

**Formulas** have `+ - * / ^`, parentheses, plain numbers, `pi`, and the functions `sqrt exp ln log10
sin cos tan asin acos atan`.

**Units** combine with `*` or `·`, `/`, whole powers and parentheses, as in `J/(kg*K)` or `m/s^2`.
- With any SI prefix (`u` will do for `µ`): `g m s A K mol cd Hz N Pa J W C V F Ω ohm S Wb T H lm lx rad
  sr L bar`
- With no prefix: `°C degC % ppm ppb min h ° deg arcmin arcsec`

### Sources of uncertainty
```
$ cat examples/certificates.txt
model R [Ω] = V / I
input V = mean(1000.41 1000.44 1000.42 1000.41) mV
source V meter ± 8 ppm of reading + 2 µV, rectangular
source V display resolution 0.01 mV
input I = 10.0021 mA ± 12 ppm of reading, k = 2, dof = 12
coverage 95 %
$ out/budget examples/certificates.txt
Model: R = V / I

Input  Source   Reading     Value        Std uncertainty  Kind         Dof  Sensitivity  Contribution    Share
V      -        mean of 4   1.00042 V    7.07107e-06 V    mean         3    99.979 Ω/V   0.000706958 Ω  39.1 %
V      meter    mean of 4   1.00042 V    5.77544e-06 V    rectangular  inf  99.979 Ω/V   0.000577423 Ω  26.1 %
V      display  mean of 4   1.00042 V    2.88675e-06 V    resolution   inf  99.979 Ω/V   0.000288615 Ω   6.5 %
I      -        10.0021 mA  0.0100021 A  6.00126e-08 A    k = 2        12   -10000 Ω/A   0.000600126 Ω  28.2 %

Value of R                       100.02099559 Ω
Combined standard uncertainty    0.00112989 Ω
Effective degrees of freedom     17
Coverage probability             95 %
Expanded uncertainty (k = 2.11)  0.00238407 Ω
Dominant input                   V
```

An input needs at least one source, on its own line or on a `source` line anywhere in the sheet. Each of
its `source` lines has a different label, which is a name. An amount is one or more terms joined by `+`.
Each obeys the rules above for an uncertainty, and they're simply added.

| Written | Meaning | Divisor |
|-|-|-|
| `± AMOUNT` | A standard uncertainty | 1 |
| `± AMOUNT, k = F` | An expanded uncertainty | F |
| `± AMOUNT, rectangular` | The half-width of a limit | √3 |
| `± AMOUNT, triangular` | The same | √6 |
| `± AMOUNT, u-shaped` | The same | √2 |
| `resolution AMOUNT` | A display's step, on a `source` line only | √12 |

Any of these may end with `, dof = N`, and otherwise has infinite degrees of freedom. A mean of n readings
has an uncertainty of s/√n, where s is their sample standard deviation, and n − 1 degrees of freedom.

The effective degrees of freedom are (Σc²)² / Σ(c⁴/dof) over the contributions as printed, rounded to six
digits and then down to a whole number. They're `inf` from a million up, or if the denominator is 0.
`coverage P %` makes k Student's two-sided t for them, rounded to two decimals. The dominant input is the
one whose contributions have the largest root sum of squares, to six digits.

A sheet that uses nothing from this section gets the shorter page that's shown at the top.

### Rounding for a certificate
With `digits 2` added, the sheet above has these two lines, and the rest of its page is the same:

```
Value of R                       100.0210 Ω
Expanded uncertainty (k = 2.11)  0.0024 Ω
```

Each starts from the number that's printed without the line. The expanded uncertainty is rounded up to that
many significant digits, so 0.0996 becomes 0.10. The value is rounded to the place of the last of them, to
the nearest, with a half going away from zero. Both are plain decimals that keep their trailing zeros, and
a zero has no minus sign. If the expanded uncertainty is 0, the line changes nothing.

The sheet is refused, with exit 1, if the rounded value could be further from the value on paper than the
combined standard uncertainty. With `digits 1`, 1.249 V ± 0.046 V would be stated as 1.2 V ± 0.1 V, so it
needs `digits 2`. It's also refused if k is so small (below 0.0001) that the value would end past the
combined uncertainty's sixth digit.

### Values in °C
No formula shows whether 20 °C is meant as 293.15 K or as 20 degrees, so one line of the sheet says.
It applies to each reading, constant and output whose whole unit is °C.

- **Choose `celsius absolute`** if the formula needs thermodynamic temperature, as a gas law or a
  radiation law does, or mixes temperatures in °C with temperatures in K. 20 °C is then 293.15 K. Write
  each difference or correction in K, the output included. A sum with too many or too few temperatures
  in °C is refused, but not every such slip can be seen, since a value in K may be a temperature or a
  difference. A reading or a constant below -273.15 °C is refused, even an unused one or one of a mean's.
  Values in K and results may be negative.
- **Choose `celsius plain`** if the formula is written for the numbers on the Celsius scale, as a
  Pt100's polynomial is, or if errors, deviations or corrections are in °C. 20 °C then enters the formula
  as 20 K, and a result of 0.12 K is 0.12 °C.
- **With neither line,** the sheet is worked out both ways. If they give the same result and the same
  coefficients, rounding apart, it is printed as for `absolute`, like the resistor above. If they differ,
  or only one way has a budget, the run stops with exit 1, names the quantities in °C and offers both lines.

The choice covers the whole sheet, and the program can't tell whether it's the right one. If a sheet
needs both, choose `absolute`, and write in K the values that should have no 273.15 added.

In an uncertainty, or in a unit such as ppm/°C, a degree is simply a kelvin, either way.

## What's proved and what's tested
Each item says what's proved, and then where that proof stops.

- **Dimensions.** Multiplying two dimensions adds their exponents, dividing subtracts them, and a unit's
  power multiplies them. Each fails only if an exponent doesn't fit in 32 bits. In a formula, a power or
  a root multiplies them as floats, and fails just when a product isn't such a whole number.
- **Coefficients' dimensions.** There's a budget only if each step of the formula follows those rules,
  sums add like to like, exponents and functions other than `sqrt` get no dimension, and the whole has
  the output's dimension. Each input in the formula is also checked, and is rejected exactly when a term
  of its coefficient isn't the output's dimension minus its own. A rejection holds its name and both
  dimensions. For that check, a sum whose sides disagree has its left side's dimension, so such a sheet
  may be refused with no input named. Only tested: finding each term's dimension by the chain rule,
  refusing a base with a dimension under an uncertain exponent, the message's words, and the unit
  printed beside a coefficient.
- **Prefixes.** A prefix adds its power of ten to its unit's, and products, quotients and powers of units
  add, subtract and multiply those powers. A reading's power joins its decimal exponent before anything
  is rounded, so 1.1 mV and 1.1e-3 V are the very same float. Only tested: the tables of units and
  prefixes, reading a unit or a number from text, that 0.0011 V is that float too, and converting a
  result to the output's unit.
- **Rows.** Each source that was read has exactly one row, with its own uncertainty, and every input has
  a source. Inputs are in the sheet's order. A `source` line adds one source to the end of one input's,
  and no line replaces an earlier input. A contribution is |sensitivity| × uncertainty, converted and
  rounded. The table is given a line for each row, with its input's reading and that contribution. Only
  tested: that every line of the sheet is read, that a source goes to the input that its line names, and
  writing a number as text.
- **Sources.** A source's standard uncertainty is the sum of its terms over its kind's divisor, and isn't
  negative. Each term after a `±` or a `resolution` went through the checks on an uncertainty, against
  its own input's reading. Only tested: the divisors, that no term is dropped, reading the kind and the
  degrees of freedom, and refusing a label that's used twice.
- **Means.** A mean of n readings is one source, with n − 1 degrees of freedom. Only tested: that the
  reading is the exact mean, and that the uncertainty is s/√n, for readings that share up to 28 digits.
- **Effective degrees of freedom.** They're never fewer than the fewest of any row that contributes.
  Only tested: that they're the formula's, rounded as above, and when they're `inf`.
- **Totals.** The combined uncertainty is all the listed contributions joined by Stet's `hypot`, which
  is √(a² + b²), and then rounded. The expanded one is that times the chosen coverage factor, rounded.
  If a probability sets the factor, it's worked out for the budget's effective degrees of freedom. Only
  tested: the rounding to six digits, that the result is the true root to those digits, reading `-k` and
  the `coverage` line, and that the factor is Student's t, against tables and numerical integration.
- **Uncertainties in °C.** Each term is the stated amount, or that share of what the instrument
  shows. The 273.15 has no part in it, or in converting a contribution to the output's unit. Only
  tested: reading that amount from its line.
- **Bare ratios.** An uncertainty that was read as a bare %, ppm or ppb is taken as an amount only if its
  reading was read as that same one. Only tested: telling from the text that a unit is one of those.
- **The meaning of °C.** The value and the coefficients come from the formula at the readings that the
  sheet's `celsius` line calls for: with the unit's zero added under `absolute`, and without it under
  `plain`. A sheet with °C and no such line has a budget only if it can be worked out both ways, and their results
  and all their coefficients are within an allowance for rounding. Only tested: reading the `celsius`
  line, that the allowance tells a real difference from rounding, and which sums are refused under
  `absolute`.
- **Absolute zero.** No budget takes a reading, any of a mean's readings or a constant in °C for a
  negative number of kelvins, and that check refuses nothing else. Only tested: that the limit is
  -273.15 °C, that it doesn't apply under `plain`, and the message.
- **The value's digits.** Unless the combined uncertainty is 0, the value is rounded to no more digits
  than reach that uncertainty's sixth. If it's below that place, it becomes 0 or one unit of that place.
  Only tested: that the text has just those digits, and is the nearest such number. A `digits` line starts
  from that text.
- **The `digits` line.** The expanded uncertainty becomes the least number with that many digits that's no
  smaller than it was. The value becomes the nearest number that ends at the same place, with a half going
  away from zero. With no such line, or an expanded uncertainty of 0, neither is changed. Only tested:
  reading the line, reading the value back from its text, and writing the two numbers as text.
- **The command.** A sheet that's refused prints nothing on standard output, and exits with 1.

Checked on every run, and proved not to be skipped: an uncertainty that's read isn't negative, and has
its reading's dimension (or none, if it's relative). No step of the formula, and no derivative, is
infinite or NaN. The bound on the value's rounding is no more than the combined uncertainty, unless that
is 0. Under a `digits` line, the value ends no later than that uncertainty's sixth digit, and has moved by
no more than that uncertainty, as far as floats can tell (see NOTES.md).

Only tested, besides the above:
- The formula is read as it's written, and its operators and functions are the usual ones.
- The coefficients are the derivatives. They match those worked out by hand, and finite differences on
  generated formulas. A term that falls below 1e-308 on the way may be lost (see NOTES.md).
- There's no budget on a pole or a corner, such as `tan` at 90°, even if the floats land just beside it.
- That bound is a true one. On generated sheets, the printed value is within its uncertainty of the value
  in exact fractions.
- A `digits` line is refused for its rounding just when it has to be, on generated sheets of a few digits.
  A `coverage` line's factor is refused from 50 up.
- A sound sheet gets a budget. The proofs about a budget would still hold if more sheets were refused.
  The end gauge in the GUM's example H.1 comes out at 32 nm, as it does there.
- Each `celsius` line gives the result and coefficients of the same sheet converted to K by hand.
- The shares, the dominant input, the other columns, which sheets get the shorter page, and the layout.

## The code
src/units has dimensions and conversions, and src/formula parses and differentiates formulas. Neither
knows of the other. src/budget joins them, from sheet to report, and src/main.stet is the command.
