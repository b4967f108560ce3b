# Notes

## Open questions
There are none.

## Rules that must always hold
1. Multiplying two quantities adds their exponents, and dividing subtracts them.
2. No budget is printed with a coefficient whose dimension isn't the output's minus the input's. The
   run stops, and names the input and both dimensions.
3. A prefixed unit converts by exactly its power of ten, so writing 1.1 mV for 0.0011 V never changes
   a budget. The output's prefix never changes a digit, and only moves the decimal point.
4. Each sensitivity coefficient is the model's derivative at the readings, as nearly as rule 6 needs. Where
   there is none, no budget is printed.
5. The combined uncertainty is the square root of the sum of the squared contributions in the table,
   and no input is left out of the table. Each source of uncertainty has exactly one row.
6. Rounding never spoils a result. The printed combined uncertainty is within 0.1 % of the one on paper, so
   it's 0 only if that is. Unless it's 0, the printed value is no further than that from the value on paper,
   and shows no digit past its sixth.
7. A `digits` line never makes the expanded uncertainty smaller by more than 0.05 %. It ends that uncertainty
   and the value at the same decimal place, unless the uncertainty is 0.
8. No budget depends on a zero for °C that its sheet didn't choose, and the 273.15 never enters an input's
   standard uncertainty.
9. No budget takes a bare %, ppm or ppb as an amount of a reading in another unit.
10. A mean's reading is the exact mean, as if it were typed. Its uncertainty is right to six digits,
    however many digits its readings share.
11. The effective degrees of freedom are never fewer than the fewest of any row that contributes.
12. A sheet with no `source` line, mean, sum of terms, kind, `dof` or coverage probability has no Source,
    Kind or Dof column, and no line for the effective degrees of freedom.

## Other rules
### Reading a sheet
- A line, and so a comment, ends at any of Unicode's line breaks, including a lone CR. A tab is read
  and printed as a space.
- `J/kg*K` is refused as ambiguous, and `m/s/s` is `m/s^2`. Parentheses around a whole unit change nothing,
  so `(%)` is a bare %, but `ppm/K` and `%^1` aren't bare.
- A formula or a unit can nest about 500 levels deep.
- A relative uncertainty is a share of what the instrument shows, or of the mean, so 1 % of 20 °C is 0.2 K.
- A label may be any name, even `pi` or a quantity's.
- The N of `dof = N` is written in digits alone, so `12.0`, `1e3` and `inf` are refused. The number after
  `digits` is just `1` or `2`, so `02`, `+2` and `2.0` are refused.
- A sheet has one `coverage` line at most. The line is checked even if `-k` overrides it, and a probability
  there calls for the longer page either way.

### Dimensions
- Terms that are added must have one dimension, and a plain number has none. A function other than
  `sqrt` needs a dimensionless argument, and so does the base of a power whose exponent depends on an
  input. A root must leave whole exponents, so there's no V/√Hz. An angle's base unit is the radian.
- A coefficient is checked against the unit that the model declares for its output, since a wrong formula
  would agree with itself. If no coefficient's dimension can be shown to be wrong, the message quotes the step
  and gives the dimension at fault: `sqrt(L / g)` with g in m/s, `exp(t)` with t in s, or `(V + R0) * I` with
  R0 a constant in Ω.

### Values in °C
- Under `celsius absolute`, only a formula that just adds and subtracts temperatures, with one of them in °C,
  is refused for being 273.15 K out. A value in K may be a temperature or a difference at each place where it
  appears, so `a + b - k + k` passes.
- With no `celsius` line, a sheet that has no budget either way gets the message that it would under
  `absolute`. The two ways may differ only by the floats' rounding, so a real difference is refused even if
  it's too small to print, or is in the coefficient of an input whose uncertainty is 0. Only the absolute way,
  which is printed, needs the digits for rule 6.

### The page
- An input that the formula doesn't use is listed with a coefficient of 0, and a note. Another note names
  each quantity in °C, even an unused one, and says which zero it was given.
- A source's k and a coverage probability are printed as numbers, like the coverage factor, so `k = 2.00`
  is listed as `k = 2`. A row shows its own degrees of freedom even if they're a million or more.
- A row contributes if its printed contribution isn't 0.
- Under a `digits` line, a value that rounds to zero at the tens or above is written `0`.

### Rounding
- **Poles and corners.** A step that's within its rounding of one is taken to be on it, and is refused, as
  are `tan` at 90°, and `1 / (a - b - c)` or `sqrt(a - b - c)` at 10.3, 10.1 and 0.2. The chain rule has to hold
  at each step, so `sqrt(x^4)` at 0 is refused too. A corner only counts if an input leads to it, so a root of
  constants is refused only if rounding takes it below 0, or for rule 6.
- **Rule 6 takes each step's rounding at its worst,** so a sheet may be refused though its roundings happen to
  cancel, as `g * (a + b - c)` is at 0.1, 0.2 and 0.3 if only g is uncertain. It goes by the uncertainty that
  would be printed. So `sin(x)` at 90° ± 1° has one of 1e-18, and is refused, while `cos(x)` at 0° has exactly 0.
- **What's exact.** For the value, only a whole number of up to 15 digits in the formula is exact, and a reading
  or a constant of 0. For the uncertainty, so is a reading or a constant that's a whole number below 10^15 in base
  units, with no 273.15 added and no unit such as h or °. So are a whole number that plain arithmetic makes of
  exact ones, cos(0), a product with an exact 0, and `T - T0` or `T / T0` if the two are the same number in the
  same unit, prefixes apart.
- **Ties.** A value, a contribution, a share or a combined uncertainty that no float can tell from a half may
  round either way. Effective degrees of freedom that are exactly on a half in their sixth digit round up. A
  temperature within about 3e-14 K of -273.15 °C is taken to be on it. A `digits` line may move the value by
  exactly the combined uncertainty, so 2.5 ± 0.5 is stated as 3 ± 1. A value that's within its floats' rounding of
  that limit is taken to be on it, if that rounding is at most 5 millionths of the uncertainty.
- **Digits.** The value stops short of the uncertainty's last place if a float hasn't that many digits. Where 15
  are shown, rounding may show too, so 0.1 °C ± 0 K comes out as 0.100000000000023 °C.
- **Range.** A number that isn't 0 has to be from about 1e-308 to 1e308 in size. That goes for each reading, mean
  and uncertainty, each product, quotient and power, each coefficient, and a unit's size apart from its power of
  ten, so `h^90` is refused. The totals have to fit without the output's power of ten, and the value and the
  contributions both with and without it.
- **Underflow.** Any other term may become 0 below that range, which counts as rounding for rule 6. So
  `x + exp(-800) * 1e300` is refused if x is known to 1e-30. `1 - exp(-x)` is refused from about 708 to 745, and has
  a coefficient of 0 above that. If x is the only input, rule 6 refuses it from about 34 up, at ± 1.

### Which mistake is reported
- `source` lines are read after all the others, so a mistake in another line comes first.
- Then come a value below absolute zero, a step with no value, and the dimensions, in that order.
- Rounding comes last: the value's, the combined uncertainty's, and then a `digits` line's.
