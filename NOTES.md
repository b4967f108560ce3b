# Notes

## Open questions
There are none.

## Rules that must always hold
1. Multiplying two quantities adds their exponents, and dividing subtracts them.
2. No budget is printed with a coefficient whose dimension isn't the output's minus the input's. The
   run stops, and names the input and both dimensions.
3. A prefixed unit converts by exactly its power of ten, so writing 1.1 mV for 0.0011 V never changes
   a budget. The output's prefix never changes a digit, and only moves the decimal point.
4. Each sensitivity coefficient is the model's derivative at the readings. Where there is none, no
   budget is printed. Rounding may give it wrong digits, and a term below 1e-308 on the way may become 0,
   but only as far as rule 16 allows.
5. The combined uncertainty is the square root of the sum of the squared contributions in the table,
   and no input is left out of the table. Each source of uncertainty has exactly one row.
6. Under either `celsius` line, the 273.15 never enters an input's standard uncertainty.
7. The value never shows a digit past the combined uncertainty's sixth, unless that uncertainty is 0.
8. No budget depends on a zero for °C that its sheet didn't choose.
9. No budget takes a bare %, ppm or ppb as an amount of a reading in another unit.
10. The printed value is never further from the value on paper than the combined standard uncertainty,
    unless that is 0.
11. The effective degrees of freedom are never fewer than the fewest of any row that contributes.
12. A sheet with no `source` line, mean, sum of terms, kind, `dof` or coverage probability has no Source,
    Kind or Dof column, and no line for the effective degrees of freedom.
13. A mean's reading is the exact mean, as if it were typed. Its uncertainty is right to six digits,
    however many digits its readings share.
14. A `digits` line never makes the expanded uncertainty smaller by more than 0.05 %.
15. With a `digits` line, the value and the expanded uncertainty end at the same decimal place, unless
    that uncertainty is 0.
16. The printed combined uncertainty is within 0.1 % of the one on paper, so it's 0 only if that is.

## Other rules
- A coefficient is checked against the unit that the model declares for its output, since a wrong
  formula would agree with itself. Coefficients are always derived, and can't be typed in.
- A mistake in the dimensions names an input and both dimensions only if a coefficient's dimension can be
  worked out, and is wrong. Otherwise the message quotes the step, and gives the dimension at fault:
  `sqrt(L / g)` with g in m/s, `exp(t)` with t in s, or `(V + R0) * I` with R0 a constant in Ω. A step
  with no value, such as `acos(L)` at 2 m, is reported before any of those.
- The combined uncertainty comes from the contributions as printed, so that an auditor who recomputes it
  from the page gets the same digits.
- Under `celsius absolute`, a formula that only adds and subtracts temperatures is refused if a value in
  °C would put it 273.15 K out. A value in K is allowed to be a temperature or a difference at each place
  where it appears, so `a + b - k + k` passes, and a sum with no reading in °C isn't checked. In other
  formulas a difference written in °C can't be told from a temperature. Under `celsius plain`, no sum is
  refused for its temperatures.
- A value below absolute zero is reported before any mistake in the formula's value or dimensions. It's
  compared as a float, so one that's within about 3e-14 K of -273.15 °C is taken to be on it.
- A sheet with no `celsius` line that has no budget either way gets the message that it would under
  `celsius absolute`. If either line would give it a budget, it is asked to choose.
- "The same, rounding apart" means the rounding of floats, and not of the printed page. So with no `celsius`
  line, a real difference is refused even if it's too small to print, or is in the coefficient of an input
  whose uncertainty is 0.
- A note under the budget names each quantity in °C, even an unused one, and says which zero it was given.
- A relative uncertainty is a share of what the instrument shows, so 1 % of 20 °C is 0.2 K.
- Parentheses around a whole unit change nothing, so `(%)` is a bare %. `ppm/K` and `%^1` aren't bare.
- An input that the formula doesn't use is listed with a coefficient of 0, and a note.
- `source` lines are read after all the others, so a mistake in another line is reported first.
- A label only has to differ from its input's other labels, so it may be `pi` or a quantity's name.
- The N of `dof = N` is written in digits alone, so `12.0`, `1e3` and `inf` are refused. A row shows its
  own N even if that's a million or more.
- A row contributes if its printed contribution isn't 0. Effective degrees of freedom that are exactly
  on a half in their sixth digit round up.
- A source's k and a coverage probability are printed as numbers, like the coverage factor, so `k = 2.00`
  is listed as `k = 2`.
- A sheet has one `coverage` line at most, whether it gives a factor or a probability. If `-k` overrides it, a
  factor below 1 or of 50 or more is still refused, and a probability still calls for rule 12's columns.
- The number after `digits` is written as just `1` or `2`, so `02`, `+2` and `2.0` are refused.
- Under a `digits` line, a value that rounds to zero at the tens or above is written `0`.
- A share `of reading` is a share of the mean, if the input is one. Each of a mean's readings has to be
  in a float's range, as the mean and its uncertainty do.
- The value is shown to the combined uncertainty's last place, if a float has that many. A value, a
  contribution, a share or a combined uncertainty that no float can tell from a half may round either way.
- Terms that are added must have one dimension, and a plain number has none. A function other than
  `sqrt` needs a dimensionless argument, and so does the base of a power whose exponent depends on an
  input. A root must leave whole exponents, so there's no V/√Hz.
- Angles are dimensionless, and their base unit is the radian.
- The chain rule has to hold at each step, so `sqrt(x^4)` at 0 is refused, as `sqrt(x^2)` is.
- A step that's within its rounding of a pole or a corner is taken to be on it, and is refused.
  Examples are `tan` at 90°, and `1 / (a - b - c)` or `sqrt(a - b - c)` at 10.3, 10.1 and 0.2. Rounding is
  taken as about a part in 10^15 of each number on the way. A corner only counts if an input leads to it, so
  that root keeps its budget if a, b and c are constants, unless rounding takes it below 0. Its rounding still
  counts for rules 10 and 16.
- For rule 10, each step's rounding is taken at its worst, so a sheet may be refused though its roundings
  happen to cancel. A whole number of up to 15 digits in the formula is exact, but a constant never is,
  unless it's 0. A term that became 0 below 1e-308 counts as rounding, so `x + exp(-800) * 1e300` is
  refused if x is known to 1e-30. This refusal comes after every other, but rule 16's and then those for a
  `digits` line's rounding.
- Rule 16 takes rounding at its worst too, so `g * (a + b - c)` at 0.1, 0.2 and 0.3 is refused if only g is
  uncertain. But here a reading or a constant is exact if it's a whole number below 10^15 in base units, with no
  273.15 added and no unit such as h or °. So are a whole number that plain arithmetic makes of exact ones,
  cos(0), a product with an exact 0, and `T - T0` or `T / T0` if the two are the same number in the same unit,
  prefixes apart.
- Under a `digits` line, rule 10 lets the value move by exactly the combined uncertainty, so 2.5 ± 0.5 is
  stated as 3 ± 1. A value that's within its floats' rounding of that limit is taken to be on it, if that
  rounding is at most 5 millionths of the uncertainty. More rounding than that is taken at its worst.
- Rule 10 goes by the uncertainty that would be printed, even if it's 0 on paper. So `sin(x)` at 90° ± 1°,
  with no other input, has one of 1e-18, and is refused. `cos(x)` at 0° has exactly 0, and has a budget
  with a note.
- With no `celsius` line, the absolute way is the one that's printed, so only it needs the digits.
- A line, and so a comment, ends at any of Unicode's line breaks, including a lone CR. A tab is read
  and printed as a space.
- `J/kg*K` is refused as ambiguous. `m/s/s` is `m/s^2`.
- Numbers are 64-bit floats. A reading, a product, a quotient, a power, a coefficient or a contribution
  that isn't zero and is outside about 1e-308 to 1e308 is refused. A term on the way may instead become
  0, even if a later step scales it back up, as in `x + exp(-800) * 1e300`. So `1 - exp(-x)` is refused
  from about 708 to 745, and has a coefficient of 0 above that. If x is the only input, rules 10 and 16 refuse
  it from about 34 up, at ± 1.
- The totals have to be in that range without the output's power of ten, so in V if it's in kV. The value and
  the contributions have to be in it both with and without.
- A unit is refused if its size is outside that range, apart from its power of ten, as `h^90` is.
- A formula or a unit can nest about 500 levels deep.
