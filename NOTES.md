# Notes

## Open questions
- **What is a coefficient checked against?** The spec doesn't say where the output's dimension comes
  from. If it were worked out from the formula, a wrong formula would agree with itself. So the
  model has to declare the output's unit. Coefficients are always derived, and can't be typed in.
- **Are the "contributions listed in the table" the rounded ones?** They are taken to be, so that an
  auditor who recomputes the combined uncertainty from the page gets the same digits.

## Rules that must always hold
1. Multiplying two quantities adds their exponents, and dividing subtracts them.
2. No budget is printed with a coefficient whose dimension isn't the output's minus the input's. The
   run stops, and names the input and both dimensions.
3. A prefixed unit converts by exactly its power of ten, so writing 1.1 mV for 0.0011 V never changes
   a budget.
4. Each sensitivity coefficient is the model's derivative at the readings. Where there is none, no
   budget is printed.
5. The combined uncertainty is the square root of the sum of the squared contributions in the table,
   and no input is left out of the table.
6. Under either `celsius` line, the 273.15 never enters an input's standard uncertainty.
7. The value never shows a digit past the combined uncertainty's sixth, unless that uncertainty is 0.

## Other rules
- Under `celsius absolute`, a formula that only adds and subtracts temperatures is refused if a value in
  °C would put it 273.15 K out. In other formulas a difference written in °C can't be told from a
  temperature. Under `celsius plain`, no sum is refused for its temperatures.
- A note under the budget names each quantity in °C, even an unused one, and says which zero it was given.
- A relative uncertainty is a share of what the instrument shows, so 1 % of 20 °C is 0.2 K.
- An input that the formula doesn't use is listed with a coefficient of 0, and a note.
- Rows are in the sheet's order. Inputs that tie for the largest contribution are all named as dominant.
- Uncertainties are rounded to six significant digits, and the expanded one is worked out from the
  rounded combined one. The value is shown to the combined one's last place, if a float has that many.
- Terms that are added must have one dimension, and a plain number has none. A function other than
  `sqrt` needs a dimensionless argument, and so does the base of a power whose exponent depends on an
  input. A root must leave whole exponents, so there's no V/√Hz.
- Angles are dimensionless, and their base unit is the radian.
- The chain rule has to hold at each step, so `sqrt(x^4)` at 0 is refused, as `sqrt(x^2)` is.
- `J/kg*K` is refused as ambiguous. `m/s/s` is `m/s^2`.
- Numbers are 64-bit floats. A reading, a product, a quotient, a power or a contribution that isn't
  zero and is outside about 1e-308 to 1e308 is refused. A function's value or a derivative below that
  range may become 0.
- A formula or a unit can nest about 500 levels deep.
