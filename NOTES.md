# Notes

## Open questions
- **What is a coefficient checked against?** The spec doesn't say where the output's dimension comes
  from. If it were worked out from the formula, a wrong formula would agree with itself. So the
  model has to declare the output's unit. Coefficients are always derived, and can't be typed in.
- **Is `3 °C` a temperature or a difference?** A reading, a constant or an output whose whole unit is
  °C is a temperature, so that is 276.15 K. In an uncertainty, or in a unit such as ppm/°C, a degree
  is a step of one kelvin. A difference of temperatures has to be written in K.
- **Are the "contributions listed in the table" the rounded ones?** They are taken to be, so that an
  auditor who recomputes the combined uncertainty from the page gets the same digits.

## Rules that must always hold
1. Multiplying two quantities adds their exponents, and dividing subtracts them.
2. No budget is printed with a coefficient whose dimension isn't the output's minus the input's. The
   run stops, and names the input and both dimensions.
3. A prefixed unit converts by exactly its power of ten, so writing 1.1 mV for 0.0011 V never changes
   a budget.
4. Each sensitivity coefficient is the model's derivative at the readings. Where there is none, no
   budget is printed.
5. The combined uncertainty is the square root of the sum of the squared contributions in the table,
   and no input is left out of the table.
6. The 273.15 K between °C and K is added to a temperature, and never to its uncertainty.
