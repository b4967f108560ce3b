# Reviews

Each review describes the commit that it names. Bugs 1 to 3 have been dealt with since, as have item 8, item 3's
`coverage 0.95` and item 4. The owner chose to keep item 1's refusals.

## 2027-01-07, at 5424fe4

### What was tried
- 12,000 drawn sheets, with every function, kind of source, means, °C differences and coverage probabilities,
  and then with a `digits` line. None crashed. About 10,100 had a budget that could be compared with a
  70-digit model. Apart from rounding like bug 1's, each value, row, total, effective degrees of freedom and
  rounding for a certificate agreed, as did k up to 3,000 degrees of freedom.
- By hand: the edges of `coverage`, `digits`, `-k` and the floats' range, powers of 0, large angles, odd
  readings in a mean, and text such as `1,5 V`, `1 000 V` and `1.234(1) V`, which is refused.
- A sheet given twice, cut short, with CR LF, in UTF-16 and through a link, the program's own page as a
  sheet, and a full disk.
- A million readings, 20,000 different degrees of freedom, and 5,000 inputs in °C. Each took under a second.

### Bug 1: rounding can make a coefficient wrong, and the uncertainty too small, with no warning
NOTES.md's rule 4 says that each coefficient is the model's derivative at the readings, and its one exception
is a term below 1e-308. These sheets have no such term, and each exits with 0. The right answer is the
budget given here, or a refusal like the one for a value that needs more digits.

**The uncertainty is 30 % too small.**
```
model d [Hz] = x + g * (f - f0)
input x = 1 Hz ± 0.1 mHz
input g = 0 ± 0.01
input f = 429228004229873.09 Hz ± 0.01 Hz
constant f0 = 429228004229873 Hz
digits 2
```
g's coefficient is f − f0 = 0.09 Hz. So the combined uncertainty is 0.000905539 Hz, and the expanded one is
0.0019 Hz, as the program agrees if f is 0.09 Hz and f0 is 0 Hz. It printed 0.0625, 0.000632949 Hz and
0.0013 Hz.

**The uncertainty and the value vanish.**
```
model d [Hz] = g * (f - f0)
input g = 1 ± 0.01
constant f = 429228004229873.02 Hz
constant f0 = 429228004229873 Hz
```
The coefficient is 0.02 Hz, and the result is 0.02 Hz with a combined uncertainty of 0.0002 Hz. It printed 0
for all three. With `.09` for `.02`, the sheet is refused.

**Shorter readings get wrong digits.** The harm is small in these two.
- `g * (f - f0)` with g = 1 ± 0.1, f = 10000000.0000005 Hz ± 0.01 µHz and a constant f0 = 10 MHz. g's
  coefficient is 5e-07 Hz, and the combined uncertainty is 5.09902e-08 Hz. It printed 4.99189e-07 and
  5.09107e-08 Hz.
- A meter's loading, `model V [V] = Vm * (Rin + Rs) / Rin`, with Vm = 10 V ± 1 µV, Rin = 100 GΩ ± 10 GΩ and
  Rs = 1 mΩ ± 0.1 mΩ. Rin's coefficient is −Vm·Rs/Rin² = -1e-24 V/Ω, which the program prints for
  `Vm * (1 + Rs / Rin)`. It printed -9.9476e-25 V/Ω. The totals are right.

### For the owner to decide
Each of these follows README.md or NOTES.md, but could hurt a user. The likeliest come first.

1. **A `digits` line refuses ordinary sheets** (NOTES.md's open question 1). 1.245 V ± 0.04 V with
   `coverage 3` and `digits 1` exits with 1, where the ticket's rounding gives 1.2 V ± 0.2 V. Of 3,000 drawn
   readings, `digits 1` refused 0.2 % at k = 2, 5 % at k = 3 and 48 % at k = 12.71. `mean(10.02 10.07) V` with
   `coverage 99 %` is refused even with `digits 2`, so the lab has to round by hand again.
2. **Mixing °C and K can put a result 273.15 out, even with no `celsius` line.** `model e [°C] = t - ref`,
   with t = 20.1 °C and ref = 293.15 K, prints -273.05 °C for an error of 0.1 °C. Both meanings of °C give
   that, so it isn't asked to choose. Under `celsius absolute`, 293.15 K plus a correction of 0.1 °C prints
   566.4 K. The only warning is the note that every sheet in °C gets.
3. **A probability can still pass for a factor.** `coverage 0.95` is taken as k = 0.95, which about halves
   the expanded uncertainty that was meant. `± 1 mV, k = 95` makes a source about 48 times too small, though
   the ticket asks for that to be accepted.
4. **An uncertain input can give an uncertainty of 0, with no note.** `L0 * cos(a)`, with a constant
   L0 = 100 mm and a = 0° ± 1°, prints 100 mm ± 0 mm, since propagation is to first order. At 1° the length
   is 0.015 mm less. `x * exp(-800) * 1e300` at 1 ± 0.1 prints 0 ± 0, under rule 4's exception.
5. **A forgotten 2π passes the check of units.** `model f [Hz] = w` with w = 314.159 rad/s prints 314.159 Hz,
   since angles have no dimension.
6. **Some mistakes in units name no input.** SPEC.md asks for the input and both dimensions. With g in m/s,
   `2*pi*sqrt(L / g)` is refused with only the root and the dimension of `L / g`.
7. **Rounding shows where there are 15 digits.** -268.95 °C is listed as 4.19999999999999 K, and
   0.1 °C ± 0 K comes out as 0.100000000000023 °C.

## 2027-01-07, at 2ddf1b3

This looked where the review above didn't. It found two small bugs. Bug 1 is still open, and is the worst.

### What was tried
- 60,000 sheets damaged with stray characters, extreme numbers and extreme units. None crashed or was slow.
- Every unit in README.md but °C, with every prefix, and then in compound units: 15,000 sheets, against a
  separate table. The coefficients, their printed units and the contributions agreed. Where a quarter of them
  had a wrong dimension, the refusal named the inputs and the right dimensions. 33 were refused for their range.
- 10,000 sheets rewritten with their lines shuffled, with other prefixes on the readings, and with another on
  the output. Only the last changed a total (bug 2).
- 20,000 formulas that the zero of °C drops out of, with no `celsius` line and with `celsius plain`. They
  differed only where the uncertainty was 0 or near the floats' rounding.
- 1,500 coverage factors, most for 2,500 to 999,999 degrees of freedom, against Student's t. All were right.
- By hand: a Pt100, a thermistor, a dew point, Planck's law, the GUM's example H.2, odd file names, two files,
  and closed or non-blocking input and output. `--help` to a full disk exits with 101, and not README.md's 3.
- 200,000 terms or constants took under a second. 20,000 inputs that are each a mean took 7 s.

### Bug 2: the output's prefix can change the result's digits
NOTES.md's rule 3 says that a prefix converts by exactly its power of ten, and so never changes a budget. A
result in mV should have the same digits as in V. Where a number is on a half in its last printed place, it may
not. NOTES.md lets a half round either way only in the combined uncertainty.
```
model y [V] = x
input x = 10 V ± 48.0002 mV
coverage 2.5
digits 2
```
This prints an expanded uncertainty of **0.12 V**, and with `[mV]` it prints **130 mV**. Before the `digits`
line it's exactly 0.1200005 V, which is printed as 0.12 V, but as 120.001 mV. Either would do, if both agreed.

The value can differ too. `a * g`, with a = 4.860425 V ± 0.00043 V and g = 3.891 ± 0.0009, prints 18.91191368 V,
but 18911.91367 mV.

The harm is small. A last digit under the table differed in 575 of the 10,000 sheets: about 19 % of those with
k = 2.5, 3 % with k = 3, and 0.5 % with k = 2. In none of them did that change what `digits 2` states, and the
sheet above was built so that it would.

### Bug 3: a root on its corner isn't refused if it has only constants
NOTES.md says that `sqrt(a - b - c)` at 10.3, 10.1 and 0.2 is taken to be on its corner, and is refused.
```
model y [1] = x + sqrt(a - b - c)
input x = 1 ± 1e-6
constant a = 10.3
constant b = 10.1
constant c = 0.2
```
The right answer is that refusal, or else the value 1. It printed 1.00000003248, and exited with 0. With 0.3,
0.1 and 0.2 it's refused. The error is within the uncertainty, so it may be enough to correct NOTES.md.

### For the owner to decide
These carry on from the list above. No document rules them out, but each could hurt a user, and exits with 0.

8. **A `digits` line can overstate an uncertainty by a whole step.** 10 V ± 0.4 V at k = 1.96, with
   `coverage 95 %` and `digits 1`, is stated as ± 0.5 V. It's 0.4 V on paper, but 0.400001 V as printed, and the
   ticket says to round that up. Of the 90 amounts from 0.10 to 0.99, given and restated at the same k with
   `digits 2`, 18 grew at k = 1.96, 23 at k = 3, and none at k = 2.
9. **Digits grouped by spaces become extra readings in a mean.** `mean(1 000.41 1 000.44) mV` gives 0.7125 mV
   where 1000.425 mV was meant, and `mean(10.000 12 10.000 15) V` gives 11.75 V. The only sign is `mean of 4`,
   since the page doesn't list the readings. A lone `1 000.41 mV` is refused.
10. **The usual `* 100` in a formula for % is applied twice.** `model e [%] = (a - b) / b * 100`, at 10.01 V and
    10 V, prints 10 % for an error of 0.1 %. The same goes for `* 1e6` and ppm. README.md doesn't warn of it.
11. **A forgotten % passes before `of reading`.** `± 0.05 of reading` is taken as 5 %, which is 100 times a
    data sheet's 0.05 %. README.md doesn't give that form.
12. **Correlated inputs can make the uncertainty too small, and the page doesn't say that it assumes none.** The
    reactance in the GUM's example H.2, from three means, gets 0.201 Ω where its five sets of readings give
    0.295 Ω. `a + b`, each with a source `meter ± 1 mV`, gets 1.41 mV, where one meter's shared error gives 2 mV.
13. **Under `celsius absolute`, a difference in °C passes in a product.** `L0 * (1 + alpha * dT)`, with 100 mm,
    11.5 ppm/K and dT = 0.5 °C, prints 100.3147 mm for 100.0006 mm. As in 2, it gets only the usual note.
14. **A kind that's written as a label is ignored.** `source x rectangular ± 1 mV` and
    `source x resolution ± 1 mV` are standard uncertainties, so they're 1.7 and 3.5 times too large. The row
    shows the word under Source, and `standard` under Kind.
15. **Equal readings give a certificate an uncertainty of 0.** `mean(10.01 10.01 10.01) V` with no other source
    prints 0 V at 95 %, with no note that the display's resolution is missing.
