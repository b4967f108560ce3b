# Reviews

## 2027-01-07, at 5424fe4

### What was tried
- 12,000 drawn sheets, with every function, kind of source, means, °C differences and coverage probabilities,
  and then with a `digits` line. None crashed. About 10,100 had a budget that could be compared with a
  70-digit model. Apart from rounding like bug 1's, each value, row, total, effective degrees of freedom and
  rounding for a certificate agreed, as did k up to 3,000 degrees of freedom.
- By hand: the edges of `coverage`, `digits`, `-k` and the floats' range, powers of 0, large angles, odd
  readings in a mean, and text such as `1,5 V`, `1 000 V` and `1.234(1) V`, which is refused.
- A sheet given twice, cut short, with CR LF, in UTF-16 and through a link, the program's own page as a
  sheet, and a full disk.
- A million readings, 20,000 different degrees of freedom, and 5,000 inputs in °C. Each took under a second.

### Bug 1: rounding can make a coefficient wrong, and the uncertainty too small, with no warning
NOTES.md's rule 4 says that each coefficient is the model's derivative at the readings, and its one exception
is a term below 1e-308. These sheets have no such term, and each exits with 0. The right answer is the
budget given here, or a refusal like the one for a value that needs more digits.

**The uncertainty is 30 % too small.**
```
model d [Hz] = x + g * (f - f0)
input x = 1 Hz ± 0.1 mHz
input g = 0 ± 0.01
input f = 429228004229873.09 Hz ± 0.01 Hz
constant f0 = 429228004229873 Hz
digits 2
```
g's coefficient is f − f0 = 0.09 Hz. So the combined uncertainty is 0.000905539 Hz, and the expanded one is
0.0019 Hz, as the program agrees if f is 0.09 Hz and f0 is 0 Hz. It printed 0.0625, 0.000632949 Hz and
0.0013 Hz.

**The uncertainty and the value vanish.**
```
model d [Hz] = g * (f - f0)
input g = 1 ± 0.01
constant f = 429228004229873.02 Hz
constant f0 = 429228004229873 Hz
```
The coefficient is 0.02 Hz, and the result is 0.02 Hz with a combined uncertainty of 0.0002 Hz. It printed 0
for all three. With `.09` for `.02`, the sheet is refused.

**Shorter readings get wrong digits.** The harm is small in these two.
- `g * (f - f0)` with g = 1 ± 0.1, f = 10000000.0000005 Hz ± 0.01 µHz and a constant f0 = 10 MHz. g's
  coefficient is 5e-07 Hz, and the combined uncertainty is 5.09902e-08 Hz. It printed 4.99189e-07 and
  5.09107e-08 Hz.
- A meter's loading, `model V [V] = Vm * (Rin + Rs) / Rin`, with Vm = 10 V ± 1 µV, Rin = 100 GΩ ± 10 GΩ and
  Rs = 1 mΩ ± 0.1 mΩ. Rin's coefficient is −Vm·Rs/Rin² = -1e-24 V/Ω, which the program prints for
  `Vm * (1 + Rs / Rin)`. It printed -9.9476e-25 V/Ω. The totals are right.

### For the owner to decide
Each of these follows README.md or NOTES.md, but could hurt a user. The likeliest come first.

1. **A `digits` line refuses ordinary sheets** (NOTES.md's open question 1). 1.245 V ± 0.04 V with
   `coverage 3` and `digits 1` exits with 1, where the ticket's rounding gives 1.2 V ± 0.2 V. Of 3,000 drawn
   readings, `digits 1` refused 0.2 % at k = 2, 5 % at k = 3 and 48 % at k = 12.71. `mean(10.02 10.07) V` with
   `coverage 99 %` is refused even with `digits 2`, so the lab has to round by hand again.
2. **Mixing °C and K can put a result 273.15 out, even with no `celsius` line.** `model e [°C] = t - ref`,
   with t = 20.1 °C and ref = 293.15 K, prints -273.05 °C for an error of 0.1 °C. Both meanings of °C give
   that, so it isn't asked to choose. Under `celsius absolute`, 293.15 K plus a correction of 0.1 °C prints
   566.4 K. The only warning is the note that every sheet in °C gets.
3. **A probability can still pass for a factor.** `coverage 0.95` is taken as k = 0.95, which about halves
   the expanded uncertainty that was meant. `± 1 mV, k = 95` makes a source about 48 times too small, though
   the ticket asks for that to be accepted.
4. **An uncertain input can give an uncertainty of 0, with no note.** `L0 * cos(a)`, with a constant
   L0 = 100 mm and a = 0° ± 1°, prints 100 mm ± 0 mm, since propagation is to first order. At 1° the length
   is 0.015 mm less. `x * exp(-800) * 1e300` at 1 ± 0.1 prints 0 ± 0, under rule 4's exception.
5. **A forgotten 2π passes the check of units.** `model f [Hz] = w` with w = 314.159 rad/s prints 314.159 Hz,
   since angles have no dimension.
6. **Some mistakes in units name no input.** SPEC.md asks for the input and both dimensions. With g in m/s,
   `2*pi*sqrt(L / g)` is refused with only the root and the dimension of `L / g`.
7. **Rounding shows where there are 15 digits.** -268.95 °C is listed as 4.19999999999999 K, and
   0.1 °C ± 0 K comes out as 0.100000000000023 °C.
