# A 100 Ω resistor, measured at 23.4 °C and corrected to 20 °C.
model R [Ω] = V / I / (1 + alpha * (T - T0))

input V     = 1000.42 mV ± 12 µV
input I     = 10.0021 mA ± 20 ppm of reading
input T     = 23.4 °C    ± 0.2 °C
input alpha = 25 ppm/K   ± 3 ppm/K
constant T0 = 20 °C

coverage 2
