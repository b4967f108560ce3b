model R [Ω] = V / I
input V = mean(1000.41 1000.44 1000.42 1000.41) mV
source V meter ± 8 ppm of reading + 2 µV, rectangular
source V display resolution 0.01 mV
input I = 10.0021 mA ± 12 ppm of reading, k = 2, dof = 12
coverage 95 %
