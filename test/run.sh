#!/bin/sh
# Tests the built program, $PROGRAM, on very large sheets and a very deep one.
set -eu

# Runs a command, saves what it prints in the files out and err, and checks its exit code.
expect_exit() {
  expected_code=$1
  shift
  code=0
  "$@" > out 2> err || code=$?
  if [ "$code" != "$expected_code" ]; then
    echo "$*: expected exit code $expected_code, but got $code: $(cat err)"
    exit 1
  fi
}

expect_text() {
  grep -qF -- "$2" "$1" || { echo "expected '$2' in $1, but got: $(tail "$1")"; exit 1; }
}

# 10,000 equal contributions combine to 100 times one of them.
awk 'BEGIN {
  printf "model U [V] = x1"
  for (i = 2; i <= 10000; i++) printf " + x%d", i
  print ""
  for (i = 1; i <= 10000; i++) print "input x" i " = 500 mV +- 3 uV"
}' > wide
expect_exit 0 "$PROGRAM" wide
[ "$(grep -c '^x[0-9]* .* 3e-06 V ' out)" = 10000 ]
expect_text out 'Value of U                     5000 V'
expect_text out 'Combined standard uncertainty  0.0003 V'

{ cat wide; echo 'digits 2'; } | expect_exit 0 "$PROGRAM"
expect_text out 'Value of U                     5000.00000 V'
expect_text out 'Expanded uncertainty (k = 2)   0.00060 V'

# Each of those 10,000 sums is rounded, which is too much beside an uncertainty of 1 nV.
sed 's/3 uV/10 pV/' wide | expect_exit 1 "$PROGRAM"
expect_text err 'needs more digits'

# 10,000 angles at 0 all drop out, and one note names them.
awk 'BEGIN {
  printf "model y [ppm] = x"
  for (i = 1; i <= 10000; i++) printf " * cos(a%d)", i
  print "\ninput x = 1 +- 0.001"
  for (i = 1; i <= 10000; i++) print "input a" i " = 0 deg +- 1 deg"
}' | expect_exit 0 "$PROGRAM"
expect_text out 'Combined standard uncertainty  1000 ppm'
[ "$(tail -n 1 out | tr ' ' '\n' | grep -c '^a[0-9]')" = 10000 ]

# g's coefficient is 10,000 tenths less 1,000, which is nothing but rounding.
awk 'BEGIN {
  printf "model y [1] = z + g * (-1000"
  for (i = 1; i <= 10000; i++) printf " + 0.1"
  print ")\ninput z = 0 +- 1e-10\ninput g = 0 +- 1"
}' | expect_exit 1 "$PROGRAM"
expect_text err 'more than 0.1 %'

# The mean of 5,000 temperatures, less a reference, gathers rounding at each step. The zero of °C
# drops out of it only if the mean is a true one.
mean_error() {
  awk -v divisor="$1" 'BEGIN {
    printf "model E [K] = (t1"
    for (i = 2; i <= 5000; i++) printf " + t%d", i
    print ") / " divisor " - reference\nconstant reference = 20.2 degC"
    for (i = 1; i <= 5000; i++) print "input t" i " = " (i % 2 ? "20.1" : "20.3") " degC +- 1 K"
  }'
}

mean_error 5000 | expect_exit 0 "$PROGRAM"
expect_text out 'Value of E                     0 K'
mean_error 5000.0001 | expect_exit 1 "$PROGRAM"
expect_text err 'celsius plain'

# Each root halves the uncertainty, which has to stay above the rounding.
nested() {
  awk -v depth="$1" 'BEGIN {
    printf "model y [1] = "
    for (i = 0; i < depth; i++) printf "sqrt("
    printf "x"
    for (i = 0; i < depth; i++) printf ")"
    print "\ninput x = 1 +- 1e150"
  }'
}

nested 499 | expect_exit 0 "$PROGRAM"
nested 1000000 | expect_exit 1 "$PROGRAM"
expect_text err 'nested too deeply'

# 200,000 readings from a counter, whose s/√n is 1 µHz / √199999. One has 100,000 more digits.
awk 'BEGIN {
  printf "model f [Hz] = r\ncoverage 95 %%\ninput r = mean(10000000.000001"
  for (i = 0; i < 100000; i++) printf "0"
  for (i = 2; i <= 200000; i++) printf (i % 2 ? " 10000000.000001" : " 10000000.000003")
  print ") Hz\nsource r timebase ± 1 µHz"
}' | expect_exit 0 "$PROGRAM"
expect_text out 'mean of 200000  10000000.000002 1/s  2.23607e-09 1/s'

# 90,000 equal sources of one input combine to 300 times one of them, and their freedom adds up.
awk 'BEGIN {
  print "model U [V] = x\ninput x = 1 V\ncoverage 99.99 %"
  for (i = 1; i <= 90000; i++) print "source x s" i " +- 2 uV, k = 2, dof = 11"
}' | expect_exit 0 "$PROGRAM"
[ "$(grep -c '^x  *s[0-9]* .* 1e-06 V ' out)" = 90000 ]
expect_text out 'Combined standard uncertainty    0.0003 V'
expect_text out 'Effective degrees of freedom     990000'
expect_text out 'Expanded uncertainty (k = 3.89)  0.001167 V'
