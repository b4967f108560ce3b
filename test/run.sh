#!/bin/sh
# Tests the built program, $PROGRAM, on a very large sheet and a very deep one.
set -eu

# Runs a command, saves what it prints in the files out and err, and checks its exit code.
expect_exit() {
  expected_code=$1
  shift
  code=0
  "$@" > out 2> err || code=$?
  if [ "$code" != "$expected_code" ]; then
    echo "$*: expected exit code $expected_code, but got $code: $(cat err)"
    exit 1
  fi
}

expect_text() {
  grep -qF -- "$2" "$1" || { echo "expected '$2' in $1, but got: $(tail "$1")"; exit 1; }
}

# 10,000 equal contributions combine to 100 times one of them.
awk 'BEGIN {
  printf "model U [V] = x1"
  for (i = 2; i <= 10000; i++) printf " + x%d", i
  print ""
  for (i = 1; i <= 10000; i++) print "input x" i " = 500 mV +- 3 uV"
}' > wide
expect_exit 0 "$PROGRAM" wide
[ "$(grep -c '^x[0-9]* .* 3e-06 V ' out)" = 10000 ]
expect_text out 'Value of U                     5000 V'
expect_text out 'Combined standard uncertainty  0.0003 V'

nested() {
  awk -v depth="$1" 'BEGIN {
    printf "model y [1] = "
    for (i = 0; i < depth; i++) printf "sqrt("
    printf "x"
    for (i = 0; i < depth; i++) printf ")"
    print "\ninput x = 1 +- 1"
  }'
}

nested 499 | expect_exit 0 "$PROGRAM"
nested 1000000 | expect_exit 1 "$PROGRAM"
expect_text err 'nested too deeply'
