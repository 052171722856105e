#!/bin/sh
# Runs the built program, $PROGRAM, on full-size logs whose drift is hard to measure.
set -eu

fail() { echo "expected $1 in:"; cat report; exit 1; }

expect_nothing_left_out() { ! grep -q '^Left out' report || fail "nothing to be left out"; }

expect_no_planet() { grep -q '^Noise alone' report || fail "no score of 7 or more"; }

# The first night of a second season doesn't pass for a transit or a flare.
for seed in 38 22; do
  "$PROGRAM" sample --depth 0 --nights 500 --readings 40000 --seed $seed |
    awk '!/^#/ && int($1 - 2461000.25) % 365 < 125' | "$PROGRAM" search --periods 40000 > report
  expect_no_planet
  expect_nothing_left_out
done

# Nor does rounding, in magnitudes with two decimals.
for noise in 0.5 1; do
  "$PROGRAM" sample --depth 0 --noise $noise |
    awk '!/^#/ { printf "%s %.2f\n", $1, 12 - 2.5 * log($2) / log(10) }' |
    "$PROGRAM" search --magnitudes > report
  expect_no_planet
  expect_nothing_left_out
done
