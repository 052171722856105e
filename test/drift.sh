#!/bin/sh
# Runs the built program, $PROGRAM, on full-size logs whose drift is hard to measure.
set -eu
. "$(dirname "$0")/checks.sh"

# The first night of a second season doesn't pass for a transit or a flare.
for seed in 38 22; do
  "$PROGRAM" sample --depth 0 --nights 500 --readings 40000 --seed $seed |
    awk '!/^#/ && int($1 - 2461000.25) % 365 < 125' | "$PROGRAM" search --periods 40000 > report
  expect_no_planet
  expect_nothing_left_out
done

# Nor does rounding, in magnitudes with two decimals.
for noise in 0.5 1; do
  "$PROGRAM" sample --depth 0 --noise $noise |
    awk '!/^#/ { printf "%s %.2f\n", $1, 12 - 2.5 * log($2) / log(10) }' |
    "$PROGRAM" search --magnitudes > report
  expect_no_planet
  expect_nothing_left_out
done

# Transits that fill most of a night, or of several in a row, aren't taken for the drift.
while read -r period options; do
  "$PROGRAM" sample --period "$period" $options | "$PROGRAM" search > report
  expect_top_period "$period"
  expect_nothing_left_out
done <<END
1.033 --duration 3.5 --depth 5 --seed 70
0.996 --duration 4 --depth 5 --seed 11
3.3568 --duration 4.96 --depth 15.312 --nights 60 --seed 2158
14.8135 --duration 6.69 --depth 6.707 --drift 0 --seed 674
5.8018 --duration 7.12 --depth 2.084 --nights 60 --seed 814
END

# The wider look that finds those doesn't turn a flare on a steep drift into a planet.
"$PROGRAM" sample --depth 0 --readings 3000 --nights 15 --drift 3 --seed 2361 |
  awk '!/^#/ { printf "%s %.6f\n", $1, $2 * ($1 > 2461000.6885 && $1 < 2461000.863 ? 1.047 : 1) }' |
  "$PROGRAM" search > report
expect_no_planet

# Nor do noisy nights among the precise ones, when their uncertainties say how noisy they are.
for seed in 1 7; do
  "$PROGRAM" sample --depth 0 --noise 0.2 --drift 0 --seed $seed |
    awk '!/^#/ {
      k = int($1 - 0.25) % 5 < 3 ? 6 : 1
      printf "%s %.6f %.3f\n", $1, 1 + k * ($2 - 1) + 0.01 * sin($1 / 6.4), k * 0.002
    }' | "$PROGRAM" search > report
  expect_no_planet
  expect_nothing_left_out
done

# With no noise, what's left of the drift stands out. Its bright readings aren't taken for dips.
"$PROGRAM" sample --depth 0 --noise 0 --readings 300000 | timeout 60 "$PROGRAM" search > report ||
  fail "a report within a minute"
