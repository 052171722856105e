#!/bin/sh
# Runs the built program, $PROGRAM, on full-size logs whose wild readings are hard to tell.
set -eu
. "$(dirname "$0")/checks.sh"

# Twenty bad frames, in magnitudes with two decimals, are wild and don't pass for a planet.
"$PROGRAM" sample --depth 0 --noise 0.3 |
  awk '!/^#/ { printf "%s %.2f\n", $1, 12 - 2.5 * log($2) / log(10) + (NR % 1000 == 500) * 0.3 }' |
  "$PROGRAM" search --magnitudes > report
expect_no_planet
grep -q '^Left out 20 wild' report || fail "20 wild readings"

# Hazy nights, whose uncertainties say how noisy they are, lose no readings.
"$PROGRAM" sample --depth 0 --drift 0 |
  awk '!/^#/ { k = int($1 - 0.25) % 9 ? 1 : 10; printf "%s %.6f %.3f\n", $1, 1 + k * ($2 - 1), k * 0.005 }' |
  "$PROGRAM" search > report
expect_no_planet
expect_nothing_left_out

# Nor is there a planet if each uncertainty is the standard error of five frames.
"$PROGRAM" sample --depth 0 | awk '!/^#/ {
  if ($1 - last > 0.1) n = t = f = q = 0
  last = $1; n++; t += $1; f += $2; q += $2 * $2
  if (n == 5) { printf "%.6f %.6f %.6f\n", t / 5, f / 5, sqrt((q - f * f / 5) / 20); n = t = f = q = 0 }
}' | "$PROGRAM" search > report
expect_no_planet
expect_nothing_left_out
