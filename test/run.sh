#!/bin/sh
# Runs the built program, $PROGRAM, at full size: 20,000 readings and 10,000 periods.
set -eu

# Checks that the top candidate in the file `report` is within 0.1% of the period $1.
expect_top_period() {
  awk -v period="$1" '
    $1 == 1 && $2 > 0.999 * period && $2 < 1.001 * period { found = 1 }
    END { exit !found }
  ' report || { echo "expected a period of $1 in:"; cat report; exit 1; }
}

"$PROGRAM" sample | "$PROGRAM" search > report
grep -q '^20,000 readings .* 10,000 periods' report
expect_top_period 3.7

# A range of periods, at a depth that's less than the noise.
for period in 0.63 1.41 2.9 6.17; do
  "$PROGRAM" sample --period "$period" --depth 0.4 --seed 2 > log
  "$PROGRAM" search log > report
  expect_top_period "$period"
done

# Only two of these transits are seen, an even number of periods apart, so the double fits as well.
"$PROGRAM" sample --period 11.3 --depth 0.4 --seed 2 | "$PROGRAM" search > report
expect_top_period 22.6

"$PROGRAM" sample --depth 0 | "$PROGRAM" search | grep -q '^Noise alone'

# A million readings are rounded more coarsely, and still have to work.
"$PROGRAM" sample --readings 1000000 --depth 0.05 | "$PROGRAM" search > report
expect_top_period 3.7
