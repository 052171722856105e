#!/bin/sh
# Runs the built program, $PROGRAM, at full size: 20,000 readings and 10,000 periods.
set -eu

# Checks that the top candidate in the file `report` is within 0.1% of the period $1.
expect_top_period() {
  awk -v period="$1" '
    $1 == 1 && $2 > 0.999 * period && $2 < 1.001 * period { found = 1 }
    END { exit !found }
  ' report || { echo "expected a period of $1 in:"; cat report; exit 1; }
}

"$PROGRAM" sample | "$PROGRAM" search > report
grep -q '^20,000 readings .* 10,000 periods' report
expect_top_period 3.7
