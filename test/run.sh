#!/bin/sh
# Runs the built program, $PROGRAM, at full size: 20,000 readings and 10,000 periods.
set -eu
. "$(dirname "$0")/checks.sh"

"$PROGRAM" sample | "$PROGRAM" search > report
grep -q '^20,000 readings .* 10,000 periods' report
expect_top_period 3.7

# A damaged line is named however far into the log it is, in a file or in a pipe's small pieces.
for line in 3 2901 20002; do
  "$PROGRAM" sample | sed "${line}s/ / x/; 20002s/ / -/" > log
  for reader in '"$PROGRAM" search log' 'dd bs=61 status=none < log | "$PROGRAM" search'; do
    status=0
    eval "$reader" > report 2> message || status=$?
    [ "$status" = 1 ] && [ ! -s report ] && grep -q "^transits: line $line: " message ||
      { echo "expected line $line to be refused, but got:"; cat report message; exit 1; }
  done
done

# A range of periods, at a depth that's less than the noise.
for period in 0.63 1.41 2.9 6.17; do
  "$PROGRAM" sample --period "$period" --depth 0.4 --seed 2 > log
  "$PROGRAM" search log > report
  expect_top_period "$period"
done

# Only two of these transits are seen, an even number of periods apart, so the double fits as well.
"$PROGRAM" sample --period 11.3 --depth 0.4 --seed 2 | "$PROGRAM" search > report
expect_top_period 22.6

"$PROGRAM" sample --depth 0 | "$PROGRAM" search > report
expect_no_planet

# A million readings are rounded more coarsely, and still have to work.
"$PROGRAM" sample --readings 1000000 --depth 0.05 | "$PROGRAM" search > report
expect_top_period 3.7

# A heading before each of them changes nothing.
"$PROGRAM" sample --readings 1000000 --depth 0.05 | awk '{ print "BJD_TDB,rel_flux_T1"; print }' |
  "$PROGRAM" search | cmp - report
