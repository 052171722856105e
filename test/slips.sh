#!/bin/sh
# Runs the built program, $PROGRAM, on full-size logs that have a slip in them.
set -eu
. "$(dirname "$0")/checks.sh"

# The sample in magnitudes, without --magnitudes.
"$PROGRAM" sample | awk '!/^#/ { printf "%s %.6f\n", $1, 11 - 2.5 * log($2) / log(10) }' |
  "$PROGRAM" search > report
expect_line 'These look like magnitudes.'

# The sample, with the first digit of one time dropped.
"$PROGRAM" sample | sed '3s/^.[^ ]*/461000.5/' | "$PROGRAM" search > report
expect_line "Check the log's first and last times, 461000.5000 and 24611"

# A sample with no planet, pasted twice.
"$PROGRAM" sample --depth 0 --seed 5 > log
cat log log | "$PROGRAM" search > report
expect_line 'Found 20,000 duplicate readings.'

# A million readings share one time, and are out of order. Only $count of them are different, in
# their brightness or else in their uncertainty.
for count in 1 750000; do
  for format in '5 1.%06d\n' '5 1 0.01%06d\n'; do
    awk -v count=$count -v format="$format" \
      'BEGIN { for (i = 0; i < 1000000; i++) printf format, i * 7919 % count }' > log
    timeout 30 "$PROGRAM" search --max-period 2 log > report
    expect_line "Found $([ $count = 1 ] && echo 999,999 || echo 250,000) duplicate readings."
  done
done
