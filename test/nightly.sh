#!/bin/sh
# Runs the built program, $PROGRAM, on full-size seasons whose nights differ.
set -eu
. "$(dirname "$0")/checks.sh"

# Searches the sample with the options $2, by the option $1. Each night gets its own zero point, and
# one in five is four times as noisy. For --airmass, each also dims toward the horizon. The usual
# periods are far enough apart to smear a transit, and cost it up to a tenth of its depth.
search() {
  "$PROGRAM" sample --drift 0 $2 | awk -v option="$1" '!/^#/ {
    night = int($1 - 0.25) - 2461000
    flux = $2 * (1 + 0.03 * sin(night * night))
    if (night % 5 == 2) flux *= 1 + 0.067 * (++count * 0.6180339887 % 1 - 0.5)
    if (option == "--nightly") { printf "%s %.6f\n", $1, flux; next }
    airmass = 1 / (0.15 + 0.8 * cos(6.283 * ($1 % 1 - 0.7)))
    printf "%s %.6f %.4f\n", $1, flux * exp(-(0.15 + 0.1 * cos(7 * night)) * airmass), airmass
  }' | timeout 60 "$PROGRAM" search "$1" --periods 40000 > report
}

# Checks that the top candidate has a period of 2.9 days, and nothing's left out. Saves its depth.
expect_planet() {
  awk '$1 == 1 && $2 > 2.897 && $2 < 2.903 { print $3; found = 1 } END { exit !found }' report >> depths ||
    fail "the planet first"
  expect_nothing_left_out
}

# Checks that the saved depths average 1%. Even without the options, a box that's a little too wide
# gives about 0.97, and noise alone moves one season's by 0.04 with --airmass.
expect_depth() {
  awk '{ sum += $1 } END { exit !(sum / NR > 0.93 && sum / NR < 1.03) }' depths ||
    { echo "expected depths of about 1 in:"; cat depths; exit 1; }
  rm depths
}

for option in --nightly --airmass; do
  for seed in $(seq 20); do
    search $option "--seed $seed --depth 0"
    expect_no_planet
    search $option "--seed $seed --period 2.9"
    expect_planet
  done
  expect_depth

  search $option "--readings 1000000 --period 2.9"
  expect_planet
  expect_depth
done

# A deep planet isn't called noise in a sparse log, or lost if it's seen just twice.
"$PROGRAM" sample --seed 163 --period 7.608 --readings 2000 --duration 2.2 --depth 20 |
  "$PROGRAM" search --nightly > report
grep -Eq '^ +1 +38[.]038.* 19[.]4.* 42[.].$' report || fail "a depth of 19.4% and a score of 42"

"$PROGRAM" sample --seed 58 --period 16.615 --depth 10 |
  awk '!/^#/ { printf "%s %s %.3f\n", $1, $2, 1.05 + 25 * (($1 - 0.5) % 1 - 0.17) ^ 2 }' |
  "$PROGRAM" search --airmass > report
grep -Eq '^ +1 +16[.]60661 .* 121[.].$' report || fail "a period of 16.60661 days and a score of 121"
