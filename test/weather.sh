#!/bin/sh
# Runs the built program, $PROGRAM, on full-size logs that have clouds or flares in them.
set -eu
. "$(dirname "$0")/checks.sh"

# Searches the sample with the options $1, after multiplying each flux by $2, a formula in its time t.
search() {
  "$PROGRAM" sample $1 | awk "!/^#/ { t = \$1; printf \"%s %.6f\\n\", t, \$2 * ($2) }" > log
  "$PROGRAM" search log > report
}

# Checks that just one dip was left out, from $1 to $2, give or take $3 days.
expect_cloud() {
  awk -v start="$1" -v end="$2" -v margin="$3" '
    /^Left out a dip/ { count++; is_near = ($9 - start) ^ 2 < margin ^ 2 && ($11 - end) ^ 2 < margin ^ 2 }
    END { exit !(count == 1 && is_near) }
  ' report || fail "one dip, from $1 to $2,"
}

# A cloud that comes and goes gradually doesn't pass for a planet.
search "--depth 0" "1 - 0.1 * exp(-(((t - 2461059.68) / 0.03) ^ 2))"
expect_no_planet
expect_cloud 2461059.615 2461059.745 0.02

# A modest flare doesn't pass for a planet, and no other night loses readings.
search "--depth 0" "1 + 0.03 * ((x = 1 - sqrt((t - 2461061.68) ^ 2) / 0.1) > 0 ? x : 0)"
expect_no_planet
expect_no_dip_left_out
in_flare=$(awk '$1 > 2461061.58 && $1 < 2461061.78' log | wc -l)
awk -v most="$in_flare" '/wild readings/ { count = $3 } END { exit !(count > most / 2 && count <= most) }' report ||
  fail "most of the flare's $in_flare readings to be counted as wild"

# A thin cloud doesn't hide a planet, even if it's no deeper than the planet's transits.
for factor in 0.98 0.99; do
  search "--period 3.3 --seed 2" "t >= 2461081.6 && t <= 2461081.7 ? $factor : 1"
  grep -Eq '^ +1 +3.29996 .* 10 +3[78][.].$' report || fail "the planet first, with all 10 transits,"
  expect_cloud 2461081.6 2461081.7 0.005
done

# Nor does a cloud that lasts all night, and drags the drift down under the night before's transit.
search "--period 8.516 --depth 3 --seed 26" "1 - 0.0517 * exp(-(((t - 2461105.688) / 0.257) ^ 2))"
grep -Eq '^ +1 +8.51' report || fail "the planet first"

# Nor does a short cloud that's paired with a stronger transit. Three transits also fit the double.
search "--period 6.694 --depth 3 --seed 355" "t > 2461073.73 && t < 2461073.796 ? 0.953 : 1"
grep -Eq '^ +1 +13.389.* 3 ' report || fail "the planet first, with its 3 transits,"
expect_cloud 2461073.73 2461073.796 0.005

# A cloud doesn't take the place of a transit that has a night to itself, and so looks like drift.
search "--seed 4393 --period 7.1565 --duration 4.02 --depth 4.687 --drift 2 --readings 5000" \
  "1 - 0.118 * ((x = 1 - sqrt((t - 2461061.69) ^ 2) / 0.057) > 0 ? x : 0)"
grep -q '^   1     7\.15' report || fail "a period of 7.15 days"
expect_cloud 2461061.633 2461061.747 0.02

# Two like clouds don't hide a planet that's seen nine times.
search "" "(NR > 3000 && NR <= 3020) || (NR > 12000 && NR <= 12020) ? 0.9 : 1"
grep -Eq '^ +1 +3.70041 .* 9 ' report || fail "the planet first, with its 9 transits,"
[ "$(grep -c '^Left out' report)" = 2 ] && grep -q 'from 2461017.7915 to 2461017.8125' report &&
  grep -q 'from 2461070.7241 to 2461070.7498' report || fail "both clouds to be named"

# Two like flares don't make a planet, or dips of the clear hours around them.
search "--depth 0" "(start = NR == 5000 || NR == 15000 ? t : start) ? 1 + 0.05 * exp(-12 * (t - start)) : 1"
expect_no_planet
expect_no_dip_left_out
