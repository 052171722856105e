#!/bin/sh
# Times the built program, $PROGRAM, on a busy observer's searches. It keeps its logs and their
# reports in the current folder, so that two builds' reports can be compared.
set -eu

# Copies a sample, with the flux changed by the fraction $1 for a couple of hours after line $2, and
# with uncertainties if $3 is 1.
add_weather() {
  awk -v change="$1" -v line="$2" -v has_errors="$3" '!/^#/ {
    if (NR == line) middle = $1 + 0.03
    factor = middle ? 1 + change * exp(-((($1 - middle) / 0.04) ^ 2)) : 1
    printf "%s %.6f", $1, $2 * factor
    if (has_errors) printf " %.4f", 0.004 + 0.002 * rand()
    print ""
  }'
}

make_logs() {
  "$PROGRAM" sample --readings 100000 --nights 730 --depth 0.5 | add_weather -0.05 41000 0 > long.log

  # Stars 1 to 10 have a planet, of which the last three are seen in just two or three transits.
  star=0
  for period in 1.51 2.12 2.73 3.34 3.95 4.56 5.17 13.3 17.1 14.9 $(yes 0 | head -30); do
    star=$((star + 1))
    if [ "$star" -le 10 ]; then planet="--period $period"; else planet="--depth 0"; fi
    case $star in
      1[1-5]) change=-0.04 ;;
      1[6-9] | 20) change=0.04 ;;
      *) change=0 ;;
    esac
    "$PROGRAM" sample --seed $star $planet | add_weather $change $((star * 700)) $((star % 2)) > star$star.log
  done
}

two_years() { "$PROGRAM" search --periods 60000 long.log; }

survey() { for star in $(seq 40); do "$PROGRAM" search star$star.log; done; }

# Prints the best of five times for the function $1.
measure() {
  for run in 1 2 3 4 5; do
    start=$(date +%s%N)
    $1 > $1.txt
    echo $((($(date +%s%N) - start) / 1000000))
  done | sort -n | sed -n "1s/.*/$1: & ms/p"
}

[ -f star40.log ] || make_logs
measure two_years
measure survey
grep -Eq '^ +1 +3\.(699|700)' two_years.txt
