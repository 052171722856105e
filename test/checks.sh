# What the scripts expect of the file `report`. This has no #! line, so it isn't run by itself.

fail() { echo "expected $1 in:"; cat report; exit 1; }

expect_line() { grep -qF "$1" report || fail "\"$1\""; }

expect_no_planet() { grep -q '^Noise alone' report || fail "no score of 7 or more"; }

expect_nothing_left_out() { ! grep -q '^Left out' report || fail "nothing to be left out"; }

expect_no_dip_left_out() { ! grep -q '^Left out a dip' report || fail "no dip"; }

# Checks that the top candidate is within 0.1% of the period $1.
expect_top_period() {
  awk -v period="$1" '
    $1 == 1 && $2 > 0.999 * period && $2 < 1.001 * period { found = 1 }
    END { exit !found }
  ' report || fail "a period of $1"
}
