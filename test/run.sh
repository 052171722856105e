#!/bin/sh
# Runs the built program, $PROGRAM, in an empty folder.
set -eu

printf '1 1\n2 1\n' | "$PROGRAM" search | grep -q '2 readings'
