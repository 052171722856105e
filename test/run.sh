#!/bin/sh
# Runs the built program, $PROGRAM, in an empty folder.
set -eu

"$PROGRAM" sample | "$PROGRAM" search | grep -q '20,000 readings'
