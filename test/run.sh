#!/bin/sh
# Runs the built program, $PROGRAM, in an empty folder.
set -eu

printf 'ab\nba\n' > checker
"$PROGRAM" trace checker > outlines
grep -qx 'size 2 2' outlines
