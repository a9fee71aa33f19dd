#!/bin/sh
# Runs the built program, $PROGRAM, in an empty folder.
set -eu

expect_exit() {
  expected=$1
  shift
  code=0
  "$@" || code=$?
  [ "$code" = "$expected" ] || { echo "$*: expected exit code $expected, but got $code" >&2; exit 1; }
}

printf '.....\n..#..\n.#.#.\n..#..\n.....\n' > diamond
"$PROGRAM" trace diamond --priority '#.' > outlines
grep -qx "    region 3 '.' area 1 outer +3" outlines
"$PROGRAM" fill outlines | cmp - diamond
"$PROGRAM" trace --priority '.#' < diamond | "$PROGRAM" fill | cmp - diamond

printf "'.' none\n'#' #AABBCC\n" > colors
"$PROGRAM" svg --palette colors < outlines > drawing
[ "$(grep '<g' drawing)" = '  <g data-label="#" fill="#aabbcc">' ]

expect_exit 1 "$PROGRAM" fill diamond
expect_exit 1 "$PROGRAM" svg diamond
expect_exit 2 "$PROGRAM" svg outlines --palette diamond
expect_exit 2 "$PROGRAM" trace missing
expect_exit 2 "$PROGRAM"
expect_exit 0 "$PROGRAM" --help
if [ -w /dev/full ]; then
  expect_exit 3 "$PROGRAM" trace diamond > /dev/full
  expect_exit 3 "$PROGRAM" fill outlines > /dev/full
  expect_exit 3 "$PROGRAM" svg outlines > /dev/full
fi
