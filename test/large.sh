#!/bin/sh
# Traces and refills large grids with the built program, $PROGRAM. Each is an extreme of one kind.
set -eu

# Takes a name, a width, a height, an awk expression for the cell at x,y, and how many regions
# there are, if that's known.
round_trip() {
  awk -v w="$2" -v h="$3" '
    function min(a, b) { return a < b ? a : b }
    BEGIN {
      srand(1)
      for (y = 0; y < h; y++) {
        for (x = 0; x < w; x++) printf "%d", ('"$4"')
        print ""
      }
    }' > "$1"
  "$PROGRAM" trace "$1" --priority 10 > outlines
  "$PROGRAM" fill outlines > refilled
  cmp refilled "$1"

  totals=$(awk '$1 == "region" { count++; area += $5 } END { printf "%d %d", count, area }' outlines)
  expected="${5:-${totals% *}} $(($2 * $3))"
  [ "$totals" = "$expected" ] || { echo "$1: regions and area are $totals, not $expected"; exit 1; }
}

round_trip noise 700 700 'int(rand() * 4)'
round_trip checkerboard 700 700 '(x + y) % 2' 245001
# The 1s win, so each of their 466 diagonals is a region, as is each of the other 326,667 cells.
round_trip diagonals 700 700 '(x + y) % 3' 327133
round_trip nested 1000 1000 'min(min(x, w - 1 - x), min(y, h - 1 - y)) % 2' 500
round_trip plain 2000 2000 0 1
round_trip wide 300000 1 'x % 2' 300000
round_trip tall 1 300000 'y % 2' 300000
