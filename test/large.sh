#!/bin/sh
# Traces, refills and draws large grids with the built program, $PROGRAM. Each is an extreme of one
# kind.
set -eu
. "$(dirname "$0")/grids.sh"

# Prints how many paths an SVG has, and the area that they cover.
measure_paths() {
  grep '<path' "$1" | cut -d '"' -f 4 | sed 's/^/P/' | tr -d '\n' | awk '
    BEGIN { RS = "Z" }
    {
      if (/^P/) count++
      gsub(/[PM]/, "")
      gsub(/[HV]/, " & ")
      x = $1
      y = $2
      for (at = 3; at < NF; at += 2) {
        if ($at == "H") { x = $(at + 1) } else { area += x * ($(at + 1) - y); y = $(at + 1) }
      }
      area += x * ($2 - y)
    }
    END { printf "%d %d", count, area }'
}

# Takes a name, a width, a height, an awk expression for the cell at x,y, and how many regions
# there are, if that's known.
round_trip() {
  make_grid "$2" "$3" "$4" > "$1"
  "$PROGRAM" trace "$1" --priority 10 > outlines
  "$PROGRAM" fill outlines > refilled
  cmp refilled "$1"

  totals=$(awk '$1 == "region" { count++; area += $5 } END { printf "%d %d", count, area }' outlines)
  expected="${5:-${totals% *}} $(($2 * $3))"
  [ "$totals" = "$expected" ] || { echo "$1: regions and area are $totals, not $expected"; exit 1; }

  "$PROGRAM" svg outlines > drawing
  drawn=$(measure_paths drawing)
  [ "$drawn" = "$expected" ] || { echo "$1: paths and area are $drawn, not $expected"; exit 1; }
}

round_trip noise 700 700 'int(rand() * 4)'
round_trip checkerboard 700 700 '(x + y) % 2' 245001
# The 1s win, so each of their 466 diagonals is a region, as is each of the other 326,667 cells.
round_trip diagonals 700 700 '(x + y) % 3' 327133
round_trip nested 1000 1000 'min(min(x, w - 1 - x), min(y, h - 1 - y)) % 2' 500
round_trip plain 2000 2000 0 1
round_trip wide 300000 1 'x % 2' 300000
round_trip tall 1 300000 'y % 2' 300000

# Each of the 65,536 characters from U+F0000 is a label, and has a line in the palette.
LC_ALL=C awk 'BEGIN {
  for (n = 0; n < 65536; n++) {
    label = sprintf("%c%c%c%c", 243, 176 + int(n / 4096), 128 + int(n / 64) % 64, 128 + n % 64)
    printf "%s%s", label, (n % 256 == 255 ? "\n" : "") > "labels"
    printf "%c%s%c #%06X\n", 39, label, 39, n > "colors"
    printf "#%06x\n", n > "fills"
  }
}'
"$PROGRAM" trace labels | "$PROGRAM" svg --palette colors > drawing
grep '<g' drawing | cut -d '"' -f 4 | cmp - fills
[ "$(measure_paths drawing)" = "65536 65536" ]
