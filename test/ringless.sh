#!/bin/sh
# Fills and draws large outlines without their rings, with the built program, $PROGRAM. Searching
# through a region's borders, or through the file's for each region, would take many minutes.
set -eu
. "$(dirname "$0")/grids.sh"

# Takes a name, a width, a height and an awk expression for the cell at x,y.
refill() {
  make_grid "$2" "$3" "$4" > "$1"
  "$PROGRAM" trace "$1" > outlines

  # The lines are reversed, so that the borders aren't in order of number.
  { head -n 1 outlines; sed '1d; s/ outer .*//' outlines | tac; } > ringless
  timeout 60 "$PROGRAM" fill ringless | cmp - "$1"
}

# Takes the same, for a grid whose borders can be joined in only one way.
redraw() {
  refill "$@"
  "$PROGRAM" svg outlines > drawing
  timeout 60 "$PROGRAM" svg ringless | cmp - drawing
}

refill many_regions 700 700 'int(rand() * 4)'
redraw many_holes 1001 1001 'x % 2 * (y % 2)'
redraw long_ring 300000 2 'y * (1 + x % 2)'

# Takes a sed script that spoils the last file, and a pattern for the refusal.
refuse() {
  sed "$1" ringless > spoiled
  code=0
  timeout 60 "$PROGRAM" fill spoiled > printed 2> refusal || code=$?
  [ "$code" = 1 ] && [ ! -s printed ] && grep -q "$2" refusal || { cat refusal; exit 1; }
}

# Region 1 is the top row, with 300,000 borders below it. Border 1 is the last to be read.
refuse '/^border .* 1 right .* points 150000,1 150001,1$/d' 'leads to 150000,1, .* end at 150001,1$'
refuse '$a border 9999999 left 1 right 2 points 0,1 1,1' "it's already on border 1, on line [0-9]*$"
