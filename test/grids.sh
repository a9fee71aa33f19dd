# Read by the scripts that need large grids. It has no #! line, so it isn't run as a test itself.

# Prints a grid. Takes a width, a height and an awk expression for the cell at x,y, which may use
# w, h, min and rand.
make_grid() {
  awk -v w="$1" -v h="$2" '
    function min(a, b) { return a < b ? a : b }
    BEGIN {
      srand(1)
      for (y = 0; y < h; y++) {
        for (x = 0; x < w; x++) printf "%d", ('"$3"')
        print ""
      }
    }'
}
