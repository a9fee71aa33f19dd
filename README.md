# Pixel Outline Tracer

Turns a text grid of labeled cells into nested outlines along the cell edges, and fills outlines
back into a grid. Each shared border is stored once, so moving it changes the shapes on both sides.

Build it with `stet build -o outline`.

    outline trace [FILE] [--priority LABELS]    print the outlines of a grid
    outline fill [FILE]                         print the grid that some outlines describe

Both read standard input if FILE is missing or `-`. The exit code is 1 for invalid input, 2 for a
wrong option or a file that can't be read, and 3 if the output couldn't be written.

## Tracing
A grid has a line for each row and a character for each cell. Where four cells meet like a
checkerboard, the label that comes first in `--priority` connects diagonally.

    $ printf '.....\n..#..\n.#.#.\n..#..\n.....\n' > diamond.txt
    $ ./outline trace diamond.txt --priority '#.'
    size 5 5

    border 1 left outside right 1 points 0,0 5,0 5,5 0,5 0,0
    border 2 left 1 right 2 points 2,1 3,1 3,2 4,2 4,3 3,3 3,4 2,4 2,3 1,3 1,2 2,2 2,1
    border 3 left 2 right 3 points 2,2 3,2 3,3 2,3 2,2

    region 1 '.' area 20 outer +1 hole -2
      region 2 '#' area 4 outer +2 hole -3
        region 3 '.' area 1 outer +3

With `--priority '.#'`, the dots connect instead, and the diamond is four separate regions.

- **size** is the width and the height. A point is `x,y`, from `0,0` at the top left, with y
  growing downward.
- A **border** runs from one junction to the next, or is a loop. A junction is where three or more
  labels meet, counting the outside as one. `left` and `right` are the regions that you'd have
  beside you if you walked its points on screen.
- A **region** is indented under the innermost region that surrounds it. Its area is the number of
  its own cells. It has one `outer` ring and a ring for each `hole`. A ring lists borders end to
  end, `+` forward and `-` backward, so that the region is always on the right.

## Editing and filling
You can move, add or remove points, change labels, and add or remove borders and regions, with any
numbers and in any order. Lines have to stay horizontal or vertical. `fill` ignores areas and
indents, so leave them as they are. It refuses an open ring, a gap or an overlap, and says where.

    $ ./outline trace diamond.txt --priority '#.' | sed "s/region 3 '.'/region 3 'o'/" | ./outline fill
    .....
    ..#..
    .#o#.
    ..#..
    .....

Both commands hold the whole grid in memory. At 2,000 by 2,000 cells, a picture with large shapes
takes under a second and 80 MB, and pure noise about 7 seconds and 1.4 GB.

## What's proved, and what's tested
Proved for every grid and priority list, of any run that doesn't panic, hang or run out of memory:
- Filling the traced borders gives back the grid, cell for cell.
- At a checkerboard corner, exactly one label connects, and it's the one with the higher priority.
  Two cells share a region just when a chain of shared edges and won corners joins them.
- Every edge between two regions is on exactly one border. That border is an unbroken line, and
  names the region on each side.
- A region's area is the number of its cells.
- Whatever borders it's given, filling succeeds only if every cell is in a region, and each edge
  between two regions is on exactly one border, which names both.

Those are about the values in memory. The rest is only tested:
- Reading and printing the text of grids and outlines, and the check of an edited file's rings.
- That borders break at junctions and nowhere else, that rings are closed and go around exactly
  their region, and the tree. These are compared with a plain model, on every 3 by 3 grid of three
  labels and on random larger ones.
- That the commands finish without a panic, including on grids of up to four million cells.
