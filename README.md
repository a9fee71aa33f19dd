# Pixel Outline Tracer

Turns a text grid of labeled cells into nested outlines along the cell edges, fills outlines back
into a grid, and draws them as SVG. Each shared border is stored once, so moving it changes the
shapes on both sides.

Build it with `stet build -o outline`.

    outline trace [FILE] [--priority LABELS]           print the outlines of a grid
    outline fill [FILE]                                print the grid that some outlines describe
    outline svg [FILE] [--palette FILE] [--scale N]    draw some outlines as SVG

Each reads standard input if FILE is missing or `-`. The exit code is 1 for invalid input, 2 for a
wrong option, a bad palette or a file that can't be read, and 3 if the output couldn't be written.
A closed pipe, as with `| head`, ends it quietly with 141. An option that's given twice is wrong,
even with the same value, and is refused before any file is read.

## Tracing
A grid has a line for each row, and a cell is one Unicode code point. So combining accents, flags
and skin tones are refused. So are emoji with a hidden code point, such as ❤️, which ends in U+FE0F,
and the message names that code point. ⬛ and ⬜ are often pasted with one, and work once it's
removed. Other emoji, such as 🟥 and 👍, are labels.

Two like cells that touch only at a corner connect there just when their label outranks the labels
of both other cells. `--priority` lists labels from the highest down. Unlisted ones come after
those, with the lower code point first. The list has no separators, since a comma can be a label.
If it starts with a dash, write it as `--priority=-#`.

    $ printf '.....\n..#..\n.#o#.\n..#..\n.....\n' > diamond.txt
    $ ./outline trace diamond.txt --priority '#'
    size 5 5

    border 1 left outside right 1 points 0,0 5,0 5,5 0,5 0,0
    border 2 left 1 right 2 points 2,1 3,1 3,2 4,2 4,3 3,3 3,4 2,4 2,3 1,3 1,2 2,2 2,1
    border 3 left 2 right 3 points 2,2 3,2 3,3 2,3 2,2

    region 1 '.' area 20 outer +1 hole -2
      region 2 '#' area 4 outer +2 hole -3
        region 3 'o' area 1 outer +3

With `--priority '.#'`, the dots outrank the diamond, which is then four separate regions.

- **size** is the width and the height. A point is `x,y`, from `0,0` at the top left, with y
  growing downward.
- A **border** runs from one junction to the next, or is a loop. A junction is where three or more
  labels meet, counting the outside as one, and no two cells connect diagonally. `left` and `right`
  are the regions that you'd have beside you if you walked its points on screen.
- A **region** is indented under the innermost region that surrounds it. Its area is the number of
  its own cells. It has one `outer` ring and a ring for each `hole`. A ring lists borders end to
  end, `+` forward and `-` backward, so that the region is always on the right. Regions are numbered
  in the reading order of their first cells.

## Editing and filling
You can move, add or remove points, change labels, and add or remove borders and regions, with any
numbers and in any order. Lines have to stay horizontal or vertical. `fill` ignores areas and
indents, so leave them as they are. A line's first ring has to be called `outer` and the rest
`hole`, but their directions needn't match those words: `fill` goes by the direction. It refuses an
open ring, a gap or an overlap, and says where.

    $ ./outline trace diamond.txt --priority '#' | sed "s/region 3 'o'/region 3 'x'/" | ./outline fill
    .....
    ..#..
    .#x#.
    ..#..
    .....

### Adding a shape
A region's line may stop after its label, or after its area. `fill` and `svg` then work out its
rings from the borders that name it. So to add a shape, draw its border clockwise with the new
region on the right, give that region a line, and delete each neighbor's rings, from `outer` on.

    $ printf '.....\n.....\n.....\n' | ./outline trace | sed 's/ outer .*//' > sea.txt
    $ echo "border 2 left 1 right 2 points 1,1 4,1 4,2 1,2 1,1" >> sea.txt
    $ echo "region 2 '#'" >> sea.txt
    $ cat sea.txt
    size 5 3

    border 1 left outside right 1 points 0,0 5,0 5,3 0,3 0,0

    region 1 '.' area 15
    border 2 left 1 right 2 points 1,1 4,1 4,2 1,2 1,1
    region 2 '#'
    $ ./outline fill sea.txt
    .....
    .###.
    .....

- Borders are joined at their ends. If the shape touches an old border along an edge, split that
  border there, and name the new region on the part that they share.
- Holes and separate pieces get rings too. In the SVG, they're in the order of their lowest border
  numbers.
- A file may mix regions with and without rings, but a line that has `outer` has to list them all.
- If a region's borders don't join up, you're told its line, a point where they stop, and a point
  where more of them start than end, as they're walked with the region on the right. If there's just
  one gap, those are its two ends.
- A region that no border names is refused too.

## From a grid to an SVG
`svg` takes the outline files that `fill` does, traced or edited, and refuses the rest in the same
words.

    $ printf "'.' none\n'#' #000000\n'o' #ffcc00\n" > colors.txt
    $ ./outline trace diamond.txt --priority '#' | ./outline svg --palette colors.txt
    <svg xmlns="http://www.w3.org/2000/svg" width="50" height="50" viewBox="0 0 5 5" shape-rendering="crispEdges">
      <g data-label="#" fill="#000000">
        <path id="region-2" d="M2 1H3V2H4V3H3V4H2V3H1V2H2Z M2 2V3H3V2Z"/>
      </g>
      <g data-label="o" fill="#ffcc00">
        <path id="region-3" d="M2 2H3V3H2Z"/>
      </g>
    </svg>

- Each label is a group, in order of code point, and each of its regions is a path, in order of
  number. The regions and their numbers are the file's own.
- `--scale` is how many pixels wide a cell is: a whole number from 1 to 10000, and 10 by default.
  It only changes `width` and `height`.
- A **palette** has a line for each label, quoted as in an outline file, then spaces and a color. A
  color is `#` and six hex digits, or `none`, which leaves that label out.
- Without a palette color, 🟥 is #ff0000, 🟧 #ff8000, 🟨 #ffff00, 🟩 #00a000, 🟦 #0000ff, 🟪 #800080,
  🟫 #804000, ⬛ #000000 and ⬜ #ffffff. Any other label's color is the last six hex digits of its
  code point times 0x9E3779, so it's the same in every frame of an animation.

## Time and memory
All three commands hold the whole grid in memory. At 2,000 by 2,000 cells, a picture with large
shapes takes under a second and 80 MB, and pure noise about 10 seconds and 1.6 GB. Nothing caps
that, and a few lines of outlines can describe a huge grid, so give `fill` and `svg` a memory limit
if you don't trust their input. Without a file's rings, `svg` takes about as long, and `fill` about
a quarter longer.

## What's proved, and what's tested
The proofs hold for every grid, priority list, outline file and palette, as long as memory doesn't
run out. They're about the shapes that the program works out. The text that it reads and prints is
mostly only tested, so a whole trip through `trace` and `fill`, or to an SVG, rests on tests too.

**Tracing**
- Filling the traced borders gives back the grid, cell for cell.
- Two like cells that touch only at a corner connect there just when their label outranks both other
  cells, by your priority list and then by the lower code point. So two shapes never cross, a
  checkerboard always has one winner, and a thin line of the first listed label never falls apart.
- A border never cuts between two cells that connect at a corner.
- Two cells share a region just when a chain of like cells joins them, by shared edges or by corners
  where they connect.
- Regions are numbered in the reading order of their first cells, and a region's area is the number
  of its cells.
- Every edge between two regions is on exactly one border. That border is an unbroken line, and
  names the region on each side. It has no junction but at its ends, and either both of those are
  junctions or it's a loop.
- A region's rings are closed, and have each of its borders once. Together they go once around each
  of its cells, and around no other.
- A region's outer ring goes around its own cells and those of the regions below it in the tree, and
  no others. So a region's parent is the innermost one whose outer ring goes around it.

**Writing outlines**
- `trace` traces the grid that it read, by the priority list that you gave.
- A border's points are on the grid, and lead along exactly its edges. Its line reads back as the
  same border, with the same region on each side.
- The tree's order has each region once, under its parent and one level deeper.

**Filling edited outlines**
- No edge can be drawn twice.
- Written rings are accepted just when they're closed, and each border is once in the rings of each
  region that it names. That doesn't apply to a region that leaves its rings out.
- Such a region is accepted just when valid rings could have been written for it, and the rings that
  it's given are valid.
- If its borders don't join up, more of them end than start at the first point that's worked out for
  the message, and more start than end at the second.
- Leaving out the rings of any regions, in a file that fills, doesn't change its grid. Reading the
  shortened lines is only tested.
- Once its rings are accepted, a file fills just when every cell is in a region that has a label,
  and the borders are exactly the edges between regions, each naming the region on either side.
- `fill` prints nothing for a file that fails any of those checks. If it succeeds, what it printed
  is the grid that it filled.

**Drawing**
- `svg` reads a file as the same shapes that `fill` does, and prints nothing unless they fill.
- In any file that fills, each cell has one region's rings around it, once, and no other's. That
  region has the label that `fill` gives the cell.
- The points worked out for a ring go around the same cells as the ring, in the same direction.
  They're joined by horizontal and vertical lines, and start and end at the leftmost of the topmost.
- The drawing order has each region once, by label and then by number.

**No crashes**
- No command panics, on any input. That takes the system's input and output on trust.
- Tracing, reading outlines, reading a palette and filling always finish.

**Only tested**
- Reading and printing a grid, and which labels and priority lists are refused.
- That `trace` prints every border and region that it found, and that `fill` reads them all back.
  That includes all of the `size` and `region` lines: labels, areas, rings and indents. Random grids
  go through `trace` and `fill`.
- That shortening a region's line drops its rings, and changes nothing else. Random edits are filled
  with and without their rings.
- That a border has no needless points, and that siblings print in order.
- Where a region's borders are divided into rings: that each hole has a ring of its own, and that a
  region that only touches itself at a junction has no hole there.
- That `svg` draws every file that fills, and that the SVG shows that grid: each region's path, with
  all of its rings, in the right group and color. A small SVG viewer in the tests paints it for
  every 3 by 3 grid of three labels, and for random grids and edits.
- That a path has its rings as written, or else in order of border number, with points only where
  they turn, and that reordering a file's lines doesn't change the SVG.
- That the SVG is well-formed XML. The spelling of every possible label is checked.
- Which palettes and scales are refused, and that `svg` refuses a file in the same words as `fill`.
- That a repeated option is refused.
- That `fill` refuses an edit only for a fault that its rings have. Random edits are compared with a
  model that paints the rings.
- The wording of errors, the places that they name, and the exit codes. The same model checks the
  cell that's named for a gap or an overlap, the line and points for borders that don't join up, the
  borders and lines for an edge that's drawn twice, and whether it's a region's line or one of its
  rings that's missing.
- That an outline file from before corners of three labels could connect fills to the same grid.
- That borders which repeat edges can't make `fill` use more memory than the grid and the file need.
- That a long priority list doesn't slow tracing down.
- That the built program handles grids of up to four million cells, and up to a million without
  their rings.

Regions, borders, rings and the tree are also compared with a plain model, on every 3 by 3 grid of
three labels and on random larger ones, with whole, partial and empty priority lists. In that model,
a region surrounds another if there's no way out past it, which checks the proof's meaning of it.
