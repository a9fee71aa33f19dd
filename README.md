# Pixel Outline Tracer

This command turns pixel art, or any text grid of labeled cells, into outlines that you can edit as
shapes. It can then fill the outlines back into a grid, or draw them as SVG. Each shared border is
stored once, so moving it changes the shapes on both sides.

Build it with `stet build -o outline`. Its main job is `trace`, which prints a grid's borders and
the regions that they enclose. Here a thin diamond of `#` surrounds an `o`:

    $ printf '.....\n..#..\n.#o#.\n..#..\n.....\n' > diamond.txt
    $ ./outline trace diamond.txt --priority '#'
    size 5 5

    border 1 left outside right 1 points 0,0 5,0 5,5 0,5 0,0
    border 2 left 1 right 2 points 2,1 3,1 3,2 4,2 4,3 3,3 3,4 2,4 2,3 1,3 1,2 2,2 2,1
    border 3 left 2 right 3 points 2,2 3,2 3,3 2,3 2,2

    region 1 '.' area 20 outer +1 hole -2
      region 2 '#' area 4 outer +2 hole -3
        region 3 'o' area 1 outer +3

There are three commands:

    outline trace [FILE] [--priority LABELS]           print the outlines of a grid
    outline fill [FILE]                                print the grid that some outlines describe
    outline svg [FILE] [--palette FILE] [--scale N]    draw some outlines as SVG

Each reads standard input if FILE is missing or `-`. The exit code is 1 for invalid input, 2 for a
wrong option, a bad palette or a file that can't be read, 3 if the output couldn't be written, and
102 if memory ran out. A closed pipe, as with `| head`, ends it quietly with 141. An option that's
given twice is wrong, even with the same value, and is refused before any file is read.

## Tracing
A grid has a line for each row, and a cell is one Unicode code point. So combining accents, flags
and skin tones are refused. So are emoji with a hidden code point, such as ❤️, which ends in U+FE0F,
and the message names that code point. ⬛ and ⬜ are often pasted with one, and work once it's
removed. Other emoji, such as 🟥 and 👍, are labels.

Two like cells that touch only at a corner connect there just when their label outranks the labels
of both other cells. `--priority` lists labels from the highest down. Unlisted ones come after
those, with the lower code point first. The list has no separators, since a comma can be a label.
If it starts with a dash, write it as `--priority=-#`.

In the example above, `#` outranks the other labels, so the diamond is one region. With
`--priority '.#'`, the dots outrank it, and it's four separate regions.

The output has three kinds of line:
- **size** is the width and the height. A point is `x,y`, from `0,0` at the top left, with y
  growing downward.
- A **border** runs from one junction to the next, or is a loop. A junction is where three or more
  labels meet, counting the outside as one, and no two cells connect diagonally. `left` and `right`
  are the regions that you'd have beside you if you walked its points on screen.
- A **region** is indented under the innermost region that surrounds it. Its area is the number of
  its own cells. It has one `outer` ring and a ring for each `hole`. A ring lists borders end to
  end, `+` forward and `-` backward, so that the region is always on the right. Regions are numbered
  in the reading order of their first cells.

## Editing and filling
You can move, add or remove points, change labels, and add or remove borders and regions, with any
numbers and in any order. Lines have to stay horizontal or vertical. `fill` ignores areas and
indents, so leave them as they are. A line's first ring has to be called `outer` and the rest
`hole`, but their directions needn't match those words: `fill` goes by the direction. It refuses an
open ring, a gap or an overlap, and says where.

    $ ./outline trace diamond.txt --priority '#' | sed "s/region 3 'o'/region 3 'x'/" | ./outline fill
    .....
    ..#..
    .#x#.
    ..#..
    .....

### Adding a shape
A region's line may stop after its label, or after its area. `fill` and `svg` then work out its
rings from the borders that name it. So to add a shape, draw its border clockwise with the new
region on the right, give that region a line, and delete each neighbor's rings, from `outer` on.

    $ printf '.....\n.....\n.....\n' | ./outline trace | sed 's/ outer .*//' > sea.txt
    $ echo "border 2 left 1 right 2 points 1,1 4,1 4,2 1,2 1,1" >> sea.txt
    $ echo "region 2 '#'" >> sea.txt
    $ cat sea.txt
    size 5 3

    border 1 left outside right 1 points 0,0 5,0 5,3 0,3 0,0

    region 1 '.' area 15
    border 2 left 1 right 2 points 1,1 4,1 4,2 1,2 1,1
    region 2 '#'
    $ ./outline fill sea.txt
    .....
    .###.
    .....

- Borders are joined at their ends. If the shape touches an old border along an edge, split that
  border there, and name the new region on the part that they share.
- Holes and separate pieces get rings too. In the SVG, they're in the order of their lowest border
  numbers.
- A file may mix regions with and without rings, but a line that has `outer` has to list them all.
- If a region's borders don't join up, you're told its line, a point where they stop, and a point
  where more of them start than end, as they're walked with the region on the right. If there's just
  one gap, those are its two ends.
- A region that no border names is refused too.

## From a grid to an SVG
`svg` takes the outline files that `fill` does, traced or edited, and refuses the rest in the same
words.

    $ printf "'.' none\n'#' #000000\n'o' #ffcc00\n" > colors.txt
    $ ./outline trace diamond.txt --priority '#' | ./outline svg --palette colors.txt
    <svg xmlns="http://www.w3.org/2000/svg" width="50" height="50" viewBox="0 0 5 5" shape-rendering="crispEdges">
      <g data-label="#" fill="#000000">
        <path id="region-2" d="M2 1H3V2H4V3H3V4H2V3H1V2H2Z M2 2V3H3V2Z"/>
      </g>
      <g data-label="o" fill="#ffcc00">
        <path id="region-3" d="M2 2H3V3H2Z"/>
      </g>
    </svg>

- Each label is a group, in order of code point, and each of its regions is a path, in order of
  number. The regions and their numbers are the file's own.
- `--scale` is how many pixels wide a cell is: a whole number from 1 to 10000, and 10 by default.
  It only changes `width` and `height`.
- A **palette** has a line for each label, quoted as in an outline file, then spaces and a color. A
  color is `#` and six hex digits, or `none`, which leaves that label out.
- Without a palette color, 🟥 is #ff0000, 🟧 #ff8000, 🟨 #ffff00, 🟩 #00a000, 🟦 #0000ff, 🟪 #800080,
  🟫 #804000, ⬛ #000000 and ⬜ #ffffff. Any other label's color is the last six hex digits of its
  code point times 0x9E3779, so it's the same in every frame of an animation.

## Time and memory
All three commands hold the whole grid in memory. At 2,000 by 2,000 cells, a picture with large
shapes takes under a second and 80 MB. On noise with ten labels, `fill` takes about 10 seconds and
2.2 GB, and `svg` about 16 seconds and 2.3 GB. Without its rings, a traced file takes up to about a
third longer, but one region of a million shuffled borders takes twice as long to fill.

Nothing caps memory, and a few lines of outlines can describe a huge grid. So give `fill` and `svg`
a memory limit if you don't trust their input.

## What's proved, and what's only tested
The proofs are about the shapes that the program works out, and not about most of the text that it
reads and prints. So a whole trip from a grid's text to a filled grid or an SVG rests on tests too.

These things are proved for every input, as long as memory doesn't run out:
- Filling the traced borders gives back the grid, cell for cell.
- Cells connect at a corner just as the priority rule says, so two shapes never cross.
- Every edge between two regions is on exactly one traced border, which names the region on each
  side.
- A traced region's rings are closed and go around exactly its cells, and its area is the number of
  those. Its parent in the tree is the innermost region that surrounds it.
- Once its lines have been read, an edited file fills just when its shapes are sound: each region's
  rings are closed and have each of its borders once, every cell is in a labeled region, and the
  borders are exactly the edges between the regions that they name. Otherwise no grid or SVG is
  printed.
- Leaving out any regions' rings, in a file that fills, doesn't change its grid. Reading the
  shortened lines is only tested.
- In a file that fills, each cell is inside just one region's rings, and that region has the cell's
  label. The corners that `svg` works out for a ring go around the same cells.
- No command crashes, if the system's input and output work as they should.

These things are only tested:
- Grids, palettes and outline files are read and printed correctly. Within those, only a border's
  line is proved to read back as it was written.
- Each hole gets a ring of its own, and borders and paths have no needless points.
- The SVG is well-formed, shows the grid in the right colors, and doesn't depend on the order of a
  file's lines.
- Bad labels, options and palettes are refused, and each refusal has the right words, place and exit
  code.
- Older outline files still fill to the same grid.
- Grids of four million cells work, a long priority list doesn't slow tracing down, and borders that
  repeat edges can't use up memory.

The tests compare the program with plain models that share none of its code, on every 3 by 3 grid of
three labels and on random grids and edits. Run them with `stet test --scripts`. `stet prove` checks
the proofs, and `stet prove --list-claims` gives their exact terms, along with the smaller ones that
are left out here.
