# Notes

## Open questions about the spec
- **Is a corner of three labels a checkerboard?** In `ab` over `ca`, the two `a` cells touch
  diagonally with nothing to compete against. We say no: a checkerboard has exactly two labels, so
  nothing connects there, whatever the priorities, and the corner is a junction. So if you recolor
  the middle of README.md's diamond and trace it again, it falls into four regions that surround
  nothing, even with `#` listed first. The alternative is to connect a pair that outranks both others.
- **Who wins if the priority list names neither label?** The one with the lower Unicode code point.
  That doesn't depend on where the cells are, so turning or mirroring a grid keeps its regions.
- **What is a cell in the text?** One Unicode character, so a label can't be a word. A flag, or an
  emoji with a skin tone, looks like one cell but is traced as two, with no warning. The alternatives
  are to refuse those, or to make a cell of each character as a person sees it.
- **Should a grid have a largest size?** It has none beyond its coordinates. An outline file of 112
  bytes that describes 10,000 by 10,000 cells takes 1.9 GB to fill. A cap on the number of cells
  would stop that, and would refuse real grids above it too.
- **Should `fill` check the words `outer` and `hole`?** It goes by each ring's direction, so swapping
  the words changes nothing. Checking them would catch that slip, but would refuse a region in
  pieces, whose other pieces can only be written as `hole`.
- **Should a deep tree be shown by indents?** It is, so the output can grow faster than the grid. 333
  frames around a checkerboard turn 4 MB into 720 MB, most of it spaces. The alternative is to name
  each region's parent.

## Rules that must always hold
1. Filling the outlines gives me my grid back, cell for cell.
2. At a checkerboard corner, the label with the higher priority connects diagonally, and the other
   doesn't.
3. Every border is stored once, and names the region that's really on each side of it.
4. A region's rings are closed, and go around exactly its cells. Its area is the number of those.
5. The tree puts each region under the innermost region that surrounds it.
6. If my edits leave a gap, an overlap or an open ring, I'm told where, and get no grid. A cell that's
   named is at the fault or next to it.

## Other rules
- A listed label beats an unlisted one. The list may name labels that the grid lacks, but none twice.
- A space is a label. A control character, a tab or a character with no width, such as a combining
  accent, is refused.
- A grid is a rectangle of at least one cell, so a blank line at its end is refused. A side can be
  at most 4,294,967,295 cells, since coordinates have 32 bits.
- Input may have CR LF line endings or a byte order mark. Output always has LF and no mark.
- There's no background label. Every cell is in a region, and only what's beyond the grid is outside.
- A checkerboard corner isn't a junction. Two borders turn there, each around a losing cell, so a
  ring can touch itself or another ring at a point.
- A region that only touches itself at a junction's corner doesn't surround what's behind it.
- Regions that share a hole are all children of the hole's region.
- Regions are numbered in the reading order of their first cells, and siblings print in that order.
- In an outline file, `size` comes first, blank lines are skipped, and `area` may be left out.
- `fill` doesn't ask that edited outlines be what `trace` would print: a region may be in pieces, and
  neighbors may share a label.
- An edge that's drawn twice is reported on the later of its lines, which may not be the edited one.
