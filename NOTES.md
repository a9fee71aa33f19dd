# Notes

## Open questions about the spec
None.

## Rules that must always hold
1. Filling the outlines gives me my grid back, cell for cell.
2. Two like cells that touch only at a corner connect there just when their label outranks both
   other cells, whether those are alike or not. So two shapes never cross.
3. Every border is stored once, and names the region that's really on each side of it.
4. A region's rings are closed, and go around exactly its cells. Its area is the number of those.
5. The tree puts each region under the innermost region that surrounds it.
6. If my edits leave a gap, an overlap or an open ring, I'm told where, and get no grid. A cell that's
   named is at the fault or next to it.
7. An outline file that I saved before fills to the same grid, unless it has a label that's now
   refused.
8. All that README.md calls proved stays proved.

## Other rules
- A listed label beats an unlisted one. The list may name labels that the grid lacks, but none twice.
- Of two unlisted labels, the lower code point wins.
- A space is a label. A control character, a tab or a character with no width, such as a combining
  accent, is refused.
- A regional indicator (U+1F1E6 to U+1F1FF) or a skin tone (U+1F3FB to U+1F3FF) is refused too, even
  alone, in a grid, a priority list or an outline file. The message gives its code point, also when
  a whole flag or a toned emoji is between a label's quotes, and doesn't call it invisible.
- A grid is a rectangle of at least one cell, so a blank line at its end is refused. A side can be
  at most 4,294,967,295 cells, since coordinates have 32 bits. There's no cap on the number of cells.
- Input may have CR LF line endings or a byte order mark. Output always has LF and no mark.
- There's no background label. Every cell is in a region, and only what's beyond the grid is outside.
- A corner where two cells connect isn't a junction. Two borders turn there, each around a losing
  cell, so a ring can touch itself or another ring at a point. A corner of three labels where
  nothing connects is a junction.
- A region that only touches itself at a junction's corner doesn't surround what's behind it.
- Regions that share a hole are all children of the hole's region.
- The tree is shown by indents, however deep it is, so the output can grow faster than the grid.
- Regions are numbered in the reading order of their first cells, and siblings print in that order.
- In an outline file, `size` comes first, blank lines are skipped, and `area` may be left out.
- `fill` doesn't ask that edited outlines be what `trace` would print: a region may be in pieces, and
  neighbors may share a label.
- `fill` goes by a ring's direction, and doesn't check the words `outer` and `hole`.
- An edge that's drawn twice is reported on the later of its lines, which may not be the edited one.
