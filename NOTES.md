# Notes

## Open questions about the spec
- **Is a corner of three labels a checkerboard?** In `ab` over `ca`, the two `a` cells touch
  diagonally with nothing to compete against. We say no: a checkerboard has exactly two labels, so
  nothing connects there, whatever the priorities, and the corner is a junction.
- **Who wins if the priority list names neither label?** The one with the lower Unicode code point.
  That doesn't depend on where the cells are, so turning or mirroring a grid keeps its regions.
- **What is a cell in the text?** One Unicode character, so a label can't be a word.

## Rules that must always hold
1. Filling the outlines gives me my grid back, cell for cell.
2. At a checkerboard corner, the label with the higher priority connects diagonally, and the other
   doesn't.
3. Every border is stored once, and names the region that's really on each side of it.
4. A region's rings are closed, and go around exactly its cells. Its area is the number of those.
5. The tree puts each region under the innermost region that surrounds it.
6. If my edits leave a gap, an overlap or an open ring, I'm told where, and get no grid.

## Other rules
- A listed label beats an unlisted one. The list may name labels that the grid lacks, but none twice.
- A space is a label. A control character, a tab or a character with no width, such as a combining
  accent, is refused.
- A grid is a rectangle of at least one cell, so a blank line at its end is refused. A side can be
  at most 4,294,967,295 cells, since coordinates have 32 bits.
- Input may have CR LF line endings or a byte order mark. Output always has LF and no mark.
- There's no background label. Every cell is in a region, and only what's beyond the grid is outside.
- A checkerboard corner isn't a junction. Two borders turn there, each around a losing cell, so a
  ring can touch itself or another ring at a point.
- A region that only touches itself at a junction's corner doesn't surround what's behind it.
- Regions that share a hole are all children of the hole's region.
- Regions are numbered in the reading order of their first cells, and siblings print in that order.
- In an outline file, `size` comes first, blank lines are skipped, and `area` may be left out.
- `fill` doesn't ask that edited outlines be what `trace` would print: a region may be in pieces,
  neighbors may share a label, and `outer` and `hole` aren't checked against a ring's direction.
