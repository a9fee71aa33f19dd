# Notes

## Open questions about the spec
- **Is a corner of three labels a checkerboard?** In `ab` over `ca`, the two `a` cells touch
  diagonally with nothing to compete against. We say no: a checkerboard has exactly two labels, so
  nothing connects there, whatever the priorities, and the corner is a junction.
- **Who wins if the priority list names neither label?** The one with the lower Unicode code point.
  That doesn't depend on where the cells are, so turning or mirroring a grid keeps its regions.
- **What is a cell in the text?** One Unicode character, so a label can't be a word.

## Rules that must always hold
1. Filling the outlines gives me my grid back, cell for cell.
2. At a checkerboard corner, the label with the higher priority connects diagonally, and the other
   doesn't.
3. Every border is stored once, and names the region that's really on each side of it.
4. A region's rings are closed, and go around exactly its cells. Its area is the number of those.
5. The tree puts each region under the innermost region that surrounds it.
6. If my edits leave a gap, an overlap or an open ring, I'm told where, and get no grid.
