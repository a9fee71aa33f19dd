# Notes

## Open questions about the spec
None.

## Rules that must always hold
1. Filling the outlines gives me my grid back, cell for cell.
2. Two like cells that touch only at a corner connect there just when their label outranks both
   other cells, whether those are alike or not. So two shapes never cross.
3. Every border is stored once, and names the region that's really on each side of it.
4. A region's rings are closed, and go around exactly its cells. Its area is the number of those.
5. The tree puts each region under the innermost region that surrounds it.
6. If my edits leave a gap, an overlap or an open ring, I'm told where, and get no grid. A cell that's
   named is at the fault or next to it.
7. An outline file that I saved before fills to the same grid, unless it has a label that's now
   refused.
8. All that README.md calls proved stays proved.
9. The SVG shows the grid that `fill` gives: every cell is covered by exactly one path, in its
   label's color, or by no path if that color is `none`.
10. The SVG is well-formed XML, whatever the labels are.
11. Reordering an outline file's borders and regions never changes the SVG.
12. Leaving out the rings of any regions, in a file that fills, never changes its grid.
13. A file with all of its rings written gives the same output as before they could be left out.
14. No option that I give is silently dropped.
15. What a refusal says of a line, border, point or label is true of my file.
16. With each option given once, whatever was accepted before repeats were refused gives the same
    output, as fast and in as little memory.

## Other rules
- A listed label beats an unlisted one. The list may name labels that the grid lacks, but none twice.
- Of two unlisted labels, the lower code point wins.
- A space is a label. A control character, a tab or a character with no width, such as a combining
  accent, is refused.
- A regional indicator (U+1F1E6 to U+1F1FF) or a skin tone (U+1F3FB to U+1F3FF) is refused too, even
  alone, in a grid, a priority list or an outline file. The message gives its code point, and
  doesn't call it invisible.
- If a label's quotes, in an outline file or a palette, hold any code point that can't be a label,
  the first such one is named, in the words used for a grid. The closing quote is the first one after
  the label's first code point. If there's none, only half of a flag or a skin tone is named.
- A grid is a rectangle of at least one cell, so a blank line at its end is refused. A side can be
  at most 4,294,967,295 cells, since coordinates have 32 bits. There's no cap on the number of cells.
- Input may have CR LF line endings or a byte order mark. Output always has LF and no mark.
- There's no background label. Every cell is in a region, and only what's beyond the grid is outside.
- A corner where two cells connect isn't a junction. Two borders turn there, each around a losing
  cell, so a ring can touch itself or another ring at a point. A corner of three labels where
  nothing connects is a junction.
- A region that only touches itself at a junction's corner doesn't surround what's behind it.
- Regions that share a hole are all children of the hole's region.
- The tree is shown by indents, however deep it is, so the output can grow faster than the grid.
- Regions are numbered in the reading order of their first cells, and siblings print in that order.
- In an outline file, `size` comes first, blank lines are skipped, and `area` may be left out.
- A region's line may stop after its label or its area. Its rings are then joined from the borders
  that name it. A line that goes on needs `outer` and all of its rings, so `hole` alone is refused.
- A joined ring starts with the region's lowest-numbered border that's left, takes the lowest that's
  left wherever it has a choice, and ends as soon as it's back at its start. So where a region
  touches itself, its rings may be divided differently from those that `trace` prints.
- A region without rings is refused on its own line, if its borders don't join up or none names it.
  Faults in written rings are reported first.
- A border that names a region with no line is refused on the border's line, and the message says
  that the region has no line, whether or not other regions have rings.
- `fill` doesn't ask that edited outlines be what `trace` would print: a region may be in pieces, and
  neighbors may share a label.
- `fill` goes by a ring's direction, and doesn't check the words `outer` and `hole`.
- An edge that's drawn twice is reported on the later of its lines, with the earlier border's number
  and line. If one border runs over its own edge, the message says so, and names no other.
- `svg` takes time and memory of the same order as `fill`.
- In the SVG, a ring starts at the leftmost of its topmost points, keeps its direction, and has a
  point only where it turns. `Z` draws its last side. A path has its rings in the order written,
  or if they were left out, in the order of their lowest border numbers.
- Labels that share a color still get a group each, and neighbors that share a label a path each.
- In `data-label`, `&`, `<`, `>` and `"` are written as entities, and `'` as it is. XML can't hold
  U+FFFE or U+FFFF, so those are spelled `U+FFFE` and `U+FFFF`.
- A palette may be empty, or name labels that the file lacks, but none twice. A repeat is reported on
  its later line. Blank lines are skipped, and a color's digits are printed in lowercase.
- A palette's label and color need a space or a tab between them. Blanks around them are ignored, and
  anything else on the line is refused. `none` is only lowercase.
- A palette is always a file, so `--palette -` is refused. One that isn't UTF-8 is unreadable.
- A bad scale or palette is reported before the outlines are read, even if they're faulty too.
