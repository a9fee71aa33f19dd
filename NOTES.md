# Notes

## Open questions about the spec
None.

## Rules that must always hold
1. Filling the outlines gives me my grid back, cell for cell.
2. Two like cells that touch only at a corner connect there just when their label outranks both
   other cells, whether those are alike or not. So two shapes never cross.
3. Every border is stored once, and names the region that's really on each side of it.
4. A region's rings are closed, and go around exactly its cells. Its area is the number of those.
5. The tree puts each region under the innermost region that surrounds it.
6. If my edits leave a gap, an overlap or an open ring, I'm told where, and get no grid. What any
   refusal says of a line, border, point or label is true of my file, and a cell that it names is at
   the fault or next to it.
7. An outline file that I saved before fills to the same grid, unless it has a label that's now
   refused.
8. Leaving out the rings of any regions, in a file that fills, never changes its grid.
9. The SVG shows the grid that `fill` gives: every cell is covered by exactly one path, in its
   label's color, or by no path if that color is `none`.
10. The SVG is well-formed XML, whatever the labels are.
11. Reordering an outline file's borders and regions never changes the SVG.
12. No option that I give is silently dropped.

## Other rules

### Grids and labels
- Input may have CR LF line endings or a byte order mark. Output always has LF and no mark.
- A grid is a rectangle of at least one cell, so a blank line at its end is refused. A side can be
  at most 4,294,967,295 cells.
- A space is a label. A control character, a tab, a character with no width, a regional indicator
  (U+1F1E6 to U+1F1FF) or a skin tone (U+1F3FB to U+1F3FF) is refused, even alone, wherever a label
  is read. The message gives its code point, and doesn't call those last two invisible.
- In an outline file or a palette, a label's closing quote is the first one after its first code
  point, and the first refused code point in the quotes is named. With no closing quote, only a
  regional indicator or a skin tone is named.
- A priority list or a palette may be empty, or name labels that the input lacks, but none twice.

### Tracing
- There's no background label. Every cell is in a region, and only what's beyond the grid is
  outside.
- Where two cells connect at a corner, two borders turn, each around a losing cell. So a ring can
  touch itself or another ring at a point.
- A region that only touches itself at a junction doesn't surround what's behind it. Regions that
  share a hole are all children of the hole's region.
- Siblings print in order of number. The tree is indented however deep it is, so the output can grow
  faster than the grid.

### Outline files
- `size` comes first, blank lines are skipped, and `area` may be left out.
- Edited outlines needn't be what `trace` would print: a region may be in pieces, and neighbors may
  share a label.
- Left-out rings are joined after the written ones have been checked, and a region that can't be
  joined is refused on its own line. A ring starts with the lowest-numbered border that's left,
  takes the lowest wherever it has a choice, and ends as soon as it's back at its start. So where a
  region touches itself, its rings may be divided differently from those that `trace` prints.
- A border that names a region with no line is refused on the border's line, and the message says
  that the region has no line, whether or not other regions have rings.
- An edge that's drawn twice is reported on the later of its lines, with the earlier border's number
  and line. If one border runs over its own edge, the message says so, and names no other.

### Drawing
- A path has its written rings in the order written. A ring starts at the leftmost of its topmost
  points, keeps its direction, and has a point only where it turns. `Z` draws its last side.
- Labels that share a color still get a group each, and neighbors that share a label a path each.
- In `data-label`, `&`, `<`, `>` and `"` are written as entities, and `'` as it is. XML can't hold
  U+FFFE or U+FFFF, so those are spelled `U+FFFE` and `U+FFFF`. A color's digits are in lowercase.
- A palette's label and color need a space or a tab between them. Other blanks and blank lines are
  ignored, and anything else is refused. `none` is only lowercase. A repeated label is reported on
  its later line.
- A palette is always a file, so `--palette -` is refused. One that isn't UTF-8 is unreadable.
- A bad scale or palette is reported before the outlines are read, even if they're faulty too.
- `svg` takes time and memory of the same order as `fill`.
