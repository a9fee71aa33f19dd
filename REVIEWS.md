# Reviews

## 2027-01-07, at 8a92422: no bug found

### What I tried, with the built program
- 4,000 random grids of up to 9 by 9, with awkward labels and partial priority lists, against a
  separate model of regions, borders, rings, areas, the tree and the painted SVG.
- 4,000 hand-style files without rings, with regions in pieces, and borders split, flipped, numbered
  and ordered at random. Each was then given one fault. All were refused, alike by `fill` and `svg`,
  but for three that had lost a whole loop (see 4 below).
- Shapes that are backward, open, overlapping, nested or crossing themselves, and wrong sizes.
- Six traced files cut short at every byte. Each cut was refused, or filled to the right grid.
- Every code point as a label. Those that are accepted come back from `fill`, and parse as XML.
- CR LF, byte order marks, odd palettes, scales and priority lists, a link, a folder, closed and full
  outputs, and an outline file traced as a grid.
- Seven kinds of 2,000 by 2,000 grid, and a row and a column of two million cells, with and without
  rings. The slowest command took 15 seconds, and leaving out rings cost at most about a third more.

### For the owner to decide
None of these breaks a rule, but each could hurt a user.

1. **Nothing caps memory,** as README.md says. Three lines that describe one 10,000 by 10,000 square
   make `svg` use 1.9 GB to print one path. Under a 500 MB limit it prints a stack trace and exits
   with 102, a code that README.md doesn't list. Should there be a cap, or a plain message?
2. **Noise can need more than README.md's "10 seconds and 1.6 GB".** At 2,000 by 2,000, four labels
   stay within that, but with ten, `fill` took 2.2 GB, and `svg` 2.3 GB and 15 seconds. A memory
   limit that's set from that figure would stop them.
3. **Indents can swamp the output,** as NOTES.md says. A 4 MB grid of 500 nested frames around 1,000
   by 1,000 cells of ten-label noise traces to 901 MB.
4. **Without rings, a lost line can go unnoticed.** If a region is in pieces, and neither it nor its
   neighbor lists rings, deleting the loop around one piece erases that piece, with exit 0. That
   follows from the ticket, since what's left is a sound file.
5. **A forgotten region line is blamed on rings.** Follow README.md's "Adding a shape", but leave out
   `region 2 '#'`. The message is "border 2 names region 2, but isn't in any ring of that region",
   though the file has no rings, and what it lacks is that line.
6. **A second `--priority` silently replaces the first.** `--priority b --priority a` lets `a` win,
   though someone who types that may well mean `b` and then `a`.
