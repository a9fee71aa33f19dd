# Reviews

## 2027-01-07, at 8a92422: no bug found

### What I tried, with the built program
- 4,000 random grids of up to 9 by 9, with awkward labels and partial priority lists, against a
  separate model of regions, borders, rings, areas, the tree and the painted SVG.
- 4,000 hand-style files without rings, with regions in pieces, and borders split, flipped, numbered
  and ordered at random. Each was then given one fault. All were refused, alike by `fill` and `svg`,
  but for three that had lost a whole loop (see 4 below).
- Shapes that are backward, open, overlapping, nested or crossing themselves, and wrong sizes.
- Six traced files cut short at every byte. Each cut was refused, or filled to the right grid.
- Every code point as a label. Those that are accepted come back from `fill`, and parse as XML.
- CR LF, byte order marks, odd palettes, scales and priority lists, a link, a folder, closed and full
  outputs, and an outline file traced as a grid.
- Seven kinds of 2,000 by 2,000 grid, and a row and a column of two million cells, with and without
  rings. The slowest command took 15 seconds, and leaving out rings cost at most about a third more.

### For the owner to decide
None of these breaks a rule, but each could hurt a user.

1. **Nothing caps memory,** as README.md says. Three lines that describe one 10,000 by 10,000 square
   make `svg` use 1.9 GB to print one path. Under a 500 MB limit it prints a stack trace and exits
   with 102, a code that README.md doesn't list. Should there be a cap, or a plain message?
2. **Noise can need more than README.md's "10 seconds and 1.6 GB".** At 2,000 by 2,000, four labels
   stay within that, but with ten, `fill` took 2.2 GB, and `svg` 2.3 GB and 15 seconds. A memory
   limit that's set from that figure would stop them.
3. **Indents can swamp the output,** as NOTES.md says. A 4 MB grid of 500 nested frames around 1,000
   by 1,000 cells of ten-label noise traces to 901 MB.
4. **Without rings, a lost line can go unnoticed.** If a region is in pieces, and neither it nor its
   neighbor lists rings, deleting the loop around one piece erases that piece, with exit 0. That
   follows from the ticket, since what's left is a sound file.
5. **A forgotten region line is blamed on rings.** Follow README.md's "Adding a shape", but leave out
   `region 2 '#'`. The message is "border 2 names region 2, but isn't in any ring of that region",
   though the file has no rings, and what it lacks is that line.
6. **A second `--priority` silently replaces the first.** `--priority b --priority a` lets `a` win,
   though someone who types that may well mean `b` and then `a`.

## 2027-01-07, at 4cb7f76: no bug found

### What I tried, with the built program
I looked where the review above didn't. Its six points still stand, since no code has changed.

- **Older builds.** 5,000 random grids were traced by builds of 81373bb and 3730a48, and all fill to
  the same grid today, with and without their rings. Against f2497e5, the last build that needed
  rings, those grids and 10,000 edited files give the same output, messages and exit codes.
- **Several edits at once.** Those files and 10,000 more without rings had sides dragged, borders
  moved, neighbors merged, sides misnamed and boxes added. About a quarter were still sound. All
  agreed with a separate model: the grid or the refusal, the cell that's named, and the dead end.
- **Which labels are refused,** for every code point, against Python's Unicode tables.
- **Arguments.** Priority lists that start with `=`, `-`, `@`, `~` or a space, and files named
  `help`, `-x` or with bytes that aren't UTF-8.
- **Input and output.** An input, a palette and a reader that each stall for 400 seconds.
  Named and nonblocking pipes, a terminal, input that comes a byte at a time, signals, a size limit
  just short of the output, a file replaced while in use, and the program's output fed back to it.
- **Size.** A 4.4 GB outline file fills correctly, from a file and from a pipe, in about 18 seconds.
  A million labels, a ring of a million borders, and 250,000 holes with shuffled or awkward numbers
  each took at most 3 seconds. A 2,000 by 2,000 checkerboard took under 7.

I had no SVG viewer, so I didn't look at a drawing.

### For the owner to decide
None of these gives a wrong grid, but each could hurt a user.

1. **Many everyday emoji are refused, and the message doesn't help.** ❤️, ☀️ and 1️⃣ have an invisible
   U+FE0F in them, and ⬛ and ⬜ are often pasted with one. That follows from "a cell is one code
   point", but README.md goes on to say that "other emoji" are labels. In a grid, the message at
   least names U+FE0F. In an outline file or a palette, it's `expected one character in quotes, such
   as 'a', but found "'❤️'"`, which looks like just what was asked for. A flag gets its code point
   named there. Should these too?
2. **A dead end can name the point that's right.** In README.md's "Adding a shape", leave off the
   loop's last point, so that it reads `1,1 4,1 4,2 1,2`. The message gives region 1's line and says
   "border 2 leads to 1,1", though as written it starts there and stops at 1,2. Region 1 walks it
   backward, so this meets the ticket, but nothing says so.
3. **An edge that's drawn twice names only the later line,** as NOTES.md says. I moved border 2 onto
   border 3, and was sent to border 3's line, which I hadn't touched. Should it name both?
4. **Leaving out rings can double the time.** README.md says that `fill` takes about a quarter
   longer, which held for traced files. For one region with a million borders, numbered and ordered
   at random, it went from 1.1 to 2.3 seconds, and `svg` from 1.7 to 2.9.
5. **A second `--palette` silently replaces the first,** as with `--priority`. With `--palette base
   --palette extra`, a label that's only in `base` gets its default color, with exit 0.
6. **The words `outer` and `hole` are partly checked,** though README.md says that they aren't. They
   needn't match the rings' directions, but a line's first has to be `outer` and the rest `hole`. So
   moving a ring together with its word, as in `hole -2 outer +1`, is refused.
