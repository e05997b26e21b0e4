# One Loop Around Numbers

`oneloop` makes loop puzzles on square and honeycomb grids. You join the dots into one closed loop
that never branches or touches itself, and each number tells how many sides of its cell the loop
uses. It saves SVG pages of graded puzzles, and matching pages of keys with the inside shaded. The
pages print at full size on A4 or US Letter.

Build it with `stet build -o tmp/oneloop`, and then:

    tmp/oneloop tmp/pages                                  # one 7x7 puzzle of each level
    tmp/oneloop tmp/pages --level medium --count 12        # a dozen at your own level
    tmp/oneloop tmp/pages --grid honeycomb --size 10x12 --level hard --seed 7

It lists the files that it saved in the folder, and each puzzle's grade. Each run makes a new batch,
unless you repeat the `--seed` that's on its pages. A side may be 4 to 30 cells long. A 7x7 puzzle
takes milliseconds, and the slowest, a 30x30 expert honeycomb, takes 10 to 30 seconds.

## Levels
A puzzle's grade is the lowest level that decides every edge. Each level includes those before it.

| Level | Deductions |
|-|-|
| easy | A dot has two lines or none. A number is read together with its own corners. A line mustn't close before it's the whole answer. |
| medium | What a number says about a corner is carried on to the other cells there, as with threes on a diagonal. |
| hard | Suppose one edge, and find a contradiction within about 8 more, as with threes side by side. |
| expert | The same, within about 32 more. |

Those counts take in every edge that follows from the supposed one, nearest first, whether or not the
contradiction needs it. Equally near edges are taken in the solver's own order, so the mirror image
of a hard or an expert puzzle may grade differently.

## How sure it is
**Proved,** at every size and level:
- There's only one answer. Any loop that fits a puzzle's numbers has exactly the edges of its key.
- The solver is sound. If a loop fits the numbers, the solver never calls them impossible, and never
  finishes with anything but that loop. This covers its trials, and taking them back.
- Every number equals the count of its cell's sides that are on the loop.
- The code that draws a key's loop never runs for a page of puzzles.

**Checked on every puzzle as it's made,** with a proof that no puzzle skips the check:
- The answer is one closed loop that meets no dot twice, so each dot has two lines or none.
- The loop passes through at least two thirds of the dots.
- From the numbers that are left, the solver at the puzzle's grade decides every edge, and finds
  that loop.
- The solver at a lower level doesn't finish, and the grade is the one that you asked for.
- Its numbers differ from the others' on its page, and from those remembered from earlier pages.
  Carrying that memory from page to page is only tested.

**The proofs stop** at the puzzle in memory, where a board is lists of dots, edges and cells. They
don't say that those make a grid, how much a level deduces, or that the program finishes.

**Only tested:**
- That the levels are as the table says. On 7x7 puzzles, easy and medium decide just the edges that
  a separate, slow model of those words does. That model also judges each trial of hard and expert
  on 24 puzzles: none is cut short before 8 or 32 edges, and no contradiction is more than 6 edges
  beyond that.
- That the boards are built correctly, that the loop bends often, and that a puzzle is always found.
- That the pages show each puzzle and its key faithfully, with the columns and rows that you asked
  for, that a puzzle's page doesn't show its answer, and that the printed list matches the pages.
  Answers are counted afresh from pages of 6x6, 7x7, 8x11, 4x30 and 30x4.
- That the pages can be read on paper: margins, overlaps, the size of cells, the pips of a grade,
  and shading that shows and lies under the numbers. The widths of text are estimated.
- That Chromium prints a page at full size, on one sheet of A4 or Letter. This is skipped where
  Chromium isn't installed.
- The options, that a full disk leaves no puzzle without its key, and that the listed pages survive
  a power cut.
