# One Loop Around Numbers

`oneloop` makes loop puzzles on square and honeycomb grids. You join the dots into one closed loop
that never branches or touches itself, and each number tells how many sides of its cell the loop
uses. It saves SVG pages of graded puzzles, and matching pages of keys with the inside shaded. The
pages print at full size on A4 or US Letter.

Build it with `stet build -o tmp/oneloop`, and then:

    tmp/oneloop tmp/pages                                  # one 7x7 puzzle of each level
    tmp/oneloop tmp/pages --level medium --count 12        # a dozen at your own level
    tmp/oneloop tmp/pages --grid honeycomb --size 10x12 --level hard --seed 7

It lists the files that it saved in the folder, and each puzzle's grade. Each run makes new puzzles,
unless you repeat the `--seed` that's on its pages. A side may be 4 to 30 cells long. A 7x7 puzzle
takes milliseconds, and the slowest, a 30x30 expert honeycomb, takes 10 to 30 seconds.

## Levels
A puzzle's grade is the lowest level that decides every edge. Each level includes those before it.

| Level | Deductions |
|-|-|
| easy | A dot has two lines or none. A number is read together with its own corners. A line mustn't close before it's the whole answer. |
| medium | What a number says about a corner is carried on to the other cells there, as with threes on a diagonal. |
| hard | Suppose one edge, and find a contradiction within about 8 more, as with threes side by side. |
| expert | The same, within about 32 more. |

## How sure it is
**Proved,** for every puzzle that's made:
- Every number equals the count of its cell's sides that are on the loop.
- In the solver's sets of ways to fence one cell or dot, a count admits exactly the ways with that
  count, and a set gives a verdict on an edge only if all its ways agree.

**Checked on every puzzle as it's made,** with a proof that no puzzle skips the check:
- The answer is one closed loop that meets no dot twice.
- From the numbers that are left, the solver at the puzzle's grade decides every edge, and finds
  that loop.
- The solver at a lower level doesn't finish, and the grade is the one that you asked for.

**Only tested:**
- That the solver as a whole is sound, and so that there's just one answer. It's compared with a
  list of every loop on boards of up to 4x4, and with a separate search on 6x6 pages.
- That the boards are built correctly, that the loop winds, and that a puzzle is always found.
- That the pages show each puzzle, its grade and its key faithfully, without overlaps, and that a
  puzzle's page doesn't show its answer.
- The options, and that a full disk leaves no puzzle without its key.
