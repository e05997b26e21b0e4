# One Loop Around Numbers

`oneloop` makes loop puzzles on square and honeycomb grids. You join the dots into one closed loop
that never branches or touches itself, and each number tells how many sides of its cell the loop
uses. It saves SVG pages of graded puzzles, and matching pages of keys with the inside shaded. The
pages print at full size on A4 or US Letter.

Build it with `stet build -o tmp/oneloop`, and then:

    tmp/oneloop tmp/pages                                     # one 7x7 puzzle of each level
    tmp/oneloop tmp/pages --level medium --count 12           # a dozen at your own level
    tmp/oneloop tmp/pages --grid honeycomb --size 10x12 --level hard --seed 7
    tmp/oneloop tmp/pages --hints                             # with help for when you're stuck
    tmp/oneloop tmp/pages --size 5 --level easy --numbers 80  # for a beginner: 20 numbers of 25

It lists the files that it saved in the folder, and each puzzle's grade. Each run makes a new batch,
unless you repeat the `--seed` that's on its pages. A side may be 4 to 30 cells long. A 7x7 puzzle
takes milliseconds, and the slowest, a 30x30 expert honeycomb, takes 10 to 30 seconds.

## Levels
A puzzle's grade is the lowest level that decides every edge. Each level includes those before it.

| Level | Deductions |
|-|-|
| easy | A dot has two lines or none. A number is read together with its own corners. A line mustn't close before it's the whole answer. |
| medium | What a number says about a corner is carried on to the other cells there, as with threes on a diagonal. |
| hard | Suppose one edge, and find a contradiction within about 8 more, as with threes side by side. |
| expert | The same, within about 32 more. |

Those counts take in every edge that follows from the supposed one, nearest first, whether or not the
contradiction needs it. Equally near edges are taken in the solver's own order, so the mirror image
of a hard or an expert puzzle may grade differently.

## More numbers
A puzzle usually shows a number in under half of its cells. With `--numbers PERCENT`, from 1 to 100,
it shows one in at least that share, so `--numbers 60` asks for 30 of a 7x7's 49. A puzzle that
already shows enough is left as it is, unless an earlier one has the very same numbers. Any other
gets exactly that many, and never has the same loop as an earlier puzzle of its batch. Of four or
more extra numbers, no half of the board gets over three quarters.

A puzzle always keeps the level that you asked for. More numbers tend to make it easier, so one that
can't take enough is replaced by another, and so is one that would repeat a loop. The rule on halves
doesn't apply to a replacement, so on a nearly full hard or expert puzzle, the cells that stay empty
often lie close together.

If no replacement is found after some seconds, the command says so, exits with 1 and keeps its
finished pages. Near a level's limit that's luck, and another `--seed` may work. On a 7x7, easy and
medium reach 100%, hard about 90% and expert about 85%. Without `--level`, the batch includes expert
puzzles, so a high share may save nothing. Easy reaches 100% on any board, though the smallest have
only so many different loops.

## Hints
With `--hints`, each page gets two more files, which adds about 2 seconds to the slowest puzzle.

`-hints.svg` is a map, on which every edge bears the number of the step that decides it, and nothing
tells a line from a cross. Find the lowest-numbered edge that you haven't decided, and look there.

If you're still stuck, read that step in `-steps.txt`, which begins with a guide to its words. A
step gives its kind, the numbers that it relies on and what it decides. Here r1c4 is row 1, cell 4:

    1. corners r1c4: cross r1c4 top, cross r1c4 right

Each step is of the first kind in this table that decides anything.

| Kind | From | What it uses |
|-|-|-|
| `dots` | easy | All that "two lines or none" now decides, in the order that it follows. |
| `count` | easy | One number and its own sides. |
| `loop` | easy | A line mustn't close early, or the loop is finished. |
| `corners` | easy | One number, read with its corners, which decides some of its own sides. |
| `chain` | medium | Corners carried on from one or more numbers, none of which it can do without. |
| `what if` | hard | One supposed edge. Indented steps lead to a contradiction, by just the edges that it needs. |

A `what if` leaves out the edges that lead nowhere, so an expert puzzle's hints may have only short
ones, more often with `--numbers`.

## How sure it is
**Proved,** at every size and level:
- There's only one answer. Any loop that fits a puzzle's numbers has exactly the edges of its key.
- The solver is sound. If a loop fits the numbers, the solver never calls them impossible, and never
  finishes with anything but that loop. This covers its trials, and taking them back.
- Every number equals the count of its cell's sides that are on the loop.
- The code that draws a key's loop never runs for a page of puzzles or of hints.
- The step number that's worked out for each edge of a map is that of a step which decides the edge.
- No step decides an edge twice, or one that's already decided, even inside a `what if`.

**Checked on every puzzle as it's made,** with a proof that no puzzle skips the check:
- The answer is one closed loop that meets no dot twice, so each dot has two lines or none.
- The loop passes through at least two thirds of the dots.
- From the numbers that are left, the solver at the puzzle's grade decides every edge, and finds
  that loop.
- The solver at a lower level doesn't finish, and the grade is the one that you asked for.
- With `--numbers`, it has a number in at least that share of its cells. All the other checks are
  made with those extra numbers in place.
- No other puzzle on its page has the same numbers in the same cells. It's also checked against a
  list of the earlier pages' puzzles, but passing that list from page to page is only tested.
- If `--numbers` added to it or put it in another's place, no earlier puzzle on its page has the
  same loop. It's checked against the earlier pages' loops in the same way.
- With `--hints`, its steps decide every edge exactly once, as in the key. No numbered step is of a
  kind beyond its grade, and no `what if` has another inside it.

**The proofs stop** at each puzzle and its steps, before they're drawn or saved. They don't cover
reading your options, the shape of the board or how much each level can deduce. Nor do they say that
the program finishes, or that it makes as many puzzles as you asked for.

**Only tested:**
- That the levels are as the table says. On 7x7 puzzles, easy and medium decide just the edges that
  a separate, slow model of those words does. That model also judges each trial of hard and expert
  on 24 puzzles: none is cut short before 8 or 32 edges, and no contradiction is more than 6 edges
  beyond that.
- That the boards are built correctly, that the loop bends often, and that you get as many puzzles
  as you asked for, unless the command says why not.
- That `--numbers` leaves alone a puzzle that shows enough, gives any other exactly the count that
  was asked for, and spreads the extra ones. The spread isn't tested on a puzzle that replaces
  another, and how high a share each level reaches was only measured.
- That a puzzle with a new loop isn't taken for a repeat, and that a refusal suggests another seed.
- That the pages show each puzzle and its key faithfully, with the columns and rows that you asked
  for, that a puzzle's page doesn't show its answer, and that the printed list matches the pages.
  Answers are counted afresh from pages of 6x6, 7x7, 8x11, 4x30 and 30x4.
- That each step follows by its kind from the earlier steps and just the numbers that it names, that
  no simpler kind decides anything, and that no `chain` has a spare number and no `what if` a spare
  edge. A separate, slow model reads the saved steps of about 200 puzzles for this. On a 30x30 it
  doesn't look for simpler kinds, or for what's spare.
- That a `what if` is no more than 6 edges beyond its grade's 8 or 32, and that steps are always
  found. If they failed their check, the command would stop before it saved that page.
- That the drawn map matches the saved steps, that nothing else sets one edge apart from another,
  and that the guide's examples follow.
- That the pages can be read on paper: margins, overlaps, the size of cells, the pips of a grade,
  and shading that shows and lies under the numbers, and the size and look of a map's steps. The
  widths of text are estimated.
- That Chromium prints a page at full size, on one sheet of A4 or Letter. This is skipped where
  Chromium isn't installed.
- The options, that a full disk leaves no puzzle without its key or its hints, that `--hints`
  changes no other output, and that the listed pages survive a power cut.
