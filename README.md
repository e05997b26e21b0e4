# One Loop Around Numbers

`oneloop` makes loop puzzles to print and solve with a pencil, on square or honeycomb grids and at
four levels. You join the dots into one closed loop that never branches or touches itself, and each
number tells how many sides of its cell the loop uses. Every puzzle has just one answer, which you
can reach without guessing.

## Making puzzles
Build the program, and then give it a folder to save its pages in:

    stet build -o tmp/oneloop
    tmp/oneloop tmp/pages --seed 1

This makes one 7x7 puzzle of each level. It prints the files that it saved, and each puzzle's grade:

    square-7x7-mixed-count4-seed1-page001-puzzles.svg
    square-7x7-mixed-count4-seed1-page001-keys.svg
      No. 1: easy, 22 numbers in 49 cells
      No. 2: medium, 21 numbers in 49 cells
      No. 3: hard, 20 numbers in 49 cells
      No. 4: expert, 18 numbers in 49 cells

The first file has the puzzles, and the second has their keys, with the inside of each loop shaded.
Open them in a browser, and they print at full size on A4 or US Letter. Without `--seed`, each run
makes a new batch, and the seed on its pages makes that batch again.

These commands show the other options, which `--help` also lists:

    tmp/oneloop tmp/pages --level medium --count 12           # a dozen at your own level
    tmp/oneloop tmp/pages --grid honeycomb --size 10x12       # 10 cells across and 12 down
    tmp/oneloop tmp/pages --size 5 --level easy --numbers 80  # for a beginner: 20 numbers of 25
    tmp/oneloop tmp/pages --hints                             # with help for when you're stuck

A side may be 4 to 30 cells long. A 7x7 puzzle takes milliseconds, and the slowest, a 30x30 expert
honeycomb, takes 10 to 30 seconds.

## Levels
A puzzle's grade is the lowest level that decides every edge. Each level includes those before it.

| Level | Deductions |
|-|-|
| easy | A dot has two lines or none. A number is read together with its own corners. A line mustn't close before it's the whole answer. |
| medium | What a number says about a corner is carried on to the other cells there, as with threes on a diagonal. |
| hard | Suppose one edge, and find a contradiction within about 8 more, as with threes side by side. |
| expert | The same, within about 32 more. |

Those counts take in every edge that follows from the supposed one, nearest first, whether or not the
contradiction needs it. Equally near edges are taken in the solver's own order, so the mirror image
of a hard or an expert puzzle may grade differently.

## More numbers
A puzzle usually shows a number in under half of its cells. With `--numbers` and a whole percent
from 1 to 100, it shows one in at least that share, rounded up, so `--numbers 60` asks for 30 of a
7x7's 49. A puzzle that already shows enough is left as it is, unless an earlier one has the very
same numbers. Any other gets exactly that many, and never has the same loop as an earlier puzzle of
its batch. Of four or more extra numbers, no half of the board gets over three quarters.

A puzzle always keeps the level that you asked for. More numbers tend to make it easier, so one that
can't take enough is replaced by another, and so is one that would repeat a loop. The rule on halves
doesn't apply to a replacement, so on a nearly full hard or expert puzzle, the cells that stay empty
often lie close together.

If no replacement is found after some seconds, the command says so, exits with 1 and keeps its
finished pages. Near a level's limit that's luck, and another `--seed` may work. On a 7x7, easy and
medium reach 100%, hard about 90% and expert about 85%. Without `--level`, the batch includes expert
puzzles, so a high share may save nothing. Easy reaches 100% on any board, though the smallest have
only so many different loops.

## Hints
With `--hints`, each page gets two more files, and nothing else changes. That adds about 2 seconds
to the slowest puzzle.

`-hints.svg` is a map, on which every edge bears the number of the step that decides it, and nothing
tells a line from a cross. Find the lowest-numbered edge that you haven't decided, and look there.

If you're still stuck, read that step in `-steps.txt`, which begins with a guide to its words. A
step gives its kind, the numbers that it relies on and what it decides. Here r1c4 is row 1, cell 4:

    1. corners r1c4: cross r1c4 top, cross r1c4 right

Each step is of the first kind in this table that decides anything.

| Kind | From | What it uses |
|-|-|-|
| `dots` | easy | All that "two lines or none" now decides, in the order that it follows. |
| `count` | easy | One number and its own sides. |
| `loop` | easy | A line mustn't close early, or the loop is finished. |
| `corners` | easy | One number, read with its corners, which decides some of its own sides. |
| `chain` | medium | Corners carried on from one or more numbers, none of which it can do without. |
| `what if` | hard | One supposed edge. Indented steps lead to a contradiction, by just the edges that it needs. |

A `what if` leaves out the edges that lead nowhere, so an expert puzzle's hints may have only short
ones, more often with `--numbers`.

## How sure it is
What's **proved** holds at every size and level. What's **checked** is verified on each puzzle as
it's made, with a proof that no puzzle skips the check. The rest is **only tested**, on examples.
The proofs stop before a puzzle or its steps are drawn or saved, and don't say that a run finishes.

**A puzzle has one answer, and its key is right.**
- Proved: Every number counts its cell's sides on the key's loop, and no other loop fits the
  numbers. The solver, trials included, never rules out a loop that fits.
- Checked: The key is one closed loop that meets no dot twice, and passes through at least two
  thirds of the dots.
- Only tested: The boards are built correctly, and the loop bends often.

**A puzzle is at your level, and needs no guessing.**
- Checked: It has the grade that you asked for. From the numbers that it shows, the solver at that
  grade decides every edge as in the key, and no lower level finishes.
- Only tested: Each level deduces what its row of the table says, as a separate, slow model judges.

**You get the batch that you asked for.**
- Checked: No two puzzles on a page have the same numbers. With `--numbers`, each shows at least
  your share, and one that it changed has no earlier loop of its page.
- Only tested: The same holds from page to page. Your options are read correctly, and you get all of
  your puzzles or a message that says why not. `--numbers` leaves puzzles alone, adds to them and
  replaces them as described above. How high a share each level reaches was only measured.

**The hints lead to the answer.**
- Proved: No step decides an edge twice, even inside a `what if`, and no `what if` holds another.
  The number that's worked out for each edge of a map is that of a step which decides the edge.
- Checked: The steps decide every edge as in the key, and no numbered step's kind is beyond the
  grade. If that check failed, the command would stop before it saved the page.
- Only tested: Steps are always found, and change no other output. By a separate, slow model, each
  one follows, is of the simplest kind and has nothing to spare. The guide's examples follow too. A
  `what if` is at most 6 edges beyond its grade's 8 or 32.

**The pages are faithful, and give nothing away.**
- Proved: The code that draws a key's loop never runs for a page of puzzles or of hints.
- Only tested: The pages show the puzzles, keys and step numbers correctly, match the printed list,
  and betray the answer in no other way. They're legible on paper, going by estimated widths of
  text, and Chromium, where it's installed, prints each on one sheet at full size. A full disk
  leaves no puzzle without its key or its hints, and the listed pages survive a power cut.

To run the proofs and the tests, use `stet prove` and `stet test --scripts`. If you add a check,
test/README.md says where it belongs.
