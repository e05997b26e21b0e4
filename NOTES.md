# Notes

## Rules that must always hold
1. The answer is one closed loop that never branches or touches itself.
2. Every number equals the count of its cell's fenced sides.
3. I never have to guess: the deductions of my level decide every edge.
4. There's only one answer, so a loop that fits the numbers is the one in the key.
5. The grade is honest: I get the level that I asked for, and the level below can't finish it.
6. Every puzzle has its own key, with exactly the inside shaded, and its page gives nothing away.
7. Every puzzle shows at least the share of numbers that I asked for. One that `--numbers` changed
   has exactly that count of numbers, and still has its level.
8. No puzzle comes twice in a batch, and one that `--numbers` changed never repeats an earlier
   puzzle's loop, even if the batch then runs out.
9. Any batch that I can make without `--hints`, I can make with it. Its steps finish the very same
   puzzles, deciding each edge once, with nothing beyond the grade.
10. Every step agrees with the key, and follows by its kind from the earlier steps and just the
    numbers that it names.
11. The map matches the steps, and never shows the answer.

## Other rules
These are the ones that neither SPEC.md nor README.md gives.

### Puzzles
- Hard and expert never nest their trials, and never keep a guess. Someone who picks out just the
  useful edges may find a shorter trial, so a puzzle can feel easier than its grade.
- Each number is tried for removal once, in a random order, at every level. So an easy puzzle has
  simpler steps than a hard one, but not many more numbers.
- A puzzle depends only on the grid, size, level, share of numbers, seed and its own number, so a
  longer batch begins with a shorter one.
- `--numbers` passes over any extra number that would change the grade. Above 75%, a replacement's
  empty cells lie in one patch of the board.
- A repeat has the same numbers in the same cells as an earlier puzzle of its batch, of any level.
  A loop of the same edges makes a repeat too, but only of a puzzle that `--numbers` changed. A
  mirror image is new, and batches aren't compared.
- A batch stops, and keeps its finished pages, once 100 tries in a row only repeat its puzzles, or
  once the search for a replacement has made 100,000 tries divided by the board's cells. That search
  says that it ran out if it found only repeats, and otherwise that it found no puzzle. Both of its
  messages suggest another `--seed`.

### Pages and files
- Every second row of a honeycomb is one cell shorter, and its edges are drawn as faint guides.
- A page holds up to six puzzles, as long as their cells stay at least 8 mm wide. A lone puzzle's
  are at least 6 mm. The page of keys and the map have the same layout.
- A file's name has every option that changes its contents, so batches can share a folder. Repeating
  a batch replaces its own files with the same contents. `--numbers` is in the name whenever it's
  given, after the level.
- A page's files are listed as puzzles, keys, hints and steps, but its puzzles are saved last. A run
  that's stopped leaves only whole files, and perhaps one hidden file that ends in `.saving~`, which
  repeating the batch removes.
- The exit code is 2 for a wrong option, 1 if a page can't be saved or a puzzle can't be found, and
  101 if the list can't be printed. A closed pipe, as with `| head`, ends the batch early with 141.

### Hints
- The same options give the same steps.
- A number that decides an edge beyond its corner needs medium, so that's a `chain`, even of one
  number. A `loop` names a number only if no other line would be left out of the loop.
- A `what if` comes from a trial that the grade allows, and short ones come first. As a trial may
  pass its length by a few edges, so may a `what if`.
- In a `what if`, a `chain` may find that an edge is both a line and a cross. It gives just one of
  those, and later steps reach the contradiction.
- The map's step numbers look unlike the puzzle's, even in gray, and overlap nothing. Up to 10x10,
  their font size is at least 2 mm.
- A map has faint guides on squares too. A honeycomb's column labels are over its long rows' cells.
