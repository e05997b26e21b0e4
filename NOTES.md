# Notes

## Open questions about the spec
- Is it all right that `-g honeycomb -s 4 -l hard -n 16690 --seed 1 --numbers 45` runs out at
  No. 2,507? It's the owner's example of a puzzle that shows enough being replaced, at No. 16,690.
  But rule 12 must hold, and the search finds no new loop long before that.

## Rules that must always hold
1. The answer is one closed loop that never branches or touches itself.
2. Every number equals the count of its cell's fenced sides.
3. I never have to guess: the deductions of my level decide every edge.
4. There's only one answer, so a loop that fits the numbers is the one in the key.
5. The grade is honest: I get the level that I asked for, and the level below can't finish it.
6. Every puzzle has its own key, with exactly the inside shaded, and its page gives nothing away.
7. No puzzle comes twice in a batch.
8. Every step agrees with the key, and follows by its kind from the earlier steps and just the
   numbers that it names.
9. The steps finish every puzzle, deciding each edge once, with nothing beyond its grade.
10. The map matches the steps, and never shows the answer.
11. Every puzzle shows at least the share of numbers that I asked for.
12. A puzzle that `--numbers` changed never repeats an earlier puzzle's loop, and still has its
    level and its count of numbers.
13. Any batch that I can make without `--hints`, I can make with it, and its steps finish the very
    same puzzles.

## Other rules
- A grade is the lowest of four levels whose deductions decide every edge.
- Hard and expert may suppose one edge, and follow the other rules to a contradiction. They never
  nest such trials, and never keep a guess.
- A trial's length counts every edge that follows, nearest first. Someone who picks out just the
  useful edges may find a shorter way, so a puzzle can feel easier than its grade.
- A mirror image may grade differently, since the order of equally near edges can decide whether a
  trial fits its length.
- Two puzzles are the same if they have the same numbers in the same cells. One that `--numbers`
  adds to or puts in another's place is also a repeat if an earlier puzzle, of any level, has a loop
  of the same edges. A mirror image is new. Batches aren't compared.
- A side is 4 to 30 cells, so that every level has puzzles, and a board fits one page with cells of
  at least 6 mm.
- Each number is tried for removal once, in a random order, at every level. So an easy puzzle has
  simpler steps than a hard one, but not many more numbers.
- `--numbers` takes a whole percent from 1 to 100, and rounds its share of the cells up. A puzzle
  that shows that many is the one that I'd get without it. Any other shows exactly that many.
- Extra numbers are spread over the board, and any that would change the grade is passed over. Of
  four or more, no half of the board gets over three quarters.
- If a puzzle can't take enough numbers in that way, or repeats an earlier one, a newly drawn one
  takes its place. The rule on halves doesn't apply to that one. Above 75%, its few empty cells lie
  in one patch of the board.
- A puzzle that shows enough may share an earlier one's loop. But rule 7 comes first, so it's
  replaced if an earlier one has the very same numbers.
- The search for a replacement stops after 100,000 tries divided by the board's cells, and so does
  the batch. It says that it ran out if it found only repeats, and otherwise that it found no
  puzzle. Another seed may still find one, and both messages say so.
- A high share with no `--level` may save nothing, as the first page includes an expert puzzle.
- Every second row of a honeycomb is one cell shorter, and its edges are drawn as faint guides.
- A page holds up to six puzzles, as long as their cells stay at least 8 mm wide. Its page of keys
  and its map have the same layout.
- A puzzle depends only on the grid, size, level, share of numbers, seed and its own number, so a
  longer batch begins with a shorter one.
- A file's name has every option that changes its contents, so batches can share a folder. Repeating
  a batch replaces its own files with the same contents. `--numbers` is in the name whenever it's
  given, after the level.
- A page's keys, and any map and steps, are saved before its puzzles. A run that's stopped leaves
  only whole files, and perhaps one hidden file that ends in `.saving~`, which repeating the batch
  removes.
- A batch stops once 100 tries in a row only repeat its earlier puzzles. Its finished pages stay.
- The exit code is 2 for a wrong option, 1 if a page can't be saved, the puzzles run out or none is
  found with enough numbers, and 101 if the list can't be printed. A closed pipe, as with `| head`,
  ends the batch early with 141.
- `--hints` lists a page's `-hints.svg` and then its `-steps.txt` after its keys, changes no other
  output, and adds at most a few seconds to a 30x30 puzzle.
- Each step is of the simplest kind that decides anything: `dots`, `count`, `loop`, `corners`,
  `chain` and then `what if`. The same options give the same steps.
- `corners` decides only its number's own sides, as easy does. A number that decides an edge beyond
  its corner needs medium, so that's a `chain`, even of one number.
- A `chain` names no number that it can do without. A `loop` names a number only if no other line
  would be left out of the loop.
- A `what if` shows only the edges that its contradiction needs, out of a trial that the grade
  allows. Short ones come first. As a trial may pass its length by a few edges, so may a `what if`.
- An expert puzzle's hints may have only short `what if` steps, more often with `--numbers`.
- In a `what if`, a `chain` may find that an edge is both a line and a cross. It gives just one of
  those, and later steps reach the contradiction.
- The map's step numbers look unlike the puzzle's, even in gray, and overlap nothing. Up to 10x10,
  their font size is at least 2 mm.
- A map has faint guides on squares too. A honeycomb's column labels are over its long rows' cells.
