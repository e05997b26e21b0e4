# Notes

## Open questions about the spec
- **What is a grade?** SPEC.md names none. Here it's the lowest of four levels whose deductions
  decide every edge. The levels haven't been tried on people.
- **May a deduction be a "what if"?** SPEC.md speaks of corners, counts and prematurely closed loops.
  The two upper levels also suppose one edge, and follow those same rules to a contradiction. They
  never nest such trials, and never keep a guess.
- **How long is a trial?** Here it counts every edge that follows, nearest first. Someone who picks
  out just the useful edges may find a shorter way, so a puzzle can feel easier than its grade.
- **Should a mirror image have the same grade?** Today the order of equally near edges can decide
  whether a trial fits its length. Of 1,000 hard 7x7 puzzles, hard couldn't finish some mirror image
  or half turn of 116 on squares, and of 209 on honeycombs. At 15x15 it's about half or more. Hard
  did finish such an image of 26 and 10 in 1,000 expert 7x7s. Counting rounds of deductions in
  place of edges should end that, but would change every seed's hard and expert puzzles.
- **When are two puzzles the same?** Here it's when they have the same numbers in the same cells. So
  two may be mirror images, or share a loop, as on 1 to 4 pages in 100 of 4x4 honeycombs. Refusing
  a shared loop would limit a batch of those to around a thousand. Batches aren't compared.
- **How large may a board be?** SPEC.md gives no sizes. A side is 4 to 30 cells, so that every level
  has puzzles, and a board fits one page with cells of at least 6 mm.

## Rules that must always hold
1. The answer is one closed loop that never branches or touches itself.
2. Every number equals the count of its cell's fenced sides.
3. I never have to guess: the deductions of my level decide every edge.
4. There's only one answer, so a loop that fits the numbers is the one in the key.
5. The grade is honest: I get the level that I asked for, and the level below can't finish it.
6. Every puzzle has its own key, with exactly the inside shaded, and its page gives nothing away.
7. No puzzle comes twice in a batch.

## Other rules
- Each number is tried for removal once, in a random order, at every level. So an easy puzzle has
  simpler steps than a hard one, but not many more numbers.
- Every second row of a honeycomb is one cell shorter, and its edges are drawn as faint guides.
- A page holds up to six puzzles, as long as their cells stay at least 8 mm wide. Its page of keys
  has the same layout.
- A puzzle depends only on the grid, size, level, seed and its own number, so a longer batch begins
  with a shorter one.
- A file's name has every option in it, so batches can share a folder. Repeating a batch replaces
  its own files with the same contents.
- A page's keys are saved before its puzzles. A run that's stopped leaves only whole pages, and
  perhaps one hidden file that ends in `.saving~`, which repeating the batch removes.
- A batch stops once 100 tries in a row only repeat its earlier puzzles. Its finished pages stay.
- The exit code is 2 for a wrong option, 1 if a page can't be saved or the puzzles run out, and 101
  if the list can't be printed. A closed pipe, as with `| head`, ends the batch early with 141.
