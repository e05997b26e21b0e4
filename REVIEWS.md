# Reviews

## 2027-01-07, after `--numbers`
No bug was found.

### What I tried
- Odd values for the options, the largest seed and count, and odd folders: links, `..`, bytes that
  aren't text, and a link or a folder in a page's place. Also two runs in one folder, one core
  against four, 30 runs killed partway, and a full or closed standard output.
- About 45,000 hard and expert puzzles from 4x4 to 7x7 with `--hints`, a fifth of them with
  `--numbers`. None panicked or hung.
- 3,600 puzzles from 4x4 to 9x9 through the model in test/hints.py, 300 random sizes and shares
  through test/printing.py, and 240 fuller puzzles through the counter of answers in test/pages.py.
  I also looked at a map and a page of keys.
- `--numbers` against the same batch without it, on about 180,000 puzzles, mostly 4x4: the exact
  count, the untouched puzzles, the spread and repeats. Only item 5 below turned up.
- Shares from 60 to 100 on 15x15, 4x30 and 30x30, on both grids, at medium, hard and expert. The
  slowest took 34 s alone: `-g honeycomb -s 30 -l expert --numbers 99 -n 1 --seed 2 --hints`.

### For the owner to decide
NOTES.md allows each of these, so none is counted as a bug. The likeliest to be noticed comes first.

1. **Should a high share with no `--level` save nothing?** `--numbers 90 --seed 1` finds the easy,
   medium and hard puzzles but no expert one, so it exits with 1 and saves no page. So did all of 20
   seeds on each grid, while 85 always worked. Near a level's limit, it's luck: `-s 9 -l medium
   --numbers 100 -n 1` is refused with seeds 1 and 5, and works with the other six up to 8. The
   message doesn't suggest another seed.
2. **Is a puzzle expert if its own hints need only short trials?** In `-g honeycomb -l expert
   --numbers 80 -n 1 --seed 1 --hints`, the two `what if` steps follow just 3 and 4 edges, and hard
   allows about 8. No `what if` is longer than 8 in 5% to 7% of expert 7x7s. With `--numbers 80`,
   that rises to 17% on squares and 27% on honeycombs.
3. **Is a board that's completely full on one side "bunched"?** In `-g honeycomb -l expert --numbers
   80 -n 3 --seed 1`, No. 3 has all nine of its empty cells in the top three rows. At that share, 47
   of 120 expert squares and 62 of 120 honeycombs had a half with no empty cell, against 1 of 240
   easy ones. Most expert puzzles there are replacements, and the rule on halves isn't applied to
   those.
4. **Are two nearly full puzzles with the same loop a repeat?** In `-g honeycomb -s 4 -l medium
   --numbers 90 -n 60 --seed 1`, No. 31 and No. 32 are side by side, with the same loop and 12 of
   their 13 numbers in common. In `-s 4 -l medium --numbers 90 -n 12 --seed 1`, No. 3 and No. 8 share
   their loop and 14 of 15. I saw no shared loop from 7x7 up.
5. **May a puzzle that shows enough be replaced, to avoid a repeat?** NOTES.md says that this has
   never been seen, but it happens in very long batches. In `-g honeycomb -s 4 -l hard -n 16690
   --seed 1`, the last puzzle shows 7 numbers, which is enough for `--numbers 45`. With that option
   it's another puzzle, as No. 20 was filled to the same numbers. The ticket promises the very same
   puzzle, but rule 7 forbids the repeat.
