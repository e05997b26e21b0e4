# Reviews

## 2027-01-07, a second look after `--numbers`
One bug was found.

### Bug: `--hints` panics on some expert honeycombs
**Input:** `oneloop pages -g honeycomb -l expert -n 1 --seed 8583 --hints`

**The right answer:** the puzzle, its key, its map and its steps, and exit code 0. Without `--hints`,
the same options save an expert puzzle with 21 numbers. NOTES.md says that the steps finish every
puzzle (rule 9), and that `--hints` changes no other output.

**What it did:** it saved nothing, and exited with 101 and a stack trace that begins:

    stopped: Requires at src/what_if.stet:52 (Sheet.mark: require @is_open(mark.edge))

In a longer batch, that page and all the later ones are lost. `-g honeycomb -l expert -n 600 --seed 8
--hints` stops after No. 240. Repeating the command stops at the same place, so those puzzles can't
be had with hints. The program did the same before `--numbers` was added.

These stop in the same way, each with `-g honeycomb -l expert --hints`:

| Size | Other options | How often |
|-|-|-|
| 7x7 | `-n 1`, and `--seed` 19723, 24629, 30883, 71608 or 80138 | 11 of 166,000 puzzles |
| 10x10 | `-s 10 -n 100`, and `--seed` 45 or 96 | 2 of 12,100 |
| 18x18 | `-s 18 -n 1`, and `--seed` 242 or 1697 | 2 of 2,700 |
| others | `-s 14x12 -n 2 --seed 6062`, and `-s 9x14 -n 5 --seed 2379` | |

I never saw it at hard, or on squares, where I tried over 85,000 expert puzzles.

### What else I tried
The review below tried hints mostly on small boards, and only high shares on large ones. These
turned up nothing more, and I have no new question for the owner.

- About 95,000 hard and expert puzzles with `--hints`, from 8x8 to 14x14 and on long boards 4 cells
  wide, a third of them with `--numbers`. Two had the bug. The rest all have a `what if`, and none
  is more than 3 edges beyond its grade's 8 or 32.
- 400 puzzles from 10x10 to 16x16 through the model in test/hints.py. I also checked that each
  "impossible where" names the right dot, which that model doesn't read.
- 300 random batches without `--numbers`, against a build from before that option. Every file and
  line was the same.
- Easy at 100% on all 1,458 boards, with each map through test/printing.py. I also looked at a
  honeycomb's map and a 30x30 key in Chromium.
- Shares from 38 to 55 on 22x22 and 30x30, at hard and expert, and from 94 to 99 on 10x10, 20x20 and
  10x30, at expert. None took over 10 s. The shares that README.md gives for a 7x7 were all reached,
  with 12 seeds on each grid.
- 600 seeds, some 2^32 or 2^62 apart. No two of their 14,400 puzzles share a loop.
- Batches of 3,000 on 4x4, whether the loop spans a 4x30 or a 30x4, Ctrl-C during a long search, and
  a folder that's named by an empty argument, by `-` or with a leading dash.

## 2027-01-07, after `--numbers`
No bug was found.

### What I tried
- Odd values for the options, the largest seed and count, and odd folders: links, `..`, bytes that
  aren't text, and a link or a folder in a page's place. Also two runs in one folder, one core
  against four, 30 runs killed partway, and a full or closed standard output.
- About 45,000 hard and expert puzzles from 4x4 to 7x7 with `--hints`, a fifth of them with
  `--numbers`. None panicked or hung.
- 3,600 puzzles from 4x4 to 9x9 through the model in test/hints.py, 300 random sizes and shares
  through test/printing.py, and 240 fuller puzzles through the counter of answers in test/pages.py.
  I also looked at a map and a page of keys.
- `--numbers` against the same batch without it, on about 180,000 puzzles, mostly 4x4: the exact
  count, the untouched puzzles, the spread and repeats. Only item 5 below turned up.
- Shares from 60 to 100 on 15x15, 4x30 and 30x30, on both grids, at medium, hard and expert. The
  slowest took 34 s alone: `-g honeycomb -s 30 -l expert --numbers 99 -n 1 --seed 2 --hints`.

### For the owner to decide
NOTES.md allows each of these, so none is counted as a bug. The likeliest to be noticed comes first.

1. **Should a high share with no `--level` save nothing?** `--numbers 90 --seed 1` finds the easy,
   medium and hard puzzles but no expert one, so it exits with 1 and saves no page. So did all of 20
   seeds on each grid, while 85 always worked. Near a level's limit, it's luck: `-s 9 -l medium
   --numbers 100 -n 1` is refused with seeds 1 and 5, and works with the other six up to 8. The
   message doesn't suggest another seed.
2. **Is a puzzle expert if its own hints need only short trials?** In `-g honeycomb -l expert
   --numbers 80 -n 1 --seed 1 --hints`, the two `what if` steps follow just 3 and 4 edges, and hard
   allows about 8. No `what if` is longer than 8 in 5% to 7% of expert 7x7s. With `--numbers 80`,
   that rises to 17% on squares and 27% on honeycombs.
3. **Is a board that's completely full on one side "bunched"?** In `-g honeycomb -l expert --numbers
   80 -n 3 --seed 1`, No. 3 has all nine of its empty cells in the top three rows. At that share, 47
   of 120 expert squares and 62 of 120 honeycombs had a half with no empty cell, against 1 of 240
   easy ones. Most expert puzzles there are replacements, and the rule on halves isn't applied to
   those.
4. **Are two nearly full puzzles with the same loop a repeat?** In `-g honeycomb -s 4 -l medium
   --numbers 90 -n 60 --seed 1`, No. 31 and No. 32 are side by side, with the same loop and 12 of
   their 13 numbers in common. In `-s 4 -l medium --numbers 90 -n 12 --seed 1`, No. 3 and No. 8 share
   their loop and 14 of 15. I saw no shared loop from 7x7 up.
5. **May a puzzle that shows enough be replaced, to avoid a repeat?** NOTES.md says that this has
   never been seen, but it happens in very long batches. In `-g honeycomb -s 4 -l hard -n 16690
   --seed 1`, the last puzzle shows 7 numbers, which is enough for `--numbers 45`. With that option
   it's another puzzle, as No. 20 was filled to the same numbers. The ticket promises the very same
   puzzle, but rule 7 forbids the repeat.
