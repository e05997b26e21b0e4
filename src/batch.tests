import ./model

fn small_batch(count: Count, level: Level? = none, seed: Seed = 1) -> Batch {
  Batch { grid: :square, size: BoardSize { columns: 6, rows: 5 }, level, count, seed }
}

fn all_puzzles(batch: Batch) -> List<Puzzle> {
  var puzzles = List<Puzzle>()
  batch.each_page(page => {
    expect page.first_number == puzzles.size + 1 and not page.puzzles.is_empty()
    puzzles.extend(page.puzzles)
  })

  puzzles
}

test "the pages hold each puzzle once, and a longer batch begins with a shorter one" {
  count = each(1, 2, 3, 5, 6, 7, 12, 13)
  expect all_puzzles(small_batch(count)) == all_puzzles(small_batch(14))[..count]
}

test "with no level, the levels take turns" {
  grades = all_puzzles(small_batch(5)).map(puzzle => puzzle.grade.name).join(" ")
  expect grades == "easy medium hard expert easy"
}

test "another number, level or seed gives another fence" {
  var fences = Set<List<Size>>()
  for level in Level.all {
    for seed in 1..=2 {
      for puzzle in all_puzzles(small_batch(3, level, seed)) {
        expect puzzle.grade == level
        fences.add(puzzle.fence.edges.sorted())
      }
    }
  }

  expect fences.size == 24
}

fn smallest_batch(count: Count, level: Level) -> Batch {
  Batch { grid: :honeycomb, size: BoardSize { columns: 4, rows: 4 }, level, count, seed: 1 }
}

test "a repeat is replaced just as if the puzzles were made one at a time" {
  batch = smallest_batch(6, :expert)
  expect batch.sparse_puzzle(5, Memory {}) is some(fifth)
    and batch.sparse_puzzle(2, Memory {}) == fifth

  var memory = Memory {}
  for index, puzzle in all_puzzles(batch) {
    expect puzzle == batch.sparse_puzzle(index + 1, memory)
    memory.sparse_clues.add(puzzle.clues)
  }
}

test "a batch gives up after 100 repeats in a row, and no sooner" {
  set_time_limit(120s)
  batch = smallest_batch(3, :easy)
  var memory = Memory {}
  for _ in 0..100 {
    memory.sparse_clues.add((batch.sparse_puzzle(3, memory) else panic("it gave up early")).clues)
  }

  expect batch.sparse_page(1, edit memory) fails :out_of_puzzles(3)
}

test "with a share, each puzzle is new, keeps its grade, and is untouched or has the exact count" {
  set_time_limit(120s)
  (batch, share, count) = each(
    (small_batch(14), 44, 14),
    (small_batch(14), 70, 21),
    (small_batch(7, :hard), 80, 24),
    (small_batch(7, :medium), 100, 30),
    (smallest_batch(150, :expert), 36, 6),
    (smallest_batch(150, :easy), 100, 14),
  )
  puzzles = all_puzzles(Batch { ..batch, share })
  expect Set.of(puzzles.map(puzzle => puzzle.clues)).size == batch.count
  for index, sparse in all_puzzles(batch) {
    puzzle = puzzles[index]
    expect puzzle.grade == sparse.grade
    if sparse.clues.count(clue => clue is not none) >= count {
      expect puzzle == sparse
    } else {
      expect puzzle.clues.count(clue => clue is not none) == count
    }
  }

  expect all_puzzles(Batch { ..batch, share, count: 5 }) == puzzles[..5]
}

// At the lowest share some puzzles show enough. With no level, a twin may be of another level.
test "a puzzle that the share changed has a new loop, and only a twin is passed over" (seed: Seed) {
  set_time_limit(120s)
  (grid, level, share) = each<(Grid, Level?, Percent)>(
    (:honeycomb, none, 40),
    (:honeycomb, :easy, 80),
    (:square, :medium, 90),
  )
  batch = Batch { grid, size: BoardSize { columns: 4, rows: 4 }, level, count: 24, seed }
  sparse_puzzles = all_puzzles(batch)
  puzzles = all_puzzles(Batch { ..batch, share })
  for index, puzzle in puzzles {
    earlier = puzzles[..index]
    loops = earlier.map(it => it.fence.edges.sorted())
    expect puzzle == sparse_puzzles[index] or not loops.has(puzzle.fence.edges.sorted())

    count = (share * puzzle.clues.size).ceil_div(100)
    alone = batch.filled_puzzle(index + 1, sparse_puzzles[index], count, Memory {})
    is_repeat = if alone == sparse_puzzles[index] {
      earlier.any(it => it.clues == alone.clues)
    } else {
      loops.has(alone.fence.edges.sorted())
    }

    expect (puzzle == alone) == not is_repeat
  }
}

test "an expert puzzle's extra numbers aren't bunched in one half" {
  set_time_limit(120s)
  batch = Batch { ..small_batch(24, :expert), size: BoardSize { columns: 6, rows: 6 } }
  sparse_puzzles = all_puzzles(batch)
  for index, puzzle in all_puzzles(Batch { ..batch, share: 60 }) {
    sparse = sparse_puzzles[index]
    extras = puzzle.board.all_cells().filter(i => puzzle.clues[i] != sparse.clues[i])
    if puzzle.fence != sparse.fence or extras.size < 4 { continue }
    for half in [extras.count(cell => cell < 18), extras.count(cell => cell % 6 < 3)] {
      expect extras.size <= 4 * half <= 3 * extras.size
    }
  }
}

test "even a puzzle that shows enough is replaced if an earlier one was filled to the same numbers" {
  batch = smallest_batch(1, :hard)
  sparse = all_puzzles(batch)[0]
  var memory = Memory {}
  memory.add_filled(sparse)
  other = batch.filled_puzzle(1, sparse, sparse.number_count(), memory)
  expect other.clues != sparse.clues and other.number_count() == sparse.number_count()
  expect other.fence.edges.sorted() != sparse.fence.edges.sorted()
}

test "once every loop has been used, only a puzzle that shows enough is still made" {
  set_time_limit(120s)
  batch = smallest_batch(1, :easy)
  sparse = all_puzzles(batch)[0]
  memory = Memory { filled_outlines: Set.of(model.all_outlines(sparse.board)) }
  expect batch.filled_puzzle(1, sparse, sparse.number_count(), memory) == sparse
  expect batch.filled_puzzle(1, sparse, 13, memory) fails :out_of_loops(1, 13)
}
