// Gives a batch's sparse puzzles the share of numbers that `--numbers` asks for.
part of batch

// More numbers make a puzzle easier, so a level may have no puzzle with the share that's asked for.
// The search gives up once its tries have covered this many cells, which takes some seconds.
const most_cells_tried = 100_000

fn Batch.filled_page(self, page: Page, share: Percent, edit memory: Memory) -> Page {
  claim if succeeds {
    result.first_number == page.first_number and result.puzzles.size == page.puzzles.size
  }

  // More numbers never change a grade.
  claim if succeeds {
    every index, puzzle in result.puzzles {
      shows(puzzle, share) and puzzle.grade == page.puzzles[index].grade
    }
  }

  // Nor do they make a puzzle come twice, on this page or on a later one.
  claim if succeeds { result.puzzles.all_distinct(puzzle => puzzle.clues) }
  claim if succeeds {
    every puzzle in result.puzzles {
      not (old memory).filled_clues.has(puzzle.clues)
        and memory.filled_clues.has(puzzle.clues)
        and memory.filled_outlines.has(puzzle.outline())
    }
  }

  // One that was added to or replaced never has the loop of an earlier puzzle, on any page.
  claim if succeeds {
    every index, puzzle in result.puzzles {
      if puzzle != page.puzzles[index] {
        not (old memory).filled_outlines.has(puzzle.outline())
          and every earlier in 0..index { result.puzzles[earlier].outline() != puzzle.outline() }
      }
    }
  }

  claim memory.includes(old memory)

  // The later sparse puzzles are the same with any share or none.
  claim memory.sparse_clues == (old memory).sparse_clues

  var puzzles = List<Puzzle>()
  for index, sparse in page.puzzles {
    invariant puzzles.size == index
    invariant every puzzle in puzzles {
      memory.filled_clues.has(puzzle.clues) and memory.filled_outlines.has(puzzle.outline())
    }

    count = (share * sparse.board.cells.size).ceil_div(100)
    puzzle = @filled_puzzle(page.first_number + index, sparse, count, memory)
    memory.add_filled(puzzle)
    puzzles.push(puzzle)
  }

  Page { ..page, puzzles }
}

// Keeps the sparse puzzle if it shows enough, or else adds to it. Where that would change its
// grade, bunch the extra numbers or repeat a loop, another takes its place.
fn Batch.filled_puzzle(self, number: Int, sparse: Puzzle, count: Int, memory: Memory) -> Puzzle {
  claim if succeeds {
    result.grade == sparse.grade
      and result.board == sparse.board
      and not memory.filled_clues.has(result.clues)
  }

  claim if sparse.number_count() >= count and not memory.filled_clues.has(sparse.clues) {
    succeeds and result == sparse
  } else {
    fails or (result.number_count() == count and not memory.filled_outlines.has(result.outline()))
  }

  // The sparse puzzles' streams count up from 0, so these count down.
  var rng = random.stream(@seed, -1 - stream_index(number, sparse.grade))
  var has_repeats = false
  if sparse.number_count() >= count {
    if not memory.filled_clues.has(sparse.clues) { return sparse }
    has_repeats = true
  } else if sparse.filled_to(count, edit rng) is some(filled)
      and not filled.bunches_extras(sparse) {
    if not memory.has_twin_of(filled) { return filled }
    has_repeats = true
  }

  for _ in 0..most_cells_tried / sparse.board.cells.size {
    puzzle = Puzzle.attempt_with(count, sparse.board, sparse.grade, edit rng) else continue
    if not memory.has_twin_of(puzzle) { return puzzle }
    has_repeats = true
  }

  if has_repeats { fail Refusal.out_of_loops(number, count) }
  fail Refusal.too_full(number, count, sparse.grade)
}
