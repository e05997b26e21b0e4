// Makes a batch's sparse puzzles, which are the ones that it has without `--numbers`.
part of batch

// A small board has only so many puzzles. After this many repeats in a row, few are left.
const most_repeats = 100

fn Batch.sparse_page(self, number: Int, edit memory: Memory) -> Page {
  require 1 <= number <= @page_count()

  // Each puzzle has the grade that was asked for.
  claim if succeeds {
    every index, puzzle in result.puzzles { @asks_for(result.first_number + index, puzzle.grade) }
  }

  // No puzzle comes twice, on this page or on a later one.
  claim if succeeds { result.puzzles.all_distinct(puzzle => puzzle.clues) }
  claim if succeeds {
    every puzzle in result.puzzles {
      not (old memory).sparse_clues.has(puzzle.clues) and memory.sparse_clues.has(puzzle.clues)
    }
  }

  claim memory.includes(old memory)
  claim identical(memory, Memory { ..old memory, sparse_clues: memory.sparse_clues })

  layout = @layout()
  earlier = (number - 1) * layout.capacity()
  on_page = min(layout.capacity(), @count - earlier)
  drafts = parallel.filled_by(on_page, index => @sparse_puzzle(earlier + index + 1, memory))

  // The drafts were made side by side, so one may still repeat another.
  var puzzles = List<Puzzle>()
  for index, draft in drafts {
    invariant puzzles.size == index
    invariant puzzles.all_distinct(puzzle => puzzle.clues)
    invariant every puzzle in puzzles { memory.sparse_clues.has(puzzle.clues) }

    puzzle = if draft is some(drafted) and not memory.sparse_clues.has(drafted.clues) {
      drafted
    } else {
      @sparse_puzzle(earlier + index + 1, memory)
        else fail Refusal.out_of_puzzles(earlier + index + 1)
    }

    memory.sparse_clues.add(puzzle.clues)
    puzzles.push(puzzle)
  }

  Page { number, first_number: earlier + 1, layout, puzzles, seed: @seed }
}

// Each number has its own stream of puzzles, and takes the first that hasn't been used.
fn Batch.sparse_puzzle(self, number: Int, memory: Memory) -> Puzzle? {
  claim if result is some(puzzle) {
    @asks_for(number, puzzle.grade) and not memory.sparse_clues.has(puzzle.clues)
  }

  level = @level else Level.all[(number - 1) % Level.all.size]
  var rng = random.stream(@seed, stream_index(number, level))
  for _ in 0..most_repeats {
    puzzle = Puzzle.make(@board(), level, edit rng)
    if not memory.sparse_clues.has(puzzle.clues) { return puzzle }
  }

  none
}
