// A numbered run of puzzles, divided into pages. The same batch always has the same puzzles.
import parallel
import random
import ./board { Board, Grid }
import ./board_size { BoardSize }
import ./layout { Layout }
import ./memory { Memory }
import ./pages { Page }
import ./puzzle { Puzzle }
import ./refusal { Refusal }
import ./solver { Level }

pub type Count = Int where it >= 1, "must be at least 1"
pub type Seed = Int where it >= 0, "can't be negative"
pub type Percent = Int where 1 <= it <= 100

// With no level, the puzzles take the levels in turn. `share` is the least share of each puzzle's
// cells that must show a number.
pub data Batch {
  grid: Grid,
  size: BoardSize,
  level: Level?,
  share: Percent? = none,
  count: Count,
  seed: Seed,
}

// A small board has only so many puzzles. After this many repeats in a row, few are left.
const most_repeats = 100

// More numbers make a puzzle easier, so a level may have no puzzle with the share that's asked for.
// The search gives up once its tries have covered this many cells, which takes some seconds.
const most_cells_tried = 100_000

// Makes the pages in order, and hands each one over as soon as it's ready.
pub fn Batch.each_page<E>(self, handle: fn(Page) fails E) {
  var memory = Memory {}
  for number in 1..=@page_count() { handle(@page(number, edit memory)) }
}

fn Batch.page_count(self) -> Int { @count.ceil_div(@layout().capacity()) }

spec fn Batch.asks_for(self, number: Int, grade: Level) -> Bool {
  if @level is some(level) { grade == level } else { Int(grade) == (number - 1) % 4 }
}

spec fn shows(puzzle: Puzzle, share: Int) -> Bool {
  100 * puzzle.clues.count(clue => clue is not none) >= share * puzzle.board.cells.size
}

// Makes the puzzles of one page. Pages and puzzles are both numbered from 1.
fn Batch.page(self, number: Int, edit memory: Memory) -> Page {
  require 1 <= number <= @page_count()

  // Every puzzle shows at least the share of numbers that was asked for.
  claim if succeeds and @share is some(share) {
    every puzzle in result.puzzles { shows(puzzle, share) }
  }

  // With a share or without, each has the grade that was asked for, and none comes twice.
  claim if succeeds {
    every index, puzzle in result.puzzles { @asks_for(result.first_number + index, puzzle.grade) }
  }

  claim if succeeds { result.puzzles.all_distinct(puzzle => puzzle.clues) }
  claim if succeeds {
    every puzzle in result.puzzles {
      if @share is none {
        not (old memory).sparse_clues.has(puzzle.clues) and memory.sparse_clues.has(puzzle.clues)
      } else {
        not (old memory).filled_clues.has(puzzle.clues) and memory.filled_clues.has(puzzle.clues)
      }
    }
  }

  // Only a puzzle that the share left alone may have the loop of an earlier page's.
  claim if succeeds and @share is not none {
    every puzzle in result.puzzles {
      memory.filled_outlines.has(puzzle.outline())
        and (memory.sparse_clues.has(puzzle.clues)
          or not (old memory).filled_outlines.has(puzzle.outline()))
    }
  }

  claim memory.includes(old memory)

  page = @sparse_page(number, edit memory)
  if @share is some(share) { @filled_page(page, share, edit memory) } else { page }
}

// Makes a page as it would be with no share of numbers.
fn Batch.sparse_page(self, number: Int, edit memory: Memory) -> Page {
  require 1 <= number <= @page_count()

  // Each puzzle has the grade that was asked for.
  claim if succeeds {
    every index, puzzle in result.puzzles { @asks_for(result.first_number + index, puzzle.grade) }
  }

  // No puzzle comes twice, on this page or on a later one.
  claim if succeeds { result.puzzles.all_distinct(puzzle => puzzle.clues) }
  claim if succeeds {
    every puzzle in result.puzzles {
      not (old memory).sparse_clues.has(puzzle.clues) and memory.sparse_clues.has(puzzle.clues)
    }
  }

  claim memory.includes(old memory)
  claim identical(memory, Memory { ..old memory, sparse_clues: memory.sparse_clues })

  layout = @layout()
  earlier = (number - 1) * layout.capacity()
  on_page = min(layout.capacity(), @count - earlier)
  drafts = parallel.filled_by(on_page, index => @sparse_puzzle(earlier + index + 1, memory))

  // The drafts were made side by side, so one may still repeat another.
  var puzzles = List<Puzzle>()
  for index, draft in drafts {
    invariant puzzles.size == index
    invariant puzzles.all_distinct(puzzle => puzzle.clues)
    invariant every puzzle in puzzles { memory.sparse_clues.has(puzzle.clues) }

    puzzle = if draft is some(drafted) and not memory.sparse_clues.has(drafted.clues) {
      drafted
    } else {
      @sparse_puzzle(earlier + index + 1, memory)
        else fail Refusal.out_of_puzzles(earlier + index + 1)
    }

    memory.sparse_clues.add(puzzle.clues)
    puzzles.push(puzzle)
  }

  Page { number, first_number: earlier + 1, layout, puzzles, seed: @seed }
}

fn Batch.filled_page(self, page: Page, share: Percent, edit memory: Memory) -> Page {
  claim if succeeds {
    result.first_number == page.first_number and result.puzzles.size == page.puzzles.size
  }

  // More numbers never change a grade.
  claim if succeeds {
    every index, puzzle in result.puzzles {
      shows(puzzle, share) and puzzle.grade == page.puzzles[index].grade
    }
  }

  // Nor do they make a puzzle come twice, on this page or on a later one.
  claim if succeeds { result.puzzles.all_distinct(puzzle => puzzle.clues) }
  claim if succeeds {
    every puzzle in result.puzzles {
      not (old memory).filled_clues.has(puzzle.clues)
        and memory.filled_clues.has(puzzle.clues)
        and memory.filled_outlines.has(puzzle.outline())
    }
  }

  // One that was added to or replaced never has the loop of an earlier puzzle, on any page.
  claim if succeeds {
    every index, puzzle in result.puzzles {
      if puzzle != page.puzzles[index] {
        not (old memory).filled_outlines.has(puzzle.outline())
          and every earlier in 0..index { result.puzzles[earlier].outline() != puzzle.outline() }
      }
    }
  }

  claim memory.includes(old memory)

  // The later sparse puzzles are the same with any share or none.
  claim memory.sparse_clues == (old memory).sparse_clues

  var puzzles = List<Puzzle>()
  for index, sparse in page.puzzles {
    invariant puzzles.size == index
    invariant every puzzle in puzzles {
      memory.filled_clues.has(puzzle.clues) and memory.filled_outlines.has(puzzle.outline())
    }

    count = (share * sparse.board.cells.size).ceil_div(100)
    puzzle = @filled_puzzle(page.first_number + index, sparse, count, memory)
    memory.add_filled(puzzle)
    puzzles.push(puzzle)
  }

  Page { ..page, puzzles }
}

// Keeps the sparse puzzle if it shows enough, or else adds to it. Where that would change its
// grade, bunch the extra numbers or repeat a loop, another takes its place.
fn Batch.filled_puzzle(self, number: Int, sparse: Puzzle, count: Int, memory: Memory) -> Puzzle {
  claim if succeeds {
    result.grade == sparse.grade
      and result.board == sparse.board
      and not memory.filled_clues.has(result.clues)
  }

  claim if sparse.number_count() >= count and not memory.filled_clues.has(sparse.clues) {
    succeeds and result == sparse
  } else {
    fails or (result.number_count() == count and not memory.filled_outlines.has(result.outline()))
  }

  // The sparse puzzles' streams count up from 0, so these count down.
  var rng = random.stream(@seed, -1 - stream_index(number, sparse.grade))
  var has_repeats = false
  if sparse.number_count() >= count {
    if not memory.filled_clues.has(sparse.clues) { return sparse }
    has_repeats = true
  } else if sparse.filled_to(count, edit rng) is some(filled)
      and not filled.bunches_extras(sparse) {
    if not memory.has_twin_of(filled) { return filled }
    has_repeats = true
  }

  for _ in 0..most_cells_tried / sparse.board.cells.size {
    puzzle = Puzzle.attempt_with(count, sparse.board, sparse.grade, edit rng) else continue
    if not memory.has_twin_of(puzzle) { return puzzle }
    has_repeats = true
  }

  if has_repeats { fail Refusal.out_of_loops(number, count) }
  fail Refusal.too_full(number, count, sparse.grade)
}

// The name has all that decides a page's contents. So batches can share a folder, and one never
// replaces another's puzzles or keys.
pub fn Batch.file_name(self, page: Int, ending: Str) -> Text {
  level = @level?.name else "mixed"
  share = if @share is some(percent) { "-numbers{percent}" } else { "" }
  "{@grid.name}-{@size}-{level}{share}-count{@count}-seed{@seed}-page{page.zero_pad(3)}-{ending}"
}

// Each number has its own stream of puzzles, and takes the first that hasn't been used.
fn Batch.sparse_puzzle(self, number: Int, memory: Memory) -> Puzzle? {
  claim if result is some(puzzle) {
    @asks_for(number, puzzle.grade) and not memory.sparse_clues.has(puzzle.clues)
  }

  level = @level else Level.all[(number - 1) % Level.all.size]
  var rng = random.stream(@seed, stream_index(number, level))
  for _ in 0..most_repeats {
    puzzle = Puzzle.make(@board(), level, edit rng)
    if not memory.sparse_clues.has(puzzle.clues) { return puzzle }
  }

  none
}

// The level is mixed in, or an easy puzzle's key would give away a hard one with the same seed.
fn stream_index(number: Int, level: Level) -> Int { (number - 1) * Level.all.size + Int(level) }

fn Batch.board(self) -> Board { Board(@grid, @size.columns, @size.rows) }

fn Batch.layout(self) -> Layout { Layout.choose(@board().extent(), @count) }
