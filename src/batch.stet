// A numbered run of puzzles, divided into pages. The same batch always has the same puzzles.
// Each page is first made sparse, and then filled if there's a share of numbers to reach.
part sparse, filling

import parallel
import random
import ./board { Board, Grid }
import ./board_size { BoardSize }
import ./layout { Layout }
import ./memory { Memory }
import ./pages { Page }
import ./puzzle { Puzzle }
import ./refusal { Refusal }
import ./solver { Level }

pub type Count = Int where it >= 1, "must be at least 1"
pub type Seed = Int where it >= 0, "can't be negative"
pub type Percent = Int where 1 <= it <= 100

// With no level, the puzzles take the levels in turn. `share` is the least share of each puzzle's
// cells that must show a number.
pub data Batch {
  grid: Grid,
  size: BoardSize,
  level: Level?,
  share: Percent? = none,
  count: Count,
  seed: Seed,
}

// Makes the pages in order, and hands each one over as soon as it's ready.
pub fn Batch.each_page<E>(self, handle: fn(Page) fails E) {
  var memory = Memory {}
  for number in 1..=@page_count() { handle(@page(number, edit memory)) }
}

fn Batch.page_count(self) -> Int { @count.ceil_div(@layout().capacity()) }

spec fn Batch.asks_for(self, number: Int, grade: Level) -> Bool {
  if @level is some(level) { grade == level } else { Int(grade) == (number - 1) % 4 }
}

spec fn shows(puzzle: Puzzle, share: Int) -> Bool {
  100 * puzzle.clues.count(clue => clue is not none) >= share * puzzle.board.cells.size
}

// Makes the puzzles of one page. Pages and puzzles are both numbered from 1.
fn Batch.page(self, number: Int, edit memory: Memory) -> Page {
  require 1 <= number <= @page_count()

  // Every puzzle shows at least the share of numbers that was asked for.
  claim if succeeds and @share is some(share) {
    every puzzle in result.puzzles { shows(puzzle, share) }
  }

  // With a share or without, each has the grade that was asked for, and none comes twice.
  claim if succeeds {
    every index, puzzle in result.puzzles { @asks_for(result.first_number + index, puzzle.grade) }
  }

  claim if succeeds { result.puzzles.all_distinct(puzzle => puzzle.clues) }
  claim if succeeds {
    every puzzle in result.puzzles {
      if @share is none {
        not (old memory).sparse_clues.has(puzzle.clues) and memory.sparse_clues.has(puzzle.clues)
      } else {
        not (old memory).filled_clues.has(puzzle.clues) and memory.filled_clues.has(puzzle.clues)
      }
    }
  }

  // Only a puzzle that the share left alone may have the loop of an earlier page's.
  claim if succeeds and @share is not none {
    every puzzle in result.puzzles {
      memory.filled_outlines.has(puzzle.outline())
        and (memory.sparse_clues.has(puzzle.clues)
          or not (old memory).filled_outlines.has(puzzle.outline()))
    }
  }

  claim memory.includes(old memory)

  page = @sparse_page(number, edit memory)
  if @share is some(share) { @filled_page(page, share, edit memory) } else { page }
}

// The level is mixed in, or an easy puzzle's key would give away a hard one with the same seed.
fn stream_index(number: Int, level: Level) -> Int { (number - 1) * Level.all.size + Int(level) }

fn Batch.board(self) -> Board { Board(@grid, @size.columns, @size.rows) }

fn Batch.layout(self) -> Layout { Layout.choose(@board().extent(), @count) }
