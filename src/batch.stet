// A numbered run of puzzles, divided into pages. The same batch always has the same puzzles.
import parallel
import random
import ./board { Board, Grid }
import ./layout { Layout }
import ./pages { Page }
import ./puzzle { Puzzle }
import ./solver { Clues, Level }

// A smaller board may have no puzzle of some level, and a larger one's cells would print at under
// 6 mm.
pub type Side = Int where 4 <= it <= 30

pub type Count = Int where it >= 1, "must be at least 1"
pub type Seed = Int where it >= 0, "can't be negative"

pub data BoardSize { columns: Side, rows: Side }

pub BoardSize is Shown {
  fn text(self) -> Text { "{@columns}x{@rows}" }
}

pub BoardSize is FromText {
  misfit = "must be like 7 or 10x8, with each side from 4 to 30"

  fn read(text: Str) -> BoardSize? {
    (columns, rows) = text.cut('x')
    BoardSize { columns: try parse_side(columns), rows: try parse_side(rows else columns) }
  }
}

fn parse_side(digits: Str) -> Side? { Side.of(try digits.parse_digits(10)) }

// With no level, the puzzles take the levels in turn.
pub data Batch { grid: Grid, size: BoardSize, level: Level?, count: Count, seed: Seed }

// A small board has only so many puzzles. After this many repeats in a row, few are left.
const most_repeats = 100

pub data RanOut { number: Int }

pub RanOut is Shown {
  fn text(self) -> LogLine {
    "ran out of new puzzles at No. {@number}; try a larger --size"
  }
}

// Makes the pages in order, and hands each one over as soon as it's ready.
pub fn Batch.each_page<E>(self, handle: fn(Page) fails E) {
  var used = Set<Clues>()
  for number in 1..=@page_count() { handle(@page(number, edit used)) }
}

fn Batch.page_count(self) -> Int { @count.ceil_div(@layout().capacity()) }

spec fn Batch.asks_for(self, number: Int, grade: Level) -> Bool {
  if @level is some(level) { grade == level } else { Int(grade) == (number - 1) % 4 }
}

// Makes the puzzles of one page. Pages and puzzles are both numbered from 1.
fn Batch.page(self, number: Int, edit used: Set<Clues>) -> Page {
  require 1 <= number <= @page_count()

  // Each puzzle has the grade that was asked for.
  claim if succeeds {
    every index, puzzle in result.puzzles { @asks_for(result.first_number + index, puzzle.grade) }
  }

  // No puzzle comes twice, on this page or on a later one.
  claim if succeeds { result.puzzles.all_distinct(puzzle => puzzle.clues) }
  claim if succeeds {
    every puzzle in result.puzzles { not (old used).has(puzzle.clues) and used.has(puzzle.clues) }
  }

  claim every clues: Clues {
    if (old used).has(clues) { used.has(clues) }
  }

  layout = @layout()
  earlier = (number - 1) * layout.capacity()
  on_page = min(layout.capacity(), @count - earlier)
  drafts = parallel.filled_by(on_page, index => @puzzle(earlier + index + 1, used))

  // The drafts were made side by side, so one may still repeat another.
  var puzzles = List<Puzzle>()
  for index, draft in drafts {
    invariant puzzles.size == index
    invariant puzzles.all_distinct(puzzle => puzzle.clues)
    invariant every puzzle in puzzles { used.has(puzzle.clues) }

    puzzle = if draft is some(drafted) and not used.has(drafted.clues) {
      drafted
    } else {
      @puzzle(earlier + index + 1, used) else fail RanOut { number: earlier + index + 1 }
    }

    used.add(puzzle.clues)
    puzzles.push(puzzle)
  }

  Page { number, first_number: earlier + 1, layout, puzzles, seed: @seed }
}

// The name has all that decides a page's contents. So batches can share a folder, and one never
// replaces another's puzzles or keys.
pub fn Batch.file_name(self, page: Int, ending: Str) -> Text {
  level = @level?.name else "mixed"
  "{@grid.name}-{@size}-{level}-count{@count}-seed{@seed}-page{page.zero_pad(3)}-{ending}"
}

// Each number has its own stream of puzzles, and takes the first that hasn't been used.
fn Batch.puzzle(self, number: Int, used: Set<Clues>) -> Puzzle? {
  claim if result is some(puzzle) {
    @asks_for(number, puzzle.grade) and not used.has(puzzle.clues)
  }

  level = @level else Level.all[(number - 1) % Level.all.size]

  // The level is mixed in, or an easy puzzle's key would give away a hard one with the same seed.
  var rng = random.stream(@seed, (number - 1) * Level.all.size + Int(level))
  for _ in 0..most_repeats {
    puzzle = Puzzle.make(@board(), level, edit rng)
    if not used.has(puzzle.clues) { return puzzle }
  }

  none
}

fn Batch.board(self) -> Board { Board(@grid, @size.columns, @size.rows) }

fn Batch.layout(self) -> Layout { Layout.choose(@board().extent(), @count) }
