import ./board { Grid }
import ./model

fn fenced_edges(puzzle: Puzzle) -> List<Bool> {
  List.filled_by(puzzle.board.edges.size, edge => puzzle.fence.edges.has(edge))
}

// The lowest level at which the solver finds the key.
fn true_grade(puzzle: Puzzle) -> Level? {
  answer = solver.Outcome.solved(fenced_edges(puzzle))
  Level.all.first_where(it => solver.solve(puzzle.board, puzzle.clues, it) == answer)
}

test "of all the loops on the board, only the key fits the numbers" {
  set_time_limit(120s)
  board = Board(each(Grid.all), 4, 4)
  loops = model.all_loops(board)
  var rng = random.new(1)
  for level in Level.all {
    for _ in 0..10 {
      puzzle = Puzzle.make(board, level, edit rng)
      answers = loops.filter(it => it.fits(puzzle.clues)).map(it => it.is_fenced)
      expect answers == [fenced_edges(puzzle)]
    }
  }
}

type Side = Int where 4 <= it <= 6

test "a puzzle is winding, sparse and needs just its level" (
  grid: Grid,
  columns: Side,
  rows: Side,
  level: Level,
  seed: u32,
) {
  set_time_limit(120s)
  board = Board(grid, columns, rows)
  var rng = random.new(seed)
  puzzle = Puzzle.make(board, level, edit rng)
  expect model.is_one_loop(board, fenced_edges(puzzle))
  expect 3 * puzzle.fence.dots.size >= 2 * board.dots.size
  expect puzzle.clues.has(none)
  expect true_grade(puzzle) == level
}

test "without trials, no further number could be removed" {
  board = Board(each(Grid.all), 7, 7)
  level = each(Level.easy, Level.medium)
  var rng = random.new(2)
  puzzle = Puzzle.make(board, level, edit rng)
  for cell, clue in puzzle.clues {
    if clue is none { continue }
    var fewer = copy puzzle.clues
    fewer[cell] = none
    expect solver.solve(board, fewer, level) is :stuck(_)
  }
}

test "filling a puzzle only adds true numbers, to the exact count, and keeps its grade" (
  grid: Grid,
  columns: Side,
  rows: Side,
  level: Level,
  extra: u8,
  seed: u32,
) {
  set_time_limit(120s)
  board = Board(grid, columns, rows)
  var rng = random.new(seed)
  puzzle = Puzzle.make(board, level, edit rng)
  count = board.cells.size - extra % puzzle.clues.count(clue => clue is none)
  filled = puzzle.filled_to(count, edit rng) else {
    expect level != :easy  // Nothing is easier, so an easy puzzle takes any number.
    return
  }

  expect filled.fence == puzzle.fence and true_grade(filled) == level
  expect filled.clues.count(clue => clue is none) == board.cells.size - count
  for cell, number in model.counts(board, fenced_edges(puzzle)) {
    expect filled.clues[cell] == number or filled.clues[cell] == puzzle.clues[cell]
  }
}

test "the extra numbers are shared between the board's halves, at every level" {
  set_time_limit(120s)
  board = Board(each(Grid.all), 10, 10)
  var rng = random.new(each(1..=3))
  puzzle = Puzzle.make(board, each(Level.all), edit rng)
  filled = puzzle.filled_to(puzzle.number_count() + 16, edit rng) else panic("there's room")
  extras = board.all_cells()
    .filter(cell => filled.clues[cell] != puzzle.clues[cell])
    .map(cell => board.cells[cell])
  expect 5 <= extras.count(cell => cell.row <= 5) <= 11
  expect 5 <= extras.count(cell => cell.column <= 5) <= 11
}
