import ./board { Grid }
import ./model

fn fenced_edges(puzzle: Puzzle) -> List<Bool> {
  List.filled_by(puzzle.board.edges.size, edge => puzzle.fence.edges.has(edge))
}

test "of all the loops on the board, only the key fits the numbers" {
  set_time_limit(120s)
  board = Board(each(Grid.all), 4, 4)
  loops = model.all_loops(board)
  var rng = random.new(1)
  for level in Level.all {
    for _ in 0..10 {
      puzzle = Puzzle.make(board, level, edit rng)
      answers = loops.filter(it => it.fits(puzzle.clues)).map(it => it.is_fenced)
      expect answers == [fenced_edges(puzzle)]
    }
  }
}

type Side = Int where 4 <= it <= 6

test "a puzzle is winding, sparse and needs just its level" (
  grid: Grid,
  columns: Side,
  rows: Side,
  level: Level,
  seed: u32,
) {
  set_time_limit(120s)
  board = Board(grid, columns, rows)
  var rng = random.new(seed)
  puzzle = Puzzle.make(board, level, edit rng)
  expect model.is_one_loop(board, fenced_edges(puzzle))
  expect 3 * puzzle.fence.dots.size >= 2 * board.dots.size
  expect puzzle.clues.has(none)

  answer = solver.Outcome.solved(fenced_edges(puzzle))
  expect Level.all.first_where(it => solver.solve(board, puzzle.clues, it) == answer) == level
}

test "without trials, no further number could be removed" {
  board = Board(each(Grid.all), 7, 7)
  level = each(Level.easy, Level.medium)
  var rng = random.new(2)
  puzzle = Puzzle.make(board, level, edit rng)
  for cell, clue in puzzle.clues {
    if clue is none { continue }
    var fewer = copy puzzle.clues
    fewer[cell] = none
    expect solver.solve(board, fewer, level) is :stuck(_)
  }
}
