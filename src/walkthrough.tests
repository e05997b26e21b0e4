import random
import ./board { Board, Grid }
import ./sheet { Mark }
import ./solver { Level }

type Side = Int where 4 <= it <= 6

test "the steps decide each edge once, as in the key" (
  grid: Grid,
  columns: Side,
  rows: Side,
  seed: u32,
) {
  set_time_limit(120s)
  var rng = random.new(seed)
  puzzle = Puzzle.make(Board(grid, columns, rows), Level.easy, edit rng)
  key = List.filled_by(puzzle.board.edges.size, edge => {
    Mark { edge, is_line: puzzle.fence.edges.has(edge) }
  })

  expect steps_of(puzzle).flat_map(step => step.marks).sorted_by(mark => mark.edge) == key
}
