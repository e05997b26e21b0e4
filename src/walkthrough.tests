import random
import ./board { Board, Grid }
import ./fence { Mark }
import ./pencil { overshoot }
import ./solver { Level }

type Side = Int where 4 <= it <= 6

test "the steps decide each edge once, as in the key, and need just the grade" (
  grid: Grid,
  columns: Side,
  rows: Side,
  level: Level,
  seed: u32,
) {
  set_time_limit(120s)
  var rng = random.new(seed)
  puzzle = Puzzle.make(Board(grid, columns, rows), level, edit rng)
  key = List.filled_by(puzzle.board.edges.size, edge => {
    Mark { edge, is_fenced: puzzle.fence.edges.has(edge) }
  })

  steps = Walkthrough(puzzle).steps
  expect steps.flat_map(step => step.marks()).sorted_by(mark => mark.edge) == key
  expect steps.map(step => Int(step.level())).max() == min(Int(level), Int(Level.hard))

  for step in steps {
    if step is :what_if(_, trial) { expect trial.edges().size <= level.trial_length + overshoot }
  }
}
