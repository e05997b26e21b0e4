// The trials that solve a puzzle, for telling a person about.
part of solver

// Supposing this mark decided the edges in `followed`, and then was impossible.
pub data Refutation { supposed: Mark, followed: List<Size> }

fn Refutation.new(supposed: Mark, undos: [Undo]) -> Refutation {
  var followed = List<Size>()
  for undo in undos {
    if undo is :mark(marked) and marked != supposed.edge { followed.push(marked) }
  }

  Refutation { supposed, followed }
}

// Returns trials of this level that decide all that `solve` does, with short ones first. Each holds
// once the earlier ones, and all that follows from them without a trial, have been marked.
pub fn refutations(board: Board, clues: Clues, level: Level) -> List<Refutation> {
  var grader = Solver(board, clues, level), solver = copy grader, chosen = List<Refutation>()
  grader.deduce(level)
  solver.propagate()
  loop {
    // Knowing more can make a trial longer, so this order may get stuck where the grader's didn't.
    // Then the grader's next trial still holds, since all that it relied on is known.
    next = solver.short_refutation(level, grader.marks)
      else grader.refutations.first_where(it => solver.is_open(it.supposed.edge))
      else return chosen
    solver.decide(next.supposed.edge, not next.supposed.is_fenced)
    solver.propagate()
    chosen.push(next)
  }
}

// A trial finishes the ring that it's at, and so may pass its length. This skips those that do.
fn Solver.short_refutation(edit self, level: Level, answer: [Bool?]) -> Refutation? {
  claim if result is some(found) { @is_unmarked(found.supposed.edge) }

  var length = 2
  while length <= level.trial_length {
    for edge, mark in answer {
      is_fenced = mark else continue
      if not (@is_open(edge) and @is_refuted(edge, not is_fenced, length)) { continue }
      found = try @refutations.pop()
      if found.followed.size <= level.trial_length { return found }
    }

    length *= 2
  }

  none
}
