// The steps that solve a puzzle, from its first edge to its last.
import ./puzzle { Puzzle }
import ./sheet { Sheet, Step }
import ./solver

pub fn steps_of(puzzle: Puzzle) -> List<Step> {
  var sheet = Sheet(puzzle.board, puzzle.clues), steps = List<Step>()
  refutations = solver.refutations(puzzle.board, puzzle.clues, puzzle.grade) catch _ {
    panic("a puzzle that has an answer is never impossible")
  }

  while (sheet.next_step() else sheet.what_if(refutations, puzzle.grade)) is some(step) {
    if step.marks.is_empty() { panic("a puzzle that has an answer is never impossible") }
    for mark in step.marks { sheet.mark(mark) }
    steps.push(step)
  }

  steps
}
