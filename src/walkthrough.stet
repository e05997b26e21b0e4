// The steps that solve a puzzle, from its first edge to its last.
import ./puzzle { Puzzle }
import ./sheet { Sheet, Step }

pub fn steps_of(puzzle: Puzzle) -> List<Step> {
  var sheet = Sheet(puzzle.board, puzzle.clues), steps = List<Step>()
  while sheet.next_step() is some(step) {
    if step.marks.is_empty() { panic("a puzzle that has an answer is never impossible") }
    for mark in step.marks { sheet.mark(mark) }
    steps.push(step)
  }

  steps
}
