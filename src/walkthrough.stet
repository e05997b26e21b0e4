// The steps that solve a puzzle, from its first edge to its last.
import ./puzzle { Puzzle }
import ./sheet { Sheet }
import ./solver
import ./step { Step }

pub type Walkthrough { pub readonly puzzle: Puzzle, pub readonly steps: List<Step> }
  // Every edge is decided exactly once.
  claim every edge in 0..@puzzle.board.edges.size {
    @steps.flat_map(step => step.marks()).count(mark => mark.edge == edge) == 1
  }
  // Every step agrees with the key.
  claim every step in @steps {
    every mark in step.marks() { mark.is_fenced == @puzzle.fence.edges.has(mark.edge) }
  }
  // No step's kind is beyond the grade.
  claim every step in @steps { Int(step.level()) <= Int(@puzzle.grade) }

pub fn Walkthrough.new(take puzzle: Puzzle) -> Walkthrough {
  claim result.puzzle == old puzzle

  steps = find_steps(puzzle)
  if not solves(steps, puzzle) {
    panic("the steps have just the rules that graded the puzzle")
  }

  Walkthrough { puzzle, steps }
}

// Returns, for each edge, the number of the step that decides it. They're numbered from 1.
pub fn Walkthrough.step_numbers(self) -> List<Int> {
  claim result.size == @puzzle.board.edges.size
  claim every edge, number in result {
    1 <= number <= @steps.size and @steps[number - 1].marks().any(mark => mark.edge == edge)
  }

  marks_by_step = @steps.map(step => step.marks())
  List.filled_by(@puzzle.board.edges.size, edge => {
    index = marks_by_step.find_where(marks => marks.any(mark => mark.edge == edge))
    1 + (index else panic("every edge is decided"))
  })
}

fn find_steps(puzzle: Puzzle) -> List<Step> {
  var sheet = Sheet(puzzle.board, puzzle.clues), steps = List<Step>()
  refutations = solver.refutations(puzzle.board, puzzle.clues, puzzle.grade) catch _ {
    panic("a puzzle that has an answer is never impossible")
  }

  loop {
    step: Step = match take sheet.next_finding() {
      some(:decides(deduction)) => :deduction(deduction)
      some(:impossible(_)) => panic("a puzzle that has an answer is never impossible")
      none => sheet.what_if(refutations, puzzle.grade) else return steps
    }

    for mark in step.marks() { sheet.mark(mark) }
    steps.push(step)
  }
}

fn solves(steps: [Step], puzzle: Puzzle) -> Bool {
  claim if result {
    every edge in 0..puzzle.board.edges.size {
      steps.flat_map(step => step.marks()).count(mark => mark.edge == edge) == 1
    }
  }

  claim if result {
    every step in steps {
      (every mark in step.marks() { mark.is_fenced == puzzle.fence.edges.has(mark.edge) })
        and Int(step.level()) <= Int(puzzle.grade)
    }
  }

  marks = steps.flat_map(step => step.marks())
  for edge in 0..puzzle.board.edges.size {
    invariant every earlier in 0..edge { marks.count(mark => mark.edge == earlier) == 1 }

    if marks.count(mark => mark.edge == edge) != 1 { return false }
  }

  steps.all(step => {
    step.marks().all(mark => mark.is_fenced == puzzle.fence.edges.has(mark.edge))
      and Int(step.level()) <= Int(puzzle.grade)
  })
}
