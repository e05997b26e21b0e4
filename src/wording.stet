// Puts the steps of a page's puzzles into words.
import ./board { Board }
import ./fence { Mark }
import ./guide
import ./step { Contradiction, Deduction, Rule, Step }
import ./walkthrough { Walkthrough }

// The first puzzle has the number `first_number`.
pub fn steps_text(first_number: Int, walkthroughs: [Walkthrough]) -> Text {
  require not walkthroughs.is_empty()

  var text = guide.guide(walkthroughs[0].puzzle.board.grid)
  for index, walkthrough in walkthroughs {
    board = walkthrough.puzzle.board
    text.add("\nNo. {first_number + index}: {walkthrough.puzzle.grade.name}\n")
    for earlier, step in walkthrough.steps { text.add("{earlier + 1}. {step_text(board, step)}\n") }
  }

  text
}

// A `what if` has its trial on indented lines below it.
fn step_text(board: Board, step: Step) -> Text {
  match step {
    :deduction(deduction) => deduction_text(board, deduction)
    :what_if(supposed, trial) => {
      decided = mark_text(board, supposed.opposite(), [])
      var text = "what if {mark_text(board, supposed, [])}: {decided}"
      for deduction in trial.deductions { text.add("\n    {deduction_text(board, deduction)}") }
      "{text}\n    {contradiction_text(board, trial.contradiction)}"
    }
  }
}

fn deduction_text(board: Board, deduction: Deduction) -> Text {
  marks = deduction.marks.map(mark => mark_text(board, mark, deduction.cells))
  "{reason_text(board, deduction.rule, deduction.cells)}: {marks.join(", ")}"
}

fn contradiction_text(board: Board, contradiction: Contradiction) -> Text {
  match contradiction {
    :at_dot(dot) => {
      edges = board.dots[dot].edges[..2].map(edge => edge_name(board, edge, []))
      "{Rule.dots.words}: impossible where {edges[0]} meets {edges[1]}"
    }
    :by(rule, cells) => "{reason_text(board, rule, cells)}: impossible"
  }
}

fn reason_text(board: Board, rule: Rule, cells: [Size]) -> Text {
  var text = "{rule.words}"
  for cell in cells { text.add(" {cell_name(board, cell)}") }
  text
}

fn mark_text(board: Board, mark: Mark, named: [Size]) -> Text {
  "{if mark.is_fenced { "line" } else { "cross" }} {edge_name(board, mark.edge, named)}"
}

// Of an edge's two cells, this prefers one that the step has already named.
fn edge_name(board: Board, edge: Size, named: [Size]) -> Text {
  cells = board.edges[edge].cells
  cell = cells.first_where(it => named.has(it)) else cells[0]
  side = board.cells[cell].sides.find(edge) else panic("an edge is a side of each of its cells")
  "{cell_name(board, cell)} {board.grid.side_names()[side]}"
}

fn cell_name(board: Board, cell: Size) -> Text {
  "r{board.cells[cell].row}c{board.cells[cell].column}"
}
