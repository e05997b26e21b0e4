// Puts the steps of a page's puzzles into words.
import ./board { Board }
import ./fence { Mark }
import ./guide
import ./sheet { Step }
import ./walkthrough { Walkthrough }

// The first puzzle has the number `first_number`.
pub fn steps_text(first_number: Int, walkthroughs: [Walkthrough]) -> Text {
  require not walkthroughs.is_empty()

  var text = guide.guide(walkthroughs[0].puzzle.board.grid)
  for index, walkthrough in walkthroughs {
    board = walkthrough.puzzle.board
    text.add("\nNo. {first_number + index}: {walkthrough.puzzle.grade.name}\n")
    for earlier, step in walkthrough.steps {
      text.add("{earlier + 1}. {step_text(board, step)}\n")
      for inner in step.trial { text.add("    {step_text(board, inner)}\n") }
    }
  }

  text
}

fn step_text(board: Board, step: Step) -> Text {
  var reason = "{step.kind.words}"
  for cell in step.cells { reason.add(" {cell_name(board, cell)}") }
  if step.kind == :what_if {
    supposed = step.marks[0].opposite()
    reason.add(" {mark_text(board, supposed, step.cells)}")
  }

  if step.dot is some(dot) {
    edges = board.dots[dot].edges[..2].map(edge => edge_name(board, edge, step.cells))
    return "{reason}: impossible where {edges[0]} meets {edges[1]}"
  }

  if step.marks.is_empty() { return "{reason}: impossible" }
  "{reason}: {step.marks.map(mark => mark_text(board, mark, step.cells)).join(", ")}"
}

fn mark_text(board: Board, mark: Mark, named: [Size]) -> Text {
  "{if mark.is_fenced { "line" } else { "cross" }} {edge_name(board, mark.edge, named)}"
}

// Of an edge's two cells, this prefers one that the step has already named.
fn edge_name(board: Board, edge: Size, named: [Size]) -> Text {
  cells = board.edges[edge].cells
  cell = cells.first_where(it => named.has(it)) else cells[0]
  side = board.cells[cell].sides.find(edge) else panic("an edge is a side of each of its cells")
  "{cell_name(board, cell)} {board.grid.side_names()[side]}"
}

fn cell_name(board: Board, cell: Size) -> Text {
  "r{board.cells[cell].row}c{board.cells[cell].column}"
}
