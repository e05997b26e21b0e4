// Slow and obvious versions of the spec's rules, which share nothing with the program but the
// board.
import ./board { Board }

// Returns, for each edge, whether it has one of these cells on exactly one side.
pub fn outline(board: Board, cells: [Int]) -> List<Bool> {
  board.edges.map(edge => edge.cells.count(cell => cells.has(cell)) == 1)
}

// Returns the outline of every set of cells. Every loop is among them, since it has an inside.
pub fn all_outlines(board: Board) -> List<List<Bool>> {
  cells = List.filled_by(board.cells.size, cell => cell)
  List.filled_by(1 << cells.size, set => outline(board, cells.filter(i => ((set >> i) & 1) == 1)))
}

// Every dot has two fenced edges or none, and a flood from one fenced edge reaches all the others.
pub fn is_one_loop(board: Board, is_fenced: [Bool]) -> Bool {
  if not board.dots.all(dot => dot.edges.count(edge => is_fenced[edge]) is 0 | 2) { return false }

  first = is_fenced.find(true) else return false
  var reached = Set<Int>(), waiting: List<Int> = [first]
  while waiting.pop() is some(edge) {
    if not is_fenced[edge] or reached.has(edge) { continue }
    reached.add(edge)
    for dot in [board.edges[edge].from, board.edges[edge].to] {
      for next in board.dots[dot].edges { waiting.push(next) }
    }
  }

  reached.size == is_fenced.count(it => it)
}

pub fn counts(board: Board, is_fenced: [Bool]) -> List<Int> {
  board.cells.map(cell => cell.sides.count(side => is_fenced[side]))
}

pub data Loop { is_fenced: List<Bool>, counts: List<Int> }

pub fn all_loops(board: Board) -> List<Loop> {
  all_outlines(board)
    .filter(is_fenced => is_one_loop(board, is_fenced))
    .map(is_fenced => Loop { is_fenced, counts: counts(board, is_fenced) })
}

pub fn Loop.fits(self, clues: [Int?]) -> Bool {
  for cell, clue in clues {
    if clue is some(number) and number != @counts[cell] { return false }
  }

  true
}
