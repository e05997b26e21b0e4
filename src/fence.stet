// The answer to a puzzle: one closed loop along a board's edges.
import ./board { Board }

// The loop in walking order. Edge `i` leads from dot `i` to the next, and the last leads back to
// the first.
pub data Fence { dots: List<Size>, edges: List<Size> }

// One fact about an edge. The hints call it a line if the edge is fenced, and a cross if it isn't.
pub data Mark { edge: Size, is_fenced: Bool }

pub fn Mark.opposite(self) -> Mark { Mark { edge: @edge, is_fenced: not @is_fenced } }

pub spec fn joins(board: Board, edge: Int, a: Int, b: Int) -> Bool {
  board.edges.get(edge) is some(ends)
    and ((ends.from == a and ends.to == b) or (ends.from == b and ends.to == a))
}

// A walk that ends where it began, and meets no dot twice, can't branch or touch itself.
pub spec fn Fence.is_one_loop(self, board: Board) -> Bool {
  size = @dots.size
  size >= 3
    and @edges.size == size
    and joins(board, @edges[size - 1], @dots[size - 1], @dots[0])
    and (every i in 0..size - 1 { joins(board, @edges[i], @dots[i], @dots[i + 1]) })
    and (every i in 0..size {
      every j in 0..i { @dots[i] != @dots[j] }
    })
}

// It passes through at least two thirds of the dots.
pub spec fn Fence.winds(self, board: Board) -> Bool { 3 * @dots.size >= 2 * board.dots.size }

pub spec fn numbers_are_true(board: Board, fence: Fence, clues: [Int?]) -> Bool {
  clues.size == board.cells.size and every i in 0..clues.size {
    clues[i] is none or clues[i] == some(board.cells[i].sides.count(side => fence.edges.has(side)))
  }
}

pub spec fn Fence.is_answer(self, board: Board, clues: [Int?]) -> Bool {
  opaque
  @is_one_loop(board) and numbers_are_true(board, self, clues)
}

// Walks along the fenced edges, and returns none unless they're all one loop.
pub fn trace(board: Board, is_fenced: [Bool]) -> Fence? {
  claim if result is some(fence) {
    fence.is_one_loop(board) and fence.edges.size == is_fenced.count(it => it)
  }

  var edge = try is_fenced.find(true)
  start = board.edges[edge].from
  var dot = start, dots = List<Size>(), edges = List<Size>()
  var is_visited = List.filled(board.dots.size, false)
  while not is_visited[dot] {
    invariant edges.size == dots.size and (dots.first() else dot) == start
    invariant every i in 0..dots.size - 1 { joins(board, edges[i], dots[i], dots[i + 1]) }
    invariant if dots.size > 0 { joins(board, edges[dots.size - 1], dots[dots.size - 1], dot) }
    invariant every i in 0..dots.size { dots[i] < is_visited.size and is_visited[dots[i]] }
    invariant every i in 0..dots.size {
      every j in 0..i { dots[i] != dots[j] }
    }

    ends = board.edges[edge]
    if ends.from != dot and ends.to != dot { panic("a dot lists only the edges that end at it") }

    is_visited[dot] = true
    dots.push(dot)
    edges.push(edge)
    dot = ends.other_end(dot)
    edge = try board.dots[dot].edges.first_where(next => is_fenced[next] and next != edge)
  }

  if dot != start or edges.size < 3 or edges.size != is_fenced.count(it => it) { return none }
  Fence { dots, edges }
}

// Returns how many of each cell's sides the fence uses.
pub fn Fence.counts(self, board: Board) -> List<Int> {
  claim result.size == board.cells.size
  claim every i, cell in board.cells { result[i] == cell.sides.count(side => @edges.has(side)) }

  board.cells.map(cell => cell.sides.count(side => @edges.has(side)))
}
