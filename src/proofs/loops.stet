// What's true of every loop: a dot has two of its lines or none, and it's all in one piece.
import /src/board { Board, ends_at }
import /src/fence { Fence, joins }

// Returns the edges by which the loop reaches and leaves its `i`th dot.
spec fn edges_beside(fence: Fence, i: Int) -> [Size] {
  if not (0 <= i < fence.edges.size) { return [] }
  [fence.edges[if i == 0 { fence.edges.size - 1 } else { i - 1 }], fence.edges[i]]
}

spec fn edges_at(fence: Fence, dot: Int) -> [Size] {
  edges_beside(fence, fence.dots.find_where(it => it == dot) else -1)
}

proof fn two_edges_or_none(board: Board, fence: Fence, dot: Int) {
  require fence.is_one_loop(board)

  spec here = edges_at(fence, dot)
  claim here.size == 0 or (here.size == 2 and here[0] != here[1])
  claim every edge in here { fence.edges.has(edge) and ends_at(board.edges, edge, dot) }
  claim every edge in fence.edges {
    if ends_at(board.edges, edge, dot) { here.has(edge) }
  }
}

pub proof fn dots_have_two_lines_or_none(board: Board, fence: Fence) {
  require fence.is_one_loop(board)
  claim every i, dot in board.dots { dot.edges.count(edge => fence.edges.has(edge)) is 0 | 2 } by {
    dot_has_two_lines_or_none(board, fence, i)
  }
}

proof fn dot_has_two_lines_or_none(board: Board, fence: Fence, dot: Int) {
  require fence.is_one_loop(board), 0 <= dot < board.dots.size
  claim board.dots[dot].edges.count(edge => fence.edges.has(edge)) is 0 | 2

  lines = board.dots[dot].edges.filter(edge => fence.edges.has(edge))
  two_edges_or_none(board, fence, dot)
  pigeonhole(lines, edge => edge, edges_at(fence, dot))
}

// Whether these lines are some of the loop's, each drawn once.
pub spec fn is_part_of(lines: [Size], fence: Fence) -> Bool {
  lines.all_distinct(edge => edge) and every edge in lines { fence.edges.has(edge) }
}

pub spec fn lines_at(board: Board, lines: [Size], dot: Int) -> Int {
  claim result >= 0

  lines.count(edge => ends_at(board.edges, edge, dot))
}

pub proof fn never_branches(board: Board, fence: Fence, lines: [Size], dot: Int) {
  require fence.is_one_loop(board), is_part_of(lines, fence)
  claim lines_at(board, lines, dot) <= 2

  two_edges_or_none(board, fence, dot)
  pigeonhole(
    lines.filter(edge => ends_at(board.edges, edge, dot)),
    edge => edge,
    edges_at(fence, dot),
  )
}

// If no edge of the loop leads out of a group of dots, then all of the loop is in it, or none.
pub proof fn is_one_piece(board: Board, fence: Fence, is_in: fn(Int) -> Bool) {
  require fence.is_one_loop(board)
  require every edge in fence.edges {
    if edge < board.edges.size { is_in(board.edges[edge].from) == is_in(board.edges[edge].to) }
  }

  claim every edge in fence.edges {
    edge < board.edges.size and is_in(board.edges[edge].from) == is_in(fence.dots[0])
  }

  // Walking round the loop, each dot is on the same side as the one before.
  prove every i in 0..fence.dots.size - 1 { is_in(fence.dots[i]) == is_in(fence.dots[i + 1]) }
}
