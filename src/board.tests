fn counts(board: Board) -> (Int, Int, Int) { (board.cells.size, board.edges.size, board.dots.size) }

test "small boards have the cells, edges and dots that a drawing of them has" {
  expect counts(Board(:square, 3, 2)) == (6, 17, 12)
  expect counts(Board(:honeycomb, 2, 2)) == (3, 15, 13)
  expect Board(:square, 3, 2).all_cells() == [0, 1, 2, 3, 4, 5]
  expect Board(:square, 3, 2).extent() == Point { x: 300, y: 200 }
  expect Board(:honeycomb, 2, 2).extent() == Point { x: 200, y: 203 }
}

test "cells fit together with no gaps, and their parts agree about each other" {
  set_time_limit(120s)
  board = Board(each(Grid.all), each(2..=30), each(1..=30))
  expect board.dots.size - board.edges.size + board.cells.size == 1  // Euler's formula

  for index, cell in board.cells {
    for i, side in cell.sides {
      next = cell.corners[(i + 1) % cell.corners.size]
      expect board.edge_between(cell.corners[i], next) == side
      expect board.edge_between(next, cell.corners[i]) == side
      expect board.edges[side].cells.has(index)
      expect cell.sides_at((i + 1) % cell.corners.size).0 == side and cell.sides_at(i).1 == side
    }
  }

  expect board.edges.all(edge => 1 <= edge.cells.size <= 2)
  expect Set.of(board.dots.map(dot => dot.at)).size == board.dots.size
  expect board.dots.all(dot => 2 <= dot.edges.size <= 4)
}

// Returns how many cells each row has, from the top down.
fn row_lengths(board: Board) -> List<Int> {
  var lengths = Map<Int, Int>()
  for y in board.cells.map(cell => cell.center.y).sorted() { lengths.increment(y) }
  lengths.values()
}

test "columns run across, and rows run down" {
  expect row_lengths(Board(:square, 5, 4)) == [5, 5, 5, 5]
  expect row_lengths(Board(:square, 4, 5)) == [4, 4, 4, 4, 4]
  expect row_lengths(Board(:honeycomb, 5, 4)) == [5, 4, 5, 4]
  expect row_lengths(Board(:honeycomb, 4, 5)) == [4, 3, 4, 3, 4]
}
