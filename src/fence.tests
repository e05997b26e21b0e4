import ./board { Grid }
import ./model

test "the outline of a set of cells is traced exactly when it's one loop" {
  board = Board(each(Grid.all), 3, 3)
  for is_fenced in model.all_outlines(board) {
    traced = trace(board, is_fenced)
    expect (traced is not none) == model.is_one_loop(board, is_fenced)

    fence = traced else continue
    expect List.filled_by(board.edges.size, edge => fence.edges.has(edge)) == is_fenced
    expect fence.counts(board) == model.counts(board, is_fenced)
  }
}

test "loose ends and branches are never traced" {
  board = Board(:square, 2, 2)
  for set in 0..1 << board.edges.size {
    is_fenced = List.filled_by(board.edges.size, edge => ((set >> edge) & 1) == 1)
    expect (trace(board, is_fenced) is not none) == model.is_one_loop(board, is_fenced)
  }
}

// These are terms of OEIS A140517, the number of cycles in a square grid.
test "a square board has the published number of loops" {
  (size, loops) = each((2, 13), (3, 213))
  board = Board(:square, size, size)
  expect model.all_outlines(board).count(outline => trace(board, outline) is not none) == loops
}
