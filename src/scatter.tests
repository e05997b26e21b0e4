import ./board { Grid }

test "each cell that's given comes once" (grid: Grid, picks: List<u8>, seed: u32) {
  board = Board(grid, 7, 5)
  cells = board.all_cells().filter(cell => picks.any(pick => pick % 35 == cell))
  var rng = random.new(seed)
  expect far_apart(board, cells, edit rng).sorted() == cells
}

test "the first 12 cells of a 10x10 reach every quarter, and none touches another" (seed: u32) {
  board = Board(:square, 10, 10)
  var rng = random.new(seed)
  first = far_apart(board, board.all_cells(), edit rng)[..12].map(cell => board.cells[cell])
  expect Set.of(first.map(cell => (cell.row <= 5, cell.column <= 5))).size == 4

  corners = first.flat_map(cell => cell.corners)
  expect Set.of(corners).size == corners.size
}

test "four cells in one half are bunched, but not three of four, or those on the middle line" {
  board = Board(:square, 5, 5)
  expect is_bunched(board, each([0, 4, 5, 9], [15, 19, 20, 24], [0, 1, 20, 21], [3, 4, 23, 24]))
  expect not is_bunched(board, each([0, 4, 5, 24], [2, 7, 17, 22], [10, 11, 13, 14]))
  expect not is_bunched(board, [0, 1, 5])
}

test "a patch is the cells around one, and no more than the board has" (seed: u32) {
  board = Board(:square, 10, 10)
  var rng = random.new(seed)
  expect patch(board, 0, edit rng).is_empty()
  expect patch(board, 400, edit rng).sorted() == board.all_cells()

  cells = patch(board, 9, edit rng).map(cell => board.cells[cell])
  expect Set.of(cells.map(cell => cell.center)).size == 9
  expect cells.all(it => (it.row - cells[0].row).abs() + (it.column - cells[0].column).abs() <= 4)
}
