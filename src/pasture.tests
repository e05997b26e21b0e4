import ./board { Grid }
import ./model

test "a cell beside the fence may flip exactly when that leaves one loop" {
  board = Board(each(Grid.all), 3, 3)
  for is_fenced in model.all_outlines(board) {
    if not model.is_one_loop(board, is_fenced) { continue }

    for cell in board.cells {
      var pasture = Pasture { is_fenced }
      is_allowed = pasture.can_flip(board, cell)
      pasture.flip(cell)
      expect is_allowed == model.is_one_loop(board, pasture.is_fenced)
    }
  }
}

type Side = Int where 4 <= it <= 9

test "a grown fence is one winding loop" (grid: Grid, columns: Side, rows: Side, seed: u32) {
  board = Board(grid, columns, rows)
  var rng = random.new(seed)
  pasture = Pasture.grow(board, edit rng)
  expect model.is_one_loop(board, pasture.is_fenced)
  expect 3 * pasture.fence(board).dots.size >= 2 * board.dots.size
}

test "a fence reaches every corner of a large or a narrow board" {
  (columns, rows) = each((30, 30), (4, 30), (30, 4))
  board = Board(each(Grid.all), columns, rows)
  var rng = random.new(each(1..=3))
  places = Pasture.grow(board, edit rng).fence(board).dots.map(dot => board.dots[dot].at)
  for x in [0, board.extent().x] {
    for y in [0, board.extent().y] {
      expect places.any(at => (at.x - x).abs() <= 300 and (at.y - y).abs() <= 300)
    }
  }
}

test "a fence on squares bends at most of its dots" {
  board = Board(:square, 12, 12)
  var rng = random.new(each(1..=5))
  places = Pasture.grow(board, edit rng).fence(board).dots.map(dot => board.dots[dot].at)
  var bends = 0
  for i, before in places {
    after = places[(i + 2) % places.size]
    if before.x != after.x and before.y != after.y { bends += 1 }
  }

  expect 100 * bends >= 60 * places.size
}
