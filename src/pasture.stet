// Grows a winding fence. It starts around one cell, and then random cells are moved to its other
// side, wherever that leaves one loop.
import random { Rng }
import ./board { Board, Cell }
import ./fence { Fence }

pub type Pasture { is_fenced: List<Bool> }

pub fn Pasture.grow(board: Board, edit rng: Rng) -> Pasture {
  var pasture = Pasture { is_fenced: List.filled(board.edges.size, false) }
  pasture.flip(board.cells[rng.below(board.cells.size)])

  // The fence spreads by a fraction of a cell in each round, and has to reach the far corner.
  all_cells = board.all_cells()
  for _ in 0..10 * board.cells.size.isqrt() { pasture.stir(board, all_cells, edit rng) }
  while not pasture.is_winding(board) { pasture.stir(board, all_cells, edit rng) }

  pasture
}

// Whether the fence passes through at least two thirds of the dots.
pub fn Pasture.is_winding(self, board: Board) -> Bool {
  3 * @is_fenced.count(it => it) >= 2 * board.dots.size
}

// Reshapes the fence around these cells. A move that loses bends is less likely, so it winds.
pub fn Pasture.stir(edit self, board: Board, cells: [Size], edit rng: Rng) {
  for _ in cells {
    cell = board.cells[cells[rng.below(cells.size)]]
    if not @can_flip(board, cell) { continue }

    bends_before = @bends_around(board, cell)
    @flip(cell)
    bends_lost = bends_before - @bends_around(board, cell)
    if bends_lost > 0 and rng.below(1 + bends_lost) != 0 { @flip(cell) }
  }
}

fn Pasture.bends_around(self, board: Board, cell: Cell) -> Int {
  cell.corners.count(corner => {
    // The steps along the two fenced edges at a dot cancel out if the fence runs straight.
    var x = 0, y = 0
    for edge in board.dots[corner].edges {
      if not @is_fenced[edge] { continue }
      next = board.dots[board.edges[edge].other_end(corner)].at
      x += next.x - board.dots[corner].at.x
      y += next.y - board.dots[corner].at.y
    }

    x != 0 or y != 0
  })
}

pub fn Pasture.fence(self, board: Board) -> Fence {
  claim result.is_one_loop(board)
  claim if @is_winding(board) { result.winds(board) }

  fence.trace(board, @is_fenced) else panic("a flip always leaves one loop")
}

// The fence can take the other way around a cell if it follows the cell in one unbroken stretch,
// and touches it nowhere else.
fn Pasture.can_flip(self, board: Board, cell: Cell) -> Bool {
  var stretch_ends = 0
  for i, corner in cell.corners {
    (before, after) = cell.sides_at(i)
    (arrives, leaves) = (@is_fenced[before], @is_fenced[after])
    if arrives != leaves {
      stretch_ends += 1
    } else if not arrives and board.dots[corner].edges.any(edge => @is_fenced[edge]) {
      return false
    }
  }

  stretch_ends == 2
}

fn Pasture.flip(edit self, cell: Cell) {
  for side in cell.sides { @is_fenced[side] = not @is_fenced[side] }
}
