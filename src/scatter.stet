// Chooses cells by where they lie on a board.
import random { Rng }
import ./board { Board }

// `gap` is the squared distance to the nearest cell that has been chosen.
data Candidate { cell: Size, gap: Int }

// Orders these cells so that each is as far as it can be from those before it, with ties broken at
// random. So however many are taken from the front, they aren't bunched.
pub fn far_apart(board: Board, cells: [Size], edit rng: Rng) -> List<Size> {
  var left = cells.map(cell => Candidate { cell, gap: Int.max_value() }), order = List<Size>()
  rng.shuffle(edit left)
  while left.find_max_by(candidate => candidate.gap) is some(farthest) {
    chosen = left.swap_remove(farthest).cell
    order.push(chosen)
    for edit other in left {
      gap = board.cells[other.cell].center.squared_distance(board.cells[chosen].center)
      other.gap = min(other.gap, gap)
    }
  }

  order
}

// Whether there are four cells or more, and over three quarters lie in one half of the board.
pub fn is_bunched(board: Board, cells: [Size]) -> Bool {
  extent = board.extent()
  centers = cells.map(cell => board.cells[cell].center)
  halves = [
    centers.count(at => 2 * at.x < extent.x),
    centers.count(at => 2 * at.x > extent.x),
    centers.count(at => 2 * at.y < extent.y),
    centers.count(at => 2 * at.y > extent.y),
  ]
  cells.size >= 4 and halves.any(half => 4 * half > 3 * cells.size)
}

// Returns the `size` cells that are nearest to a random one, or all of them if there are fewer.
pub fn patch(board: Board, size: Size, edit rng: Rng) -> List<Size> {
  middle = board.cells[rng.below(board.cells.size)].center
  board.all_cells()
    .sorted_by(cell => board.cells[cell].center.squared_distance(middle))
    .first_items(size)
}
