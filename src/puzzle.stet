// Makes a puzzle: grows a fence, numbers every cell, and removes the numbers that the solver can do
// without. Some can then be put back, for a fuller board.
import random { Rng }
import ./board { Board }
import ./fence { Fence, numbers_are_true }
import ./pasture { Pasture }
import ./proofs/loops
import ./scatter
import ./solver { Clues, Level }

// Thinning a patch empties about half of it, which leaves `filled_to` some choice.
const patch_per_empty_cell = 4

pub type Puzzle {
  pub readonly board: Board,
  pub readonly fence: Fence,
  pub readonly clues: Clues,
  pub readonly grade: Level,
}
  claim @fence.is_one_loop(@board)
  claim @fence.winds(@board)
  // The answer has no loose end, branch or crossing.
  claim every dot in @board.dots { dot.edges.count(edge => @fence.edges.has(edge)) is 0 | 2 }
  claim numbers_are_true(@board, @fence, @clues)
  // The deductions of its grade decide every edge as in the key, and no lower level's finish it.
  claim solver.solve(@board, @clues, @grade) is :solved(is_fenced)
    and is_fenced.size == @board.edges.size
    and every edge in 0..is_fenced.size { is_fenced[edge] == @fence.edges.has(edge) }
  claim every lower: Level {
    if Int(lower) < Int(@grade) { solver.solve(@board, @clues, lower) is not :solved(_) }
  }
  // Any loop that fits the numbers is the one in the key.
  claim every other: Fence {
    if other.is_answer(@board, @clues) {
      every edge in 0..@board.edges.size { other.edges.has(edge) == @fence.edges.has(edge) }
    }
  }

pub fn Puzzle.number_count(self) -> Int { @clues.count(clue => clue is not none) }

// For each edge of the board, whether it's on the loop. Unlike a Fence, this has no start or
// direction, so two are equal just if they have the same edges.
pub type Outline = List<Bool>

pub fn Puzzle.outline(self) -> Outline {
  claim result.size == @board.edges.size
  claim every edge, is_fenced in result { is_fenced == @fence.edges.has(edge) }

  List.filled_by(@board.edges.size, edge => @fence.edges.has(edge))
}

// Whether the solver decides every edge, and so finds just this fence.
fn recovers(board: Board, fence: Fence, clues: Clues, level: Level) -> Bool {
  :solved(is_fenced) = solver.solve(board, clues, level) else return false
  is_fenced.count(it => it) == fence.edges.size and fence.edges.all(edge => is_fenced[edge])
}

fn is_easier_than(board: Board, clues: Clues, level: Level) -> Bool {
  Level.all.any(
    lower => Int(lower) < Int(level) and solver.solve(board, clues, lower) is :solved(_)
  )
}

// Keeps trying new fences until one gives a puzzle that really needs this level. That may never
// happen on a board that's smaller than 4 by 4.
pub fn Puzzle.make(board: Board, level: Level, edit rng: Rng) -> Puzzle {
  claim result.grade == level and result.board == board

  all_cells = board.all_cells()
  loop {
    if Puzzle.attempt(board, level, all_cells, edit rng) is some(puzzle) { return puzzle }
  }
}

// Tries one new fence, for a puzzle with exactly `count` numbers.
pub fn Puzzle.attempt_with(count: Int, board: Board, level: Level, edit rng: Rng) -> Puzzle? {
  require count <= board.cells.size
  claim if result is some(puzzle) {
    puzzle.number_count() == count and puzzle.grade == level and puzzle.board == board
  }

  // A nearly full board is only hard where its empty cells lie close together. Thinning just one
  // patch finds that as well as thinning the whole board does, in far less time.
  patch = scatter.patch(board, patch_per_empty_cell * (board.cells.size - count), edit rng)
  puzzle = try Puzzle.attempt(board, level, patch, edit rng)
  if puzzle.number_count() < count { return puzzle.filled_to(count, edit rng) }

  // One that's thinned all over, with nothing put back, could turn up again as a sparse puzzle.
  if puzzle.number_count() == count and patch.size < board.cells.size { puzzle } else { none }
}

// Tries one new fence, and removes numbers only from these cells.
fn Puzzle.attempt(board: Board, level: Level, cells: [Size], edit rng: Rng) -> Puzzle? {
  claim if result is some(puzzle) { puzzle.grade == level and puzzle.board == board }

  fence = try grow_solvable_fence(board, level, edit rng)
  clues = remove_clues(board, fence, level, cells, edit rng)
  if is_easier_than(board, clues, level) { return none }

  proof loops.dots_have_two_lines_or_none(board, fence)
  Puzzle { board, fence, clues, grade: level }
}

// Puts numbers back, all over the board, until there are `count`. Returns none if too many of them
// would change the grade.
pub fn Puzzle.filled_to(self, count: Int, edit rng: Rng) -> Puzzle? {
  require count > @number_count()
  claim if result is some(filled) {
    filled.number_count() == count and filled.grade == @grade and filled.board == @board
  }

  numbers = all_clues(@board, @fence)
  empty_cells = @board.all_cells().filter(cell => @clues[cell] is none)
  var clues = copy @clues, passed_over = 0
  for cell in scatter.far_apart(@board, empty_cells, edit rng) {
    var more = clues
    more[cell] = numbers[cell]

    // A number can also make a trial too long, and so leave the puzzle's own level stuck.
    if is_easier_than(@board, more, @grade) or not recovers(@board, @fence, more, @grade) {
      passed_over += 1
      if passed_over > clues.size - count { break }
    } else if more.count(clue => clue is not none) == count {
      return Puzzle { ..self, clues: more }
    } else {
      clues = more
    }
  }

  none
}

// A small board that needs trials may only take its extra numbers on one side.
pub fn Puzzle.bunches_extras(self, sparse: Puzzle) -> Bool {
  extras = @board.all_cells().filter(cell => @clues[cell] != sparse.clues[cell])
  scatter.is_bunched(@board, extras)
}

fn all_clues(board: Board, fence: Fence) -> Clues {
  claim numbers_are_true(board, fence, result)

  fence.counts(board).map(count => some(count))
}

// Even with every number shown, a fence may be ambiguous or too hard somewhere, and on a large
// board it usually is. So this reshapes the parts where the solver gets stuck.
fn grow_solvable_fence(board: Board, level: Level, edit rng: Rng) -> Fence? {
  claim if result is some(fence) {
    fence.is_one_loop(board)
      and fence.winds(board)
      and recovers(board, fence, all_clues(board, fence), level)
  }

  var pasture = Pasture.grow(board, edit rng)
  for _ in board.cells {
    fence = pasture.fence(board)
    clues = all_clues(board, fence)
    if recovers(board, fence, clues, level) {
      return if pasture.is_winding(board) { fence } else { none }
    }

    :stuck(open_edges) = solver.solve(board, clues, level)
      else panic("the solver never rules out a fence that fits the numbers")
    pasture.stir(board, open_edges.flat_map(edge => board.edges[edge].cells), edit rng)
  }

  none
}

// Tries each of these cells' numbers once, in a random order.
fn remove_clues(board: Board, fence: Fence, level: Level, cells: [Size], edit rng: Rng) -> Clues {
  proved require recovers(board, fence, all_clues(board, fence), level)
  claim numbers_are_true(board, fence, result)
  claim recovers(board, fence, result, level)

  var clues = all_clues(board, fence)
  var order = copy cells
  rng.shuffle(edit order)
  for cell in order {
    // A number is removed only if the solver still decides every edge without it.
    invariant recovers(board, fence, clues, level)

    var fewer = clues
    fewer[cell] = none
    if recovers(board, fence, fewer, level) { clues = fewer }
  }

  clues
}
