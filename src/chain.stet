// Finds a few numbers that decide something when their corners are carried between them.
part of sheet

// What some numbers say together. It marks no edge, so only corners carry anything.
type Chain {
  sheet: read Sheet,
  dot_ways: List<Ways>,
  cell_ways: List<Ways>,
  is_linked: List<Bool>,  // For each cell, whether its number is in the chain.
  has_found: Bool = false,
}

// Adds candidates until something is found. The last one was needed, so this starts again from
// there, with the others nearest first. In the end, the chain finds nothing if any number is left
// out.
fn Sheet.by_chain(self, take candidates: List<Size>) -> Finding? {
  claim if result is some(:decides(deduction)) { @can_take(deduction.marks) }

  var needed = List<Size>()
  loop {
    var chain = Chain(self)
    for cell in needed { chain.link(cell) }
    if chain.has_found { return chain.finding(needed.sorted()) }

    last = try chain.link_until_found(candidates)
    needed.push(candidates[last])
    candidates.truncate(last)
    @sort_nearest_first(edit candidates, @board.cells[needed[0]].center)
  }
}

fn Sheet.sort_nearest_first(self, edit cells: [Size], to: Point) {
  cells.sort_by_int(cell => @board.cells[cell].center.squared_distance(to))
}

fn Chain.new(sheet: read Sheet) -> Chain {
  is_linked = List.filled(sheet.clues.size, false)
  Chain { sheet, dot_ways: sheet.dot_ways, cell_ways: sheet.cell_ways, is_linked }
}

// Returns the position of the last cell that it linked.
fn Chain.link_until_found(edit self, cells: [Size]) -> Size? {
  for index, cell in cells {
    @link(cell)
    if @has_found { return index }
  }

  none
}

// Adds a number, and carries corners until nothing changes.
fn Chain.link(edit self, added: Size) {
  board = @sheet.board
  @is_linked[added] = true
  var waiting: List<Size> = [added]
  while waiting.pop() is some(cell) {
    @cell_ways[cell] = @sheet.read_with_corners(cell, @cell_ways[cell], @dot_ways)
    @has_found = @has_found or @sheet.finds_anything(board.cells[cell].sides, @cell_ways[cell])
    for i, dot in board.cells[cell].corners {
      ways = @sheet.corner(cell, i).carry(@cell_ways[cell], @dot_ways[dot])
      if ways == @dot_ways[dot] { continue }

      @dot_ways[dot] = ways
      @has_found = @has_found or @sheet.finds_anything(board.dots[dot].edges, ways)
      for edge in board.dots[dot].edges {
        for other in board.edges[edge].cells {
          if other != cell and @is_linked[other] { waiting.push_unique(other) }
        }
      }
    }
  }
}

fn Sheet.finds_anything(self, edges: [Size], ways: Ways) -> Bool {
  ways.is_empty() or not @verdicts(edges, ways).is_empty()
}

// Every side of a cell ends at one of its corners, so the dots know all that the chain does.
fn Chain.finding(self, take cells: List<Size>) -> Finding {
  claim if result is :decides(deduction) { @sheet.can_take(deduction.marks) }

  var marks = List<Mark>()
  for dot in cells.flat_map(cell => @sheet.board.cells[cell].corners) {
    if @dot_ways[dot].is_empty() { return :impossible(:by(:chain, cells)) }
    for mark in @sheet.verdicts(@sheet.board.dots[dot].edges, @dot_ways[dot]) {
      // In a trial, an edge's two dots may disagree. The first decides it, and a later step finds
      // that this is impossible.
      if not marks.any(it => it.edge == mark.edge) { marks.push(mark) }
    }
  }

  :decides(Deduction { rule: :chain, cells, marks })
}
