// A board is its cells, the edges around them and the dots where edges meet, each known by its
// index. Only this module knows how squares and hexagons fit together.

// A place on the board, in hundredths of a cell's width from the top left.
pub data Point { x: Int, y: Int }

pub fn Point.squared_distance(self, to: Point) -> Int { (@x - to.x).pow(2) + (@y - to.y).pow(2) }

pub const cell_width = 100

// A hexagon's measures are rounded so that its neighbors' corners land exactly on its own.
pub table Grid | row_height: Int | half_cell_height: Int {
  square       | 100             | 50
  honeycomb    | 87              | 58
}

// Side `i` runs clockwise from corner `i` to the next corner. Rows count from the top, and columns
// from their own row's left, both from 1.
pub data Cell { row: Int, column: Int, center: Point, corners: List<Size>, sides: List<Size> }

// Returns the side that arrives at this one of the cell's corners, and the side that leaves it.
pub fn Cell.sides_at(self, corner: Size) -> (Size, Size) {
  (@sides[(corner + @sides.size - 1) % @sides.size], @sides[corner])
}

// An edge on the border has one cell, and any other has two.
pub data Edge { from: Size, to: Size, cells: List<Size> }

pub data Dot { at: Point, edges: List<Size> }

pub type Board {
  pub readonly grid: Grid,
  pub readonly cells: List<Cell> = [],
  pub readonly edges: List<Edge> = [],
  pub readonly dots: List<Dot> = [],
}
  claim every edge in @edges { edge.from < @dots.size and edge.to < @dots.size }
  // A dot lists just the edges that end at it, once each.
  claim every dot in 0..@dots.size {
    every edge: Size { @dots[dot].edges.has(edge) == ends_at(@edges, edge, dot) }
  }
  claim every dot in @dots { dot.edges.all_distinct(edge => edge) }
  claim every cell in @cells { cell.sides.all_distinct(side => side) }

pub spec fn ends_at(edges: [Edge], edge: Int, dot: Int) -> Bool {
  0 <= edge < edges.size and (edges[edge].from == dot or edges[edge].to == dot)
}

// Every second row of a honeycomb is one cell shorter, so that its left and right borders match.
pub fn Board.new(grid: Grid, columns: Int, rows: Int) -> Board {
  require columns >= 2, rows >= 1

  var board = Board { grid }, dot_at = Map<Point, Size>()
  for row in 0..rows {
    indent = if grid == :honeycomb { row % 2 } else { 0 }
    for column in 0..columns - indent {
      center = Point {
        x: (2 * column + 1 + indent) * cell_width / 2,
        y: row * grid.row_height + grid.half_cell_height,
      }

      var corners = List<Size>()
      for (right, down) in corner_offsets(grid) {
        at = Point { x: center.x + right, y: center.y + down }
        dot = dot_at.get_or_insert(at, board.dots.size)
        if dot == board.dots.size { board.dots.push(Dot { at, edges: [] }) }
        corners.push(dot)
      }

      board.add_cell(row + 1, column + 1, center, corners)
    }
  }

  board
}

fn corner_offsets(grid: Grid) -> List<(Int, Int)> {
  match grid {
    :square => [(-50, -50), (50, -50), (50, 50), (-50, 50)]
    :honeycomb => [(0, -58), (50, -29), (50, 29), (0, 58), (-50, 29), (-50, -29)]
  }
}

// These are in the order of a cell's `sides`.
pub fn Grid.side_names(self) -> List<Text> {
  match self {
    :square => ["top", "right", "bottom", "left"]
    :honeycomb => ["upper-right", "right", "lower-right", "lower-left", "left", "upper-left"]
  }
}

fn Board.add_cell(edit self, row: Int, column: Int, center: Point, take corners: List<Size>) {
  var sides = List<Size>()
  for i, from in corners {
    to = corners[(i + 1) % corners.size]
    side = @edge_between(from, to) else @add_edge(from, to)
    if sides.has(side) { panic("a cell's corners are all different") }
    @edges[side].cells.push(@cells.size)
    sides.push(side)
  }

  @cells.push(Cell { row, column, center, corners, sides })
}

fn Board.add_edge(edit self, from: Size, to: Size) -> Size {
  require from != to

  edge = @edges.size
  @edges.push(Edge { from, to, cells: [] })
  @dots[from].edges.push(edge)
  @dots[to].edges.push(edge)
  edge
}

pub fn Board.all_cells(self) -> List<Size> { indexes(@cells.size) }
pub fn Board.all_edges(self) -> List<Size> { indexes(@edges.size) }
pub fn Board.all_dots(self) -> List<Size> { indexes(@dots.size) }

fn indexes(count: Size) -> List<Size> { List.filled_by(count, index => Size(index)) }

pub fn Board.edge_between(self, from: Size, to: Size) -> Size? {
  @dots[from].edges.first_where(edge => @edges[edge].other_end(from) == to)
}

// Returns the bottom right corner of the box around the board.
pub fn Board.extent(self) -> Point {
  var x = 0, y = 0
  for dot in @dots {
    x = max(x, dot.at.x)
    y = max(y, dot.at.y)
  }

  Point { x, y }
}

pub fn Edge.other_end(self, dot: Size) -> Size {
  if dot == @from { @to } else { @from }
}
