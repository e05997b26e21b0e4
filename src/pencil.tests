// The deductions as README.md words them, worked slowly and with none of the solver's code.
import ./board { Board }
import ./model

// A trial finishes the dot or the cell that it's at, so it may pass its length by a few edges.
pub const overshoot = 6

// A dot or a numbered cell. Each of its choices lists edges that could be its lines.
type Site { edges: List<Size>, choices: List<List<Size>> }

fn Site.new(edges: [Size], counts: [Int]) -> Site {
  var choices: List<List<Size>> = [[]]
  for edge in edges { choices += choices.map(choice => choice + [edge]) }
  Site { edges, choices: choices.filter(choice => counts.has(choice.size)) }
}

// Keeps the choices that agree with one of the other site's, on the edges that the two share.
fn Site.read_with(edit self, other: Site) {
  shared = @edges.filter(edge => other.edges.has(edge))
  @choices.retain(mine => {
    other.choices.any(theirs => shared.all(edge => mine.has(edge) == theirs.has(edge)))
  })
}

pub data Pencil {
  board: read Board,
  clues: [Int?],
  carries_corners: Bool,
  sites: List<Site>,
  corners: List<(Size, Size)>,  // The sites of a numbered cell, and of a dot at its corner.
  marks: List<Bool?>,
  may_mark: List<Bool>,
}

pub fn Pencil.new(board: read Board, clues: [Int?], carries_corners: Bool) -> Pencil {
  var sites = board.dots.map(dot => Site(dot.edges, [0, 2])), corners = List<(Size, Size)>()
  for index, cell in board.cells {
    number = clues[index] else continue
    for dot in cell.corners { corners.push((sites.size, dot)) }
    sites.push(Site(cell.sides, [number]))
  }

  marks = List<Bool?>.filled(board.edges.size, none)
  Pencil { board, clues, carries_corners, sites, corners, marks, may_mark: marks.map(_ => true) }
}

pub fn Pencil.open_count(self) -> Int { @marks.count(mark => mark is none) }

// Applies the rules in rounds, until nothing changes or it has marked too many edges.
pub fn Pencil.finds_contradiction(edit self, within_edges: Int? = none) -> Bool {
  open_at_first = @open_count()
  while within_edges is not some(most) or open_at_first - @open_count() <= most {
    doubt = @doubt()
    @cross_out_choices()
    if @sites.any(site => site.choices.is_empty()) { return true }

    is_closed = @all_edges().any(edge => @marks[edge] == true and @closes_loop(edge))
    if is_closed and not @is_answer(@marks) { return true }

    @mark_edges(is_closed)
    if @doubt() == doubt { break }
  }

  false
}

fn Pencil.doubt(self) -> Int { @open_count() + @sites.sum(site => site.choices.size) }

fn Pencil.all_edges(self) -> List<Size> { List.filled_by(@marks.size, edge => Size(edge)) }

fn Pencil.cross_out_choices(edit self) {
  for edit site in @sites {
    for edge in site.edges {
      if @marks[edge] is some(is_line) {
        site.choices.retain(choice => choice.has(edge) == is_line)
      }
    }
  }

  for (cell, dot) in @corners {
    @sites.edit_two(cell, dot, (edit a, edit b) => a.read_with(b))
  }

  if not @carries_corners { return }
  for (cell, dot) in @corners {
    @sites.edit_two(dot, cell, (edit a, edit b) => a.read_with(b))
  }
}

fn Pencil.mark_edges(edit self, is_closed: Bool) {
  var next = @marks
  for edge in @all_edges() {
    if @marks[edge] is not none or not @may_mark[edge] { continue }
    if is_closed or @would_close_early(edge) { next[edge] = false }
  }

  for site in @sites {
    for edge in site.edges {
      if next[edge] is not none or not @may_mark[edge] { continue }
      lines = site.choices.count(choice => choice.has(edge))
      if lines == 0 or lines == site.choices.size { next[edge] = lines > 0 }
    }
  }

  @marks = next
}

fn Pencil.would_close_early(self, edge: Size) -> Bool {
  if not @closes_loop(edge) { return false }
  var closed = copy @marks
  closed[edge] = true
  not @is_answer(closed)
}

// Whether other lines lead from one end of this edge to the other. No dot has three lines here.
fn Pencil.closes_loop(self, edge: Size) -> Bool {
  var dot = @board.edges[edge].from, last = edge
  for _ in @marks {
    last = @board.dots[dot].edges.first_where(next => next != last and @marks[next] == true)
      else return false
    dot = @board.edges[last].other_end(dot)
    if dot == @board.edges[edge].to { return true }
  }

  false
}

fn Pencil.is_answer(self, marks: [Bool?]) -> Bool {
  is_fenced = marks.map(mark => mark == true)
  model.is_one_loop(@board, is_fenced)
    and model.Loop { is_fenced, counts: model.counts(@board, is_fenced) }.fits(@clues)
}
