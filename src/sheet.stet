// A puzzle that's partly solved, and the steps that a person could take next. The rules are the
// solver's, but here they're used one at a time, so that each step has a reason that can be told.
part chain, what_if

import ./board { Board, Point }
import ./corner { Corner }
import ./fence { Mark }
import ./solver { Clues, Level, Refutation }
import ./step { Deduction, Finding, Rule, Step, Trial }
import ./ways { Ways }

pub type Sheet {
  board: read Board,
  clues: read Clues,
  numbered: List<Size>,  // The cells that have a number.
  marks: List<Bool?>,
  may_mark: List<Bool>,  // The edges that are open. A trial keeps to just some of them.
  // The ways that the marks leave to each dot and each numbered cell, taken by itself.
  dot_ways: List<Ways>,
  cell_ways: List<Ways>,
  far_ends: List<Size>,  // For a dot that ends a strand, its other end. For a bare dot, itself.
  strand_count: Int = 0,
  is_closed: Bool = false,  // Whether some strand has met itself.
}
  claim @may_mark.size == @marks.size
  claim every edge in 0..@marks.size {
    if @may_mark[edge] { @marks[edge] is none }
  }

// The marks can all be made, one after another, without deciding any edge twice.
spec fn Sheet.can_take(self, marks: [Mark]) -> Bool {
  marks.all_distinct(mark => mark.edge) and every mark in marks { @is_unmarked(mark.edge) }
}

spec fn Sheet.is_unmarked(self, edge: Size) -> Bool { edge < @marks.size and @marks[edge] is none }

pub fn Sheet.new(board: read Board, clues: read Clues) -> Sheet {
  cells = board.all_cells()
  Sheet {
    board,
    clues,
    numbered: cells.filter(cell => clues[cell] is not none),
    marks: List<Bool?>.filled(board.edges.size, none),
    may_mark: List.filled(board.edges.size, true),
    dot_ways: board.dots.map(dot => Ways.at_dot(dot.edges.size)),
    cell_ways: cells.map(cell => match clues[cell] {
      some(number) => Ways.with_count(board.cells[cell].sides.size, number)
      none => Ways.empty()
    }),
    far_ends: board.all_dots(),
  }
}

pub fn Sheet.is_open(self, edge: Size) -> Bool { @marks[edge] is none }

pub fn Sheet.mark(edit self, mark: Mark) {
  // No edge is ever decided twice, even in a trial.
  proved require @is_unmarked(mark.edge)
  claim @marks == (old @marks).with_item_at(mark.edge, some(mark.is_fenced))

  @marks[mark.edge] = mark.is_fenced
  @may_mark[mark.edge] = false
  edge = @board.edges[mark.edge]
  for dot in [edge.from, edge.to] {
    @dot_ways[dot] = @dot_ways[dot].intersection(ways_with(@board.dots[dot].edges, mark))
  }

  for cell in edge.cells {
    @cell_ways[cell] = @cell_ways[cell].intersection(ways_with(@board.cells[cell].sides, mark))
  }

  if mark.is_fenced { @join(edge.from, edge.to) }
}

fn ways_with(edges: [Size], mark: Mark) -> Ways {
  slot = edges.find(mark.edge) else panic("an edge is listed by its dots and its cells")
  Ways.with_slot(slot, mark.is_fenced)
}

fn Sheet.join(edit self, from: Size, to: Size) {
  (head, tail) = (@far_ends[from], @far_ends[to])
  if head == to {
    @is_closed = true
    return
  }

  @strand_count += 1 - Int(head != from) - Int(tail != to)
  @far_ends[head] = tail
  @far_ends[tail] = head
}

// Uses the simplest rule that finds anything.
pub fn Sheet.next_finding(self) -> Finding? { @simplest_finding(@numbered, @numbered) }

fn Sheet.simplest_finding(self, for_corners: [Size], for_chain: [Size]) -> Finding? {
  claim if result is some(:decides(deduction)) { @can_take(deduction.marks) }

  @by_dots()
    else @by_count()
    else @by_closing()
    else @by_corners(for_corners)
    else @by_chain(for_chain)
}

// Returns the open edges about which all of these ways agree.
fn Sheet.verdicts(self, edges: [Size], ways: Ways) -> List<Mark> {
  claim every mark in result { @is_unmarked(mark.edge) }
  claim if edges.all_distinct(edge => edge) { @can_take(result) }

  var marks = List<Mark>()
  for slot, edge in edges {
    if @may_mark[edge] and ways.verdict(slot) is some(is_fenced) {
      marks.push(Mark { edge, is_fenced })
    }
  }

  marks
}

fn Sheet.by_dots(self) -> Finding? {
  claim if result is some(:decides(deduction)) { @can_take(deduction.marks) }

  if @dot_ways.find_where(ways => ways.is_empty()) is some(dot) { return :impossible(:at_dot(dot)) }

  var waiting = List<Size>()
  for index, dot in reverse @board.dots {
    if not @verdicts(dot.edges, @dot_ways[index]).is_empty() { waiting.push(index) }
  }

  if waiting.is_empty() { return none }

  // The newest dot is taken first, so that a line is followed to its end.
  var sheet = copy self, marks = List<Mark>()
  while waiting.pop() is some(dot) and not sheet.dot_ways[dot].is_empty() {
    invariant @can_take(marks)
    invariant every mark in marks { not sheet.is_unmarked(mark.edge) }
    invariant every edge: Size {
      if sheet.is_unmarked(edge) { @is_unmarked(edge) }
    }

    for mark in sheet.verdicts(@board.dots[dot].edges, sheet.dot_ways[dot]) {
      sheet.mark(mark)
      marks.push(mark)
      waiting.push(@board.edges[mark.edge].other_end(dot))
    }
  }

  :decides(Deduction { rule: :dots, marks })
}

fn Sheet.by_count(self) -> Finding? {
  claim if result is some(:decides(deduction)) { @can_take(deduction.marks) }

  for cell in @numbered {
    if @by_number(:count, cell, @cell_ways[cell]) is some(finding) { return finding }
  }

  none
}

fn Sheet.by_corners(self, candidates: [Size]) -> Finding? {
  claim if result is some(:decides(deduction)) { @can_take(deduction.marks) }

  for cell in candidates {
    ways = @read_with_corners(cell, @cell_ways[cell], @dot_ways)
    if @by_number(:corners, cell, ways) is some(finding) { return finding }
  }

  none
}

fn Sheet.by_number(self, rule: Rule, cell: Size, ways: Ways) -> Finding? {
  claim if result is some(:decides(deduction)) { @can_take(deduction.marks) }

  if ways.is_empty() { return :impossible(:by(rule, [cell])) }
  marks = @verdicts(@board.cells[cell].sides, ways)
  if marks.is_empty() { none } else { :decides(Deduction { rule, cells: [cell], marks }) }
}

// Returns those of a number's ways that each of its corners allows.
fn Sheet.read_with_corners(self, cell: Size, take ways: Ways, dot_ways: [Ways]) -> Ways {
  for i, dot in @board.cells[cell].corners {
    ways = @corner(cell, i).reversed().carry(dot_ways[dot], ways)
  }

  ways
}

// Returns a cell's `i`th corner, as seen from the cell.
fn Sheet.corner(self, cell: Size, i: Size) -> Corner {
  dot = @board.cells[cell].corners[i]
  Corner(@board.cells[cell].sides, @board.dots[dot].edges, @board.cells[cell].sides_at(i))
}

// This relies on `dots` to have found any branch.
fn Sheet.by_closing(self) -> Finding? {
  claim if result is some(:decides(deduction)) { @can_take(deduction.marks) }

  if @is_closed {
    if @reason_to_stay_open(none) is some(cells) { return :impossible(:by(:closing, cells)) }
    marks = @markable_edges().map(edge => Mark { edge, is_fenced: false })
    return if marks.is_empty() { none } else { :decides(Deduction { rule: :closing, marks }) }
  }

  for gap, ends in @board.edges {
    if not @may_mark[gap] or @far_ends[ends.from] != ends.to { continue }
    cells = @reason_to_stay_open(gap) else continue
    marks: List<Mark> = [Mark { edge: gap, is_fenced: false }]
    return :decides(Deduction { rule: :closing, cells, marks })
  }

  none
}

fn Sheet.markable_edges(self) -> List<Size> { @board.all_edges().filter(edge => @may_mark[edge]) }

// Returns the cells that show why a closed strand wouldn't be the answer. That takes no cell if
// there's another strand, and otherwise one whose number isn't met.
fn Sheet.reason_to_stay_open(self, gap: Size?) -> List<Size>? {
  if @strand_count > 1 { return List<Size>() }
  unmet = try @numbered.first_where(cell => {
    @clues[cell] != @board.cells[cell].sides.count(side => side == gap or @marks[side] == true)
  })

  [unmet]
}
