// The terms of the solver's claims. Take any loop that fits the numbers: a new solver admits it,
// and each step that starts out admitting it finds no contradiction, and still admits it afterward.
part of solver

spec fn Solver.admits(self, answer: Fence) -> Bool {
  @allows(answer) and strands_are_right(@board, @marks, @lines, @far_ends, @strand_count)
}

// The same, between marking one of the answer's edges and joining it to its strands.
spec fn Solver.awaits(self, answer: Fence, edge: Size) -> Bool {
  @allows(answer)
    and strands.are_tracked(@board, @lines, @far_ends, @strand_count)
    and lists_lines(@marks, @lines + [edge])
}

// Whether the rings and the marks leave this answer possible.
spec fn Solver.allows(self, answer: Fence) -> Bool {
  answer.is_answer(@board, @clues)
    and @marks.size == @board.edges.size
    and seats_are_right(@rings, @seats)
    and links_allow(@rings, answer)
    and ways_allow(@rings, @ways, answer)
    and marks_allow(@marks, answer)
}

spec fn seats_are_right(rings: [Ring], seats: [List<Seat>]) -> Bool {
  every edge in 0..seats.size {
    every seat in seats[edge] {
      seat.ring < rings.size and rings[seat.ring].edges.get(seat.slot) == edge
    }
  }
}

spec fn links_allow(rings: [Ring], answer: Fence) -> Bool {
  every ring in rings {
    every link in ring.links {
      link.ring < rings.size
        and link.corner.agrees(
          way_of(ring.edges, answer.edges),
          way_of(rings[link.ring].edges, answer.edges),
        )
    }
  }
}

spec fn takes_one_of(answer: Fence, rings: [Ring], ring: Int, ways: Ways) -> Bool {
  0 <= ring < rings.size and ways.has(way_of(rings[ring].edges, answer.edges))
}

spec fn ways_allow(rings: [Ring], ways: [Ways], answer: Fence) -> Bool {
  ways.size == rings.size
    and every ring in 0..ways.size { takes_one_of(answer, rings, ring, ways[ring]) }
}

spec fn marks_allow(marks: [Bool?], answer: Fence) -> Bool {
  every edge: Size {
    if edge < marks.size and marks[edge] is some(is_fenced) { answer.edges.has(edge) == is_fenced }
  }
}

spec fn Solver.is_unmarked(self, edge: Size) -> Bool { edge < @marks.size and @marks[edge] is none }

spec fn is_line(marks: [Bool?], edge: Size) -> Bool { edge < marks.size and marks[edge] == true }

spec fn lists_lines(marks: [Bool?], lines: [Size]) -> Bool {
  lines.all_distinct(edge => edge) and every edge: Size { lines.has(edge) == is_line(marks, edge) }
}

// The line that closes the loop joins no strands, but then every edge is decided.
spec fn strands_are_right(
  board: Board,
  marks: [Bool?],
  lines: [Size],
  far_ends: [Size],
  count: Int,
) -> Bool {
  strands.are_tracked(board, lines, far_ends, count)
    and (lists_lines(marks, lines) or (count == 1 and every mark in marks { mark is not none }))
}

spec fn Solver.closes_strand(self, edge: Size) -> Bool {
  @board.edges.get(edge) is some(ends) and @far_ends.get(ends.from) == ends.to
}

// Whether the answer is just the one strand that's marked, and this edge.
spec fn Solver.is_finished_by(self, answer: Fence, edge: Size) -> Bool {
  answer.is_answer(@board, @clues) and @strand_count == 1 and every other: Size {
    answer.edges.has(other) == (other == edge or is_line(@marks, other))
  }
}

proof fn last_line(solver: Solver, answer: Fence, edge: Size) {
  require solver.awaits(answer, edge), solver.closes_strand(edge)
  claim solver.is_finished_by(answer, edge)

  ends = solver.board.edges[edge]

  strands.closing(
    solver.board, answer, solver.lines, solver.far_ends, solver.strand_count, edge, ends.from,
    ends.to,
  )
}

proof fn last_gap(solver: Solver, answer: Fence, gap: Size, from: Size, to: Size) {
  require solver.admits(answer), solver.is_unmarked(gap), answer.edges.has(gap)
  require joins(solver.board, gap, from, to), solver.far_ends.get(from) == to
  claim solver.is_finished_by(answer, gap)

  strands.closing(
    solver.board, answer, solver.lines, solver.far_ends, solver.strand_count, gap, from, to,
  )
}

proof fn has_a_strand(solver: Solver, answer: Fence) {
  require solver.admits(answer),
    every edge in 0..solver.marks.size { solver.marks[edge] is not none }
  claim solver.strand_count > 0

  prove is_line(solver.marks, answer.edges[0])
}

// All that a trial records in its undos.
spec data Known { ways: List<Ways>, marks: List<Bool?>, far_ends: List<Size> }

spec fn Solver.known(self) -> Known { Known { ways: @ways, marks: @marks, far_ends: @far_ends } }

// What would be known after taking everything back. No step of a trial changes this.
spec fn Solver.rewound(self) -> Known { @known().before_all(@undos) }

spec fn Known.before_all(self, undos: [Undo]) -> Known {
  decreases undos.size

  last = undos.last() else return self
  @before(last).before_all(undos[..undos.size - 1])
}

spec fn Known.before(self, undo: Undo) -> Known {
  match undo {
    :ways(ring, ways) if ring < @ways.size => Known { ..self, ways: @ways.with_item_at(ring, ways) }
    :mark(edge) if edge < @marks.size => Known { ..self, marks: @marks.with_item_at(edge, none) }
    :far_end(dot, far_end) if dot < @far_ends.size => Known {
      ..self,
      far_ends: @far_ends.with_item_at(dot, far_end),
    }
    else => self
  }
}
