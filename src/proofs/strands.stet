// Why the solver's far ends and its count of strands tell it when a line would close the loop.
import /src/board { Board, ends_at }
import /src/fence { Fence, joins }
import ./loops { is_part_of, lines_at }

// Names the strand that a dot is on. Each line gives the two strands that it joins the same name.
spec fn strand_of(board: Board, lines: [Size], dot: Int) -> Int {
  last = lines.last() else return dot
  earlier = lines[..lines.size - 1]
  strand = strand_of(board, earlier, dot)
  edge = board.edges.get(last) else return strand
  if strand == strand_of(board, earlier, edge.to) {
    strand_of(board, earlier, edge.from)
  } else {
    strand
  }
}

// Counts those of the first `dots` dots that have just one line.
spec fn loose_ends(board: Board, lines: [Size], dots: Int) -> Int {
  claim result >= 0

  if dots <= 0 { return 0 }
  loose_ends(board, lines, dots - 1) + Int(lines_at(board, lines, dots - 1) == 1)
}

spec fn is_far_end(board: Board, lines: [Size], dot: Int, far_end: Int) -> Bool {
  match lines_at(board, lines, dot) {
    0 => far_end == dot
    1 => far_end != dot
      and far_end < board.dots.size
      and lines_at(board, lines, far_end) == 1
      and strand_of(board, lines, far_end) == strand_of(board, lines, dot)
    else => true
  }
}

spec fn end_one_strand(board: Board, lines: [Size], a: Int, b: Int) -> Bool {
  a != b
    and lines_at(board, lines, a) < 2
    and lines_at(board, lines, b) < 2
    and strand_of(board, lines, a) == strand_of(board, lines, b)
}

// Whether `far_ends` and `count` are right about these lines.
pub spec fn are_tracked(board: Board, lines: [Size], far_ends: [Size], count: Int) -> Bool {
  opaque
  far_ends.size == board.dots.size
    and 2 * count == loose_ends(board, lines, board.dots.size)
    and (lines.size == 0 or count > 0)
    and (every dot in 0..far_ends.size { is_far_end(board, lines, dot, far_ends[dot]) })
    and (every a in 0..far_ends.size {
      every b in 0..far_ends.size {
        if end_one_strand(board, lines, a, b) { far_ends[a] == b }
      }
    })
}

proof fn just_these_ends(board: Board, lines: [Size], a: Int, b: Int, dots: Int) {
  require a != b,
    every dot in 0..dots { (lines_at(board, lines, dot) == 1) == (dot == a or dot == b) }
  claim loose_ends(board, lines, dots) == Int(0 <= a < dots) + Int(0 <= b < dots)

  if dots > 0 { just_these_ends(board, lines, a, b, dots - 1) }
}

proof fn has_a_loose_end(board: Board, lines: [Size], dot: Int, dots: Int) {
  require 0 <= dot < dots, lines_at(board, lines, dot) == 1
  claim loose_ends(board, lines, dots) > 0

  if dot < dots - 1 { has_a_loose_end(board, lines, dot, dots - 1) }
}

// Whether `edge` is a line of the loop that has yet to be drawn.
pub spec fn can_follow(board: Board, fence: Fence, lines: [Size], edge: Size) -> Bool {
  fence.is_one_loop(board)
    and is_part_of(lines, fence)
    and fence.edges.has(edge)
    and not lines.has(edge)
}

proof fn after_line(board: Board, lines: [Size], edge: Size, dot: Int) {
  require edge < board.edges.size

  spec from = board.edges[edge].from
  spec to = board.edges[edge].to
  claim lines_at(board, lines + [edge], dot)
    == lines_at(board, lines, dot) + Int(dot == from or dot == to)
  claim strand_of(board, lines + [edge], dot) == strand_of(
    board,
    lines,
    if strand_of(board, lines, dot) == strand_of(board, lines, to) { from } else { dot },
  )
}

proof fn has_room(board: Board, fence: Fence, lines: [Size], edge: Size) {
  require can_follow(board, fence, lines, edge)
  claim is_part_of(lines + [edge], fence)
  claim board.edges.get(edge) is some(ends)
    and ends.from != ends.to
    and lines_at(board, lines, ends.from) < 2
    and lines_at(board, lines, ends.to) < 2

  loops.never_branches(board, fence, lines + [edge], board.edges[edge].from)
  loops.never_branches(board, fence, lines + [edge], board.edges[edge].to)
}

proof fn ends_after_line(board: Board, lines: [Size], edge: Size, from: Size, to: Size, dots: Int) {
  require joins(board, edge, from, to), from != to
  require lines_at(board, lines, from) < 2, lines_at(board, lines, to) < 2
  claim loose_ends(board, lines + [edge], dots)
    == loose_ends(board, lines, dots)
      + (if from < dots { 1 - 2 * lines_at(board, lines, from) } else { 0 })
      + (if to < dots { 1 - 2 * lines_at(board, lines, to) } else { 0 })

  if dots > 0 { ends_after_line(board, lines, edge, from, to, dots - 1) }
}

proof fn tracked_at(board: Board, lines: [Size], far_ends: [Size], count: Int, a: Int, b: Int) {
  require are_tracked(board, lines, far_ends, count), 0 <= a < board.dots.size
  claim far_ends.size == board.dots.size and is_far_end(board, lines, a, far_ends[a])
  claim if 0 <= b < far_ends.size and a < far_ends.size and end_one_strand(board, lines, a, b) {
    far_ends[a] == b and far_ends[b] == a
  }
}

// A line that doesn't close a strand makes one of two, whose far ends then face each other.
pub proof fn joining(
  board: Board,
  fence: Fence,
  lines: [Size],
  far_ends: [Size],
  count: Int,
  edge: Size,
  from: Size,
  to: Size,
) {
  require can_follow(board, fence, lines, edge), are_tracked(board, lines, far_ends, count)
  require joins(board, edge, from, to),
    from < far_ends.size,
    to < far_ends.size,
    far_ends[from] != to

  spec head = far_ends[from]
  spec tail = far_ends[to]
  claim head < far_ends.size
    and tail < far_ends.size
    and are_tracked(
      board,
      lines + [edge],
      far_ends.with_item_at(head, tail).with_item_at(tail, head),
      count + 1 - Int(head != from) - Int(tail != to),
    )

  has_room(board, fence, lines, edge)
  tracked_at(board, lines, far_ends, count, from, to)
  tracked_at(board, lines, far_ends, count, to, from)
  longer = lines + [edge]
  joined = far_ends.with_item_at(head, tail).with_item_at(tail, head)
  after_line(board, lines, edge, tail)  // The new line makes one strand of the two at its ends.

  // The two far ends are now the loose ends of one strand.
  prove head != tail and lines_at(board, longer, head) == 1 and lines_at(board, longer, tail) == 1
  prove strand_of(board, longer, head) == strand_of(board, longer, tail)
  ends_after_line(board, lines, edge, from, to, board.dots.size)
  has_a_loose_end(board, longer, head, board.dots.size)

  // Any other dot with room for a line is on neither strand, so nothing changes for it.
  prove every dot in 0..joined.size {
    if dot != head and dot != tail and lines_at(board, longer, dot) < 2 {
      strand_of(board, lines, dot) != strand_of(board, lines, from)
        and strand_of(board, lines, dot) != strand_of(board, lines, to)
    }
  }

  prove every dot in 0..joined.size { is_far_end(board, longer, dot, joined[dot]) }

  prove every a in 0..joined.size {
    every b in 0..joined.size {
      if end_one_strand(board, longer, a, b) { joined[a] == b }
    }
  } by {
    tracked_at(board, lines, far_ends, count, a, b)
  }
}

// If a loop has a strand and the edge between its ends, then that's all of the loop.
pub proof fn closing(
  board: Board,
  fence: Fence,
  lines: [Size],
  far_ends: [Size],
  count: Int,
  edge: Size,
  from: Size,
  to: Size,
) {
  require can_follow(board, fence, lines, edge), are_tracked(board, lines, far_ends, count)
  require joins(board, edge, from, to), far_ends.get(from) == to
  claim count == 1
  claim every other in fence.edges { other == edge or lines.has(other) }

  has_room(board, fence, lines, edge)
  tracked_at(board, lines, far_ends, count, from, to)
  closed = lines + [edge]
  strand = strand_of(board, lines, from)

  // The strand's dots are now full, so none of the loop's other edges can end at one.
  prove every dot in 0..board.dots.size {
    if strand_of(board, lines, dot) == strand { lines_at(board, closed, dot) >= 2 }
  }

  prove every other in closed {
    other < board.edges.size
      and strand_of(board, lines, board.edges[other].from)
        == strand_of(board, lines, board.edges[other].to)
  } by {
    if other != edge { line_is_on_one_strand(board, lines, other) }
  }

  full_dots_hold_all(board, fence, closed, edge, dot => strand_of(board, lines, dot) == strand)

  prove every dot in 0..board.dots.size {
    (lines_at(board, lines, dot) == 1) == (dot == from or dot == to)
  } by {
    count_range(lines, line => ends_at(board.edges, line, dot))

    // This strand has the whole loop, so any loose end is one of its two.
    prove if lines_at(board, lines, dot) == 1 { strand_of(board, lines, dot) == strand }
  }

  just_these_ends(board, lines, from, to, board.dots.size)
}

proof fn full_dots_hold_all(
  board: Board,
  fence: Fence,
  lines: [Size],
  first: Size,
  is_in: fn(Int) -> Bool,
) {
  require fence.is_one_loop(board), is_part_of(lines, fence)
  require fence.edges.has(first), first < board.edges.size, is_in(board.edges[first].from)
  require every dot in 0..board.dots.size {
    if is_in(dot) { lines_at(board, lines, dot) >= 2 }
  }

  require every edge in lines {
    edge < board.edges.size and is_in(board.edges[edge].from) == is_in(board.edges[edge].to)
  }

  claim every edge in fence.edges {
    lines.has(edge) and is_in(board.edges[edge].from) and is_in(board.edges[edge].to)
  }

  prove every edge in fence.edges {
    if not lines.has(edge) {
      edge < board.edges.size
        and not is_in(board.edges[edge].from)
        and not is_in(board.edges[edge].to)
    }
  } by {
    has_room(board, fence, lines, edge)
  }

  loops.is_one_piece(board, fence, is_in)
}

proof fn line_is_on_one_strand(board: Board, lines: [Size], edge: Size) {
  require lines.has(edge), edge < board.edges.size
  claim strand_of(board, lines, board.edges[edge].from)
    == strand_of(board, lines, board.edges[edge].to)

  if lines[lines.size - 1] != edge { line_is_on_one_strand(board, lines[..lines.size - 1], edge) }
}
