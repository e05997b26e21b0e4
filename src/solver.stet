// Solves a puzzle as a person would, by deductions that hold for every loop that fits the numbers.
// So if they decide every edge, the puzzle has only one answer.
//
// Each dot and each numbered cell is a "ring" of edges, with the ways in which those could still be
// fenced. Deciding an edge narrows the ways of its rings, and an edge is decided once all the ways
// of some ring agree about it.
part proofs/soundness, refutations

import ./board { Board }
import ./corner { Corner }
import ./fence { Fence, Mark, joins }
import ./proofs/loops
import ./proofs/strands
import ./ways { Slot, Ways, way_of }

// At every level, a number is read together with the dots at its corners. A level that chains
// corners also carries what a number says about a corner on to the other cells there. A level with
// a trial length may suppose one edge, and rule that out if it leads to a contradiction within
// about that many more edges.
pub table Level | chains_corners: Bool | trial_length: Int {
  easy          | false                | 0
  medium        | true                 | 0
  hard          | true                 | 8
  expert        | true                 | 32
}

// The number in each cell, or none where it has been removed.
pub type Clues = List<Int?>

pub type Outcome = solved(is_fenced: List<Bool>) | stuck(open_edges: List<Size>) | impossible

type Contradiction {}

type Ring { edges: read List<Size>, links: List<Link> = [] }
type Seat { ring: Size, slot: Slot }

// Leads from one ring to another that it can narrow, by the corner that they share.
type Link { ring: Size, corner: Corner }

// What a trial has overwritten.
type Undo = ways(ring: Size, Ways) | mark(edge: Size) | far_end(dot: Size, Size)

type Solver {
  board: read Board,
  clues: read Clues,
  rings: List<Ring> = [],        // The dots come first, so a dot's index is also its ring's.
  seats: List<List<Seat>>,       // For each edge, where it is in each of its rings.
  queue: Deque<Size> = Deque(),  // The rings that have changed since they were last examined.
  is_queued: List<Bool> = [],
  ways: List<Ways> = [],  // For each ring, the ways that are still possible.
  marks: List<Bool?>,     // For each edge, whether it's fenced, or none while it's open.
  decided_count: Int = 0,
  strand_count: Int = 0,  // How many separate pieces of fence there are.
  far_ends: List<Size>,   // For a dot that ends a strand, its other end. For a bare dot, itself.
  undos: List<Undo> = [],
  refutations: List<Refutation> = [],             // The trials that have ended in a contradiction.
  lines: ProofOnly<List<Size>> = proof_only([]),  // The strands' edges, oldest first.
}

pub fn solve(board: Board, clues: Clues, level: Level) -> Outcome {
  require clues.size == board.cells.size

  // No loop that fits the numbers is ever ruled out, so a solution is the only one.
  claim every answer: Fence {
    if answer.is_answer(board, clues) {
      match result {
        :solved(is_fenced) => is_fenced.size == board.edges.size
          and every edge in 0..is_fenced.size { is_fenced[edge] == answer.edges.has(edge) }
        :stuck(_) => true
        :impossible => false
      }
    }
  }

  var solver = Solver(board, clues, level)
  solver.deduce(level) catch _ { return :impossible }

  open_edges = board.all_edges().filter(edge => solver.is_open(edge))
  if not open_edges.is_empty() { return :stuck(open_edges) }
  prove every answer: Fence {
    if solver.admits(answer) { solver.strand_count > 0 }
  } by {
    has_a_strand(solver, answer)
  }

  if solver.strand_count == 0 { return :impossible }
  :solved(solver.marks.map(mark => mark == true))
}

fn Solver.new(board: read Board, clues: read Clues, level: Level) -> Solver {
  claim result.board == board
  claim every answer: Fence {
    if answer.is_answer(board, clues) { result.admits(answer) }
  }

  var solver = Solver {
    board,
    clues,
    seats: List.filled(board.edges.size, List<Seat>()),
    marks: List<Bool?>.filled(board.edges.size, none),
    far_ends: board.all_dots(),
  }

  for dot in board.dots {
    prove every answer: Fence {
      if answer.is_answer(board, clues) { dot.edges.count(edge => answer.edges.has(edge)) is 0 | 2 }
    } by {
      loops.dots_have_two_lines_or_none(board, answer)
    }

    _ = solver.add_ring(dot.edges, Ways.at_dot(dot.edges.size))
  }

  for index, cell in board.cells {
    number = clues[index] else continue
    ring = solver.add_ring(cell.sides, Ways.with_count(cell.sides.size, number))
    for i, dot in cell.corners {
      invariant every answer: Fence {
        if answer.is_answer(board, clues) { solver.allows(answer) }
      }

      shared = cell.sides_at(i)
      solver.link(dot, ring, shared)
      if level.chains_corners { solver.link(ring, dot, shared) }
    }
  }

  solver
}

fn Solver.add_ring(edit self, edges: read List<Size>, ways: Ways) -> Size {
  from edges
  claim every answer: Fence {
    if (old self).allows(answer) and ways.has(way_of(edges, answer.edges)) { @allows(answer) }
  }

  ring = @rings.size
  @rings.push(Ring { edges })
  @ways.push(ways)
  @is_queued.push(false)
  for slot, edge in edges { @seats[edge].push(Seat { ring, slot }) }
  @enqueue(ring)
  ring
}

// Lets what's known at one ring narrow another, with which it shares two edges.
fn Solver.link(edit self, from: Size, to: Size, shared: (Size, Size)) {
  claim every answer: Fence {
    if (old self).allows(answer) { @allows(answer) }
  }

  corner = Corner(@rings[from].edges, @rings[to].edges, shared)
  @rings[from].links.push(Link { ring: to, corner })
}

fn Solver.is_open(self, edge: Size) -> Bool { @marks[edge] is none }

fn Solver.enqueue(edit self, ring: Size) {
  if not replace(edit @is_queued[ring], true) { @queue.push_back(ring) }
}

fn Solver.dequeue(edit self) -> Size? {
  ring = try @queue.pop_front()
  @is_queued[ring] = false
  ring
}

fn Solver.deduce(edit self, level: Level) {
  claim every answer: Fence {
    if (old self).admits(answer) { succeeds and @admits(answer) }
  }

  @propagate()
  if level.trial_length == 0 { return }

  // Goes round the edges until a whole round has decided nothing.
  var edge = 0, left_to_try = @marks.size
  while left_to_try > 0 {
    invariant every answer: Fence {
      if (old self).admits(answer) { @admits(answer) }
    }

    left_to_try -= 1
    for is_fenced in [true, false] {
      if @is_open(edge) and @is_refuted(edge, is_fenced, level.trial_length) {
        @decide(edge, not is_fenced)
        @propagate()
        left_to_try = @marks.size
      }
    }

    edge = (edge + 1) % @marks.size
  }
}

fn Solver.propagate(edit self) {
  claim every answer: Fence {
    if (old self).admits(answer) { succeeds and @admits(answer) }
  }

  while @dequeue() is some(ring) { @examine(ring) }
}

// Makes a trial, and then takes it all back.
fn Solver.is_refuted(edit self, edge: Size, is_fenced: Bool, trial_length: Int) -> Bool {
  proved require @is_unmarked(edge)
  claim @marks == old @marks
  claim if result {
    @refutations.last() is some(last) and last.supposed.edge == edge
  }

  claim every answer: Fence {
    if (old self).admits(answer) {
      @admits(answer) and not (result and answer.edges.has(edge) == is_fenced)
    }
  }

  (decided_count, strand_count) = (@decided_count, @strand_count)
  spec lines = @lines
  @undos.clear()

  var is_refuted = false
  @suppose(edge, is_fenced, trial_length) catch _ { is_refuted = true }
  if is_refuted {
    @refutations.push(Refutation(Mark { edge, is_fenced }, @undos))
  }

  @take_back()
  @decided_count = decided_count
  @strand_count = strand_count
  @lines = proof_only(lines)
  is_refuted
}

// Supposes this about an edge, and follows the nearest consequences first.
fn Solver.suppose(edit self, edge: Size, is_fenced: Bool, trial_length: Int) {
  proved require @is_unmarked(edge)
  claim @rewound() == (old self).rewound()
  claim every answer: Fence {
    if (old self).admits(answer) and answer.edges.has(edge) == is_fenced {
      succeeds and @admits(answer)
    }
  }

  limit = @decided_count + trial_length
  @decide(edge, is_fenced)
  while @decided_count <= limit and @dequeue() is some(ring) { @examine(ring) }
}

fn Solver.take_back(edit self) {
  claim @known() == (old self).rewound()

  while @dequeue() is not none {}
  while @undos.pop() is some(undo) {
    invariant @rewound() == (old self).rewound()

    match undo {
      :ways(ring, ways) => @ways[ring] = ways
      :mark(marked) => @marks[marked] = none
      :far_end(dot, far_end) => @far_ends[dot] = far_end
    }
  }
}

fn Solver.examine(edit self, ring: Size) {
  claim @rewound() == (old self).rewound()
  claim every answer: Fence {
    if (old self).admits(answer) { succeeds and @admits(answer) }
  }

  for slot in 0..@rings[ring].edges.size {
    invariant @rewound() == (old self).rewound()
    invariant every answer: Fence {
      if (old self).admits(answer) { @admits(answer) }
    }

    edge = @rings[ring].edges[slot]
    if @is_open(edge) and @ways[ring].verdict(slot) is some(is_fenced) { @decide(edge, is_fenced) }
  }

  for i in 0..@rings[ring].links.size {
    invariant @rewound() == (old self).rewound()
    invariant every answer: Fence {
      if (old self).admits(answer) { @admits(answer) }
    }

    link = @rings[ring].links[i]
    @narrow(link.ring, link.corner.carry(@ways[ring], @ways[link.ring]))
  }
}

fn Solver.narrow(edit self, ring: Size, allowed: Ways) {
  claim @rewound() == (old self).rewound()
  claim every answer: Fence {
    if (old self).allows(answer) and takes_one_of(answer, @rings, ring, allowed) {
      succeeds and @allows(answer)
    }
  }

  ways = @ways[ring].intersection(allowed)
  if ways.is_empty() { fail Contradiction {} }
  if ways == @ways[ring] { return }

  @undos.push(:ways(ring, replace(edit @ways[ring], ways)))
  @enqueue(ring)
}

fn Solver.decide(edit self, edge: Size, is_fenced: Bool) {
  proved require @is_unmarked(edge)
  claim @rewound() == (old self).rewound()
  claim every answer: Fence {
    if (old self).admits(answer) and answer.edges.has(edge) == is_fenced {
      succeeds and @admits(answer)
    }
  }

  @mark(edge, is_fenced)

  // This has to come last, since it relies on the dots' rings to have refused a branch.
  if is_fenced { @extend_strand(edge) }
}

fn Solver.mark(edit self, edge: Size, is_fenced: Bool) {
  proved require @is_unmarked(edge)
  claim @marks == (old @marks).with_item_at(edge, some(is_fenced))
  claim @rewound() == (old self).rewound()
  claim every answer: Fence {
    if (old self).allows(answer) and answer.edges.has(edge) == is_fenced {
      succeeds and @allows(answer)
    }
  }

  @marks[edge] = is_fenced
  @decided_count += 1
  @undos.push(:mark(edge))
  for i in 0..@seats[edge].size {
    invariant @rewound() == (old self).rewound()
    invariant every answer: Fence {
      if (old self).allows(answer) and answer.edges.has(edge) == is_fenced { @allows(answer) }
    }

    seat = @seats[edge][i]
    @narrow(seat.ring, Ways.with_slot(seat.slot, is_fenced))
  }
}

// Joins a newly fenced edge to the strands at its ends, and keeps them from closing too early.
fn Solver.extend_strand(edit self, edge: Size) {
  claim @rewound() == (old self).rewound()
  claim every answer: Fence {
    if (old self).awaits(answer, edge) { succeeds and @admits(answer) }
  }

  (from, to) = (@board.edges[edge].from, @board.edges[edge].to)
  (head, tail) = (@far_ends[from], @far_ends[to])
  if head == to { return @close_loop(edge) }

  @join_strands(edge)
  if @board.edge_between(head, tail) is some(gap) and @is_open(gap) and not @may_close_with(gap) {
    prove every answer: Fence {
      if @admits(answer) { not answer.edges.has(gap) }
    } by {
      if answer.edges.has(gap) { last_gap(self, answer, gap, tail, head) }
    }

    @mark(gap, false)
  }
}

fn Solver.join_strands(edit self, edge: Size) {
  claim @rewound() == (old self).rewound()
  claim every answer: Fence {
    if (old self).awaits(answer, edge) and not (old self).closes_strand(edge) { @admits(answer) }
  }

  (from, to) = (@board.edges[edge].from, @board.edges[edge].to)
  (head, tail) = (@far_ends[from], @far_ends[to])
  prove every answer: Fence {
    if @awaits(answer, edge) and not @closes_strand(edge) {
      head < @far_ends.size
        and tail < @far_ends.size
        and strands.are_tracked(
          @board,
          @lines + [edge],
          @far_ends.with_item_at(head, tail).with_item_at(tail, head),
          @strand_count + 1 - Int(head != from) - Int(tail != to),
        )
    }
  } by {
    strands.joining(@board, answer, @lines, @far_ends, @strand_count, edge, from, to)
  }

  @lines = proof_only(@lines + [edge])
  @strand_count += 1 - Int(head != from) - Int(tail != to)
  @set_far_end(head, tail)
  @set_far_end(tail, head)
}

fn Solver.set_far_end(edit self, dot: Size, far_end: Size) {
  claim @rewound() == (old self).rewound()
  claim dot < old @far_ends.size and @far_ends == (old @far_ends).with_item_at(dot, far_end)

  @undos.push(:far_end(dot, replace(edit @far_ends[dot], far_end)))
}

fn Solver.close_loop(edit self, edge: Size) {
  claim @rewound() == (old self).rewound()
  claim every answer: Fence {
    if (old self).awaits(answer, edge) and (old self).closes_strand(edge) {
      succeeds and @admits(answer)
    }
  }

  prove every answer: Fence {
    if @awaits(answer, edge) and @closes_strand(edge) { @is_finished_by(answer, edge) }
  } by {
    last_line(self, answer, edge)
  }

  if not @may_close_with(edge) { fail Contradiction {} }
  for other in 0..@marks.size {
    invariant every i in 0..@marks.size {
      if i < other { @marks[i] is not none } else { @marks[i] == (old @marks)[i] }
    }

    invariant every answer: Fence {
      if (old self).awaits(answer, edge) and (old self).closes_strand(edge) { @allows(answer) }
    }

    if @is_open(other) { @mark(other, false) }
  }
}

// A strand may close only if it's the whole fence, and then meets every number.
fn Solver.may_close_with(self, edge: Size) -> Bool {
  claim every answer: Fence {
    if @is_finished_by(answer, edge) { result }
  }

  if @strand_count > 1 { return false }
  for index, cell in @board.cells {
    number = @clues[index] else continue

    if cell.sides.count(side => side == edge or @marks[side] == true) != number { return false }
  }

  true
}
