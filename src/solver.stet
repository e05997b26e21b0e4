// Solves a puzzle as a person would, by deductions that hold for every loop that fits the numbers.
// So if they decide every edge, the puzzle has only one answer.
//
// Each dot and each numbered cell is a "ring" of edges, with the ways in which those could still be
// fenced. Deciding an edge narrows the ways of its rings, and an edge is decided once all the ways
// of some ring agree about it.
import ./board { Board }
import ./ways { Slot, Ways }

// At every level, a number is read together with the dots at its corners. A level that chains
// corners also carries what a number says about a corner on to the other cells there. A level with
// a trial length may suppose one edge, and rule that out if it leads to a contradiction within
// about that many more edges.
pub table Level | chains_corners: Bool | trial_length: Int {
  easy          | false                | 0
  medium        | true                 | 0
  hard          | true                 | 8
  expert        | true                 | 32
}

// The number in each cell, or none where it has been removed.
pub type Clues = List<Int?>

pub type Outcome = solved(is_fenced: List<Bool>) | stuck(open_edges: List<Size>) | impossible

type Contradiction {}

type Ring { edges: read List<Size>, links: List<Link> = [] }
type Seat { ring: Size, slot: Slot }

// A cell and the dot at one of its corners share two edges, which can be fenced in four ways. For
// each of those, `here` has this ring's ways that do so, and `there` has the other ring's.
type Link { ring: Size, here: [Ways; 4], there: [Ways; 4] }

// What a trial has overwritten.
type Undo = ways(ring: Size, Ways) | mark(edge: Size) | far_end(dot: Size, Size)

type Solver {
  board: read Board,
  clues: read Clues,
  rings: List<Ring> = [],        // The dots come first, so a dot's index is also its ring's.
  seats: List<List<Seat>>,       // For each edge, where it is in each of its rings.
  queue: Deque<Size> = Deque(),  // The rings that have changed since they were last examined.
  is_queued: List<Bool> = [],
  ways: List<Ways> = [],  // For each ring, the ways that are still possible.
  marks: List<Bool?>,     // For each edge, whether it's fenced, or none while it's open.
  decided_count: Int = 0,
  strand_count: Int = 0,  // How many separate pieces of fence there are.
  far_ends: List<Size>,   // For a dot that ends a strand, its other end. For a bare dot, itself.
  undos: List<Undo> = [],
}

pub fn solve(board: Board, clues: Clues, level: Level) -> Outcome {
  require clues.size == board.cells.size

  var solver = Solver(board, clues, level)
  solver.deduce(level) catch _ { return :impossible }

  open_edges =
    List.filled_by(board.edges.size, edge => Size(edge)).filter(edge => solver.is_open(edge))
  if not open_edges.is_empty() { return :stuck(open_edges) }
  if solver.strand_count == 0 { return :impossible }
  :solved(solver.marks.map(mark => mark == true))
}

fn Solver.new(board: read Board, clues: read Clues, level: Level) -> Solver {
  var solver = Solver {
    board,
    clues,
    seats: List.filled(board.edges.size, List<Seat>()),
    marks: List<Bool?>.filled(board.edges.size, none),
    far_ends: List.filled_by(board.dots.size, dot => Size(dot)),
  }

  // The fence passes through a dot once, or not at all.
  for dot in board.dots {
    slots = dot.edges.size
    _ = solver.add_ring(dot.edges, Ways.with_count(slots, 0).union(Ways.with_count(slots, 2)))
  }

  for index, cell in board.cells {
    number = clues[index] else continue
    ring = solver.add_ring(cell.sides, Ways.with_count(cell.sides.size, number))
    for i, dot in cell.corners {
      shared = (cell.sides[(i + cell.sides.size - 1) % cell.sides.size], cell.sides[i])
      solver.link(dot, ring, shared)
      if level.chains_corners { solver.link(ring, dot, shared) }
    }
  }

  solver
}

fn Solver.add_ring(edit self, edges: read List<Size>, ways: Ways) -> Size {
  from edges

  ring = @rings.size
  @rings.push(Ring { edges })
  @ways.push(ways)
  @is_queued.push(false)
  for slot, edge in edges { @seats[edge].push(Seat { ring, slot }) }
  @enqueue(ring)
  ring
}

// Lets what's known at one ring narrow another, with which it shares two edges.
fn Solver.link(edit self, from: Size, to: Size, shared: (Size, Size)) {
  here = @rings[from].ways_by_pair(shared)
  there = @rings[to].ways_by_pair(shared)
  @rings[from].links.push(Link { ring: to, here, there })
}

fn Ring.ways_by_pair(self, pair: (Size, Size)) -> [Ways; 4] {
  first = @edges.find(pair.0) else panic("a cell's corner lies on two of its sides")
  second = @edges.find(pair.1) else panic("a cell's corner lies on two of its sides")
  (first_on, first_off) = (Ways.with_slot(first, true), Ways.with_slot(first, false))
  (second_on, second_off) = (Ways.with_slot(second, true), Ways.with_slot(second, false))
  [
    first_off.intersection(second_off),
    first_off.intersection(second_on),
    first_on.intersection(second_off),
    first_on.intersection(second_on),
  ]
}

fn Solver.is_open(self, edge: Size) -> Bool { @marks[edge] is none }

fn Solver.enqueue(edit self, ring: Size) {
  if not replace(edit @is_queued[ring], true) { @queue.push_back(ring) }
}

fn Solver.dequeue(edit self) -> Size? {
  ring = try @queue.pop_front()
  @is_queued[ring] = false
  ring
}

fn Solver.deduce(edit self, level: Level) {
  @propagate()
  if level.trial_length == 0 { return }

  // Goes round the edges until a whole round has decided nothing.
  var edge = 0, left_to_try = @marks.size
  while left_to_try > 0 {
    left_to_try -= 1
    for is_fenced in [true, false] {
      if @is_open(edge) and @is_refuted(edge, is_fenced, level.trial_length) {
        @decide(edge, not is_fenced)
        @propagate()
        left_to_try = @marks.size
      }
    }

    edge = (edge + 1) % @marks.size
  }
}

fn Solver.propagate(edit self) {
  while @dequeue() is some(ring) { @examine(ring) }
}

// Makes a trial, and then takes it all back.
fn Solver.is_refuted(edit self, edge: Size, is_fenced: Bool, trial_length: Int) -> Bool {
  (decided_count, strand_count) = (@decided_count, @strand_count)
  @undos.clear()

  var is_refuted = false
  @suppose(edge, is_fenced, trial_length) catch _ { is_refuted = true }

  @take_back()
  @decided_count = decided_count
  @strand_count = strand_count
  is_refuted
}

// Supposes this about an edge, and follows the nearest consequences first.
fn Solver.suppose(edit self, edge: Size, is_fenced: Bool, trial_length: Int) {
  limit = @decided_count + trial_length
  @decide(edge, is_fenced)
  while @decided_count <= limit and @dequeue() is some(ring) { @examine(ring) }
}

fn Solver.take_back(edit self) {
  while @dequeue() is not none {}
  while @undos.pop() is some(undo) {
    match undo {
      :ways(ring, ways) => @ways[ring] = ways
      :mark(marked) => @marks[marked] = none
      :far_end(dot, far_end) => @far_ends[dot] = far_end
    }
  }
}

fn Solver.examine(edit self, ring: Size) {
  for slot in 0..@rings[ring].edges.size {
    edge = @rings[ring].edges[slot]
    if @is_open(edge) and @ways[ring].verdict(slot) is some(is_fenced) { @decide(edge, is_fenced) }
  }

  for i in 0..@rings[ring].links.size {
    link = @rings[ring].links[i]
    @narrow(link.ring, link.carry(@ways[ring], @ways[link.ring]))
  }
}

// Returns the other ring's ways that agree with one of this ring's about the shared edges.
fn Link.carry(self, here: Ways, there: Ways) -> Ways {
  var allowed = there
  for pair in 0..4 {
    if here.intersection(@here[pair]).is_empty() { allowed = allowed.without(@there[pair]) }
  }

  allowed
}

fn Solver.narrow(edit self, ring: Size, allowed: Ways) {
  ways = @ways[ring].intersection(allowed)
  if ways.is_empty() { fail Contradiction {} }
  if ways == @ways[ring] { return }

  @undos.push(:ways(ring, replace(edit @ways[ring], ways)))
  @enqueue(ring)
}

fn Solver.decide(edit self, edge: Size, is_fenced: Bool) {
  @mark(edge, is_fenced)

  // This has to come last, since it relies on the dots' rings to have refused a branch.
  if is_fenced { @extend_strand(edge) }
}

fn Solver.mark(edit self, edge: Size, is_fenced: Bool) {
  @marks[edge] = is_fenced
  @decided_count += 1
  @undos.push(:mark(edge))
  for i in 0..@seats[edge].size {
    seat = @seats[edge][i]
    @narrow(seat.ring, Ways.with_slot(seat.slot, is_fenced))
  }
}

// Joins a newly fenced edge to the strands at its ends, and keeps them from closing too early.
fn Solver.extend_strand(edit self, edge: Size) {
  (from, to) = (@board.edges[edge].from, @board.edges[edge].to)
  (head, tail) = (@far_ends[from], @far_ends[to])
  if head == to { return @close_loop(edge) }

  @join_strands(edge)
  if @board.edge_between(head, tail) is some(gap) and @is_open(gap) and not @may_close_with(gap) {
    @mark(gap, false)
  }
}

fn Solver.join_strands(edit self, edge: Size) {
  (from, to) = (@board.edges[edge].from, @board.edges[edge].to)
  (head, tail) = (@far_ends[from], @far_ends[to])
  @strand_count += 1 - Int(head != from) - Int(tail != to)
  @set_far_end(head, tail)
  @set_far_end(tail, head)
}

fn Solver.set_far_end(edit self, dot: Size, far_end: Size) {
  @undos.push(:far_end(dot, replace(edit @far_ends[dot], far_end)))
}

fn Solver.close_loop(edit self, edge: Size) {
  if not @may_close_with(edge) { fail Contradiction {} }
  for other in 0..@marks.size {
    if @is_open(other) { @mark(other, false) }
  }
}

// A strand may close only if it's the whole fence, and then meets every number.
fn Solver.may_close_with(self, edge: Size) -> Bool {
  if @strand_count > 1 { return false }
  for index, cell in @board.cells {
    number = @clues[index] else continue
    if cell.sides.count(side => side == edge or @marks[side] == true) != number { return false }
  }

  true
}
