// What a batch remembers of its puzzles, so that it doesn't repeat one.
import ./puzzle { Outline, Puzzle }
import ./solver { Clues }

// The sparse puzzles are remembered apart, so that they're the same with any share or none. The
// filled ones are all those that a batch with a share hands over, whether or not it changed them.
pub data Memory {
  sparse_clues: Set<Clues> = Set(),
  filled_clues: Set<Clues> = Set(),
  filled_outlines: Set<Outline> = Set(),
}

pub fn Memory.add_filled(edit self, puzzle: Puzzle) {
  @filled_clues.add(puzzle.clues)
  @filled_outlines.add(puzzle.outline())
}

// Whether a filled puzzle has had these numbers, or this loop.
pub fn Memory.has_twin_of(self, puzzle: Puzzle) -> Bool {
  @filled_clues.has(puzzle.clues) or @filled_outlines.has(puzzle.outline())
}

// Nothing has been forgotten since then.
pub spec fn Memory.includes(self, earlier: Memory) -> Bool {
  @sparse_clues.has_all(earlier.sparse_clues)
    and @filled_clues.has_all(earlier.filled_clues)
    and @filled_outlines.has_all(earlier.filled_outlines)
}
