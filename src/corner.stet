// The one rule for corners, which both the solver and the hints use. A cell and the dot at one of
// its corners share two edges, so what's known of either one can narrow the other.
import ./ways { Way, Ways }

// A corner, as seen from the cell or from the dot. The shared edges can be fenced in four ways. For
// each of those, `here` has this one's ways that do so, and `there` has the other's.
pub type Corner { here: [Ways; 4], there: [Ways; 4] }

// Takes the edges around this one, those around the other, and the two that they share.
pub fn Corner.new(here: [Size], there: [Size], shared: (Size, Size)) -> Corner {
  Corner { here: Ways.by_pair(here, shared), there: Ways.by_pair(there, shared) }
}

pub fn Corner.reversed(self) -> Corner { Corner { here: @there, there: @here } }

pub spec fn Corner.agrees(self, mine: Way, theirs: Way) -> Bool {
  every pair in 0..4 { @here[pair].has(mine) == @there[pair].has(theirs) }
}

// Returns the other's ways that agree with one of this one's about the shared edges.
pub fn Corner.carry(self, here: Ways, there: Ways) -> Ways {
  claim every mine in 0..64 {
    every theirs in 0..64 {
      if here.has(mine) and there.has(theirs) and @agrees(mine, theirs) { result.has(theirs) }
    }
  }

  var allowed = there
  for pair in 0..4 {
    if here.intersection(@here[pair]).is_empty() { allowed = allowed.without(@there[pair]) }
  }

  allowed
}
