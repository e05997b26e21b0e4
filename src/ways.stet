// The ways in which the few edges around one cell or one dot could still be fenced. Each of those
// edges has a slot, and a way has a bit set for each slot that's fenced.
import ./fence { Fence }

pub type Slot = Int where 0 <= it < 6  // A hexagon has the most edges.
pub type SlotCount = Int where 0 <= it <= 6
pub type Way = Int where 0 <= it < 64

// Bit `w` is set if way `w` is in the set.
pub type Ways { bits: u64 }

pub spec fn Ways.has(self, way: Way) -> Bool { ((@bits >> way) & 1) == 1 }
pub spec fn fences(way: Way, slot: Slot) -> Bool { ((way >> slot) & 1) == 1 }

spec fn fenced_count(way: Way) -> Int {
  way % 2 + way / 2 % 2 + way / 4 % 2 + way / 8 % 2 + way / 16 % 2 + way / 32
}

spec fn bit(slots: [Size], fenced: [Size], slot: Slot) -> Int {
  Int(slot < slots.size and fenced.has(slots[slot]))
}

// The way that a fence with the edges `fenced` takes, where `slots` has the edge in each slot.
pub spec fn way_of(slots: [Size], fenced: [Size]) -> Way {
  opaque

  claim every slot in 0..6 {
    fences(result, slot) == (slot < slots.size and fenced.has(slots[slot]))
  }

  claim if slots.size <= 6 {
    result < 1 << slots.size and fenced_count(result) == slots.count(edge => fenced.has(edge))
  }

  bit(slots, fenced, 0)
    + 2 * bit(slots, fenced, 1)
    + 4 * bit(slots, fenced, 2)
    + 8 * bit(slots, fenced, 3)
    + 16 * bit(slots, fenced, 4)
    + 32 * bit(slots, fenced, 5)
}

// Returns the ways to fence exactly `count` of the first `slots` slots.
pub fn Ways.with_count(slots: SlotCount, count: Int) -> Ways {
  claim every way in 0..64 {
    result.has(way) == (way < 1 << slots and fenced_count(way) == count)
  }

  var ways = Ways { bits: 0 }
  for way in 0..1 << slots {
    if count_fenced(way) == count { ways = ways.union(Ways.only(way)) }
  }

  ways
}

// The fence passes through a dot once or not at all, so a dot has two lines or none.
pub fn Ways.at_dot(slots: SlotCount) -> Ways {
  Ways.with_count(slots, 0).union(Ways.with_count(slots, 2))
}

pub fn Ways.empty() -> Ways { Ways { bits: 0 } }

fn Ways.only(way: Way) -> Ways {
  claim every other in 0..64 { result.has(other) == (other == way) }

  Ways { bits: u64(1) << way }
}

fn count_fenced(way: Way) -> Int {
  claim result == fenced_count(way)

  u64(way).count_ones()
}

// Returns the ways that fence this slot, or those that don't.
pub fn Ways.with_slot(slot: Slot, is_fenced: Bool) -> Ways {
  claim every way in 0..64 { result.has(way) == (fences(way, slot) == is_fenced) }

  bits = ways_that_fence(slot)
  Ways { bits: if is_fenced { bits } else { ~bits } }
}

table ways_that_fence(slot: Slot) -> u64 {
  0    => 0xAAAA_AAAA_AAAA_AAAA
  1    => 0xCCCC_CCCC_CCCC_CCCC
  2    => 0xF0F0_F0F0_F0F0_F0F0
  3    => 0xFF00_FF00_FF00_FF00
  4    => 0xFFFF_0000_FFFF_0000
  else => 0xFFFF_FFFF_0000_0000
}

// Sorts the ways of these edges by how they fence two of them.
pub fn Ways.by_pair(edges: [Size], pair: (Size, Size)) -> [Ways; 4] {
  claim every answer: Fence {
    every i in 0..4 {
      result[i].has(way_of(edges, answer.edges))
        == (i == 2 * Int(answer.edges.has(pair.0)) + Int(answer.edges.has(pair.1)))
    }
  }

  first = edges.find(pair.0) else panic("a cell's corner lies on two of its sides")
  second = edges.find(pair.1) else panic("a cell's corner lies on two of its sides")
  (first_on, first_off) = (Ways.with_slot(first, true), Ways.with_slot(first, false))
  (second_on, second_off) = (Ways.with_slot(second, true), Ways.with_slot(second, false))
  [
    first_off.intersection(second_off),
    first_off.intersection(second_on),
    first_on.intersection(second_off),
    first_on.intersection(second_on),
  ]
}

pub fn Ways.union(self, other: Ways) -> Ways {
  claim every way in 0..64 { result.has(way) == (@has(way) or other.has(way)) }

  Ways { bits: @bits | other.bits }
}

pub fn Ways.intersection(self, other: Ways) -> Ways {
  claim every way in 0..64 { result.has(way) == (@has(way) and other.has(way)) }

  Ways { bits: @bits & other.bits }
}

pub fn Ways.without(self, other: Ways) -> Ways {
  claim every way in 0..64 { result.has(way) == (@has(way) and not other.has(way)) }

  Ways { bits: @bits & ~other.bits }
}

pub fn Ways.is_empty(self) -> Bool {
  claim result == every way in 0..64 { not @has(way) }

  @bits == 0
}

// Returns whether the slot is fenced, if all the ways agree about that.
pub fn Ways.verdict(self, slot: Slot) -> Bool? {
  // An edge is never decided against a way that's still possible.
  claim if result is some(is_fenced) {
    every way in 0..64 {
      if @has(way) { fences(way, slot) == is_fenced }
    }
  }

  if @intersection(Ways.with_slot(slot, true)).is_empty() { return false }
  if @intersection(Ways.with_slot(slot, false)).is_empty() { return true }
  none
}

test "a slot is decided once all the remaining ways agree" {
  three_sides = Ways.with_count(4, 3)
  expect three_sides.verdict(0) is none
  expect three_sides.intersection(Ways.with_slot(2, false)).verdict(0) == true
  expect Ways.with_count(6, 1).intersection(Ways.with_slot(5, true)).verdict(0) == false
  expect Ways.with_count(4, 5).is_empty()
}
