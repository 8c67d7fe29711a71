// A hash table of indexes into a list that its user keeps, and which has the keys.

// A slot is 0, or else has the top half of a key's hash above its index plus 1. The top bits of the
// hash choose the first slot to try, so growing the table doesn't need the keys.
pub type IndexTable {
  slots: List<u64>,
  shift: Shift,
  room: Int,  // This is how many more indexes fit.
  sparseness: Int,
  pub expected_growth: F64 = 1.0,  // This is a guess at how many times as many there will be.
}

type Shift = Int where 32 <= it < 64

const index_bits: u64 = 0xffff_ffff

// The table grows once it has fewer than `sparseness` slots for every two indexes.
pub fn IndexTable.new(sparseness: Int) -> IndexTable {
  require 3 <= sparseness <= 32

  IndexTable { slots: List.filled(16, u64(0)), shift: 60, room: 32 / sparseness, sparseness }
}

pub inline fn hash_of(key: u64) -> u64 {
  mixed = key *% 0x9e37_79b9_7f4a_7c15
  (mixed ^ (mixed >> 32)) *% 0xd6e8_feb8_6659_fd93
}

pub inline fn IndexTable.prefetch(self, hash: u64) { @slots.prefetch(Int(hash >> @shift)) }

// Returns the place of the index whose key matches, or else the empty place where it would go.
pub inline fn IndexTable.find(self, hash: u64, has_key: fn(Int) -> Bool) -> Int {
  var place = Int(hash >> @shift)
  loop {
    slot = @slots[place]
    if slot == 0 { return place }
    if (slot ^ hash) >> 32 == 0 and has_key(Int(slot & index_bits) - 1) { return place }
    place = @next(place)
  }
}

inline fn IndexTable.next(self, place: Int) -> Int { (place + 1) & (@slots.size - 1) }

pub inline fn IndexTable.at(self, place: Int) -> Int? {
  if @slots[place] == 0 { none } else { Int(@slots[place] & index_bits) - 1 }
}

// The place has to come from `find`, with no change to the table since.
pub inline fn IndexTable.set(edit self, place: Int, hash: u64, index: Int) {
  @room -= Int(@slots[place] == 0)
  @slots[place] = (hash & ~index_bits) | u64(u32(index + 1))
  if @room < 0 { @grow() }
}

pub fn IndexTable.remove(edit self, place: Int) {
  var gap = place, at = @next(place)
  mask = @slots.size - 1
  while @slots[at] != 0 {
    // A later slot moves back if its search passes through the gap.
    if (at - Int(@slots[at] >> @shift)) & mask >= (at - gap) & mask {
      @slots[gap] = @slots[at]
      gap = at
    }

    at = @next(at)
  }

  @slots[gap] = 0
  @room += 1
}

fn IndexTable.grow(edit self) {
  size = @slots.size
  doublings = if @expected_growth > 4.0 { 3 } else if @expected_growth > 2.0 { 2 } else { 1 }
  before = replace(edit @slots, List.filled(size << doublings, u64(0)))
  @shift -= doublings
  @room += 2 * @slots.size / @sparseness - 2 * size / @sparseness
  for slot in before {
    if slot == 0 { continue }
    var place = Int(slot >> @shift)
    while @slots[place] != 0 { place = @next(place) }
    @slots[place] = slot
  }
}
