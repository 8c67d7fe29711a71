// Reference counts for 64 replays side by side, one in each bit position, or lane, of a few words.
//
// Word k, called a plane, has bit k of every lane's count. Most objects have very few references,
// so four planes hold an object's count in all 64 replays, and are updated with no branches.
import hint

// A set of lanes.
pub type Lanes = u64

pub const lane_count = 64

const low_planes = 4

// The few counts that pass 15 have more planes in `high`.
pub type Counters {
  low: List<[u64; low_planes]>,
  high_places: List<u32>,  // Each is an index in `high`, or 0 for none.
  high: List<List<u64>> = [[]],
}

// Each count starts at 1 in these lanes.
pub fn Counters.new(size: Size, lanes: Lanes) -> Counters {
  Counters { low: List.filled(size, [lanes, 0, 0, 0]), high_places: List.filled(size, u32(0)) }
}

// Adds 1 in each of these lanes.
pub inline fn Counters.increment(edit self, index: Int, lanes: Lanes) {
  var carry = lanes
  for edit plane in @low[index] { (plane, carry) = (plane ^ carry, plane & carry) }
  if carry != 0 { @carry(index, carry) }
}

// Subtracts 1 in each of these lanes, and returns those of them that reach 0.
pub inline fn Counters.decrement(edit self, index: Int, lanes: Lanes) -> Lanes {
  var borrow = lanes, nonzero: Lanes = 0
  for edit plane in @low[index] {
    (plane, borrow) = (plane ^ borrow, ~plane & borrow)
    nonzero |= plane
  }

  if borrow != 0 { @borrow(index, borrow) }
  @confirm_zero(index, lanes & ~nonzero)
}

// Does either of the above, with no branch on which.
pub inline fn Counters.change(edit self, index: Int, lanes: Lanes, is_decrement: Bool) -> Lanes {
  flip = u64.max_value() * u64(Int(is_decrement))
  var carry = lanes, nonzero: Lanes = 0
  for edit plane in @low[index] {
    (plane, carry) = (plane ^ carry, (plane ^ flip) & carry)
    nonzero |= plane
  }

  if carry != 0 {
    if is_decrement { @borrow(index, carry) } else { @carry(index, carry) }
  }

  @confirm_zero(index, lanes & ~nonzero)
}

// The low planes are 0 in these lanes. Returns those in which the high ones are too.
inline fn Counters.confirm_zero(self, index: Int, lanes: Lanes) -> Lanes {
  if lanes == 0 or @high_places[index] == 0 { return lanes }
  var zero = lanes
  for plane in @high[@high_places[index]] { zero &= ~plane }
  zero
}

fn Counters.carry(edit self, index: Int, lanes: Lanes) {
  hint.no_inline()
  if @high_places[index] == 0 {
    @high_places[index] = u32(@high.size)
    @high.push([])
  }

  edit planes = @high[@high_places[index]]
  var carry = lanes
  for edit plane in planes { (plane, carry) = (plane ^ carry, plane & carry) }
  if carry != 0 { planes.push(carry) }
}

fn Counters.borrow(edit self, index: Int, lanes: Lanes) {
  hint.no_inline()
  var borrow = lanes
  for edit plane in @high[@high_places[index]] {
    (plane, borrow) = (plane ^ borrow, ~plane & borrow)
  }

  if borrow != 0 { panic("only a reference that was counted is released") }
}

pub inline fn each_lane(lanes: Lanes, visit: fn(Int)) {
  var remaining = lanes
  while remaining != 0 {
    visit(remaining.trailing_zeros())
    remaining &= remaining - 1
  }
}
