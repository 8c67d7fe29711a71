// Sixty-four counters side by side, one in each bit position, or lane, of a few words.
//
// Word k, called a plane, has bit k of every counter. Most objects have very few references, so
// one or two words hold an object's count in all 64 replays, and a few instructions update them.

// A set of lanes.
pub type Lanes = u64

pub const lane_count = 64

// Adds 1 in each of these lanes.
pub inline fn increment(edit planes: [u64], lanes: Lanes) {
  var carry = lanes
  for edit plane in planes { (plane, carry) = (plane ^ carry, plane & carry) }
  if carry != 0 { panic("a counter has enough planes for its highest count") }
}

// Subtracts 1 in each of these lanes, and returns those of them that reach 0.
pub inline fn decrement(edit planes: [u64], lanes: Lanes) -> Lanes {
  var borrow = lanes, nonzero: Lanes = 0
  for edit plane in planes {
    (plane, borrow) = (plane ^ borrow, ~plane & borrow)
    nonzero |= plane
  }

  if borrow != 0 { panic("only a reference that was counted is released") }
  lanes & ~nonzero
}

pub inline fn each_lane(lanes: Lanes, visit: fn(Int)) {
  var remaining = lanes
  while remaining != 0 {
    visit(remaining.trailing_zeros())
    remaining &= remaining - 1
  }
}
