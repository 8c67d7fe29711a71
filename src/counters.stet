// Reference counts for 32 replays side by side, one in each byte, or lane, of a vector.
import masks

// A set of lanes.
pub type Lanes = u32

pub const lane_count = 32

pub type Row = [u8; lane_count]

// A count that reaches 256 moves half of that to `spilled`, and takes it back if it then runs out.
// So the one test, for a byte that's 0, finds both an overflow and an object to free.
pub type Counters {
  rows: List<Row>,
  has_spilled: List<Bool>,
  spilled: Map<Int, [u32; lane_count]> = Map(),
}

const spill_size: u8 = 128

// Each count starts at 1.
pub fn Counters.new(size: Size) -> Counters {
  Counters { rows: List.filled(size, [u8(1); lane_count]), has_spilled: List.filled(size, false) }
}

// What adding a reference or releasing one does to a row, in some of its lanes.
pub data Adjustment { row: Row, lanes: Lanes, is_release: Bool }

pub inline fn Adjustment.new(lanes: Lanes, is_release: Bool) -> Adjustment {
  step: u8 = if is_release { 255 } else { 1 }
  var row = [u8(0); lane_count]
  for k in 0..lane_count {
    row[k] = if (lanes >> k) & 1 == 1 { step } else { 0 }
  }

  Adjustment { row, lanes, is_release }
}

// Returns the lanes whose counts reach 0. Lanes that aren't `running` may be left with any count.
pub inline fn Counters.apply(
  edit self,
  index: Int,
  adjustment: Adjustment,
  running: Lanes,
) -> Lanes {
  var row = @rows[index]
  for k in 0..lane_count { row[k] = row[k] +% adjustment.row[k] }
  @rows[index] = row

  zero = masks.bitmask_x32(k => row[k] == 0) & adjustment.lanes & running
  if zero == 0 or (adjustment.is_release & (not @has_spilled[index])) { return zero }
  @rebalance(index, zero, adjustment.is_release)
}

// Returns those of these lanes, whose bytes are 0, that really have run out.
fn Counters.rebalance(edit self, index: Int, lanes: Lanes, is_release: Bool) -> Lanes {
  @has_spilled[index] = true
  edit spilled = @spilled.get_or_insert(index, [u32(0); lane_count])
  var empty: Lanes = 0
  for lane in 0..lane_count {
    if (lanes >> lane) & 1 == 0 { continue }
    if is_release and spilled[lane] == 0 {
      empty |= u32(1) << lane
    } else {
      spilled[lane] = if is_release { spilled[lane] - 1 } else { spilled[lane] + 1 }
      @rows[index][lane] = spill_size
    }
  }

  empty
}

pub inline fn Counters.empty_lanes(self, index: Int) -> Lanes {
  row = @rows[index]
  masks.bitmask_x32(k => row[k] == 0)
}

pub inline fn each_lane(lanes: Lanes, visit: fn(Int)) {
  var remaining = lanes
  while remaining != 0 {
    visit(remaining.trailing_zeros())
    remaining &= remaining - 1
  }
}
