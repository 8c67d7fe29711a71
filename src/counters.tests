import random

fn lanes_where(counts: [Int], is_chosen: fn(Int) -> Bool) -> Lanes {
  var lanes: Lanes = 0
  for lane, count in counts {
    if is_chosen(count) { lanes |= u64(1) << lane }
  }

  lanes
}

test "each lane counts as a plain number does, up to the most that fits" (seed: u64) {
  var rng = random.new(seed)
  var planes = List.filled(1 + rng.below(4), u64(0)), counts = List.filled(lane_count, 0)
  highest = (1 << planes.size) - 1
  for _ in 0..100 {
    if rng.chance(0.55) {
      lanes = rng.next() & lanes_where(counts, count => count < highest)
      each_lane(lanes, lane => { counts[lane] += 1 })
      increment(edit planes, lanes)
    } else {
      lanes = rng.next() & lanes_where(counts, count => count > 0)
      each_lane(lanes, lane => { counts[lane] -= 1 })
      expect decrement(edit planes, lanes) == lanes & lanes_where(counts, count => count == 0)
    }

    for bit, plane in planes {
      expect plane == lanes_where(counts, count => (count >> bit) & 1 == 1)
    }
  }
}
