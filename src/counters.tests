import random

fn lanes_where(counts: [Int], is_chosen: fn(Int) -> Bool) -> Lanes {
  var lanes: Lanes = 0
  for lane, count in counts {
    if is_chosen(count) { lanes |= u64(1) << lane }
  }

  lanes
}

test "each lane counts as a plain number does" (seed: u64) {
  var rng = random.new(seed)
  var counters = Counters.new(2, u64.max_value())
  var counts = List.filled(2, List.filled(lane_count, 1))

  // The counts climb well past what the low planes hold, and then fall to 0.
  turn = rng.below(400)
  for round in 0..2 * turn + 100 {
    index = rng.below(2)
    edit plain = counts[index]
    if rng.chance(if round < turn { 0.85 } else { 0.15 }) {
      lanes = rng.next()
      each_lane(lanes, lane => { plain[lane] += 1 })
      counters.increment(index, lanes)
    } else {
      lanes = rng.next() & lanes_where(plain, count => count > 0)
      each_lane(lanes, lane => { plain[lane] -= 1 })
      expect counters.decrement(index, lanes) == lanes & lanes_where(plain, count => count == 0)
    }

    for bit, plane in counters.low[index].list() + counters.high[counters.high_places[index]] {
      expect plane == lanes_where(plain, count => (count >> bit) & 1 == 1)
    }
  }
}
