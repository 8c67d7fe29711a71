import random

fn lanes_where(counts: [Int], is_chosen: fn(Int) -> Bool) -> Lanes {
  var lanes: Lanes = 0
  for lane, count in counts {
    if is_chosen(count) { lanes |= u32(1) << lane }
  }

  lanes
}

test "each lane counts as a plain number does" (seed: u64) {
  var rng = random.new(seed)
  var counters = Counters.new(2), counts = List.filled(2, List.filled(lane_count, 1))

  // The counts climb well past what a byte holds, and then fall to 0.
  turn = rng.below(2000)
  for round in 0..2 * turn + 100 {
    (index, is_release) = (rng.below(2), rng.chance(if round < turn { 0.15 } else { 0.85 }))
    edit plain = counts[index]
    lanes =
      u32.wrap(rng.next() | rng.next()) & lanes_where(plain, count => count > 0 or not is_release)
    each_lane(lanes, lane => {
      plain[lane] += if is_release { -1 } else { 1 }
    })

    expect counters.apply(index, Adjustment.new(lanes, is_release), u32.max_value())
      == lanes & lanes_where(plain, count => count == 0)

    spilled = counters.spilled.get(index) else [u32(0); lane_count]
    expect plain == List.filled_by(
      lane_count,
      lane => Int(counters.rows[index][lane]) + 128 * Int(spilled[lane]),
    )
  }
}
