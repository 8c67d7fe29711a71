// Why a replay's counts free just what reference counting does.
//
// An object is only freed once those freed before it have given up all its references, so each free
// is forced. When no release is waiting, every other object has a reference, so the heap is
// settled. A set that's both forced and settled is exactly what `is_freed` describes.
part of replay

// The flagged objects are just those that have been freed after this many steps.
spec fn is_exact(trace: Trace, is_weak: [Bool], done: Int, freed: [Bool]) -> Bool {
  freed.size == trace.objects.size
    and every id in 0..freed.size { freed[id] == is_freed(trace, is_weak, done, id) }
}

// Every flagged object has to be freed, though others may too.
spec fn is_forced(trace: Trace, is_weak: [Bool], done: Int, freed: [Bool]) -> Bool {
  freed.size == trace.objects.size and every id in 0..freed.size {
    if freed[id] { is_freed(trace, is_weak, done, id) }
  }
}

spec fn waiting(released: [(ObjectId, Link)], id: Int) -> Int {
  released.count(each => Int(each.1.target) == id)
}

proof fn more_given_up(trace: Trace, is_weak: [Bool], few: [Bool], many: [Bool], id: Int) {
  require few.size == many.size,
    every at in 0..few.size {
      if few[at] { many[at] }
    }

  claim given_up(trace, is_weak, few, id) <= given_up(trace, is_weak, many, id)
}

// An object has to be freed once those that have to be freed have given up all its references.
proof fn forced_in_turn(trace: Trace, is_weak: [Bool], done: Int, freed: [Bool], id: Int) {
  require is_forced(trace, is_weak, done, freed), 0 <= id < freed.size
  require references(trace, is_weak, done, id) <= given_up(trace, is_weak, freed, id)
  claim is_freed(trace, is_weak, done, id)

  prove every other: List<Bool> {
    if is_settled(trace, is_weak, done, other) { other.get(id) == true }
  }
}

proof fn exact_once_settled(trace: Trace, is_weak: [Bool], done: Int, freed: [Bool]) {
  require is_forced(trace, is_weak, done, freed), is_settled(trace, is_weak, done, freed)
  claim is_exact(trace, is_weak, done, freed)
}

// What's freed stays freed, unless a step adds a reference to it.
proof fn stays_forced(trace: Trace, is_weak: [Bool], done: Int, freed: [Bool]) {
  require is_exact(trace, is_weak, done, freed), is_settled(trace, is_weak, done, freed)
  require every id in 0..freed.size {
    if freed[id] {
      references(trace, is_weak, done + 1, id) <= references(trace, is_weak, done, id)
    }
  }

  claim is_forced(trace, is_weak, done + 1, freed)

  prove every later: List<Bool> {
    if is_settled(trace, is_weak, done + 1, later) {
      every id in 0..freed.size {
        if freed[id] { later[id] }
      }
    }
  } by {
    both = range_list(0, freed.size).map(id => freed[id] and later[id])
    prove every id in 0..freed.size {
      both[id] or references(trace, is_weak, done, id) > given_up(trace, is_weak, both, id)
    } by {
      more_given_up(trace, is_weak, both, freed, id)
      more_given_up(trace, is_weak, both, later, id)
    }
  }
}

spec fn flags_of(freed_at: [Line]) -> [Bool] {
  opaque

  claim result.size == freed_at.size
  claim every id in 0..result.size { result[id] == (freed_at[id] != never_line) }

  freed_at.map(line => line != never_line)
}

// Each object that the first steps freed has its step's line, and none was freed too soon.
spec fn has_lines(trace: Trace, is_weak: [Bool], done: Int, freed_at: [Line]) -> Bool {
  opaque
  0 <= done <= trace.steps.size
    and freed_at.size == trace.objects.size
    and (every id in 0..freed_at.size { trace.objects[id].last_use <= freed_at[id] })
    and every index in 0..done {
      every id in 0..freed_at.size {
        if frees(trace, is_weak, index, id) {
          freed_at[id] != never_line and freed_at[id] == line_of(trace, trace.steps[index])
        }
      }
    }
}

// The counts are right, apart from the releases that are waiting, and one of the object `next`.
spec fn is_counted(
  trace: Trace,
  is_weak: [Bool],
  done: Int,
  counts: [u32],
  freed_at: [Line],
  released: [(ObjectId, Link)],
  next: Int,
) -> Bool {
  counts.size == trace.objects.size
    and freed_at.size == counts.size
    and (every id in 0..counts.size { (counts[id] == 0) == (freed_at[id] != never_line) })
    and every id in 0..counts.size {
      counts[id] + given_up(trace, is_weak, flags_of(freed_at), id)
        == references(trace, is_weak, done, id) + waiting(released, id) + Int(id == next)
    }
}

spec fn is_between_steps(
  trace: Trace,
  is_weak: [Bool],
  done: Int,
  counts: [u32],
  freed_at: [Line],
) -> Bool {
  opaque
  is_counted(trace, is_weak, done, counts, freed_at, [], -1)
    and is_exact(trace, is_weak, done, flags_of(freed_at))
    and has_lines(trace, is_weak, done, freed_at)
}

// The step at this index is under way. All that it has freed so far has its line.
spec fn is_releasing(
  trace: Trace,
  is_weak: [Bool],
  index: Int,
  counts: [u32],
  freed_at: [Line],
  released: [(ObjectId, Link)],
  next: Int,
) -> Bool {
  opaque
  0 <= index < trace.steps.size
    and is_counted(trace, is_weak, index + 1, counts, freed_at, released, next)
    and is_forced(trace, is_weak, index + 1, flags_of(freed_at))
    and has_lines(trace, is_weak, index, freed_at)
    and every id in 0..freed_at.size {
      if is_freed(trace, is_weak, index, id) {
        freed_at[id] != never_line
      } else {
        freed_at[id] == never_line or freed_at[id] == line_of(trace, trace.steps[index])
      }
    }
}

proof fn nothing_is_freed_at_first(trace: Trace, is_weak: [Bool], counts: [u32], freed_at: [Line]) {
  require counts.size == trace.objects.size, freed_at.size == counts.size
  require every id in 0..counts.size { counts[id] == 1 + early_links(trace, is_weak, id) }
  require every id in 0..counts.size { freed_at[id] == never_line }
  claim is_between_steps(trace, is_weak, 0, counts, freed_at)

  prove every id in 0..counts.size { given_up(trace, is_weak, flags_of(freed_at), id) == 0 }
}

proof fn step_frees_nothing(
  trace: Trace,
  is_weak: [Bool],
  index: Int,
  before: [u32],
  counts: [u32],
  freed_at: [Line],
) {
  require 0 <= index < trace.steps.size, is_between_steps(trace, is_weak, index, before, freed_at)
  require counts.size == before.size, effect(trace, is_weak, trace.steps[index]) >= 0
  require every id in 0..counts.size {
    counts[id]
      == before[id]
        + if Int(trace.steps[index].object()) == id {
          effect(trace, is_weak, trace.steps[index])
        } else {
          0
        }
  }

  require every id in 0..counts.size {
    if before[id] == 0 { counts[id] == 0 }
  }

  claim is_between_steps(trace, is_weak, index + 1, counts, freed_at)

  stays_forced(trace, is_weak, index, flags_of(freed_at))
}

proof fn release_begins(
  trace: Trace,
  is_weak: [Bool],
  index: Int,
  counts: [u32],
  freed_at: [Line],
) {
  require 0 <= index < trace.steps.size, is_between_steps(trace, is_weak, index, counts, freed_at)
  require effect(trace, is_weak, trace.steps[index]) == -1
  claim is_releasing(trace, is_weak, index, counts, freed_at, [], Int(trace.steps[index].object()))

  stays_forced(trace, is_weak, index, flags_of(freed_at))
}

proof fn last_reference_frees(
  trace: Trace,
  is_weak: [Bool],
  index: Int,
  counts: [u32],
  freed_at: [Line],
  released: [(ObjectId, Link)],
  id: Int,
) {
  require is_releasing(trace, is_weak, index, counts, freed_at, released, id)
  require 0 <= id < counts.size, counts[id] == 1
  claim frees(trace, is_weak, index, id)

  forced_in_turn(trace, is_weak, index + 1, flags_of(freed_at), id)
}

proof fn after_release(
  trace: Trace,
  is_weak: [Bool],
  index: Int,
  counts: [u32],
  freed_at: [Line],
  released: [(ObjectId, Link)],
  id: Int,
) {
  require is_releasing(trace, is_weak, index, counts, freed_at, released, id)
  require 0 <= id < counts.size, counts[id] > 1
  claim is_releasing(
    trace,
    is_weak,
    index,
    counts.with_item_at(id, u32(counts[id] - 1)),
    freed_at,
    released,
    -1,
  )
}

proof fn after_free(
  trace: Trace,
  is_weak: [Bool],
  index: Int,
  counts: [u32],
  freed_at: [Line],
  released: [(ObjectId, Link)],
  id: Int,
  line: Line,
  more: [(ObjectId, Link)],
) {
  require is_releasing(trace, is_weak, index, counts, freed_at, released, id)
  require 0 <= id < counts.size, counts[id] == 1
  require line == line_of(trace, trace.steps[index]),
    trace.objects[id].last_use <= line < never_line
  require every other in 0..trace.objects.size {
    waiting(more, other) == waiting(released, other) + links_between(trace, is_weak, id, other)
  }

  claim is_releasing(
    trace,
    is_weak,
    index,
    counts.with_item_at(id, 0),
    freed_at.with_item_at(id, line),
    more,
    -1,
  )

  last_reference_frees(trace, is_weak, index, counts, freed_at, released, id)
  now = freed_at.with_item_at(id, line)
  prove flags_of(now) == flags_of(freed_at).with_item_at(id, true)
  prove every other in 0..counts.size {
    given_up(trace, is_weak, flags_of(now), other)
      == given_up(trace, is_weak, flags_of(freed_at), other)
        + links_between(trace, is_weak, id, other)
  }
}

proof fn next_release(
  trace: Trace,
  is_weak: [Bool],
  index: Int,
  counts: [u32],
  freed_at: [Line],
  released: [(ObjectId, Link)],
) {
  require is_releasing(trace, is_weak, index, counts, freed_at, released, -1), released.size > 0
  claim is_releasing(
    trace,
    is_weak,
    index,
    counts,
    freed_at,
    released[..released.size - 1],
    Int(released[released.size - 1].1.target),
  )
}

proof fn release_ends(
  trace: Trace,
  is_weak: [Bool],
  index: Int,
  counts: [u32],
  freed_at: [Line],
  released: [(ObjectId, Link)],
) {
  require is_releasing(trace, is_weak, index, counts, freed_at, released, -1), released.size == 0
  claim is_between_steps(trace, is_weak, index + 1, counts, freed_at)

  exact_once_settled(trace, is_weak, index + 1, flags_of(freed_at))
}
