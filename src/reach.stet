// Works out which objects the program can still reach.
import ./components { oldest_with }
import ./counting { is_strong }
import ./leaking { closed_covers_reach, is_in_reach }
import ./outline { Outline }
import ./trace { Line, ObjectId, Trace, never_line }

// Says which objects aren't held at the end, either directly or through strong fields.
pub fn unreachable_at_end(trace: Trace, is_weak: [Bool]) -> List<Bool> {
  claim result.size == trace.objects.size
  claim every id in 0..result.size { result[id] != is_in_reach(trace, is_weak, id) }

  var is_unreached = List.filled(trace.objects.size, true), pending = copy trace.held_at_end
  while pending.pop() is some(id) {
    // Only what is in reach is ever found.
    invariant every each in pending { is_in_reach(trace, is_weak, Int(each)) }
    invariant every at in 0..is_unreached.size {
      is_unreached[at] or is_in_reach(trace, is_weak, at)
    }

    invariant every held in trace.held_at_end { is_found(is_unreached, pending, held) }
    invariant every owner in 0..is_unreached.size {
      every link in trace.links_of(owner) {
        if not is_unreached[owner] and is_strong(is_weak, link.field()) {
          is_found(is_unreached, pending, link.target)
        }
      }
    }

    if not replace(edit is_unreached[Int(id)], false) { continue }
    push_targets(trace, is_weak, id, edit pending)
  }

  proof closed_covers_reach(trace, is_weak, is_unreached.map(flag => not flag))
  is_unreached
}

spec fn is_found(is_unreached: [Bool], pending: [ObjectId], id: ObjectId) -> Bool {
  is_unreached.get(Int(id)) == false or pending.has(id)
}

inline fn push_targets(
  trace: Trace,
  is_weak: [Bool],
  owner: ObjectId,
  edit pending: List<ObjectId>,
) {
  proved require is_in_reach(trace, is_weak, Int(owner))
  proved require every id in pending { is_in_reach(trace, is_weak, Int(id)) }
  claim every id in pending { is_in_reach(trace, is_weak, Int(id)) }
  claim every id in old pending { pending.has(id) }
  claim every link in trace.links_of(Int(owner)) {
    if is_strong(is_weak, link.field()) { pending.has(link.target) }
  }

  for link in trace.final_links(owner) {
    if not is_weak[Int(link.field())] { pending.push(link.target) }
  }
}

// Returns the line at which each object goes out of the program's reach for good, or never_line.
// Until then, fields lead to it from an object that the program holds, or is yet to use. This is
// when a tracing collector could first free it.
pub fn reachable_until(trace: Trace, outline: Outline) -> List<Line> {
  var until = trace.objects.map(object => object.last_use)
  for unlink in trace.unlinks {
    // Up to here, the object was in a field of one that this line uses.
    edit line = until[Int(unlink.link.target)]
    line = max(line, unlink.line)
  }

  for id in trace.held_at_end { until[Int(id)] = never_line }

  // A ring's members all go out of reach together.
  for index, mark in outline.marks {
    oldest = oldest_with(index, mark)
    until[oldest] = max(until[oldest], until[index])
  }

  for index, mark in outline.marks { until[index] = until[oldest_with(index, mark)] }

  // An object is also in reach for as long as any that ends up holding it. One sweep settles nearly
  // all of them.
  var raised = outline.sweep((owner, link) => {
    (line, had) = (copy until[Int(owner)], copy until[Int(link.target)])
    until[Int(link.target)] = max(line, had)
    line > had
  })

  // Starting from the latest gives each object its final answer when it's next raised.
  raised.sort_by_int(id => Int(id))
  raised.dedup()
  var starts = raised.map(id => (id, until[Int(id)])), pending = List<ObjectId>()
  starts.sort_by_int(((_, line)) => line)
  for (start, line) in reverse starts {
    if until[Int(start)] == line { pending.push(start) }
    while pending.pop() is some(id) {
      for link in trace.final_links(id) {
        if until[Int(link.target)] >= line { continue }
        until[Int(link.target)] = line
        pending.push(link.target)
      }
    }
  }

  until
}
