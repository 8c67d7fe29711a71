// Works out which objects the program can still reach.
import ./schema { FieldId }
import ./trace { Line, ObjectId, Trace, never_line }

// Says which objects are held at the end, directly or through fields other than these.
pub fn reachable_at_end(trace: Trace, weakened: [FieldId]) -> List<Bool> {
  is_weak = trace.schema.flags(weakened)
  var is_reached = List.filled(trace.objects.size, false), pending = copy trace.held_at_end
  while pending.pop() is some(id) {
    if replace(edit is_reached[Int(id)], true) { continue }
    for link in trace.final_links(id) {
      if not is_weak[link.field()] { pending.push(link.target) }
    }
  }

  is_reached
}

// Returns the line at which each object goes out of the program's reach for good, or never_line.
// Until then, fields lead to it from an object that the program holds, or is yet to use. This is
// when a tracing collector could first free it.
pub fn reachable_until(trace: Trace) -> List<Line> {
  var last_touched = trace.objects.map(object => object.last_use)
  for unlink in trace.unlinks {
    // Up to here, the object was in a field of one that this line uses.
    edit line = last_touched[Int(unlink.link.target)]
    line = max(line, unlink.line)
  }

  for id in trace.held_at_end { last_touched[Int(id)] = never_line }

  // An object is also in reach for as long as any that ends up holding it. Starting from the latest
  // gives each object its final answer when it's first visited.
  var order = List.filled_by(trace.objects.size, index => ObjectId(index))
  order.sort_by_int(id => last_touched[Int(id)])

  var until = List.filled(trace.objects.size, Line(0)), pending = List<ObjectId>()
  for start in reverse order {
    pending.push(start)
    while pending.pop() is some(id) {
      if until[Int(id)] != 0 { continue }
      until[Int(id)] = last_touched[Int(start)]
      for link in trace.final_links(id) { pending.push(link.target) }
    }
  }

  until
}
