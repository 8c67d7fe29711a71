// Works out which objects the program can still reach.
import ./schema { FieldId }
import ./trace { Trace }

// Says which objects are held at the end, directly or through fields other than these.
pub fn reachable_at_end(trace: Trace, weakened: [FieldId]) -> List<Bool> {
  is_weak = trace.schema.flags(weakened)
  var is_reached = List.filled(trace.objects.size, false), pending = copy trace.held_at_end
  while pending.pop() is some(id) {
    if replace(edit is_reached[Int(id)], true) { continue }
    for link in trace.final_links(id) {
      if not is_weak[link.field] { pending.push(link.target) }
    }
  }

  is_reached
}
