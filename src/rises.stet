// Finds the changes that make the leak larger, on top of those above them.
//
// All that's left at the end has either leaked or is in reach. A change's figure says how much less
// is left, so only what's in reach has to be found.
import ./changes { Change }
import ./trace { ObjectId, Trace }

// The change at this place in the list takes the leak from the one size to the other.
pub data Rise { place: Int, before: Int, after: Int }

// Returns the size of the leak with no changes, and then after each one.
pub fn leak_sizes(trace: Trace, remaining_bytes: Int, changes: [Change]) -> List<Int> {
  var left = remaining_bytes, sizes = List<Int>()
  for made, in_reach in bytes_in_reach(trace, changes) {
    sizes.push(left - in_reach)
    if changes.get(made) is some(next) { left -= next.bytes }
  }

  sizes
}

pub fn find_rises(sizes: [Int]) -> List<Rise> {
  var rises = List<Rise>()
  for at in 1..sizes.size {
    (before, after) = (sizes[at - 1], sizes[at])
    if after > before { rises.push(Rise { place: at - 1, before, after }) }
  }

  rises
}

// This starts with all the changes made, and undoes one at a time, so it visits each object once.
fn bytes_in_reach(trace: Trace, changes: [Change]) -> List<Int> {
  // A field is still strong when this many changes have been made.
  var strong_through = List.filled(trace.schema.fields.size, changes.size)
  for place, change in changes {
    for field in change.fields { strong_through[Int(field)] = place }
  }

  var pending = List.filled(changes.size, List<ObjectId>()) + [copy trace.held_at_end]
  var is_reached = List.filled(trace.objects.size, false), bytes = 0, totals = List<Int>()
  for made in reverse 0..pending.size {
    while pending[made].pop() is some(id) {
      if replace(edit is_reached[Int(id)], true) { continue }
      bytes += trace.bytes_of(id)
      for link in trace.final_links(id) {
        pending[min(made, strong_through[Int(link.field())])].push(link.target)
      }
    }

    totals.push(bytes)
  }

  totals.reversed()
}
