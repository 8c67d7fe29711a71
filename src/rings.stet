// Finds the stranded objects at the end of a replay, and the rings that keep them there.
//
// A ring is a largest set of stranded objects that all hold one another: a strongly connected
// component that has a cycle.
import ./components { Group, Mark, find_rings, usual_stretch_size }
import ./coverage { is_covered }
import ./evidence { gather }
import ./reach
import ./replay { Outcome, bytes_never_freed }
import ./schema { FieldId }
import ./trace { Amount, ObjectId, Trace }

// The owner's field refers to the next hop's owner, and the last hop leads back to the first.
pub data Hop { owner: ObjectId, field: FieldId }

// What's stranded includes both the rings and all that only they hold. The groups are in order of
// size, largest first.
pub data Leaks { stranded: Amount, groups: List<Group> }

// Returns the fields of all the rings, in the order that they were declared.
pub fn fields_of(groups: [Group]) -> List<FieldId> {
  var fields = Set<FieldId>()
  for group in groups { fields.extend(group.fields) }
  fields.keys().sorted()
}

// There's a path for each ring of each group, in the same order.
pub type Paths = List<List<List<Hop>>>

// The bytes that are left include those in reach.
pub data Unfixed { leaks: Leaks, paths: Paths, bytes_left: Int }

// The outcome has to be that of a replay with these fields weakened.
pub fn find_leaks(
  trace: Trace,
  outcome: Outcome,
  weakened: [FieldId],
  stretch_size: Size = usual_stretch_size,
) -> Unfixed {
  claim result.bytes_left == bytes_never_freed(trace, outcome.freed_at)

  is_weak = trace.schema.flags(weakened)
  (is_unreached, reached) = reach.unreachable_at_end(trace, is_weak)
  is_stranded =
    List.filled_by(is_unreached.size, at => is_unreached[at] & outcome.survives(ObjectId(at)))
  (groups, found_marks) = find_rings(trace, is_weak, is_stranded, stretch_size)
  evidence = gather(trace, is_weak, is_stranded, groups, found_marks)
  var marks = found_marks, queue = List<ObjectId>()
  paths = groups.map(group => group.rings.map(oldest => {
    path_through(trace, is_weak, shortest_cycle(trace, is_weak, oldest, edit marks, edit queue))
  }))

  if not is_covered(trace, is_weak, is_stranded, paths, evidence) {
    panic("every ring has a shortest path")
  }

  survivors = outcome.survivors(trace)
  Unfixed {
    leaks: Leaks { stranded: survivors.minus(reached), groups },
    paths,
    bytes_left: survivors.bytes,
  }
}

// Searches breadth first, inside the start's ring. As it reaches a member, it replaces that one's
// mark with the member that it came from.
fn shortest_cycle(
  trace: Trace,
  is_weak: [Bool],
  start: ObjectId,
  edit marks: [Mark],
  edit queue: List<ObjectId>,
) -> List<ObjectId> {
  unreached = copy marks[Int(start)]
  queue.clear()
  queue.push(start)
  var next = 0
  while marks[Int(start)] == unreached {
    owner = copy (queue.get(next) else panic("the start is on a cycle"))
    next += 1
    for link in trace.final_links(owner) {
      if marks[Int(link.target)] == unreached and not is_weak[Int(link.field())] {
        marks[Int(link.target)] = u32(Int(owner))
        queue.push(link.target)
      }
    }
  }

  var cycle = List<ObjectId>(), at = start
  loop {
    at = ObjectId(marks[Int(at)])
    cycle.push(at)
    if at == start { break }
  }

  cycle.reverse()
  cycle
}

// Names the field that leads from each object to the next.
fn path_through(trace: Trace, is_weak: [Bool], cycle: [ObjectId]) -> List<Hop> {
  // Every hop is a strong reference in the final heap, and the last one closes the ring.
  claim result.size == cycle.size
  claim every i, hop in result {
    next = result[if i + 1 == result.size { 0 } else { i + 1 }].owner
    not is_weak[Int(hop.field)] and trace.holds(hop.owner, hop.field, next)
  }

  var path = List<Hop>()
  for i, owner in cycle {
    invariant path.size == i
    invariant every at, hop in path {
      hop.owner == cycle[at]
        and not is_weak[Int(hop.field)]
        and trace.holds(hop.owner, hop.field, cycle[if at + 1 == cycle.size { 0 } else { at + 1 }])
    }

    next = cycle[if i + 1 == cycle.size { 0 } else { i + 1 }]
    link = trace.final_links(owner)
        .first_where(each => each.target == next and not is_weak[Int(each.field())])
      else panic("each object on a cycle holds the next")
    path.push(Hop { owner, field: link.field() })
  }

  path
}
