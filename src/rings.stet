// Finds the leaked objects at the end of a replay, and the rings that keep them there.
//
// A ring is a largest set of leaked objects that all hold one another: a strongly connected
// component that has a cycle.
import parallel
import ./components { Group, Mark, find_rings, usual_stretch_size }
import ./coverage { is_covered, is_cycle, is_shortest, lists_every_ring }
import ./evidence { gather }
import ./leaking { leaked_bytes, leaked_flags }
import ./reach
import ./replay { Outcome, bytes_never_freed, is_timeline }
import ./schema { FieldId }
import ./trace { Amount, ObjectId, Trace }

// The owner's field refers to the next hop's owner, and the last hop leads back to the first.
pub data Hop { owner: ObjectId, field: FieldId }

// The total includes both the rings and all that only they hold. The groups are in order of size,
// largest first.
pub data Leaks { total: Amount, groups: List<Group> }

// Returns the fields of all the rings, in the order that they were declared.
pub fn fields_of(groups: [Group]) -> List<FieldId> {
  var fields = Set<FieldId>()
  for group in groups { fields.extend(group.fields) }
  fields.keys().sorted()
}

// There's a path for each ring of each group, in the same order.
pub type Paths = List<List<List<Hop>>>

// The bytes that are left include those in reach.
pub data Unfixed { leaks: Leaks, paths: Paths, bytes_left: Int, has_leaked: List<Bool> }

// Every ring that has leaked has a path, under one of the groups. Each path is a real cycle of
// leaked objects, and none from the same start is shorter.
pub spec fn shows_rings(trace: Trace, is_weak: [Bool], unfixed: Unfixed) -> Bool {
  opaque
  (leaked, groups) = (leaked_flags(trace, is_weak), unfixed.leaks.groups)
  lists_every_ring(trace, is_weak, leaked, unfixed.paths)
    and unfixed.paths.size == groups.size
    and every index, paths in unfixed.paths {
      paths.size == groups[index].rings.size and every path in paths {
        is_cycle(trace, is_weak, leaked, path) and is_shortest(trace, is_weak, leaked, path)
      }
    }
}

// The outcome and the flags have to be for the same weak fields.
pub fn find_leaked(trace: Trace, outcome: Outcome, is_unreached: [Bool]) -> List<Bool> {
  List.filled_by(trace.objects.size, at => is_unreached[at] & outcome.survives(ObjectId(at)))
}

pub fn find_leaks(
  trace: Trace,
  outcome: Outcome,
  weakened: [FieldId],
  stretch_size: Size = usual_stretch_size,
) -> Unfixed {
  proved require is_timeline(trace, trace.schema.flags_for(weakened), outcome.freed_at)
  claim shows_rings(trace, trace.schema.flags_for(weakened), result)
  claim result.bytes_left == bytes_never_freed(trace, outcome.freed_at)
  claim result.has_leaked == leaked_flags(trace, trace.schema.flags_for(weakened))
  claim result.leaks.total.bytes == leaked_bytes(trace, trace.schema.flags_for(weakened))

  is_weak = trace.schema.flags(weakened)
  (is_unreached, survivors) = parallel.both_complete(
    () => reach.unreachable_at_end(trace, is_weak),
    () => outcome.survivors(trace),
  )
  has_leaked = find_leaked(trace, outcome, is_unreached)
  prove has_leaked == leaked_flags(trace, is_weak)

  (groups, marks) = find_rings(trace, is_weak, has_leaked, stretch_size)
  (paths, evidence) = parallel.both_complete(
    () => find_paths(trace, is_weak, has_leaked, groups, marks),
    () => gather(trace, is_weak, has_leaked, groups, marks),
  )

  if not is_covered(trace, is_weak, has_leaked, paths, evidence) {
    panic("every ring has a shortest path")
  }

  Unfixed {
    leaks: Leaks { total: trace.amount_of(has_leaked), groups },
    paths,
    bytes_left: survivors.bytes,
    has_leaked,
  }
}

fn find_paths(
  trace: Trace,
  is_weak: [Bool],
  has_leaked: [Bool],
  groups: [Group],
  take marks: List<Mark>,
) -> Paths {
  claim result.size == groups.size
  claim every index, paths in result {
    paths.size == groups[index].rings.size
      and every path in paths { is_cycle(trace, is_weak, has_leaked, path) }
  }

  var queue = List<ObjectId>()
  groups.map(group => group.rings.map(oldest => {
    cycle = shortest_cycle(trace, is_weak, oldest, edit marks, edit queue)
    path_through(trace, is_weak, has_leaked, cycle)
  }))
}

// Searches breadth first, inside the start's ring. As it reaches a member, it replaces that one's
// mark with the member that it came from.
fn shortest_cycle(
  trace: Trace,
  is_weak: [Bool],
  start: ObjectId,
  edit marks: [Mark],
  edit queue: List<ObjectId>,
) -> List<ObjectId> {
  unreached = copy marks[Int(start)]
  queue.clear()
  queue.push(start)
  var next = 0
  while marks[Int(start)] == unreached {
    owner = copy (queue.get(next) else panic("the start is on a cycle"))
    next += 1
    for link in trace.final_links(owner) {
      if marks[Int(link.target)] == unreached and not is_weak[Int(link.field())] {
        marks[Int(link.target)] = u32(Int(owner))
        queue.push(link.target)
      }
    }
  }

  var cycle = List<ObjectId>(), at = start
  loop {
    at = ObjectId(marks[Int(at)])
    cycle.push(at)
    if at == start { break }
  }

  cycle.reverse()
  cycle
}

// Names the field that leads from each object to the next.
fn path_through(trace: Trace, is_weak: [Bool], has_leaked: [Bool], cycle: [ObjectId]) -> List<Hop> {
  require not cycle.is_empty()
  claim is_cycle(trace, is_weak, has_leaked, result)

  // Every hop is a strong reference in the final heap, and the last one closes the ring.
  claim result.size == cycle.size
  claim every i, hop in result {
    next = result[if i + 1 == result.size { 0 } else { i + 1 }].owner
    not is_weak[Int(hop.field)] and trace.holds(hop.owner, hop.field, next)
  }

  var path = List<Hop>()
  for i, owner in cycle {
    invariant path.size == i
    invariant every at, hop in path {
      hop.owner == cycle[at]
        and has_leaked[Int(hop.owner)]
        and not is_weak[Int(hop.field)]
        and trace.holds(hop.owner, hop.field, cycle[if at + 1 == cycle.size { 0 } else { at + 1 }])
    }

    if not has_leaked[Int(owner)] { panic("each object on a ring has leaked") }
    next = cycle[if i + 1 == cycle.size { 0 } else { i + 1 }]
    link = trace.final_links(owner)
        .first_where(each => each.target == next and not is_weak[Int(each.field())])
      else panic("each object on a cycle holds the next")
    path.push(Hop { owner, field: link.field() })
  }

  path
}
