// Finds the leaked objects at the end of a replay, and the rings that keep them there.
//
// A ring is a largest set of leaked objects that all hold one another: a strongly connected
// component that has a cycle.
import graph { Graph }
import ./reach
import ./replay { Outcome }
import ./schema { FieldId }
import ./trace { ObjectId, Trace }

// The owner's field refers to the next hop's owner, and the last hop leads back to the first.
pub data Hop { owner: ObjectId, field: FieldId }

pub data Amount { objects: Int = 0, bytes: Int = 0 }

pub fn Amount.add(edit self, bytes: Int) {
  @objects += 1
  @bytes += bytes
}

// The rings whose members hold one another by the same set of fields, with a path around each.
pub data Group { fields: List<FieldId>, members: Amount = Amount {}, paths: List<List<Hop>> = [] }

// The total includes both the rings and all that only they hold. The groups are in order of size,
// largest first.
pub data Leaks { total: Amount, groups: List<Group> }

// Returns the fields of all the rings, in the order that they were declared.
pub fn Leaks.fields(self) -> List<FieldId> {
  var fields = @groups.flat_map(group => copy group.fields).sorted()
  fields.dedup()
  fields
}

// The outcome has to be that of a replay with these fields weakened.
pub fn find_leaks(trace: Trace, outcome: Outcome, weakened: [FieldId]) -> Leaks {
  is_weak = trace.schema.flags(weakened)
  is_reachable = reach.reachable_at_end(trace, weakened)

  var total = Amount {}, heap = Graph.new()
  for id: ObjectId, object in trace.objects {
    if outcome.survives(id) and not is_reachable[Int(id)] {
      total.add(object.bytes)
      for link in trace.final_links(id) {
        if not is_weak[link.field] { heap.add(Int(link.target)) }
      }
    }

    heap.end_node()
  }

  Leaks { total, groups: group_rings(trace, is_weak, heap) }
}

fn group_rings(trace: Trace, is_weak: SideTable<FieldId, Bool>, heap: Graph) -> List<Group> {
  components = heap.strongly_connected_components()
  var groups = Map<List<FieldId>, Group>(), fields = List<FieldId>()
  var reached_from = List.filled(heap.node_count, unreached)
  var is_done = List.filled(components.count, false)
  for oldest, label in components.labels {
    if replace(edit is_done[label], true) or not heap.is_on_cycle(components, oldest) { continue }

    fields.clear()
    for member in components.members(label) {
      for link in trace.final_links(ObjectId(member)) {
        is_inside = components.labels[Int(link.target)] == label
        if is_inside and not is_weak[link.field] { fields.push(link.field) }
      }
    }

    fields.sort()
    fields.dedup()

    edit group = groups.get_or_insert_by(fields, () => Group { fields })
    for member in components.members(label) { group.members.add(trace.objects[member].bytes) }
    cycle = shortest_cycle(heap, components.labels, u32(oldest), edit reached_from)
    group.paths.push(path_through(trace, is_weak, cycle))
  }

  groups.into_list().map(((_, group)) => group).sorted_by(group => -group.members.bytes)
}

const unreached: u32 = 0xffff_ffff

// Searches breadth first, inside the start's component. Each component is searched once, so they
// can all share reached_from without clearing it.
fn shortest_cycle(
  heap: Graph,
  labels: [u32],
  start: u32,
  edit reached_from: [u32],
) -> List<ObjectId> {
  var queue = Deque<u32>()
  queue.push_back(start)
  while reached_from[start] == unreached {
    node = queue.pop_front() else panic("the start is on a cycle")
    for next in heap.successors(node) {
      if labels[next] == labels[start] and reached_from[next] == unreached {
        reached_from[next] = node
        queue.push_back(next)
      }
    }
  }

  var cycle = List<ObjectId>(), at = start
  loop {
    at = reached_from[at]
    cycle.push(ObjectId(at))
    if at == start { break }
  }

  cycle.reverse()
  cycle
}

// Names the field that leads from each object to the next.
fn path_through(trace: Trace, is_weak: SideTable<FieldId, Bool>, cycle: [ObjectId]) -> List<Hop> {
  var path = List<Hop>()
  for i, owner in cycle {
    next = cycle[if i + 1 == cycle.size { 0 } else { i + 1 }]
    link = trace.final_links(owner)
        .first_where(each => each.target == next and not is_weak[each.field])
      else panic("each object on a cycle holds the next")
    path.push(Hop { owner, field: link.field })
  }

  path
}
