// Finds the strongly connected components of the final heap that have cycles, by Tarjan's method.
//
// The members of a ring are mostly allocated close together. So each stretch of the objects is
// first searched by itself, on any core, and whatever leads out of its stretch is left for a last
// search.
import parallel
import ./schema { FieldId }
import ./trace { Amount, ObjectId, Trace }

// The rings whose members hold one another by the same set of fields, which are in ascending order.
// Each ring is known by its oldest member.
pub data Group { fields: List<FieldId>, members: Amount = Amount {}, rings: List<ObjectId> = [] }

type Groups = Map<List<FieldId>, Group>

// An object's mark is `unvisited`, or its place on the stack plus 1, or one of those below. When
// the search is over, it's `on_no_ring`, or else `on_ring` plus its ring's oldest member.
pub type Mark = u32

const unvisited: Mark = 0
const on_ring: Mark = 1 << 31
const deferred: Mark = 0xffff_fffe
const on_no_ring: Mark = 0xffff_ffff

pub inline fn is_on_ring(mark: Mark) -> Bool { mark != on_no_ring }

// Returns the oldest member of an object's ring, or the object itself if it's on none.
pub inline fn oldest_with(index: Int, mark: Mark) -> Int {
  if mark == on_no_ring { index } else { Int(mark) - on_ring }
}

pub const usual_stretch_size = 1 << 17

// Only the suspects can be on a ring, and they're all that's searched. The groups are in order of
// size, largest first, and each one's rings are in order of age.
pub fn find_rings(
  trace: Trace,
  is_weak: [Bool],
  is_suspect: [Bool],
  stretch_size: Size = usual_stretch_size,
) -> (List<Group>, List<Mark>) {
  require stretch_size > 0

  count = trace.objects.size
  bounds =
    List.filled_by(count.ceil_div(stretch_size) + 1, index => min(count, index * stretch_size))
  var marks = List.filled(count, unvisited)
  searches = parallel.map_parts(edit marks, bounds, (index, edit stretch) => {
    var search = Search.new(trace, bounds[index])
    for at, edit mark in stretch {
      mark = if needs_search(trace, is_suspect, search.first + at) { unvisited } else { on_no_ring }
    }

    for at in 0..stretch.size {
      if stretch[at] == unvisited {
        search.visit(trace, is_weak, is_suspect, edit stretch, u32(at))
      }
    }

    (take search.groups, take search.left_over)
  })

  var last = Search.new(trace, 0)
  left_over = searches.flat_map(((_, ids)) => copy ids)
  for id in left_over { marks[id] = unvisited }
  for id in left_over {
    if marks[id] == unvisited { last.visit(trace, is_weak, is_suspect, edit marks, id) }
  }

  for (found, _) in searches {
    for fields, part in found {
      edit group = last.groups.get_or_insert_by(fields, () => Group { fields })
      group.members.add(part.members)
      group.rings.extend(part.rings)
    }
  }

  var groups = (take last.groups).into_list().map(((_, group)) => group)
  groups.parallel_each((_, edit group) => group.rings.sort())
  (groups.sorted_by(group => (-group.members.bytes, group.rings[0])), marks)
}

inline fn needs_search(trace: Trace, is_suspect: [Bool], index: Int) -> Bool {
  is_suspect[index] & (trace.link_starts[index] != trace.link_starts[index + 1])
}

// An object whose links are being followed. `low` is the lowest mark that it's known to lead to.
data Frame { node: u32, next_link: u32, end_link: u32, low: Mark, first_inner: u32 }

// A node is an object's number, counted from `first`.
type Search {
  first: Size,
  frames: List<Frame> = [],
  stack: List<u32> = [],
  inner_fields: List<FieldId> = [],  // This has the field of each link between nodes on the stack.
  last_ring_of: List<Mark>,          // For each field, this is the last ring that it was on.
  groups: Groups = Map(),
  left_over: List<u32> = [],
}

fn Search.new(trace: Trace, first: Size) -> Search {
  Search { first, last_ring_of: List.filled(trace.schema.fields.size, unvisited) }
}

fn Search.visit(
  edit self,
  trace: Trace,
  is_weak: [Bool],
  is_suspect: [Bool],
  edit marks: [Mark],
  root: u32,
) {
  var frame = @enter(trace, edit marks, root)
  loop {
    if frame.next_link == frame.end_link {
      if frame.low >= marks[frame.node] { @close(trace, edit marks, frame) }

      // The parent looks at the same link again, to learn whether it's inside a component.
      low = copy frame.low
      frame = @frames.pop() else return
      frame.low = min(frame.low, low)
      continue
    }

    link = trace.links[frame.next_link]
    node = Int(link.target) - @first
    mark = if is_weak[Int(link.field())] {
      on_no_ring
    } else if 0 <= node < marks.size {
      copy marks[node]
    } else if needs_search(trace, is_suspect, Int(link.target)) {
      deferred
    } else {
      on_no_ring
    }

    if mark == unvisited {
      @frames.push(frame)
      frame = @enter(trace, edit marks, u32(node))
    } else if mark == deferred {
      return @defer(edit marks)
    } else {
      frame.low = min(frame.low, mark)
      frame.next_link += 1
      if mark < on_ring { @inner_fields.push(link.field()) }
    }
  }
}

inline fn Search.enter(edit self, trace: Trace, edit marks: [Mark], node: u32) -> Frame {
  @stack.push(node)
  marks[node] = u32(@stack.size)
  Frame {
    node,
    next_link: trace.link_starts[@first + node],
    end_link: trace.link_starts[@first + node + 1],
    low: u32(@stack.size),
    first_inner: u32(@inner_fields.size),
  }
}

// Everything on the stack leads to the object that leads out of the stretch.
fn Search.defer(edit self, edit marks: [Mark]) {
  for node in @stack {
    marks[node] = deferred
    @left_over.push(u32(@first + node))
  }

  @stack.clear()
  @frames.clear()
  @inner_fields.clear()
}

// Takes the component that starts at this frame's node off the stack.
inline fn Search.close(edit self, trace: Trace, edit marks: [Mark], frame: Frame) {
  if frame.first_inner == @inner_fields.size {
    marks[frame.node] = on_no_ring
    @stack.pop()
  } else {
    @close_ring(trace, edit marks, marks[frame.node] - 1, frame.first_inner)
  }
}

fn Search.close_ring(edit self, trace: Trace, edit marks: [Mark], bottom: Int, first_inner: Int) {
  members = @stack[bottom..]
  oldest = @first + (members.min() else panic("a component has a member"))
  mark = on_ring + u32(oldest)
  var bytes = 0
  for node in members {
    marks[node] = mark
    bytes += trace.bytes_of(ObjectId(@first + node))
  }

  // This keeps the first of each field, with no branch.
  var end = first_inner
  for at in first_inner..@inner_fields.size {
    field = copy @inner_fields[at]
    @inner_fields[end] = field
    end += Int(replace(edit @last_ring_of[Int(field)], mark) != mark)
  }

  @inner_fields[first_inner..end].sort()
  fields = @inner_fields[first_inner..end]
  edit group = @groups.get_or_insert_by(fields, () => Group { fields })
  group.members.add(Amount { objects: members.size, bytes })
  group.rings.push(ObjectId(oldest))

  @stack.truncate(bottom)
  @inner_fields.truncate(first_inner)
}
