// The heap at the end of a trace with no changes, as its leaked rings and the links between them.
// Most links are inside a ring, so what spreads along links is quicker to follow this way.
import parallel
import ./components { Group, Mark, find_rings, is_on_ring }
import ./leaking { unreached_flags }
import ./reach
import ./trace { Link, ObjectId, Trace }

// A final link that isn't inside a leaked ring.
pub data Crossing { owner: ObjectId, link: Link }

pub data Outline {
  is_unreached: List<Bool>,
  groups: List<Group>,
  marks: List<Mark>,
  crossings: List<List<Crossing>>,  // These are in order of their owners.
}

const stretch_size = 1 << 13

// Nothing on a cycle is ever freed, so a cycle that's out of reach at the end has leaked, and it
// takes no replay to find them.
pub fn Outline.of(trace: Trace) -> Outline {
  claim result.is_unreached == unreached_flags(trace, trace.schema.flags_for([]))

  nothing_weak = trace.schema.flags([])
  is_unreached = reach.unreachable_at_end(trace, nothing_weak)
  (groups, marks) = find_rings(trace, nothing_weak, is_unreached)
  crossings = parallel.filled_by(marks.size.ceil_div(stretch_size), index => {
    find_crossings(trace, marks, index * stretch_size, min(marks.size, (index + 1) * stretch_size))
  })

  Outline { is_unreached, groups, marks, crossings }
}

// Objects have a few links each, so a loop for each object would end at points that a processor
// can't predict. This has one loop for all of their links.
fn find_crossings(trace: Trace, marks: [Mark], first: Int, end: Int) -> List<Crossing> {
  starts = trace.link_starts[first..=end]
  links = trace.links[starts[0]..starts[end - first]]
  var first_owners = List.filled(links.size + 1, u32(0))
  for at, start in starts { first_owners[start - starts[0]] = u32(first + at) }

  // Each link's owner and place are written down, and then written over if it's inside a ring.
  var found = List.filled(links.size, (u32(0), u32(0))), count = 0, owner: u32 = 0
  for at, link in links {
    owner = max(owner, first_owners[at])
    found[count] = (owner, u32(at))
    count += Int((marks[owner] != marks[Int(link.target)]) | (not is_on_ring(marks[owner])))
  }

  found[..count].map(((id, at)) => Crossing { owner: ObjectId(id), link: links[at] })
}

// Passes something along every crossing in turn. `pass_on` says if that changed the target. This
// returns those of the changed targets whose own links may have been missed.
pub inline fn Outline.sweep(self, pass_on: fn(ObjectId, Link) -> Bool) -> List<ObjectId> {
  var missed = List<ObjectId>()
  for stretch in @crossings {
    for crossing in stretch {
      target = crossing.link.target
      is_missed = (target <= crossing.owner) | is_on_ring(@marks[Int(target)])
      if pass_on(crossing.owner, crossing.link) & is_missed { missed.push(target) }
    }
  }

  missed
}
