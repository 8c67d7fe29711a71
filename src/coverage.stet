// Checks that every ring among the leaked objects has a path, and that no path could be shorter.
//
// It's proved that the check only passes if that's so. So the search for rings needs no proof.
part proofs/coverage

import parallel
import ./counting { is_strong, is_strong_link_to }
import ./evidence { Evidence, Note, no_group }
import ./leaking { holds, leads_to }
import ./rings { Hop, Paths }
import ./trace { Link, ObjectId, Trace }

// There's at least one hop, each is a strong reference from a leaked object to the next one, and
// the last closes the ring.
pub spec fn is_cycle(trace: Trace, is_weak: [Bool], has_leaked: [Bool], hops: [Hop]) -> Bool {
  opaque
  hops.size > 0 and every at, hop in hops {
    next = hops[if at + 1 == hops.size { 0 } else { at + 1 }].owner
    has_leaked.get(Int(hop.owner)) == true
      and is_strong(is_weak, hop.field)
      and trace.holds(hop.owner, hop.field, next)
  }
}

// One of the paths starts in the same ring as this object.
pub spec fn is_listed(trace: Trace, is_weak: [Bool], paths: Paths, id: Int) -> Bool {
  opaque
  any group in paths {
    any path in group {
      path.size > 0
        and leads_to(trace, is_weak, Int(path[0].owner), id)
        and leads_to(trace, is_weak, id, Int(path[0].owner))
    }
  }
}

pub spec fn lists_every_ring(
  trace: Trace,
  is_weak: [Bool],
  has_leaked: [Bool],
  paths: Paths,
) -> Bool {
  opaque
  every cycle: List<Hop> {
    if cycle.size > 0 and is_cycle(trace, is_weak, has_leaked, cycle) {
      is_listed(trace, is_weak, paths, Int(cycle[0].owner))
    }
  }
}

// No cycle that starts at the same object has fewer hops.
pub spec fn is_shortest(trace: Trace, is_weak: [Bool], has_leaked: [Bool], path: [Hop]) -> Bool {
  opaque
  every cycle: List<Hop> {
    if path.size > 0
        and cycle.size > 0
        and is_cycle(trace, is_weak, has_leaked, cycle)
        and cycle[0].owner == path[0].owner {
      path.size <= cycle.size
    }
  }
}

pub fn is_covered(
  trace: Trace,
  is_weak: [Bool],
  has_leaked: [Bool],
  paths: Paths,
  evidence: Evidence,
) -> Bool {
  claim if result { lists_every_ring(trace, is_weak, has_leaked, paths) }
  claim if result {
    every group in paths {
      every path in group { is_shortest(trace, is_weak, has_leaked, path) }
    }
  }

  if not starts_are_noted(paths, evidence) { return false }
  verdicts = parallel.filled_by(has_leaked.size.ceil_div(stretch_size), stretch => {
    notes_are_right(trace, is_weak, has_leaked, paths, evidence, stretch)
  })

  if verdicts.has(false) { return false }
  prove every id in 0..has_leaked.size {
    if has_leaked[id] { is_noted(trace, is_weak, has_leaked, paths, evidence, id) }
  } by {
    prove verdicts[id / stretch_size]
  }

  proof every_ring_is_listed(trace, is_weak, has_leaked, paths, evidence)
  proof every_path_is_shortest(trace, is_weak, has_leaked, paths, evidence)
  true
}

// The notes are checked on all cores, in stretches of this many objects.
const stretch_size = 1 << 15

fn notes_are_right(
  trace: Trace,
  is_weak: [Bool],
  has_leaked: [Bool],
  paths: Paths,
  evidence: Evidence,
  stretch: Size,
) -> Bool {
  claim if result {
    every id in stretch * stretch_size..min(has_leaked.size, (stretch + 1) * stretch_size) {
      if has_leaked[id] { is_noted(trace, is_weak, has_leaked, paths, evidence, id) }
    }
  }

  for id in stretch * stretch_size..min(has_leaked.size, (stretch + 1) * stretch_size) {
    if has_leaked[id]
        and not note_is_right(trace, is_weak, has_leaked, paths, evidence, ObjectId(id)) {
      return false
    }
  }

  true
}

inline fn note_on(evidence: Evidence, id: ObjectId) -> Note {
  claim result == note_of(evidence, Int(id))

  evidence.notes[evidence.places[Int(id)]]
}

inline fn share_ring(first: Note, second: Note) -> Bool {
  first.group != no_group and first.group == second.group and first.ring == second.ring
}

// The note on each path's start names that path.
fn starts_are_noted(paths: Paths, evidence: Evidence) -> Bool {
  claim if result {
    every index in 0..paths.size {
      every ring in 0..paths[index].size { is_start_noted(paths, evidence, index, ring) }
    }
  }

  for index, group in paths {
    for ring, path in group {
      note = note_on(evidence, (path.first() else return false).owner)
      if note.group != index or note.ring != ring or note.from_start != 0 { return false }
      if note.group == no_group { return false }
    }
  }

  true
}

fn note_is_right(
  trace: Trace,
  is_weak: [Bool],
  has_leaked: [Bool],
  paths: Paths,
  evidence: Evidence,
  id: ObjectId,
) -> Bool {
  claim if result {
    is_noted(trace, is_weak, has_leaked, paths, evidence, Int(id))
  }

  note = note_on(evidence, id)
  var has_way_back = false
  links = trace.final_links(id)
  for at, link in links {
    invariant every each in links[..at] {
      is_orderly(is_weak, has_leaked, paths, evidence, note, each)
    }

    invariant if has_way_back {
      any each in links { is_way_back(is_weak, has_leaked, evidence, note, each) }
    }

    if is_weak[Int(link.field())] or not has_leaked[Int(link.target)] { continue }
    next = note_on(evidence, link.target)
    if next.level < note.level { continue }
    if next.level > note.level or not share_ring(note, next) { return false }

    path = paths[note.group][note.ring]
    hops = if link.target == path[0].owner { path.size } else { Int(next.from_start) }
    if hops > Int(note.from_start) + 1 { return false }
    if next.to_start < note.to_start { has_way_back = true }
  }

  if note.group == no_group or id == paths[note.group][note.ring][0].owner { return true }

  parent = note_on(evidence, note.parent)
  link = trace.final_links(note.parent).get(note.parent_link) else return false
  has_way_back
    and has_leaked[Int(note.parent)]
    and share_ring(note, parent)
    and parent.from_start < note.from_start
    and link.target == id
    and not is_weak[Int(link.field())]
}
