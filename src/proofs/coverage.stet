// Why notes that pass the check show that every ring has a shortest path.
//
// No link leads up a level, so a cycle stays on one, and so among the members of one listed ring.
// Those all lead to its start and from it. And a hop never gets more than one further from there.
part of coverage

spec fn note_of(evidence: Evidence, id: Int) -> Note {
  opaque
  place = evidence.places.get(id) else return Note {}
  evidence.notes.get(place) else Note {}
}

spec fn path_of(paths: Paths, note: Note) -> [Hop] {
  group = paths.get(note.group) else return []
  group.get(note.ring) else []
}

spec fn start_of(paths: Paths, note: Note) -> Int {
  if path_of(paths, note).first() is some(hop) { Int(hop.owner) } else { -1 }
}

spec fn is_start_noted(paths: Paths, evidence: Evidence, group: Int, ring: Int) -> Bool {
  if not (0 <= group < paths.size
      and 0 <= ring < paths[group].size
      and paths[group][ring].size > 0) {
    return false
  }

  note = note_of(evidence, Int(paths[group][ring][0].owner))
  note.group != no_group and note.group == group and note.ring == ring and note.from_start == 0
}

spec fn is_among_leaked(is_weak: [Bool], has_leaked: [Bool], link: Link) -> Bool {
  is_strong(is_weak, link.field()) and has_leaked.get(Int(link.target)) == true
}

// The link leads down a level, or else stays in its owner's ring and isn't a shortcut.
spec fn is_orderly(
  is_weak: [Bool],
  has_leaked: [Bool],
  paths: Paths,
  evidence: Evidence,
  owner: Note,
  link: Link,
) -> Bool {
  next = note_of(evidence, Int(link.target))
  hops = if Int(link.target) == start_of(paths, owner) {
    path_of(paths, owner).size
  } else {
    Int(next.from_start)
  }

  not is_among_leaked(is_weak, has_leaked, link)
    or next.level < owner.level
    or (next.level == owner.level and share_ring(owner, next) and hops <= owner.from_start + 1)
}

spec fn is_way_back(
  is_weak: [Bool],
  has_leaked: [Bool],
  evidence: Evidence,
  owner: Note,
  link: Link,
) -> Bool {
  next = note_of(evidence, Int(link.target))
  is_among_leaked(is_weak, has_leaked, link)
    and share_ring(owner, next)
    and next.to_start < owner.to_start
}

spec fn is_tied_to_start(
  trace: Trace,
  is_weak: [Bool],
  has_leaked: [Bool],
  evidence: Evidence,
  id: Int,
) -> Bool {
  note = note_of(evidence, id)
  parent = note_of(evidence, Int(note.parent))
  (any link in trace.links_of(id) { is_way_back(is_weak, has_leaked, evidence, note, link) })
    and has_leaked.get(Int(note.parent)) == true
    and share_ring(note, parent)
    and parent.from_start < note.from_start
    and holds(trace, is_weak, Int(note.parent), id)
}

spec fn is_noted(
  trace: Trace,
  is_weak: [Bool],
  has_leaked: [Bool],
  paths: Paths,
  evidence: Evidence,
  id: Int,
) -> Bool {
  opaque
  note = note_of(evidence, id)
  (every link in trace.links_of(id) {
    is_orderly(is_weak, has_leaked, paths, evidence, note, link)
  })
    and (note.group == no_group
      or (path_of(paths, note).size > 0
        and (id == start_of(paths, note)
          or is_tied_to_start(trace, is_weak, has_leaked, evidence, id))))
}

spec fn all_noted(
  trace: Trace,
  is_weak: [Bool],
  has_leaked: [Bool],
  paths: Paths,
  evidence: Evidence,
) -> Bool {
  every id in 0..has_leaked.size {
    if has_leaked[id] { is_noted(trace, is_weak, has_leaked, paths, evidence, id) }
  }
}

proof fn start_leads_to_member(
  trace: Trace,
  is_weak: [Bool],
  has_leaked: [Bool],
  paths: Paths,
  evidence: Evidence,
  id: Int,
) {
  require all_noted(trace, is_weak, has_leaked, paths, evidence)
  require has_leaked.get(id) == true, note_of(evidence, id).group != no_group
  decreases note_of(evidence, id).from_start
  claim leads_to(trace, is_weak, start_of(paths, note_of(evidence, id)), id)

  note = note_of(evidence, id)
  if id != start_of(paths, note) {
    start_leads_to_member(trace, is_weak, has_leaked, paths, evidence, Int(note.parent))
  }
}

proof fn member_leads_to_start(
  trace: Trace,
  is_weak: [Bool],
  has_leaked: [Bool],
  paths: Paths,
  evidence: Evidence,
  id: Int,
) {
  require all_noted(trace, is_weak, has_leaked, paths, evidence)
  require has_leaked.get(id) == true, note_of(evidence, id).group != no_group
  decreases note_of(evidence, id).to_start
  claim leads_to(trace, is_weak, id, start_of(paths, note_of(evidence, id)))

  note = note_of(evidence, id)
  if id != start_of(paths, note)
      and trace.links_of(id)
          .first_where(each => is_way_back(is_weak, has_leaked, evidence, note, each))
        is some(link) {
    member_leads_to_start(trace, is_weak, has_leaked, paths, evidence, Int(link.target))
  }
}

// The object that a cycle has reached after this many hops.
spec fn reached(cycle: [Hop], hops: Int) -> Int {
  if cycle.get(if hops == cycle.size { 0 } else { hops }) is some(hop) {
    Int(hop.owner)
  } else {
    -1
  }
}

// Until a cycle first leads down, it's in the ring that it started in, and no further from the
// start than the hops that it has taken.
spec fn is_on_track(paths: Paths, evidence: Evidence, cycle: [Hop], hops: Int) -> Bool {
  (first, note) = (note_of(evidence, reached(cycle, 0)), note_of(evidence, reached(cycle, hops)))
  is_from_start = reached(cycle, 0) == start_of(paths, first) and first.from_start == 0
  note.level < first.level
    or (note.level == first.level
      and share_ring(first, note)
      and (not is_from_start
        or (note.from_start <= hops
          and (reached(cycle, hops) != reached(cycle, 0) or path_of(paths, first).size <= hops))))
}

proof fn stays_on_track(
  trace: Trace,
  is_weak: [Bool],
  has_leaked: [Bool],
  paths: Paths,
  evidence: Evidence,
  cycle: [Hop],
  hops: Int,
) {
  require all_noted(trace, is_weak, has_leaked, paths, evidence)
  require is_cycle(trace, is_weak, has_leaked, cycle), 1 <= hops <= cycle.size
  decreases hops
  claim is_on_track(paths, evidence, cycle, hops)

  if hops > 1 {
    stays_on_track(trace, is_weak, has_leaked, paths, evidence, cycle, hops - 1)
  }
}

proof fn cycle_is_listed(
  trace: Trace,
  is_weak: [Bool],
  has_leaked: [Bool],
  paths: Paths,
  evidence: Evidence,
  cycle: [Hop],
) {
  require all_noted(trace, is_weak, has_leaked, paths, evidence)
  require cycle.size > 0, is_cycle(trace, is_weak, has_leaked, cycle)
  claim is_listed(trace, is_weak, paths, Int(cycle[0].owner))

  id = Int(cycle[0].owner)
  stays_on_track(trace, is_weak, has_leaked, paths, evidence, cycle, cycle.size)
  start_leads_to_member(trace, is_weak, has_leaked, paths, evidence, id)
  member_leads_to_start(trace, is_weak, has_leaked, paths, evidence, id)
}

proof fn every_ring_is_listed(
  trace: Trace,
  is_weak: [Bool],
  has_leaked: [Bool],
  paths: Paths,
  evidence: Evidence,
) {
  require all_noted(trace, is_weak, has_leaked, paths, evidence)
  claim lists_every_ring(trace, is_weak, has_leaked, paths)

  prove every cycle: List<Hop> {
    if cycle.size > 0 and is_cycle(trace, is_weak, has_leaked, cycle) {
      is_listed(trace, is_weak, paths, Int(cycle[0].owner))
    }
  } by {
    cycle_is_listed(trace, is_weak, has_leaked, paths, evidence, cycle)
  }
}

proof fn path_is_shortest(
  trace: Trace,
  is_weak: [Bool],
  has_leaked: [Bool],
  paths: Paths,
  evidence: Evidence,
  group: Int,
  ring: Int,
) {
  require all_noted(trace, is_weak, has_leaked, paths, evidence)
  require is_start_noted(paths, evidence, group, ring)
  claim is_shortest(trace, is_weak, has_leaked, paths[group][ring])

  path = paths[group][ring]
  prove every cycle: List<Hop> {
    if cycle.size > 0
        and is_cycle(trace, is_weak, has_leaked, cycle)
        and cycle[0].owner == path[0].owner {
      path.size <= cycle.size
    }
  } by {
    stays_on_track(trace, is_weak, has_leaked, paths, evidence, cycle, cycle.size)
  }
}

proof fn every_path_is_shortest(
  trace: Trace,
  is_weak: [Bool],
  has_leaked: [Bool],
  paths: Paths,
  evidence: Evidence,
) {
  require all_noted(trace, is_weak, has_leaked, paths, evidence)
  require every group in 0..paths.size {
    every ring in 0..paths[group].size { is_start_noted(paths, evidence, group, ring) }
  }

  claim every group in paths {
    every path in group { is_shortest(trace, is_weak, has_leaked, path) }
  }

  prove every group in 0..paths.size {
    every ring in 0..paths[group].size {
      is_shortest(trace, is_weak, has_leaked, paths[group][ring])
    }
  } by {
    path_is_shortest(trace, is_weak, has_leaked, paths, evidence, group, ring)
  }
}
