// Cuts a part that has many fields into sections that have a few each.
//
// One field that all of an app's modules use, such as a closure's, puts them all in one part. But
// no links join their objects, so most proposals only have to be replayed against one module. A
// section is a set of objects that no link leads into or out of, and sections can share a field.
import graph { UnionFind }
import ./counters { lane_count }
import ./excerpt { Event, Excerpt, FieldNumber, Member, Reference, first_candidate, never_counted }
import ./schema { FieldId }

pub type Sections {
  pub readonly excerpts: List<Excerpt>,
  // If it was cut, these say where each event was in the whole part.
  event_places: List<List<u32>>,
  homes: Map<FieldId, List<Int>>,
}

// A section can have this many fields to itself.
pub const usual_field_limit = lane_count

pub fn Sections.whole(take part: Excerpt) -> Sections { Sections.of([part], []) }

pub fn Sections.cut(take part: Excerpt, field_limit: Int) -> Sections {
  section_of = assign_sections(part, field_limit)
  (excerpts, event_places) = distribute(part, section_of)
  Sections.of(excerpts, event_places)
}

fn Sections.of(take excerpts: List<Excerpt>, take event_places: List<List<u32>>) -> Sections {
  var homes = Map<FieldId, List<Int>>()
  for index, section in excerpts {
    for field in section.fields { homes.get_or_insert(field, []).push(index) }
  }

  Sections { excerpts, event_places, homes }
}

// Returns the sections that have this field.
pub fn Sections.homes_of(self, field: FieldId) -> [Int] {
  if @homes.get(field) is some(found) { found[..] } else { [] }
}

// Gives each section those of these fields that it has, in the same order.
pub fn Sections.split(self, fields: [FieldId]) -> List<List<FieldId>> {
  var shares = List.filled(@excerpts.size, List<FieldId>())
  for field in fields {
    for home in @homes_of(field) { shares[home].push(field) }
  }

  shares
}

// Returns a number that puts one of a section's events in order with those of the others.
pub fn Sections.place_of(self, section: Int, event: Int) -> Int {
  if @event_places.is_empty() { event } else { Int(@event_places[section][event]) }
}

// Returns each member's section. They're numbered from 0, with no gaps.
fn assign_sections(whole: Excerpt, field_limit: Int) -> List<u32> {
  var sets = UnionFind.new()
  for node, member in whole.members {
    for link in whole.links[member.first_link..member.end_link] {
      if link.field != never_counted { _ = sets.union(node, link.target) }
    }
  }

  pieces = List.filled_by(whole.members.size, node => u32(sets.find(node)))
  var pieces_with = List.filled(first_candidate + whole.fields.size, List<u32>())
  whole.each_reference(reference => {
    (piece, field) = (pieces[reference.target], reference.field)
    if field >= first_candidate and pieces_with[field].last() != piece {
      pieces_with[field].push(piece)
    }
  })

  // The rarest fields first, each joins all the pieces that have it, unless that's too many fields.
  var own_fields = List.filled(pieces.size, u32(0))
  pieces_with.sort_by(users => users.size)
  for users in pieces_with {
    roots = Set.of(users.map(piece => sets.find(piece))).keys()
    total = 1 + roots.sum(root => Int(own_fields[root]))
    if roots.is_empty() or total > field_limit { continue }
    for root in roots { _ = sets.union(roots[0], root) }
    own_fields[sets.find(roots[0])] = u32(total)
  }

  // The pieces that have no field to themselves all go in one section.
  var numbers = Map<Int, u32>()
  pieces.map(piece => {
    root = sets.find(piece)
    next = u32(numbers.size)
    copy numbers.get_or_insert(if own_fields[root] == 0 { -1 } else { root }, next)
  })
}

fn distribute(take whole: Excerpt, section_of: [u32]) -> (List<Excerpt>, List<List<u32>>) {
  count = Int(section_of.max() else 0) + 1
  var sections = List.filled(count, Excerpt {}), sizes = List.filled(count, u32(0))
  nodes = section_of.map(section => replace(edit sizes[section], sizes[section] + 1))

  for node, member in whole.members {
    edit section = sections[section_of[node]]
    first_link = u32(section.links.size)
    for link in whole.links[member.first_link..member.end_link] {
      if link.field != never_counted { section.links.push(moved(link, nodes)) }
    }

    section.ids.push(whole.ids[node])
    section.members.push(Member { ..member, first_link, end_link: u32(section.links.size) })
  }

  for reference in whole.early {
    sections[section_of[reference.target]].early.push(moved(reference, nodes))
  }

  for reference in whole.lasting {
    sections[section_of[reference.target]].lasting.push(moved(reference, nodes))
  }

  for reference in whole.roots {
    sections[section_of[reference.target]].roots.push(moved(reference, nodes))
  }

  var event_places = List.filled(count, List<u32>())
  for place, event in whole.events {
    section = section_of[event.reference.target]
    sections[section].events.push(Event { ..event, reference: moved(event.reference, nodes) })
    event_places[section].push(u32(place))
  }

  fields = take whole.fields
  sections.parallel_each((_, edit section) => renumber_fields(edit section, fields))
  (sections, event_places)
}

inline fn moved(reference: Reference, nodes: [u32]) -> Reference {
  Reference { ..reference, target: nodes[reference.target] }
}

// Gives a section just those of the part's fields that it refers to.
fn renumber_fields(edit section: Excerpt, fields: [FieldId]) {
  var is_used = List.filled(first_candidate + fields.size, false)
  section.each_reference(reference => { is_used[reference.field] = true })

  var numbers = List.filled_by(is_used.size, number => FieldNumber(number))
  for index, field in fields {
    numbers[first_candidate + index] = first_candidate + u32(section.fields.size)
    if is_used[first_candidate + index] { section.fields.push(field) }
  }

  for edit reference in section.links { reference.field = numbers[reference.field] }
  for edit reference in section.early { reference.field = numbers[reference.field] }
  for edit reference in section.lasting { reference.field = numbers[reference.field] }
  for edit reference in section.roots { reference.field = numbers[reference.field] }
  for edit event in section.events { event.reference.field = numbers[event.reference.field] }
}
