// Cuts a part that has many fields into sections that have a few each.
//
// One field that all of an app's modules use, such as a closure's, puts them all in one part. But
// no links join their objects, so most proposals only have to be replayed against one module. A
// section is a set of objects that no link leads into or out of, and sections can share a field.
// Where all the screens draw on the same types, a section is just a few screens.
import graph { UnionFind }
import ./counters { lane_count }
import ./excerpt {
  Event, Excerpt, FieldNumber, Member, Reference, always_strong, first_candidate, never_counted,
}
import ./schema { FieldId }

pub type Sections {
  pub readonly excerpts: List<Excerpt>,
  // If it was cut, these say where each event was in the whole part.
  event_places: List<List<u32>>,
  homes: Map<FieldId, List<Int>>,
}

// A section can have this many fields to itself.
pub const usual_field_limit = lane_count

pub fn Sections.whole(take part: Excerpt) -> Sections { Sections.of([part], []) }

pub fn Sections.cut(take part: Excerpt, field_limit: Int) -> Sections {
  section_of = assign_sections(part, field_limit)
  (excerpts, event_places) = distribute(part, section_of)
  Sections.of(excerpts, event_places)
}

fn Sections.of(take excerpts: List<Excerpt>, take event_places: List<List<u32>>) -> Sections {
  var homes = Map<FieldId, List<Int>>()
  for index, section in excerpts {
    for field in section.fields { homes.get_or_insert(field, []).push(index) }
  }

  Sections { excerpts, event_places, homes }
}

// Returns the sections that have this field.
pub fn Sections.homes_of(self, field: FieldId) -> [Int] {
  if @homes.get(field) is some(found) { found[..] } else { [] }
}

// Gives each section those of these fields that it has, in the same order.
pub fn Sections.split(self, fields: [FieldId]) -> List<List<FieldId>> {
  var shares = List.filled(@excerpts.size, List<FieldId>())
  for field in fields {
    for home in @homes_of(field) { shares[home].push(field) }
  }

  shares
}

// The same, but it leaves out the sections that get none, and so is quick for a few fields.
pub fn Sections.shares_of(self, fields: [FieldId]) -> Map<Int, List<FieldId>> {
  var shares = Map<Int, List<FieldId>>()
  for field in fields {
    for home in @homes_of(field) { shares.get_or_insert(home, []).push(field) }
  }

  shares
}

// Returns a number that puts one of a section's events in order with those of the others.
pub fn Sections.place_of(self, section: Int, event: Int) -> Int {
  if @event_places.is_empty() { event } else { Int(@event_places[section][event]) }
}

// Returns each member's section. They're numbered from 0, with no gaps.
fn assign_sections(whole: Excerpt, field_limit: Int) -> List<u32> {
  (piece_of, count) = find_pieces(whole)
  var pieces_with = List.filled(first_candidate + whole.fields.size, List<u32>())
  whole.each_reference(reference => {
    (piece, field) = (piece_of[reference.target], reference.field)
    if field >= first_candidate and pieces_with[field].last() != piece {
      pieces_with[field].push(piece)
    }
  })

  var clusters = List.filled(count, Cluster {})
  for field, pieces in pieces_with {
    for piece in pieces {
      edit fields = clusters[piece].fields
      if fields.last() != FieldNumber(field) { fields.push(FieldNumber(field)) }
    }
  }

  // The rarest fields first, each joins all the pieces that have it, unless that's too many fields.
  var sets = UnionFind.new()
  pieces_with.sort_by(users => users.size)
  for users in pieces_with {
    (roots, joined) = join_users(users, clusters, edit sets, field_limit) else continue
    for root in roots {
      _ = sets.union(roots[0], root)
      clusters[root] = Cluster {}
    }

    clusters[sets.find(roots[0])] = joined
  }

  // The pieces that have no field to themselves fill one section after another.
  var numbers = Map<Int, u32>(), filling = count, fields = Set<FieldNumber>()
  section_of = List.filled_by(count, piece => {
    var key = sets.find(piece)
    if clusters[key].own_count == 0 {
      fields.extend(clusters[key].fields)
      if has_too_many(fields, field_limit) {
        (filling, fields) = (filling + 1, Set.of(clusters[key].fields))
      }

      key = filling
    }

    next = u32(numbers.size)
    copy numbers.get_or_insert(key, next)
  })

  piece_of.map(piece => section_of[piece])
}

// A piece is a least set of members that no link leads into or out of. Returns each member's, and
// how many there are.
fn find_pieces(whole: Excerpt) -> (List<u32>, Int) {
  var sets = UnionFind.new()
  for node, member in whole.members {
    for link in whole.links[member.first_link..member.end_link] {
      if link.field != never_counted { _ = sets.union(node, link.target) }
    }
  }

  // A set's root is its lowest member.
  var piece_of = List<u32>(), count: u32 = 0
  for node in 0..whole.members.size {
    root = sets.find(node)
    piece_of.push(if root == node { replace(edit count, count + 1) } else { copy piece_of[root] })
  }

  (piece_of, count)
}

// Pieces that will be in one section, all the fields that they have, and how many are theirs alone.
data Cluster { fields: List<FieldNumber> = [], own_count: Int = 0 }

// Each field takes a lane in a replay of the whole section, whether or not it's shared.
fn has_too_many(fields: Set<FieldNumber>, field_limit: Int) -> Bool {
  fields.size >= 4 * field_limit
}

// Returns the clusters of the pieces that have some field, and the one that they'd make together.
fn join_users(
  users: [u32],
  clusters: [Cluster],
  edit sets: UnionFind,
  field_limit: Int,
) -> (List<Int>, Cluster)? {
  var roots = Set<Int>(), fields = Set<FieldNumber>(), own_count = 1
  for piece in users {
    root = sets.find(piece)
    if not roots.add(root) { continue }
    own_count += clusters[root].own_count
    fields.extend(clusters[root].fields.first_items(4 * field_limit))
    if own_count > field_limit or has_too_many(fields, field_limit) { return none }
  }

  if roots.is_empty() { return none }
  (roots.into_list(), Cluster { fields: fields.into_list(), own_count })
}

fn distribute(take whole: Excerpt, section_of: [u32]) -> (List<Excerpt>, List<List<u32>>) {
  count = Int(section_of.max() else 0) + 1
  var sections = List.filled(count, Excerpt {}), sizes = List.filled(count, u32(0))
  nodes = section_of.map(section => replace(edit sizes[section], sizes[section] + 1))

  for node, member in whole.members {
    edit section = sections[section_of[node]]
    first_link = u32(section.links.size)
    for link in whole.links[member.first_link..member.end_link] {
      if link.field != never_counted { section.links.push(moved(link, nodes)) }
    }

    section.ids.push(whole.ids[node])
    section.members.push(Member { ..member, first_link, end_link: u32(section.links.size) })
  }

  for reference in whole.early {
    sections[section_of[reference.target]].early.push(moved(reference, nodes))
  }

  for reference in whole.lasting {
    sections[section_of[reference.target]].lasting.push(moved(reference, nodes))
  }

  for reference in whole.roots {
    sections[section_of[reference.target]].roots.push(moved(reference, nodes))
  }

  var event_places = List.filled(count, List<u32>())
  for place, event in whole.events {
    section = section_of[event.reference.target]
    sections[section].events.push(Event { ..event, reference: moved(event.reference, nodes) })
    event_places[section].push(u32(place))
  }

  fields = take whole.fields
  sections.parallel_chunks(count.ceil_div(64), (_, edit chunk) => {
    var numbers = List.filled(first_candidate + fields.size, always_strong)
    numbers[never_counted] = never_counted
    for edit section in chunk { renumber_fields(edit section, fields, edit numbers) }
  })

  (sections, event_places)
}

inline fn moved(reference: Reference, nodes: [u32]) -> Reference {
  Reference { ..reference, target: nodes[reference.target] }
}

// Gives a section just those of the part's fields that it refers to. The part may have far more, so
// sections reuse one table of new numbers. Each candidate's is always_strong before and after.
fn renumber_fields(edit section: Excerpt, fields: [FieldId], edit numbers: [FieldNumber]) {
  var used = List<FieldNumber>()
  section.each_reference(reference => {
    if numbers[reference.field] == always_strong and reference.field >= first_candidate {
      numbers[reference.field] = first_candidate
      used.push(reference.field)
    }
  })

  used.sort()
  section.fields = used.map(number => fields[number - first_candidate])
  for index, number in used { numbers[number] = first_candidate + u32(index) }

  for edit reference in section.links { reference.field = numbers[reference.field] }
  for edit reference in section.early { reference.field = numbers[reference.field] }
  for edit reference in section.lasting { reference.field = numbers[reference.field] }
  for edit reference in section.roots { reference.field = numbers[reference.field] }
  for edit event in section.events { event.reference.field = numbers[event.reference.field] }
  for number in used { numbers[number] = always_strong }
}
