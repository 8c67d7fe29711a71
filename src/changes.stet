// Sorts a part's chosen fields into changes, and finds what each one recovers.
//
// The fields are safe, so that only depends on what's left at the end. They're taken in turn, and
// each waits until it's needed. Once only waiting fields hold a leaked object, that object is
// loose, and they can be the next change.
import parallel
import ./excerpt { Excerpt, Node, Reference, first_candidate, never_counted }
import ./schema { FieldId }
import ./sections { Sections }
import ./trace { never_line }

// Fields to make weak, and the bytes that they recover once the earlier changes have been made.
// Without any one of its fields, it would recover none of the leak.
pub data Change { fields: List<FieldId>, bytes: Int }

pub fn all_fields(changes: [Change]) -> List<FieldId> {
  changes.flat_map(change => copy change.fields)
}

// Returns the changes in order, each with the place of the last field that was taken before it.
pub fn list_changes(sections: Sections, order: [FieldId]) -> List<(Int, Change)> {
  shares = sections.split(order)
  var remains =
    parallel.filled_by(shares.size, index => Remains.new(sections.excerpts[index], shares[index]))
  var changes = List<(Int, Change)>()
  for place, field in order {
    for home in sections.homes_of(field) {
      remains[home].start_waiting(sections.excerpts[home], field, place)
    }

    // The least list of places can't include all of another, so it has no field to spare.
    while remains.filter_map(own => own.least_places()).min() is some(places) {
      var change = Change { fields: places.reversed().map(at => order[at]), bytes: 0 }
      for index, share in sections.split(change.fields) {
        change.bytes += remains[index].weaken(sections.excerpts[index], share)
      }

      changes.push((place, change))
    }
  }

  changes
}

// What's left of an excerpt at the end, with the changes so far.
type Remains {
  counts: List<Count>,
  states: List<State>,        // These are indexed by FieldNumber.
  links_in: List<List<u32>>,  // So are these, which have each field's indexes in `links`.
  links: List<ChosenLink> = [],
  loose: List<Node> = [],
}

// An object's references, of which the firm ones aren't in waiting fields. It's freed if it has
// none.
data Count { all: u32 = 0, firm: u32 = 0, last_link: u32 = no_link }

// A field waits with its place in the order.
type State = strong | waiting(Int) | weak

// A link in a chosen field. Its owner is none if it's outside the excerpt, and so is never freed.
// `earlier` is another with the same target.
data ChosenLink { owner: Node?, reference: Reference, earlier: u32 }

const no_link: u32 = 0xffff_ffff

fn Remains.new(excerpt: Excerpt, chosen: [FieldId]) -> Remains {
  var is_chosen = List.filled(first_candidate + excerpt.fields.size, false)
  for field in chosen { is_chosen[excerpt.number_of(field)] = true }

  var remains = Remains {
    counts: List.filled(excerpt.members.size, Count {}),
    states: is_chosen.map(_ => State.strong),
    links_in: is_chosen.map(_ => List<u32>()),
  }

  remains.states[never_counted] = :weak
  for reference in excerpt.lasting { remains.add(none, reference, is_chosen) }
  for node, member in excerpt.members {
    if member.bytes_left == 0 { continue }
    for link in excerpt.links[member.first_link..member.end_link] {
      if link.field != never_counted { remains.add(Node(node), link, is_chosen) }
    }
  }

  remains
}

inline fn Remains.add(edit self, owner: Node?, reference: Reference, is_chosen: [Bool]) {
  edit count = @counts[reference.target]
  count.all += 1
  count.firm += 1
  if not is_chosen[reference.field] { return }

  index = u32(@links.size)
  @links.push(ChosenLink { owner, reference, earlier: replace(edit count.last_link, index) })
  @links_in[reference.field].push(index)
}

inline fn Remains.stands(self, link: ChosenLink) -> Bool {
  @counts[link.owner else return true].all > 0
}

// Returns what's in this field of the objects that are left.
fn Remains.targets_of(self, number: Int) -> List<Node> {
  @links_in[number].filter_map(index => {
    if @stands(@links[index]) { @links[index].reference.target } else { none }
  })
}

fn Remains.start_waiting(edit self, excerpt: Excerpt, field: FieldId, place: Int) {
  number = excerpt.number_of(field)
  @states[number] = :waiting(place)
  for target in @targets_of(number) { @loosen(excerpt, target) }
}

inline fn Remains.loosen(edit self, excerpt: Excerpt, node: Node) {
  @counts[node].firm -= 1
  if @counts[node].firm == 0 and excerpt.members[node].reachable_until != never_line {
    @loose.push(node)
  }
}

// Each loose object has a list of the places of the fields that hold it, with the latest first.
// This returns the least of those lists.
fn Remains.least_places(self) -> List<Int>? {
  var least: List<Int>? = none, places = List<Int>()
  for node in @loose {
    places.clear()
    var at = @counts[node].last_link
    while at != no_link {
      link = @links[at]
      if @stands(link) and @states[link.reference.field] is :waiting(place) { places.push(place) }
      at = link.earlier
    }

    places.sort_by(place => -place)
    places.dedup()
    if least is not some(known) or places < known { least = copy places }
  }

  least
}

// Makes these waiting fields weak, and returns the bytes that are freed.
fn Remains.weaken(edit self, excerpt: Excerpt, fields: [FieldId]) -> Int {
  var released = List<Node>(), bytes = 0
  for field in fields {
    number = excerpt.number_of(field)
    @states[number] = :weak
    released.append(@targets_of(number))
  }

  while released.pop() is some(node) {
    @counts[node].all -= 1
    if @counts[node].all > 0 { continue }

    member = excerpt.members[node]
    bytes += member.bytes_left
    for link in excerpt.links[member.first_link..member.end_link] {
      state = copy @states[link.field]
      if state is :strong { @loosen(excerpt, link.target) }
      if state is not :weak { released.push(link.target) }
    }
  }

  @loose = @loose.filter(node => @counts[node].all > 0)
  bytes
}
