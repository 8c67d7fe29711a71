// Finds which change frees each object, and so what the changes on a list owe to one another.
//
// The changes are all one part's, and are safe, so only what's left at the end matters.
import parallel
import ./changes { Change }
import ./excerpt { Excerpt, Node, never_counted }
import ./schema { FieldId }
import ./sections { Sections }

// A change's place in its list.
type Place = u32

const no_place: Place = 0xffff_ffff

// Returns what each change recovers on top of those above it.
pub fn find_figures(sections: Sections, changes: [Change]) -> List<Int> {
  places = places_of(changes)
  found = parallel.map(sections.excerpts, excerpt => Credits.new(excerpt, places).figures)

  var figures = List.filled(changes.size, 0)
  for own in found {
    for (place, bytes) in own { figures[place] += bytes }
  }

  figures
}

// Returns each change's helpers, which are the earlier changes that took away a reference to
// something that it frees. It still frees all that on a shorter list, if no change there has lost a
// helper. It may not need them all, since another change might take away the same reference.
pub fn find_helpers(sections: Sections, changes: [Change]) -> List<List<Int>> {
  places = places_of(changes)
  found = parallel.map(sections.excerpts, excerpt => Credits.new(excerpt, places).helpers(excerpt))

  var helpers = changes.map(_ => List<Int>())
  for own in found {
    for (place, helper) in own { helpers[place].push(helper) }
  }

  helpers
}

fn places_of(changes: [Change]) -> Map<FieldId, Place> {
  var places = Map<FieldId, Place>()
  for place, change in changes {
    for field in change.fields { places[field] = Place(place) }
  }

  places
}

// What the changes do to one section.
type Credits {
  weakened_by: List<Place>,  // This is indexed by FieldNumber.
  freed_by: List<Place>,
  figures: List<(Place, Int)> = [],  // There's one for each field that's made weak.
}

fn Credits.new(excerpt: Excerpt, places: Map<FieldId, Place>) -> Credits {
  weakened_by = [no_place, no_place] + excerpt.fields.map(field => places.get(field) else no_place)
  var counts = List.filled(excerpt.members.size, u32(0))
  var links_in = weakened_by.map(_ => List<(Node?, Node)>())
  excerpt.each_final_reference((owner, link) => {
    if not is_left(excerpt, owner) { return }
    counts[link.target] += 1
    if weakened_by[link.field] != no_place { links_in[link.field].push((owner, link.target)) }
  })

  order = List
    .filled_by(weakened_by.size, number => number)
    .filter(number => weakened_by[number] != no_place)
    .sorted_by(number => weakened_by[number])

  var credits = Credits { weakened_by, freed_by: List.filled(counts.size, no_place) }
  var is_strong = List.filled_by(weakened_by.size, number => number != never_counted)
  for number in order {
    is_strong[number] = false
    var bytes = 0
    var released = links_in[number].filter_map(((owner, target)) => {
      if credits.freer_of(owner) == no_place { target } else { none }
    })

    while released.pop() is some(node) {
      counts[node] -= 1
      if counts[node] > 0 { continue }
      credits.freed_by[node] = weakened_by[number]
      bytes += excerpt.members[node].bytes_left
      for link in excerpt.links_of(node) {
        if is_strong[link.field] { released.push(link.target) }
      }
    }

    credits.figures.push((weakened_by[number], bytes))
  }

  credits
}

// Says if an owner is left at the end with no changes. It's none if it's outside the excerpt.
inline fn is_left(excerpt: Excerpt, owner: Node?) -> Bool {
  excerpt.members[owner else return true].bytes_left > 0
}

inline fn Credits.freer_of(self, owner: Node?) -> Place { @freed_by[owner else return no_place] }

// Returns pairs of a change and one of its helpers.
fn Credits.helpers(self, excerpt: Excerpt) -> List<(Place, Place)> {
  var pairs = Set<(Place, Place)>()
  excerpt.each_final_reference((owner, link) => {
    place = @freed_by[link.target]
    if place == no_place or not is_left(excerpt, owner) { return }
    helper = min(@weakened_by[link.field], @freer_of(owner))
    if helper < place { pairs.add((place, helper)) }
  })

  pairs.keys()
}
