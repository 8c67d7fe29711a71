// Finds the sets of fields that strand at least as much as they recover.
//
// Where several weak fields lead one after another to what's stranded, it doesn't help to give back
// just one. So the fields that put anything out of reach are sorted into cuts, which change the
// fates of different objects. The other fields strand nothing without them, so a proposal makes the
// leak smaller if each of its cuts does.
import graph { UnionFind }
import parallel
import ./counters { Lanes }
import ./excerpt { Excerpt, first_candidate }
import ./schema { FieldId }
import ./sections { Sections }
import ./trials { Proposal, excerpt_totals_and_fates }

// The leak is this many bytes smaller with the fields than without them.
data Cut { fields: List<FieldId> = [], gain: Int = 0 }

// Returns the fields of a safe proposal whose cuts don't make the leak smaller, or have one of the
// doomed fields in them.
pub fn losing_fields(sections: Sections, chosen: Proposal, doomed: [FieldId]) -> Set<FieldId> {
  (shares, cutting) = (sections.split(chosen), cutting_fields(sections, chosen))
  if cutting.is_empty() { return Set() }

  cuts = parallel
    .filled_by(shares.size, index => {
      others = shares[index].filter(field => not cutting.has(field))
      find_cuts(sections.excerpts[index], others, shares[index])
    })
    .flatten()

  // A field that's in several sections joins their cuts.
  var sets = UnionFind.new(), gains = Map<Int, Int>()
  for cut in cuts {
    for field in cut.fields { _ = sets.union(Int(cut.fields[0]), Int(field)) }
  }

  for cut in cuts {
    gains.get_or_insert(sets.find(Int(cut.fields[0])), 0) += cut.gain
  }

  doomed_cuts = Set.of(doomed.map(field => sets.find(Int(field))))
  Set.of(cutting.keys().filter(field => {
    cut = sets.find(Int(field))
    gains[cut] <= 0 or doomed_cuts.has(cut)
  }))
}

// Two proposals are compared in these lanes.
const before_lane: Lanes = 1
const after_lane: Lanes = 2

// Returns the chosen fields that lead from what was in reach to an object that no longer is.
pub fn cutting_fields(sections: Sections, chosen: Proposal) -> Set<FieldId> {
  shares = sections.split(chosen)
  found =
    parallel.filled_by(shares.size, at => cutting_fields_in(sections.excerpts[at], shares[at]))
  Set.of(found.flatten())
}

fn cutting_fields_in(excerpt: Excerpt, chosen: Proposal) -> List<FieldId> {
  (_, fates) = excerpt_totals_and_fates(excerpt, [[], copy chosen])
  var is_cutting = List.filled(first_candidate + excerpt.fields.size, false)
  var links = copy excerpt.roots
  for node, fate in fates {
    if fate.in_reach != 0 { links.extend(excerpt.links_of(node)) }
  }

  for link in links {
    if fates[link.target].in_reach == before_lane { is_cutting[link.field] = true }
  }

  chosen.filter(field => is_cutting[excerpt.number_of(field)])
}

// Sorts the fields that the larger proposal adds into cuts.
fn find_cuts(excerpt: Excerpt, smaller: Proposal, larger: Proposal) -> List<Cut> {
  if smaller.size == larger.size { return [] }
  (_, fates) = excerpt_totals_and_fates(excerpt, [copy smaller, copy larger])
  is_changed = fates.map(fate => differs(fate.in_reach) or differs(fate.freed))
  var is_counted = List.filled(first_candidate + excerpt.fields.size, true)
  var is_added = is_counted.map(_ => false)
  for field in smaller { is_counted[excerpt.number_of(field)] = false }
  for field in larger { is_added[excerpt.number_of(field)] = true }

  // The fields are numbered after the objects here.
  var sets = UnionFind.new()
  excerpt.each_final_reference((owner, link) => {
    if not is_counted[link.field] or not is_changed[link.target] { return }
    if owner is some(node) {
      if fates[node].freed & before_lane != 0 { return }
      if is_changed[node] { _ = sets.union(node, link.target) }
    }

    if is_added[link.field] { _ = sets.union(fates.size + link.field, link.target) }
  })

  var found = Map<Int, Cut>()
  for field in larger {
    number = excerpt.number_of(field)
    if is_counted[number] {
      found.get_or_insert(sets.find(fates.size + number), Cut {}).fields.push(field)
    }
  }

  for node, fate in fates {
    if not differs(fate.leaked()) { continue }
    bytes = excerpt.members[node].bytes_left
    edit cut = found.get(sets.find(node)) else panic("only an added field changes an object's fate")
    cut.gain += if fate.leaked() & before_lane != 0 { bytes } else { -bytes }
  }

  found.values()
}

fn differs(lanes: Lanes) -> Bool { (lanes & before_lane == 0) != (lanes & after_lane == 0) }
