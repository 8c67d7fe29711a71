// Leaves out the changes that recover little.
//
// Any part of the list is safe. But a figure is what a change adds to those above it, so a large
// change may recover less, or nothing, without a small one. It may also be needless, or strand more
// than it recovers. The small one then has to stay.
import parallel
import ./changes { Change }
import ./credits { find_figures, find_helpers }
import ./effects { Effect, weigh }
import ./parts { Parts }
import ./pruning { FieldEffect, best_first, is_spare }
import ./schema { FieldId }
import ./sections { Sections }
import ./trials { Proposal, Variation }

// The changes that stay have the figures for their own list.
pub data Shortlist { changes: List<Change>, left_out: List<Change> }

pub fn shortlist(parts: Parts, changes: [Change], min_bytes: Int) -> Shortlist {
  // A large change always stays, whole, and its figure is no lower.
  claim every change in changes {
    if change.bytes >= min_bytes { result.changes.any(kept => is_kept_as(change, kept)) }
  }

  // Nothing new is asked for, and only small changes are left out.
  claim every kept in result.changes { changes.any(change => is_kept_as(change, kept)) }
  claim every change in result.left_out { change.bytes < min_bytes and changes.has(change) }
  claim result.changes.size + result.left_out.size == changes.size

  figures = new_figures(parts, changes, min_bytes)
  var list = Shortlist { changes: [], left_out: [] }
  for place, change in changes {
    match figures[place] {
      some(bytes) if bytes >= change.bytes => list.changes.push(Change { ..change, bytes })
      none if change.bytes < min_bytes => list.left_out.push(change)
      else => panic("every large change stays, and no figure is lower")
    }
  }

  list
}

spec fn is_kept_as(change: Change, kept: Change) -> Bool {
  kept.fields == change.fields and kept.bytes >= change.bytes
}

// Returns each change's figure, or none if it's left out. No part can affect another's.
fn new_figures(parts: Parts, changes: [Change], min_bytes: Int) -> List<Int?> {
  var places = List.filled(parts.fields.size, List<Int>())
  for place, change in changes {
    places[parts.part_of(change.fields[0]) else panic("a chosen field is on a ring")].push(place)
  }

  // One part's leak may grow, so long as the whole shrinks.
  shares = places.map(own => own.map(place => changes[place]))
  var found = sift_parts(parts, shares, min_bytes, has_to_gain: false)
  if found.any(own => own.has(none)) and total_gain(parts, shares, found) <= 0 {
    found = sift_parts(parts, shares, min_bytes, has_to_gain: true)
  }

  var figures: List<Int?> = List.filled(changes.size, none)
  for part, own in found {
    for at, figure in own { figures[places[part][at]] = figure }
  }

  figures
}

fn sift_parts(
  parts: Parts,
  shares: [List<Change>],
  min_bytes: Int,
  has_to_gain: Bool,
) -> List<List<Int?>> {
  parallel.filled_by(shares.size, part => {
    changes = shares[part]
    large = changes.map(change => change.bytes >= min_bytes)
    if not large.has(false) { return changes.map(change => some(change.bytes)) }
    if not large.has(true) { return List.filled<Int?>(changes.size, none) }
    parts.with_sections(part, sections => Sieve { sections, changes }.sift(large, has_to_gain))
  })
}

// Returns how much smaller the changes that stay make the leak.
fn total_gain(parts: Parts, shares: [List<Change>], figures: [List<Int?>]) -> Int {
  gains = parallel.filled_by(shares.size, part => {
    stays = figures[part].map(figure => figure is not none)
    if not stays.has(true) { return 0 }
    parts.with_sections(part, sections => Sieve { sections, changes: shares[part] }.gain(stays))
  })

  gains.sum()
}

// All of one part's changes. Its methods take a flag for each, which says if it stays.
data Sieve { sections: read Sections, changes: [Change] }

// A change that's taken back for another's sake may need a third, and so on down a chain of
// hundreds. So a part that isn't settled after this many rounds keeps its whole list.
const patient_rounds = 4

fn Sieve.sift(self, large: [Bool], has_to_gain: Bool) -> List<Int?> {
  var stays = copy large
  for _ in 0..patient_rounds {
    stays = @with_helpers(stays)
    if not stays.has(false) { break }

    fields = @fields(stays)
    var faults = best_first(@sections, fields, fields)
      .filter(is_spare)
      .map(effect => Fault.spare(effect.field))
    if faults.is_empty() and has_to_gain and @gain(stays) <= 0 { faults.push(:no_gain) }
    if faults.is_empty() { return @figures(stays) }
    for place in @find_cures(stays, faults) { stays[place] = true }
  }

  @changes.map(change => some(change.bytes))
}

fn Sieve.fields(self, stays: [Bool]) -> Proposal { @fields_at(@places_where(at => stays[at])) }

fn Sieve.fields_at(self, places: [Int]) -> Proposal {
  places.flat_map(place => copy @changes[place].fields)
}

fn Sieve.places_where(self, test: fn(Int) -> Bool) -> List<Int> {
  List.filled_by(@changes.size, place => place).filter(test)
}

fn Sieve.figures(self, stays: [Bool]) -> List<Int?> {
  if not stays.has(false) { return @changes.map(change => some(change.bytes)) }

  places = @places_where(place => stays[place])
  var figures: List<Int?> = List.filled(stays.size, none)
  for at, bytes in find_figures(@sections, places.map(place => @changes[place])) {
    figures[places[at]] = bytes
  }

  figures
}

// Says if each change that stays recovers at least as much as it did.
fn Sieve.keeps_figures(self, stays: [Bool]) -> Bool {
  for place, figure in @figures(stays) {
    if figure is some(bytes) and bytes < @changes[place].bytes { return false }
  }

  true
}

// Takes back the changes that these need for their figures. All their helpers are sure to be
// enough, so it starts with those, and leaves out any that it can do without.
fn Sieve.with_helpers(self, wanted: [Bool]) -> List<Bool> {
  var stays = copy wanted
  if @keeps_figures(stays) { return stays }

  for place, helpers in reverse find_helpers(@sections, @changes) {
    if not stays[place] { continue }
    for helper in helpers { stays[helper] = true }
  }

  loop {
    before = copy stays
    @try_leaving_out(edit stays, @doubtful(before, @places_where(at => before[at] != wanted[at])))
    if stays == before { return stays }
  }
}

// If the list loses more than a change's own figure without it, the others need it. That's quick to
// see for many changes at once, and this returns the rest.
fn Sieve.doubtful(self, stays: [Bool], places: [Int]) -> List<Int> {
  figures = @figures(stays)
  effects = @effects(stays, places.map(place => copy @changes[place].fields))
  var found = List<Int>()
  for at, place in places {
    if figures[place] is some(bytes) and -effects[at].recovered <= bytes { found.push(place) }
  }

  found
}

// Leaves out all of these changes if no figure is the lower for it, and otherwise tries each half.
fn Sieve.try_leaving_out(self, edit stays: List<Bool>, places: [Int]) {
  if places.is_empty() { return }
  for place in places { stays[place] = false }
  if @keeps_figures(stays) { return }

  for place in places { stays[place] = true }
  if places.size == 1 { return }
  @try_leaving_out(edit stays, places[places.size / 2..])
  @try_leaving_out(edit stays, places[..places.size / 2])
}

// A field that could be given back, or a list that doesn't make the leak smaller.
type Fault = spare(FieldId) | no_gain

// The fault is still there if the first `low` of the changes that were left out are taken back, and
// gone with the first `high`.
data Range { low: Int, high: Int }

// The whole list has none of these faults, so a binary search finds a change at which each one goes
// away. They all share replays.
fn Sieve.find_cures(self, stays: [Bool], faults: [Fault]) -> List<Int> {
  (fields, left_out) = (@fields(stays), @places_where(place => not stays[place]))
  var ranges = faults.map(_ => Range { low: 0, high: left_out.size })
  while ranges.any(range => range.high - range.low > 1) {
    middles = ranges.map(range => (range.low + range.high) / 2)
    with_more = middles.map(middle => @fields_at(left_out[..middle]))
    without = List.filled_by(faults.size, at => match faults[at] {
      :spare(field) => copy with_more[at] + [field]
      :no_gain => copy fields
    })

    effects = @effects(stays, copy with_more + without)
    for at, edit range in ranges {
      (before, after) = (effects[at], effects[faults.size + at])
      is_left = match faults[at] {
        :spare(field) => is_spare(FieldEffect.between(field, before, after))
        :no_gain => after.gain >= before.gain
      }

      if is_left { range.low = middles[at] } else { range.high = middles[at] }
    }
  }

  ranges.map(range => left_out[range.low])
}

fn Sieve.gain(self, stays: [Bool]) -> Int { -@effects(stays, [@fields(stays)])[0].gain }

// Weighs some variations on the fields of the changes that stay.
fn Sieve.effects(self, stays: [Bool], variations: [Variation]) -> List<Effect> {
  weigh(@sections, @fields(stays), variations)
    .map(effect => effect else panic("any part of a safe proposal is safe"))
}
