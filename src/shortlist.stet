// Leaves out the changes that recover little.
//
// Any part of the list is safe. But a figure is what a change adds to those above it, so a large
// change may recover less, or nothing, without a small one. The small one then has to stay.
import parallel
import ./changes { Change }
import ./credits { find_figures, find_helpers }
import ./effects { Effect, weigh }
import ./parts { Parts }
import ./schema { FieldId }
import ./sections { Sections }
import ./trials { Proposal }

// The changes that stay have the figures for their own list.
pub data Shortlist { changes: List<Change>, left_out: List<Change> }

pub fn shortlist(parts: Parts, changes: [Change], min_bytes: Int) -> Shortlist {
  figures = new_figures(parts, changes, min_bytes)
  var list = Shortlist { changes: [], left_out: [] }
  for place, change in changes {
    match figures[place] {
      some(bytes) => list.changes.push(Change { ..change, bytes })
      none => list.left_out.push(change)
    }
  }

  list
}

// Returns each change's figure, or none if it's left out. No part can affect another's.
fn new_figures(parts: Parts, changes: [Change], min_bytes: Int) -> List<Int?> {
  var places = List.filled(parts.fields.size, List<Int>())
  for place, change in changes {
    places[parts.part_of(change.fields[0]) else panic("a chosen field is on a ring")].push(place)
  }

  found = parallel.filled_by(places.size, part => {
    own = places[part].map(place => changes[place])
    stays = own.map(change => change.bytes >= min_bytes)
    if stays.all(flag => flag) { return own.map(change => some(change.bytes)) }
    if not stays.has(true) { return List.filled<Int?>(own.size, none) }
    parts.with_sections(part, sections => Sieve { sections, changes: own }.sift(stays))
  })

  var figures: List<Int?> = List.filled(changes.size, none)
  for part, own in found {
    for at, figure in own { figures[places[part][at]] = figure }
  }

  figures
}

// All of one part's changes. Its methods take a flag for each, which says if it stays.
data Sieve { sections: read Sections, changes: [Change] }

fn Sieve.sift(self, large: [Bool]) -> List<Int?> { @figures(@with_helpers(large)) }

fn Sieve.fields_at(self, places: [Int]) -> Proposal {
  places.flat_map(place => copy @changes[place].fields)
}

fn Sieve.places_where(self, test: fn(Int) -> Bool) -> List<Int> {
  List.filled_by(@changes.size, place => place).filter(test)
}

fn Sieve.figures(self, stays: [Bool]) -> List<Int?> {
  if stays.all(flag => flag) { return @changes.map(change => some(change.bytes)) }

  places = @places_where(place => stays[place])
  var figures: List<Int?> = List.filled(stays.size, none)
  for at, bytes in find_figures(@sections, places.map(place => @changes[place])) {
    figures[places[at]] = bytes
  }

  figures
}

// Says if each change that stays recovers at least as much as it did.
fn Sieve.keeps_figures(self, stays: [Bool]) -> Bool {
  for place, figure in @figures(stays) {
    if figure is some(bytes) and bytes < @changes[place].bytes { return false }
  }

  true
}

// Takes back the changes that these need for their figures. All their helpers are sure to be
// enough, so it starts with those, and leaves out any that it can do without.
fn Sieve.with_helpers(self, wanted: [Bool]) -> List<Bool> {
  var stays = copy wanted
  if @keeps_figures(stays) { return stays }

  for place, helpers in reverse find_helpers(@sections, @changes) {
    if not stays[place] { continue }
    for helper in helpers { stays[helper] = true }
  }

  loop {
    before = copy stays
    @try_leaving_out(edit stays, @doubtful(before, @places_where(at => before[at] != wanted[at])))
    if stays == before { return stays }
  }
}

// If the list loses more than a change's own figure without it, the others need it. That's quick to
// see for many changes at once, and this returns the rest.
fn Sieve.doubtful(self, stays: [Bool], places: [Int]) -> List<Int> {
  figures = @figures(stays)
  effects = @effects(stays, places.map(place => copy @changes[place].fields))
  var found = List<Int>()
  for at, place in places {
    if figures[place] is some(bytes) and -effects[at].recovered <= bytes { found.push(place) }
  }

  found
}

// Leaves out all of these changes if no figure is the lower for it, and otherwise tries each half.
fn Sieve.try_leaving_out(self, edit stays: List<Bool>, places: [Int]) {
  if places.is_empty() { return }
  for place in places { stays[place] = false }
  if @keeps_figures(stays) { return }

  for place in places { stays[place] = true }
  if places.size == 1 { return }
  @try_leaving_out(edit stays, places[places.size / 2..])
  @try_leaving_out(edit stays, places[..places.size / 2])
}

// Each toggle has fields to add to those of the changes that stay, or to take from them.
fn Sieve.effects(self, stays: [Bool], toggles: [List<FieldId>]) -> List<Effect> {
  weigh(@sections, @fields_at(@places_where(place => stays[place])), toggles)
    .map(effect => effect else panic("any part of a safe proposal is safe"))
}
