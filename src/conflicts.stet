// Remembers sets of fields that can't all be weak, so that most refusals need no replay.
//
// Adding to an unsafe proposal never makes it safe. So one that has all of such a set is unsafe
// too, and the smaller the set is, the more proposals it rules out.
import parallel
import ./counters { lane_count }
import ./excerpt { Excerpt }
import ./schema { FieldId }
import ./sections { Sections }
import ./trials { Proposal, excerpt_totals }
import ./turns { Growth }

pub type Conflicts {
  pub readonly sets: Set<Proposal> = Set(),
  sets_with: Map<FieldId, List<Int>> = Map(),
}

pub fn Conflicts.new() -> Conflicts { Conflicts {} }

// Returns the places of the sets that have this field.
pub fn Conflicts.having(self, field: FieldId) -> [Int] {
  if @sets_with.get(field) is some(found) { found[..] } else { [] }
}

// Some of a section's fields, which are unsafe together there.
pub data Unsafe { section: Int, fields: Proposal }

// This many long proposals are kept at once.
pub const batch_size = 8 * lane_count

// Learns a conflict for each field that was refused, unless one that's known is reason enough.
pub fn Conflicts.explain(edit self, sections: Sections, growth: Growth, step_limit: Int) {
  (places, shares) = (Set.of(growth.taken), sections.split(growth.taken))
  for batch in growth.refusals.chunks(batch_size) {
    unsafe = batch.filter_map(refusal => {
      if @refuses(refusal.field, other => is_among(places, refusal.taken_before, other)) {
        return none
      }

      earlier =
        shares[refusal.section].filter(other => is_among(places, refusal.taken_before, other))
      Unsafe { section: refusal.section, fields: [refusal.field] + earlier }
    })

    @learn(sections, unsafe, step_limit)
  }
}

fn is_among(fields: Set<FieldId>, first_count: Int, field: FieldId) -> Bool {
  fields.position(field) is some(place) and place < first_count
}

fn Conflicts.refuses(self, field: FieldId, is_taken: fn(FieldId) -> Bool) -> Bool {
  @having(field).any(index => @sets.key_at(index).all(other => other == field or is_taken(other)))
}

// Narrows each unsafe proposal down to the first conflict in it. One that isn't done after this
// many replays is kept as it stands.
pub fn Conflicts.learn(edit self, sections: Sections, unsafe: [Unsafe], step_limit: Int) {
  groups = unsafe.group_by(each => each.section).into_list()
  found = parallel.map(groups, ((section, own)) => {
    narrowed(sections.excerpts[section], own.map(each => Suspect { rest: each.fields }), step_limit)
  })

  for suspect in found.flatten() { @add(suspect) }
}

// They're all searched side by side, so that they share replays.
fn narrowed(excerpt: Excerpt, take suspects: List<Suspect>, step_limit: Int) -> List<Suspect> {
  for _ in 0..step_limit {
    open = List.filled_by(suspects.size, at => at).filter(at => not suspects[at].rest.is_empty())
    if open.is_empty() { break }
    for lane, verdict in excerpt_totals(excerpt, open.size, lane => suspects[open[lane]].probe()) {
      suspects[open[lane]].narrow(verdict is :safe(_))
    }
  }

  suspects
}

fn Conflicts.add(edit self, suspect: Suspect) {
  fields = (copy suspect.core + suspect.rest).sorted()
  if @sets.has(fields) { return }
  for field in fields { @sets_with.get_or_insert(field, []).push(@sets.size) }
  @sets.add(fields)
}

// The core and the rest are always unsafe together. A binary search finds the shortest start of the
// rest that's enough, and that one's last field then joins the core.
data Suspect {
  core: Proposal = [],
  rest: Proposal,
  safe_count: Int? = none,  // The core is safe with this many of the rest.
}

fn Suspect.probe_count(self) -> Int { ((@safe_count else return 0) + @rest.size) / 2 }

fn Suspect.probe(self) -> Proposal { copy @core + @rest[..@probe_count()] }

fn Suspect.narrow(edit self, is_probe_safe: Bool) {
  count = @probe_count()
  if is_probe_safe { @safe_count = count } else { @rest.truncate(count) }
  if @safe_count == @rest.size - 1 {
    @core.push(@rest.remove(@rest.size - 1))
    @safe_count = none
  }
}
