// Remembers sets of fields that can't all be weak, so that most refusals need no replay.
//
// Adding to an unsafe proposal never makes it safe. So one that has all of such a set is unsafe
// too, and the smaller the set is, the more proposals it rules out.
import ./schema { FieldId }
import ./sections { Sections }
import ./trials { Proposal, judge_whole }

pub type Conflicts {
  sets: Set<Proposal> = Set(),
  sizes: List<Int> = [],
  sets_with: Map<FieldId, List<Int>> = Map(),  // These are indexes in `sizes`.
}

pub fn Conflicts.new() -> Conflicts { Conflicts {} }

// Takes each field in turn, unless it would complete a conflict that's known. If the result is
// safe, it's just what trying each field would have given.
pub fn Conflicts.admit(self, order: [FieldId]) -> Proposal {
  var missing = copy @sizes, taken = List<FieldId>()
  for field in order {
    if @sets_with.get(field) is some(indexes) {
      if indexes.any(index => missing[index] == 1) { continue }
      for index in indexes { missing[index] -= 1 }
    }

    taken.push(field)
  }

  taken
}

// Narrows each unsafe proposal down to the first conflict in it. They're all searched side by side,
// so that they share replays. One that isn't done after this many is kept as it stands.
pub fn Conflicts.learn(edit self, sections: Sections, unsafe: [Proposal], step_limit: Int) {
  var suspects = unsafe.map(fields => Suspect { rest: fields })
  for _ in 0..step_limit {
    for suspect in suspects {
      if suspect.rest.is_empty() { @add(suspect) }
    }

    suspects.retain(suspect => not suspect.rest.is_empty())
    if suspects.is_empty() { return }
    for at, outcome in judge_whole(sections, Set(), suspects.map(suspect => suspect.probe())) {
      suspects[at].narrow(outcome is :safe(_))
    }
  }

  for suspect in suspects { @add(suspect) }
}

fn Conflicts.add(edit self, suspect: Suspect) {
  fields = (copy suspect.core + suspect.rest).sorted()
  if @sets.has(fields) { return }
  for field in fields { @sets_with.get_or_insert(field, []).push(@sizes.size) }
  @sizes.push(fields.size)
  @sets.add(fields)
}

// The core and the rest are always unsafe together. A binary search finds the shortest start of the
// rest that's enough, and that one's last field then joins the core.
data Suspect {
  core: Proposal = [],
  rest: Proposal,
  safe_count: Int? = none,  // The core is safe with this many of the rest.
}

fn Suspect.probe_count(self) -> Int { ((@safe_count else return 0) + @rest.size) / 2 }

fn Suspect.probe(self) -> Proposal { copy @core + @rest[..@probe_count()] }

fn Suspect.narrow(edit self, is_probe_safe: Bool) {
  count = @probe_count()
  if is_probe_safe { @safe_count = count } else { @rest.truncate(count) }
  if @safe_count == @rest.size - 1 {
    @core.push(@rest.remove(@rest.size - 1))
    @safe_count = none
  }
}
