// Turns a trace into advice: what leaks, what to change, and what that leaves.
import ./pruning { is_spare, leak_size }
import ./replay { UnsafeFree }
import ./rings { Amount, Leaks }
import ./schema { FieldId }
import ./search
import ./trace { Trace }
import ./trials { Proposal, Savings, Trials, Verdict }

// Fields to make weak, and the bytes that they recover once the earlier changes have been made.
pub data Change { fields: List<FieldId>, bytes: Int }

// Why a field of a ring that's left wasn't made weak, on top of the changes.
pub type Obstacle =
  | fixed
  | left_out
  | unsafe(UnsafeFree)
  | strands(recovered: Int, stranded: Int)
  | no_gain  // It would recover nothing more.
  | other_gain(bytes: Int)  // All that it would recover was in reach with no changes.
  | new_ring  // It's only on rings that were in reach until the changes stranded them.

pub data Advice {
  remaining_bytes: Int,  // This is what's left at the end with no changes.
  leaks: Leaks,
  changes: List<Change>,
  min_bytes: Int,
  left_out: List<Change>,
  savings: Savings,  // This is for all the changes together.
  stranded: Amount,
  unfixed: Leaks,
  obstacles: Map<FieldId, Obstacle>,
}

// If the large changes break a rule by themselves, there may be several ways to mend that. So this
// is told the titles of the fields that then stay.
pub data Threshold { min_bytes: Int = 1, staying: List<Text> = [] }

pub fn advise(trace: Trace, threshold: Threshold) -> Advice {
  before = replay.replay_as_declared(trace)
  remaining_bytes = before.remaining_bytes(trace)
  leaks = rings.find_leaks(trace, before, [])
  trials = Trials.new(trace, before)
  all = itemize(trials, search.choose(trials, leaks))
  kept = shortlist(trials, all, threshold)
  (changes, left_out) = (refigured(trials, kept), all.filter(change => not kept.has(change)))

  weakened = all_fields(changes)
  savings = savings_with(trials, [], weakened)
  after = replay.replay(trace, weakened) catch _ { panic("the changes are safe") }
  unfixed = rings.find_leaks(trace, after, weakened)
  obstacles = find_obstacles(trials, weakened, all_fields(left_out), leaks, unfixed)
  stranded = trials.stranded_between([], weakened)
  Advice {
    remaining_bytes,
    leaks,
    changes,
    min_bytes: threshold.min_bytes,
    left_out,
    savings,
    stranded,
    unfixed,
    obstacles,
  }
}

fn shortlist(trials: Trials, all: [Change], threshold: Threshold) -> List<Change> {
  large = all.filter(change => change.bytes >= threshold.min_bytes)
  if large.size == all.size or keeps_rules(trials, large) { return large }

  kept = all.filter(change => {
    large.has(change) or threshold.staying.has(trials.trace.schema.fields[change.fields[0]].title)
  })

  if not keeps_rules(trials, kept) { panic("the changes that stay keep the rules") }
  kept
}

// No figure is lower, every field is needed, and the leak is smaller.
fn keeps_rules(trials: Trials, changes: [Change]) -> Bool {
  for at, change in refigured(trials, changes) {
    if change.bytes < changes[at].bytes { return false }
  }

  fields = all_fields(changes)
  not fields.any(field => is_spare(trials, fields, field))
    and (fields.is_empty() or leak_size(trials, fields) < leak_size(trials, []))
}

fn refigured(trials: Trials, changes: [Change]) -> List<Change> {
  totals = List.filled_by(changes.size + 1, at => savings_with(trials, changes[..at], []).bytes)
  List.filled_by(changes.size, at => Change { ..changes[at], bytes: totals[at + 1] - totals[at] })
}

fn all_fields(changes: [Change]) -> Proposal { changes.flat_map(change => copy change.fields) }

// Lists the fields with the most important first, and shares out the savings among them.
fn itemize(trials: Trials, chosen: Proposal) -> List<Change> {
  without = savings_of(
    trials.judge_by(chosen.size, index => chosen.filter(other => other != chosen[index]))
  )
  order = List
    .filled_by(chosen.size, index => (without[index].leaked_bytes, chosen[index]))
    .sorted()
    .map(((_, field)) => field)

  var changes = List<Change>(), total = Savings {}, waiting = List<FieldId>()
  for field in order {
    waiting.push(field)
    while savings_with(trials, changes, waiting).leaked_bytes > total.leaked_bytes {
      var fields = copy waiting
      for spare in reverse waiting {
        fewer = fields.filter(other => other != spare)
        if savings_with(trials, changes, fewer).leaked_bytes > total.leaked_bytes { fields = fewer }
      }

      savings = savings_with(trials, changes, fields)
      waiting.retain(other => not fields.has(other))
      changes.push(Change { fields, bytes: savings.bytes - total.bytes })
      total = savings
    }
  }

  changes
}

fn savings_with(trials: Trials, changes: [Change], more: [FieldId]) -> Savings {
  savings_of(trials.judge([all_fields(changes) + more]))[0]
}

fn savings_of(verdicts: [Verdict]) -> List<Savings> {
  verdicts.map(verdict => {
    :safe(savings) = verdict else panic("any part of a safe proposal is safe")
    savings
  })
}

fn find_obstacles(
  trials: Trials,
  weakened: Proposal,
  left_out: [FieldId],
  leaks: Leaks,
  unfixed: Leaks,
) -> Map<FieldId, Obstacle> {
  fields = unfixed.fields()
  was_on_ring = trials.trace.schema.flags(leaks.fields())

  Savings { bytes: recovered, leaked_bytes, .. } = savings_with(trials, [], weakened)
  verdicts = trials.judge_by(fields.size, index => copy weakened + [fields[index]])
  var obstacles = Map<FieldId, Obstacle>()
  for index, verdict in verdicts {
    field = fields[index]
    obstacles[field] = match verdict {
      _ if trials.trace.schema.fields[field].strength is :fixed => :fixed
      _ if left_out.has(field) => :left_out
      :unsafe(free) => :unsafe(free)
      :safe(_) if not was_on_ring[field] => :new_ring
      :safe(more) if more.leaked_bytes > leaked_bytes => :strands(
        more.leaked_bytes - leaked_bytes,
        trials.stranded_between(weakened, copy weakened + [field]).bytes,
      )
      :safe(more) if more.bytes == recovered => :no_gain
      :safe(more) => :other_gain(more.bytes - recovered)
    }
  }

  obstacles
}
