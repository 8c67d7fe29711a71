// Turns a trace into advice: what leaks, what to change, and what that leaves.
import ./replay { UnsafeFree }
import ./rings { Amount, Leaks }
import ./schema { FieldId }
import ./search
import ./trace { Trace }
import ./trials { Proposal, Savings, Trials, Verdict }

// Fields to make weak, and the bytes that they recover once the earlier changes have been made.
pub data Change { fields: List<FieldId>, bytes: Int }

// Why a field of a ring that's left wasn't made weak, on top of the changes.
pub type Obstacle =
  | fixed
  | unsafe(UnsafeFree)
  | strands(recovered: Int, stranded: Int)
  | no_gain  // It would recover nothing more.
  | other_gain(bytes: Int)  // All that it would recover was in reach with no changes.
  | new_ring  // It's only on rings that were in reach until the changes stranded them.

pub data Advice {
  remaining_bytes: Int,  // This is what's left at the end with no changes.
  leaks: Leaks,
  changes: List<Change>,
  savings: Savings,  // This is for all the changes together.
  newly_stranded: Amount,
  unfixed: Leaks,
  obstacles: Map<FieldId, Obstacle>,
}

pub fn advise(trace: Trace) -> Advice {
  before = replay.replay_as_declared(trace)
  remaining_bytes = before.remaining_bytes(trace)
  leaks = rings.find_leaks(trace, before, [])
  trials = Trials.new(trace, before)
  (changes, savings) = itemize(trials, search.choose(trials, leaks))

  weakened = all_fields(changes)
  after = replay.replay(trace, weakened) catch _ { panic("the changes are safe") }
  unfixed = rings.find_leaks(trace, after, weakened)
  obstacles = find_obstacles(trials, weakened, leaks, unfixed)
  newly_stranded = trials.stranded_between([], weakened)
  Advice { remaining_bytes, leaks, changes, savings, newly_stranded, unfixed, obstacles }
}

fn all_fields(changes: [Change]) -> Proposal { changes.flat_map(change => copy change.fields) }

// Lists the fields with the most important first, and shares out the savings among them.
fn itemize(trials: Trials, chosen: Proposal) -> (List<Change>, Savings) {
  without = savings_of(
    trials.judge_by(chosen.size, index => chosen.filter(other => other != chosen[index]))
  )
  order = List
    .filled_by(chosen.size, index => (without[index].leaked_bytes, chosen[index]))
    .sorted()
    .map(((_, field)) => field)

  var changes = List<Change>(), total = Savings {}, waiting = List<FieldId>()
  for field in order {
    waiting.push(field)
    while savings_with(trials, changes, waiting).leaked_bytes > total.leaked_bytes {
      var fields = copy waiting
      for spare in reverse waiting {
        fewer = fields.filter(other => other != spare)
        if savings_with(trials, changes, fewer).leaked_bytes > total.leaked_bytes { fields = fewer }
      }

      savings = savings_with(trials, changes, fields)
      waiting.retain(other => not fields.has(other))
      changes.push(Change { fields, bytes: savings.bytes - total.bytes })
      total = savings
    }
  }

  (changes, total)
}

fn savings_with(trials: Trials, changes: [Change], more: [FieldId]) -> Savings {
  savings_of(trials.judge([all_fields(changes) + more]))[0]
}

fn savings_of(verdicts: [Verdict]) -> List<Savings> {
  verdicts.map(verdict => {
    :safe(savings) = verdict else panic("any part of a safe proposal is safe")
    savings
  })
}

fn find_obstacles(
  trials: Trials,
  weakened: Proposal,
  leaks: Leaks,
  unfixed: Leaks,
) -> Map<FieldId, Obstacle> {
  fields = unfixed.fields()
  was_on_ring = trials.trace.schema.flags(leaks.fields())

  Savings { bytes: recovered, leaked_bytes, .. } = savings_with(trials, [], weakened)
  verdicts = trials.judge_by(fields.size, index => copy weakened + [fields[index]])
  var obstacles = Map<FieldId, Obstacle>()
  for index, verdict in verdicts {
    field = fields[index]
    obstacles[field] = match verdict {
      _ if trials.trace.schema.fields[field].strength is :fixed => :fixed
      :unsafe(free) => :unsafe(free)
      :safe(_) if not was_on_ring[field] => :new_ring
      :safe(more) if more.leaked_bytes > leaked_bytes => :strands(
        more.leaked_bytes - leaked_bytes,
        trials.stranded_between(weakened, copy weakened + [field]).bytes,
      )
      :safe(more) if more.bytes == recovered => :no_gain
      :safe(more) => :other_gain(more.bytes - recovered)
    }
  }

  obstacles
}
