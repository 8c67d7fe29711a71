// Turns a trace into advice: what leaks, what to change, and what that leaves.
import parallel
import ./changes { Change, all_fields }
import ./components { Group }
import ./counting { bytes_at_end, is_safe }
import ./influence { Influence, find_influence }
import ./leaking { leaked_bytes, leaked_flags, stranded_flags, unreached_flags }
import ./outline { Outline }
import ./parts { Parts }
import ./reach
import ./replay { History, UnsafeFree, is_timeline }
import ./review { Addition, Review }
import ./rings { Leaks, Unfixed, fields_of, find_leaked, shows_rings }
import ./rises { Rise, find_rises, leak_sizes }
import ./runs { bytes_by_run, count_testing_runs, splits_by_run }
import ./schema { FieldId, order_is_ignored }
import ./search { Search }
import ./sections { usual_field_limit }
import ./shortlist { Shortlist, shortlist }
import ./trace { Amount, Line, Trace }
import ./trials { Proposal, Savings }

// Why a field of a ring that's left wasn't made weak, on top of the changes.
pub type Obstacle =
  | fixed
  | left_out  // It's in a change that recovers too little.
  | unsafe(UnsafeFree)
  | strands(recovered: Int, stranded: Int)  // It would recover some of what leaked at first.
  | no_gain  // It would recover nothing more.
  | other_gain(bytes: Int)  // All that it would recover was in reach with no changes.
  | new_ring  // It's only on rings that were in reach until the changes stranded them.

pub data Advice {
  remaining_bytes: Int,  // This is what's left at the end with no changes.
  leaks: Leaks,
  changes: List<Change>,
  min_bytes: Int,
  left_out: List<Change>,  // These recover fewer bytes than that, on the list that has them all.
  savings: Savings,        // This is for all the changes together.
  rises: List<Rise>,
  newly_stranded: Amount,  // This is in reach with no changes, and leaks with them.
  unfixed: Unfixed,
  obstacles: Map<FieldId, Obstacle>,
  by_run: ByRun?,  // This is none unless there are several runs.
}

// The first two have the size of each run's leak, and the last has a count for each change.
pub data ByRun { leaked: List<Int>, unfixed: List<Int>, testing_runs: List<Int> }

// The limit only changes how the work is divided. Every change recovers at least 1 byte.
pub fn advise(trace: Trace, field_limit: Int = usual_field_limit, min_bytes: Int = 1) -> Advice {
  // The plain replay accepts the changes, and recovers just what they promise.
  claim if succeeds {
    if bytes_left(trace, []) returns left { left == result.remaining_bytes }
  }

  claim if succeeds {
    if bytes_left(trace, all_fields(result.changes)) returns left {
      left == result.remaining_bytes - result.savings.bytes
    }
  }

  claim if succeeds { promised_bytes(result.changes) == result.savings.bytes }

  // The same in terms of reference counting itself: no object is freed before its last use, and
  // the savings are the bytes that are no longer left at the end.
  claim if succeeds {
    is_weak = trace.schema.flags_for(all_fields(result.changes))
    is_safe(trace, is_weak)
      and result.remaining_bytes == bytes_at_end(trace, trace.schema.flags_for([]))
      and result.savings.bytes == result.remaining_bytes - bytes_at_end(trace, is_weak)
  }

  // The leak's two sizes are exact, and any changes make it smaller.
  claim if succeeds {
    before = leaked_bytes(trace, trace.schema.flags_for([]))
    after = leaked_bytes(trace, trace.schema.flags_for(all_fields(result.changes)))
    result.leaks.stranded.bytes == before
      and result.unfixed.leaks.stranded.bytes == after
      and (result.changes.is_empty() or after < before)
  }

  // With several runs, each one's two sizes are those of its own objects, and they add up to these.
  claim if succeeds { (result.by_run is not none) == (trace.runs.size > 1) }
  claim if succeeds and result.by_run is some(by_run) {
    is_weak = trace.schema.flags_for(all_fields(result.changes))
    splits_by_run(trace, leaked_flags(trace, trace.schema.flags_for([])), by_run.leaked)
      and splits_by_run(trace, leaked_flags(trace, is_weak), by_run.unfixed)
  }

  // What they strand is counted exactly.
  claim if succeeds {
    flags = stranded_flags(trace, trace.schema.flags_for(all_fields(result.changes)))
    result.newly_stranded.objects == flags.count(flag => flag)
      and result.newly_stranded.bytes == trace.flagged_bytes(flags)
  }

  // Every ring that still leaks after the changes has a real path around it.
  claim if succeeds {
    shows_rings(trace, trace.schema.flags_for(all_fields(result.changes)), result.unfixed)
  }

  // The report stops at "No rings leak" if the first list is empty, so that mustn't hide a ring.
  claim if succeeds and result.leaks.groups.is_empty() { result.unfixed.leaks.groups.is_empty() }

  // A trace that already uses a freed object gets no advice.
  claim if succeeds { is_safe(trace, trace.schema.flags_for([])) }

  (history, surveyed) =
    parallel.both_complete(() => replay.replay_as_declared(trace), () => survey(trace))
  Survey { groups, is_unreached, reachable_until, influence } = take surveyed
  remaining_bytes = history.survivors.bytes
  had_leaked = first_leak(trace, history, is_unreached)
  leaks = Leaks { stranded: trace.amount_of(had_leaked), groups }
  parts = Parts.new(trace, history, reachable_until, influence, field_limit)

  var search = Search.start(parts)
  loop {
    // `improve` may edit the search, so the changes are held to the choice that was confirmed.
    var chosen = copy search.chosen

    // The search can seldom be improved on, so the review doesn't wait to find out.
    var (unfixed, reviewed) =
      parallel.both_complete(() => confirm(trace, chosen), () => review.review(parts, chosen))
    var newly_stranded = count_stranded(trace, chosen, is_unreached, unfixed)
    if search.improve(parts, unfixed.leaks) { continue }
    if search.settle(parts, newly_stranded.objects > 0) { continue }

    Shortlist { changes, left_out } = shortlist(parts, reviewed.changes, min_bytes)
    if not left_out.is_empty() {
      chosen = all_fields(changes)
      (unfixed, reviewed) = parallel.both_complete(
        () => confirm(trace, chosen),
        () => review.review_list(parts, changes, left_out),
      )
      newly_stranded = count_stranded(trace, chosen, is_unreached, unfixed)
    }

    Review { savings, additions, .. } = take reviewed
    recovered = remaining_bytes - unfixed.bytes_left
    is_same_choice = all_fields(changes).sorted() == chosen.sorted()
    if not is_same_choice or savings.bytes != recovered or promised_bytes(changes) != recovered {
      panic("the changes recover what they promise")
    }

    if not changes.is_empty() and unfixed.leaks.stranded.bytes >= leaks.stranded.bytes {
      panic("the changes make the leak smaller")
    }

    if leaks.groups.is_empty() and not unfixed.leaks.groups.is_empty() {
      panic("a ring is only left if one leaked")
    }

    // Only a change that puts something out of reach can raise the leak.
    var rises = List<Rise>()
    if newly_stranded.objects > 0 or savings.bytes > savings.leaked_bytes {
      sizes = leak_sizes(trace, remaining_bytes, changes)
      if sizes.first() != leaks.stranded.bytes or sizes.last() != unfixed.leaks.stranded.bytes {
        panic("the leak starts and ends at the sizes that were confirmed")
      }

      rises = find_rises(sizes)
    }

    proof order_is_ignored(trace.schema, all_fields(changes), chosen)

    fields = fields_of(unfixed.leaks.groups)
    unasked = Set.of(all_fields(left_out))
    new_fields =
      changeable(trace, fields).filter(field => not additions.has(field) and not unasked.has(field))
    new_additions = judge_additions(trace, history, reachable_until, chosen, new_fields)
    obstacles = Map.of(fields, field => {
      if unasked.has(field) { return (field, Obstacle.left_out) }
      (field, obstacle(additions.get(field), new_additions.get(field)))
    })

    by_run = split_by_run(trace, had_leaked, unfixed.has_leaked, changes)
    return Advice {
      remaining_bytes,
      leaks,
      changes,
      min_bytes,
      left_out,
      savings,
      rises,
      newly_stranded,
      unfixed,
      obstacles,
      by_run,
    }
  }
}

fn split_by_run(trace: Trace, had_leaked: [Bool], has_leaked: [Bool], changes: [Change]) -> ByRun? {
  if trace.runs.size <= 1 { return none }
  ByRun {
    leaked: bytes_by_run(trace, had_leaked),
    unfixed: bytes_by_run(trace, has_leaked),
    testing_runs: count_testing_runs(trace, changes),
  }
}

// What can be learned from the final links, with no replay.
data Survey {
  groups: List<Group>,
  is_unreached: List<Bool>,
  reachable_until: List<Line>,
  influence: Influence,
}

fn survey(trace: Trace) -> Survey {
  claim result.is_unreached == unreached_flags(trace, trace.schema.flags_for([]))

  outline = Outline.of(trace)
  (reachable_until, influence) = parallel.both_complete(
    () => reach.reachable_until(trace, outline),
    () => find_influence(trace, outline, changeable(trace, fields_of(outline.groups))),
  )

  Survey {
    groups: take outline.groups,
    is_unreached: take outline.is_unreached,
    reachable_until,
    influence,
  }
}

// The search is only trusted to propose, so this replays its choice against the whole trace in the
// plain way.
fn confirm(trace: Trace, chosen: Proposal) -> Unfixed {
  claim is_safe(trace, trace.schema.flags_for(chosen))
  claim shows_rings(trace, trace.schema.flags_for(chosen), result)
  claim result.bytes_left == bytes_at_end(trace, trace.schema.flags_for(chosen))
  claim result.has_leaked == leaked_flags(trace, trace.schema.flags_for(chosen))
  claim result.leaks.stranded.bytes == leaked_bytes(trace, trace.schema.flags_for(chosen))

  after = replay.replay(trace, chosen) catch _ { panic("the changes are safe") }
  rings.find_leaks(trace, after, chosen)
}

fn first_leak(trace: Trace, history: History, is_unreached: [Bool]) -> List<Bool> {
  proved require is_timeline(trace, trace.schema.flags_for([]), history.outcome.freed_at)
  proved require is_unreached == unreached_flags(trace, trace.schema.flags_for([]))
  claim result == leaked_flags(trace, trace.schema.flags_for([]))

  find_leaked(trace, history.outcome, is_unreached)
}

// `is_unreached` is for the heap with no changes, and `unfixed` for the one with the chosen fields.
fn count_stranded(
  trace: Trace,
  chosen: Proposal,
  is_unreached: [Bool],
  unfixed: Unfixed,
) -> Amount {
  proved require is_unreached == unreached_flags(trace, trace.schema.flags_for([]))
  proved require unfixed.has_leaked == leaked_flags(trace, trace.schema.flags_for(chosen))
  claim result.objects == stranded_flags(trace, trace.schema.flags_for(chosen)).count(flag => flag)
  claim result.bytes == trace.flagged_bytes(stranded_flags(trace, trace.schema.flags_for(chosen)))

  flags = List.filled_by(is_unreached.size, id => unfixed.has_leaked[id] & (not is_unreached[id]))
  prove flags == stranded_flags(trace, trace.schema.flags_for(chosen))
  trace.amount_of(flags)
}

fn changeable(trace: Trace, fields: [FieldId]) -> List<FieldId> {
  fields.filter(field => trace.schema.fields[field].strength is :strong)
}

fn promised_bytes(changes: [Change]) -> Int { changes.sum(change => change.bytes) }

// Returns none if the replay frees an object before its last use.
fn bytes_left(trace: Trace, weakened: [FieldId]) -> Int? {
  claim (result is not none) == is_safe(trace, trace.schema.flags_for(weakened))
  claim if result is some(bytes) {
    bytes == bytes_at_end(trace, trace.schema.flags_for(weakened))
  }

  outcome = replay.replay(trace, weakened) catch _ { return none }
  outcome.survivors(trace).bytes
}

// Judges fields that weren't candidates, each on top of the chosen ones. They may join parts that
// were separate, so the trace is cut up afresh.
fn judge_additions(
  trace: Trace,
  history: History,
  reachable_until: [Line],
  chosen: Proposal,
  fields: [FieldId],
) -> Map<FieldId, Addition> {
  if fields.is_empty() { return Map() }
  influence = find_influence(trace, Outline.of(trace), (copy chosen + fields).sorted())
  review.review(Parts.new(trace, history, reachable_until, influence), chosen).additions
}

// A field of a ring that's left is judged as a candidate, or as a new field, unless it's fixed.
fn obstacle(as_candidate: Addition?, as_new: Addition?) -> Obstacle {
  match (as_candidate, as_new) {
    (some(:unsafe(free)), _) | (_, some(:unsafe(free))) => :unsafe(free)
    (some(:recovers_leak(effect)), _) => :strands(effect.recovered, effect.stranded)
    (some(:recovers_other(bytes)), _) => if bytes == 0 { :no_gain } else { :other_gain(bytes) }
    (_, some(_)) => :new_ring
    (none, none) => :fixed
  }
}
