// Turns a trace into advice: what leaks, what to change, and what that leaves.
import parallel
import ./changes { Change, all_fields }
import ./choice { Choice, choose, examine }
import ./components { Group }
import ./counting { bytes_at_end, is_safe }
import ./influence { Influence, find_influence }
import ./leaking { leaked_bytes, leaked_flags, stranded_flags, unreached_flags }
import ./obstacles { Obstacle, find_obstacles }
import ./outline { Outline }
import ./parts { Parts }
import ./reach
import ./replay { History, is_timeline }
import ./review { review_list }
import ./rings { Leaks, Unfixed, fields_of, find_leaked, shows_rings }
import ./rises { Rise, find_rises, leak_sizes }
import ./runs { bytes_by_run, count_testing_runs, splits_by_run }
import ./schema { FieldId, order_is_ignored }
import ./sections { usual_field_limit }
import ./shortlist { Shortlist, shortlist }
import ./trace { Amount, Line, Trace }
import ./trials { Savings }

pub data Advice {
  remaining_bytes: Int,  // This is what's left at the end with no changes.
  leaks: Leaks,
  changes: List<Change>,
  min_bytes: Int,
  left_out: List<Change>,  // These recover fewer bytes than that, on the list that has them all.
  savings: Savings,        // This is for all the changes together.
  rises: List<Rise>,
  stranded: Amount,  // This is in reach with no changes, and leaks with them.
  unfixed: Unfixed,
  obstacles: Map<FieldId, Obstacle>,
  by_run: ByRun?,  // This is none unless there are several runs.
}

// The first two have the size of each run's leak, and the last has a count for each change.
pub data ByRun { leaked: List<Int>, unfixed: List<Int>, testing_runs: List<Int> }

// The limit only changes how the work is divided. Every change recovers at least 1 byte.
pub fn advise(trace: Trace, field_limit: Int = usual_field_limit, min_bytes: Int = 1) -> Advice {
  // The changes' own figures add up to the total.
  claim if succeeds { promised_bytes(result.changes) == result.savings.bytes }

  // With the changes, reference counting frees no object before its last use, and the total is the
  // bytes that are no longer left at the end.
  claim if succeeds {
    is_weak = trace.schema.flags_for(all_fields(result.changes))
    is_safe(trace, is_weak)
      and result.remaining_bytes == bytes_at_end(trace, trace.schema.flags_for([]))
      and result.savings.bytes == result.remaining_bytes - bytes_at_end(trace, is_weak)
  }

  // The leak's two sizes are exact, and any changes make it smaller.
  claim if succeeds {
    before = leaked_bytes(trace, trace.schema.flags_for([]))
    after = leaked_bytes(trace, trace.schema.flags_for(all_fields(result.changes)))
    result.leaks.total.bytes == before
      and result.unfixed.leaks.total.bytes == after
      and (result.changes.is_empty() or after < before)
  }

  // With several runs, each one's two sizes are those of its own objects, and they add up to these.
  claim if succeeds { (result.by_run is not none) == (trace.runs.size > 1) }
  claim if succeeds and result.by_run is some(by_run) {
    is_weak = trace.schema.flags_for(all_fields(result.changes))
    splits_by_run(trace, leaked_flags(trace, trace.schema.flags_for([])), by_run.leaked)
      and splits_by_run(trace, leaked_flags(trace, is_weak), by_run.unfixed)
  }

  // What they strand is counted exactly.
  claim if succeeds {
    flags = stranded_flags(trace, trace.schema.flags_for(all_fields(result.changes)))
    result.stranded.objects == flags.count(flag => flag)
      and result.stranded.bytes == trace.flagged_bytes(flags)
  }

  // Every ring that still leaks after the changes has a real path around it.
  claim if succeeds {
    shows_rings(trace, trace.schema.flags_for(all_fields(result.changes)), result.unfixed)
  }

  // The report stops at "No rings leak" if the first list is empty, so that mustn't hide a ring.
  claim if succeeds and result.leaks.groups.is_empty() { result.unfixed.leaks.groups.is_empty() }

  // A trace that already uses a freed object gets no advice.
  claim if succeeds { is_safe(trace, trace.schema.flags_for([])) }

  (history, surveyed) =
    parallel.both_complete(() => replay.replay_as_declared(trace), () => survey(trace))
  Survey { groups, is_unreached, reachable_until, influence } = take surveyed
  remaining_bytes = history.survivors.bytes
  had_leaked = first_leak(trace, history, is_unreached)
  leaks = Leaks { total: trace.amount_of(had_leaked), groups }
  parts = Parts.new(trace, history, reachable_until, influence, field_limit)

  usual = choose(trace, parts, is_unreached)
  Shortlist { changes, left_out } = shortlist(parts, usual.review.changes, min_bytes)
  choice = if left_out.is_empty() {
    take usual
  } else {
    examine(trace, is_unreached, all_fields(changes), () => review_list(parts, changes, left_out))
  }

  check_promises(remaining_bytes, leaks, changes, choice)
  proof order_is_ignored(trace.schema, all_fields(changes), choice.fields)

  rises = checked_rises(trace, remaining_bytes, leaks, changes, choice)
  obstacles = find_obstacles(trace, history, reachable_until, choice, left_out)
  by_run = split_by_run(trace, had_leaked, choice.unfixed.has_leaked, changes)
  Advice {
    remaining_bytes,
    leaks,
    changes,
    min_bytes,
    left_out,
    savings: choice.review.savings,
    rises,
    stranded: choice.stranded,
    unfixed: take choice.unfixed,
    obstacles,
    by_run,
  }
}

// The review and the first list of rings aren't proved, so the claims on `advise` rest on these.
fn check_promises(remaining_bytes: Int, leaks: Leaks, changes: [Change], choice: Choice) {
  recovered = remaining_bytes - choice.unfixed.bytes_left
  if all_fields(changes).sorted() != choice.fields.sorted()
      or choice.review.savings.bytes != recovered
      or promised_bytes(changes) != recovered {
    panic("the changes recover what they promise")
  }

  if not changes.is_empty() and choice.unfixed.leaks.total.bytes >= leaks.total.bytes {
    panic("the changes make the leak smaller")
  }

  if leaks.groups.is_empty() and not choice.unfixed.leaks.groups.is_empty() {
    panic("a ring is only left if one leaked")
  }
}

fn checked_rises(
  trace: Trace,
  remaining_bytes: Int,
  leaks: Leaks,
  changes: [Change],
  choice: Choice,
) -> List<Rise> {
  // Only a change that puts something out of reach can raise the leak.
  savings = choice.review.savings
  if choice.stranded.objects == 0 and savings.bytes <= savings.leaked_bytes { return [] }

  sizes = leak_sizes(trace, remaining_bytes, changes)
  if sizes.first() != leaks.total.bytes or sizes.last() != choice.unfixed.leaks.total.bytes {
    panic("the leak starts and ends at the sizes that were confirmed")
  }

  find_rises(sizes)
}

fn split_by_run(trace: Trace, had_leaked: [Bool], has_leaked: [Bool], changes: [Change]) -> ByRun? {
  if trace.runs.size <= 1 { return none }
  ByRun {
    leaked: bytes_by_run(trace, had_leaked),
    unfixed: bytes_by_run(trace, has_leaked),
    testing_runs: count_testing_runs(trace, changes),
  }
}

// What can be learned from the final links, with no replay.
data Survey {
  groups: List<Group>,
  is_unreached: List<Bool>,
  reachable_until: List<Line>,
  influence: Influence,
}

fn survey(trace: Trace) -> Survey {
  claim result.is_unreached == unreached_flags(trace, trace.schema.flags_for([]))

  outline = Outline.of(trace)
  (reachable_until, influence) = parallel.both_complete(
    () => reach.reachable_until(trace, outline),
    () => find_influence(trace, outline, trace.schema.changeable(fields_of(outline.groups))),
  )

  Survey {
    groups: take outline.groups,
    is_unreached: take outline.is_unreached,
    reachable_until,
    influence,
  }
}

fn first_leak(trace: Trace, history: History, is_unreached: [Bool]) -> List<Bool> {
  proved require is_timeline(trace, trace.schema.flags_for([]), history.outcome.freed_at)
  proved require is_unreached == unreached_flags(trace, trace.schema.flags_for([]))
  claim result == leaked_flags(trace, trace.schema.flags_for([]))

  find_leaked(trace, history.outcome, is_unreached)
}

fn promised_bytes(changes: [Change]) -> Int { changes.sum(change => change.bytes) }
