// Chooses which fields to make weak, with one list for the whole trace.
import ./pruning { all_links, is_spare, leak_size, prune, without_cutting }
import ./replay
import ./rings { Leaks }
import ./schema { FieldId }
import ./trials { Proposal, Savings, Trials, Verdict }

// Returns a safe proposal that makes the leak smaller, and needs every one of its fields.
pub fn choose(trials: Trials, leaks: Leaks) -> Proposal {
  ranked = rank_candidates(trials, leaks)
  first = recover_most(trials, leaks, ranked)
  if trials.stranded_between([], first).objects == 0 { return first }

  turned_down = prune(trials, first).turned_down
  second = recover_most(trials, leaks, ranked.filter(field => not turned_down.has(field)))
  settled(trials, ranked, second)
}

// Prunes the fields, and then takes any others that don't make the leak larger, and so on.
fn settled(trials: Trials, ranked: [FieldId], fields: Proposal) -> Proposal {
  var chosen = prune(trials, fields).kept, barred = List<FieldId>()
  for _ in 0..16 {
    (first, now) = (trials.fates([]), trials.fates(without_cutting(trials, chosen)))
    holding = all_links(trials)
      .filter(link => now[link.owner] is not :freed and first[link.target] is :leaked)
      .map(link => link.field)
    offered = ranked
      .filter(field => holding.has(field) and not chosen.has(field) and not barred.has(field))
      .filter(field => trials.verdict(copy chosen + [field]) is :safe(_))
      .sorted_by(field => leak_size(trials, copy chosen + [field]))

    var more = copy chosen
    for field in grow(trials, copy chosen + offered).fields[chosen.size..] {
      if leak_size(trials, copy more + [field]) <= leak_size(trials, more) { more.push(field) }
    }

    pruned = prune(trials, more)
    failed = pruned.turned_down.filter(field => not chosen.has(field))
    if pruned.kept == chosen and failed.is_empty() { break }
    barred.extend(failed)
    chosen = pruned.kept
  }

  topped_up(trials, ranked, chosen)
}

// Takes any one more field that leaves none to spare, until there's no such field.
fn topped_up(trials: Trials, ranked: [FieldId], start: Proposal) -> Proposal {
  var chosen = copy start
  gainful = ranked
    .filter(field => not start.has(field) and trials.verdict(copy start + [field]) is :safe(_))
    .filter(field => not is_spare(trials, copy start + [field], field))
  for field in gainful.sorted_by(field => leak_size(trials, copy start + [field])) {
    more = copy chosen + [field]
    if trials.verdict(more) is :safe(_) and not more.any(each => is_spare(trials, more, each)) {
      chosen = more
    }
  }

  if chosen == start { chosen } else { topped_up(trials, ranked, chosen) }
}

// Returns a safe proposal, which would recover fewer leaked bytes without any one of its fields.
fn recover_most(trials: Trials, leaks: Leaks, ranked: [FieldId]) -> Proposal {
  var plan = grow(trials, ranked)
  loop {
    needed = shrink(trials, plan, ranked)
    chosen = ranked.filter(field => needed.has(field))
    if plan.fields.size == ranked.size or plan.leaked_bytes == leaks.total.bytes { return chosen }

    plan = improve(trials, plan, chosen, ranked) else return chosen
  }
}

// A field that was taken early may have crowded out one that's worth more. So this gives first
// place to each field that was refused and is still on a ring. It returns none if none does better.
//
// Every attempt gets its turn here. `improved_share` in ../swaps.stet skips some that repeat an
// earlier one, so look there first if the two advisers ever choose differently.
fn improve(trials: Trials, plan: Plan, chosen: Proposal, ranked: [FieldId]) -> Plan? {
  outcome = replay.replay(trials.trace, chosen) catch _ { panic("the chosen fields are safe") }
  var best = copy plan
  for group in rings.find_leaks(trials.trace, outcome, chosen).groups {
    on_ring = ranked.filter(field => group.fields.has(field))
    for field in on_ring {
      if plan.fields.has(field) { continue }

      // What was needed comes next, so that it's all kept if none of it conflicts with this field.
      for second in [copy chosen, chosen.reversed()] {
        attempt = grow(trials, Set.of([field] + second + on_ring + ranked).keys())
        if attempt.leaked_bytes > plan.leaked_bytes {
          best = adopt(trials, best, plan, attempt, ranked)
        }
      }
    }
  }

  if best.leaked_bytes == plan.leaked_bytes { return none }

  // This goes on until the plan is the one that grows from the fields that it needs.
  loop {
    next = grow(trials, Set.of(shrink(trials, best, ranked) + ranked).keys())
    if next.fields.sorted() == best.fields.sorted() { return best }
    best = next
  }
}

// The best so far takes on whatever the attempt does that the plan doesn't, if that's better still.
fn adopt(trials: Trials, best: Plan, plan: Plan, attempt: Plan, ranked: [FieldId]) -> Plan {
  fields = ranked.filter(field => {
    is_taken = attempt.fields.has(field)
    if is_taken == plan.fields.has(field) { best.fields.has(field) } else { is_taken }
  })

  :safe(savings) = trials.verdict(fields) else return best
  if savings.leaked_bytes > best.leaked_bytes {
    Plan { fields, leaked_bytes: savings.leaked_bytes }
  } else {
    best
  }
}

// Returns the rings' fields that are safe to change, best first. The best frees the fewest objects
// that the program could still reach, which favors a pointer back to an owner over one from it.
fn rank_candidates(trials: Trials, leaks: Leaks) -> List<FieldId> {
  fields = leaks.fields().filter(field => trials.trace.schema.fields[field].strength is :strong)

  var candidates = List<(FieldId, Savings)>()
  for index, verdict in trials.judge(fields.map(field => [field])) {
    if verdict is :safe(savings) { candidates.push((fields[index], savings)) }
  }

  candidates.sort_by(((_, savings)) => (savings.freed_in_reach, -savings.leaked_bytes))
  candidates.map(((field, _)) => field)
}

// A safe proposal, and what it recovers.
data Plan { fields: Proposal, leaked_bytes: Int }

// Takes each field in turn, if it's safe along with those already taken.
fn grow(trials: Trials, order: [FieldId]) -> Plan {
  toggle_in_turn(trials, Plan { fields: [], leaked_bytes: 0 }, order)
}

// Gives back each field in turn, worst first, if that loses nothing.
fn shrink(trials: Trials, plan: Plan, ranked: [FieldId]) -> Proposal {
  taken = Set.of(plan.fields)
  toggle_in_turn(trials, plan, ranked.filter(field => taken.has(field)).reversed()).fields
}

// Adds or removes each field in turn, unless that's unsafe or recovers less.
fn toggle_in_turn(trials: Trials, take start: Plan, fields: [FieldId]) -> Plan {
  var plan = start
  for field in fields {
    proposal = toggled(plan.fields, field)
    leaked_bytes = plan.at_least_as_good(trials.verdict(proposal)) else continue
    plan = Plan { fields: proposal, leaked_bytes }
  }

  plan
}

// Returns the leaked bytes that a verdict recovers, if it's safe and no worse than this plan.
fn Plan.at_least_as_good(self, verdict: Verdict) -> Int? {
  :safe(savings) = verdict else return none
  if savings.leaked_bytes >= @leaked_bytes { savings.leaked_bytes } else { none }
}

fn toggled(proposal: [FieldId], field: FieldId) -> Proposal {
  var result = copy proposal
  if result.find(field) is some(at) { result.swap_remove(at) } else { result.push(field) }
  result
}
