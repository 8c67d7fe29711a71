// Chooses which fields to make weak.
//
// A weak field never makes an object live longer. So adding to a proposal never recovers less, and
// never makes an unsafe one safe. The search therefore takes as many fields as are safe together,
// and then gives back those that it can do without. It doesn't go by what each field recovers
// alone, since a ring may only come apart when two or more are weak.
//
// Whether a field is taken or given back only depends on its own part of the trace. So each part is
// searched by itself, and their results are then put in one order.
import parallel
import ./counters { lane_count }
import ./parts { Excerpt, Parts }
import ./rings { Leaks }
import ./schema { FieldId }
import ./trials { Proposal, Savings, Verdict, judge }

// A safe proposal, and what it recovers.
data Plan { fields: Proposal, leaked_bytes: Int }

// One part's plan, and the fields of it that are needed.
data Share { plan: Plan, needed: Proposal }

pub type Search {
  // This is safe, and would recover fewer leaked bytes without any one of its fields.
  pub readonly chosen: Proposal,
  ranked: List<FieldId>,
  plan: Plan,
  shares: List<Share>,
  grown: Map<List<FieldId>, Plan> = Map(),  // This remembers what `grow` made of a part's order.
}

pub fn Search.start(parts: Parts) -> Search {
  results = parallel.filled_by(parts.fields.size, part => {
    excerpt = parts.excerpt(part)
    candidates = rank(safe_alone(excerpt, parts.fields[part]))
    ranked = candidates.map(((field, _)) => field)
    plan = grow(excerpt, ranked)
    needed = shrink(excerpt, plan, ranked)
    (candidates, Share { plan, needed })
  })

  ranked = rank(results.flat_map(((candidates, _)) => copy candidates)).map(((field, _)) => field)
  shares = results.map(((_, share)) => share)
  plan = merge(shares.map(share => share.plan), ranked)
  Search { chosen: give_back(plan, shares, ranked), ranked, plan, shares }
}

// A field that was taken early may have crowded out one that's worth more. So this gives first
// place to each field that was refused and is still on a ring. It returns false if none does
// better. `leaks` is what leaks with no changes, and `unfixed` is what does with the chosen ones.
pub fn Search.improve(edit self, parts: Parts, leaks: Leaks, unfixed: Leaks) -> Bool {
  before = copy @plan.leaked_bytes
  if @plan.fields.size == @ranked.size or before == leaks.stranded.bytes { return false }

  ranks = Map.of_pairs(List.filled_by(@ranked.size, index => (@ranked[index], index)))
  for group in unfixed.groups {
    on_ring = group.fields.filter(field => ranks.has(field)).sorted_by(field => ranks[field])
    for field in on_ring {
      if @plan.fields.has(field) { continue }

      // What was needed comes next, so that it's all kept if none of it conflicts with this field.
      var order = Set.of([field])
      order.extend(@chosen)
      order.extend(on_ring)
      order.extend(@ranked)
      @attempt(parts, order.keys())
    }
  }

  @plan.leaked_bytes > before
}

// Grows a new plan in this order, and adopts it if it recovers more.
fn Search.attempt(edit self, parts: Parts, order: [FieldId]) {
  orders = parts.split(order)
  plans = parallel.filled_by(orders.size, part => {
    if @grown.get(orders[part]) is some(known) { return copy known }
    grow(parts.excerpt(part), orders[part])
  })

  for part, plan in plans { _ = @grown.get_or_insert_by(orders[part], () => copy plan) }
  if plans.sum(plan => plan.leaked_bytes) <= @plan.leaked_bytes { return }

  ranked = parts.split(@ranked)
  @shares = parallel.filled_by(plans.size, part => {
    plan = plans[part]
    if plan.fields.sorted() == @shares[part].plan.fields.sorted() { return copy @shares[part] }
    Share { plan, needed: shrink(parts.excerpt(part), plan, ranked[part]) }
  })

  @plan = merge(plans, order)
  @chosen = give_back(@plan, @shares, @ranked)
}

// Puts the parts' plans together, with their fields in this order.
fn merge(plans: [Plan], order: [FieldId]) -> Plan {
  taken = Set.of(plans.flat_map(plan => copy plan.fields))
  Plan {
    fields: order.filter(field => taken.has(field)),
    leaked_bytes: plans.sum(plan => plan.leaked_bytes),
  }
}

// Removes the fields that no part needs, worst first. The order that this leaves decides which of
// two fields gives way in `improve`.
fn give_back(plan: Plan, shares: [Share], ranked: [FieldId]) -> Proposal {
  needed = Set.of(shares.flat_map(share => copy share.needed))
  var kept = Set.of(plan.fields)
  for field in reverse ranked {
    if not needed.has(field) { _ = kept.swap_remove(field) }
  }

  kept.keys()
}

fn safe_alone(excerpt: Excerpt, fields: [FieldId]) -> List<(FieldId, Savings)> {
  var candidates = List<(FieldId, Savings)>()
  for index, verdict in judge(excerpt, fields.size, at => [fields[at]]) {
    if verdict is :safe(savings) { candidates.push((fields[index], savings)) }
  }

  candidates
}

// The best field frees the fewest objects that the program could still reach, which favors a
// pointer back to an owner over one from it.
fn rank(take candidates: List<(FieldId, Savings)>) -> List<(FieldId, Savings)> {
  candidates.sorted_by(((field, savings)) => (savings.early_frees, -savings.leaked_bytes, field))
}

// Takes each field in turn, if it's safe along with those already taken.
fn grow(excerpt: Excerpt, order: [FieldId]) -> Plan {
  toggle_in_turn(excerpt, Plan { fields: [], leaked_bytes: 0 }, order)
}

// Gives back each field in turn, worst first, if that loses nothing.
fn shrink(excerpt: Excerpt, plan: Plan, ranked: [FieldId]) -> Proposal {
  taken = Set.of(plan.fields)
  worst_first = ranked.filter(field => taken.has(field)).reversed()
  toggle_in_turn(excerpt, plan, hopeful(excerpt, plan, worst_first)).fields
}

// Adds or removes each field in turn, unless that's unsafe or recovers less. Either all the fields
// have to be in the plan, or none, so that a toggle that's refused now would be refused later too.
fn toggle_in_turn(excerpt: Excerpt, take start: Plan, fields: [FieldId]) -> Plan {
  var plan = start
  for window in fields.chunks(lane_count) {
    var pending = copy window
    while not pending.is_empty() {
      // One replay finds how long a run of toggles is accepted.
      var accepted = 0
      for verdict in judge(excerpt, pending.size, last => toggled(plan.fields, pending[..=last])) {
        plan.leaked_bytes = plan.at_least_as_good(verdict) else break
        accepted += 1
      }

      plan.fields = toggled(plan.fields, pending[..accepted])
      if accepted == pending.size { break }
      pending = hopeful(excerpt, plan, pending[accepted + 1..])
    }
  }

  plan
}

// Leaves out the toggles that are already sure to be refused.
fn hopeful(excerpt: Excerpt, plan: Plan, fields: [FieldId]) -> List<FieldId> {
  var remaining = List<FieldId>()
  for index, verdict in judge(excerpt, fields.size, at => toggled(plan.fields, [fields[at]])) {
    if plan.at_least_as_good(verdict) is not none { remaining.push(fields[index]) }
  }

  remaining
}

// Returns the leaked bytes that a verdict recovers, if it's safe and no worse than this plan.
fn Plan.at_least_as_good(self, verdict: Verdict) -> Int? {
  :safe(savings) = verdict else return none
  if savings.leaked_bytes >= @leaked_bytes { savings.leaked_bytes } else { none }
}

pub fn toggled(proposal: [FieldId], fields: [FieldId]) -> Proposal {
  var result = copy proposal
  for field in fields {
    if result.find(field) is some(at) { result.swap_remove(at) } else { result.push(field) }
  }

  result
}
