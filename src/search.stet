// Chooses which fields to make weak.
//
// A weak field never makes an object live longer. So adding to a proposal never recovers less, and
// never makes an unsafe one safe. The search therefore takes as many fields as are safe together,
// and then gives back those that it can do without. It doesn't go by what each field recovers
// alone, since a ring may only come apart when two or more are weak.
//
// Whether a field is taken or given back only depends on its own part of the trace. So each part is
// searched by itself, and their results are then put in one order.
import parallel
import ./counters { lane_count }
import ./excerpt { Excerpt }
import ./parts { Parts }
import ./rings { Leaks }
import ./schema { FieldId }
import ./sections { Sections }
import ./trials { Proposal, Savings, Verdict, judge, judge_toggles, toggled }

// A safe proposal, and what it recovers.
data Plan { fields: Proposal, leaked_bytes: Int }

// The plan for each of a part's sections, and the fields of those that are needed.
data Share { plans: List<Plan>, needed: Proposal }

pub type Search {
  // This is safe, and would recover fewer leaked bytes without any one of its fields.
  pub readonly chosen: Proposal,
  ranked: List<FieldId>,
  plan: Plan,
  shares: List<Share>,
  // This remembers what `grow` made of a part's order.
  grown: Map<List<FieldId>, List<Plan>> = Map(),
}

pub fn Search.start(parts: Parts) -> Search {
  results = parallel.filled_by(parts.fields.size, part => parts.with_sections(part, sections => {
    candidates = rank(safe_alone(sections))
    ranked = candidates.map(((field, _)) => field)
    plans = grow(sections, ranked)
    needed = shrink(sections, plans, ranked)
    (candidates, Share { plans, needed })
  }))

  ranked = rank(results.flat_map(((candidates, _)) => copy candidates)).map(((field, _)) => field)
  shares = results.map(((_, share)) => share)
  plan = merge(shares.flat_map(share => copy share.plans), ranked)
  Search { chosen: give_back(plan, shares, ranked), ranked, plan, shares }
}

// A field that was taken early may have crowded out one that's worth more. So this gives first
// place to each field that was refused and is still on a ring. It returns false if none does
// better. `leaks` is what leaks with no changes, and `unfixed` is what does with the chosen ones.
pub fn Search.improve(edit self, parts: Parts, leaks: Leaks, unfixed: Leaks) -> Bool {
  before = copy @plan.leaked_bytes
  if @plan.fields.size == @ranked.size or before == leaks.stranded.bytes { return false }

  ranks = Map.of_pairs(List.filled_by(@ranked.size, index => (@ranked[index], index)))
  for group in unfixed.groups {
    on_ring = group.fields.filter(field => ranks.has(field)).sorted_by(field => ranks[field])
    for field in on_ring {
      if @plan.fields.has(field) { continue }

      // What was needed comes next, so that it's all kept if none of it conflicts with this field.
      var order = Set.of([field])
      order.extend(@chosen)
      order.extend(on_ring)
      order.extend(@ranked)
      @attempt(parts, order.keys())
    }
  }

  @plan.leaked_bytes > before
}

// Grows a new plan in this order, and adopts it if it recovers more.
fn Search.attempt(edit self, parts: Parts, order: [FieldId]) {
  orders = parts.split(order)
  plans = parallel.filled_by(orders.size, part => {
    if @grown.get(orders[part]) is some(known) { return copy known }
    parts.with_sections(part, sections => grow(sections, orders[part]))
  })

  for part, own in plans { _ = @grown.get_or_insert_by(orders[part], () => copy own) }
  if plans.sum(own => own.sum(plan => plan.leaked_bytes)) <= @plan.leaked_bytes { return }

  ranked = parts.split(@ranked)
  @shares = parallel.filled_by(plans.size, part => {
    if fields_in(plans[part]) == fields_in(@shares[part].plans) { return copy @shares[part] }
    needed = parts.with_sections(part, sections => shrink(sections, plans[part], ranked[part]))
    Share { plans: plans[part], needed }
  })

  @plan = merge(plans.flatten(), order)
  @chosen = give_back(@plan, @shares, @ranked)
}

fn fields_in(plans: [Plan]) -> Set<FieldId> { Set.of(plans.flat_map(plan => copy plan.fields)) }

// Puts the sections' plans together, with their fields in this order.
fn merge(plans: [Plan], order: [FieldId]) -> Plan {
  taken = fields_in(plans)
  Plan {
    fields: order.filter(field => taken.has(field)),
    leaked_bytes: plans.sum(plan => plan.leaked_bytes),
  }
}

// Removes the fields that no part needs, worst first. The order that this leaves decides which of
// two fields gives way in `improve`.
fn give_back(plan: Plan, shares: [Share], ranked: [FieldId]) -> Proposal {
  needed = Set.of(shares.flat_map(share => copy share.needed))
  var kept = Set.of(plan.fields)
  for field in reverse ranked {
    if not needed.has(field) { _ = kept.swap_remove(field) }
  }

  kept.keys()
}

fn safe_alone(sections: Sections) -> List<(FieldId, Savings)> {
  judge_toggles(sections, []).filter_map((field, verdict) => {
    if verdict is :safe(savings) { (field, savings) } else { none }
  })
}

// The best field frees the fewest objects that the program could still reach, which favors a
// pointer back to an owner over one from it.
fn rank(take candidates: List<(FieldId, Savings)>) -> List<(FieldId, Savings)> {
  candidates.sorted_by(((field, savings)) => (savings.early_frees, -savings.leaked_bytes, field))
}

// Takes each field in turn, if it's safe along with those already taken.
fn grow(sections: Sections, order: [FieldId]) -> List<Plan> {
  toggle_everywhere(
    sections,
    sections.excerpts.map(_ => Plan { fields: [], leaked_bytes: 0 }),
    order,
  )
}

// Gives back each field in turn, worst first, if that loses nothing.
fn shrink(sections: Sections, plans: [Plan], ranked: [FieldId]) -> Proposal {
  taken = fields_in(plans)
  worst_first = ranked.filter(field => taken.has(field)).reversed()
  fields_in(toggle_everywhere(sections, copy plans, worst_first)).keys()
}

// Each section toggles its own fields, up to the next one that's shared. All that share it have to
// accept that one.
fn toggle_everywhere(sections: Sections, take start: List<Plan>, fields: [FieldId]) -> List<Plan> {
  var plans = start, rest = fields
  loop {
    count = rest.find_where(field => sections.homes_of(field).size > 1) else rest.size
    own = sections.split(rest[..count])
    plans.parallel_each(
      (index, edit plan) => toggle_in_turn(sections.excerpts[index], edit plan, own[index])
    )

    field = rest.get(count) else return plans
    rest = rest[count + 1..]
    homes = sections.homes_of(field)
    accepted = parallel
      .map(homes, home => {
        proposal = toggled(plans[home].fields, [field])
        verdict = judge(sections.excerpts[home], 1, _ => copy proposal)[0]
        plans[home].at_least_as_good(verdict)
          .map(leaked_bytes => Plan { fields: proposal, leaked_bytes })
      })
      .filter_map(plan => copy plan)

    if accepted.size < homes.size { continue }
    for at, home in homes { plans[home] = accepted[at] }
  }
}

// Adds or removes each field in turn, unless that's unsafe or recovers less. Either all the fields
// have to be in the plan, or none, so that a toggle that's refused now would be refused later too.
fn toggle_in_turn(excerpt: Excerpt, edit plan: Plan, fields: [FieldId]) {
  // Most of a plan's fields are needed, so it's quicker to rule those out first.
  is_giving_back = plan.fields.has(fields.first() else return)
  likely = if is_giving_back { hopeful(excerpt, plan, fields) } else { copy fields }
  for window in likely.chunks(4 * lane_count) {
    var pending = copy window
    while not pending.is_empty() {
      // One round of replays finds how long a run of toggles is accepted.
      var accepted = 0
      for verdict in judge(excerpt, pending.size, last => toggled(plan.fields, pending[..=last])) {
        plan.leaked_bytes = plan.at_least_as_good(verdict) else break
        accepted += 1
      }

      plan.fields = toggled(plan.fields, pending[..accepted])
      if accepted == pending.size { break }
      pending = hopeful(excerpt, plan, pending[accepted + 1..])
    }
  }
}

// Leaves out the toggles that are already sure to be refused.
fn hopeful(excerpt: Excerpt, plan: Plan, fields: [FieldId]) -> List<FieldId> {
  var remaining = List<FieldId>()
  for index, verdict in judge(excerpt, fields.size, at => toggled(plan.fields, [fields[at]])) {
    if plan.at_least_as_good(verdict) is not none { remaining.push(fields[index]) }
  }

  remaining
}

// Returns the leaked bytes that a verdict recovers, if it's safe and no worse than this plan.
fn Plan.at_least_as_good(self, verdict: Verdict) -> Int? {
  :safe(savings) = verdict else return none
  if savings.leaked_bytes >= @leaked_bytes { savings.leaked_bytes } else { none }
}
