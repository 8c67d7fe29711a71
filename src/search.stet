// Chooses which fields to make weak.
//
// A weak field never makes an object live longer. So adding to a proposal never recovers less, and
// never makes an unsafe one safe. The search therefore takes as many fields as are safe together,
// and then gives back those that it can do without. It doesn't go by what each field recovers
// alone, since a ring may only come apart when two or more are weak.
//
// That only counts what's recovered. If the choice strands anything, the search is run once more,
// without the fields that didn't make the leak smaller. That choice is then settled by the size of
// the leak, with all the fields.
//
// Whether a field is taken or given back only depends on its own part of the trace. So each part is
// searched by itself.
import parallel
import ./conflicts { Conflicts, Unsafe, batch_size }
import ./counters { lane_count }
import ./excerpt { Excerpt }
import ./offers { topped_up, worth_offering }
import ./parts { Parts }
import ./pruning { prune }
import ./rings { Leaks }
import ./schema { FieldId }
import ./sections { Sections }
import ./trials { Proposal, Savings, judge_toggles, judge_whole }
import ./turns { Growth, grow, shrink }

// A safe proposal, and what it recovers.
data Plan { fields: Proposal, leaked_bytes: Int }

// A part's fields that are safe alone, best first. Its plan is what `grow` makes of the fields that
// the plan needs, and then the rest. The needed ones are in the order of their ranks.
data Share { ranked: List<FieldId>, plan: Growth, needed: Proposal }

pub type Search {
  // This is safe, and would recover fewer leaked bytes without any one of its fields.
  pub readonly chosen: Proposal,
  shares: List<Share>,
  stage: Stage,
}

// The second search has fewer fields, so this keeps all of each part's.
type Stage = first | second(ranked: List<List<FieldId>>) | settled

pub fn Search.start(parts: Parts) -> Search {
  Search.of(parallel.filled_by(parts.fields.size, part => parts.with_sections(part, sections => {
    Share.of(sections, rank(safe_alone(sections)))
  })))
}

fn Search.of(take shares: List<Share>, take stage: Stage = :first) -> Search {
  Search { chosen: shares.flat_map(share => copy share.needed), shares, stage }
}

fn Share.of(sections: Sections, ranked: [FieldId]) -> Share {
  plan = grow(sections, ranked)
  Share { ranked, needed: shrink(sections, plan.taken), plan }
}

// A field that was refused, and the ranked fields of a ring that it's still on.
data Contender { field: FieldId, on_ring: List<FieldId> }

// A field that was taken early may have crowded out one that's worth more. So this gives first
// place to each field that was refused and is still on a ring. It returns false if none does
// better. `unfixed` is what leaks with the chosen fields.
pub fn Search.improve(edit self, parts: Parts, unfixed: Leaks) -> Bool {
  if @stage is :settled { return false }

  // A ring's candidates can all affect its members, so they're in one part.
  var rings = List.filled(@shares.size, List<List<FieldId>>())
  for group in unfixed.groups {
    if group.fields.filter_map(field => parts.part_of(field)).first() is some(part) {
      rings[part].push(group.fields)
    }
  }

  improved = parallel.filled_by(@shares.size, part => {
    contenders = @shares[part].contenders_on(rings[part])
    if contenders.is_empty() { return none }
    parts.with_sections(part, sections => @shares[part].improved(sections, contenders))
  })

  if improved.all(share => share is none) { return false }
  shares = List.filled_by(improved.size, part => improved[part] else @shares[part])
  self = Search.of(shares, @stage)
  true
}

// Takes a choice that can't be improved to its next stage. Returns false if the choice is final.
pub fn Search.settle(edit self, parts: Parts, strands_anything: Bool) -> Bool {
  match copy @stage {
    :first if strands_anything => {
      shares = parallel.filled_by(@shares.size, part => {
        parts.with_sections(part, sections => @shares[part].without_turned_down(sections))
      })

      self = Search.of(shares, :second(@shares.map(share => copy share.ranked)))
    }
    :second(ranked) => {
      choices = parallel.filled_by(@shares.size, part => {
        parts.with_sections(part, sections => settled(sections, ranked[part], @shares[part].needed))
      })

      (@chosen, @stage) = (choices.flatten(), :settled)
    }
    :first | :settled => return false
  }

  true
}

fn Share.without_turned_down(self, sections: Sections) -> Share {
  turned_down = Set.of(prune(sections, @needed).turned_down)
  if turned_down.is_empty() { return self }
  Share.of(sections, @ranked.filter(field => not turned_down.has(field)))
}

// It seldom takes more than three rounds, but nothing else says that they end.
const settling_rounds = 16

// Prunes the fields, and then gives the others a chance to make the leak smaller still.
fn settled(sections: Sections, ranked: [FieldId], fields: Proposal) -> Proposal {
  var chosen = prune(sections, fields).kept, barred = Set<FieldId>()
  for _ in 0..settling_rounds {
    allowed = worth_offering(sections, chosen).difference(barred)
    offered = pruning.best_first(sections, chosen, ranked.filter(field => allowed.has(field)))
    if offered.is_empty() { break }

    // A field that gains nothing is taken too, since a ring may need two or more.
    safe = Set.of(grow(sections, copy chosen + offered.map(toggle => toggle.field)).taken)
    added = pruning.toggle_in_turn(
      sections,
      chosen,
      offered.filter(toggle => safe.has(toggle.field)),
      toggle => toggle.gain >= 0,
    )
    if added.is_empty() { break }

    // What a new field strands may only be freed by one that it makes needless. Both are then given
    // back, so the new one is barred, and the other comes back in the next round.
    pruned = prune(sections, copy chosen + added.map(toggle => toggle.field))
    failed = pruned.turned_down.filter(field => allowed.has(field))
    if pruned.kept == chosen and failed.is_empty() { break }
    barred.extend(failed)
    chosen = pruned.kept
  }

  // A field may have been barred for what it only did along with others.
  topped_up(sections, ranked, chosen)
}

fn Share.contenders_on(self, rings: [List<FieldId>]) -> List<Contender> {
  taken = Set.of(@plan.taken)
  ranks = Map.of_pairs(List.filled_by(@ranked.size, index => (@ranked[index], index)))
  rings.flat_map(fields => {
    on_ring = fields.filter(field => ranks.has(field)).sorted_by(field => ranks[field])
    on_ring.filter(field => not taken.has(field)).map(field => Contender { field, on_ring })
  })
}

// What a contender's plan has that the part's own doesn't, and the other way round.
data Swap { added: Proposal, removed: Proposal }

// The contenders are all tried side by side against the same plan. The swaps that do better are
// then made in turn, if they still do.
fn Share.improved(self, sections: Sections, contenders: [Contender]) -> Share? {
  taken = Set.of(@plan.taken)
  current = Plan.of(sections, @plan.taken)
  var conflicts = Conflicts.new()
  if is_worth_learning(contenders.size, @ranked.size) {
    conflicts.explain(sections, @plan, learning_steps)
  }

  var swaps = List<Swap>()
  for batch in contenders.chunks(batch_size) {
    orders = batch.flat_map(contender => @orders_for(contender))
    for plan in grow_each(sections, edit conflicts, orders) {
      if plan.leaked_bytes <= current.leaked_bytes { continue }
      own = Set.of(plan.fields)
      swaps.push_unique(Swap {
        added: own.difference(taken).keys(),
        removed: taken.difference(own).keys(),
      })
    }
  }

  if swaps.is_empty() { return none }

  var best = current
  for swap in swaps {
    fields = Set.of(copy best.fields + swap.added).difference(Set.of(swap.removed)).keys()
    :safe(savings) = judge_whole(sections, Set(), [fields])[0] else continue
    if savings.leaked_bytes > best.leaked_bytes {
      best = Plan { fields, leaked_bytes: savings.leaked_bytes }
    }
  }

  Share.around(sections, @ranked, best.fields)
}

// What was needed comes second, so that it's all kept if none of it conflicts. If some has to give
// way, that's the worst ranked in one order, and the best in the other.
fn Share.orders_for(self, contender: Contender) -> List<List<FieldId>> {
  [copy @needed, @needed.reversed()].map(needed => {
    var order = Set.of([contender.field])
    order.extend(needed)
    order.extend(contender.on_ring)
    order.extend(@ranked)
    order.keys()
  })
}

// Returns a share that recovers at least as much as these fields.
fn Share.around(sections: Sections, ranked: [FieldId], fields: Proposal) -> Share {
  var taken = Set.of(fields)
  loop {
    needed = shrink(sections, ranked.filter(field => taken.has(field)))
    plan = grow(sections, Set.of(copy needed + ranked).keys())
    if Set.of(plan.taken) == taken { return Share { ranked, plan, needed } }
    taken = Set.of(plan.taken)
  }
}

// This is enough replays to find a conflict of ten fields among thousands.
const learning_steps = 128

// Growing a plan takes a lane for each field.
fn is_worth_learning(order_count: Int, field_count: Int, steps: Int = learning_steps) -> Bool {
  order_count * field_count > steps * lane_count
}

// Returns the plan that `grow` makes of each order. Once the conflicts that it meets are known, an
// order takes just one lane.
fn grow_each(
  sections: Sections,
  edit conflicts: Conflicts,
  orders: [List<FieldId>],
  steps: Int = learning_steps,
) -> List<Plan> {
  var plans: List<Plan?> = List.filled(orders.size, none)
  var pending = List.filled_by(orders.size, at => at)
  for rounds_left in reverse 0..4 {
    guesses = pending.map(at => conflicts.admit(orders[at]))
    var unsafe = List<Unsafe>()
    for index, verdict in judge_whole(sections, Set(), guesses) {
      match verdict {
        :safe(savings) => plans[pending[index]] = Plan {
          fields: guesses[index],
          leaked_bytes: savings.leaked_bytes,
        }
        :unsafe(section) =>
          unsafe.push(Unsafe { section, fields: sections.shares_of(guesses[index])[section] })
      }
    }

    pending.retain(at => plans[at] is none)
    if rounds_left == 0
        or not is_worth_learning(pending.size, guesses.first()?.size else 0, steps) {
      break
    }

    conflicts.learn(sections, unsafe, steps)
  }

  parallel.filled_by(
    orders.size,
    at => plans[at] else Plan.of(sections, grow(sections, orders[at]).taken),
  )
}

fn Plan.of(sections: Sections, take fields: Proposal) -> Plan {
  :safe(savings) = judge_whole(sections, Set(), [fields])[0] else panic("a plan is safe")
  Plan { fields, leaked_bytes: savings.leaked_bytes }
}

fn safe_alone(sections: Sections) -> List<(FieldId, Savings)> {
  judge_toggles(sections, [], _ => true).filter_map((field, verdict) => {
    if verdict is :safe(savings) { (field, savings) } else { none }
  })
}

// The best field frees the fewest objects that the program could still reach, which favors a
// pointer back to an owner over one from it.
fn rank(take candidates: List<(FieldId, Savings)>) -> List<FieldId> {
  candidates
    .sorted_by(((field, savings)) => (savings.early_frees, -savings.leaked_bytes, field))
    .map(((field, _)) => field)
}
