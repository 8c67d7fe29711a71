// Chooses which fields to make weak.
//
// A weak field never makes an object live longer. So adding to a proposal never recovers less, and
// never makes an unsafe one safe. The search therefore takes as many fields as are safe together,
// and then gives back those that it can do without. It doesn't go by what each field recovers
// alone, since a ring may only come apart when two or more are weak.
//
// That only counts what's recovered. If the choice strands anything, the search is run once more,
// without the fields that didn't make the leak smaller. That choice is then settled by the size of
// the leak, with all the fields.
//
// Whether a field is taken or given back only depends on its own part of the trace. So each part is
// searched by itself.
import parallel
import ./offers { topped_up, worth_offering }
import ./parts { Parts }
import ./pruning { prune }
import ./rings { Leaks }
import ./schema { FieldId }
import ./sections { Sections }
import ./swaps { Attempt, Share, find_swaps }
import ./trials { Proposal, Savings, judge_toggles, judge_whole }
import ./turns { grow, shrink }

pub type Search {
  // This is safe, and would recover fewer leaked bytes without any one of its fields.
  pub readonly chosen: Proposal,
  shares: List<Share>,
  stage: Stage,
}

// The second search has fewer fields, so this keeps all of each part's.
type Stage = first | second(ranked: List<List<FieldId>>) | settled

pub fn Search.start(parts: Parts) -> Search {
  Search.of(parallel.filled_by(parts.fields.size, part => parts.with_sections(part, sections => {
    share_of(sections, rank(safe_alone(sections)))
  })))
}

fn Search.of(take shares: List<Share>, take stage: Stage = :first) -> Search {
  Search { chosen: shares.flat_map(share => copy share.needed), shares, stage }
}

fn share_of(sections: Sections, ranked: [FieldId]) -> Share {
  plan = grow(sections, ranked)
  Share { ranked, needed: shrink(sections, plan.taken), plan }
}

// A field that was taken early may have crowded out one that's worth more. So this gives first
// place to each field that was refused and is still on a ring. It returns false if none does
// better. `unfixed` is what leaks with the chosen fields.
pub fn Search.improve(edit self, parts: Parts, unfixed: Leaks) -> Bool {
  if @stage is :settled { return false }

  // A ring's candidates can all affect its members, so they're in one part.
  var rings = List.filled(@shares.size, List<List<FieldId>>())
  for group in unfixed.groups {
    if group.fields.filter_map(field => parts.part_of(field)).first() is some(part) {
      rings[part].push(group.fields)
    }
  }

  improved = parallel.filled_by(@shares.size, part => {
    on_rings = ranked_on(@shares[part], rings[part])
    attempts = attempts_on(@shares[part], on_rings)
    if attempts.is_empty() { return none }
    parts.with_sections(part, sections => improved_share(sections, @shares[part], attempts))
  })

  if improved.all(share => share is none) { return false }
  shares = List.filled_by(improved.size, part => improved[part] else @shares[part])
  self = Search.of(shares, @stage)
  true
}

// Takes a choice that can't be improved to its next stage. Returns false if the choice is final.
pub fn Search.settle(edit self, parts: Parts, strands_anything: Bool) -> Bool {
  match copy @stage {
    :first if strands_anything => {
      shares = parallel.filled_by(@shares.size, part => {
        parts.with_sections(part, sections => without_turned_down(sections, @shares[part]))
      })

      self = Search.of(shares, :second(@shares.map(share => copy share.ranked)))
    }
    :second(ranked) => {
      choices = parallel.filled_by(@shares.size, part => {
        parts.with_sections(part, sections => settled(sections, ranked[part], @shares[part].needed))
      })

      (@chosen, @stage) = (choices.flatten(), :settled)
    }
    :first | :settled => return false
  }

  true
}

fn without_turned_down(sections: Sections, share: Share) -> Share {
  turned_down = Set.of(prune(sections, share.needed).turned_down)
  if turned_down.is_empty() { return share }
  share_of(sections, share.ranked.filter(field => not turned_down.has(field)))
}

// It seldom takes more than three rounds, but nothing else says that they end.
const settling_rounds = 16

// Prunes the fields, and then gives the others a chance to make the leak smaller still.
fn settled(sections: Sections, ranked: [FieldId], fields: Proposal) -> Proposal {
  var chosen = prune(sections, fields).kept, barred = Set<FieldId>()
  for _ in 0..settling_rounds {
    allowed = worth_offering(sections, chosen).difference(barred)
    offered = pruning.best_first(sections, chosen, ranked.filter(field => allowed.has(field)))
    if offered.is_empty() { break }

    // A field that gains nothing is taken too, since a ring may need two or more.
    safe = Set.of(grow(sections, copy chosen + offered.map(toggle => toggle.field)).taken)
    added = pruning.toggle_in_turn(
      sections,
      chosen,
      offered.filter(toggle => safe.has(toggle.field)),
      toggle => toggle.gain >= 0,
    )
    if added.is_empty() { break }

    // What a new field strands may only be freed by one that it makes needless. Both are then given
    // back, so the new one is barred, and the other comes back in the next round.
    pruned = prune(sections, copy chosen + added.map(toggle => toggle.field))
    failed = pruned.turned_down.filter(field => allowed.has(field))
    if pruned.kept == chosen and failed.is_empty() { break }
    barred.extend(failed)
    chosen = pruned.kept
  }

  // A field may have been barred for what it only did along with others.
  topped_up(sections, ranked, chosen)
}

// Returns each ring's ranked fields, best first.
fn ranked_on(share: Share, rings: [List<FieldId>]) -> List<List<FieldId>> {
  ranks = Set.of(share.ranked)
  rings.map(fields => {
    fields.filter_map(field => ranks.position(field)).sorted().map(rank => share.ranked[rank])
  })
}

fn attempts_on(share: Share, on_rings: [List<FieldId>]) -> List<Attempt> {
  taken = Set.of(share.plan.taken)
  var attempts = List<Attempt>()
  for on_ring in on_rings {
    for field in on_ring {
      if taken.has(field) { continue }
      for is_reversed in [false, true] { attempts.push(Attempt { field, is_reversed, on_ring }) }
    }
  }

  attempts
}

// The attempts are all tried side by side against the same plan. The swaps that do better are then
// made in turn, if they still do.
fn improved_share(sections: Sections, share: Share, attempts: [Attempt]) -> Share? {
  swaps = find_swaps(sections, share, attempts)
  if swaps.found.is_empty() { return none }

  plan = Set.of(share.plan.taken)
  added = swaps.found.map(swap => Set.of(swap.filter(field => not plan.has(field))))
  var best = copy plan, had_turn = Set<(Int, List<FieldId>)>(), tried_on_best = Set<Int>()
  for at, found in swaps.by_attempt {
    swap = found else continue
    if not had_turn.add((swap, added_first(attempts[at], added[swap]))) { continue }
    if not tried_on_best.add(swap) { continue }

    toggles = swaps.found.key_at(swap).filter(field => best.has(field) == plan.has(field))
    :safe(more) = judge_whole(sections, best, [toggles])[0] else continue
    if more.leaked_bytes <= 0 { continue }
    for field in toggles {
      if not best.swap_remove(field) { best.add(field) }
    }

    tried_on_best = Set.of([swap])
  }

  share_around(sections, share.ranked, best)
}

// A swap gets one turn for each order in which the attempts add its fields. Such an order is these
// fields, and then the rest by their ranks, which is how `added` has them.
fn added_first(attempt: Attempt, added: Set<FieldId>) -> List<FieldId> {
  next = attempt.on_ring.filter(field => field != attempt.field and added.has(field))
  by_rank =
    List.filled_by(next.size + 1, at => added.key_at(at)).filter(field => field != attempt.field)
  if by_rank.starts_with(next) { [attempt.field] } else { [attempt.field] + next }
}

// Returns a share that recovers at least as much as these fields.
fn share_around(sections: Sections, ranked: [FieldId], take fields: Set<FieldId>) -> Share {
  var taken = fields
  loop {
    needed = shrink(sections, ranked.filter(field => taken.has(field)))
    plan = grow(sections, Set.of(copy needed + ranked).keys())
    if Set.of(plan.taken) == taken { return Share { ranked, plan, needed } }
    taken = Set.of(plan.taken)
  }
}

fn safe_alone(sections: Sections) -> List<(FieldId, Savings)> {
  judge_toggles(sections, [], _ => true).filter_map((field, verdict) => {
    if verdict is :safe(savings) { (field, savings) } else { none }
  })
}

// The best field frees the fewest objects that the program could still reach, which favors a
// pointer back to an owner over one from it.
fn rank(take candidates: List<(FieldId, Savings)>) -> List<FieldId> {
  candidates
    .sorted_by(((field, savings)) => (savings.freed_in_reach, -savings.leaked_bytes, field))
    .map(((field, _)) => field)
}
