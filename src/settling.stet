// Settles a part's choice by the size of the leak. It prunes the choice, and offers a place to the
// fields that could still make the leak smaller.
import parallel
import ./cuts { cutting_fields }
import ./effects { weigh }
import ./excerpt { Excerpt, first_candidate }
import ./pruning {
  FieldEffect, best_first, has_spare_field, is_spare, prune, variations_per_window,
}
import ./schema { FieldId }
import ./sections { Sections }
import ./share { Share }
import ./trace { never_line }
import ./trials { Proposal, excerpt_totals_and_fates }
import ./turns { grow }

// Starts the part's search again, without the fields that pruning turns down.
pub fn without_turned_down(sections: Sections, share: Share) -> Share {
  turned_down = Set.of(prune(sections, share.needed).turned_down)
  if turned_down.is_empty() { return share }
  Share.of(sections, share.ranked.filter(field => not turned_down.has(field)))
}

// It seldom takes more than three rounds, but nothing else says that they end.
const settling_rounds = 16

// Prunes the fields, and then gives the others a chance to make the leak smaller still.
pub fn settled(sections: Sections, ranked: [FieldId], fields: Proposal) -> Proposal {
  var chosen = prune(sections, fields).kept, barred = Set<FieldId>()
  for _ in 0..settling_rounds {
    allowed = worth_offering(sections, chosen).difference(barred)
    offered = best_first(sections, chosen, ranked.filter(field => allowed.has(field)))
    if offered.is_empty() { break }

    // A field that gains nothing is taken too, since a ring may need two or more.
    safe = Set.of(grow(sections, copy chosen + offered.map(effect => effect.field)).taken)
    added = pruning.accept_in_turn(
      sections,
      chosen,
      offered.filter(effect => safe.has(effect.field)),
      effect => effect.gain >= 0,
    )
    if added.is_empty() { break }

    // What a new field strands may only be freed by one that it makes needless. Both are then given
    // back, so the new one is barred, and the other comes back in the next round.
    pruned = prune(sections, copy chosen + added.map(effect => effect.field))
    failed = pruned.turned_down.filter(field => allowed.has(field))
    if pruned.kept == chosen and failed.is_empty() { break }
    barred.extend(failed)
    chosen = pruned.kept
  }

  // A field may have been barred for what it only did along with others.
  topped_up(sections, ranked, chosen)
}

// Returns the fields that could recover more, or stand in for one that cuts something off.
fn worth_offering(sections: Sections, chosen: Proposal) -> Set<FieldId> {
  cutting = cutting_fields(sections, chosen)
  shares = sections.split(chosen.filter(field => not cutting.has(field)))
  found = parallel.filled_by(shares.size, at => holding_leak(sections.excerpts[at], shares[at]))
  Set.of(found.flatten()).difference(Set.of(chosen))
}

// Returns the fields that are left holding some of what leaked with no changes.
fn holding_leak(excerpt: Excerpt, weakened: Proposal) -> List<FieldId> {
  (_, fates) = excerpt_totals_and_fates(excerpt, [copy weakened])
  var is_holding = List.filled(first_candidate + excerpt.fields.size, false)
  excerpt.each_final_reference((owner, link) => {
    if owner is some(node) and fates[node].freed & 1 == 1 { return }
    if excerpt.members[link.target].reachable_until != never_line { is_holding[link.field] = true }
  })

  excerpt.fields.filter(field => is_holding[excerpt.number_of(field)])
}

// Takes, one at a time, any field that makes the leak smaller and leaves every field needed.
fn topped_up(sections: Sections, ranked: [FieldId], take start: Proposal) -> Proposal {
  var chosen = start
  loop {
    (size, allowed) = (chosen.size, worth_offering(sections, chosen))
    gainful = best_first(sections, chosen, ranked.filter(field => allowed.has(field)))
      .filter(effect => effect.gain > 0 and effect.recovered > 0)

    var pending = with_rivals(sections, chosen, gainful)
    while not pending.is_empty() {
      window = pending.first_items(variations_per_window / 2)
      found = first_hopeful(sections, chosen, window)
      if found is some(at) {
        more = copy chosen + [window[at].field]
        if not has_spare_field(sections, more) { chosen = more }
      }

      pending.remove_range(0, (found else window.size - 1) + 1)
    }

    if chosen.size == size { return chosen }
  }
}

// A field to add, and the chosen one that it's likeliest to make needless, if any are chosen.
// Trying that first is far quicker than trying them all.
data Offer { field: FieldId, rival: List<FieldId> }

// A field recovers more without its rival, so a binary search finds that. They all share replays.
fn with_rivals(sections: Sections, chosen: Proposal, gainful: [FieldEffect]) -> List<Offer> {
  var offers = gainful.map(effect => Offer { field: effect.field, rival: chosen })
  while offers.any(offer => offer.rival.size > 1) {
    halves = offers.map(offer => copy offer.rival[..offer.rival.size / 2])
    with_field = List.filled_by(offers.size, at => copy halves[at] + [offers[at].field])
    recovered = weigh(sections, chosen, copy halves + with_field)
      .map(effect => (effect else panic("any part of a safe proposal is safe")).recovered)
    for at, edit offer in offers {
      if recovered[halves.size + at] - recovered[at] > gainful[at].recovered {
        offer.rival = halves[at]
      } else {
        offer.rival.remove_range(0, halves[at].size)
      }
    }
  }

  offers
}

// Returns the place of the first offer that's safe, and leaves its rival needed.
fn first_hopeful(sections: Sections, chosen: Proposal, offers: [Offer]) -> Int? {
  variations = offers.flat_map(offer => [[offer.field].list(), [offer.field] + offer.rival].list())
  effects = weigh(sections, chosen, variations)
  for at, offer in offers {
    (some(added), some(swapped)) = (effects[2 * at], effects[2 * at + 1]) else continue
    field = offer.rival.first() else return at
    if not is_spare(FieldEffect.between(field, added, swapped)) { return at }
  }

  none
}
