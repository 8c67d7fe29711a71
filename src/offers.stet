// Finds the fields that could still make the leak smaller, on top of a pruned choice.
import parallel
import ./cuts { cutting_fields }
import ./effects { weigh }
import ./excerpt { Excerpt, first_candidate }
import ./pruning { Toggle, best_first, has_spare_field, is_spare, window_size }
import ./schema { FieldId }
import ./sections { Sections }
import ./trace { never_line }
import ./trials { Proposal, judge_with_fates }

// Returns the fields that could recover more, or stand in for one that cuts something off.
pub fn worth_offering(sections: Sections, chosen: Proposal) -> Set<FieldId> {
  cutting = cutting_fields(sections, chosen)
  shares = sections.split(chosen.filter(field => not cutting.has(field)))
  found = parallel.filled_by(shares.size, at => holding_leak(sections.excerpts[at], shares[at]))
  Set.of(found.flatten()).difference(Set.of(chosen))
}

// Returns the fields that are left holding some of what leaked with no changes.
fn holding_leak(excerpt: Excerpt, weakened: Proposal) -> List<FieldId> {
  (_, fates) = judge_with_fates(excerpt, [copy weakened])
  var is_holding = List.filled(first_candidate + excerpt.fields.size, false)
  excerpt.each_final_reference((owner, link) => {
    if owner is some(node) and fates[node].freed & 1 == 1 { return }
    if excerpt.members[link.target].reachable_until != never_line { is_holding[link.field] = true }
  })

  excerpt.fields.filter(field => is_holding[excerpt.number_of(field)])
}

// Takes, one at a time, any field that makes the leak smaller and leaves every field needed.
pub fn topped_up(sections: Sections, ranked: [FieldId], take start: Proposal) -> Proposal {
  var chosen = start
  loop {
    (size, allowed) = (chosen.size, worth_offering(sections, chosen))
    gainful = best_first(sections, chosen, ranked.filter(field => allowed.has(field)))
      .filter(toggle => toggle.gain > 0 and toggle.recovered > 0)

    var pending = with_rivals(sections, chosen, gainful)
    while not pending.is_empty() {
      window = pending.first_items(window_size / 2)
      found = first_hopeful(sections, chosen, window)
      if found is some(at) {
        more = copy chosen + [window[at].field]
        if not has_spare_field(sections, more) { chosen = more }
      }

      pending.remove_range(0, (found else window.size - 1) + 1)
    }

    if chosen.size == size { return chosen }
  }
}

// A field to add, and the chosen one that it's likeliest to make needless, if any are chosen.
// Trying that first is far quicker than trying them all.
data Offer { field: FieldId, rival: List<FieldId> }

// A field recovers more without its rival, so a binary search finds that. They all share replays.
fn with_rivals(sections: Sections, chosen: Proposal, toggles: [Toggle]) -> List<Offer> {
  var offers = toggles.map(toggle => Offer { field: toggle.field, rival: chosen })
  while offers.any(offer => offer.rival.size > 1) {
    halves = offers.map(offer => copy offer.rival[..offer.rival.size / 2])
    with_field = List.filled_by(offers.size, at => copy halves[at] + [offers[at].field])
    recovered = weigh(sections, chosen, copy halves + with_field)
      .map(effect => (effect else panic("any part of a safe proposal is safe")).recovered)
    for at, edit offer in offers {
      if recovered[halves.size + at] - recovered[at] > toggles[at].recovered {
        offer.rival = halves[at]
      } else {
        offer.rival.remove_range(0, halves[at].size)
      }
    }
  }

  offers
}

// Returns the place of the first offer that's safe, and leaves its rival needed.
fn first_hopeful(sections: Sections, chosen: Proposal, offers: [Offer]) -> Int? {
  toggles = offers.flat_map(offer => [[offer.field].list(), [offer.field] + offer.rival].list())
  effects = weigh(sections, chosen, toggles)
  for at, offer in offers {
    (some(added), some(swapped)) = (effects[2 * at], effects[2 * at + 1]) else continue
    field = offer.rival.first() else return at
    if not is_spare(Toggle.between(field, added, swapped)) { return at }
  }

  none
}
