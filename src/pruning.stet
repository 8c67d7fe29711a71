// Gives back the fields that don't make the leak smaller.
//
// A weak field can strand what was in reach, and another can then free that. So unlike the bytes
// that are recovered, the size of the leak can go either way as a proposal grows.
import ./cuts { losing_fields }
import ./effects { Effect, variations_per_replay, weigh }
import ./schema { FieldId }
import ./sections { Sections }
import ./trials { Proposal, toggled }

// The fields that were turned down would have recovered more of the leak.
pub data Pruned { kept: Proposal, turned_down: List<FieldId> = [] }

// The fields have to be safe together, and the best first. If any are kept, they make the leak
// smaller. Without any one of them it would be larger, and less of it would be recovered.
pub fn prune(sections: Sections, fields: Proposal) -> Pruned {
  var pruned = Pruned { kept: fields }, passes = 0
  loop {
    size = pruned.kept.size
    spare = spare_fields(sections, pruned.kept)
    for effect in accept_in_turn(sections, pruned.kept, spare, is_spare) {
      pruned.kept.retain(field => field != effect.field)
      if effect.recovered < 0 { pruned.turned_down.push(effect.field) }
    }

    passes += 1
    doomed = if passes < patient_passes { [] } else { spare_fields(sections, pruned.kept) }
    losing = losing_fields(sections, pruned.kept, doomed.map(effect => effect.field))
    pruned.kept.retain(field => not losing.has(field))
    pruned.turned_down.append(losing.keys())
    if pruned.kept.size == size { return pruned }
  }
}

// Giving back one field can make the next one spare, and so on down a chain of hundreds. So a cut
// that still has a spare field after this many passes is given back whole.
const patient_passes = 4

fn spare_fields(sections: Sections, fields: Proposal) -> List<FieldEffect> {
  best_first(sections, fields, fields.reversed()).filter(is_spare)
}

// The figures are those of an Effect, for adding this field or giving it back.
pub data FieldEffect { field: FieldId, gain: Int, recovered: Int }

pub fn FieldEffect.between(field: FieldId, before: Effect, after: Effect) -> FieldEffect {
  FieldEffect {
    field,
    gain: after.gain - before.gain,
    recovered: after.recovered - before.recovered,
  }
}

pub fn is_spare(giving_back: FieldEffect) -> Bool {
  giving_back.gain >= 0 or giving_back.recovered == 0
}

// Weighs each field by itself, and leaves out those that are unsafe. Ties keep their order.
pub fn best_first(sections: Sections, base: Proposal, fields: [FieldId]) -> List<FieldEffect> {
  var effects = List<FieldEffect>()
  for at, found in weigh(sections, base, fields.map(field => [field].list())) {
    effect = found else continue
    effects.push(FieldEffect.between(fields[at], Effect {}, effect))
  }

  effects.sorted_by(effect => -effect.gain)
}

// This many variations are weighed at once, where the first may settle the matter.
pub const variations_per_window = 4 * variations_per_replay

// Toggles each field in turn, if its effect is accepted on top of those before it, and returns the
// effects that were. The fields all have to be safe together.
//
// Each lane guesses from the last figures which of the earlier toggles will be made. The lanes are
// exact as far as the first wrong guess, and the rest give better figures for the next round.
pub fn accept_in_turn(
  sections: Sections,
  base: Proposal,
  effects: [FieldEffect],
  accepts: fn(FieldEffect) -> Bool,
) -> List<FieldEffect> {
  var proposal = copy base, made = List<FieldEffect>()
  for window in effects.chunks(variations_per_window) {
    var pending = copy window
    while not pending.is_empty() {
      prefixes = List.filled_by(pending.size, at => {
        pending[..at].filter(accepts).map(effect => effect.field) + [pending[at].field]
      })

      var before = Effect {}, exact_count = pending.size
      for at, found in weigh(sections, proposal, prefixes) {
        after = found else panic("any part of a safe proposal is safe")
        was_expected = accepts(pending[at])
        pending[at] = FieldEffect.between(pending[at].field, before, after)
        if was_expected { before = after }
        if accepts(pending[at]) != was_expected { exact_count = min(exact_count, at + 1) }
      }

      accepted = pending[..exact_count].filter(accepts)
      proposal = toggled(proposal, accepted.map(effect => effect.field))
      made.append(accepted)
      pending.remove_range(0, exact_count)
    }
  }

  made
}

// Says if `prune` would find a single field to give back.
pub fn has_spare_field(sections: Sections, fields: Proposal) -> Bool {
  fields.chunks(variations_per_window)
    .any(window => best_first(sections, fields, window).any(is_spare))
}
