// Finds what changes to a proposal would do to the size of the leak.
import parallel
import ./counters { each_lane, lane_count }
import ./excerpt { Excerpt }
import ./schema { FieldId }
import ./sections { Sections }
import ./trace { never_line }
import ./trials { Proposal, each_verdict, excerpt_totals_and_fates, savings_in }

// These are all bytes, on top of some proposal.
pub data Effect {
  gain: Int = 0,       // The leak is this much smaller.
  recovered: Int = 0,  // This much more is freed of what leaked with no changes.
  stranded: Int = 0,   // This was in reach, and now leaks.
}

fn Effect.plus(self, more: Effect) -> Effect {
  Effect {
    gain: @gain + more.gain,
    recovered: @recovered + more.recovered,
    stranded: @stranded + more.stranded,
  }
}

// Each toggle has fields to add to a safe proposal, or to take from it. Returns the effect of each,
// or none if it's unsafe.
pub fn weigh(sections: Sections, base: Proposal, toggles: [List<FieldId>]) -> List<Effect?> {
  var totals: List<Effect?> = List.filled(toggles.size, Effect {})
  each_verdict(sections, Set.of(base), toggles, weigh_shares, (at, _, effect) => {
    totals[at] = if (totals[at], effect) is (some(total), some(more)) {
      total.plus(more)
    } else {
      none
    }
  })

  totals
}

fn weigh_shares(excerpt: Excerpt, base: Proposal, shares: [List<FieldId>]) -> List<Effect?> {
  parallel
    .filled_by(shares.size.ceil_div(toggles_per_batch), batch => {
      weigh_batch(excerpt, base, shares.chunk_up_to(batch, toggles_per_batch))
    })
    .flatten()
}

// The first lane is for the base.
pub const toggles_per_batch = lane_count - 1

fn weigh_batch(excerpt: Excerpt, base: Proposal, toggles: [List<FieldId>]) -> List<Effect?> {
  (verdicts, fates) = excerpt_totals_and_fates(excerpt, [List<FieldId>()] + toggles, base)

  // These are both of objects that are in reach with no changes.
  var leaked = [0; lane_count], stranded = [0; lane_count]
  for node, member in excerpt.members {
    if member.reachable_until != never_line { continue }
    fate = fates[node]
    each_lane(fate.leaked(), lane => {
      leaked[lane] += member.bytes_left
      if fate.in_reach & 1 == 1 { stranded[lane] += member.bytes_left }
    })
  }

  List.filled_by(toggles.size, at => {
    lane = at + 1
    :safe(savings) = verdicts[lane] else return none
    recovered = savings.leaked_bytes - savings_in(verdicts[0]).leaked_bytes
    some(Effect {
      gain: recovered - (leaked[lane] - leaked[0]),
      recovered,
      stranded: stranded[lane],
    })
  })
}
