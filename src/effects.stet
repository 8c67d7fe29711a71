// Finds what variations of a proposal would do to the size of the leak.
import parallel
import ./counters { each_lane, lane_count }
import ./excerpt { Excerpt }
import ./schema { FieldId }
import ./sections { Sections }
import ./trace { never_line }
import ./trials { Proposal, Variation, each_section_result, excerpt_totals_and_fates, savings_in }

// These are all bytes, on top of some proposal.
pub data Effect {
  gain: Int = 0,       // The leak is this much smaller.
  recovered: Int = 0,  // This much more is freed of what leaked with no changes.
  stranded: Int = 0,   // This was in reach, and now leaks.
}

fn Effect.plus(self, more: Effect) -> Effect {
  Effect {
    gain: @gain + more.gain,
    recovered: @recovered + more.recovered,
    stranded: @stranded + more.stranded,
  }
}

// Returns the effect of each variation of a safe proposal, or none if it's unsafe.
pub fn weigh(sections: Sections, base: Proposal, variations: [Variation]) -> List<Effect?> {
  var totals: List<Effect?> = List.filled(variations.size, Effect {})
  each_section_result(sections, Set.of(base), variations, weigh_shares, (at, _, effect) => {
    totals[at] = if (totals[at], effect) is (some(total), some(more)) {
      total.plus(more)
    } else {
      none
    }
  })

  totals
}

fn weigh_shares(excerpt: Excerpt, base: Proposal, shares: [Variation]) -> List<Effect?> {
  parallel
    .filled_by(shares.size.ceil_div(variations_per_replay), at => {
      weigh_in_one_replay(excerpt, base, shares.chunk_up_to(at, variations_per_replay))
    })
    .flatten()
}

// The first lane is for the base.
pub const variations_per_replay = lane_count - 1

fn weigh_in_one_replay(excerpt: Excerpt, base: Proposal, variations: [Variation]) -> List<Effect?> {
  (verdicts, fates) = excerpt_totals_and_fates(excerpt, [List<FieldId>()] + variations, base)

  // These are both of objects that are in reach with no changes.
  var leaked = [0; lane_count], stranded = [0; lane_count]
  for node, member in excerpt.members {
    if member.reachable_until != never_line { continue }
    fate = fates[node]
    each_lane(fate.leaked(), lane => {
      leaked[lane] += member.bytes_left
      if fate.in_reach & 1 == 1 { stranded[lane] += member.bytes_left }
    })
  }

  List.filled_by(variations.size, at => {
    lane = at + 1
    :safe(savings) = verdicts[lane] else return none
    recovered = savings.leaked_bytes - savings_in(verdicts[0]).leaked_bytes
    some(Effect {
      gain: recovered - (leaked[lane] - leaked[0]),
      recovered,
      stranded: stranded[lane],
    })
  })
}
