// Finds what changes to a proposal would do to the size of the leak.
import parallel
import ./counters { each_lane, lane_count }
import ./excerpt { Excerpt }
import ./schema { FieldId }
import ./sections { Sections }
import ./trace { never_line }
import ./trials { Proposal, judge_with_fates, savings_in, toggled }

// These are all bytes, on top of some proposal.
pub data Effect {
  gain: Int = 0,       // The leak is this much smaller.
  recovered: Int = 0,  // This much more is freed of what leaked with no changes.
  stranded: Int = 0,   // This was in reach, and now leaks.
}

fn Effect.plus(self, more: Effect) -> Effect {
  Effect {
    gain: @gain + more.gain,
    recovered: @recovered + more.recovered,
    stranded: @stranded + more.stranded,
  }
}

// Each toggle has fields to add to a safe proposal, or to take from it. Returns the effect of each,
// or none if it's unsafe. A toggle is only replayed in the sections that have its fields.
pub fn weigh(sections: Sections, base: Proposal, toggles: [List<FieldId>]) -> List<Effect?> {
  // For each section, this has its different shares, and the toggles that each one comes from.
  var users = List.filled(sections.excerpts.size, Map<List<FieldId>, List<Int>>())
  for at, fields in toggles {
    var shares = Map<Int, List<FieldId>>()
    for field in fields {
      for home in sections.homes_of(field) { shares.get_or_insert(home, []).push(field) }
    }

    for home, share in shares { users[home].get_or_insert(share, []).push(at) }
  }

  bases = sections.split(base)
  results = parallel.filled_by(users.size, index => {
    shares = users[index].keys()
    parallel
      .filled_by(shares.size.ceil_div(toggles_per_batch), batch => {
        own = shares.chunk_up_to(batch, toggles_per_batch)
        weigh_batch(sections.excerpts[index], bases[index], own)
      })
      .flatten()
  })

  var totals: List<Effect?> = List.filled(toggles.size, Effect {})
  for index, effects in results {
    for lane, places in users[index].values() {
      for at in places {
        totals[at] = if (totals[at], effects[lane]) is (some(total), some(more)) {
          total.plus(more)
        } else {
          none
        }
      }
    }
  }

  totals
}

// The first lane is for the base.
pub const toggles_per_batch = lane_count - 1

fn weigh_batch(excerpt: Excerpt, base: Proposal, toggles: [List<FieldId>]) -> List<Effect?> {
  // A toggle may add thousands of fields, so those aren't each looked for in the base.
  in_base = Set.of(base)
  proposals = toggles.map(fields => {
    added = fields.filter(field => not in_base.has(field))
    toggled(base, fields.filter(field => in_base.has(field))) + added
  })

  (verdicts, fates) = judge_with_fates(excerpt, [copy base] + proposals)

  // These are both of objects that are in reach with no changes.
  var leaked = [0; lane_count], stranded = [0; lane_count]
  for node, member in excerpt.members {
    if member.reachable_until != never_line { continue }
    fate = fates[node]
    each_lane(fate.leaked(), lane => {
      leaked[lane] += member.bytes_left
      if fate.in_reach & 1 == 1 { stranded[lane] += member.bytes_left }
    })
  }

  List.filled_by(toggles.size, at => {
    lane = at + 1
    :safe(savings) = verdicts[lane] else return none
    recovered = savings.leaked_bytes - savings_in(verdicts[0]).leaked_bytes
    some(Effect {
      gain: recovered - (leaked[lane] - leaked[0]),
      recovered,
      stranded: stranded[lane],
    })
  })
}
